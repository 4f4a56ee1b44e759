# What several of the scripts share. It has no #! line, so it isn't run as a test.

# Expects this many lines with this text, in the file that's named, or else in the file transcript.
expect_count() {
  file=${3:-transcript}
  count=$(grep -cF -- "$2" "$file") || true
  [ "$count" = "$1" ] || { echo "expected $1 lines with '$2' in $file, but got $count"; exit 1; }
}
