#!/bin/sh
# Scans ten of 200,000 entries, 10,000 times over. A scan or a recheck that went through the whole
# store, or all of its transaction's writes, would take minutes.
set -eu
. "$(dirname "$0")/helpers.sh"

# Runs the script that an awk program prints.
run() {
  awk "BEGIN { $1 }" > script
  timeout 30 "$PROGRAM" run db script > transcript
}

"$PROGRAM" init db a b --max-skew 10

# The writer scans its own writes.
run 'print "begin w at a"
  for (i = 0; i < 200000; i++) print "put w " (i % 2 ? "a/" : "b/") int(i / 10) "/" i " ready"
  for (i = 0; i < 10000; i++) print "scan w */" 2 * i "/"
  print "commit w"'
expect_count 10000 '10 entries under'

run 'for (i = 0; i < 10000; i++) print "begin r at a\nscan r */" 2 * i "/\ncommit r"'
expect_count 10000 '10 entries under'

# A clear that finds nothing has its commit recheck the scan, and writes nothing to the disk.
run 'for (i = 0; i < 10000; i++) print "begin r at a\nscan r */" 2 * i "/\nclear r a/none\ncommit r"'
expect_count 10000 '2 earlier reads unchanged'

run 'print "begin w at a\nclear w */\ncommit w\nbegin r at b\nscan r */"'
expect_count 200000 'will be nothing on commit'
expect_count 1 '  0 entries under */'
