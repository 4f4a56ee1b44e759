#!/bin/sh
# Rechecks scans again and again, in a store of 200,000 entries. Each run takes about a second, and
# would take a minute or more if the rechecks' time followed the wrong size.
set -eu
. "$(dirname "$0")/helpers.sh"

# Runs the script that an awk program prints, on a new store whose entries are on these two nodes.
run() {
  rm -rf db
  "$PROGRAM" init db west east --max-skew 10
  awk -v even="$1" -v odd="$2" 'BEGIN {
    print "begin w at west"
    for (i = 0; i < 200000; i++) print "put w " (i % 2 ? odd : even) "/old/" i " ready"
    print "commit w\ntick 20\ndrift east 8"
    '"$3"'
  }' > script
  timeout 20 "$PROGRAM" run db script > transcript || { echo "too slow, or failed: $3"; exit 1; }
}

new_keys='for (i = 0; i < 1000; i++) print "begin w at east\nput w east/new/" i " v\ncommit w";'
oldest_first='for (i = 0; i < 1000; i++) print "get j east/new/" i;'

# A large scan, and then an advance for each of 1,000 keys that it doesn't cover.
run west west "$new_keys"' print "begin j at west\nscan j west/";'"$oldest_first"
expect_count 1000 'j advances'

run west east "$new_keys"' print "begin j at west\nscan j */old/";'"$oldest_first"
expect_count 1000 'j advances'

# The scanned node goes on committing between the advances, outside the prefix.
run west west "$new_keys"' print "begin j at west\nscan j west/old/"
  for (i = 0; i < 1000; i++) print "get j east/new/" i "\nbegin w at west\nput w west/log " i "\ncommit w"'
expect_count 1000 'j advances'

# All that was scanned changes, but later than any of the advances.
run west west "$new_keys"' print "begin j at west\nscan j west/"
  print "tick 100\nbegin w at west\nclear w west/\ncommit w";'"$oldest_first"
expect_count 1000 'j advances'

# The other way around: 50,000 small scans are each rechecked across a large commit elsewhere.
run west west 'print "begin j at west"
  for (i = 0; i < 50000; i++) print "scan j west/none/" i
  print "begin w at west\nclear w west/old/\ncommit w\nput j west/done v\ncommit j"'
expect_count 1 '50,000 earlier reads unchanged'
