#!/bin/sh
# Commits 200,000 entries from a fast clock, kills a node, and reads them all from a slow one.
set -eu
. "$(dirname "$0")/helpers.sh"

awk -v entries=200000 'BEGIN {
  split("a b c", node)
  print "drift b +10\nbegin writer at b"
  for (i = 0; i < entries; i++) print "put writer " node[i % 3 + 1] "/" i " ready"
  print "commit writer\nkill b\nstart b\nbegin reader at slow"
  for (i = 0; i < entries; i++) print "get reader " node[i % 3 + 1] "/" i
}' > script

"$PROGRAM" init db a b c slow --max-skew 10
"$PROGRAM" run db script > transcript
"$PROGRAM" show db > shown
expect_count 200000 '= "ready"'
expect_count 1 'reader advances'
expect_count 200000 ready shown
