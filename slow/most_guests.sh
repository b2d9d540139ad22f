#!/bin/sh
# Runs the built program, $PROGRAM, with the most guests and the shortest list. It takes about a
# minute when optimized, and far longer in a development build.
set -e

drawn=$(seq 24 | awk '{ print "Gift " $1 ", 80%" }' |
  "$PROGRAM" --guests 65535 --rounds 1 --practice 32 --games 32 | grep -c FREE)
test "$drawn" = 65535
