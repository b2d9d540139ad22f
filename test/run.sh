#!/bin/sh
# Runs the built program, $PROGRAM, in an empty folder.
set -e

seq 40 | awk '{ print "Gift " $1 ", " 100 - 2 * $1 "%" }' > gifts.txt
"$PROGRAM" gifts.txt --guests 20 --rounds 5 --practice 4096 --games 10000 > out
test "$(grep -c FREE out)" = 20

"$PROGRAM" --help | grep -q usage
