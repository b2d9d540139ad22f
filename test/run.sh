#!/bin/sh
# Runs the built program, $PROGRAM, in an empty folder.
set -e

seq 40 | awk '{ print "Gift " $1 ", " 100 - 2 * $1 "%" }' > gifts.txt
"$PROGRAM" gifts.txt --guests 20 --rounds 5 --practice 4096 --games 10000 > out
test "$(grep -c FREE out)" = 20

"$PROGRAM" --help | grep -q usage

# Output that can't be written exits with 3, so that a host doesn't take part of it for the whole.
if [ -w /dev/full ]; then
  code=0
  "$PROGRAM" gifts.txt --guests 2 --rounds 0 --games 1 > /dev/full 2> err || code=$?
  test "$code" = 3
  grep -q 'the output is incomplete' err

  # Exit code 3 never leaves a game to call, so the same command can be run again.
  code=0
  "$PROGRAM" gifts.txt --guests 2 --rounds 0 --games 1 --save shower > /dev/full 2> err || code=$?
  test "$code" = 3
  test ! -e shower
fi
