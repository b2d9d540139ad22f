#!/bin/sh
# Saves the longest list for the most guests, all named, and calls every gift.
set -e

seq 65534 | sed 's/^/Gift /' > presents.txt
seq 65535 | sed 's/^/Guest /' > guests.txt
sed 's/$/, 50%/' presents.txt |
  "$PROGRAM" --names guests.txt --save shower --rounds 0 --games 1 > /dev/null
grep -q 'Card 65535 (Guest 65535)' shower/card-65535.html

"$PROGRAM" --call shower presents.txt > out
test "$(grep -c '^Present ' out)" = 65534
test "$(grep -c '^Bingo! ' out)" = 65535
tail -n 1 out | grep -q ' at present '
