#!/bin/sh
# Runs the built program on the longest list, and on one that's a gift longer. The search is short,
# since a full one at this size takes many minutes. slow/most_guests.sh tries the other limit.
set -e

gifts() { seq "$1" | awk '{ print "Gift " $1 ", " 1 + $1 % 100 "%" }'; }

gifts 65534 | "$PROGRAM" --guests 2 --rounds 1 --practice 32 --games 32 > out
test "$(grep -c FREE out)" = 2

code=0
gifts 65535 | "$PROGRAM" --guests 2 > out 2> err || code=$?
test "$code" = 1
grep -q 'at most 65,534 gifts' err

seq 65536 | sed 's/^/Guest /' > guests.txt
code=0
gifts 24 | "$PROGRAM" --names guests.txt > out 2> err || code=$?
test "$code" = 1
grep -q 'guests.txt: .*at most 65,535 guests' err

# With --short, each of 2,000 hats stays whole because of the one before it, and the bibs are cut.
awk 'BEGIN {
  for (name = "Hat"; hats++ < 2000; name = name "()") print name ", 50%"
  for (bibs = 1; bibs <= 63534; bibs++) print "Bibs " bibs " (red), 50%"
}' | "$PROGRAM" --short --guests 2 --rounds 0 --games 1 --save shower > out
printf '%s\n' "hat()()" "bibs 63534" | "$PROGRAM" --call shower > out
grep -qx 'Present 1: Hat()()' out
grep -qx 'Present 2: Bibs 63534' out
