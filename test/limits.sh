#!/bin/sh
# Runs the built program on the longest list, and on one that's a gift longer. The search is short,
# since a full one at this size takes many minutes. slow/most_guests.sh tries the other limit.
set -e

gifts() { seq "$1" | awk '{ print "Gift " $1 ", " 1 + $1 % 100 "%" }'; }

gifts 65534 | "$PROGRAM" --guests 2 --rounds 1 --practice 32 --games 32 > out
test "$(grep -c FREE out)" = 2

code=0
gifts 65535 | "$PROGRAM" --guests 2 > out 2> err || code=$?
test "$code" = 1
grep -q 'at most 65,534 gifts' err

seq 65536 | sed 's/^/Guest /' > guests.txt
code=0
gifts 24 | "$PROGRAM" --names guests.txt > out 2> err || code=$?
test "$code" = 1
grep -q 'guests.txt: .*at most 65,535 guests' err
