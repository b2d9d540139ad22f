#!/bin/sh
# Runs the built program, $PROGRAM, on a big shower's lists with the default search, and compares
# what it prints with checksums from before it was tuned. It takes a few seconds when optimized, and
# far longer in a development build.
set -e
. "$(dirname "$0")/../test/checksums.sh"

long_list() { seq 120 | awk '{ printf "Gift %d, %.2f%%\n", $1, 98 - 96 * ($1 - 1) / 119 }'; }

check "the default search for 20 guests" 1640495934 sample "-g 20"
check "the default search for 40 guests" 420439869 sample "-g 40"
check "the default search for 60 guests" 891487823 sample "-g 60"
check "the default search for 100 guests" 2159072188 sample "-g 100"
check "100 guests and 120 gifts" 2873642266 long_list "-g 100"
check "odds from twenty million games" 2866037142 sample "-g 30 --games 20000000"
