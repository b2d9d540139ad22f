#!/bin/sh
# Runs the built program, $PROGRAM, on a big shower's lists with the default search, and compares
# what it prints with checksums from before it was tuned. It takes a few seconds when optimized, and
# far longer in a development build.
set -e

sample() { cat "$(dirname "$0")/../samples/gifts.txt"; }
registry() { seq 120 | awk '{ printf "Gift %d, %.2f%%\n", $1, 98 - 96 * ($1 - 1) / 119 }'; }

# Takes a checksum, a command that prints a list, and the options.
check() {
  found=$($2 | "$PROGRAM" $3 | cksum | cut -d ' ' -f 1)
  test "$found" = "$1" || { echo "$2 | gift-bingo $3: checksum $found"; exit 1; }
}

check 1640495934 sample "-g 20"
check 420439869 sample "-g 40"
check 891487823 sample "-g 60"
check 2159072188 sample "-g 100"
check 2873642266 registry "-g 100"
check 2866037142 sample "-g 30 --games 20000000"
