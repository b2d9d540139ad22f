# Helpers for the scripts that compare what the built program, $PROGRAM, prints with what it has
# printed before. They're in test/ and slow/, and read this file with `.`.

samples="$(dirname "$0")/../samples"

sample() { cat "$samples/gifts.txt"; }

# Takes what the case guards, a checksum, a command that prints the input, and the options.
check() {
  $3 | "$PROGRAM" $4 > out
  found=$(cksum < out | cut -d ' ' -f 1)
  test "$found" = "$2" || { echo "$1: $3 | gift-bingo $4: checksum $found"; exit 1; }
}
