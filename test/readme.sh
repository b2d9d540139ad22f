#!/bin/sh
# Runs the examples in README.md as they're shown, and looks there for the lines that they print.
set -e

project="$(dirname "$0")/.."
mkdir tmp
ln -s "$PROGRAM" tmp/gift-bingo
cp -R "$project/samples" samples

sed -n 's/^    //p' "$project/README.md" > shown
grep '^tmp/gift-bingo ' shown | sh -e > out

# Takes the start of the first line and of the last, and prints the first such passage in a file.
passage() { sed -n "/^$1/,/^$2/{p;/^$2/q;}" "$3" | grep .; }

compare() {
  passage "$1" "$2" shown > expected
  passage "$1" "$2" out | diff expected -
}

compare "Odds from" "Worst card's chance"
compare "Present 1:" "Winner at"
