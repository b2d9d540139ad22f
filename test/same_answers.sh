#!/bin/sh
# The same list, options and seed always give the same cards and odds, so a host can print them
# again. These checksums are of what the program has printed before.
set -e
. "$(dirname "$0")/checksums.sh"

# Prints gifts that are named $1 and numbered from $2 to $3, each with a chance of $4 percent.
numbered() { seq "$2" "$3" | sed "s/.*/$1 &, $4%/"; }

# Prints a list of $1 gifts, whose chances fall evenly from $2 percent to $3.
falling() {
  seq 0 $(($1 - 1)) | awk -v n="$1" -v first="$2" -v last="$3" '{
    units = int(100 * first + 100 * (last - first) * $1 / (n - 1))
    printf "Gift %d, %d.%02d%%\n", $1 + 1, units / 100, units % 100
  }'
}

## The options

check "an ordinary search" \
  3176612362 sample "-g 20 --rounds 20 --practice 20000 --games 100000"
check "the fewest guests and games" \
  3902674835 sample "-g 1 --rounds 3 --practice 1 --games 1"
check "no search, a negative seed, and a last batch of just one game" \
  2237740879 sample "-g 7 --rounds 0 --games 2081 --seed=-5"
check "more guests than a byte can number" \
  3998889706 sample "-g 300 --rounds 2 --practice 3000 --games 20000 --seed 9"

## The list's length and chances

five_can_come() { numbered Gift 1 5 100; numbered Gift 6 29 0; }

check "the shortest list, with every gift sure" \
  337929885 "falling 24 100 100" "-g 40 --rounds 5 --practice 2000 --games 10000"
check "a search when no gift can come" \
  1783018911 "falling 24 0 0" "-g 3 --rounds 2 --practice 100 --games 100"
check "many guests, and only five gifts that can come" \
  1468874771 five_can_come "-g 50 --rounds 10 --practice 1024 --games 4000"
check "the longest list whose times fit in six bits" \
  2268938256 "falling 62 100 95" "-g 9 --rounds 4 --practice 1000 --games 5000"
check "the shortest list whose times need seven bits" \
  989305913 "falling 63 100 100" "-g 9 --rounds 4 --practice 1000 --games 5000"
check "a long list, from likely gifts to long shots" \
  1313456501 "falling 120 98 2" "-g 33 --rounds 6 --practice 9000 --games 40000"
check "the longest list whose parties are drawn in lanes" \
  2585716111 "falling 254 100 100" "-g 5 --rounds 3 --practice 700 --games 3000"
check "the shortest list whose parties are drawn one at a time" \
  1613445348 "falling 255 100 0" "-g 5 --rounds 3 --practice 700 --games 3000"
check "thousands of gifts" \
  2978627965 "falling 3000 60 1" "-g 4 --rounds 2 --practice 600 --games 1000"

## The search's three rescues

few_likely() { numbered Likely 1 8 85; numbered Maybe 1 22 4; }
some_sure() { numbered Sure 1 12 100; numbered Maybe 1 24 3; }
mostly_sure() { numbered Sure 1 36 100; numbered Maybe 1 12 5; }

check "strong cards, when games often have no winner" \
  2282446906 few_likely "-g 3 --rounds 3 --practice 2048 --games 10000"
check "a likely middle row, when the chances are uneven" \
  4013048438 some_sure "-g 6 --rounds 1 --practice 2048 --games 10000"
check "a likely top row, when games are often won early" \
  2285281270 mostly_sure "-g 12 --rounds 1 --practice 2048 --games 10000"

## Poor games, which are printed as usual

sixteen_sure() { numbered Gift 1 16 100; numbered Gift 17 24 3; }

check "a game that's never won" \
  1344197526 "numbered Gift 1 24 0" "-g 1 --rounds 0 --games 1000"
check "a game that's always tied" \
  557957594 "numbered Gift 1 24 100" "-g 2 --rounds 0 --games 1 --seed 8"
check "a game with uneven chances" \
  4138206705 sixteen_sure "-g 2 --rounds 0 --games 1000 --seed 2"

## Names

dad_mug() { echo "#1 Dad mug, 20%"; numbered Gift 1 23 90; }
odd_names() { echo "Free, 50%"; echo "Diapers size 1,5%"; numbered Gift 1 22 90; }
small_shower() { cat "$samples/small_shower.txt"; }

check "a name that starts with # and a digit" \
  3312050766 dad_mug "-g 1 --rounds 0 --games 1000"
check "a gift named Free, and a name that ends in a number" \
  4046033982 odd_names "-g 1 --rounds 0 --games 1000"

printf '%s\n' "# Who's coming" "Grandma Jo" "" "  Zoë   O'Neil" "Ann Lee" > guests.txt
check "named guests, in a run that's saved" \
  860622280 small_shower "--names guests.txt --save shower --rounds 0 --games 1000 --seed 3"

## Notes in brackets

registry() { cat "$samples/registry.txt"; }

odd_brackets() {
  printf '%s\n' \
    "Diapers, 98%" "Onesies, 97%" "Baby wipes, 95%" "Board books, 95%" "Blanket (knitted, 92%" \
    "Stuffed animal, 90%" "Smiley bib :), 88%" "Burp cloths, 85%" "Swaddles (), 85%" \
    "Socks(6 pairs), 82%" "Pajamas [cotton], 80%" "Bottles (glass (4 oz)), 80%" "Pacifiers, 78%" \
    "Hooded towel, 75%" "(Surprise), 75%" "Baby (or toddler) spoons, 72%" \
    "#1 Dad mug   ( blue )  , 70%" "Baby lotion, 68%" "Washcloths, 65%" "Crib sheets, 62%" \
    "Diaper cream, 60%" "Bath toys, 58%" "Hat (wool) (red), 55%" "Sleep sack, 55%"
}

printf '%s\n' "Jo (Grandma)" "Ann Lee" > guests.txt
check "--short cuts the gifts' notes, and not a guest's" \
  2166962533 registry "--short --save short --names guests.txt --rounds 0 --games 1000 --seed 4"
check "the notes stay without --short" \
  1298254323 registry "--save long --names guests.txt --rounds 0 --games 1000 --seed 4"
check "--short with a search" \
  1004130041 registry "-g 2 --rounds 5 --practice 1024 --games 1000 --short"
check "--short with nested, empty and unmatched brackets" \
  2167509804 odd_brackets "--short -g 1 --rounds 0 --games 1000"

# A release from before --short saved these same bytes, so its games can still be called.
test "$(cksum < long/game.bingo | cut -d ' ' -f 1)" = 3717460388
test "$(echo 'bibs (set of 3)' | "$PROGRAM" --call long | head -n 1)" = "Present 1: Bibs (set of 3)"

## Lists that were pasted, joined or saved from a spreadsheet

byte_order_mark=$(printf '\357\273\277')
likeliest() { sample | grep -v '^#' | head -n "$1"; }

pasted() {
  echo "$byte_order_mark# Likely"
  likeliest 21
  printf '%s\n' "$byte_order_mark# Swing, 90%" "Mom’s robe, 40%" "Onesies 0–3 months, 50%" \
    "Boppy® pillow, 50%" "Snoo™ sheets — white, 30%" "“Goodnight Moon” book, 60%" \
    '"Baby swing (sage green, from the registry)",38%'
}

spreadsheet() {
  likeliest 18
  printf '%s\n' '"12"" teddy",50%' '"Hop" and "Pop", 45%' '"#BoyMom mug",40%' '"Cups, bowls",35%' \
    '"#1 Dad mug", 30%' '"Say ""Hi""",25%'
}

pasted_presents() {
  printf '%s\n' "Mom's robe" "Mom’s robe" "Moms robe" "onesies 0-3 months" "Boppy pillow" \
    "snoo sheets - white" '"Goodnight Moon" book' "$byte_order_mark# after the cake" \
    '"Baby swing"' "baby swing" Swing
}

undos() {
  printf '%s\n' "#UNDO" Diapers Pajamas "Crib sheets" "Baby lotion" "#undo Baby lotion" \
    "# cake break" "#Undo" "# undo" "Crib sheets" "$byte_order_mark#undo" "# Undo that"
}

printf '%s\n' "$byte_order_mark# Family" Ann "$byte_order_mark# Friends" '"O’Neil, Bo"' \
  "$byte_order_mark" "${byte_order_mark}Cy" > guests.txt
check "pasted names are shown as listed, and comments in joined files are skipped" \
  3429327337 pasted "--names guests.txt --short --save pasted --rounds 0 --games 1000"
check "which quotation marks are dropped" \
  2715972243 spreadsheet "-g 1 --rounds 0 --games 1000"
check "pasted names are called as a keyboard types them" \
  3422738461 pasted_presents "--call pasted"
check "#undo in other spellings, and with more after it" \
  1083673234 undos "--call pasted"

## Gifts that look like comments

invisible=$(printf '\342\200\213')

like_comments() {
  printf '%s, 90%%\n' "®" "$invisible#undo" "$invisible# Swing" "#1 Dad mug"
  numbered Gift 1 20 90
}

comments() {
  printf '%s\n' "®" "™" "# swing" "#undo" "#Undo" "#Undo" "# Undone" "# 1 Dad mug" "#undo" \
    "#1 dad mug"
}

check "a name may be just a sign, or look like a comment" \
  2257685158 like_comments "-g 1 --rounds 0 --games 1000 --save comments"
check "each such gift can be called, but a plain #undo takes a present back" \
  4085114011 comments "--call comments"
