#!/bin/sh
# The same list, options and seed always give the same cards and odds, so a host can print them
# again. These checksums are of what the program has printed before.
set -e

sample() { cat "$(dirname "$0")/../samples/gifts.txt"; }

# Prints a list of $1 gifts, whose chances fall evenly from $2 percent to $3.
falling() {
  seq 0 $(($1 - 1)) | awk -v n="$1" -v first="$2" -v last="$3" '{
    units = int(100 * first + 100 * (last - first) * $1 / (n - 1))
    printf "Gift %d, %d.%02d%%\n", $1 + 1, units / 100, units % 100
  }'
}

five_likely() { seq 29 | awk '{ print "Gift " $1 ", " ($1 <= 5 ? 100 : 0) "%" }'; }

# Takes a checksum, a command that prints a list, and the options.
check() {
  $2 | "$PROGRAM" $3 > out
  found=$(cksum < out | cut -d ' ' -f 1)
  test "$found" = "$1" || { echo "$2 | gift-bingo $3: checksum $found"; exit 1; }
}

check 3176612362 sample "-g 20 --rounds 20 --practice 20000 --games 100000"
check 3902674835 sample "-g 1 --rounds 3 --practice 1 --games 1"
check 2237740879 sample "-g 7 --rounds 0 --games 2081 --seed=-5"
check 3998889706 sample "-g 300 --rounds 2 --practice 3000 --games 20000 --seed 9"
check 337929885 "falling 24 100 100" "-g 40 --rounds 5 --practice 2000 --games 10000"
check 1783018911 "falling 24 0 0" "-g 3 --rounds 2 --practice 100 --games 100"
check 2268938256 "falling 62 100 95" "-g 9 --rounds 4 --practice 1000 --games 5000"
check 989305913 "falling 63 100 100" "-g 9 --rounds 4 --practice 1000 --games 5000"
check 1313456501 "falling 120 98 2" "-g 33 --rounds 6 --practice 9000 --games 40000"
check 2585716111 "falling 254 100 100" "-g 5 --rounds 3 --practice 700 --games 3000"
check 1613445348 "falling 255 100 0" "-g 5 --rounds 3 --practice 700 --games 3000"
check 2978627965 "falling 3000 60 1" "-g 4 --rounds 2 --practice 600 --games 1000"
check 1468874771 five_likely "-g 50 --rounds 10 --practice 1024 --games 4000"

# Prints gifts $1 to $2, each with a chance of $3 percent.
gifts() { seq "$1" "$2" | sed "s/.*/Gift &, $3%/"; }

dad_mug() { echo "#1 Dad mug, 20%"; gifts 1 23 90; }
odd_names() { echo "Free, 50%"; echo "Diapers size 1,5%"; gifts 1 22 90; }
sixteen_sure() { gifts 1 16 100; gifts 17 24 3; }

check 3312050766 dad_mug "-g 1 --rounds 0 --games 1000"
check 4046033982 odd_names "-g 1 --rounds 0 --games 1000"
check 1344197526 "gifts 1 24 0" "-g 1 --rounds 0 --games 1000"
check 557957594 "gifts 1 24 100" "-g 2 --rounds 0 --games 1 --seed 8"
check 4138206705 sixteen_sure "-g 2 --rounds 0 --games 1000 --seed 2"

small_shower() { cat "$(dirname "$0")/../samples/small_shower.txt"; }

printf '%s\n' "# Who's coming" "Grandma Jo" "" "  Zoë   O'Neil" "Ann Lee" > guests.txt
check 860622280 small_shower "--names guests.txt --save shower --rounds 0 --games 1000 --seed 3"

registry() { cat "$(dirname "$0")/../samples/registry.txt"; }

odd_brackets() {
  printf '%s\n' \
    "Diapers, 98%" "Onesies, 97%" "Baby wipes, 95%" "Board books, 95%" "Blanket (knitted, 92%" \
    "Stuffed animal, 90%" "Smiley bib :), 88%" "Burp cloths, 85%" "Swaddles (), 85%" \
    "Socks(6 pairs), 82%" "Pajamas [cotton], 80%" "Bottles (glass (4 oz)), 80%" "Pacifiers, 78%" \
    "Hooded towel, 75%" "(Surprise), 75%" "Baby (or toddler) spoons, 72%" \
    "#1 Dad mug   ( blue )  , 70%" "Baby lotion, 68%" "Washcloths, 65%" "Crib sheets, 62%" \
    "Diaper cream, 60%" "Bath toys, 58%" "Hat (wool) (red), 55%" "Sleep sack, 55%"
}

printf '%s\n' "Jo (Grandma)" "Ann Lee" > guests.txt
check 2166962533 registry "--short --save short --names guests.txt --rounds 0 --games 1000 --seed 4"
check 1298254323 registry "--save long --names guests.txt --rounds 0 --games 1000 --seed 4"
check 1004130041 registry "-g 2 --rounds 5 --practice 1024 --games 1000 --short"
check 2167509804 odd_brackets "--short -g 1 --rounds 0 --games 1000"

# A release from before --short saved these same bytes, so its games can still be called.
test "$(cksum < long/game.bingo | cut -d ' ' -f 1)" = 3717460388
test "$(echo 'bibs (set of 3)' | "$PROGRAM" --call long | head -n 1)" = "Present 1: Bibs (set of 3)"

mark=$(printf '\357\273\277')
likeliest() { sample | grep -v '^#' | head -n "$1"; }

pasted() {
  echo "$mark# Likely"
  likeliest 21
  printf '%s\n' "$mark# Swing, 90%" "Mom’s robe, 40%" "Onesies 0–3 months, 50%" \
    "Boppy® pillow, 50%" "Snoo™ sheets — white, 30%" "“Goodnight Moon” book, 60%" \
    '"Baby swing (sage green, from the registry)",38%'
}

spreadsheet() {
  likeliest 18
  printf '%s\n' '"12"" teddy",50%' '"Hop" and "Pop", 45%' '"#BoyMom mug",40%' '"Cups, bowls",35%' \
    '"#1 Dad mug", 30%' '"Say ""Hi""",25%'
}

printf '%s\n' "$mark# Family" Ann "$mark# Friends" '"O’Neil, Bo"' "$mark" "${mark}Cy" > guests.txt
check 3429327337 pasted "--names guests.txt --short --save pasted --rounds 0 --games 1000"
check 2715972243 spreadsheet "-g 1 --rounds 0 --games 1000"

pasted_presents() {
  printf '%s\n' "Mom's robe" "Mom’s robe" "Moms robe" "onesies 0-3 months" "Boppy pillow" \
    "snoo sheets - white" '"Goodnight Moon" book' "$mark# after the cake" '"Baby swing"' \
    "baby swing" Swing
}

undos() {
  printf '%s\n' "#UNDO" Diapers Pajamas "Crib sheets" "Baby lotion" "#undo Baby lotion" \
    "# cake break" "#Undo" "# undo" "Crib sheets" "$mark#undo" "# Undo that"
}

check 3422738461 pasted_presents "--call pasted"
check 1083673234 undos "--call pasted"
