# Gift Bingo That Ends Well

`gift-bingo` chooses baby shower bingo cards with even chances, few ties and a winner late in the
party. It plays millions of random gift-opening orders, one in each SIMD lane, and swaps squares
until the games end well. Then it prints a 5 by 5 card for each guest, and the odds for the set.

## Running it

List at least 24 gifts, each with the chance that it's among the presents. Blank lines and lines
that start with `#` are skipped. samples/gifts.txt has a list to start from, with lines like these:

    Diapers, 98%
    Hooded towel, 75%
    Rocking horse, 3%

Then build the program and run it. For 20 guests it takes about half a second on four cores with
AVX-512, or a second with AVX2, and the time grows with the guests.

    stet build -o tmp/gift-bingo
    tmp/gift-bingo samples/gifts.txt --guests 20

The cards come first, then the odds, and then each card's own chance:

    Odds from 1,000,000 fresh games, give or take 0.10 percentage points

                                   These cards  Random cards
    Won early, in the first half        10.20%        27.61%
    Won in the third quarter            53.12%        57.45%
    Won in the last quarter             34.96%        14.53%
    No winner                            1.72%         0.41%
    A tie                                8.01%        12.52%
    Winning present, on average   17.3 of 25.0  14.8 of 25.0
    Best card's chance                   5.06%        10.70%
    Worst card's chance                  4.76%         1.32%

Later wins mean a slightly higher risk of none. If too many games are won early, add some long
shots to the list, since they're what holds a line back. If too many have no winner, add likely
gifts. The odds are only as good as the chances in the list.

| Option | Default | Meaning |
|-|-|-|
| `-g`, `--guests N` | required | How many cards to make |
| `--seed N` | 1 | Another number gives other cards |
| `--rounds N` | 150 | How many times to go through the cards, swapping squares |
| `--practice N` | 131072 | How many practice games the last round has. More makes the chances more even |
| `--games N` | 1000000 | How many fresh games the odds come from |

With no file, the list is read from standard input. The exit code is 1 for a mistake in the list, 2
for a wrong option or a file that can't be read, and 3 if the output couldn't be written.

## What's proved

- No card repeats a gift, no two guests get the same card, and the search ends with one card for
  each guest. Drawing them as text is only tested.
- The bitmask test for a win accepts exactly the cards that have a whole row, column or diagonal
  marked, in every lane. Marking them is only tested, and so is the shortcut that the search takes
  for its trial swaps.
- The report asks for the odds of the chosen cards, and only on fresh parties. Those use other
  random streams than anything that chooses the cards, and the build refuses a search that asks for
  them. Counting the games and printing the figures are only tested.

## What's only tested

- Each game's winners and finishing turn match the plain version in src/plain.tests, on generated
  lists, cards and parties. So do the totals of the search's trial swaps, the cards that it chooses,
  and the counts behind the odds, to the last bit.
- Parties that are drawn in SIMD lanes are the ones that would be drawn one at a time.
- A list, options and seed still give the output that they did before the program was tuned
  (test/same_answers.sh and slow/big_showers.sh).
- Gifts come as often as the list says, and in any order equally often.
- The printed odds agree with a separate program's replay of the printed cards (test/replay.py).
  On its list, the cards beat random ones for even chances, ties and early wins. Nothing says that
  they're the best cards possible.
- The output is the same on one core as on several.
- A bad list is refused, and the largest lists and numbers of guests work.

Indexes and sums that the compiler couldn't prove safe are checked at run time.
