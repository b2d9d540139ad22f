# Gift Bingo That Ends Well

`gift-bingo` makes bingo cards for a baby shower, where guests mark their squares as the presents
are opened. You list the gifts that might come, and how likely each one is. It tries its cards on
many imaginary parties, and chooses a set that gives the guests even chances, few ties and a winner
late in the party. It can also make a web page for each guest, and call the game on the day.

## Making cards

From this folder, build the program, and make cards for 20 guests from the sample list. That run
takes about a second, and more guests take longer.

    stet build -o tmp/gift-bingo
    tmp/gift-bingo samples/gifts.txt --guests 20

It prints a 5 by 5 card with a free center for each guest, then these odds, and then each card's own
chance. The last column shows how random cards would have done.

    Odds from 1,000,000 fresh games, give or take 0.10 percentage points

                                   These cards  Random cards
    Won early, in the first half        10.20%        27.61%
    Won in the third quarter            53.12%        57.45%
    Won in the last quarter             34.96%        14.53%
    No winner                            1.72%         0.41%
    A tie                                8.01%        12.52%
    Winning present, on average   17.3 of 25.0  14.8 of 25.0
    Best card's chance                   5.06%        10.70%
    Worst card's chance                  4.76%         1.32%

For your own shower, copy samples/gifts.txt and change it. List at least 24 gifts, each with the
chance that it's among the presents:

    Diapers, 98%
    Hooded towel, 75%
    Rocking horse, 3%

Later wins mean a slightly higher risk of none. If too many games are won early, add some long
shots to the list, since they're what holds a line back. If too many have no winner, add likely
gifts. The odds are only as good as the chances in the list.

## A whole shower

These steps run as they're shown, once the program is built.

**1. List the guests,** one on each line. samples/guests.txt has three.

    # Who's coming
    Grandma Jo
    Zoë O'Neil
    Ann Lee

**2. Make the cards and save them.** This prints the cards and odds, with titles such as
"Card 3 (Ann Lee)". To try other lists or seeds first, leave out `--save`.

    tmp/gift-bingo samples/gifts.txt --names samples/guests.txt --save tmp/shower

The folder has to be a new one, since the cards in an old one may have been sent.

**3. Send each guest their page.** Ann's is tmp/shower/card-3.html. It needs no other file and no
network. She can tap a square to mark or unmark it, or print it on one sheet. The marks aren't
saved, so she should keep it open during the game. Keep tmp/shower/game.bingo, which is all that
calling needs. The folder can be moved, and the lists can be thrown away.

**4. Call the game.** samples/presents.txt has the presents of a short party, with a typing mistake,
a repeat, and a crib that's taken back by `#undo`.

    tmp/gift-bingo --call tmp/shower samples/presents.txt

The program answers each line, and ends by naming the winner.

    Present 1: Diapers
    Present 2: Bibs
    Line 3 is not on the list
    Present 3: Socks
    Already opened: Diapers
    Present 4: Crib
    Took back: Crib
    Present 4: Stuffed animal
    Present 5: Board books
    Bingo! Card 3 (Ann Lee): row 4
    Winner at present 5: Card 3 (Ann Lee)

On the day, leave off the file. Type each present as it's opened, without minding case or spacing,
and press Ctrl-D at the end.

## Options

| Option | Default | Meaning |
|-|-|-|
| `-g`, `--guests N` | this or `--names` | How many cards to make |
| `--names FILE` | this or `--guests` | A file with one guest on each line, who each get a card |
| `--save DIR` | none | A new folder for the guests' pages and the game |
| `--short` | off | Leaves off the part in round brackets that ends a gift's name |
| `--seed N` | 1 | Another number gives other cards |
| `--rounds N` | 150 | How many times to go through the cards, swapping squares |
| `--practice N` | 131072 | How many practice games the last round has. More makes the chances more even |
| `--games N` | 1000000 | How many fresh games the odds come from |
| `--call DIR` | none | Calls the game that's saved in DIR. It takes no other option |

With no file, the gift list or the presents are read from standard input.

| Exit code | Meaning |
|-|-|
| 1 | There's a mistake in the gift list or the names |
| 2 | An option is wrong, a file can't be read, the folder to save already exists, or the saved game is missing or damaged |
| 3 | The folder or the output couldn't be written. Anything that this run saved is removed |
| 141 | The output's reader went away, as `\| head` does |

## Rules that a host needs

NOTES.md has the finer points.

### Writing the lists

Blank lines and lines that start with `#` are skipped, unless a digit comes directly after it, as in
`#1 Dad mug, 20%`. A list that has the same name twice is refused. Blank lines, comments, spacing,
quotation marks and repeats are treated alike in the gift list and the guest list.

The chance is what follows the last comma, so write decimals with a point. `Diapers, 97,5%` is
refused, but `Diapers 97,5%` is read as a gift named "Diapers 97" at 5%, since it can't be told from
`Diapers size 1,5%`.

You can paste names from a registry. Wherever names are compared, `‘` and `’` count as `'`, `“` and
`”` as `"`, and `–` and `—` as `-`, and the signs `®`, `™` and `©` are ignored. Other punctuation
has to match. So `Mom’s robe` can be called as `Mom's robe`, but not as `Moms robe`. A list that has
both of the first two is refused. Names are still shown as they're listed.

A list can also be saved from a spreadsheet. If a gift's or guest's name starts and ends with a
plain `"`, and any others inside come in adjacent pairs, the outer two are dropped and each pair
becomes one. So `"12"" teddy"` is `12" teddy`. That's done once, before the name is compared or
shortened. The marks stay if what's inside would be a blank line or a comment. Other names, such as
`"Hop" and "Pop"`, don't change, and the presents that you type are never unquoted.

### Notes in brackets

With `--short`, a gift's name that ends in a part in round brackets loses that part, and any space
before it. So you can paste a list from the registry, like samples/registry.txt, and keep its
details off the cards. Each guest gets the same gifts on the same squares, with the same odds.

| Listed | Shown |
|-|-|
| Baby carrier (sage green, from the registry) | Baby carrier |
| Bottles (glass (4 oz)) | Bottles |
| Hat (wool) (red) | Hat (wool) |
| Socks(6 pairs) | Socks |

A name stays whole if it doesn't end in `)`, if that bracket has no match, or if nothing visible
would be left. It also stays whole if it could then be mistaken for another gift or for the free
square, so a list with both `Bibs (small)` and `Bibs (large)` shows both in full. Guests' names are
never shortened.

The printout and the pages show the same names, and a saved game is called by those alone. So type
`baby carrier`, without its note, and leave `--short` off the `--call`.

### Calling

`#undo` takes back the last numbered present and its bingos, and can be repeated. It's compared as
names are, so `#Undo` and `# undo` work too. A line that starts that way and has more changes
nothing, and gets an answer such as `Line 7 took nothing back: type #undo alone`. Blank lines and
other comments get no answer. Each card is announced when it gets its first line, so you can play on
for the runner-up prizes.

At the end of the input, you're told who had the earliest bingo. A tie names all its cards, and if
nobody won, it names those that were closest. Calling changes nothing in the folder, so each call
starts a new game.

### Lists that are hard to play well

The program searches for good cards by swapping their squares. Three things can make it search
again, and each further search takes about as long as the first.

1. If over 5% of games have no winner, it starts again from cards that have just the likeliest
   gifts, and the better set is kept.
2. If one card still has over twice another's chance, as happens when some gifts are sure, or has a
   gift at 0% on every line, simple cards are tried. Each has its own four likely gifts across the
   center. If those are better, there's another search from them. It evens out the chances, at the
   price of earlier wins.
3. If over 60% of games are then won early, as happens when many gifts are sure, simple cards are
   tried with five likely gifts across the top, and long shots on every other line. If those are
   better, there's a last search from them.

A list that can't give a good game isn't refused. The cards and odds are printed as usual, and the
exit code is 0. Then standard error gets a line that begins `gift-bingo: warning: ` for each of
these that's true of the figures under "These cards", as they're printed:

- "No winner" is over 20%.
- "A tie" is over 50%.
- The best card's chance is over twice the worst's.

## What's proved

Stet's prover has shown that each rule in this section holds for every input, in any run that
finishes. The proofs take the `random` library's claims on trust, and that work on several cores
gives a plain loop's result. They're about the cards, games and counts inside the program. Reading
your lists, writing the text that you see, and how good the cards are all come under the next
heading.

- **The cards.** No card has the same entry of the host's list twice, every gift on a card is on
  that list, and no two guests get the same card. The printout is made from the cards that the
  search chose, one for each guest and in order.
- **A line for everyone.** If at least four gifts are above 0%, and `--rounds` isn't 0, every card
  has a line with no gift at 0%. That's checked on every such run, and a card is replaced until it
  has one.
- **The games.** A card wins when it has a whole row, column or diagonal, and never otherwise. A
  game has no winner just when no card ever has a line. Every game that picks the final set, or is
  behind the printed odds, has exactly the winners and finishing turn of a plain version that plays
  one square at a time.
- **The called game.** Given the cards, and the presents that were opened and not taken back, its
  winners and winning present follow those same rules.
- **The saved game.** It's made from the same cards, gifts and guests as the printout. Its bytes
  either read back as just those, or are refused. No game is accepted that has a repeated card, or a
  card with a repeated or unlisted gift.
- **Short names.** `--short` changes no gift's chance, and without it every gift has its listed
  name. With it, a gift has either its listed name or its short form. It always has the short form
  if that looks like neither the free square nor another gift's listed or short name. Shortening
  never makes two gifts look alike, or one look like the free square.
- **The folder.** A run only starts to fill a folder, or to remove one, after making it itself.
  Filling it overwrites no file, and calling only reads files.
- **The parties.** A party is one game's presents, in the order that they're opened. Drawing many at
  once gives the same parties as drawing them one at a time.
- **The odds.** As many fresh games are counted as `--games` asks for, with none skipped or counted
  twice. That covers when each game ends, the ties, the winning presents and each card's prizes,
  apart from rounding where a prize is split. The figures for "These cards" and for each card come
  from the printed cards' counts, and those for "Random cards" from the cards that were first dealt.
- **The warnings.** A run that succeeds has each warning exactly when the rounded figures for "These
  cards" call for it, and in the order above.
- **Fresh games.** The games behind the odds use separate random numbers from anything that chooses
  the cards, and no two batches of them share a stream of numbers. They're played once, and the
  build refuses a search that asks for them. Two games can still be alike by chance.
- **The trial swaps.** When the search tries a card, its score counts each practice game once, as
  the rules would play it against the other guests' current cards.
- **The finalists.** Each time that the search picks among finished sets, they all play the same
  games. The one that's picked has a winner at least two thirds as often as any of the others. When
  simple cards are tried, it also has a winner at most 4 points less often than the first set in
  that pick. Those limits are for one pick and its games, and not for the printed odds.

`stet prove --thorough` checks the proofs, and `stet prove --list-claims` lists the claims. Tests
compare the games, the parties, the scores and the counts with plain versions as well.

## What's only tested

Nothing in this section is proved. `stet test --thorough --scripts` runs the tests. The scripts in
slow/ are run by hand, in an empty folder, with the built program's path in `PROGRAM`.

**How good the cards are.** Nothing says that they're the best cards possible.

- On lists with a few likely gifts and many long shots, someone wins at least half as often as the
  four likeliest gifts all come.
- With 10 to 20 sure gifts, 24 at up to 3% and 20 to 40 guests, every card gets between half and
  twice an even share of the prizes, and at most 5% of games have no winner.
- With 20 to 36 sure gifts, 12 to 25 at up to 10% and 20 to 40 guests, at least 35% of games are won
  in the second half, and every card gets between half and twice an even share of the prizes.
- On two lists that are mostly or half sure gifts, for 30 or 40 guests and five seeds, at most 65%
  of games are won early, 35% tied and 5% not won, and no card has over twice another's chance
  (test/sure_gifts.py, and slow/sure_gifts.sh with the default search).
- On one ordinary list, the cards beat random ones for even chances, ties and early wins
  (test/replay.py).

**The steps around the proofs.** A mistake in any of these could spoil a proved rule.

- **Reading the lists.** The gifts and the names are read as they were written, names that look
  alike are found, and a bad list is refused, such as one with two lines for the same gift.
- **What you see.** The printout, the pages and the messages have the right text, each card has its
  own guest's name, and the exit codes are right.
- **The search.** It chooses the cards that a plain version of it would. That covers which practice
  games a round asks for, what's done with the scores, which sets are finalists, that the best so
  far comes first among them, and that even chances are preferred. Replacing the cards that can't
  win comes to an end.
- **The parties.** Gifts come as often as the list says, and in any order equally often.
- **The figures.** Each row of the odds is worked out rightly from the counts, including the
  average, the best and worst card, and the "give or take". A warning reads its figures back as
  they're printed.
- **Short names.** The part in brackets is found, the right ones of some similar names stay whole,
  and a run with `--short` has the same squares and odds as one without.
- **Saving.** The game's bytes are written to game.bingo and read from it. A whole game is accepted,
  and a damaged one is refused. Filling and removing the folder touch nothing outside it. A save
  that meets a failing disk, a kill or a power cut never leaves a game without its pages, and a
  failed write leaves no game. Of two saves to one folder at once, one is refused.
- **Calling.** A call uses the saved cards, and each typed line opens the right gift or takes one
  back. The "Bingo!" announcements and the closest cards are right. Every gift is called by typing
  its name as it's shown, except that a plain `#undo` always takes a present back. In a game that
  was saved with two names that now count as the same, each can be called.

**The whole program.**

- A list, options and seed give the output that's recorded for them (test/same_answers.sh and
  slow/big_showers.sh), and the same on one core as on several.
- The printed odds agree with a separate program's replay of the printed cards (test/replay.py).
- A separate program reads the same cards from the pages as from the printout, and gives the same
  answers when it calls games with them (test/whole_shower.py).
- This page's examples print what it shows (test/readme.sh).
- The program finishes without a panic, up to the largest lists and numbers of guests.

No test opens a page in a browser, so how it looks, marks and prints isn't tested.

## What's checked at run time

Indexes and sums that the compiler couldn't prove safe are checked as the program runs. So is the
random number that picks a likely gift, which has to be under the chances' total. The proof that a
card's gifts are on the list relies on that check. A figure that's read back for a warning has to be
from 0% to 100%.

## Finding your way in the code

Read three files in src/ first. main.stet has the steps of a run, cards.stet has the cards and the
rules that they keep, and search.stet has the plan for choosing them. Then go to the job that you
need. Each row is in the order that it's best read in.

| Job | Modules in src/ |
|-|-|
| Reading the lists | lists, gifts, guests, naming, shortening |
| Choosing the cards | search/rounds, search/costs, search/finalists, search/strong, search/simple, weights |
| Telling the host | report, printed_card, messages |
| Saving a game | folder, shower, page |
| Calling a game | announcer, typed_lines, live_game |
| Drawing random parties | parties, blocks, lane_parties |
| Playing whole games | odds, games, marks, lanes |
| Scoring trial swaps | trials, leads, variants |

The last three rows are the low-level code. Each SIMD lane there is one bit wide and plays one
party, so a card's bitmask is the same bit of 24 vectors. The comment at the top of each file says
how it works.

These folders are only for claims and tests:

| Folder | What's there |
|-|-|
| src/specs/ | What the claims compare the code with. rules.stet has the rules of bingo, and plain.stet is the plain version of a game |
| src/proofs/ | The lemmas behind the claims |
| src/tests/ | Tests that span several modules, and the helpers that tests share. A module's own tests are beside it |
| test/ and slow/ | Scripts that run the built program |

The specs, the plain versions in the tests and the Python replays look like copies of the code that
they check. Keep them apart from it, since one slip would otherwise change both.
