# Gift Bingo That Ends Well

`gift-bingo` chooses baby shower bingo cards with even chances, few ties and a winner late in the
party. It plays millions of random gift-opening orders, one in each SIMD lane, and swaps squares
until the games end well. Then it prints a 5 by 5 card for each guest, and the odds for the set. It
can also make a web page for each guest, and call the game on the day.

## Running it

List at least 24 gifts, each with the chance that it's among the presents. Blank lines and lines
that start with `#` are skipped, unless a digit comes directly after it, as in `#1 Dad mug, 20%`.
samples/gifts.txt has a list to start from, with lines like these:

    Diapers, 98%
    Hooded towel, 75%
    Rocking horse, 3%

The chance is what follows the last comma, so write decimals with a point. `Diapers, 97,5%` is
refused, but `Diapers 97,5%` is read as a gift named "Diapers 97" at 5%, since it can't be told from
`Diapers size 1,5%`.

You can paste names from a registry. Wherever names are compared, `‘` and `’` count as `'`, `“` and
`”` as `"`, and `–` and `—` as `-`, and the signs `®`, `™` and `©` are ignored. Other punctuation
has to match. So `Mom’s robe` can be called as `Mom's robe`, but not as `Moms robe`. A list that has
both of the first two is refused. Names are still shown as they're listed.

A list can also be saved from a spreadsheet. If a gift's or guest's name starts and ends with a
plain `"`, and any others inside come in adjacent pairs, the outer two are dropped and each pair
becomes one. So `"12"" teddy"` is `12" teddy`. That's done once, before the name is compared or
shortened. The marks stay if what's inside would be a blank line or a comment. Other names, such as
`"Hop" and "Pop"`, don't change, and the presents that you type are never unquoted.

Then build the program and run it. For 20 guests it takes about half a second on four cores with
AVX-512, or a second with AVX2, and the time grows with the guests.

    stet build -o tmp/gift-bingo
    tmp/gift-bingo samples/gifts.txt --guests 20

The cards come first, then the odds, and then each card's own chance:

    Odds from 1,000,000 fresh games, give or take 0.10 percentage points

                                   These cards  Random cards
    Won early, in the first half        10.20%        27.61%
    Won in the third quarter            53.12%        57.45%
    Won in the last quarter             34.96%        14.53%
    No winner                            1.72%         0.41%
    A tie                                8.01%        12.52%
    Winning present, on average   17.3 of 25.0  14.8 of 25.0
    Best card's chance                   5.06%        10.70%
    Worst card's chance                  4.76%         1.32%

Later wins mean a slightly higher risk of none. If too many games are won early, add some long
shots to the list, since they're what holds a line back. If too many have no winner, add likely
gifts. The odds are only as good as the chances in the list.

If the search leaves over 5% of games without a winner, it's run again from cards that have just the
likeliest gifts, and the better set is kept. That takes twice as long.

If one card still has over twice another's chance, as happens when some gifts are sure, or has a
gift at 0% on every line, simple cards are tried. Each has its own four likely gifts across the
center. If those are better, there's another search from them, which takes as long again. It evens
out the chances, at the price of earlier wins.

If over 60% of games are then won early, as happens when many gifts are sure, simple cards are tried
with five likely gifts across the top, and long shots on every other line. If those are better,
there's a last search from them.

A list that can't give a good game isn't refused. The cards and odds are printed as usual, and the
exit code is 0. Then standard error gets a line that begins `gift-bingo: warning: ` for each of
these that's true of the figures under "These cards", as they're printed:

- "No winner" is over 20%.
- "A tie" is over 50%.
- The best card's chance is over twice the worst's.

## Notes in brackets

With `--short`, a gift's name that ends in a part in round brackets loses that part, and any space
before it. So you can paste a list from the registry, like samples/registry.txt, and keep its
details off the cards. Each guest gets the same gifts on the same squares, with the same odds.

| Listed | Shown |
|-|-|
| Baby carrier (sage green, from the registry) | Baby carrier |
| Bottles (glass (4 oz)) | Bottles |
| Hat (wool) (red) | Hat (wool) |
| Socks(6 pairs) | Socks |

A name stays whole if it doesn't end in `)`, if that bracket has no match, or if nothing visible
would be left. It also stays whole if it could then be mistaken for another gift or for the free
square, so a list with both `Bibs (small)` and `Bibs (large)` shows both in full. Guests' names are
never shortened.

The printout and the pages show the same names, and a saved game is called by those alone. So type
`baby carrier`, without its note, and leave `--short` off the `--call`.

## A whole shower

**1. List the guests,** one on each line of guests.txt. Blank lines, comments, spacing, quotation
marks and repeats are treated as in the gift list.

    # Who's coming
    Grandma Jo
    Zoë O'Neil
    Ann Lee

**2. Make the cards and save them.** This prints the cards and odds for three guests, with titles
such as "Card 3 (Ann Lee)". To try other lists or seeds first, leave out `--save`.

    tmp/gift-bingo samples/gifts.txt --names guests.txt --save shower

The folder has to be a new one, since the cards in an old one may have been sent.

**3. Send each guest their page.** Ann's is shower/card-3.html. It needs no other file and no
network. She can tap a square to mark or unmark it, or print it on one sheet. The marks aren't
saved, so she should keep it open during the game. Keep shower/game.bingo, which is all that calling
needs. The folder can be moved, and the lists can be thrown away.

**4. Call the game.** Type each present as it's opened, without minding case or spacing. Here, what
you type is on the left, and the answers are on the right.

    tmp/gift-bingo --call shower

    diapers           Present 1: Diapers
    bibs              Present 2: Bibs
    sox               Line 3 is not on the list
    socks             Present 3: Socks
    Diapers           Already opened: Diapers
    crib              Present 4: Crib
    #undo             Took back: Crib
    stuffed animal    Present 4: Stuffed animal
    board books       Present 5: Board books
                      Bingo! Card 3 (Ann Lee): row 4

`#undo` takes back the last numbered present and its bingos, and can be repeated. It's compared as
names are, so `#Undo` and `# undo` work too. A line that starts that way and has more changes
nothing, and gets an answer such as `Line 7 took nothing back: type #undo alone`. Blank lines and
other comments get no answer. Each card is announced when it gets its first line, so you can play on
for the runner-up prizes.

**5. End the input** with Ctrl-D, to see who had the earliest bingo.

    Winner at present 5: Card 3 (Ann Lee)

A tie names all its cards, and if nobody won, it names those that were closest. Calling changes
nothing in the folder, so each call starts a new game. To play one from a file of presents, run
`tmp/gift-bingo --call shower presents.txt`.

## Options

| Option | Default | Meaning |
|-|-|-|
| `-g`, `--guests N` | this or `--names` | How many cards to make |
| `--names FILE` | this or `--guests` | A file with one guest on each line, who each get a card |
| `--save DIR` | none | A new folder for the guests' pages and the game |
| `--short` | off | Leaves off the part in round brackets that ends a gift's name |
| `--seed N` | 1 | Another number gives other cards |
| `--rounds N` | 150 | How many times to go through the cards, swapping squares |
| `--practice N` | 131072 | How many practice games the last round has. More makes the chances more even |
| `--games N` | 1000000 | How many fresh games the odds come from |
| `--call DIR` | none | Calls the game that's saved in DIR. It takes no other option |

With no file, the gift list or the presents are read from standard input.

| Exit code | Meaning |
|-|-|
| 1 | There's a mistake in the gift list or the names |
| 2 | An option is wrong, a file can't be read, the folder to save already exists, or the saved game is missing or damaged |
| 3 | The folder or the output couldn't be written. Anything that this run saved is removed |
| 141 | The output's reader went away, as `\| head` does |

## What's proved

The proofs are about runs that finish. They take the `random` library's claims on trust, and that
work on several cores gives a plain loop's result. They don't say how good the cards are.

They also stop short of what you type and what you see. So for every rule below, these are only
tested: reading the lists, telling which names look alike, putting the right guest's name to a card,
and the text of the printout, the pages and the messages.

- **The cards.** No card repeats a gift, every gift on a card is on the host's list, and no two
  guests get the same card. The printout is made from the cards that the search chose, one for each
  guest and in order. A gift here is a line of the list, so refusing two lines that name the same
  gift is only tested.
- **A line for everyone.** If at least four gifts are above 0%, and `--rounds` isn't 0, every card
  has a line with no gift at 0%. The chosen cards are checked for one as the program runs, and
  replaced until they have it. That the replacing comes to an end is only tested.
- **The games.** Every game that picks the final set, or is behind the printed odds, has exactly the
  winners and finishing turn of the plain version in src/specs/plain.stet. Both follow the rules in
  src/specs/rules.stet: a card wins when it has a whole row, column or diagonal, and never otherwise. A
  game has no winner just when no card ever has a line.
- **The called game.** Given the cards, and the presents that were opened and not taken back, its
  winners and winning present follow those same rules. That a call uses the saved cards, and that
  each typed line opens the right gift or takes one back, are only tested. So are the "Bingo!"
  announcements and the closest cards.
- **The saved game.** It's made from the same cards, gifts and guests as the printout. Its bytes
  either read back as just those, or are refused. No game is accepted that has a repeated card, or a
  card with a repeated or unlisted gift. Writing those bytes to game.bingo and reading them from it
  are only tested, as is that a whole game is accepted and a damaged one refused.
- **Short names.** `--short` changes no gift's chance, and without it every gift has its listed
  name. With it, a gift has either its listed name or its short form. It always has the short form
  if that looks like neither the free square nor another gift's listed or short name. Shortening
  never makes two gifts look alike, or one look like the free square. Finding the part in brackets,
  and just which of the similar names stay whole, are only tested.
- **The folder.** A run only starts to fill a folder, or to remove one, after making it itself.
  Filling it overwrites no file, and calling only reads files. That filling and removing touch
  nothing outside that folder, and that a failed write leaves no game, are only tested.
- **The parties.** A party is one game's presents, in the order that they're opened. Drawing many at
  once in SIMD lanes gives the same parties as drawing them one at a time (src/specs/luck.stet). That
  gifts come as often as the list says, and in a fair order, is only tested.
- **The odds.** They count as many fresh games as `--games` asks for, with none skipped or counted
  twice (src/specs/totals.stet). That covers when each game ends, the ties, the winning presents and each
  card's prizes, apart from rounding where a prize is split. The figures for "These cards" and for
  each card come from the printed cards' counts, and those for "Random cards" from the cards that
  were first dealt. Working out each row's figure from the counts is only tested, and that includes
  the average, the best and worst card, and the "give or take".
- **The warnings.** A run that succeeds has each warning exactly when the figures for "These cards"
  call for it, and in the order above. It goes by the rounded figures, and reading those back from
  their text is only tested.
- **Fresh games.** The games behind the odds use separate random numbers from anything that chooses
  the cards, and no two batches of them share a stream of numbers. They're played once, and the
  build refuses a search that asks for them. Two games can still be alike by chance.
- **The trial swaps.** When the search tries a card, its score counts each practice game once, as
  the rules would play it against the other guests' current cards (src/specs/scores.stet). Which practice
  games a round asks for, and what the search does with the scores, are only tested.
- **The finalists.** Each time that the search picks among finished sets, they all play the same
  games. The one that's picked has a winner at least two thirds as often as any of the others. When
  simple cards are tried, it also has a winner at most 4 points less often than the first set in
  that pick. Those limits are for one pick and its games, and not for the printed odds. That the
  first set is the earlier searches' best, which others take part, and that even chances are
  preferred, are only tested.

src/proofs/ has the lemmas, and `stet prove --list-claims` lists the claims.

## What's only tested

- The search chooses the cards that a plain version of it would.
- On lists with a few likely gifts and many long shots, someone wins at least half as often as the
  four likeliest gifts all come.
- With 10 to 20 sure gifts, 24 at up to 3% and 20 to 40 guests, every card gets between half and
  twice an even share of the prizes, and at most 5% of games have no winner.
- With 20 to 36 sure gifts, 12 to 25 at up to 10% and 20 to 40 guests, at least 35% of games are won
  in the second half, and every card gets between half and twice an even share of the prizes.
- On two lists that are mostly or half sure gifts, for 30 or 40 guests and five seeds, at most 65%
  of games are won early, 35% tied and 5% not won, and no card has over twice another's chance
  (test/sure_gifts.py, and slow/sure_gifts.sh with the default search).
- A list, options and seed give the output that's recorded for them (test/same_answers.sh and
  slow/big_showers.sh), and the same on one core as on several.
- A run with `--short` has the same squares and odds as one without.
- Gifts come as often as the list says, and in any order equally often.
- The printed odds agree with a separate program's replay of the printed cards (test/replay.py).
  On its list, the cards beat random ones for even chances, ties and early wins. Nothing says that
  they're the best cards possible.
- The gifts and the names are read as they were written, a bad list is refused, and the exit codes
  are right.
- Every gift is called by typing its name as it's shown, apart from one that's shown as "#undo". In
  a game that was saved with two names that now count as the same, each can be called.
- A separate program reads the same cards from the pages as from the printout, and gives the same
  answers when it calls games with them (test/whole_shower.py).
- A save that meets a failing disk, a kill or a power cut never leaves a game without its pages. Of
  two that are made to one folder at once, one is refused.
- The program finishes without a panic, up to the largest lists and numbers of guests.

The tests also still compare the games, the parties, the scores and the counts with plain versions.

No test opens a page in a browser, so how it looks, marks and prints isn't tested.

## What's checked at run time

Indexes and sums that the compiler couldn't prove safe are checked as the program runs. So is the
random number that picks a likely gift, which has to be under the chances' total. The proof that a
card's gifts are on the list relies on that check. A figure that's read back for a warning has to be
from 0% to 100%.
