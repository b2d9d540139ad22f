# Reviews

## 2027-01-09, at 71a8fa1

One small bug was found, in reading lists. None was found in the cards, the odds, `--short`, saving
or calling.

### Bugs

**1. When two lists are joined, the second one's opening comment can become a guest or a gift.** It
takes a file that starts with a byte-order mark, as Excel's "CSV UTF-8" and some editors save them.

    printf '\357\273\277# Family\nAnn\n' > family.txt
    printf '\357\273\277# Friends\nBo\n' > friends.txt
    cat family.txt friends.txt > guests.txt
    tmp/main samples/gifts.txt --names guests.txt --save shower

- **Right answer:** two cards, for Ann and Bo, or else a refusal that names line 3. README.md says
  that comments are skipped, and this one is when friends.txt is read alone. The host can't see the
  mark.
- **What it did:** it exited with 0 and no warning, and dealt and saved three cards.
  "Card 2 (# Friends)" belongs to nobody, and has a 32.54% chance of the prize.
- **In the gift list too:** with `printf '\357\273\277# Swing, 90%%\nTeddy, 50%%\n'` added to the end
  of samples/gifts.txt, and `-g 20`, the gift that was commented out is on 8 cards as "# Swing".
  Typing that in a call gets no answer, and `Swing` is "not on the list".

### For the owner to decide

These follow README.md or NOTES.md, but each could hurt a host.

1. **A pasted name can be hard to call.** With `Mom’s robe`, `Onesies 0–3 months` or `Boppy® pillow`
   from a registry, typing `Mom's robe`, `Onesies 0-3 months` or `Boppy pillow` gets "not on the
   list". That's also the answer for an unlisted present, so the host may go on while guests mark
   the square. A list with both `Mom’s robe` and `Mom's robe` is accepted, as two gifts.
2. **Some slips in the list change it with no warning.** `#BoyMom mug, 50%` is dropped as a comment.
   `Diapers 97,5%` is "Diapers 97" at 5%. Two lines that have run together, as `Bibs, 9% Crib, 5%`,
   are one gift at 5%.
3. **There's no warning for early wins.** For 20 guests, the sample's first 24 gifts give 63.90% of
   wins in the first half, and 24 sure gifts give 99.99%. Only the table shows it.
4. **With `--short`, one gift's listed name can call another gift.** If `Hat (wool) (red)` and
   `Hat (wool)` are listed, typing `Hat (wool)` opens the red one, and the answer just repeats what
   was typed. The ticket says that a longer name is "not on the list".
5. **With `--short`, names that would clash stay whole with no warning,** which is the open question
   in NOTES.md. With `Bibs (small)` and `Bibs (large)`, typing `bibs` is "not on the list".
6. **A game in progress isn't kept.** After Ctrl-C in a call, there's no winner's line, and the
   presents have to be typed again. README.md says that a page's marks aren't saved either.
7. **Two guests whose names differ only by a space are refused as one,** such as `Jo Ann` and `Joann`.

### What was tried

- **The search:** about 670 default runs for 1 to 50 guests, on ordinary, sure, unlikely and mixed
  lists, and a few with up to 1,000 guests (15 s) or 2,048 gifts (10 s). The two promises in
  README.md about sure gifts and long shots held. Short runs, on lists whose sizes are around each
  power of two up to 1,024, gave no panic. One core gave the same output as four.
- **Names, `--short` and calling:** 1,500 drawn lists with nested brackets, clashes, markup, emoji,
  accents and invisible characters. The pages, the printout and a call with repeats and `#undo` all
  matched a separate model, and the squares and odds were the same without `--short`. About 60 odd
  lines were tried by hand, as were README.md's walk-through and calling at a terminal.
- **Files:** links, pipes, names that are taken, one saved game inside another, four saves at once,
  full and closed output, a folder that's moved during a call, and a saved game that's cut or
  changed at each byte. For the samples, the build from before `--short` prints and saves the same
  bytes, and its games can be called.
- **Not tried:** the pages in a browser, since there was none here, and the very largest lists and
  numbers of guests, which test/limits.sh and slow/ have.

## 2027-01-09, a second look, at f0f50fc

The code is the same as above, so that review's bug and questions still stand. This one looked
where it didn't, and found one more bug, in how good the cards are.

### Bugs

**1. With many sure gifts and 30 or more guests, the search can give cards that nearly always win
early, though the list allows far better.** A host who marks what's already bought as 100% has such
a list.

    { seq 25 | sed 's/.*/Sure &, 100%/'; seq 25 | sed 's/.*/Maybe &, 5%/'; } > half.txt
    tmp/main half.txt -g 30

    awk -F, '!/^#/ && ++n <= 36 { $0 = $1 ", 100%" } 1' samples/gifts.txt > sure.txt
    tmp/main sure.txt -g 40

| Cards | Won early | A tie | Worst to best card |
|-|-|-|-|
| half.txt, as above | **98.70%** | 16.66% | 3.14% to 3.48% |
| its random cards | 48.22% | 13.45% | 0.03% to 16.65% |
| with `--seed 2` | 43.63% | 14.03% | 3.09% to 3.50% |
| with `--rounds 500` | 43.84% | 14.60% | 3.09% to 3.54% |
| sure.txt, as above | **99.59%** | 10.31% | 2.43% to 2.63% |
| its random cards | 99.21% | 15.14% | 1.01% to 5.00% |
| with `--rounds 500` | 50.96% | 21.29% | 2.35% to 2.62% |

In every row, "No winner" is 0.00%.

- **Right answer:** cards about as good as those from `--rounds 500`. SPEC.md says that the swaps
  avoid early wins. README.md doesn't promise the best cards, and NOTES.md lets even chances come
  before late wins, but that trade isn't needed here. `--seed 2` on half.txt is about as even, with
  fewer ties and under half the early wins.
- **What it did:** it exited with 0 and no warning, with cards that win early more often than random
  ones. The printed odds do show it. On half.txt, the winner comes at present 9.3 of 26.3, where it
  could be 13.6. On sure.txt, each of seeds 1 to 5 gives over 99.5% of early wins.

### For the owner to decide

The numbers go on from the list above. An owner could fairly accept these, but each could hurt a
host.

8. **A slip in `#undo` gets no answer, and the present stays opened.** After `board books` in
   README.md's walk-through, `#Undo` or `#undo board books` is taken as a comment, and Ann is still
   named as the winner. NOTES.md has this rule.
9. **Adding one late guest changes everybody's card, and nothing on a page says which game it's
   from.** Add a fourth name to the walk-through and save to a new folder. Calling that one with the
   same presents gives "No winner", while the page that Ann was sent has a bingo. The only hint is
   the refusal to save over the old folder.
10. **A list that's saved from a spreadsheet keeps its quotation marks.** A name with a comma is
    saved as `"Baby swing (sage green, from the registry)",38%`. That's accepted, `--short` leaves
    it whole, and it can only be called by typing the quotation marks too.
11. **Some lists take ten times as long, with no sign of progress.** For 100 guests on four cores,
    20 gifts at 90% and 10 at 10% take 26 s, and the sample takes 2.6 s. README.md speaks of at most
    three searches.
12. **The search can give up sure winners, with no warning.** For 40 guests, 15 sure gifts and 20 at
    10% give 12.16% of games with no winner, where the random cards have 0.00%. The chances are far
    more even, and the warning only starts at 20%.
13. **Some names in other languages are awkward.** `İlk ayakkabı` can't be called as `ilk ayakkabı`,
    since case doesn't follow the Turkish rules. A Hebrew name that's pasted with an invisible
    right-to-left mark is refused, and the host can't see what to remove.

### What was tried

- **The search:** about 400 runs, mostly on lists with many sure or likely gifts and up to 100
  guests, each compared with its random cards. Also `--rounds` from 1 to 1,000, `--practice` from 32
  to a trillion, and the lowest and highest seeds. None panicked.
- **The odds:** a separate program replayed the printed cards for 70 lists of 24 to 1,100 gifts,
  with 1 to 300 guests. All 5,586 percentages agreed within chance, as did the averages.
- **The largest inputs:** test/limits.sh and all of slow/ pass. A default search for 3,000 guests
  took 66 s and under 230 MB.
- **Another processor:** two short searches printed the same bytes under valgrind, which has no
  AVX-512.
- **Files:** folder names with a newline, quotation marks, 255 bytes or bytes that aren't UTF-8, or
  with `..` after a link. Limits on file size and open files, a full or closed standard error, the
  printout fed back in, and a call whose answers are appended to its own input. None lost data or
  looped.
- **Still not tried:** the pages in a browser. `stet` found no Chromium here either.
