# Reviews

## 2027-01-09, at 71a8fa1

One small bug was found, in reading lists. None was found in the cards, the odds, `--short`, saving
or calling.

### Bugs

**1. When two lists are joined, the second one's opening comment can become a guest or a gift.** It
takes a file that starts with a byte-order mark, as Excel's "CSV UTF-8" and some editors save them.

    printf '\357\273\277# Family\nAnn\n' > family.txt
    printf '\357\273\277# Friends\nBo\n' > friends.txt
    cat family.txt friends.txt > guests.txt
    tmp/main samples/gifts.txt --names guests.txt --save shower

- **Right answer:** two cards, for Ann and Bo, or else a refusal that names line 3. README.md says
  that comments are skipped, and this one is when friends.txt is read alone. The host can't see the
  mark.
- **What it did:** it exited with 0 and no warning, and dealt and saved three cards.
  "Card 2 (# Friends)" belongs to nobody, and has a 32.54% chance of the prize.
- **In the gift list too:** with `printf '\357\273\277# Swing, 90%%\nTeddy, 50%%\n'` added to the end
  of samples/gifts.txt, and `-g 20`, the gift that was commented out is on 8 cards as "# Swing".
  Typing that in a call gets no answer, and `Swing` is "not on the list".

### For the owner to decide

These follow README.md or NOTES.md, but each could hurt a host.

1. **A pasted name can be hard to call.** With `Mom’s robe`, `Onesies 0–3 months` or `Boppy® pillow`
   from a registry, typing `Mom's robe`, `Onesies 0-3 months` or `Boppy pillow` gets "not on the
   list". That's also the answer for an unlisted present, so the host may go on while guests mark
   the square. A list with both `Mom’s robe` and `Mom's robe` is accepted, as two gifts.
2. **Some slips in the list change it with no warning.** `#BoyMom mug, 50%` is dropped as a comment.
   `Diapers 97,5%` is "Diapers 97" at 5%. Two lines that have run together, as `Bibs, 9% Crib, 5%`,
   are one gift at 5%.
3. **There's no warning for early wins.** For 20 guests, the sample's first 24 gifts give 63.90% of
   wins in the first half, and 24 sure gifts give 99.99%. Only the table shows it.
4. **With `--short`, one gift's listed name can call another gift.** If `Hat (wool) (red)` and
   `Hat (wool)` are listed, typing `Hat (wool)` opens the red one, and the answer just repeats what
   was typed. The ticket says that a longer name is "not on the list".
5. **With `--short`, names that would clash stay whole with no warning,** which is the open question
   in NOTES.md. With `Bibs (small)` and `Bibs (large)`, typing `bibs` is "not on the list".
6. **A game in progress isn't kept.** After Ctrl-C in a call, there's no winner's line, and the
   presents have to be typed again. README.md says that a page's marks aren't saved either.
7. **Two guests whose names differ only by a space are refused as one,** such as `Jo Ann` and `Joann`.

### What was tried

- **The search:** about 670 default runs for 1 to 50 guests, on ordinary, sure, unlikely and mixed
  lists, and a few with up to 1,000 guests (15 s) or 2,048 gifts (10 s). The two promises in
  README.md about sure gifts and long shots held. Short runs, on lists whose sizes are around each
  power of two up to 1,024, gave no panic. One core gave the same output as four.
- **Names, `--short` and calling:** 1,500 drawn lists with nested brackets, clashes, markup, emoji,
  accents and invisible characters. The pages, the printout and a call with repeats and `#undo` all
  matched a separate model, and the squares and odds were the same without `--short`. About 60 odd
  lines were tried by hand, as were README.md's walk-through and calling at a terminal.
- **Files:** links, pipes, names that are taken, one saved game inside another, four saves at once,
  full and closed output, a folder that's moved during a call, and a saved game that's cut or
  changed at each byte. For the samples, the build from before `--short` prints and saves the same
  bytes, and its games can be called.
- **Not tried:** the pages in a browser, since there was none here, and the very largest lists and
  numbers of guests, which test/limits.sh and slow/ have.
