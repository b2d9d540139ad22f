# Notes

## Open questions
There are none.

## Rules that must always hold
1. No card repeats a gift, and every gift on a card is on the host's list.
2. No two guests get the same card.
3. A card wins when it has a whole row, column or diagonal, and never otherwise.
4. Every game, whether it's simulated or called, has exactly the winners and finishing turn that the
   plain version gives for the same presents.
5. The printed odds are those of the printed cards, and come from fresh games that weren't used to
   choose them. Each of those games is counted once.
6. The same list, options and seed always give the same cards, so a host can print them again.
7. If four gifts can come and the cards were searched for, every guest's card has a line that can be
   completed.
8. A warning is given exactly when the printed odds call for it.
9. A guest's page, the printout and the called game all have the same card.
10. Saving never overwrites anything, and a failed write leaves nothing that can be called.
11. Calling changes nothing in the saved folder.
12. Names change no square and no odds. That goes for `--short`, and for `--names` in place of that
    many `--guests`.
13. A game that an earlier release saved can still be called. If two of its names now count as the
    same, each is called as it was then, with punctuation that has to match.
14. Every gift can be called by typing its name as it's shown. The one exception is that a plain
    `#undo` always takes a present back. A gift that's shown as "#undo" is opened by any other
    spelling, such as `#Undo`.

## Other rules

### The game and its odds
- A gift's chance is the chance that it's among the presents at all. Gifts come independently of
  each other, at most once each, and are opened one a turn in any order. Presents that aren't on the
  list aren't played.
- A win is early if it comes within the first half of that party's presents.
- A tie is settled by a draw, so each of the tied cards gets an equal part of that game's prize.
- "Winning present, on average" leaves out the games that nobody wins.
- Two cards are the same if they have the same gifts on the same squares. Mirror images count as
  different, as do cards that differ only in gifts that can't come, though both always tie.

### Choosing the cards
- When the aims conflict, a game with no winner counts as three ties, or three early wins.
- With eight or fewer likely gifts and many guests, the cards may be tied in nearly every game or be
  very uneven. Such a set is preferred to one that's rarely won.
- When simple cards are tried, a set in which no card has over twice another's chance comes first,
  however early it's won, unless over half its games are tied. README.md's limits on how often a
  picked set is won outrank that.
- Early wins get no warning, though they can stay over 60% if the list has too few long shots for
  its guests.
- With `--rounds 0`, the cards are the random ones, even if some can't win. They're also kept if the
  search does no better, apart from any that rule 7 replaces.
- `--practice` is rounded up to a multiple of 32, and is cut if a round would take over 512 MB at
  two bytes a game for each gift and four for each guest. Most rounds really take well under that.
- There can be up to 65,534 gifts and 65,535 guests, since both are numbered in 16 bits, and up to a
  trillion games.

### Lists and names
- A chance is from 0% to 100%, with at most two decimals, and needs its % sign.
- A name may have commas in it, but no control characters other than tabs. A guest's whole line is
  their name, so it may have a % in it too.
- A gift's line is refused if it seems to have a second chance (`Bibs, 9%, Crib, 5%`) or a decimal
  comma, which takes a comma, semicolon or tab before the number. That goes by the line as it's
  written, with any quotation marks, so `"Bottles, 4",50%` is allowed.
- Besides the marks that README.md gives, case, spacing, invisible characters and how an accent was
  typed don't count when names are compared. But `®`, `™` and `©` do count in a name that has
  nothing else.
- A gift can't have a name that counts as the same as `* FREE *`, though "Free" is allowed. A guest
  can.
- Byte-order marks are ignored at the very start of any line of gifts, guests or presents.
- With `--short`, a name stays whole, with no warning, if its short form would count as the same as
  `* FREE *` or as another gift's short form or shown name. That goes for gifts on no card too,
  since any can be called. So `Hat (wool) (red)` and `Hat (wool)` become "Hat (wool)" and "Hat", but
  both stay whole if `Hat` is listed too.
- `--short` only knows the plain `(` and `)`, and the `)` has to be the name's very last character,
  with not even an invisible one after it.
- A name is never cut. A printed card wraps it, and gets wider if a word needs the room. On a phone,
  a page makes a long word a little smaller, and breaks it if it still doesn't fit. On paper, a
  page makes a name of over 40 letters smaller, to keep the card on one sheet.

### Saving
- `--save` makes just the one folder, so it's a failed write if the folder above is missing.
  Anything that has DIR's name counts as existing, even an empty folder, a file or a broken link.
- A printout that fails after a save is a failed write, so the folder is removed. It stays if the
  printout's reader just goes away, as `| head` does.
- A save that's killed can leave a folder with some pages and no game, for the host to remove.

### Calling
- A saved game that has been changed in any way is refused, since it might not match the pages.
- `--call` refuses another option even if it has its default value.
- Spacing doesn't count in `#undo`, so `# Undone` is told that it took nothing back too.
- A comment calls a gift if that's how the gift is shown, as when an invisible character came before
  its `#` in the list. No other comment does, so `# 1 Dad mug` doesn't call `#1 Dad mug`.
- A called line that isn't UTF-8 is "not on the list", even if it starts with `#`.
