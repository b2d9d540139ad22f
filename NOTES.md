# Notes

## Open questions
- What should `#undo` do if a gift is shown as just "#undo", which takes an invisible character
  before it in the list? Rule 15 says to open the gift, but the host has to be able to take back a
  present. So a plain `#undo` takes one back, and any other spelling, such as `#Undo`, opens it.

## Rules that must always hold
1. No card repeats a gift, and every gift on a card is on the host's list.
2. No two guests get the same card.
3. A card wins when it has a whole row, column or diagonal, and never otherwise.
4. Every simulated game's winners and finishing turn match the plain version exactly.
5. The printed odds are those of the printed cards, and come from fresh games that weren't used to
   choose them. Each of those games is counted once.
6. The same list, options and seed always give the same cards, so a host can print them again.
7. If four gifts can come and the cards were searched for, every guest's card has a line that can be
   completed.
8. A warning is given exactly when the printed odds call for it.
9. A guest's page, the printout and the called game all have the same card.
10. The called winners and winning present are exactly those of a simulated game with the same
    presents.
11. Saving never overwrites anything, and a failed write leaves nothing that can be called.
12. Calling changes nothing in the saved folder.
13. With `--short`, each guest gets the same gifts on the same squares, with the same odds.
14. A game that an earlier release saved can still be called. If two of its names now count as the
    same, each is called as it was then, with punctuation that has to match.
15. Every gift can be called by typing its name as it's shown.

## Other rules
- Cards are 5 by 5 with a free center, so the host has to list at least 24 gifts.
- A gift's chance is the chance that it's among the presents at all. Gifts come independently of
  each other, at most once each, and are opened one a turn in any order. Presents that aren't on the
  list aren't played.
- A win is early if it comes within the first half of that party's presents.
- A tie is settled by a draw, so each of the tied cards gets an equal part of that game's prize.
- Two cards are the same if they have the same gifts on the same squares. Mirror images count as
  different, as do cards that differ only in gifts that can't come, though both always tie.
- Each lane plays one party, and is one bit wide, so a card's bitmask is the same bit of 24 vectors.
  The games that pick the final set, and those behind the printed odds, are marked until someone
  completes a line, but in strides of presents that halve each time. A trial swap is only marked at
  the three moments that decide how its game ends.
- A list that can't give a good game isn't refused. With eight or fewer likely gifts and many
  guests, the cards may be tied in nearly every game or be very uneven, and the host is warned. Such
  a set is preferred to one that's rarely won.
- When the aims conflict, a game with no winner counts as three ties, or three early wins.
- Even chances never justify a set that has a winner less than two thirds as often as another
  finalist.
- When simple cards are tried, a set in which no card has over twice another's chance comes first,
  however early it's won, unless over half its games are tied. No set is taken that has a winner
  over 4 points less often than the one that it would replace.
- Early wins are only searched again if they're over 60% of games. They can stay that common if the
  list has too few long shots for its guests, and there's no warning.
- A chance is from 0% to 100%, with at most two decimals, and needs its % sign.
- A name may have commas in it, but no control characters other than tabs. A line is refused if it
  seems to have a second chance (`Bibs, 9%, Crib, 5%`) or a decimal comma (`Bibs, 12,5%`). With no
  comma, semicolon or tab before it, a number is part of the name, as in `Diapers size 1,5%`.
  That goes by the line as it's written, with any quotation marks, so `"Bottles, 4",50%` is allowed.
- Two names that differ only in case, spacing, invisible characters, how an accent was typed or the
  marks that README.md gives are the same gift, and the list is refused. So is a name that's the
  same as `* FREE *` in that way, though "Free" is allowed.
- `®`, `™` and `©` aren't ignored in a name that has nothing else.
- With `--short`, a name stays whole if its short form would be the same, in that way, as `* FREE *`
  or as another gift's short form or shown name. That goes for gifts on no card too, since any can
  be called. So `Hat (wool) (red)` and `Hat (wool)` become "Hat (wool)" and "Hat", but both stay
  whole if `Hat` is listed too. There's no warning.
- `--short` only knows the plain `(` and `)`, and the `)` has to be the name's very last character,
  with not even an invisible one after it.
- Drawing a card wraps a name but never cuts it. A card gets wider if a word needs the room.
- There can be up to 65,534 gifts and 65,535 guests, since both are numbered in 16 bits, and up to a
  trillion games.
- `--practice` is rounded up to a multiple of 32, and is cut if a round would take over 512 MB at
  two bytes a game for each gift and four for each guest. Most rounds really take well under that.
- With `--rounds 0`, the cards are the random ones, even if some can't win. They're also kept if the
  search does no better, but then any with a gift at 0% on every line is replaced.
- "Winning present, on average" leaves out the games that nobody wins.
- The cards and odds for a file of names are exactly those for that many guests.
- A guest's whole line, once it's unquoted, is their name. So it may have commas or a % in it, or
  even be `* FREE *`.
- `--save` makes just the one folder, so it's a failed write if the folder above is missing.
  Anything that has DIR's name counts as existing, even an empty folder, a file or a broken link.
- A printout that fails after a save is a failed write, so the folder is removed. It stays if the
  printout's reader just goes away, as `| head` does.
- A saved game that has been changed in any way is refused, since it might not match the pages.
  Calling doesn't need the pages themselves.
- `--call` refuses another option even if it has its default value.
- Spacing doesn't count in `#undo`, so `# Undone` is told that it took nothing back too.
- Byte-order marks are ignored at the very start of any line of gifts, guests or presents.
- A comment calls a gift if that's how the gift is shown, as when an invisible character came before
  its `#` in the list. No other comment does, so `# 1 Dad mug` doesn't call `#1 Dad mug`.
- A called line that isn't UTF-8 is "not on the list", even if it starts with `#`.
- A page never cuts a name short. On a phone, a long word is a little smaller, and is broken if it
  still doesn't fit. On paper, a name of over 40 letters is smaller, to keep the card on one sheet.
- A save that's killed can leave a folder with some pages and no game, for the host to remove.
