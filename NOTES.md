# Notes

## Open questions
- **Which bingo?** The spec doesn't say. Cards are 5 by 5 with a free center, and a row, a column or
  either diagonal wins. So the host has to list at least 24 gifts.
- **What does a gift's probability mean?** It's taken as the chance that the gift is among the
  presents at all. Gifts come independently of each other, at most once each, and are opened one a
  turn in any order. Presents that aren't on the list aren't played.
- **What's early?** A win within the first half of that party's presents.
- **What are even chances when guests tie?** A tie is taken to be settled by a draw, so each of the
  tied cards gets an equal part of that game's prize.
- **What if the list can't give a good game?** With eight or fewer likely gifts and many guests, the
  best set that's found may be tied in nearly every game, be very uneven, or leave a few cards with
  no chance. Such a set is preferred to one that's rarely won, and it's printed with its odds and no
  warning. The list could be refused instead.
- **When are two cards the same?** It's taken to mean the same gifts on the same squares. Mirror
  images count as different, as do cards that differ only in gifts that can't come, though both
  always tie.
- **Can a gift's name start with `#`?** No: `#1 Dad mug, 20%` is skipped as a comment, with no warning.
  Refusing such lines would stop a host from commenting a gift out.
- **How literally do lanes have to mark their cards?** Each lane plays one party, and is one bit
  wide, so a card's bitmask is the same bit of 24 vectors. The games that pick the final set, and
  those behind the printed odds, are marked until someone completes a line, but in strides of
  presents that halve each time, and not one present at a time. A trial swap is only marked at the
  three moments that decide how its game ends. Both give the plain version's answers, far quicker.

## Rules that must always hold
1. No card repeats a gift, and every gift on a card is on the host's list.
2. No two guests get the same card.
3. A card wins when it has a whole row, column or diagonal, and never otherwise.
4. Every simulated game's winners and finishing turn match the plain version exactly.
5. The printed odds are those of the printed cards, and come from fresh games that weren't used to
   choose them. Each of those games is counted once.
6. The same list, options and seed always give the same cards, so a host can print them again.

## Other rules
- When the aims conflict, a game with no winner counts as three ties, or three early wins.
- Even chances never justify a set that has a winner less than two thirds as often as another
  finalist.
- A chance is from 0% to 100%, with at most two decimals, and needs its % sign.
- A name may have commas in it, but no control characters other than tabs. A line is refused if it
  seems to have a second chance (`Bibs, 9%, Crib, 5%`) or a decimal comma (`Bibs, 12,5%`). With no
  comma, semicolon or tab before it, a number is part of the name, as in `Diapers size 1,5%`.
- Two names that differ only in case, spacing, invisible characters or how an accent was typed are
  the same gift, and the list is refused.
- A name is wrapped but never cut short. A card gets wider if one of its words needs the room.
- There can be up to 65,534 gifts and 65,535 guests, since both are numbered in 16 bits, and up to a
  trillion games.
- `--practice` is rounded up to a multiple of 32, and is cut if a round would take over 512 MB at
  two bytes a game for each gift and four for each guest. Most rounds really take well under that.
- With `--rounds 0`, or if the search does no better, the cards are the random ones.
- "Winning present, on average" leaves out the games that nobody wins.
