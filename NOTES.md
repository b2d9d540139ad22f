# Notes

## Open questions
- **Which bingo?** The spec doesn't say. Cards are 5 by 5 with a free center, and a row, a column or
  either diagonal wins. So the host has to list at least 24 gifts.
- **What does a gift's probability mean?** It's taken as the chance that the gift is among the
  presents at all. Gifts come independently of each other, at most once each, and are opened one a
  turn in any order. Presents that aren't on the list aren't played.
- **What's early?** A win within the first half of that party's presents.
- **What are even chances when guests tie?** A tie is taken to be settled by a draw, so each of the
  tied cards gets an equal part of that game's prize.

## Rules that must always hold
1. No card repeats a gift.
2. No two guests get the same card.
3. A card wins when it has a whole row, column or diagonal, and never otherwise.
4. Every simulated game's winners and finishing turn match the plain version exactly.
5. The printed odds are those of the printed cards, and come from fresh games that weren't used to
   choose them.
6. The same list, options and seed always give the same cards, so a host can print them again.
