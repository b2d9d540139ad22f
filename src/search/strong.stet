// Strong cards, which have just the likeliest gifts, so that someone nearly always wins.
import random { Rng }
import ../cards { Card, CardSet, Gift, Slot, slot_count }
import ../gifts { Chance }

// The slots of the middle row, the middle column and the two diagonals, and then the others.
const center_lines_first: [Slot; slot_count] = [
  10, 11, 12, 13, 2, 7, 16, 21, 0, 6, 17, 23, 4, 8, 15, 19, 1, 3, 5, 9, 14, 18, 20, 22,
]

// Gives every guest a card that has just the likeliest gifts.
pub fn for_everyone(take set: CardSet, chances: [Chance], edit rng: Rng) -> CardSet {
  proved require set.gift_count == chances.size
  claim result.cards.size == (old set).cards.size, result.gift_count == chances.size

  ranked = gifts.likeliest_first(chances)
  for guest in 0..set.cards.size {
    _ = set.replace(guest, strong_card(ranked[..slot_count], chances, edit rng))
  }

  set
}

// Puts the likeliest of these gifts on the lines that need just four. Gifts whose chances are close
// come in any order, so that the cards differ.
fn strong_card(gifts: [Gift], chances: [Chance], edit rng: Rng) -> Card {
  require chances.size >= slot_count, gifts.size == slot_count
  claim result.is_from(chances.size)

  var picks = List<(Int, Gift)>(), card = Card.in_order()
  for gift in gifts { picks.push((chances[gift] * rng.between(75, 100), gift)) }
  rng.shuffle(edit picks)
  picks.sort_by(pick => -pick.0)
  prove every pick in picks { pick.1 < chances.size }
  for rank, slot in center_lines_first { card.place(slot, picks[rank].1) }

  card
}
