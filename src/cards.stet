// Bingo cards, and the set of them that's handed out. The two types keep the rules about repeats
// and about the host's list, so no way of choosing cards can break those.
import random { Rng }

pub const side = 5

// Squares are numbered row by row from the top left.
pub const square_count = side * side
pub const free_square = square_count / 2
pub const free_label = "* FREE *"

// A slot is a square that holds a gift, which is any but the free one.
pub const slot_count = square_count - 1
pub type Slot = Int where 0 <= it < slot_count

// A gift is known by its position in the host's list. Gifts, turns and tied cards are counted in
// 16 bits, which sets these limits. One number is kept back to mean "never".
pub type Gift = u16
pub const max_gifts = 65_534
pub const max_guests = 65_535
pub type GiftCount = Int where slot_count <= it <= max_gifts
pub type GuestCount = Int where 1 <= it <= max_guests

pub inline fn square_of(slot: Slot) -> Int {
  if slot < free_square { slot } else { slot + 1 }
}

// The lines of a card, in the order that they're announced. The center is no slot, so the lines
// through it have only four.
pub table Line   | label: Str                | slots: [Slot] {
  row_1          | "row 1"                   | [0, 1, 2, 3, 4]
  row_2          | "row 2"                   | [5, 6, 7, 8, 9]
  row_3          | "row 3"                   | [10, 11, 12, 13]
  row_4          | "row 4"                   | [14, 15, 16, 17, 18]
  row_5          | "row 5"                   | [19, 20, 21, 22, 23]
  column_1       | "column 1"                | [0, 5, 10, 14, 19]
  column_2       | "column 2"                | [1, 6, 11, 15, 20]
  column_3       | "column 3"                | [2, 7, 16, 21]
  column_4       | "column 4"                | [3, 8, 12, 17, 22]
  column_5       | "column 5"                | [4, 9, 13, 18, 23]
  from_top_left  | "diagonal from top left"  | [0, 6, 17, 23]
  from_top_right | "diagonal from top right" | [4, 8, 15, 19]
}

pub type Card { pub readonly gifts: [Gift; slot_count] }
  // No card repeats a gift.
  claim every a in 0..slot_count {
    every b in 0..a { @gifts[a] != @gifts[b] }
  }

// True if all the card's gifts are on a list of this many.
pub spec fn Card.is_from(self, gift_count: Int) -> Bool {
  every slot in 0..slot_count { @gifts[slot] < gift_count }
}

// Returns the card that has the list's first gifts, in order.
pub fn Card.in_order() -> Card {
  claim result.is_from(slot_count)

  var gifts = [Gift(0); slot_count]
  for slot in 0..slot_count { gifts[slot] = Gift(slot) }
  Card { gifts }
}

// Returns the card that has these gifts, or none if one is repeated.
fn Card.of(gifts: [Gift; slot_count]) -> Card? {
  for slot in 0..slot_count {
    if gifts[..slot].has(gifts[slot]) { return none }
  }

  Card { gifts }
}

pub fn Card.random(gift_count: GiftCount, edit rng: Rng) -> Card {
  claim result.is_from(gift_count)

  var card = Card.in_order(), gifts = List.filled_by(gift_count, gift => Gift(gift))
  rng.shuffle(edit gifts)
  for slot in 0..slot_count { card.place(slot, gifts[slot]) }
  card
}

// Puts the gift in the slot. If it's on the card already, the two squares trade places.
pub inline fn Card.place(edit self, slot: Slot, gift: Gift) {
  claim @gifts[slot] == gift
  claim every other in 0..slot_count {
    if other != slot {
      @gifts[other]
        == if (old @gifts)[other] == gift { (old @gifts)[slot] } else { (old @gifts)[other] }
    }
  }

  // This has no branches, since where the gift is can't be predicted.
  replaced = @gifts[slot]
  var gifts = @gifts
  for other in 0..slot_count {
    gifts[other] = if gifts[other] == gift { replaced } else { gifts[other] }
  }

  gifts[slot] = gift
  @gifts = gifts
}

// Returns the gift on a square, or none for the free one.
pub fn Card.gift_at(self, square: Int) -> Gift? {
  require 0 <= square < square_count
  claim (result is none) == (square == free_square)
  claim every slot in 0..slot_count {
    if square_of(slot) == square { result == @gifts[slot] }
  }

  if square == free_square { return none }
  @gifts[if square < free_square { square } else { square - 1 }]
}

// Guest number i gets cards[i].
pub type CardSet { pub readonly cards: List<Card>, pub readonly gift_count: GiftCount }
  // Every gift on a card is on the host's list.
  claim every card in @cards { card.is_from(@gift_count) }
  // No two guests get the same card.
  claim every a in 0..@cards.size {
    every b in 0..a { @cards[a] != @cards[b] }
  }

pub fn CardSet.random(gift_count: GiftCount, guests: GuestCount, edit rng: Rng) -> CardSet {
  claim result.cards.size == guests, result.gift_count == gift_count

  var set = CardSet { cards: [], gift_count }
  while set.cards.size < guests {
    card = Card.random(gift_count, edit rng)
    if not set.cards.has(card) { set.cards.push(card) }
  }

  set
}

// Gives the guest this card in place of their own, unless someone already has it.
pub fn CardSet.replace(edit self, guest: Size, card: Card) -> Bool {
  require guest < @cards.size
  proved require card.is_from(@gift_count)
  claim result == not (old @cards).has(card)
  claim @cards.size == (old @cards).size, @gift_count == old @gift_count
  claim every other in 0..@cards.size {
    @cards[other] == if result and other == guest { card } else { (old @cards)[other] }
  }

  if @cards.has(card) { return false }
  @cards[guest] = card
  true
}

// Returns the cards that have these gifts, or none if they break a rule.
pub fn CardSet.of(rows: [[Gift; slot_count]], gift_count: GiftCount) -> CardSet? {
  claim if result is some(set) {
    set.gift_count == gift_count and set.cards.map(card => card.gifts) == rows
  }

  var cards = List<Card>(), seen = Set<[Gift; slot_count]>()
  for gifts in rows {
    if seen.has(gifts) or gifts.any(gift => gift >= gift_count) { return none }
    seen.add(gifts)
    cards.push(try Card.of(gifts))
  }

  CardSet { cards, gift_count }
}
