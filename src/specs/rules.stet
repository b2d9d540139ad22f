// The rules of bingo, for claims to use. The plain version and the vector code are both proved to
// follow them. Nothing here is built into the program.
import ../cards { Card, Gift, Slot }
import ../gifts { Chance }

// True if this gift is among the party's first `turn` presents.
pub spec fn is_opened(party: [Gift], turn: Int, gift: Gift) -> Bool {
  opaque

  party.find(gift) is some(at) and at < turn
}

// True if the square is the free one in the center, or its gift has been opened.
pub spec fn is_marked(card: Card, party: [Gift], turn: Int, row: Int, column: Int) -> Bool {
  square = 5 * row + column
  0 <= row < 5
    and 0 <= column < 5
    and (square == 12
      or is_opened(party, turn, card.gifts[if square < 12 { square } else { square - 1 }]))
}

// True if the card has a whole row, column or diagonal once this turn is over.
pub spec fn has_bingo(card: Card, party: [Gift], turn: Int) -> Bool {
  opaque

  (any row in 0..5 {
    every column in 0..5 { is_marked(card, party, turn, row, column) }
  })
    or (any column in 0..5 {
      every row in 0..5 { is_marked(card, party, turn, row, column) }
    })
    or (every i in 0..5 { is_marked(card, party, turn, i, i) })
    or (every i in 0..5 { is_marked(card, party, turn, i, 4 - i) })
}

pub spec fn anyone_has_bingo(cards: [Card], party: [Gift], turn: Int) -> Bool {
  any card in cards { has_bingo(card, party, turn) }
}

// Returns the first turn on which anyone has a line, or 0 if the presents run out first.
pub spec fn finishing_turn(cards: [Card], party: [Gift]) -> Int {
  opaque

  claim 0 <= result <= party.size
  claim if result > 0 { anyone_has_bingo(cards, party, result) }
  claim every turn in 1..=party.size {
    if result == 0 or turn < result { not anyone_has_bingo(cards, party, turn) }
  }

  for turn in 1..party.size + 1 {
    invariant every earlier in 1..turn { not anyone_has_bingo(cards, party, earlier) }

    if anyone_has_bingo(cards, party, turn) { return turn }
  }

  0
}

// The winners are the guests who have a line on the finishing turn.
pub spec fn is_winner(cards: [Card], party: [Gift], guest: Int) -> Bool {
  turn = finishing_turn(cards, party)
  0 <= guest < cards.size and turn > 0 and has_bingo(cards[guest], party, turn)
}

pub spec fn winners(cards: [Card], party: [Gift]) -> [Int] {
  range_list(0, cards.size).filter(guest => is_winner(cards, party, guest))
}

// A game has no finishing turn just if no card ever has a line, and only then has it no winner.
pub proof fn no_turn_means_no_winner(cards: [Card], party: [Gift]) {
  spec turn = finishing_turn(cards, party)
  claim (turn == 0) == not anyone_has_bingo(cards, party, party.size)
  claim (turn == 0) == winners(cards, party).is_empty()

  prove every card in cards { not has_bingo(card, party, 0) } by { bingo_by_slots(card, party, 0) }
  prove every card in cards {
    if has_bingo(card, party, turn) { has_bingo(card, party, party.size) }
  } by {
    bingo_by_slots(card, party, turn)
    bingo_by_slots(card, party, party.size)
  }
}

// A line stays complete, so the game finishes on a turn that has one if the turn before has none.
pub proof fn first_line_finishes(cards: [Card], party: [Gift], turn: Int) {
  require 0 < turn <= party.size
  require anyone_has_bingo(cards, party, turn), not anyone_has_bingo(cards, party, turn - 1)
  claim finishing_turn(cards, party) == turn

  spec first = finishing_turn(cards, party)
  prove every card in cards {
    if first < turn and has_bingo(card, party, first) { has_bingo(card, party, turn - 1) }
  } by {
    bingo_by_slots(card, party, first)
    bingo_by_slots(card, party, turn - 1)
  }
}

// The twelve lines, spelled out by their slots, which is quicker to reason about.
pub spec fn fills_a_line(on: fn(Slot) -> Bool) -> Bool {
  (on(0) and on(1) and on(2) and on(3) and on(4))
    or (on(5) and on(6) and on(7) and on(8) and on(9))
    or (on(10) and on(11) and on(12) and on(13))
    or (on(14) and on(15) and on(16) and on(17) and on(18))
    or (on(19) and on(20) and on(21) and on(22) and on(23))
    or (on(0) and on(5) and on(10) and on(14) and on(19))
    or (on(1) and on(6) and on(11) and on(15) and on(20))
    or (on(2) and on(7) and on(16) and on(21))
    or (on(3) and on(8) and on(12) and on(17) and on(22))
    or (on(4) and on(9) and on(13) and on(18) and on(23))
    or (on(0) and on(6) and on(17) and on(23))
    or (on(4) and on(8) and on(15) and on(19))
}

pub proof fn bingo_by_slots(card: Card, party: [Gift], turn: Int) {
  claim has_bingo(card, party, turn)
    == fills_a_line(slot => is_opened(party, turn, card.gifts[slot]))
}

// True if the card has a line with no gift at 0%.
pub spec fn can_win(card: Card, chances: [Chance]) -> Bool {
  card.is_from(chances.size) and fills_a_line(slot => chances[card.gifts[slot]] > 0)
}

// True if every card can win, or too few gifts can come for any card to.
pub spec fn leaves_nobody_out(cards: [Card], chances: [Chance]) -> Bool {
  chances.count(chance => chance > 0) < 4 or every card in cards { can_win(card, chances) }
}
