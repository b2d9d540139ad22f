// The times at which cards finish in a block's lanes, for claims to use. The vector code is proved
// to find these times, and the lemmas here show that they decide a game as the rules do.
import ../blocks { Block, never_time, start_time }
import ../cards { Card, Gift, Slot }
import ../lanes { Lane }
import ./rules { fills_a_line }

// Returns the time at which the card first has a line, which may be never.
pub spec fn finish(block: Block, card: Card, lane: Int) -> u16 {
  opaque

  claim result <= never_time(block.width)

  first_line(slot => block.time(card.gifts[slot], lane))
}

// A line is complete when its last gift is opened.
spec fn first_line(time: fn(Slot) -> u16) -> u16 {
  top = min(last_of(time, 0, 1, 2, 3, 4), last_of(time, 5, 6, 7, 8, 9))
  bottom = min(last_of(time, 14, 15, 16, 17, 18), last_of(time, 19, 20, 21, 22, 23))
  left = min(last_of(time, 0, 5, 10, 14, 19), last_of(time, 1, 6, 11, 15, 20))
  right = min(last_of(time, 3, 8, 12, 17, 22), last_of(time, 4, 9, 13, 18, 23))
  middle = min(last_of(time, 10, 11, 12, 13, 13), last_of(time, 2, 7, 16, 21, 21))
  diagonal = min(last_of(time, 0, 6, 17, 23, 23), last_of(time, 4, 8, 15, 19, 19))
  min(min(min(top, bottom), min(left, right)), min(middle, diagonal))
}

spec fn last_of(time: fn(Slot) -> u16, a: Slot, b: Slot, c: Slot, d: Slot, e: Slot) -> u16 {
  max(max(max(time(a), time(b)), max(time(c), time(d))), time(e))
}

// Returns the time at which any of the cards first has a line.
pub spec fn first_finish(block: Block, cards: [Card], lane: Int) -> u16 {
  opaque

  claim result <= never_time(block.width)
  claim every card in cards { result <= finish(block, card, lane) }
  claim result == never_time(block.width)
    or any card in cards { result == finish(block, card, lane) }

  last = cards.last() else return never_time(block.width)
  min(first_finish(block, cards[..cards.size - 1], lane), finish(block, last, lane))
}

// True if the card finishes at this time, and that isn't never.
pub spec fn finishes_at(block: Block, card: Card, lane: Int, time: u16) -> Bool {
  finish(block, card, lane) == time and time != never_time(block.width)
}

// Returns how many of the cards finish first.
pub spec fn leaders(block: Block, cards: [Card], lane: Int) -> Int {
  opaque

  claim 0 <= result <= cards.size
  claim (result == 0) == (first_finish(block, cards, lane) == never_time(block.width))

  cards.count(card => finishes_at(block, card, lane, first_finish(block, cards, lane)))
}

// The first of two groups of cards to finish has the lead, and in a tie both do.
pub proof fn two_groups(block: Block, a: [Card], b: [Card], lane: Int) {
  spec (a_time, b_time) = (first_finish(block, a, lane), first_finish(block, b, lane))
  claim first_finish(block, a + b, lane) == min(a_time, b_time)
  claim leaders(block, a + b, lane)
    == (if a_time <= b_time { leaders(block, a, lane) } else { 0 })
      + (if b_time <= a_time { leaders(block, b, lane) } else { 0 })

  prove every card in a {
    first_finish(block, a + b, lane) <= finish(block, card, lane)
  }

  prove every card in b {
    first_finish(block, a + b, lane) <= finish(block, card, lane)
  }

  prove first_finish(block, a + b, lane) == min(a_time, b_time)
}

pub proof fn one_card(block: Block, card: Card, lane: Int) {
  claim first_finish(block, [card], lane) == finish(block, card, lane)
  claim leaders(block, [card], lane) == Int(finish(block, card, lane) != never_time(block.width))
}

pub proof fn finish_is_first_line(block: Block, card: Card, lane: Int, time: Int) {
  claim (finish(block, card, lane) <= time)
    == fills_a_line(slot => block.time(card.gifts[slot], lane) <= time)
}

pub proof fn bingo_by_time(block: Block, card: Card, lane: Lane, party: [Gift], turn: Int) {
  require block.holds(lane, party), card.is_from(block.gift_count), 0 <= turn <= party.size

  spec time = start_time(block.width, block.presents[lane]) + turn
  claim rules.has_bingo(card, party, turn) == (finish(block, card, lane) <= time)
  claim time < finish(block, card, lane) or turn > 0
  claim finish(block, card, lane) == never_time(block.width)
    or finish(block, card, lane) <= start_time(block.width, block.presents[lane]) + party.size

  rules.bingo_by_slots(card, party, turn)
  finish_is_first_line(block, card, lane, time)
  finish_is_first_line(block, card, lane, never_time(block.width) - 1)
  prove every slot in 0..24 {
    rules.is_opened(party, turn, card.gifts[slot]) == (block.time(card.gifts[slot], lane) <= time)
  }

  prove every slot in 0..24 {
    (block.time(card.gifts[slot], lane) <= never_time(block.width) - 1)
      == (block.time(card.gifts[slot], lane)
        <= start_time(block.width, block.presents[lane]) + party.size)
  }
}

// The first finish is on the game's finishing turn, and the cards that finish then are its winners.
pub proof fn times_decide_the_game(block: Block, cards: [Card], lane: Lane, party: [Gift]) {
  require block.holds(lane, party), every card in cards { card.is_from(block.gift_count) }

  spec first = first_finish(block, cards, lane)
  claim block.turn_at(lane, first) == rules.finishing_turn(cards, party)
  claim (first == never_time(block.width)) == (rules.finishing_turn(cards, party) == 0)
  claim every guest, card in cards {
    finishes_at(block, card, lane, first) == rules.is_winner(cards, party, guest)
  }

  start = start_time(block.width, block.presents[lane])
  turn = rules.finishing_turn(cards, party)
  prove every card in cards {
    finish(block, card, lane) > start
      and (finish(block, card, lane) == never_time(block.width)
        or finish(block, card, lane) <= start + party.size)
  } by {
    bingo_by_time(block, card, lane, party, 0)
  }

  prove every card in cards {
    rules.has_bingo(card, party, turn) == (finish(block, card, lane) <= start + turn)
  } by {
    bingo_by_time(block, card, lane, party, turn)
  }

  if first != never_time(block.width) {
    prove every card in cards {
      rules.has_bingo(card, party, first - start) == (finish(block, card, lane) <= first)
    } by {
      bingo_by_time(block, card, lane, party, first - start)
    }
  }
}
