// What a trial's score has to count, for claims to use.
import ../blocks { Block, never_time }
import ../cards { Card, Gift }
import ./finishes { finish, first_finish, leaders }
import ../lanes { Lane, lane_count }
import ./rules
import ../trials { Score, whole_prize }

// The numbers in a score. The games with no winner are counted by taking off those that are won.
pub spec type Measure = no_winner | spoiled | prize

pub spec fn Measure.of_score(self, score: Score) -> Int {
  match self {
    :no_winner => score.no_winner
    :spoiled => score.spoiled
    :prize => score.prize
  }
}

// Returns what one game adds to a measure.
pub spec fn Measure.of_game(self, winners: Int, is_early: Bool, is_winner: Bool) -> Int {
  if winners <= 0 { return 0 }
  match self {
    :no_winner => -1
    :spoiled => Int(is_early) + Int(winners > 1)
    :prize => if is_winner { whole_prize / winners } else { 0 }
  }
}

// The same for a lane's game, in which the card plays against its rivals.
pub spec fn Measure.of_lane(self, block: Block, rivals: [Card], card: Card, lane: Int) -> Int {
  opaque

  (own, theirs) = (finish(block, card, lane), first_finish(block, rivals, lane))
  is_winner = own <= theirs and own != never_time(block.width)
  winners = Int(is_winner) + if theirs <= own { leaders(block, rivals, lane) } else { 0 }
  @of_game(winners, min(own, theirs) < 1 << (block.width - 1), is_winner)
}

pub spec fn Measure.of_lanes(self, block: Block, rivals: [Card], card: Card, end: Int) -> Int {
  if end <= 0 { return 0 }
  @of_lanes(block, rivals, card, end - 1) + @of_lane(block, rivals, card, end - 1)
}

pub spec fn Measure.of_block(self, block: Block, rivals: [Card], card: Card) -> Int {
  opaque

  @of_lanes(block, rivals, card, lane_count)
}

pub spec fn Measure.of_blocks(self, blocks: [Block], rivals: [Card], card: Card) -> Int {
  blocks.sum(block => @of_block(block, rivals, card))
}

// The cards of the guests before the one whose card is being changed, and of those after.
pub spec data Seats { earlier: List<Card>, later: List<Card> }

pub spec fn Seats.rivals(self) -> [Card] { @earlier + @later }

pub spec fn Seats.can_take(self, settled: Card?) -> Bool { settled is none or @later.size > 0 }

// Goes on to the next guest, if this one has settled on a card.
pub spec fn Seats.after(self, settled: Card?) -> Seats {
  card = settled else return self
  Seats { earlier: @earlier + [card], later: @later[min(1, @later.size)..] }
}

// A lane adds to a trial's score just what its game would by the rules, if the guest had that card.
pub proof fn trials_follow_the_rules(
  measure: Measure,
  block: Block,
  lane: Lane,
  party: [Gift],
  earlier: [Card],
  card: Card,
  later: [Card],
) {
  spec cards = earlier + [card] + later

  require block.holds(lane, party), every each_card in cards { each_card.is_from(block.gift_count) }

  claim measure.of_lane(block, earlier + later, card, lane) == measure.of_game(
    rules.winners(cards, party).size,
    2 * rules.finishing_turn(cards, party) <= party.size,
    rules.is_winner(cards, party, earlier.size),
  )

  finishes.times_decide_the_game(block, cards, lane, party)
  leaders_are_the_winners(block, cards, lane, party, cards.size)
  finishes.one_card(block, card, lane)
  finishes.two_groups(block, earlier, later, lane)
  finishes.two_groups(block, earlier, [card], lane)
  finishes.two_groups(block, earlier + [card], later, lane)
  prove leaders(block, cards, lane) == rules.winners(cards, party).size
}

proof fn leaders_are_the_winners(block: Block, cards: [Card], lane: Lane, party: [Gift], end: Int) {
  spec first = first_finish(block, cards, lane)

  require 0 <= end <= cards.size
  require every guest, card in cards {
    finishes.finishes_at(block, card, lane, first) == rules.is_winner(cards, party, guest)
  }

  decreases end

  claim cards[..end].count(card => finishes.finishes_at(block, card, lane, first))
    == range_list(0, end).filter(guest => rules.is_winner(cards, party, guest)).size

  if end > 0 { leaders_are_the_winners(block, cards, lane, party, end - 1) }
}
