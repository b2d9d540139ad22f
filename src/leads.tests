import random
import ./blocks { Party, lane_of }
import ./cards { CardSet }
import ./gifts { Chance }
import ./parties
import ./specs/plain

type FewGifts = Int where 24 <= it <= 70

fn expect_plain_lead(lead: Lead, block: Block, set: [Card], games: [Party]) {
  (turns, counts) = (block.turns(lead.time), lanes.unpack(lead.cards))
  for number, party in games {
    win = plain.play(set, party).win
    expect turns[lane_of(number)] == (win?.turn else 0)
    expect counts[lane_of(number)] == (win?.winners.size else 0)
  }
}

test "a card's own finishing turn matches the plain version in every lane" (
  gift_count: FewGifts,
  seed: Int,
) {
  var rng = random.new(seed)
  card = Card.random(gift_count, edit rng)
  games = parties.practice(seed).batch(List<Chance>.filled(gift_count, 7000), 0)
  block = plain.block_of(games, gift_count)
  var lead = Lead.new(block, 1)
  lead.add_card(block, card)
  expect_plain_lead(lead, block, [card], games)
}

test "the later cards' leads come back in order, with their ties" (
  gift_count: FewGifts,
  seed: Int,
) {
  var rng = random.new(seed)
  few = CardSet.random(gift_count, 3, edit rng).cards
  set = List.filled_by(9, _ => few[rng.below(3)])
  games = parties.practice(seed).batch(List<Chance>.filled(gift_count, 6000), 0)
  block = plain.block_of(games, gift_count)
  var later = LaterLeads.new(block, set)
  for first in 0..=set.size {
    var lead = Lead.new(block, set.size + 1)
    lead.add_card(block, few[0])
    later.pop_into(edit lead)
    expect_plain_lead(lead, block, set[first..].list() + [few[0]], games)
  }
}
