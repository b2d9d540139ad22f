// Lemmas about merging leads, and keeping them in a stack.
part of leads

// True if this is an earlier lead, merged with one that has these times and counts.
pub spec fn Lead.is_merged(
  self,
  before: Lead,
  time: fn(Int) -> Int,
  count: fn(Int) -> Int,
) -> Bool {
  @time.size == before.time.size
    and @cards.size == before.cards.size
    and @cards.size <= 16
    and every lane in 0..lane_count {
      own = number_in(before.time, lane)
      sum = (if own <= time(lane) { Int(number_in(before.cards, lane)) } else { 0 })
        + (if time(lane) <= own { count(lane) } else { 0 })
      number_in(@time, lane) == min(Int(own), time(lane))
        and (sum >= 1 << @cards.size or number_in(@cards, lane) == sum)
    }
}

pub proof fn adding(before: Lead, after: Lead, block: Block, a: [Card], b: [Card]) {
  require before.is_of(block, a),
    after.has_added(before, block, b),
    a.size + b.size < 1 << before.cards.size
  claim after.is_of(block, a + b), after.is_of(block, b + a)

  prove every lane in 0..lane_count {
    number_in(after.time, lane) == first_finish(block, a + b, lane)
      and number_in(after.cards, lane) == leaders(block, a + b, lane)
      and number_in(after.time, lane) == first_finish(block, b + a, lane)
      and number_in(after.cards, lane) == leaders(block, b + a, lane)
  } by {
    finishes.two_groups(block, a, b, lane)
    finishes.two_groups(block, b, a, lane)
  }
}

proof fn one_card_leads(time: Numbers, won: Lanes, block: Block, card: Card) {
  require every lane in 0..lane_count {
    strides.is_found(time, won, lane, finish(block, card, lane), 0, block.width)
  }

  claim is_lead(time[..block.width], [won], block, [card])

  strides.done(time, won, block.width, lane => finish(block, card, lane))
  prove every lane in 0..lane_count {
    number_in(time[..block.width], lane) == first_finish(block, [card], lane)
      and number_in([won], lane) == leaders(block, [card], lane)
  } by {
    finishes.one_card(block, card, lane)
    lanes.number_fits([won], lane)
  }
}

// True if the top lead is that of all the cards, the next is that of all but the first, and so on.
spec fn is_stack(bits: [Lanes], count_widths: [u8], block: Block, cards: [Card]) -> Bool {
  decreases cards.size

  width = count_widths.last() else return cards.is_empty()
  (start, middle) = (bits.size - width - block.width, bits.size - width)
  cards.size > 0
    and start >= 0
    and is_lead(bits[start..middle], bits[middle..], block, cards)
    and is_stack(bits[..start], count_widths[..count_widths.size - 1], block, cards[1..])
}

proof fn pushing(
  bits: [Lanes],
  count_widths: [u8],
  lead: Lead,
  width: u8,
  block: Block,
  cards: [Card],
) {
  require cards.size > 0,
    is_stack(bits, count_widths, block, cards[1..]),
    lead.is_of(block, cards),
    width <= lead.cards.size
  require every bit in Int(width)..lead.cards.size {
    every lane in 0..lane_count { not is_in(lead.cards[bit], lane) }
  }

  claim is_stack(bits + lead.time + lead.cards[..width], count_widths + [width], block, cards)

  prove every lane in 0..lane_count {
    number_in(lead.cards[..width], lane) == number_in(lead.cards, lane)
  } by {
    lanes.same_bits(number_in(lead.cards[..width], lane), number_in(lead.cards, lane))
  }
}
