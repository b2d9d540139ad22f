// Who's in the lead in each of a block's games: the first time at which any of some cards has a
// line, and how many of them do then.
part proofs/leads

import cpu/simd512
import ./blocks { Block, Width }
import ./cards { Card, slot_count }
import ./specs/finishes { finish, first_finish, leaders }
import ./lanes {
  Lanes, Numbers, all_lanes, below, below_by_bit, either, is_in, is_set, lane_count, no_lanes,
  number_in, others,
}
import ./marks { has_line }
import ./proofs/strides

// Both have a number for each lane. No cards are counted in a lane whose time is never.
pub data Lead { time: List<Lanes>, cards: List<Lanes> }

// True if this is the lead of these cards.
pub spec fn Lead.is_of(self, block: Block, cards: [Card]) -> Bool {
  is_lead(@time, @cards, block, cards)
}

pub spec fn is_lead(time: [Lanes], count: [Lanes], block: Block, cards: [Card]) -> Bool {
  time.size == block.width and count.size <= 16 and every lane in 0..lane_count {
    number_in(time, lane) == first_finish(block, cards, lane)
      and number_in(count, lane) == leaders(block, cards, lane)
  }
}

// True if this is an earlier lead with these cards added.
pub spec fn Lead.has_added(self, before: Lead, block: Block, cards: [Card]) -> Bool {
  @is_merged(before, lane => first_finish(block, cards, lane), lane => leaders(block, cards, lane))
}

// Returns a lead with no cards in it, and room for this many.
pub fn Lead.new(block: Block, guests: Size) -> Lead {
  require guests < 1 << 16
  claim result.is_of(block, []) by {
    lanes.zeros(result.cards)
    lanes.ones(result.time)
  }

  claim result.cards.size == count_width(guests)

  Lead {
    time: List.filled(block.width, all_lanes),
    cards: List.filled(count_width(guests), no_lanes),
  }
}

pub fn count_width(guests: Size) -> Size {
  claim result >= 2, if guests < 1 << 16 { result <= 16 and guests < 1 << result }

  max(u64(guests).bit_width(), 2)
}

pub simd fn Lead.add_card(edit self, block: Block, card: Card) {
  require @cards.size <= 16
  claim @has_added(old self, block, [card])

  simd512.enable()

  // This marks one card in strides, as games.stet marks them all.
  var time = [no_lanes; 16], has_won = no_lanes
  block.with_width(width => {
    for bit in reverse 0..width {
      won = mark_stride(block, card, time, bit, width)
      proof strides.next(time, has_won, bit, width, lane => finish(block, card, lane))
      time[bit] = others(won)
      has_won = either(has_won, won)
    }
  })

  prove is_lead(time[..block.width], [has_won], block, [card]) by {
    one_card_leads(time, has_won, block, card)
  }

  @merge(time[..block.width], [has_won])
}

// Returns the lanes in which the card has a line by the end of a stride.
inline fn mark_stride(block: Block, card: Card, time: Numbers, bit: Int, width: Width) -> Lanes {
  proved require 0 <= bit < width, width == block.width
  claim every lane in 0..lane_count {
    is_in(result, lane) == (finish(block, card, lane) <= strides.end(time, lane, bit, width))
  } by {
    finishes.finish_is_first_line(block, card, lane, strides.end(time, lane, bit, width))
  }

  proof strides.compare(time, bit, width)
  var marks = [no_lanes; slot_count]
  for slot in 0..slot_count {
    invariant every done in 0..slot {
      every lane in 0..lane_count {
        is_in(marks[done], lane)
          == (block.time(card.gifts[done], lane) <= strides.end(time, lane, bit, width))
      }
    }

    marks[slot] = below(block.time_of(card.gifts[slot], width), time, bit, width, all_lanes)
  }

  has_line(marks)
}

// Takes in another lead's cards. Its count may have fewer bits.
pub simd fn Lead.merge(edit self, time: [Lanes], cards: [Lanes]) {
  require 0 < time.size <= 16, time.size == @time.size, cards.size <= @cards.size <= 16
  claim @is_merged(old self, lane => number_in(time, lane), lane => number_in(cards, lane))

  simd512.enable()
  var keeps = all_lanes, takes = all_lanes
  for bit, own in @time {
    invariant every lane in 0..lane_count {
      (a, b) = (number_in(@time, lane), number_in(time, lane))
      is_in(keeps, lane) == lanes.is_below_by_bits(a, b, 0, bit, true)
        and is_in(takes, lane) == lanes.is_below_by_bits(b, a, 0, bit, true)
    }

    keeps = below_by_bit(own, time[bit], keeps)
    takes = below_by_bit(time[bit], own, takes)
  }

  proof {
    lanes.bits_compare(@time, time, 0)
    lanes.bits_compare(time, @time, 0)
  }

  lanes.replace_others(edit @time, keeps, time)
  lanes.add(edit @cards, keeps, cards, takes)
}

// The leads of the last card, the last two cards and so on, with the longest run of them on top.
pub type LaterLeads {
  bits: List<Lanes>,
  time_width: Width,
  count_widths: List<u8>,
  pub readonly block: ProofOnly<Block>,
  pub readonly cards: ProofOnly<List<Card>>,  // the longest run
}
  claim @time_width == @block.width and is_stack(@bits, @count_widths, @block, @cards)

pub simd fn LaterLeads.new(block: Block, cards: [Card]) -> LaterLeads {
  claim result.block == block, result.cards == cards

  simd512.enable()
  var bits = List<Lanes>(), count_widths = List<u8>(), lead = Lead.new(block, cards.size)
  bits.reserve(cards.size * (block.width + 3))
  for at, card in reverse cards {
    // The lead is that of the cards so far, and the stack has it above each shorter run's.
    invariant lead.is_of(block, cards[at..]) and is_stack(bits, count_widths, block, cards[at..])

    spec before = lead
    lead.add_card(block, card)
    proof adding(before, lead, block, cards[at + 1..], [card])

    // Few cards tie at once, so the count's highest bits are usually all 0, and are left out.
    var width = lead.cards.size
    while width > 0 and lanes.is_empty(lead.cards[width - 1]) { width -= 1 }

    proof pushing(bits, count_widths, lead, u8(width), block, cards[at..])
    bits.extend(lead.time)
    bits.extend(lead.cards[..width])
    count_widths.push(u8(width))
  }

  LaterLeads {
    bits,
    time_width: block.width,
    count_widths,
    block: proof_only(block),
    cards: proof_only(cards),
  }
}

// Takes off the top lead, if there is one, and merges it into another.
pub inline fn LaterLeads.pop_into(edit self, edit lead: Lead) {
  claim @block == old @block, @cards == (old @cards)[min(1, old @cards.size)..]
  claim if (old @cards).is_empty() {
    lead == old lead
  } else {
    lead.has_added(old lead, @block, old @cards)
  }

  width = @count_widths.pop() else return
  cards_start = @bits.size - width
  start = cards_start - @time_width
  lead.merge(@bits[start..cards_start], @bits[cards_start..])
  @bits.truncate(start)
  @cards = proof_only(@cards[1..])
}
