// Who's in the lead in each of a block's games: the first time at which any of some cards has a
// line, and how many of them do then.
import cpu/simd512
import ./blocks { Block }
import ./cards { Card, slot_count }
import ./lanes { Lanes, all_lanes, below, below_by_bit, both, choose, either, no_lanes, others }
import ./marks { has_line }

// Both have a number for each lane. No cards are counted in a lane whose time is never.
pub data Lead { time: List<Lanes>, cards: List<Lanes> }

// Returns a lead with no cards in it, and room for this many.
pub fn Lead.new(block: Block, guests: Size) -> Lead {
  Lead {
    time: List.filled(block.width, all_lanes),
    cards: List.filled(count_width(guests), no_lanes),
  }
}

pub fn count_width(guests: Size) -> Size { max(u64(guests).bit_width(), 2) }

pub simd fn Lead.add_card(edit self, block: Block, card: Card) {
  simd512.enable()

  // This marks one card in strides, as games.stet marks them all.
  var time = [no_lanes; 16], finishes = no_lanes
  block.with_width(width => {
    for bit in reverse 0..width {
      var marks = [no_lanes; slot_count]
      for slot in 0..slot_count {
        marks[slot] = below(block.time_of(card.gifts[slot], width), time, bit, width, all_lanes)
      }

      won = has_line(marks)
      time[bit] = others(won)
      finishes = either(finishes, won)
    }
  })

  @merge(time[..block.width], [finishes])
}

// Takes in another lead's cards. Its count may have fewer bits.
pub simd fn Lead.merge(edit self, time: [Lanes], cards: [Lanes]) {
  require time.size == @time.size, cards.size <= @cards.size

  simd512.enable()
  var keeps = all_lanes, takes = all_lanes
  for bit, own in @time {
    keeps = below_by_bit(own, time[bit], keeps)
    takes = below_by_bit(time[bit], own, takes)
  }

  for bit, edit own in @time { own = choose(keeps, own, time[bit]) }

  var carry = no_lanes
  for bit, edit own in @cards {
    kept = both(keeps, own)
    taken = if bit < cards.size { both(takes, cards[bit]) } else { no_lanes }
    own = lanes.odd(kept, taken, carry)
    carry = choose(kept, either(taken, carry), both(taken, carry))
  }
}

// The leads of the last card, the last two cards and so on, with the longest run of them on top.
pub type LaterLeads { bits: List<Lanes>, count_widths: List<u8> }

pub simd fn LaterLeads.new(block: Block, cards: [Card]) -> LaterLeads {
  simd512.enable()
  var later = LaterLeads { bits: [], count_widths: [] }, lead = Lead.new(block, cards.size)
  later.bits.reserve(cards.size * (block.width + 3))
  for card in reverse cards {
    lead.add_card(block, card)

    // Few cards tie at once, so the count's highest bits are usually all 0, and are left out.
    var width = lead.cards.size
    while width > 0 and lanes.is_empty(lead.cards[width - 1]) { width -= 1 }
    later.bits.extend(lead.time)
    later.bits.extend(lead.cards[..width])
    later.count_widths.push(u8(width))
  }

  later
}

// Takes off the top lead, if there is one, and merges it into another.
pub inline fn LaterLeads.pop_into(edit self, edit lead: Lead) {
  width = @count_widths.pop() else return
  cards_start = @bits.size - width
  start = cards_start - lead.time.size
  lead.merge(@bits[start..cards_start], @bits[cards_start..])
  @bits.truncate(start)
}
