// Plays bingo with one party in each SIMD lane. plain.tests has the version that it has to match.
//
// Every lane marks its presents on the cards until someone completes a line. It does so in strides
// that halve each time: it marks a stride of presents, and takes them back if anyone then has a
// line. That leaves it just short of the first line, which the next present completes.
import cpu/simd512
import ./blocks { Block }
import ./cards { Card, Gift, GiftCount, slot_count }
import ./lanes { Lanes, all_lanes, below, either, lane_count, no_lanes, others }
import ./marks { has_line }

// How a block's games ended. The winners are the guests who complete a line on the first turn that
// anyone does. A game has none if the presents run out first.
pub data Games {
  turns: [u16; lane_count],  // the turn on which each lane's game was won, or 0
  wins: List<Lanes>,         // by guest, the lanes in which they're a winner
}

// Cards that are ready to be marked. Only the gifts that are on some card have to be followed.
pub type Players { pub readonly cards: List<Card>, gifts: List<Gift>, gift_count: GiftCount }
  where cards.all(card => card.gifts.all(gift => gift < gift_count))

pub fn Players.new(cards: [Card], gift_count: GiftCount) -> Players {
  var gifts = Set<Gift>()
  for card in cards { gifts.extend(card.gifts) }

  // allow(slow-guard): Checking the gifts once is cheaper than at every stride.
  Players { cards, gifts: gifts.keys().sorted(), gift_count }
}

pub fn Players.play(self, block: Block) -> Games {
  var won_at = List.filled(block.width, no_lanes), wins = List.filled(@cards.size, no_lanes)
  var opened = List.filled(@gift_count, no_lanes)
  @mark_until_won(block, edit opened, edit won_at, edit wins)
  Games { turns: block.turns(won_at), wins }
}

// Finds the time of the first line, one bit for each stride, and then who has a line at that time.
simd fn Players.mark_until_won(
  self,
  block: Block,
  edit opened: [Lanes],
  edit won_at: [Lanes],
  edit wins: [Lanes],
) {
  require opened.size == @gift_count, won_at.size == block.width, wins.size == @cards.size

  simd512.enable()
  block.with_width(width => {
    var time = [no_lanes; 16], anyone_won = no_lanes
    for bit in reverse 0..width {
      for gift in @gifts {
        opened[gift] = below(block.time_of(gift, width), time, bit, width, all_lanes)
      }

      var won = no_lanes
      for card in @cards { won = either(won, mark(card, opened)) }
      time[bit] = others(won)
      anyone_won = either(anyone_won, won)
    }

    for gift in @gifts {
      opened[gift] = below(block.time_of(gift, width), time, 0, width, anyone_won)
    }

    for bit in 0..width { won_at[bit] = time[bit] }
  })

  for guest, card in @cards { wins[guest] = mark(card, opened) }
}

// Marks the opened gifts on the card, and returns the lanes in which it then has a line.
inline fn mark(card: Card, opened: [Lanes]) -> Lanes {
  var marks = [no_lanes; slot_count]
  for slot in 0..slot_count { marks[slot] = opened[card.gifts[slot]] }
  has_line(marks)
}
