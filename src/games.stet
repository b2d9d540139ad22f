// Plays bingo with one party in each SIMD lane. It has to match the version in specs/plain.stet.
//
// Every lane marks its presents on the cards until someone completes a line. It does so in strides
// that halve each time: it marks a stride of presents, and takes them back if anyone then has a
// line. That leaves it just short of the first line, which the next present completes.
part proofs/games

import cpu/simd512
import ./blocks { Block, Party, Width, never_time }
import ./cards { Card, Gift, GiftCount, slot_count }
import ./specs/finishes { finish, finishes_at, first_finish }
import ./lanes {
  Lane, Lanes, Numbers, all_lanes, below, either, is_in, is_set, lane_count, no_lanes, number_in,
  others,
}
import ./marks { has_line }
import ./specs/plain
import ./specs/rules
import ./proofs/strides

// How a block's games ended. The winners are the guests who complete a line on the first turn that
// anyone does. A game has none if the presents run out first.
pub data Games {
  turns: [u16; lane_count],  // the turn on which each lane's game was won, or 0
  wins: List<Lanes>,         // by guest, the lanes in which they're a winner
}

// True if the lane has the game that these cards would have at this party.
pub spec fn Games.shows(self, lane: Lane, cards: [Card], party: [Gift]) -> Bool {
  @turns[lane] == rules.finishing_turn(cards, party)
    and @wins.size == cards.size
    and every guest, won in @wins { is_in(won, lane) == rules.is_winner(cards, party, guest) }
}

// Cards that are ready to be marked. Only the gifts that are on some card have to be followed.
pub type Players {
  pub readonly cards: List<Card>,
  gifts: List<Gift>,
  pub readonly gift_count: GiftCount,
} where cards.all(card => card.gifts.all(gift => gift < gift_count))
  claim every card in @cards {
    every gift in card.gifts { @gifts.has(gift) }
  }

pub fn Players.new(cards: [Card], gift_count: GiftCount) -> Players {
  claim result.cards == cards, result.gift_count == gift_count

  var gifts = Set<Gift>()
  for card in cards { gifts.extend(card.gifts) }

  // allow(slow-guard): Checking the gifts once is cheaper than at every stride.
  Players { cards, gifts: gifts.keys().sorted(), gift_count }
}

pub fn Players.play(self, block: Block) -> Games {
  claim result.wins.size == @cards.size

  // Every game's winners and finishing turn are those that the rules give.
  claim every lane in 0..lane_count {
    every party: Party {
      if block.gift_count == @gift_count and block.holds(lane, party) {
        result.shows(lane, @cards, party)
      }
    }
  } by {
    finishes.times_decide_the_game(block, @cards, lane, party)
  }

  var won_at = List.filled(block.width, no_lanes), wins = List.filled(@cards.size, no_lanes)
  var opened = List.filled(@gift_count, no_lanes)
  @mark_until_won(block, edit opened, edit won_at, edit wins)
  Games { turns: block.turns(won_at), wins }
}

// Every game's winners and finishing turn match the plain version exactly.
pub proof fn matches_plain(players: Players, block: Block, lane: Lane, party: Party) {
  require block.gift_count == players.gift_count, block.holds(lane, party)

  claim if players.play(block) returns played and plain.play(players.cards, party) returns game {
    played.turns[lane] == (game.win?.turn else 0)
      and range_list(0, played.wins.size).filter(guest => is_in(played.wins[guest], lane))
        == (game.win?.winners else [])
  }
}

// A lane's turn is 0 just when none of the cards wins there.
pub proof fn turn_0_means_no_winner(played: Games, lane: Lane, cards: [Card], party: Party) {
  require played.shows(lane, cards, party)
  claim (played.turns[lane] == 0) == not played.wins.any(won => is_in(won, lane))
  claim (played.turns[lane] == 0) == not rules.anyone_has_bingo(cards, party, party.size)

  rules.no_turn_means_no_winner(cards, party)
}

// Finds the time of the first line, one bit for each stride, and then who has a line at that time.
simd fn Players.mark_until_won(
  self,
  block: Block,
  edit opened: [Lanes],
  edit won_at: [Lanes],
  edit wins: [Lanes],
) {
  require opened.size == @gift_count, won_at.size == block.width, wins.size == @cards.size
  claim every lane in 0..lane_count { number_in(won_at, lane) == first_finish(block, @cards, lane) }
  claim every guest, card in @cards {
    every lane in 0..lane_count {
      is_in(wins[guest], lane) == finishes_at(block, card, lane, first_finish(block, @cards, lane))
    }
  }

  simd512.enable()
  block.with_width(width => {
    var time = [no_lanes; 16], anyone_won = no_lanes
    for bit in reverse 0..width {
      // The strides so far have found the highest bits of the first line's time.
      invariant every lane in 0..lane_count {
        strides.is_found(time, anyone_won, lane, first_finish(block, @cards, lane), bit, width)
      }

      won = @mark_stride(block, time, bit, width, edit opened)
      proof strides.next(time, anyone_won, bit, width, lane => first_finish(block, @cards, lane))
      time[bit] = others(won)
      anyone_won = either(anyone_won, won)
    }

    @open(block, time, 0, width, anyone_won, edit opened)
    for bit in 0..width { won_at[bit] = time[bit] }
    proof strides.done(time, anyone_won, width, lane => first_finish(block, @cards, lane))
  })

  for guest, card in @cards {
    invariant every done in 0..guest {
      every lane in 0..lane_count {
        is_in(wins[done], lane)
          == finishes_at(block, @cards[done], lane, first_finish(block, @cards, lane))
      }
    }

    proof marks_show_finish(
      block,
      card,
      opened,
      lane => min(first_finish(block, @cards, lane), never_time(block.width) - 1),
    )
    wins[guest] = mark(card, opened)
  }
}

// Marks the presents up to the end of a stride, and returns the lanes in which anyone has a line.
inline fn Players.mark_stride(
  self,
  block: Block,
  time: Numbers,
  bit: Int,
  width: Width,
  edit opened: [Lanes],
) -> Lanes {
  proved require 0 <= bit < width, width == block.width
  claim every lane in 0..lane_count {
    is_in(result, lane) == any card in @cards {
      finish(block, card, lane) <= strides.end(time, lane, bit, width)
    }
  }

  @open(block, time, bit, width, all_lanes, edit opened)
  proof strides.compare(time, bit, width)
  var won = no_lanes
  for card in @cards {
    proof marks_show_finish(block, card, opened, lane => strides.end(time, lane, bit, width))
    won = either(won, mark(card, opened))
  }

  won
}

// Finds the lanes in which each gift's time is below this one, as `below` compares them.
inline fn Players.open(
  self,
  block: Block,
  time: Numbers,
  lowest: Int,
  width: Width,
  or_equal: Lanes,
  edit opened: [Lanes],
) {
  proved require 0 <= lowest < width, width == block.width
  claim every gift in @gifts {
    gift < opened.size and is_compared(opened[gift], block, gift, time, lowest, or_equal)
  }

  for gift in @gifts {
    opened[gift] = below(block.time_of(gift, width), time, lowest, width, or_equal)
  }
}

// Marks the opened gifts on the card, and returns the lanes in which it then has a line.
inline fn mark(card: Card, opened: [Lanes]) -> Lanes {
  claim every lane in 0..lane_count { is_in(result, lane) == has_line_in(card, opened, lane) }

  var marks = [no_lanes; slot_count]
  for slot in 0..slot_count { marks[slot] = opened[card.gifts[slot]] }
  has_line(marks)
}
