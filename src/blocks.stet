// A block of parties, one in each lane, kept as the time at which each gift is opened.
//
// A time is a turn, moved along so that its highest bit is set in just the second half of the
// party. That bit alone then says whether a win is early. The time with every bit set means never.
part proofs/blocks

import cpu/simd512
import ./cards { Gift, GiftCount }
import ./lanes { Lane, Lanes, Word, is_in, is_set, lane_count, no_lanes, number_in, word_count }

// The presents, in the order that they're opened. The first is opened on turn 1.
pub type Party = List<Gift>

// Parties are drawn in batches, each from its own stream of random numbers.
pub const batch_size = 32
pub const batches_per_block = lane_count / batch_size

// The number of bits in a time.
pub type Width = Int where 5 <= it <= 16

pub data Block {
  gift_count: GiftCount,
  width: Width,
  opened_at: List<Lanes>,       // the first gift's time, then the second's, and so on
  presents: [u16; lane_count],  // how many each party has. A lane that isn't used has none.
}

// True if there's a time for each gift, with enough bits for any party.
pub spec fn Block.is_sized(self) -> Bool {
  @opened_at.size == @width * @gift_count and @gift_count < never_time(@width)
}

// Returns the time at which a lane's party opens the gift.
pub spec fn Block.time(self, gift: Int, lane: Int) -> u16 {
  opaque

  claim result <= never_time(@width)

  first = gift * @width
  if first < 0 or first + @width > @opened_at.size { return 0 }
  proof lanes.number_fits(@opened_at[first..first + @width], lane)
  number_in(@opened_at[first..first + @width], lane)
}

// True if the lane has this party.
pub spec fn Block.holds(self, lane: Lane, party: [Gift]) -> Bool {
  @presents[lane] == party.size
    and party.size < never_time(@width)
    and every gift in 0..@gift_count { @time(gift, lane) == time_in(party, Gift(gift), @width) }
}

// Returns the time that stands for the turn on which the party opens the gift.
pub spec fn time_in(party: [Gift], gift: Gift, width: Width) -> Int {
  at = party.find(gift) else return never_time(width)
  (1 << (width - 1)) - 1 - party.size / 2 + at + 1
}

// Returns the turn that a time stands for in this lane, or 0 for never.
pub spec fn Block.turn_at(self, lane: Lane, time: u16) -> Int {
  if time == never_time(@width) {
    0
  } else {
    time - ((1 << (@width - 1)) - 1 - @presents[lane] / 2)
  }
}

// Returns the lane of a block's nth party. Lanes that are side by side are from different batches,
// so that they can be drawn at the same time.
pub inline fn lane_of(party: Lane) -> Lane {
  party % batch_size * batches_per_block + party / batch_size
}

// Returns the number of the party that a lane has.
pub inline fn party_in(lane: Lane) -> Lane {
  claim lane_of(result) == lane

  lane % batches_per_block * batch_size + lane / batches_per_block
}

// Returns the last turn on which a win is early.
pub inline fn last_early_turn(presents: u16) -> u16 { presents / 2 }

// Returns the time of turn 0 in a party with this many presents.
pub inline fn start_time(width: Width, presents: u16) -> u16 {
  u16((1 << (width - 1)) - 1) - last_early_turn(presents)
}

pub inline fn never_time(width: Width) -> u16 { u16((1 << width) - 1) }

// Returns a block whose bits are all still to be filled in.
pub fn Block.blank(gift_count: GiftCount) -> Block {
  claim result.gift_count == gift_count, result.is_sized()
  claim if gift_count < 255 { result.width <= 8 }

  width = u64(gift_count + 1).bit_width()
  Block {
    gift_count,
    width,
    opened_at: List.filled(width * gift_count, no_lanes),
    presents: [0; lane_count],
  }
}

// Fills one word of the lanes with these 64 parties. `times` is scratch space, by Gift.
pub fn Block.set_parties(edit self, word: Word, parties: [Party], edit times: [[u16; 64]]) {
  require parties.size == 64, times.size == @gift_count
  proved require @is_sized(), every party in parties { party.size <= @gift_count }
  claim @is_like(old self, word)
  claim every k, party in parties { @holds(64 * word + k, party) }

  times.fill([never_time(@width); 64])
  for k, party in parties {
    invariant every gift, row in times {
      every i in 0..64 {
        row[i] == if i < k { time_in(parties[i], Gift(gift), @width) } else { never_time(@width) }
      }
    }

    @presents[64 * word + k] = u16(party.size)
    set_times(edit times, k, party, @width)
  }

  @set_word(word, times)
}

inline fn set_times(edit times: [[u16; 64]], k: Int, party: [Gift], width: Width) {
  proved require 0 <= k < 64, times.size <= cards.max_gifts, party.size < never_time(width)
  proved require every row in times { row[k] == never_time(width) }
  claim every gift, row in times {
    every i in 0..64 {
      row[i] == if i == k { time_in(party, Gift(gift), width) } else { (old times)[gift][i] }
    }
  }

  start = start_time(width, u16(party.size))
  for at, gift in reverse party {
    invariant every other, row in times {
      row[k]
        == if party[at..].find(Gift(other)) is some(later) {
          start + at + later + 1
        } else {
          never_time(width)
        }
    }

    invariant every other, row in times {
      every i in 0..64 { i == k or row[i] == (old times)[other][i] }
    }

    times[gift][k] = u16(start + at + 1)
  }
}

simd fn Block.set_word(edit self, word: Word, times: [[u16; 64]]) {
  proved require @is_sized(), times.size == @gift_count
  proved require every row in times {
    every time in row { time <= never_time(@width) }
  }

  claim @is_like(old self, word), @presents == old @presents
  claim every gift, row in times {
    every k in 0..64 { @time(gift, 64 * word + k) == row[k] }
  }

  simd512.enable()
  for gift, row in times {
    invariant @is_like(old self, word), @presents == old @presents
    invariant every done in 0..gift {
      every k in 0..64 { @time(done, 64 * word + k) == times[done][k] }
    }

    set_bits(edit @opened_at.chunk(gift, @width), word, row)
  }
}

inline fn set_bits(edit time: [Lanes], word: Word, row: [u16; 64]) {
  proved require time.size <= 16, every number in row { number < 1 << time.size }
  claim same_but_word(time, old time, word)
  claim every k in 0..64 { number_in(time, 64 * word + k) == row[k] } by {
    lanes.spelled(time, word, k, row[k])
  }

  for bit, edit lanes_of_bit in time { lanes_of_bit[word] = lanes.pack_bit(row, bit) }
}

// Calls `work` with the block's width. For all but long lists that's a constant, so the loops over
// a time's bits are unrolled, and those bits stay in registers.
pub inline fn Block.with_width(self, work: fn(Width)) {
  match @width {
    5 => work(5)
    6 => work(6)
    7 => work(7)
    8 => work(8)
    else => work(@width)
  }
}

// Returns the time at which a gift is opened. The width has to be the block's.
pub inline fn Block.time_of(self, gift: Gift, width: Width) -> [Lanes] {
  proved require width == @width
  claim result.size == width
  claim every lane in 0..lane_count { number_in(result, lane) == @time(gift, lane) }

  @opened_at.chunk(gift, width)
}

// Returns the turn that each lane's time stands for, or 0 for never.
pub simd fn Block.turns(self, times: [Lanes]) -> [u16; lane_count] {
  claim every lane in 0..lane_count { result[lane] == @turn_at(lane, number_in(times, lane)) }

  simd512.enable()
  var turns = lanes.unpack(times)
  for lane in 0..lane_count {
    time = turns[lane]
    turn = time - start_time(@width, @presents[lane])
    turns[lane] = if time == never_time(@width) { 0 } else { turn }
  }

  turns
}
