// Plays many games with a set of cards, and counts how they end.
part proofs/odds

import masks
import parallel
import cpu/simd512
import ./blocks { batch_size, batches_per_block, halfway, lane_of }
import ./cards { CardSet }
import ./games { Games, Players }
import ./gifts { Chance }
import ./lanes { Lane, Lanes, both, either, is_in, is_set, lane_count, no_lanes, number_in, others }
import ./parties { Source }
import ./rules
import ./totals { Count, Series }

// The limit keeps a tally's sums of turns from overflowing.
pub type GameCount = Int where 1 <= it <= 1_000_000_000_000

// When a game is won, by how many of that party's presents have been opened.
pub type Ending = early | third_quarter | last_quarter | no_winner

// The turn is 0 if nobody won.
inline fn ending(turn: u16, presents: u16) -> Ending {
  claim (result is :no_winner) == (turn == 0)
  claim (result is :early) == (turn > 0 and 2 * Int(turn) <= presents)
  claim result == totals.ending_of(turn, presents)

  if turn == 0 {
    :no_winner
  } else if turn <= halfway(presents) {
    :early
  } else if u32(turn) <= u32(presents) * 3 / 4 {
    :third_quarter
  } else {
    :last_quarter
  }
}

pub data Tally {
  endings: [Int; 4],  // by Ending
  ties: Int,
  winning_turns: Int,  // added up over the games that were won
  presents: Int,       // added up over the same games
  prizes: List<F64>,   // by guest. Tied guests each get an equal part of that game's prize.
}

pub fn Tally.new(guests: Size) -> Tally {
  Tally {
    endings: [0; 4],
    ties: 0,
    winning_turns: 0,
    presents: 0,
    prizes: List.filled(guests, 0.0),
  }
}

pub fn Tally.games(self) -> Int { @endings.sum() }

pub fn Tally.count(self, ending: Ending) -> Int { @endings[Int(ending)] }

pub fn Tally.won(self) -> Int { @games() - @count(:no_winner) }

// Counts all but the prizes, for a block that has this many games.
simd fn Tally.add_endings(
  edit self,
  turns: [u16; lane_count],
  presents: [u16; lane_count],
  count: Int,
) {
  proved require 0 <= count <= lane_count
  claim identical(@prizes, old @prizes)
  claim every kind: Count {
    if only_these_are_won(turns, count) {
      kind.of_tally(self) == kind.of_tally(old self) + over_parties(kind, turns, presents, count)
    }
  } by {
    lanes_add_up(kind, turns, presents, count)
  }

  simd512.enable()
  var early: u16 = 0, third_quarter: u16 = 0, last_quarter: u16 = 0
  for lane in 0..lane_count {
    invariant early == over_lanes(:games(:early), turns, presents, lane)
    invariant third_quarter == over_lanes(:games(:third_quarter), turns, presents, lane)
    invariant last_quarter == over_lanes(:games(:last_quarter), turns, presents, lane)

    kind = ending(turns[lane], presents[lane])
    early += if kind is :early { 1 } else { 0 }
    third_quarter += if kind is :third_quarter { 1 } else { 0 }
    last_quarter += if kind is :last_quarter { 1 } else { 0 }
  }

  var turn_sum: u32 = 0, present_sum: u32 = 0
  for lane in 0..lane_count {
    invariant turn_sum == over_lanes(:winning_turns, turns, presents, lane)
    invariant present_sum == over_lanes(:presents, turns, presents, lane)

    turn_sum += turns[lane]
    present_sum += presents[lane] * min(turns[lane], 1)
  }

  @endings[Int(Ending.early)] += early
  @endings[Int(Ending.third_quarter)] += third_quarter
  @endings[Int(Ending.last_quarter)] += last_quarter
  @endings[Int(Ending.no_winner)] += count - early - third_quarter - last_quarter
  @winning_turns += turn_sum
  @presents += present_sum
}

// Who won each lane's game.
data Winners {
  count: [u16; lane_count],  // 3 means three or more
  first: [u16; lane_count],
  second: [u16; lane_count],  // if there are just two
}

spec fn winner_count(wins: [Lanes], lane: Int) -> Int { wins.count(won => is_in(won, lane)) }

// True if `first` is a winner, or 0 if there's none, and `second` is the other of just two.
spec fn are_named(wins: [Lanes], lane: Int, first: Int, second: Int) -> Bool {
  count = winner_count(wins, lane)
  (if count == 0 { first == 0 } else { 0 <= first < wins.size and is_in(wins[first], lane) })
    and (count != 2 or (first < second < wins.size and is_in(wins[second], lane)))
}

spec fn Winners.are_of(self, wins: [Lanes]) -> Bool {
  every lane in 0..lane_count {
    @count[lane] == min(winner_count(wins, lane), 3)
      and are_named(wins, lane, @first[lane], @second[lane])
  }
}

simd fn Winners.of(wins: [Lanes]) -> Winners {
  require 1 <= wins.size <= 1 << 16
  claim result.are_of(wins)

  simd512.enable()

  // Each lane has the numbers of its first winner and its later ones written into it, bit by bit.
  width = u64(wins.size - 1).bit_width()
  var first = List.filled(width, no_lanes), later = List.filled(width, no_lanes)
  proof lanes.zeros(first)
  var one = no_lanes, two = no_lanes, three = no_lanes
  for guest, won in wins {
    invariant first.size == width and later.size == width
    invariant every lane in 0..lane_count {
      count = winner_count(wins[..guest], lane)
      is_in(one, lane) == (count >= 1)
        and is_in(two, lane) == (count >= 2)
        and is_in(three, lane) == (count >= 3)
        and are_named(wins[..guest], lane, number_in(first, lane), number_in(later, lane))
        and (count >= 2 or number_in(later, lane) == 0)
    }

    (is_first, is_later) = (both(won, others(one)), both(won, one))
    three = either(three, both(won, two))
    two = either(two, is_later)
    one = either(one, won)
    write_number(u16(guest), edit first, is_first, edit later, is_later)
  }

  count = [either(both(one, others(two)), three), two]
  proof lanes.two_bits(count)
  Winners { count: lanes.unpack(count), first: lanes.unpack(first), second: lanes.unpack(later) }
}

// Sets a guest's bits in some lanes of `first`, and in some of `later`.
inline fn write_number(
  guest: u16,
  edit first: [Lanes],
  is_first: Lanes,
  edit later: [Lanes],
  is_later: Lanes,
) {
  proved require first.size == later.size, first.size <= 16, guest < 1 << first.size
  claim is_written(first, old first, guest, is_first), is_written(later, old later, guest, is_later)

  var bits = u64(guest)
  spec var end = 0
  while bits != 0 {
    invariant 0 <= end <= 16
      and every bit in 0..64 { has_bit(bits, bit) == (bit >= end and is_set(guest, bit)) }
    invariant has_bits(first, old first, guest, is_first, end),
      has_bits(later, old later, guest, is_later, end)

    bit = masks.first_set_bit(bits)
    first[bit] = either(first[bit], is_first)
    later[bit] = either(later[bit], is_later)
    bits = masks.clear_first_set_bit(bits)
    spec end = bit + 1
  }

  proof {
    all_bits_written(first, old first, guest, is_first)
    all_bits_written(later, old later, guest, is_later)
  }
}

// Gives out the prizes for one of a block's batches, in the order of its games.
fn Tally.add_prizes(edit self, wins: [Lanes], winners: Winners, batch: Int) {
  require 0 <= batch < batches_per_block
  proved require winners.are_of(wins), @prizes.size == wins.size, wins.size <= 1 << 16
  claim identical(self, Tally { ..old self, ties: @ties, prizes: @prizes })
  claim @ties == old @ties + ties_in(wins, batch, batch_size)
  claim have_prizes(@prizes, old @prizes, wins, batch, batch_size)

  edit prizes = @prizes[..]
  for party in 0..batch_size {
    invariant @ties == old @ties + ties_in(wins, batch, party)
    invariant have_prizes(prizes, old @prizes, wins, batch, party)

    lane = lane_of(batch * batch_size + party)
    count = winners.count[lane]
    proof no_other_winner(wins, lane, winners.first[lane], winners.second[lane])
    proof simple_shares(count)
    if count <= 1 {
      prizes[winners.first[lane]] += F64(count)
      continue
    }

    @ties += 1
    if count == 2 {
      prizes[winners.first[lane]] += 0.5
      prizes[winners.second[lane]] += 0.5
    } else {
      split_prize(edit prizes, wins, lane)
    }
  }
}

fn split_prize(edit prizes: [F64], wins: [Lanes], lane: Lane) {
  proved require prizes.size == wins.size, wins.size <= 1 << 16
  claim every guest in 0..wins.size {
    identical(prizes[guest], with_share((old prizes)[guest], wins, lane, guest))
  }

  share = 1.0 / F64(wins.count(won => lanes.has(won, lane)))
  for guest, won in wins {
    invariant every other in 0..wins.size {
      identical(
        prizes[other],
        if other < guest {
          with_share((old prizes)[other], wins, lane, other)
        } else {
          (old prizes)[other]
        },
      )
    }

    if lanes.has(won, lane) { prizes[guest] += share }
  }
}

pub fn Tally.merge(edit self, other: Tally) {
  for ending, count in other.endings { @endings[ending] += count }
  @ties += other.ties
  @winning_turns += other.winning_turns
  @presents += other.presents
  for guest, prizes in other.prizes { @prizes[guest] += prizes }
}

// The batches are divided into this many parts, which are each added up in order and then merged in
// pairs. The prizes are floats, so any other grouping could change a printed digit.
const part_count = 64

// Plays the source's first `count` parties with each of the sets.
pub fn tallies(
  sets: [CardSet],
  chances: [Chance],
  source: Source,
  count: GameCount,
) -> List<Tally> {
  // If the parts are small, a job takes enough of them to fill a block.
  part_size = count.ceil_div(batch_size).ceil_div(part_count)
  job_size = part_size * batches_per_block.ceil_div(part_size)
  players = sets.map(set => Players.new(set.cards, chances.size))
  jobs = parallel.filled_by(count.ceil_div(job_size * batch_size), job => {
    first = job * job_size
    tally_parts(
      players,
      chances,
      source,
      first,
      min(job_size * batch_size, count - first * batch_size),
      part_size,
    )
  })

  List.filled_by(sets.size, i => merge_in_pairs(jobs.flat_map(job => job[i])))
}

// Merges neighbors, then neighboring pairs, and so on.
fn merge_in_pairs(take parts: List<Tally>) -> Tally {
  var distance = 1
  while distance < parts.size {
    for at in 0..parts.size - distance by 2 * distance {
      parts.edit_two(at, at + distance, (edit total, edit later) => total.merge(later))
    }

    distance *= 2
  }

  parts[0]
}

// Plays `count` parties, starting with those of batch number `first`. For each set, it returns a
// tally for every `part_size` batches. Only the prizes have to be in the right one of those.
fn tally_parts(
  sets: [Players],
  chances: [Chance],
  source: Source,
  first: Size,
  count: GameCount,
  part_size: Size,
) -> List<List<Tally>> {
  batches = count.ceil_div(batch_size)
  var found = sets.map(set => List.filled(batches.ceil_div(part_size), Tally.new(set.cards.size)))
  for start in 0..batches by batches_per_block {
    game_count = min(lane_count, count - start * batch_size)
    block = source.block(chances, first + start, game_count)
    for i, edit parts in found {
      played = sets[i].play(block)
      parts[0].add_endings(played.turns, block.presents, game_count)
      winners = Winners.of(played.wins)
      for batch in 0..game_count.ceil_div(batch_size) {
        parts[(start + batch) / part_size].add_prizes(played.wins, winners, batch)
      }
    }
  }

  found
}
