// Plays many games with a set of cards, and counts how they end.
part proofs/odds, proofs/parts

import masks
import parallel
import cpu/simd512
import ./blocks { batch_size, batches_per_block, last_early_turn, lane_of, Block }
import ./cards { Card, CardSet, Gift }
import ./games { Games, Players }
import ./gifts { Chance }
import ./lanes { Lane, Lanes, both, either, is_in, is_set, lane_count, no_lanes, number_in, others }
import ./parties { Source }
import ./specs/rules
import ./specs/totals { Count, Series }

// The limit keeps a tally's sums of turns from overflowing.
pub type GameCount = Int where 1 <= it <= 1_000_000_000_000

// When a game is won, by how many of that party's presents have been opened.
pub type Ending = early | third_quarter | last_quarter | no_winner

// The turn is 0 if nobody won.
inline fn ending(turn: u16, presents: u16) -> Ending {
  claim (result is :no_winner) == (turn == 0)
  claim (result is :early) == (turn > 0 and 2 * Int(turn) <= presents)
  claim result == totals.ending_of(turn, presents)

  if turn == 0 {
    :no_winner
  } else if turn <= last_early_turn(presents) {
    :early
  } else if u32(turn) <= u32(presents) * 3 / 4 {
    :third_quarter
  } else {
    :last_quarter
  }
}

pub data Tally {
  endings: [Int; 4],  // by Ending
  ties: Int,
  winning_turns: Int,  // added up over the games that were won
  presents: Int,       // added up over the same games
  prizes: List<F64>,   // by guest. Tied guests each get an equal part of that game's prize.
}

pub fn Tally.new(guests: Size) -> Tally {
  Tally {
    endings: [0; 4],
    ties: 0,
    winning_turns: 0,
    presents: 0,
    prizes: List.filled(guests, 0.0),
  }
}

pub fn Tally.games(self) -> Int { @endings.sum() }

pub fn Tally.count(self, ending: Ending) -> Int { @endings[Int(ending)] }

pub fn Tally.won(self) -> Int { @games() - @count(:no_winner) }

// Counts all but the prizes, for a block that has this many games.
simd fn Tally.add_endings(
  edit self,
  turns: [u16; lane_count],
  presents: [u16; lane_count],
  count: Int,
) {
  proved require 0 <= count <= lane_count
  claim identical(@prizes, old @prizes)
  claim every kind: Count {
    if only_these_are_won(turns, count) {
      kind.of_tally(self) == kind.of_tally(old self) + over_parties(kind, turns, presents, count)
    }
  } by {
    lanes_add_up(kind, turns, presents, count)
  }

  simd512.enable()
  var early: u16 = 0, third_quarter: u16 = 0, last_quarter: u16 = 0
  for lane in 0..lane_count {
    invariant early == over_lanes(:games(:early), turns, presents, lane)
    invariant third_quarter == over_lanes(:games(:third_quarter), turns, presents, lane)
    invariant last_quarter == over_lanes(:games(:last_quarter), turns, presents, lane)

    kind = ending(turns[lane], presents[lane])
    early += if kind is :early { 1 } else { 0 }
    third_quarter += if kind is :third_quarter { 1 } else { 0 }
    last_quarter += if kind is :last_quarter { 1 } else { 0 }
  }

  var turn_sum: u32 = 0, present_sum: u32 = 0
  for lane in 0..lane_count {
    invariant turn_sum == over_lanes(:winning_turns, turns, presents, lane)
    invariant present_sum == over_lanes(:presents, turns, presents, lane)

    turn_sum += turns[lane]
    present_sum += presents[lane] * min(turns[lane], 1)
  }

  @endings[Int(Ending.early)] += early
  @endings[Int(Ending.third_quarter)] += third_quarter
  @endings[Int(Ending.last_quarter)] += last_quarter
  @endings[Int(Ending.no_winner)] += count - early - third_quarter - last_quarter
  @winning_turns += turn_sum
  @presents += present_sum
}

// Who won each lane's game.
data Winners {
  count: [u16; lane_count],  // 3 means three or more
  first: [u16; lane_count],
  second: [u16; lane_count],  // if there are just two
}

spec fn winner_count(wins: [Lanes], lane: Int) -> Int { wins.count(won => is_in(won, lane)) }

// True if `first` is a winner, or 0 if there's none, and `second` is the other of just two.
spec fn are_named(wins: [Lanes], lane: Int, first: Int, second: Int) -> Bool {
  count = winner_count(wins, lane)
  (if count == 0 { first == 0 } else { 0 <= first < wins.size and is_in(wins[first], lane) })
    and (count != 2 or (first < second < wins.size and is_in(wins[second], lane)))
}

spec fn Winners.are_of(self, wins: [Lanes]) -> Bool {
  every lane in 0..lane_count {
    @count[lane] == min(winner_count(wins, lane), 3)
      and are_named(wins, lane, @first[lane], @second[lane])
  }
}

simd fn Winners.of(wins: [Lanes]) -> Winners {
  require 1 <= wins.size <= 1 << 16
  claim result.are_of(wins)

  simd512.enable()

  // Each lane has the numbers of its first winner and its later ones written into it, bit by bit.
  width = u64(wins.size - 1).bit_width()
  var first = List.filled(width, no_lanes), later = List.filled(width, no_lanes)
  var one = no_lanes, two = no_lanes, three = no_lanes
  for guest, won in wins {
    invariant every lane in 0..lane_count {
      count = winner_count(wins[..guest], lane)
      is_in(one, lane) == (count >= 1)
        and is_in(two, lane) == (count >= 2)
        and is_in(three, lane) == (count >= 3)
        and are_named(wins[..guest], lane, number_in(first, lane), number_in(later, lane))
        and (count >= 2 or number_in(later, lane) == 0)
    }

    (is_first, is_later) = (both(won, others(one)), both(won, one))
    three = either(three, both(won, two))
    two = either(two, is_later)
    one = either(one, won)
    write_number(u16(guest), edit first, is_first, edit later, is_later)
  }

  count = [either(both(one, others(two)), three), two]
  proof lanes.two_bits(count)
  Winners { count: lanes.unpack(count), first: lanes.unpack(first), second: lanes.unpack(later) }
}

// Sets a guest's bits in some lanes of `first`, and in some of `later`.
inline fn write_number(
  guest: u16,
  edit first: [Lanes],
  is_first: Lanes,
  edit later: [Lanes],
  is_later: Lanes,
) {
  proved require first.size == later.size, first.size <= 16, guest < 1 << first.size
  claim is_written(first, old first, guest, is_first), is_written(later, old later, guest, is_later)

  var bits = u64(guest)
  spec var end = 0
  while bits != 0 {
    invariant 0 <= end <= 16
      and every bit in 0..64 { has_bit(bits, bit) == (bit >= end and is_set(guest, bit)) }
    invariant has_bits(first, old first, guest, is_first, end),
      has_bits(later, old later, guest, is_later, end)

    bit = masks.first_set_bit(bits)
    first[bit] = either(first[bit], is_first)
    later[bit] = either(later[bit], is_later)
    bits = masks.clear_first_set_bit(bits)
    spec end = bit + 1
  }

  proof { all_bits_written(later, old later, guest, is_later) }
}

// Gives out the prizes for one of a block's batches, in the order of its games.
fn Tally.add_prizes(edit self, wins: [Lanes], winners: Winners, batch: Int) {
  require 0 <= batch < batches_per_block
  proved require winners.are_of(wins), @prizes.size == wins.size, wins.size <= 1 << 16
  claim identical(self, Tally { ..old self, ties: @ties, prizes: @prizes })
  claim @ties == old @ties + ties_in(wins, batch, batch_size)
  claim have_prizes(@prizes, old @prizes, wins, batch, batch_size)

  edit prizes = @prizes[..]
  for party in 0..batch_size {
    invariant have_prizes(prizes, old @prizes, wins, batch, party)

    lane = lane_of(batch * batch_size + party)
    count = winners.count[lane]
    proof no_other_winner(wins, lane, winners.first[lane], winners.second[lane])
    proof simple_shares(count)
    if count <= 1 {
      prizes[winners.first[lane]] += F64(count)
      continue
    }

    @ties += 1
    if count == 2 {
      prizes[winners.first[lane]] += 0.5
      prizes[winners.second[lane]] += 0.5
    } else {
      split_prize(edit prizes, wins, lane)
    }
  }
}

fn split_prize(edit prizes: [F64], wins: [Lanes], lane: Lane) {
  proved require prizes.size == wins.size, wins.size <= 1 << 16
  claim every guest in 0..wins.size {
    identical(prizes[guest], with_share((old prizes)[guest], wins, lane, guest))
  }

  share = 1.0 / F64(wins.count(won => lanes.has(won, lane)))
  for guest, won in wins {
    if lanes.has(won, lane) { prizes[guest] += share }
  }
}

pub fn Tally.merge(edit self, other: Tally) {
  claim every kind: Count {
    kind.of_tally(self) == kind.of_tally(old self) + kind.of_tally(other)
  }

  claim @prizes.size == old @prizes.size
  claim every guest, prizes in other.prizes {
    guest < @prizes.size and identical(@prizes[guest], (old @prizes)[guest] + prizes)
  }

  for ending, count in other.endings { @endings[ending] += count }
  @ties += other.ties
  @winning_turns += other.winning_turns
  @presents += other.presents
  for guest, prizes in other.prizes { @prizes[guest] += prizes }
}

// The batches are divided into this many parts, which are each added up in order and then merged in
// pairs. The prizes are floats, so any other grouping could change a printed digit.
const part_count = 64

// Returns the number of batches in each part.
pub fn batches_per_part(count: GameCount) -> Size {
  claim 0 < result <= count

  count.ceil_div(batch_size).ceil_div(part_count)
}

// Plays the source's first `count` parties with each of the sets.
pub fn tallies(
  sets: [CardSet],
  chances: [Chance],
  source: Source,
  count: GameCount,
) -> List<Tally> {
  // Each set's tally has those games, each of them once and no others.
  claim result.size == sets.size
  claim every i, set in sets {
    Series { cards: set.cards, chances, source }.is_tally(result[i], count)
  }

  // If the parts are small, a job takes enough of them to fill a block.
  part_size = batches_per_part(count)
  parts_per_job = batches_per_block.ceil_div(part_size)
  players = sets.map(set => Players.new(set.cards, chances.size))
  jobs = run_jobs(players, chances, source, count, part_size, parts_per_job)
  var found = List<Tally>()
  for i in 0..sets.size {
    spec series = Series { cards: sets[i].cards, chances, source }
    parts = parts_of(
      jobs,
      i,
      proof_only(series),
      proof_only(count),
      proof_only(part_size),
      proof_only(parts_per_job),
    )
    total = merge_in_pairs(parts, 0, parts.size)
    proof merged_parts_are_the_tally(total, parts, series, count)
    found.push(total)
  }

  found
}

// Returns each job's parts for each set.
fn run_jobs(
  sets: [Players],
  chances: [Chance],
  source: Source,
  count: GameCount,
  part_size: Size,
  parts_per_job: Size,
) -> List<List<List<Tally>>> {
  proved require 0 < part_size,
    0 < parts_per_job,
    every set in sets { set.gift_count == chances.size }
  claim every i, set in sets {
    are_jobs(
      result,
      i,
      Series { cards: set.cards, chances, source },
      count,
      part_size,
      parts_per_job,
    )
  }

  job_size = part_size * parts_per_job
  parallel.filled_by(count.ceil_div(job_size * batch_size), job => {
    first = job * job_size
    tally_parts(
      sets,
      chances,
      source,
      first,
      min(job_size * batch_size, count - first * batch_size),
      part_size,
    )
  })
}

// Returns one set's parts from all the jobs, in order.
fn parts_of(
  jobs: [List<List<Tally>>],
  set: Size,
  series: ProofOnly<Series>,
  count: ProofOnly<GameCount>,
  part_size: ProofOnly<Size>,
  parts_per_job: ProofOnly<Size>,
) -> List<Tally> {
  proved require 0 < part_size,
    0 < parts_per_job,
    are_jobs(jobs, set, series, count, part_size, parts_per_job)
  claim are_parts(result, series, 0, count, part_size)

  spec job_games = part_size * parts_per_job * batch_size
  var parts = List<Tally>()
  for number, job in jobs {
    invariant are_parts(parts, series, 0, min(number * job_games, count), part_size)

    proof parts_join(
      parts,
      job[set],
      series,
      number * job_games,
      min((number + 1) * job_games, count),
      part_size,
      number * parts_per_job,
    )
    parts.extend(job[set])
  }

  parts
}

// Merges neighbors, then neighboring pairs, and so on, for the parts in first..end.
fn merge_in_pairs(parts: [Tally], first: Size, end: Size) -> Tally {
  require first < end <= parts.size
  proved require every part in parts { part.prizes.size == parts[0].prizes.size }
  claim every kind: Count {
    kind.of_tally(result) == parts[first..end].sum(part => kind.of_tally(part))
  }

  claim result.prizes.size == parts[0].prizes.size
  claim every guest, prizes in result.prizes {
    identical(prizes, in_pairs(parts, guest, first, end))
  }

  if end - first == 1 { return parts[first] }
  middle = second_half(first, end)
  var total = merge_in_pairs(parts, first, middle)
  total.merge(merge_in_pairs(parts, middle, end))
  total
}

// Splits two or more parts, so that the first half has a power of two.
pub fn second_half(first: Size, end: Size) -> Size {
  require end - first >= 2
  claim first < result < end

  first + (1 << (u64(end - first - 1).bit_width() - 1))
}

// Plays `count` parties, starting with those of batch number `first`. For each set, it returns a
// tally for every `part_size` batches. Only the prizes have to be in the right one of those.
fn tally_parts(
  sets: [Players],
  chances: [Chance],
  source: Source,
  first: Size,
  count: GameCount,
  part_size: Size,
) -> List<List<Tally>> {
  spec from = first * batch_size
  proved require 0 < part_size, every set in sets { set.gift_count == chances.size }
  claim result.size == sets.size
  claim every i, set in sets {
    are_parts(
      result[i],
      Series { cards: set.cards, chances, source },
      from,
      from + count,
      part_size,
    )
  }

  var found =
    sets.map(set => List.filled(count.ceil_div(batch_size * part_size), Tally.new(set.cards.size)))

  for number in 0..count.ceil_div(lane_count) {
    invariant every i, set in sets {
      have_games(
        found[i],
        Series { cards: set.cards, chances, source },
        from,
        from + min(number * lane_count, count),
        part_size,
      )
    }

    start = number * batches_per_block
    game_count = min(lane_count, count - start * batch_size)
    block = source.block(chances, first + start, game_count)
    for i, edit parts in found {
      invariant every other, set in sets {
        have_games(
          found[other],
          Series { cards: set.cards, chances, source },
          from,
          from + start * batch_size + if other < i { game_count } else { 0 },
          part_size,
        )
      }

      spec series = Series { cards: sets[i].cards, chances, source }
      played = sets[i].play(block)
      add_block(
        edit parts,
        played,
        block.presents,
        start,
        game_count,
        part_size,
        proof_only(series),
        proof_only(from),
      )
    }
  }

  found
}

// Adds a block's games to a job's parts. They start with the job's batch number `start`, and the
// job starts with the series' game number `from`.
fn add_block(
  edit parts: [Tally],
  played: Games,
  presents: [u16; lane_count],
  start: Size,
  count: Int,
  part_size: Size,
  series: ProofOnly<Series>,
  from: ProofOnly<Int>,
) {
  spec at = from + start * batch_size
  proved require 0 < part_size,
    0 < count <= lane_count,
    have_games(parts, series, from, at, part_size)
  proved require are_played(played, presents, series, at, count)
  claim have_games(parts, series, from, at + count, part_size)

  parts[0].add_endings(played.turns, presents, count)
  prove every kind: Count {
    has_total(parts, series, kind, from, if kind is :ties { at } else { at + count })
  } by {
    endings_are_the_series(played, presents, series, kind, at, count)
    total_joins(series, kind, from, at, at + count)
  }

  winners = Winners.of(played.wins)
  for batch in 0..count.ceil_div(batch_size) {
    spec done = at + min(batch * batch_size, count)

    invariant every kind: Count {
      has_total(parts, series, kind, from, if kind is :ties { done } else { at + count })
    }

    invariant has_prizes(parts, series, from, done, part_size)

    spec (before, end) = (parts, at + min((batch + 1) * batch_size, count))
    parts[(start + batch) / part_size].add_prizes(played.wins, winners, batch)
    proof {
      ties_are_the_series(played, presents, series, at, count, batch, batch_size)
      total_joins(series, :ties, from, done, end)
      one_more_batch(before, parts, played, presents, series, from, start, count, batch, part_size)
    }
  }
}
