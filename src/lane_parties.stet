// Draws a block of parties in SIMD lanes, from the same random numbers that parties.random_party
// would use and with the same results.
//
// Each of the block's 16 batches has a generator in a lane of its own. Four parties from each then
// make a row of 64, which are shuffled side by side. A lane can't index an array by itself, so a
// swap is done by comparing its pick with every position.
part proofs/lane_parties

import masks
import random { Rng }
import cpu/simd512
import ./blocks { Block, Party, batch_size, batches_per_block, never_time }
import ./cards { Gift }
import ./gifts { Chance, certain }
import ./lanes { Lane, Lanes, Word, lane_count, word_count }
import ./specs/luck

// Positions and times are kept in bytes. A longer list's parties are drawn one at a time.
pub const max_gifts_in_lanes = 254

const stream_count = batches_per_block
const parties_per_row = 64 / stream_count

// Each part of a row has one party from every stream.
type RowPart = Int where 0 <= it < parties_per_row

// A number for each stream.
type StreamNumbers = [u64; stream_count]

// A byte for each of 64 parties.
type ByteRow = [u8; 64]

// A bit for each of 64 parties, which says whether a gift comes.
type Comes = [u16; parties_per_row]

// A shuffle makes this many swaps in each pass over its rows.
const swaps_per_pass = 4

// The states of some xoshiro256** generators, which is what an Rng is.
data Streams { a: StreamNumbers, b: StreamNumbers, c: StreamNumbers, d: StreamNumbers }

// The random choices behind a row of parties.
data Choices {
  comes: List<Comes>,    // by gift, a bit for each party
  picks: List<ByteRow>,  // by position, the position that the shuffle swaps it with
  presents: ByteRow,
}

// Returns the first `count` parties of these generators' batches.
//
// Rng.below throws a number away about once in 10^16 draws, to stay unbiased. Lanes can't do that,
// so this returns none if any number might be one of those, which is about one block in a thousand.
pub fn block(chances: [Chance], rngs: [Rng], count: Int) -> Block? {
  require chances.size <= max_gifts_in_lanes, rngs.size == stream_count, 0 <= count <= lane_count
  claim if result is some(drawn) {
    drawn.gift_count == chances.size and every lane in 0..lane_count {
      drawn.holds(lane, luck.in_lane(chances, rngs, count, lane))
    }
  }

  var streams = Streams.of(rngs), drawn = Block.blank(chances.size)
  limits = chances.map(chance => highest_draw(chance))
  row_count = chances.size.round_up(swaps_per_pass)
  var choices = Choices {
    comes: List.filled(chances.size, [0; parties_per_row]),
    picks: List.filled(row_count, [0; 64]),
    presents: [0; 64],
  }

  var places = List.filled(row_count, [u8(0); 64]), missing = List.filled(chances.size, [u8(0); 64])
  for word in 0..word_count {
    invariant streams.are(after_parties(chances, rngs, word * parties_per_row))

    for part in 0..parties_per_row {
      invariant streams.are(after_parties(chances, rngs, word * parties_per_row + part))
      invariant every k in 0..part * stream_count {
        choices.are_for_lane(64 * word + k, chances, rngs, count)
      }

      // The streams whose batch has this many parties or more.
      party = word * parties_per_row + part
      used = u16((1 << max(count - party, 0).ceil_div(batch_size)) - 1)
      if not choose(
        edit streams,
        limits,
        used,
        part,
        edit choices,
        proof_only(chances),
        proof_only(after_parties(chances, rngs, party)),
      ) {
        return none
      }
    }

    shuffle(choices.picks, choices.presents, edit places)
    spec by_present = places
    spread(choices.comes, edit missing, edit places[..chances.size])
    spec row = range_list(0, 64).map(k => luck.in_lane(chances, rngs, count, 64 * word + k))
    prove every k in 0..64 { is_party(row[k], choices, places[..chances.size], k) } by {
      stages_make_the_party(
        choices,
        by_present,
        places[..chances.size],
        64 * word + k,
        chances,
        rngs,
        count,
      )
    }

    spec before = drawn
    pack(choices, places[..chances.size], word, edit drawn, proof_only(row))
    proof blocks.other_words_stay(before, drawn, word)
  }

  drawn
}

// Returns the highest 64-bit number for which Rng.below(certain) is under the chance. For no chance
// that's 0, which is always thrown away.
fn highest_draw(chance: Chance) -> u64 {
  u64(chance) * (u64.max_value() / certain) + u64((chance * leftover - 1) / certain)
}

// 2^64 % certain. Rng.below(certain) throws a number away if `number *% certain` is under this.
const leftover = Int(u64.max_value() % certain) + 1

fn Streams.of(rngs: [Rng]) -> Streams {
  require rngs.size == stream_count
  claim result.are(rngs)

  zeros = [u64(0); stream_count]
  var streams = Streams { a: zeros, b: zeros, c: zeros, d: zeros }
  for k, rng in rngs {
    (streams.a[k], streams.b[k], streams.c[k], streams.d[k]) = rng.stand_in()
  }

  streams
}

// Returns a copy that's made lane by lane, so the compiler doesn't treat it as the same memory.
inline fn Streams.in_registers(self) -> Streams {
  claim result == self

  var a = [u64(0); stream_count], b = [u64(0); stream_count]
  var c = [u64(0); stream_count], d = [u64(0); stream_count]
  for k in 0..stream_count { (a[k], b[k], c[k], d[k]) = (@a[k], @b[k], @c[k], @d[k]) }
  Streams { a, b, c, d }
}

// Returns the number that each stream would give next.
inline fn Streams.peek(self) -> StreamNumbers {
  claim every k in 0..stream_count { result[k] == @state(k).number() }

  var numbers = [u64(0); stream_count]
  for k in 0..stream_count { numbers[k] = (@b[k] *% 5).rotate_left(7) *% 9 }
  numbers
}

// Moves some of the streams on to their next numbers.
inline fn Streams.advance(edit self, moves: fn(Int) -> Bool) {
  claim every k in 0..stream_count {
    @state(k) == if moves(k) { (old self).state(k).next() } else { (old self).state(k) }
  }

  for k in 0..stream_count {
    (a, b, c, d) = (@a[k], @b[k], @c[k], @d[k])
    @a[k] = if moves(k) { a ^ (d ^ b) } else { a }
    @b[k] = if moves(k) { b ^ c ^ a } else { b }
    @c[k] = if moves(k) { c ^ a ^ (b <<% 17) } else { c }
    @d[k] = if moves(k) { (d ^ b).rotate_left(45) } else { d }
  }
}

// Makes the choices for each stream's next party, as one part of a row. Returns false if a number
// might have had to be thrown away. `rngs` are the generators that the streams stand for.
simd fn choose(
  edit saved: Streams,
  limits: [u64],
  used: u16,
  part: RowPart,
  edit choices: Choices,
  chances: ProofOnly<List<Chance>>,
  rngs: ProofOnly<List<Rng>>,
) -> Bool {
  require choices.comes.size == limits.size, limits.size <= max_gifts_in_lanes
  proved require saved.are(rngs), are_limits(limits, chances)
  claim choices.is_like(old choices, part)
  claim if result {
    every k in 0..stream_count {
      saved.state(k) == state_of(luck.after_party(chances, rngs[k]))
        and choices.are_for(part * stream_count + k, chances, rngs[k], has_bit(used, k))
    }
  }

  simd512.enable()
  var streams = saved.in_registers(), presents = [u32(0); stream_count]
  if not choose_gifts(
    edit streams,
    limits,
    part,
    edit choices.comes,
    edit presents,
    chances,
    rngs,
  ) {
    return false
  }

  if used != u16.max_value() { leave_out(used, part, edit choices.comes) }

  is_sure = choose_picks(
    edit streams,
    presents,
    part,
    edit choices.picks,
    proof_only(rngs.map(rng => luck.after_gifts(rng, chances.size))),
  )
  for k in 0..stream_count {
    choices.presents[part * stream_count + k] = if (used >> k) & 1 == 1 {
      u8(presents[k])
    } else {
      0
    }
  }

  saved = streams.in_registers()
  is_sure
}

// Decides which gifts come, and counts them.
inline fn choose_gifts(
  edit streams: Streams,
  limits: [u64],
  part: RowPart,
  edit comes: [Comes],
  edit presents: [u32; stream_count],
  chances: ProofOnly<List<Chance>>,
  rngs: ProofOnly<List<Rng>>,
) -> Bool {
  proved require streams.are(rngs), are_limits(limits, chances), comes.size == limits.size
  proved require every count in presents { count == 0 }
  claim same_comes(comes, old comes, part)
  claim every count in presents { count <= limits.size }
  claim if result {
    every k in 0..stream_count {
      has_gifts(streams.state(k), presents[k], comes, part, k, chances, rngs[k], limits.size)
    }
  }

  // `certain` is 625 * 16, so a number that's thrown away has a tiny product with 625.
  var least_product = [u32.max_value(); stream_count]
  for gift, limit in limits {
    invariant same_comes(comes, old comes, part) and every count in presents { count <= gift }
    invariant every k in 0..stream_count {
      if least_product[k] >= leftover / 16 {
        has_gifts(streams.state(k), presents[k], comes, part, k, chances, rngs[k], gift)
      }
    }

    numbers = streams.peek()
    streams.advance(_ => true)
    for k in 0..stream_count {
      least_product[k] = min(least_product[k], u32.wrap(numbers[k]) *% 625)
    }

    prove every k in 0..stream_count {
      if least_product[k] >= leftover / 16 {
        (numbers[k] <= limit) == luck.comes(chances, rngs[k], gift)
          and streams.state(k) == state_of(luck.after_gifts(rngs[k], gift + 1))
      }
    } by {
      gift_draw(luck.after_gifts(rngs[k], gift), chances[gift])
    }

    coming = masks.bitmask_x16(k => numbers[k] <= limit)
    for k in 0..stream_count {
      presents[k] = presents[k] + if (coming >> k) & 1 == 1 { u32(1) } else { 0 }
    }

    comes[gift][part] = coming
  }

  masks.bitmask_x16(k => least_product[k] < leftover / 16) == 0
}

// Takes the gifts away from the streams that aren't used.
inline fn leave_out(used: u16, part: RowPart, edit comes: [Comes]) {
  claim same_comes(comes, old comes, part)
  claim every gift in 0..comes.size { comes[gift][part] == (old comes)[gift][part] & used }

  for edit parts in comes { parts[part] &= used }
}

// A shuffle goes from the last position down to the second. A short party waits for its own last.
inline fn choose_picks(
  edit streams: Streams,
  presents: [u32; stream_count],
  part: RowPart,
  edit picks: [ByteRow],
  rngs: ProofOnly<List<Rng>>,
) -> Bool {
  proved require streams.are(rngs), every count in presents { count <= max_gifts_in_lanes }
  claim same_picks(picks, old picks, part)
  claim if result {
    every k in 0..stream_count {
      has_picks(streams.state(k), picks, part * stream_count + k, rngs[k], presents[k], 1)
    }
  }

  var fewest: u32 = max_gifts_in_lanes, most: u32 = 0, sizes = [u64(0); stream_count]
  for k in 0..stream_count { fewest = min(fewest, presents[k]) }
  for k in 0..stream_count { most = max(most, presents[k]) }
  for k in 0..stream_count { sizes[k] = presents[k] }
  prove most <= max_gifts_in_lanes
    and every k in 0..stream_count { fewest <= presents[k] <= most and sizes[k] == presents[k] }

  var least_room = [u32.max_value(); stream_count]
  for at in reverse max(fewest, 1)..most {
    invariant same_picks(picks, old picks, part)

    spec (before, earlier) = (streams, picks)
    pick(streams.peek(), at, edit picks[at], part, edit least_room)
    streams.advance(k => u64(at) < sizes[k])
    prove every k in 0..stream_count {
      if least_room[k] > most {
        has_picks(streams.state(k), picks, part * stream_count + k, rngs[k], presents[k], at)
      }
    } by {
      one_more_pick(
        before.state(k),
        earlier,
        picks,
        part * stream_count + k,
        rngs[k],
        presents[k],
        at,
      )
    }
  }

  for at in reverse 1..fewest {
    invariant every k in 0..stream_count {
      if least_room[k] > most {
        has_picks(
          streams.state(k),
          picks,
          part * stream_count + k,
          rngs[k],
          presents[k],
          max(at, 1),
        )
      }
    }

    spec (before, earlier) = (streams, picks)
    pick(streams.peek(), at, edit picks[at], part, edit least_room)
    streams.advance(_ => true)
    prove every k in 0..stream_count {
      if least_room[k] > most {
        has_picks(streams.state(k), picks, part * stream_count + k, rngs[k], presents[k], at)
      }
    } by {
      one_more_pick(
        before.state(k),
        earlier,
        picks,
        part * stream_count + k,
        rngs[k],
        presents[k],
        at,
      )
    }
  }

  masks.bitmask_x16(k => least_room[k] <= most) == 0
}

// Picks positions from 0 to `at`, by just the numbers' high halves. The low halves would add up to
// `at` to the product. They only matter, and a number is only thrown away, if the product's own low
// half is that close to wrapping around, or is 0. `least_room` keeps track of how close it comes.
inline fn pick(
  numbers: StreamNumbers,
  at: u32,
  edit picks: ByteRow,
  part: RowPart,
  edit least_room: [u32; stream_count],
) {
  proved require at < max_gifts_in_lanes
  claim every column in 0..64 {
    column / stream_count == part or picks[column] == (old picks)[column]
  }

  claim every k in 0..stream_count {
    picks[part * stream_count + k] == picked_by(numbers[k], at)
      and least_room[k] == min((old least_room)[k], room(numbers[k], at))
  }

  var products = [u64(0); stream_count]
  sizes = [at + 1; stream_count]
  for k in 0..stream_count { products[k] = (numbers[k] >> 32) * u64(sizes[k]) }
  for k in 0..stream_count {
    least_room[k] = min(least_room[k], 0 -% u32.wrap(products[k]))
  }

  for k in 0..stream_count { picks[part * stream_count + k] = u8.wrap(products[k] >> 32) }
}

// Sets places[n] to the position that each party's nth present is shuffled to. That's the shuffle's
// inverse, so it makes the same swaps from the first position up.
simd fn shuffle(picks: [ByteRow], presents: ByteRow, edit places: [ByteRow]) {
  require picks.size == places.size, places.size <= 256
  proved require picks_go_back(picks, presents)
  claim every k in 0..64 {
    every n in 0..Int(presents[k]) {
      n < places.size and places[n][k] == place_of(picks, presents, k, presents[k], n)
    }
  }

  simd512.enable()
  var most: u8 = 0
  for k in 0..64 { most = max(most, presents[k]) }
  for pass in 0..Int(most).ceil_div(swaps_per_pass) {
    // The places so far are those of a shuffle of just that many presents.
    invariant are_placed(places, picks, presents, 0, pass * swaps_per_pass, pass * swaps_per_pass)

    swap_some(picks, presents, pass * swaps_per_pass, edit places)
  }

  prove every k in 0..64 {
    every n in 0..Int(presents[k]) {
      n < places.size and places[n][k] == place_of(picks, presents, k, presents[k], n)
    }
  } by {
    no_more_swaps(picks, presents, k, Int(most).round_up(swaps_per_pass), n)
  }
}

// Makes one pass's swaps, which are those of the positions from `first` on.
inline fn swap_some(picks: [ByteRow], presents: ByteRow, first: Int, edit places: [ByteRow]) {
  spec end = first + swaps_per_pass
  proved require 0 <= first, end <= 256, picks_go_back(picks, presents)
  proved require are_placed(places, picks, presents, 0, first, first)
  claim are_placed(places, picks, presents, 0, end, end)

  var own = [[u8(0); 64]; swaps_per_pass], picked = [[u8(0); 64]; swaps_per_pass]
  for i in 0..swaps_per_pass {
    invariant every done in 0..i {
      every k in 0..64 {
        own[done][k] == first + done
          and picked[done][k] == swap_of(picks, presents, k, first + done)
      }
    }

    (at, row) = (u8(first + i), picks[first + i])
    for k in 0..64 {
      own[i][k] = at
      picked[i][k] = if at < presents[k] { row[k] } else { at }
    }
  }

  var received = copy own
  for at, edit place in places[..first] {
    invariant are_placed(places, picks, presents, 0, at, end)
      and are_placed(places, picks, presents, at, first, first)

    var row = place
    for i in 0..swaps_per_pass {
      invariant is_placed(row, picks, presents, at, first + i)
      invariant every other in 0..swaps_per_pass {
        has_received(received[other], picks, presents, first + other, at + Int(other < i))
      }

      trade(edit row, u8(at), picked[i], own[i], edit received[i])
    }

    place = row
  }

  for j in 0..swaps_per_pass {
    invariant are_placed(places, picks, presents, 0, first + j, end)
    invariant every i in j..swaps_per_pass {
      has_received(received[i], picks, presents, first + i, first + j)
    }

    var row = received[j]
    for i in 0..swaps_per_pass {
      invariant is_placed(row, picks, presents, first + j, first + max(i, j + 1))

      if i > j {
        trade(edit row, u8(first + j), picked[i], own[i], edit received[i])
      }
    }

    places[first + j] = row
  }
}

// The lanes that picked this position give it their own number, and receive the one that it had.
inline fn trade(edit row: ByteRow, at: u8, picked: ByteRow, own: ByteRow, edit received: ByteRow) {
  claim every k in 0..64 {
    received[k] == (if picked[k] == at { (old row)[k] } else { (old received)[k] })
      and row[k] == (if picked[k] == at { own[k] } else { (old row)[k] })
  }

  for k in 0..64 {
    received[k] = if picked[k] == at { row[k] } else { received[k] }
    row[k] = if picked[k] == at { own[k] } else { row[k] }
  }
}

inline fn party_bits(parts: Comes) -> u64 {
  claim every k in 0..64 { has_bit(result, k) == is_coming(parts, k) } by bits

  u64(parts[0]) | (u64(parts[1]) << 16) | (u64(parts[2]) << 32) | (u64(parts[3]) << 48)
}

// Takes places by present, and leaves them by gift. Each has to move up by the number of earlier
// gifts that are missing, and does so one bit of that number at a time, starting with the highest.
simd fn spread(comes: [Comes], edit missing: [ByteRow], edit places: [ByteRow]) {
  require missing.size == comes.size, places.size == comes.size, comes.size <= max_gifts_in_lanes
  claim every gift, row in places {
    every k in 0..64 {
      row[k] == (old places)[gift - missing_before(comes, k, gift)][k]
    }
  }

  simd512.enable()
  var count = [u8(0); 64]
  for gift, parts in comes {
    invariant every k in 0..64 { count[k] == missing_before(comes, k, gift) }
    invariant every done in 0..gift {
      every k in 0..64 { missing[done][k] == missing_before(comes, k, done) }
    }

    missing[gift] = count
    absent = ~party_bits(parts)
    for k in 0..64 {
      count[k] = count[k] + if (absent >> k) & 1 == 1 { u8(1) } else { 0 }
    }
  }

  var most: u8 = 0
  for k in 0..64 { most = max(most, count[k]) }
  proof none_has_moved(places, comes, u64(most).bit_width())
  for bit in reverse 0..u64(most).bit_width() {
    // Each place has moved up by the higher bits of its number.
    invariant have_moved(places, old places, comes, bit)

    spec before = places
    move_up(missing, u8(1) << bit, edit places)
    proof one_more_move(before, places, old places, comes, bit)
  }
}

// Moves up the places whose gifts have this bit in their number of missing ones.
inline fn move_up(missing: [ByteRow], distance: u8, edit places: [ByteRow]) {
  proved require missing.size == places.size, distance > 0
  claim every gift, row in places {
    every k in 0..64 {
      row[k]
        == (old places)[
          if gift >= distance and missing[gift][k] & distance != 0 { gift - distance } else { gift }
        ][k]
    }
  }

  for gift in reverse Int(distance)..places.size {
    (behind, earlier) = (missing[gift], places[gift - distance])
    var row = places[gift]
    for k in 0..64 {
      row[k] = if behind[k] & distance != 0 { earlier[k] } else { row[k] }
    }

    places[gift] = row
  }
}

// Writes a row of parties into one word of the block's lanes.
simd fn pack(
  choices: Choices,
  places: [ByteRow],
  word: Word,
  edit drawn: Block,
  row: ProofOnly<List<Party>>,
) {
  require places.size == choices.comes.size, drawn.width <= 8
  proved require drawn.is_sized(), places.size == drawn.gift_count, row.size == 64
  proved require every k in 0..64 { is_party(row[k], choices, places, k) }
  claim drawn.is_like(old drawn, word)
  claim every k in 0..64 { drawn.holds(64 * word + k, row[k]) }

  simd512.enable()
  var first_turn = [u8(0); 64]
  for k in 0..64 { drawn.presents[64 * word + k] = choices.presents[k] }
  second_half = u8(blocks.start_time(drawn.width, 0) + 1)
  for k in 0..64 { first_turn[k] = second_half - choices.presents[k] / 2 }

  for gift, place in places {
    invariant every done in 0..gift {
      every k in 0..64 {
        drawn.time(done, 64 * word + k) == blocks.time_in(row[k], Gift(done), drawn.width)
      }
    }

    comes = party_bits(choices.comes[gift])
    var times = [u8(0); 64]
    for k in 0..64 {
      times[k] = if (comes >> k) & 1 == 1 { place[k] } else { 0 }
    }

    for k in 0..64 { times[k] += first_turn[k] }
    for k in 0..64 {
      times[k] = if (comes >> k) & 1 == 1 { times[k] } else { 255 }
    }

    prove every k in 0..64 {
      min(times[k], never_time(drawn.width)) == blocks.time_in(row[k], Gift(gift), drawn.width)
        and (times[k] == 255 or times[k] < never_time(drawn.width))
    }

    spec before = drawn
    set_bits(edit drawn.opened_at.chunk(gift, drawn.width), word, times)
    proof blocks.earlier_gifts_stay(before, drawn, gift)
  }
}

// A time of 255 becomes never, however many bits that has.
inline fn set_bits(edit time: [Lanes], word: Word, times: ByteRow) {
  spec highest = (1 << min(old time.size, 8)) - 1
  proved require time.size <= 8,
    every each_time in times { each_time == 255 or each_time <= highest }
  claim blocks.same_but_word(time, old time, word)
  claim every k in 0..64 {
    lanes.number_in(time, 64 * word + k) == min(times[k], highest)
  } by {
    low_bits_of(times[k], time.size)
    lanes.spelled(time, word, k, u16(min(times[k], highest)))
  }

  for bit in 0..8 {
    invariant every done in 0..min(bit, time.size) {
      every k in 0..64 {
        has_bit(time[done][word], k) == (times[k] & (1 << done) != 0)
      }
    }

    if bit < time.size {
      time[bit][word] = masks.bitmask_x64(k => times[k] & (1 << bit) != 0)
    }
  }
}
