// What the stages of drawing parties in lanes each work out, and why that's the plain way's
// parties.
part of lane_parties

spec data State { a: u64, b: u64, c: u64, d: u64 }

spec fn state_of(rng: Rng) -> State {
  opaque

  (a, b, c, d) = rng.stand_in()
  State { a, b, c, d }
}

spec fn Streams.state(self, k: Int) -> State {
  require 0 <= k < stream_count

  State { a: @a[k], b: @b[k], c: @c[k], d: @d[k] }
}

spec fn State.number(self) -> u64 {
  opaque

  (@b *% 5).rotate_left(7) *% 9
}

spec fn State.next(self) -> State {
  opaque

  State { a: @a ^ @d ^ @b, b: @b ^ @c ^ @a, c: @c ^ @a ^ (@b <<% 17), d: (@d ^ @b).rotate_left(45) }
}

// Unless it throws its number away, Rng.below scales that number and moves on by one.
proof fn one_draw(rng: Rng, n: Int) {
  require 1 <= n <= certain, random.is_unbiased_draw(n, state_of(rng).number())
  claim luck.number_below(rng, n) == random.scale_to_range(n, state_of(rng).number())
  claim state_of(luck.after_number(rng, n)) == state_of(rng).next()
}

proof fn gift_draw(rng: Rng, chance: Chance) {
  spec number = state_of(rng).number()

  require u32.wrap(number) *% 625 >= leftover / 16

  claim (number <= highest_draw(chance)) == (luck.number_below(rng, certain) < chance)
  claim state_of(luck.after_number(rng, certain)) == state_of(rng).next()

  is_kept(number)
  one_draw(rng, certain)
}

proof fn is_kept(number: u64) {
  require u32.wrap(number) *% 625 >= leftover / 16
  claim random.is_unbiased_draw(certain, number)

  prove number *% 10_000 >= leftover by bits
}

// The position that a number's high half picks, and how far its product is from wrapping around.
spec fn picked_by(number: u64, at: Int) -> Int {
  opaque
  (number >> 32) * (at + 1) / (1 << 32)
}

spec fn room(number: u64, at: Int) -> Int {
  opaque
  ((1 << 32) - (number >> 32) * (at + 1) % (1 << 32)) % (1 << 32)
}

proof fn one_more_pick(
  state: State,
  earlier: [ByteRow],
  picks: [ByteRow],
  column: Int,
  rng: Rng,
  size: Int,
  at: Int,
) {
  require 0 <= column < 64,
    1 <= at < picks.size,
    size <= max_gifts_in_lanes,
    picks.size == earlier.size
  require has_picks(state, earlier, column, rng, size, at + 1), room(state.number(), at) > at
  require picks[at][column] == picked_by(state.number(), at)
  require every later in at + 1..picks.size { picks[later] == earlier[later] }
  claim has_picks(if at < size { state.next() } else { state }, picks, column, rng, size, at)

  if at < size {
    high_half_decides(state.number(), at)
    one_draw(luck.after_picks(rng, size, at + 1), at + 1)
  }
}

proof fn high_half_decides(number: u64, at: Int) {
  require 1 <= at < max_gifts_in_lanes, room(number, at) > at
  claim random.is_unbiased_draw(at + 1, number)
  claim random.scale_to_range(at + 1, number) == picked_by(number, at)

  (product, rest) = ((number >> 32) * (at + 1), number % (1 << 32) * (at + 1))
  prove 0 <= rest < (at + 1) * (1 << 32)
}

spec fn Streams.are(self, rngs: [Rng]) -> Bool {
  rngs.size == stream_count and every k in 0..stream_count { @state(k) == state_of(rngs[k]) }
}

spec fn are_limits(limits: [u64], chances: [Chance]) -> Bool {
  limits.size == chances.size
    and limits.size <= max_gifts_in_lanes
    and every gift, chance in chances { limits[gift] == highest_draw(chance) }
}

// True if the stream has decided whether the first `count` gifts come, as its generator would.
spec fn has_gifts(
  state: State,
  presents: Int,
  comes: [Comes],
  part: RowPart,
  k: Int,
  chances: [Chance],
  rng: Rng,
  count: Int,
) -> Bool {
  state == state_of(luck.after_gifts(rng, count))
    and presents == luck.arrivals(chances, rng, count).size
    and count <= comes.size
    and every gift in 0..count {
      has_bit(comes[gift][part], k) == luck.comes(chances, rng, gift)
    }
}

// True if the stream has made its generator's picks for all but the first `left` positions.
spec fn has_picks(
  state: State,
  picks: [ByteRow],
  column: Int,
  rng: Rng,
  size: Int,
  left: Int,
) -> Bool {
  state == state_of(luck.after_picks(rng, size, left)) and are_picks(picks, column, rng, size, left)
}

spec fn are_picks(picks: [ByteRow], column: Int, rng: Rng, size: Int, left: Int) -> Bool {
  0 <= column < 64 and 0 <= left and every at in left..size {
    at < picks.size and picks[at][column] == luck.pick(rng, size, at)
  }
}

spec fn is_coming(parts: Comes, column: Int) -> Bool {
  0 <= column < 64 and has_bit(parts[column / stream_count], column % stream_count)
}

// True if this column has the choices behind the generator's next party, or none if it isn't used.
spec fn Choices.are_for(self, column: Int, chances: [Chance], rng: Rng, is_used: Bool) -> Bool {
  size = luck.arrivals(chances, rng, chances.size).size
  are_picks(@picks, column, luck.after_gifts(rng, chances.size), size, 1)
    and @presents[column] == (if is_used { size } else { 0 })
    and every gift, parts in @comes {
      is_coming(parts, column) == (is_used and luck.comes(chances, rng, gift))
    }
}

// These three are true if only one part of the row differs.
spec fn same_comes(a: [Comes], b: [Comes], part: Int) -> Bool {
  a.size == b.size and every gift in 0..a.size {
    every other in 0..parties_per_row { other == part or a[gift][other] == b[gift][other] }
  }
}

spec fn same_picks(a: [ByteRow], b: [ByteRow], part: Int) -> Bool {
  a.size == b.size and every at in 0..a.size {
    every column in 0..64 {
      column / stream_count == part or a[at][column] == b[at][column]
    }
  }
}

spec fn Choices.is_like(self, other: Choices, part: Int) -> Bool {
  same_comes(@comes, other.comes, part)
    and same_picks(@picks, other.picks, part)
    and every column in 0..64 {
      column / stream_count == part or @presents[column] == other.presents[column]
    }
}

// Returns the position that `at` is swapped with, which is its own if it's the first or isn't used.
spec fn swap_of(picks: [ByteRow], presents: ByteRow, k: Int, at: Int) -> Int {
  if 0 <= k < 64 and 0 <= at < min(presents[k], picks.size) { picks[at][k] } else { at }
}

spec fn picks_go_back(picks: [ByteRow], presents: ByteRow) -> Bool {
  every k in 0..64 {
    every at in 1..256 { swap_of(picks, presents, k, at) <= at }
  }
}

// Returns where the present at position n ends up, if just the first `left` positions' swaps are
// left.
spec fn place_of(picks: [ByteRow], presents: ByteRow, k: Int, left: Int, n: Int) -> Int {
  decreases left

  if left <= 1 or n >= left { return n }
  (last, picked) = (left - 1, swap_of(picks, presents, k, left - 1))
  if n == picked {
    last
  } else {
    place_of(picks, presents, k, last, if n == last { picked } else { n })
  }
}

proof fn no_more_swaps(picks: [ByteRow], presents: ByteRow, k: Int, left: Int, n: Int) {
  require 0 <= k < 64, 0 <= n < presents[k] <= left
  decreases left
  claim place_of(picks, presents, k, left, n) == place_of(picks, presents, k, presents[k], n)

  if left > presents[k] { no_more_swaps(picks, presents, k, left - 1, n) }
}

spec fn is_placed(row: ByteRow, picks: [ByteRow], presents: ByteRow, n: Int, left: Int) -> Bool {
  every k in 0..64 { row[k] == place_of(picks, presents, k, left, n) }
}

spec fn are_placed(
  places: [ByteRow],
  picks: [ByteRow],
  presents: ByteRow,
  from: Int,
  to: Int,
  left: Int,
) -> Bool {
  0 <= from
    and to <= places.size
    and every n in from..to { is_placed(places[n], picks, presents, n, left) }
}

// True if position `at` has taken the place of the one that it picked, if that's before `end`.
spec fn has_received(row: ByteRow, picks: [ByteRow], presents: ByteRow, at: Int, end: Int) -> Bool {
  every k in 0..64 {
    picked = swap_of(picks, presents, k, at)
    row[k] == if picked < end { place_of(picks, presents, k, at, picked) } else { at }
  }
}

spec fn missing_before(comes: [Comes], k: Int, gift: Int) -> Int {
  claim 0 <= result <= max(gift, 0)

  if not (0 < gift <= comes.size) { return 0 }
  missing_before(comes, k, gift - 1) + Int(not is_coming(comes[gift - 1], k))
}

proof fn missing_grows_slowly(comes: [Comes], k: Int, from: Int, to: Int) {
  require 0 <= from <= to <= comes.size
  claim 0 <= missing_before(comes, k, to) - missing_before(comes, k, from) <= to - from
}

spec fn without_low_bits(number: Int, bit: Int) -> Int {
  opaque

  claim 0 <= result <= max(number, 0)
  claim if bit == 0 and number >= 0 { result == number }

  if number >= 0 and 0 <= bit <= 8 { number >> bit << bit } else { 0 }
}

// True if each place has moved up by its number of missing gifts, apart from the bits below this
// one.
spec fn have_moved(places: [ByteRow], start: [ByteRow], comes: [Comes], bit: Int) -> Bool {
  places.size == start.size and every gift, row in places {
    every k in 0..64 {
      row[k] == start[gift - without_low_bits(missing_before(comes, k, gift), bit)][k]
    }
  }
}

proof fn none_has_moved(places: [ByteRow], comes: [Comes], bit: Int) {
  require 0 <= bit <= 8, places.size == comes.size
  require every k in 0..64 { missing_before(comes, k, comes.size) < 1 << bit }
  claim have_moved(places, places, comes, bit)

  prove every gift in 0..places.size {
    every k in 0..64 { without_low_bits(missing_before(comes, k, gift), bit) == 0 }
  }
}

proof fn one_more_move(
  before: [ByteRow],
  after: [ByteRow],
  start: [ByteRow],
  comes: [Comes],
  bit: Int,
) {
  require 0 <= bit < 8,
    before.size == comes.size,
    after.size == comes.size,
    comes.size <= max_gifts_in_lanes
  require have_moved(before, start, comes, bit + 1)

  spec distance = u8(1) << bit

  require every gift, row in after {
    every k in 0..64 {
      row[k]
        == before[
          if gift >= distance and u8(missing_before(comes, k, gift)) & distance != 0 {
            gift - distance
          } else {
            gift
          }
        ][k]
    }
  }

  claim have_moved(after, start, comes, bit)

  prove every gift, row in after {
    every k in 0..64 {
      row[k] == start[gift - without_low_bits(missing_before(comes, k, gift), bit)][k]
    }
  } by {
    earlier = max(gift - distance, 0)
    missing_grows_slowly(comes, k, earlier, gift)
    same_high_bits(u8(missing_before(comes, k, gift)), u8(missing_before(comes, k, earlier)), bit)
  }
}

proof fn same_high_bits(number: u8, less: u8, bit: Int) {
  require 0 <= bit < 8, less <= number <= less + (1 << bit)
  claim if number & (u8(1) << bit) != 0 {
    without_low_bits(number, bit) == without_low_bits(less, bit + 1) + (1 << bit)
  } else {
    without_low_bits(number, bit) == without_low_bits(number, bit + 1)
  } by bits
}

proof fn low_bits_of(time: u8, width: Int) {
  require 0 <= width <= 8, time == 255 or time < 1 << width
  claim every bit in 0..8 {
    bit >= width or (time & (1 << bit) != 0) == lanes.is_set(u16(min(time, (1 << width) - 1)), bit)
  } by bits
}

spec fn after_parties(chances: [Chance], rngs: [Rng], count: Int) -> [Rng] {
  rngs.map(rng => luck.after_parties(chances, rng, count))
}

spec fn Choices.are_for_lane(self, lane: Lane, chances: [Chance], rngs: [Rng], count: Int) -> Bool {
  (batch, number) = (lane % stream_count, lane / stream_count)
  batch < rngs.size
    and @are_for(
      lane % 64,
      chances,
      luck.after_parties(chances, rngs[batch], number),
      batch * batch_size + number < count,
    )
}

// True if this column has the party's size, its gifts, and each one's position.
spec fn is_party(party: [Gift], choices: Choices, places: [ByteRow], k: Int) -> Bool {
  0 <= k < 64
    and choices.presents[k] == party.size
    and party.size <= places.size <= max_gifts_in_lanes
    and places.size == choices.comes.size
    and every gift, parts in choices.comes {
      if is_coming(parts, k) {
        party.find(Gift(gift)) is some(at) and at == places[gift][k]
      } else {
        not party.has(Gift(gift))
      }
    }
}

// True if the gift is at this position and no other. For -1, it isn't there at all.
spec fn is_only_at(presents: [Gift], gift: Gift, at: Int) -> Bool {
  -1 <= at < presents.size and every n in 0..presents.size { (presents[n] == gift) == (n == at) }
}

proof fn is_found_there(presents: [Gift], gift: Gift, at: Int) {
  require is_only_at(presents, gift, at)
  claim (presents.find(gift) else -1) == at
}

proof fn place_in_arrivals(chances: [Chance], rng: Rng, count: Int, gift: Gift) {
  require 0 <= count <= max_gifts_in_lanes
  decreases count
  claim is_only_at(
    luck.arrivals(chances, rng, count),
    gift,
    if gift < count and luck.comes(chances, rng, gift) {
      luck.arrivals(chances, rng, gift).size
    } else {
      -1
    },
  )

  if count > 0 { place_in_arrivals(chances, rng, count - 1, gift) }
}

proof fn arrivals_are_not_missing(comes: [Comes], k: Int, chances: [Chance], rng: Rng, count: Int) {
  require 0 <= count <= comes.size,
    every gift, parts in comes { is_coming(parts, k) == luck.comes(chances, rng, gift) }
  claim luck.arrivals(chances, rng, count).size == count - missing_before(comes, k, count)
}

proof fn place_in_shuffle(
  choices: Choices,
  k: Int,
  presents: [Gift],
  rng: Rng,
  left: Int,
  gift: Gift,
  at: Int,
) {
  require are_picks(choices.picks, k, rng, presents.size, 1), choices.presents[k] == presents.size
  require 0 <= left <= presents.size, is_only_at(presents, gift, at)
  decreases left
  claim is_only_at(
    luck.shuffled(presents, rng, left),
    gift,
    if at < 0 { -1 } else { place_of(choices.picks, choices.presents, k, left, at) },
  )

  if left > 1 {
    (last, picked) = (left - 1, luck.pick(rng, presents.size, left - 1))
    moved = if at == picked { last } else if at == last { picked } else { at }
    place_in_shuffle(choices, k, presents.swapped(last, picked), rng, last, gift, moved)
  }
}

proof fn stages_make_the_party(
  choices: Choices,
  by_present: [ByteRow],
  by_gift: [ByteRow],
  lane: Lane,
  chances: [Chance],
  rngs: [Rng],
  count: Int,
) {
  spec k = lane % 64

  require choices.are_for_lane(lane, chances, rngs, count)
  require chances.size <= max_gifts_in_lanes,
    choices.comes.size == chances.size,
    by_gift.size == chances.size,
    by_present.size >= chances.size
  require every n in 0..Int(choices.presents[k]) {
    by_present[n][k] == place_of(choices.picks, choices.presents, k, choices.presents[k], n)
  }

  require every gift, row in by_gift {
    row[k] == by_present[gift - missing_before(choices.comes, k, gift)][k]
  }

  claim is_party(luck.in_lane(chances, rngs, count, lane), choices, by_gift, k)

  if lane % stream_count * batch_size + lane / stream_count < count {
    rng = luck.after_parties(chances, rngs[lane % stream_count], lane / stream_count)
    presents = luck.arrivals(chances, rng, chances.size)
    prove every gift in 0..chances.size {
      (luck.party(chances, rng).find(Gift(gift)) else -1)
        == if luck.comes(chances, rng, gift) { Int(by_gift[gift][k]) } else { -1 }
    } by {
      at = if luck.comes(chances, rng, gift) { luck.arrivals(chances, rng, gift).size } else { -1 }
      place_in_arrivals(chances, rng, chances.size, Gift(gift))
      arrivals_are_not_missing(choices.comes, k, chances, rng, gift)
      place_in_shuffle(
        choices,
        k,
        presents,
        luck.after_gifts(rng, chances.size),
        presents.size,
        Gift(gift),
        at,
      )
      is_found_there(
        luck.party(chances, rng),
        Gift(gift),
        if at < 0 { -1 } else { Int(by_gift[gift][k]) },
      )
    }
  }
}
