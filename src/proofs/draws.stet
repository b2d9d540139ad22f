// What the stages of drawing parties in lanes each work out, and why that's the plain way's
// parties.
part of draws

spec data State { a: u64, b: u64, c: u64, d: u64 }

spec fn state_of(rng: Rng) -> State {
  opaque

  (a, b, c, d) = rng.stand_in()
  State { a, b, c, d }
}

spec fn Streams.state(self, k: Int) -> State {
  require 0 <= k < stream_count

  State { a: @a[k], b: @b[k], c: @c[k], d: @d[k] }
}

spec fn State.number(self) -> u64 {
  opaque

  (@b *% 5).rotate_left(7) *% 9
}

spec fn State.next(self) -> State {
  opaque

  State { a: @a ^ @d ^ @b, b: @b ^ @c ^ @a, c: @c ^ @a ^ (@b <<% 17), d: (@d ^ @b).rotate_left(45) }
}

// Unless it throws its number away, Rng.below scales that number and moves on by one.
proof fn one_draw(rng: Rng, n: Int) {
  require 1 <= n <= certain, random.is_unbiased_draw(n, state_of(rng).number())
  claim luck.number_below(rng, n) == random.scale_to_range(n, state_of(rng).number())
  claim state_of(luck.after_number(rng, n)) == state_of(rng).next()

  prove luck.after_number(rng, n) == after_next(rng)
}

spec fn after_next(rng: Rng) -> Rng {
  claim state_of(result) == state_of(rng).next()

  var next = rng
  _ = next.next()
  next
}

proof fn gift_draw(rng: Rng, chance: Chance) {
  spec number = state_of(rng).number()

  require u32.wrap(number) *% 625 >= leftover / 16

  claim (number <= highest_draw(chance)) == (luck.number_below(rng, certain) < chance)
  claim state_of(luck.after_number(rng, certain)) == state_of(rng).next()

  is_kept(number)
  one_draw(rng, certain)
}

proof fn is_kept(number: u64) {
  require u32.wrap(number) *% 625 >= leftover / 16
  claim random.is_unbiased_draw(certain, number)

  prove number *% 10_000 >= leftover by bits
}

// The position that a number's high half picks, and how far its product is from wrapping around.
spec fn picked_by(number: u64, at: Int) -> Int {
  opaque
  (number >> 32) * (at + 1) / (1 << 32)
}

spec fn room(number: u64, at: Int) -> Int {
  opaque
  ((1 << 32) - (number >> 32) * (at + 1) % (1 << 32)) % (1 << 32)
}

proof fn one_more_pick(
  state: State,
  earlier: [Row],
  picks: [Row],
  column: Int,
  rng: Rng,
  size: Int,
  at: Int,
) {
  require 0 <= column < 64, 1 <= at < picks.size, size <= max_gifts, picks.size == earlier.size
  require has_picks(state, earlier, column, rng, size, at + 1), room(state.number(), at) > at
  require picks[at][column] == picked_by(state.number(), at)
  require every later in at + 1..picks.size { picks[later] == earlier[later] }
  claim has_picks(if at < size { state.next() } else { state }, picks, column, rng, size, at)

  if at < size {
    high_half_decides(state.number(), at)
    one_draw(luck.after_picks(rng, size, at + 1), at + 1)
  }
}

proof fn high_half_decides(number: u64, at: Int) {
  require 1 <= at < max_gifts, room(number, at) > at
  claim random.is_unbiased_draw(at + 1, number)
  claim random.scale_to_range(at + 1, number) == picked_by(number, at)

  (product, rest) = ((number >> 32) * (at + 1), number % (1 << 32) * (at + 1))
  prove number * (at + 1) == product * (1 << 32) + rest
  prove 0 <= rest < (at + 1) * (1 << 32)
  prove 1 <= product % (1 << 32) < (1 << 32) - at
}

spec fn Streams.are(self, rngs: [Rng]) -> Bool {
  rngs.size == stream_count and every k in 0..stream_count { @state(k) == state_of(rngs[k]) }
}

spec fn are_limits(limits: [u64], chances: [Chance]) -> Bool {
  limits.size == chances.size
    and limits.size <= max_gifts
    and every gift, chance in chances { limits[gift] == highest_draw(chance) }
}

// True if the stream has decided whether the first `count` gifts come, as its generator would.
spec fn has_gifts(
  state: State,
  presents: Int,
  comes: [Comes],
  part: Part,
  k: Int,
  chances: [Chance],
  rng: Rng,
  count: Int,
) -> Bool {
  state == state_of(luck.after_gifts(rng, count))
    and presents == luck.arrivals(chances, rng, count).size
    and count <= comes.size
    and every gift in 0..count {
      has_bit(comes[gift][part], k) == luck.comes(chances, rng, gift)
    }
}

// True if the stream has made its generator's picks for all but the first `left` positions.
spec fn has_picks(state: State, picks: [Row], column: Int, rng: Rng, size: Int, left: Int) -> Bool {
  state == state_of(luck.after_picks(rng, size, left)) and are_picks(picks, column, rng, size, left)
}

spec fn are_picks(picks: [Row], column: Int, rng: Rng, size: Int, left: Int) -> Bool {
  0 <= column < 64 and 0 <= left and every at in left..size {
    at < picks.size and picks[at][column] == luck.pick(rng, size, at)
  }
}

spec fn is_coming(parts: Comes, column: Int) -> Bool {
  0 <= column < 64 and has_bit(parts[column / stream_count], column % stream_count)
}

// True if this column has the choices behind the generator's next party, or none if it isn't used.
spec fn Choices.are_for(self, column: Int, chances: [Chance], rng: Rng, is_used: Bool) -> Bool {
  size = luck.arrivals(chances, rng, chances.size).size
  are_picks(@picks, column, luck.after_gifts(rng, chances.size), size, 1)
    and @presents[column] == (if is_used { size } else { 0 })
    and every gift, parts in @comes {
      is_coming(parts, column) == (is_used and luck.comes(chances, rng, gift))
    }
}

// These three are true if only one part of the row differs.
spec fn same_comes(a: [Comes], b: [Comes], part: Int) -> Bool {
  a.size == b.size and every gift in 0..a.size {
    every other in 0..parties_per_row { other == part or a[gift][other] == b[gift][other] }
  }
}

spec fn same_picks(a: [Row], b: [Row], part: Int) -> Bool {
  a.size == b.size and every at in 0..a.size {
    every column in 0..64 {
      column / stream_count == part or a[at][column] == b[at][column]
    }
  }
}

spec fn Choices.is_like(self, other: Choices, part: Int) -> Bool {
  same_comes(@comes, other.comes, part)
    and same_picks(@picks, other.picks, part)
    and every column in 0..64 {
      column / stream_count == part or @presents[column] == other.presents[column]
    }
}
