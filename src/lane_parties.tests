import random
import ./specs/plain
import ./blocks { Party }
import ./parties
import ./tests/rigged

type ShortList = Int where 24 <= it <= max_gifts_in_lanes
type PartyCount = Int where 0 <= it <= lane_count

fn streams_for(seed: Int) -> List<Rng> {
  List.filled_by(stream_count, number => random.stream(seed, number))
}

fn plain_block(chances: [Chance], rngs: [Rng], count: Int) -> Block {
  var drawn = List<Party>()
  for start in rngs {
    var rng = copy start
    for _ in 0..batch_size { drawn.push(parties.random_party(chances, edit rng)) }
  }

  plain.block_of(drawn[..count], chances.size)
}

test "lanes draw the parties that are drawn one at a time, or give up" (
  gift_count: ShortList,
  least_chance: Chance,
  count: PartyCount,
  seed: Int,
) {
  set_time_limit(120s)
  var rng = random.new(seed), chances = List<Chance>()
  for _ in 0..gift_count { chances.push(rng.between(least_chance, certain)) }
  if block(chances, streams_for(seed), count) is some(drawn) {
    expect drawn == plain_block(chances, streams_for(seed), count)
  }
}

test "they don't give up on ordinary numbers, for the shortest and longest parties" {
  set_time_limit(120s)
  (gift_count, chance) =
    each((24, 0), (24, 300), (30, 10_000), (63, 5000), (max_gifts_in_lanes, 10_000))
  chances = List<Chance>.filled(gift_count, chance)
  expect block(chances, streams_for(1), lane_count)
    == plain_block(chances, streams_for(1), lane_count)
}

test "a gift comes for just the numbers that Rng.below puts under its chance" (chance: Chance) {
  highest = highest_draw(chance)
  if chance > 0 { expect highest.mul_high(certain) == chance - 1 }
  if 0 < chance < certain { expect (highest + 1).mul_high(certain) == chance }
  expect highest_draw(0) == 0 and highest_draw(certain) == u64.max_value()
}

test "they give up on a number that's thrown away, or whose low half changes a pick" {
  // With 24 certain gifts, draw 24 is the shuffle's first, and picks one of 24 positions.
  (number, earlier) = each(
    (u64(0), 0),
    (u64(968_454_063_869_751_460), 3),  // Its product with `certain` wraps around to 1,600.
    (u64(1) << 61, 24),
    (u64.max_value() / 24 + 1, 24),
  )

  var rngs = streams_for(1)
  rngs[5] = rigged.about_to_give(number, earlier)
  expect block([certain; 24], rngs, lane_count) is none
}
