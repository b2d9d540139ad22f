import random
import ./tests/rigged

fn expect_plain_picks(chances: [Chance], start: Rng) {
  var rng = copy start, plain_rng = copy start, taken = List<Gift>()
  var plain_weights = chances.map(chance => F64(chance))
  weights = Weights.of(chances)
  for _ in 0..5 {
    expected = plain_rng.weighted(plain_weights)
    expect weights.pick(edit taken, edit rng).map(gift => Int(gift)) == expected
    if expected is some(gift) { plain_weights[gift] = 0.0 }
  }

  expect rng.next() == plain_rng.next()
}

test "gifts are picked as Rng.weighted picks them" (chances: List<Chance>, seed: Int) {
  expect_plain_picks(chances, random.new(seed))
}

test "so are they when a number falls on the edge between two gifts, or at either end" {
  chances: List<Chance> = each([0, 1, 0, 2, 1, 0], [9800, 0, 3, 7001, 10_000, 1, 555])
  for gift in 0..=chances.size {
    // A float has the top 53 bits of a number.
    edge = Int(
      (i128(chances[..gift].sum(chance => Int(chance))) << 53) / chances.sum(chance => Int(chance))
    )
    for steps in max(edge - 3, 0)..min(edge + 4, 1 << 53) {
      expect_plain_picks(chances, rigged.about_to_give(u64(steps) << 11, 0))
    }
  }
}
