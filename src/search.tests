// tests/card_quality.tests tries how good the chosen cards are, and tests/plain_search.tests
// compares them with those of a plain version of the search.
import random
import ./cards { Gift }
import ./specs/plain

pub fn falling_chances() -> List<Chance> { List.filled_by(40, gift => 9800 - 240 * gift) }

// The first gifts have one chance, and the rest another.
pub fn few_likely(gift_count: Size, likely: Int, high: Chance, low: Chance) -> List<Chance> {
  List.filled_by(gift_count, gift => if gift < likely { high } else { low })
}

pub fn dealt(gift_count: cards.GiftCount, guests: cards.GuestCount) -> CardSet {
  var rng = random.new(1)
  CardSet.random(gift_count, guests, edit rng)
}

test "the cards keep to the list, even if every gift is certain or none can come" {
  gift_count = each(24, 25)
  chances = List<Chance>.filled(gift_count, each(0, 1, 10_000))
  chosen = improve(dealt(gift_count, each(1, 3)), chances, 1, Effort { rounds: 2, games: 1 })
  expect chosen.cards.all(card => card.gifts.all(gift => gift < gift_count))
}

test "with no rounds, the cards stay as they were dealt" {
  start = dealt(40, 3)
  expect improve(start, falling_chances(), 1, Effort { rounds: 0, games: 1 }) == start
}

type PossibleGifts = Int where 4 <= it <= 24
type GiftsAtZero = Int where 0 <= it <= 60
type Crowd = Int where 1 <= it <= 100
type OneOrTwo = Int where 1 <= it <= 2

test "if four gifts can come, every card wins a party that has all that can" (
  possible: PossibleGifts,
  at_zero: GiftsAtZero,
  most_chance: Chance,
  guests: Crowd,
  rounds: OneOrTwo,
  seed: Int,
) {
  set_time_limit(120s)
  var rng = random.new(seed), chances = List<Chance>.filled(max(possible + at_zero, 24), 0)
  for gift in 0..possible { chances[gift] = rng.between(1, max(most_chance, 1)) }
  rng.shuffle(edit chances)
  party = List.filled_by(chances.size, gift => Gift(gift)).filter(gift => chances[gift] > 0)
  chosen = improve(dealt(chances.size, guests), chances, seed, Effort { rounds, games: 1 })
  expect chosen.cards.all(card => plain.play([card], party).win is not none)
}
