// tests/card_quality.tests tries how good the chosen cards are, and tests/plain_search.tests
// compares them with those of a plain version of the search.
import random
import ./specs/plain

pub fn falling_chances() -> List<Chance> { List.filled_by(40, gift => 9800 - 240 * gift) }

// The first gifts have one chance, and the rest another.
pub fn few_likely(gift_count: Size, likely: Int, high: Chance, low: Chance) -> List<Chance> {
  List.filled_by(gift_count, gift => if gift < likely { high } else { low })
}

pub fn dealt(gift_count: cards.GiftCount, guests: cards.GuestCount) -> CardSet {
  var rng = random.new(1)
  CardSet.random(gift_count, guests, edit rng)
}

test "the cards keep to the list, even if every gift is certain or none can come" {
  gift_count = each(24, 25)
  chances = List<Chance>.filled(gift_count, each(0, 1, 10_000))
  chosen = improve(dealt(gift_count, each(1, 3)), chances, 1, Effort { rounds: 2, games: 1 })
  expect chosen.cards.all(card => card.gifts.all(gift => gift < gift_count))
}

test "the cost rises with each kind of bad ending, and with a chance that's too high or too low" {
  judge = Judge { games: 100, guests: 4, uneven_cost: 1.0 }
  fair = Score { prize: 25 * 840 }
  expect judge.cost(fair) == 0.0
  expect judge.cost(Score { ..fair, spoiled: 10 }) == 0.1
  expect judge.cost(Score { no_winner: 20, prize: 20 * 840 }) == 0.6
  expect judge.cost(Score { prize: 30 * 840 }).to_fixed(6) == "0.010000"
  expect judge.cost(Score { prize: 20 * 840 }).to_fixed(6) == "0.010000"
  expect judge.cost(Score { prize: 50 * 840 }).to_fixed(6) == "0.127500"
  expect judge.cost(Score { prize: 0 }).to_fixed(6) == "0.127500"
}

test "rounds grow to the games that were asked for, unless those wouldn't fit in memory" {
  expect batch_count(8192, 0.0, bytes_per_batch(48, 20)) == 32
  expect batch_count(8192, 1.0, bytes_per_batch(48, 20)) == 256
  expect batch_count(1, 0.0, bytes_per_batch(48, 20)) == 1
  expect batch_count(8192, 1.0, bytes_per_batch(65_534, 65_535)) == 42
}

test "the best finalist is kept, wherever it comes" {
  // Only the top row's gifts come, so the card that has one of them elsewhere can't win.
  chances = List<Chance>.filled_by(24, gift => if gift < 5 { 10_000 } else { 0 })
  var good = dealt(24, 1), bad = dealt(24, 1), spoiled_card = Card.in_order()
  spoiled_card.place(23, 0)
  expect good.replace(0, Card.in_order()) and bad.replace(0, spoiled_card)
  expect best_finalist(each([good, bad], [bad, good]), chances, parties.finals(1), 32).0 == good
}

test "with no rounds, the cards stay as they were dealt" {
  start = dealt(40, 3)
  expect improve(start, falling_chances(), 1, Effort { rounds: 0, games: 1 }) == start
}

type PossibleGifts = Int where 4 <= it <= 24
type GiftsAtZero = Int where 0 <= it <= 60
type Crowd = Int where 1 <= it <= 100
type OneOrTwo = Int where 1 <= it <= 2

test "if four gifts can come, every card wins a party that has all that can" (
  possible: PossibleGifts,
  at_zero: GiftsAtZero,
  most_chance: Chance,
  guests: Crowd,
  rounds: OneOrTwo,
  seed: Int,
) {
  set_time_limit(120s)
  var rng = random.new(seed), chances = List<Chance>.filled(max(possible + at_zero, 24), 0)
  for gift in 0..possible { chances[gift] = rng.between(1, max(most_chance, 1)) }
  rng.shuffle(edit chances)
  party = List.filled_by(chances.size, gift => Gift(gift)).filter(gift => chances[gift] > 0)
  chosen = improve(dealt(chances.size, guests), chances, seed, Effort { rounds, games: 1 })
  expect chosen.cards.all(card => plain.play([card], party).win is not none)
}

test "uneven cards are better than ones that hardly ever win" {
  uneven = Tally { ..Tally.new(2), endings: [0, 100, 0, 0], prizes: [90.0, 10.0] }
  weak = Tally { ..Tally.new(2), endings: [0, 2, 0, 98], prizes: [1.0, 1.0] }
  expect best_total([uneven, weak]) == 0 and best_total([weak, uneven]) == 1
}

// A tally of 10,000 games, which are all won early or all won late, by cards with these shares.
fn shared_out(shares: [Int], won: Int, is_early: Bool, ties: Int = 0) -> Tally {
  Tally {
    ..Tally.new(shares.size),
    endings: if is_early { [won, 0, 0, 10_000 - won] } else { [0, won, 0, 10_000 - won] },
    ties,
    prizes: shares.map(share => F64(won * share) / F64(shares.sum())),
  }
}

test "early wins are a price to pay for one guest's chance, but draws and lost games aren't" {
  even = List.filled(40, 1)
  one_left_out = shared_out([0] + even[1..], 10_000, false)
  expect fairest_total([one_left_out, shared_out(even, 10_000, true)]) == 1
  expect fairest_total([one_left_out, shared_out(even, 9600, true)]) == 1
  expect fairest_total([one_left_out, shared_out(even, 9599, false)]) == 0
  expect fairest_total([one_left_out, shared_out(even, 10_000, false, ties: 10_000)]) == 0
}

test "chances aren't called uneven when there were too few games to tell" {
  expect not is_uneven(Tally { ..Tally.new(3), prizes: [4.0, 0.0, 1.0] })
  expect is_uneven(Tally { ..Tally.new(3), prizes: [400.0, 0.0, 100.0] })
  expect not is_uneven(Tally { ..Tally.new(2), prizes: [20_000.0, 10_000.0] })
  expect is_uneven(Tally { ..Tally.new(2), prizes: [21_000.0, 10_000.0] })
}

test "strong cards have the likeliest gifts through the center, wherever the list has them" {
  var rng = random.new(1)
  chances = few_likely(40, 4, 9000, 0).reversed()
  for card in with_strong_cards(dealt(40, 30), chances, edit rng).cards {
    expect card.gifts[10..14].sorted() == [36, 37, 38, 39]
  }
}
