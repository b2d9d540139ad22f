import random

fn falling_chances() -> List<Chance> { List.filled_by(40, gift => 9800 - 240 * gift) }

fn dealt(gift_count: cards.GiftCount, guests: cards.GuestCount) -> CardSet {
  var rng = random.new(1)
  CardSet.random(gift_count, guests, edit rng)
}

fn spread(total: Tally) -> F64 {
  (total.prizes.max() else 0.0) - (total.prizes.min() else 0.0)
}

fn spoiled(total: Tally) -> Int {
  3 * total.count(:no_winner) + total.count(:early) + total.ties
}

test "even a short search gives fairer cards and better endings, on fresh games" {
  set_time_limit(120s)
  chances = falling_chances()
  start = dealt(chances.size, 4)
  chosen = improve(start, chances, 1, Effort { rounds: 4, games: 2048 })
  before = odds.tally(start.cards, chances, parties.fresh(1), 4000)
  after = odds.tally(chosen.cards, chances, parties.fresh(1), 4000)
  expect spread(after) < spread(before) / 2.0
  expect spoiled(after) < spoiled(before)
}

test "the cards keep to the list, even if every gift is certain or none can come" {
  gift_count = each(24, 25)
  chances = List<Chance>.filled(gift_count, each(0, 1, 10_000))
  chosen = improve(dealt(gift_count, each(1, 3)), chances, 1, Effort { rounds: 2, games: 1 })
  expect chosen.cards.all(card => card.gifts.all(gift => gift < gift_count))
}

test "the cost rises with each kind of bad ending, and with a chance that's too high or too low" {
  judge = Judge { games: 100, guests: 4, uneven_cost: 1.0 }
  fair = Score { prize: 25 * 840 }
  expect judge.cost(fair) == 0.0
  expect judge.cost(Score { ..fair, early: 10 }) == 0.1
  expect judge.cost(Score { ..fair, ties: 10 }) == 0.1
  expect judge.cost(Score { no_winner: 20, prize: 20 * 840 }) == 0.6
  expect judge.cost(Score { prize: 30 * 840 }).to_fixed(6) == "0.010000"
  expect judge.cost(Score { prize: 20 * 840 }).to_fixed(6) == "0.010000"
  expect judge.cost(Score { prize: 50 * 840 }).to_fixed(6) == "0.127500"
  expect judge.cost(Score { prize: 0 }).to_fixed(6) == "0.127500"
}

test "rounds grow to the games that were asked for, unless those wouldn't fit in memory" {
  expect batch_count(8192, 0.0, Batch.bytes(48, 20)) == 32
  expect batch_count(8192, 1.0, Batch.bytes(48, 20)) == 256
  expect batch_count(1, 0.0, Batch.bytes(48, 20)) == 1
  expect batch_count(8192, 1.0, Batch.bytes(65_534, 65_535)) == 42
}

test "the best finalist is kept, wherever it comes" {
  // Only the top row's gifts come, so the card that has one of them elsewhere can't win.
  chances = List<Chance>.filled_by(24, gift => if gift < 5 { 10_000 } else { 0 })
  var good = dealt(24, 1), bad = dealt(24, 1), spoiled_card = Card.in_order()
  spoiled_card.place(23, 0)
  expect good.replace(0, Card.in_order()) and bad.replace(0, spoiled_card)
  expect best_finalist(each([good, bad], [bad, good]), chances, parties.finals(1), 32) == good
}

test "with no rounds, the cards stay as they were dealt" {
  start = dealt(40, 3)
  expect improve(start, falling_chances(), 1, Effort { rounds: 0, games: 1 }) == start
}

test "every card gets a chance, even if only five gifts can come" {
  chances = List<Chance>.filled_by(29, gift => if gift < 5 { 10_000 } else { 0 })
  chosen = improve(dealt(29, 3), chances, 1, Effort { rounds: 10, games: 256 })
  total = odds.tally(chosen.cards, chances, parties.fresh(1), 100)
  expect total.count(:no_winner) == 0 and total.prizes.all(prizes => prizes > 0.0)
}
