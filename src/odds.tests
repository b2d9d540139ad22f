import random
import ./cards { Card }
import ./specs/plain

test "a game's ending goes by the share of its own party's presents" {
  expect [10, 11, 15, 16, 20].map(turn => ending(u16(turn), 20))
    == [:early, :third_quarter, :third_quarter, :last_quarter, :last_quarter]
  expect ending(5, 9) == :third_quarter
}

test "a tie splits the prize, and a game with no winner gives none" {
  var total = Tally.new(3), wins = [no_lanes; 3]
  var turns = [u16(0); lane_count], presents = [u16(0); lane_count]
  for party, game in [(5, 20), (30, 30), (0, 7)] {
    (turns[lane_of(party)], presents[lane_of(party)]) = (u16(game.0), u16(game.1))
  }

  wins[0][0] = (1 << lane_of(0)) | (1 << lane_of(1))
  wins[2][0] = 1 << lane_of(1)
  total.add_endings(turns, presents, 3)
  total.add_prizes(wins, Winners.of(wins), 0)
  expect total == Tally {
    endings: [1, 0, 1, 1],
    ties: 1,
    winning_turns: 35,
    presents: 50,
    prizes: [1.5, 0.0, 0.5],
  }
}

// Twelve cards of so few gifts often tie three or more at a time, so the prizes only match if
// they're added up in the same order.
test "a tally counts just the games that were asked for, as the plain version plays them" {
  set_time_limit(120s)
  count = each(1, 32, 33, 513, 2100, 4200)
  chances = List<Chance>.filled(30, 6000)
  var rng = random.new(1)
  sets = [CardSet.random(30, 2, edit rng), CardSet.random(30, 12, edit rng)]
  expect tallies(sets, chances, parties.fresh(7), count)
    == sets.map(set => plain.tally(set.cards, chances, parties.fresh(7), count))
}

// Only the top row's gifts ever come. The margin is four standard deviations.
test "the odds agree with ones worked out by hand" {
  chances = List<Chance>.filled_by(24, gift => if gift < 5 { 9000 } else { 0 })
  var rng = random.new(1)
  var set = CardSet.random(24, 1, edit rng)
  expect set.replace(0, Card.in_order())
  total = tallies([set], chances, parties.fresh(1), 4000)[0]
  expect (F64(total.won()) - 4000.0 * 0.9.powi(5)).abs() < 125.0
  expect total.count(:last_quarter) == total.won() and total.winning_turns == 5 * total.won()
}

// Some of the guests' numbers have each of the 16 bits, and the last guest's has all but one.
test "prizes go to the right guests, up to the most that there can be" {
  set_time_limit(120s)
  guests = each(17, 256, 257, 4097, 65_535)
  var rng = random.new(1), wins = List.filled(guests, no_lanes)
  var total = Tally.new(guests), expected = Tally.new(guests)
  for party in 0..batch_size {
    var winners = List.filled_by(party % 5, _ => rng.below(guests))
    if party % 3 == 0 { winners.push(guests - 1) }
    winners = Set.of(winners).keys().sorted()
    lane = lane_of(party)
    for guest in winners { wins[guest][lane / 64] |= u64(1) << (lane % 64) }
    if not winners.is_empty() {
      plain.count_game(edit expected, plain.Game {
        presents: 9,
        win: plain.Win { turn: 9, winners },
      })
    }
  }

  total.add_prizes(wins, Winners.of(wins), 0)
  expect total.ties == expected.ties and total.prizes == expected.prizes
}

test "a tally for hundreds of guests matches the plain version" {
  set_time_limit(120s)
  chances = List<Chance>.filled(60, 5000)
  var rng = random.new(1)
  set = CardSet.random(60, 300, edit rng)
  expect tallies([set], chances, parties.fresh(7), 70)
    == [plain.tally(set.cards, chances, parties.fresh(7), 70)]
}
