import random
import ./cards { CardSet }
import ./games { Win }
import ./plain

fn won(turn: Int, presents: Size, winners: List<Int>) -> Game {
  Game { presents, win: Win { turn, winners } }
}

test "a game's ending goes by the share of its own party's presents" {
  expect [10, 11, 15, 16, 20].map(turn => ending(won(turn, 20, [0])))
    == [:early, :third_quarter, :third_quarter, :last_quarter, :last_quarter]
  expect ending(won(5, 9, [0])) == :third_quarter
}

test "a tie splits the prize, and a game with no winner gives none" {
  var total = Tally.new(3)
  total.add(won(5, 20, [0]))
  total.add(won(30, 30, [0, 2]))
  total.add(Game { presents: 7, win: none })
  expect total == Tally {
    endings: [1, 0, 1, 1],
    ties: 1,
    winning_turns: 35,
    presents: 50,
    prizes: [1.5, 0.0, 0.5],
  }
}

test "a tally counts just the games that were asked for, as the plain version plays them" {
  count = each(1, 32, 33, 2100)
  chances = List<Chance>.filled(30, 6000)
  var rng = random.new(1), expected = Tally.new(2)
  set = CardSet.random(30, 2, edit rng)
  for number in 0..count.ceil_div(batch_size) {
    for party in parties.fresh(7).batch(chances, number) {
      if expected.games() < count { expected.add(plain.play(set.cards, party)) }
    }
  }

  expect tally(set.cards, chances, parties.fresh(7), count) == expected
}

// Only the top row's gifts ever come. The margin is four standard deviations.
test "the odds agree with ones worked out by hand" {
  chances = List<Chance>.filled_by(24, gift => if gift < 5 { 9000 } else { 0 })
  total = tally([Card.in_order()], chances, parties.fresh(1), 4000)
  expect (F64(total.won()) - 4000.0 * 0.9.powi(5)).abs() < 125.0
  expect total.count(:last_quarter) == total.won() and total.winning_turns == 5 * total.won()
}
