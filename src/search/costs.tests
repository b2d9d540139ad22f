test "the cost rises with each kind of bad ending, and with a chance that's too high or too low" {
  judge = Judge { games: 100, guests: 4, uneven_cost: 1.0 }
  fair = Score { prize: 25 * 840 }
  expect judge.cost(fair) == 0.0
  expect judge.cost(Score { ..fair, spoiled: 10 }) == 0.1
  expect judge.cost(Score { no_winner: 20, prize: 20 * 840 }) == 0.6
  expect judge.cost(Score { prize: 30 * 840 }).to_fixed(6) == "0.010000"
  expect judge.cost(Score { prize: 20 * 840 }).to_fixed(6) == "0.010000"
  expect judge.cost(Score { prize: 50 * 840 }).to_fixed(6) == "0.127500"
  expect judge.cost(Score { prize: 0 }).to_fixed(6) == "0.127500"
}
