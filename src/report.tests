test "the odds are shown as shares of all the games" {
  total = Tally {
    endings: [1000, 5000, 3800, 200],
    ties: 750,
    winning_turns: 171_500,
    presents: 245_000,
    prizes: [4851.0, 4949.0],
  }

  expect odds_text(total) == """
    Odds from 10,000 fresh games, give or take 1.00 percentage points

    Won early, in the first half        10.00%
    Won in the third quarter            50.00%
    Won in the last quarter             38.00%
    No winner                            2.00%
    A tie                                7.50%
    Winning present, on average   17.5 of 25.0
    Best card's chance                  49.49%
    Worst card's chance                 48.51%

    Each card's chance of the prize, if a tie is settled by a draw

    Card 1  48.51%
    Card 2  49.49%

    """
}

test "there's no average if no game was won" {
  expect average_win(Tally { ..Tally.new(1), endings: [0, 0, 0, 9] }) == "none"
}
