import random
import ./specs/plain

test "the odds are shown as shares of all the games" {
  total = Tally {
    endings: [1000, 5000, 3800, 200],
    ties: 750,
    winning_turns: 171_500,
    presents: 245_000,
    prizes: [4851.0, 4949.0],
  }

  baseline = Tally {
    endings: [3000, 6000, 1000, 0],
    ties: 1234,
    winning_turns: 140_000,
    presents: 249_000,
    prizes: [8000.0, 2000.0],
  }

  expect odds_text(total, baseline, Guests { count: 2 }) == """
    Odds from 10,000 fresh games, give or take 1.00 percentage points

                                   These cards  Random cards
    Won early, in the first half        10.00%        30.00%
    Won in the third quarter            50.00%        60.00%
    Won in the last quarter             38.00%        10.00%
    No winner                            2.00%         0.00%
    A tie                                7.50%        12.34%
    Winning present, on average   17.5 of 25.0  14.0 of 24.9
    Best card's chance                  49.49%        80.00%
    Worst card's chance                 48.51%        20.00%

    Each card's chance of the prize, if a tie is settled by a draw

    Card 1  48.51%
    Card 2  49.49%

    """
}

// Returns the margin that's printed for this many games, in percentage points.
fn printed_margin(games: GameCount) -> F64? {
  total = Tally { ..Tally.new(1), endings: [0, 0, 0, games] }
  rest = try odds_text(total, total, Guests { count: 1 }).cut_text("give or take ").1
  rest.cut(' ').0.to_float()
}

test "a billion games don't make the odds exact" { expect printed_margin(1_000_000_000) == 0.01 }

test "the margin is two standard errors, to its last digit, and never nothing" (games: GameCount) {
  margin = printed_margin(games) else panic("the margin is printed")
  two_errors = 2.0 * (50.0 * 50.0 / F64(games)).sqrt()
  expect margin > 0.0 and (margin - two_errors).abs() < 0.01
}

test "there's no average if no game was won" {
  expect average_win(Tally { ..Tally.new(1), endings: [0, 0, 0, 9] }) == "none"
}

test "the odds that are printed are those of the printed cards, on fresh parties" {
  list = GiftList {
    names: List.filled_by(30, gift => "Gift {gift}"),
    chances: List.filled(30, 6000),
  }

  var rng = random.new(1)
  chosen = CardSet.random(30, 2, edit rng)
  dealt = CardSet.random(30, 2, edit rng)
  drawn = chosen.cards.map(card => printed_card.draw(card, list.names))
  tallies = [chosen, dealt].map(set => plain.tally(set.cards, list.chances, parties.fresh(5), 100))
  guests = Guests { count: 2 }
  expect write(chosen, dealt, list, guests, 5, 100).text
    == "Card 1\n{drawn[0]}\nCard 2\n{drawn[1]}\n{odds_text(tallies[0], tallies[1], guests)}"
}

// The warnings for a million games, in which two cards won this many prizes each.
fn warnings_for(no_winner: Int, ties: Int, best: F64, worst: F64) -> List<Warning> {
  endings = [0, 1_000_000 - no_winner, 0, no_winner]
  warnings(Tally { ..Tally.new(2), endings, ties, prizes: [worst, best] })
}

// Each limit is tried at the last count that's printed as the limit, and at one that's printed
// over.
test warnings_for {
  200_049, 0, 1.0, 1.0                   => []
  200_051, 0, 1.0, 1.0                   => [:no_winner]
  0, 500_049, 1.0, 1.0                   => []
  0, 500_051, 1.0, 1.0                   => [:tied]
  0, 0, 200_049.0, 99_951.0              => []
  0, 0, 200_051.0, 100_049.0             => [:uneven]
  0, 0, 49.0, 0.0                        => []
  0, 0, 51.0, 49.0                       => [:uneven]
  1_000_000, 0, 0.0, 0.0                 => [:no_winner]
  300_000, 600_000, 500_000.0, 200_000.0 => [:no_winner, :tied, :uneven]
}
