// What the search tries to lower: games that end badly, and uneven chances.
import ../odds { Tally }
import ../trials { Score }

// A game that nobody wins is as bad as this many ties or early wins.
const no_winner_cost = 3.0

// Uneven chances cost little at first, so that cards are free to change, and a lot by the end. If
// they start much cheaper, a few cards take over, and the others never catch up.
pub const first_uneven_cost = 0.3
pub const last_uneven_cost = 20.0

// A rescue's search starts with a higher cost, which keeps all its new cards in the game.
pub const rescue_uneven_cost = 2.0

// The cost of a card's uneven chance grows as a square up to this error, and then in a straight
// line. Otherwise, when all the cards are weak, none could afford to be the first to get stronger.
const large_error = 0.3

pub data Judge { games: Int, guests: Int, uneven_cost: F64 }

// The set's cost, apart from how uneven the other guests' chances are. Those are evened out in
// their own turns.
pub fn Judge.cost(self, score: Score) -> F64 {
  prizes = F64(score.prize) / F64(trials.whole_prize)
  @endings_cost(score.no_winner, score.spoiled) + @chance_cost(prizes, @games - score.no_winner)
}

pub fn set_cost(total: Tally) -> F64 {
  judge = Judge { games: total.games(), guests: total.prizes.size, uneven_cost: last_uneven_cost }
  judge.endings_cost(total.count(:no_winner), total.count(:early) + total.ties)
    + total.prizes.sum(prizes => judge.chance_cost(prizes, total.won()))
}

fn Judge.endings_cost(self, no_winner: Int, spoiled: Int) -> F64 {
  (no_winner_cost * F64(no_winner) + F64(spoiled)) / F64(@games)
}

// The cost of one card's getting this many of the prizes that were won.
fn Judge.chance_cost(self, prizes: F64, won: Int) -> F64 {
  // The error is 1 for a card whose chance is off by one guest's share of all the games.
  error = (prizes * F64(@guests) - F64(won)).abs() / F64(@games)
  near = min(error, large_error)
  @uneven_cost * near * (2.0 * error - near) / F64(@guests)
}
