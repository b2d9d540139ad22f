// Picks among finished sets of cards, by playing the same whole games with each.
import ../cards { CardSet }
import ../gifts { Chance }
import ../odds { GameCount, Tally }
import ../parties { Source }
import ./costs { set_cost }

// Simple cards' even chances or later wins may cost a winner in this many games out of a hundred.
const most_wins_lost = 4

// Luck alone moves the square root of a card's prizes by about a half, whatever their number.
const luck_margin = 2.0

// A set that was picked, and how its final games went.
pub data Finalist { set: CardSet, tally: Tally }

pub type Preference =
  | lowest_cost
  | fairest  // for when the first set is the best so far, and the others could replace it

// A swap is judged by one card's chance, but it shifts the others' a little too. So the last
// round's set isn't always the best, and whole games decide.
pub fn pick(
  sets: [CardSet],
  preference: Preference,
  chances: [Chance],
  source: Source,
  games: GameCount,
) -> Finalist {
  claim sets.has(result.set)
  claim any odds.tallies(entered, _, _, _) returned played {
    entered == sets and any best_total(judged, judged_by) returned chosen {
      identical(judged, played)
        and judged_by == preference
        and chosen < sets.size
        and result.set == sets[chosen]
    }
  }

  totals = odds.tallies(sets, chances, source, games)
  best = best_total(totals, preference)
  Finalist { set: sets[best], tally: totals[best] }
}

fn best_total(totals: [Tally], preference: Preference) -> Size {
  require totals.all(total => total.won() >= 0 and total.games() >= 0)
  claim result < totals.size
  claim every total in totals { 3 * totals[result].won() >= 2 * total.won() }
  claim if preference is :fairest {
    100 * (totals[0].won() - totals[result].won()) <= 4 * totals[0].games()
  }

  best = match preference {
    :lowest_cost => often_won(totals).min_by(i => set_cost(totals[i]))
    :fairest => often_won(totals)
      .filter(i => loses_few_wins(totals[0], totals[i]))
      .min_by(i => (not is_fair(totals[i]), set_cost(totals[i])))
  }

  best else panic("some finalist won the most")
}

// Cards that never win have even chances, so they can cost less than uneven ones. They're no use to
// a host, so a set has to win two thirds as often as any other before its cost counts.
fn often_won(totals: [Tally]) -> List<Int> {
  most_won = totals.map(total => total.won()).max() else panic("there's a finalist")
  List.filled_by(totals.size, i => i).filter(i => 3 * totals[i].won() >= 2 * most_won)
}

fn loses_few_wins(earlier: Tally, total: Tally) -> Bool {
  100 * (earlier.won() - total.won()) <= most_wins_lost * earlier.games()
}

// A few cards with no chance can cost less than earlier wins do, so a fair set comes first whatever
// it costs. One that's mostly tied doesn't count, since a draw would be as good.
fn is_fair(total: Tally) -> Bool { not is_uneven(total) and 2 * total.ties <= total.games() }

// True if one card has over twice another's chance, by more than luck would explain. With sure
// gifts, a line that's made of them always wins in the end, and one with a long shot hardly ever
// does. Swaps can't even that out.
pub fn is_uneven(total: Tally) -> Bool {
  most = total.prizes.max() else panic("there's a card")
  least = total.prizes.min() else panic("there's a card")
  most.sqrt() > (2.0 * least).sqrt() + luck_margin
}
