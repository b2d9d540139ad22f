// Picks among finished sets of cards, by playing the same whole games with each.
import ../cards { CardSet }
import ../gifts { Chance }
import ../odds { GameCount, Tally }
import ../parties { Source }
import ./costs { set_cost }

// Simple cards' even chances or later wins may cost a winner in this many games out of a hundred.
const most_wins_lost = 4

// Luck alone moves the square root of a card's prizes by about a half, whatever their number.
const luck_margin = 2.0

// A swap is judged by one card's chance, but it shifts the others' a little too. So the last
// round's set isn't always the best, and whole games decide.
pub fn best_finalist(
  finalists: [CardSet],
  chances: [Chance],
  source: Source,
  games: GameCount,
) -> (CardSet, Tally) {
  claim finalists.has(result.0)
  claim any odds.tallies(sets, _, _, _) returned played {
    sets == finalists and any best_total(judged) returned chosen {
      identical(judged, played) and chosen < finalists.size and result.0 == finalists[chosen]
    }
  }

  totals = odds.tallies(finalists, chances, source, games)
  best = best_total(totals)
  (finalists[best], totals[best])
}

// Cards that never win have even chances, so they can cost less than uneven ones. They're no use to
// a host, so a set has to win two thirds as often as any other before its cost counts.
fn best_total(totals: [Tally]) -> Size {
  require totals.all(total => total.won() >= 0)
  claim result < totals.size
  claim every total in totals { 3 * totals[result].won() >= 2 * total.won() }

  often_won(totals).min_by(i => set_cost(totals[i])) else panic("some finalist won the most")
}

fn often_won(totals: [Tally]) -> List<Int> {
  most_won = totals.map(total => total.won()).max() else panic("there's a finalist")
  List.filled_by(totals.size, i => i).filter(i => 3 * totals[i].won() >= 2 * most_won)
}

// Picks between the first finalist, from the earlier searches, and those that could replace it.
pub fn fairest_finalist(
  finalists: [CardSet],
  chances: [Chance],
  source: Source,
  games: GameCount,
) -> (CardSet, Tally) {
  claim finalists.has(result.0)
  claim any odds.tallies(sets, _, _, _) returned played {
    sets == finalists and any fairest_total(judged) returned chosen {
      identical(judged, played) and chosen < finalists.size and result.0 == finalists[chosen]
    }
  }

  totals = odds.tallies(finalists, chances, source, games)
  fairest = fairest_total(totals)
  (finalists[fairest], totals[fairest])
}

// A few cards with no chance can cost less than earlier wins do, so a fair set comes first whatever
// it costs. One that's mostly tied doesn't count, since a draw would be as good.
fn fairest_total(totals: [Tally]) -> Size {
  require totals.all(total => total.won() >= 0 and total.games() >= 0)
  claim result < totals.size
  claim every total in totals { 3 * totals[result].won() >= 2 * total.won() }
  claim 100 * (totals[0].won() - totals[result].won()) <= 4 * totals[0].games()

  often_won(totals)
      .filter(i => 100 * (totals[0].won() - totals[i].won()) <= most_wins_lost * totals[0].games())
      .min_by(i => (is_uneven(totals[i]) or is_mostly_tied(totals[i]), set_cost(totals[i])))
    else panic("some finalist won the most")
}

fn is_mostly_tied(total: Tally) -> Bool { 2 * total.ties > total.games() }

// True if one card has over twice another's chance, by more than luck would explain. With sure
// gifts, a line that's made of them always wins in the end, and one with a long shot hardly ever
// does. Swaps can't even that out.
pub fn is_uneven(total: Tally) -> Bool {
  most = total.prizes.max() else panic("there's a card")
  least = total.prizes.min() else panic("there's a card")
  most.sqrt() > (2.0 * least).sqrt() + luck_margin
}
