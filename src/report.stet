// Writes what the host sees: the cards, and then their odds.
import unicode
import ./cards { CardSet }
import ./drawing
import ./gifts { GiftList }
import ./odds { GameCount, Tally }
import ./parties

// It plays the games itself, so that the odds can only be those of the cards that it draws. The
// random cards that the search began with play the same parties, to show what it gained.
pub fn write(chosen: CardSet, dealt: CardSet, list: GiftList, seed: Int, games: GameCount) -> Text {
  // Every gift on a printed card is on the host's list.
  proved require chosen.gift_count == list.names.size
  claim before drawing.draw(card, names) { names == list.names and card.is_from(names.size) }

  // The printed odds come from fresh games.
  claim before odds.tallies(_, _, source, _) { source == parties.fresh(seed) }
  claim odds.tallies(sets: [chosen, dealt], count: games) returned _

  var output = ""
  for guest, card in chosen.cards {
    output.add("Card {guest + 1}\n{drawing.draw(card, list.names)}\n")
  }

  totals = odds.tallies([chosen, dealt], list.chances, parties.fresh(seed), games)
  output + odds_text(totals[0], totals[1])
}

fn odds_text(total: Tally, baseline: Tally) -> Text {
  games = total.games().with_commas()
  noun = if total.games() == 1 { "game" } else { "games" }

  // Two standard errors of a proportion are never more than this.
  margin = 100.0 / F64(total.games()).sqrt()
  """
    Odds from {games} fresh {noun}, give or take {margin.to_fixed(2)} percentage points

    {summary(total, baseline)}
    Each card's chance of the prize, if a tie is settled by a draw

    {card_chances(total)}
    """
}

table Figure    | label: Str {
  early         | "Won early, in the first half"
  third_quarter | "Won in the third quarter"
  last_quarter  | "Won in the last quarter"
  no_winner     | "No winner"
  tie           | "A tie"
  average_win   | "Winning present, on average"
  best_card     | "Best card's chance"
  worst_card    | "Worst card's chance"
}

fn summary(total: Tally, baseline: Tally) -> Text {
  var rows: List<List<Text>> = [["", "These cards", "Random cards"]]
  for figure in Figure.all {
    rows.push([figure.label, figure.value(total), figure.value(baseline)])
  }

  unicode.format_table(rows, [:left, :right, :right])
}

fn Figure.value(self, total: Tally) -> Text {
  match self {
    :early => percent(total, F64(total.count(:early)))
    :third_quarter => percent(total, F64(total.count(:third_quarter)))
    :last_quarter => percent(total, F64(total.count(:last_quarter)))
    :no_winner => percent(total, F64(total.count(:no_winner)))
    :tie => percent(total, F64(total.ties))
    :average_win => average_win(total)
    :best_card => percent(total, total.prizes.max() else panic("there's a card"))
    :worst_card => percent(total, total.prizes.min() else panic("there's a card"))
  }
}

fn average_win(total: Tally) -> Text {
  if total.won() == 0 { return "none" }
  won = F64(total.won())
  "{(F64(total.winning_turns) / won).to_fixed(1)} of {(F64(total.presents) / won).to_fixed(1)}"
}

fn card_chances(total: Tally) -> Text {
  var rows = List<List<Text>>()
  for guest, prizes in total.prizes { rows.push(["Card {guest + 1}", percent(total, prizes)]) }
  unicode.format_table(rows, [:left, :right])
}

fn percent(total: Tally, games: F64) -> Text {
  "{(100.0 * games / F64(total.games())).to_fixed(2)}%"
}
