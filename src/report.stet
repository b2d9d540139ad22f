// Writes what the host sees: the cards, and then their odds.
import unicode
import ./cards { CardSet }
import ./drawing
import ./gifts { GiftList }
import ./odds { GameCount, Tally }
import ./parties

// It plays the games itself, so that the odds can only be those of the cards that it draws.
pub fn write(set: CardSet, list: GiftList, seed: Int, games: GameCount) -> Text {
  // The printed odds come from fresh games.
  claim before odds.tally(_, _, source, _) { source == parties.fresh(seed) }
  claim odds.tally(cards: set.cards, count: games) returned _

  var output = ""
  for guest, card in set.cards {
    output.add("Card {guest + 1}\n{drawing.draw(card, list.names)}\n")
  }

  output + odds_text(odds.tally(set.cards, list.chances, parties.fresh(seed), games))
}

fn odds_text(total: Tally) -> Text {
  games = total.games()

  // Two standard errors of a proportion are never more than this.
  margin = 100.0 / F64(games).sqrt()
  """
    Odds from {games.with_commas()} fresh {if games == 1 { "game" } else { "games" }}, give or take {margin.to_fixed(2)} percentage points

    {summary(total)}
    Each card's chance of the prize, if a tie is settled by a draw

    {card_chances(total)}
    """
}

fn summary(total: Tally) -> Text {
  var rows = List<List<Text>>()
  for (name, value) in figures(total) { rows.push([name, value]) }
  unicode.format_table(rows, [:left, :right])
}

fn figures(total: Tally) -> List<(Text, Text)> {
  [
    ("Won early, in the first half", percent(total, F64(total.count(:early)))),
    ("Won in the third quarter", percent(total, F64(total.count(:third_quarter)))),
    ("Won in the last quarter", percent(total, F64(total.count(:last_quarter)))),
    ("No winner", percent(total, F64(total.count(:no_winner)))),
    ("A tie", percent(total, F64(total.ties))),
    ("Winning present, on average", average_win(total)),
    ("Best card's chance", percent(total, total.prizes.max() else panic("there's a card"))),
    ("Worst card's chance", percent(total, total.prizes.min() else panic("there's a card"))),
  ]
}

fn average_win(total: Tally) -> Text {
  if total.won() == 0 { return "none" }
  won = F64(total.won())
  "{(F64(total.winning_turns) / won).to_fixed(1)} of {(F64(total.presents) / won).to_fixed(1)}"
}

fn card_chances(total: Tally) -> Text {
  var rows = List<List<Text>>()
  for guest, prizes in total.prizes { rows.push(["Card {guest + 1}", percent(total, prizes)]) }
  unicode.format_table(rows, [:left, :right])
}

fn percent(total: Tally, games: F64) -> Text {
  "{(100.0 * games / F64(total.games())).to_fixed(2)}%"
}
