// Writes what the host sees: the cards, their odds, and any warnings about those.
import unicode
import ./cards { Card, CardSet }
import ./printed_card
import ./gifts { Chance, GiftList }
import ./guests { Guests }
import ./odds { GameCount, Tally }
import ./parties
import ./specs/totals { Series }

pub data Report { set: CardSet, text: Text, warnings: List<Warning> }

// The ways in which a game can be a poor one, in the order that the host is told.
pub table Warning | message: Str {
  no_winner       | "over 20% of games have no winner, so try adding likely gifts"
  tied            | "over 50% of games are tied, so try adding likely gifts"
  uneven          | "the chances are uneven, since the best card's is over twice the worst's"
}

// It plays the games itself, so that the odds can only be those of the cards that it draws. The
// random cards that the search began with play the same parties, to show what it gained.
pub fn write(
  chosen: CardSet,
  dealt: CardSet,
  list: GiftList,
  guests: Guests,
  seed: Int,
  games: GameCount,
) -> Report {
  // Every gift on a printed card is on the host's list.
  proved require chosen.gift_count == list.names.size
  claim before printed_card.draw(card, names) { names == list.names and card.is_from(names.size) }

  // The printed odds come from fresh games.
  claim before odds.tallies(_, _, source, _) { source == parties.fresh(seed) }
  claim odds.tallies(sets: [chosen, dealt], count: games) returned _

  // The chosen cards are printed. The first tally is theirs, and the second is the random cards'.
  claim any cards_text(set, names, owners) returned drawn {
    set == chosen and names == list.names and any odds_text(total, baseline, listed) returned text {
      result.text == drawn + text
        and result.set == chosen
        and owners == guests
        and listed == guests
        and result.warnings == warnings(total)
        and is_fresh_tally(total, chosen, list, seed, games)
        and is_fresh_tally(baseline, dealt, list, seed, games)
    }
  }

  drawn = cards_text(chosen, list.names, guests)
  tallies = odds.tallies([chosen, dealt], list.chances, parties.fresh(seed), games)
  Report {
    set: chosen,
    text: drawn + odds_text(tallies[0], tallies[1], guests),
    warnings: warnings(tallies[0]),
  }
}

spec fn is_fresh_tally(
  tally: Tally,
  set: CardSet,
  list: GiftList,
  seed: Int,
  games: GameCount,
) -> Bool {
  series = Series { cards: set.cards, chances: list.chances, source: parties.fresh(seed) }
  series.is_tally(tally, games)
}

fn cards_text(set: CardSet, names: [Text], guests: Guests) -> Text {
  claim result == range_list(0, set.cards.size)
    .flat_map(guest => card_text(guests, guest, set.cards[guest], names).bytes)

  var output = ""
  for guest, card in set.cards { output.add(card_text(guests, guest, card, names)) }
  output
}

fn card_text(guests: Guests, guest: Size, card: Card, names: [Text]) -> Text {
  "{guests.title(guest)}\n{printed_card.draw(card, names)}\n"
}

fn odds_text(total: Tally, baseline: Tally, guests: Guests) -> Text {
  claim before summary(these, random) { identical(these, total) and identical(random, baseline) }
  claim before card_chances(these, listed) { identical(these, total) and listed == guests }

  games = total.games().with_commas()
  noun = if total.games() == 1 { "game" } else { "games" }

  // Two standard errors of a proportion are never more than the first of these. However many games
  // there are, the figures are still rounded to the second.
  margin = max(100.0 / F64(total.games()).sqrt(), 0.01)
  """
    Odds from {games} fresh {noun}, give or take {margin.to_fixed(2)} percentage points

    {summary(total, baseline)}
    Each card's chance of the prize, if a tie is settled by a draw

    {card_chances(total, guests)}
    """
}

table Figure    | label: Str {
  early         | "Won early, in the first half"
  third_quarter | "Won in the third quarter"
  last_quarter  | "Won in the last quarter"
  no_winner     | "No winner"
  tie           | "A tie"
  average_win   | "Winning present, on average"
  best_card     | "Best card's chance"
  worst_card    | "Worst card's chance"
}

fn summary(total: Tally, baseline: Tally) -> Text {
  // The first tally's figures go under "These cards", and the second's under "Random cards".
  claim before unicode.format_table(rows, _) {
    rows.size == 1 + Figure.all.size
      and rows[0] == ["", "These cards", "Random cards"]
      and every i, figure in Figure.all {
        rows[i + 1] == [figure.label, figure.value(total), figure.value(baseline)]
      }
  }

  var rows: List<List<Text>> = [["", "These cards", "Random cards"]]
  for figure in Figure.all {
    rows.push([figure.label, figure.value(total), figure.value(baseline)])
  }

  unicode.format_table(rows, [:left, :right, :right])
}

fn Figure.value(self, total: Tally) -> Text {
  match self {
    :early => percent(total, F64(total.count(:early)))
    :third_quarter => percent(total, F64(total.count(:third_quarter)))
    :last_quarter => percent(total, F64(total.count(:last_quarter)))
    :no_winner => percent(total, F64(total.count(:no_winner)))
    :tie => percent(total, F64(total.ties))
    :average_win => average_win(total)
    :best_card => percent(total, total.prizes.max() else panic("there's a card"))
    :worst_card => percent(total, total.prizes.min() else panic("there's a card"))
  }
}

fn warnings(total: Tally) -> List<Warning> {
  // A warning is given exactly when the printed odds call for it.
  claim result.has(:no_winner) == (Figure.no_winner.as_printed(total) > 20_00)
  claim result.has(:tied) == (Figure.tie.as_printed(total) > 50_00)
  claim result.has(:uneven)
    == (Figure.best_card.as_printed(total) > 2 * Figure.worst_card.as_printed(total))
  claim every i in 1..result.size { Int(result[i - 1]) < Int(result[i]) }

  var due = List<Warning>()
  if Figure.no_winner.as_printed(total) > 20_00 { due.push(:no_winner) }
  if Figure.tie.as_printed(total) > 50_00 { due.push(:tied) }
  if Figure.best_card.as_printed(total) > 2 * Figure.worst_card.as_printed(total) {
    due.push(:uneven)
  }

  due
}

// Reads a percentage back from its text, so that no rounding can set a warning against the table.
fn Figure.as_printed(self, total: Tally) -> Chance {
  gifts.parse_chance(@value(total)) else panic("the figure is a share of the games")
}

fn average_win(total: Tally) -> Text {
  if total.won() == 0 { return "none" }
  won = F64(total.won())
  "{(F64(total.winning_turns) / won).to_fixed(1)} of {(F64(total.presents) / won).to_fixed(1)}"
}

fn card_chances(total: Tally, guests: Guests) -> Text {
  // Each guest's chance goes beside the title of their card.
  claim before unicode.format_table(rows, _) {
    rows.size == total.prizes.size and every guest, prizes in total.prizes {
      rows[guest] == [guests.title(guest), percent(total, prizes)]
    }
  }

  var rows = List<List<Text>>()
  for guest, prizes in total.prizes { rows.push([guests.title(guest), percent(total, prizes)]) }
  unicode.format_table(rows, [:left, :right])
}

fn percent(total: Tally, games: F64) -> Text {
  "{(100.0 * games / F64(total.games())).to_fixed(2)}%"
}
