import random
import ./blocks { lane_of }
import ./games { Players }
import ./lanes
import ./specs/plain

// Returns the name of each line and how many of its squares are unmarked. It goes by rows and
// columns, so that it shares nothing with the table of lines that it checks.
fn lines_of(card: Card, party: [Gift]) -> List<(Text, Int)> {
  marks = List.filled_by(25, square => card.gift_at(square).map(gift => party.has(gift)) else true)
  five = [0, 1, 2, 3, 4]
  five.map(row => ("row {row + 1}", five.count(column => not marks[5 * row + column])))
    + five.map(column => ("column {column + 1}", five.count(row => not marks[5 * row + column])))
    + [
      ("diagonal from top left", five.count(i => not marks[5 * i + i])),
      ("diagonal from top right", five.count(i => not marks[5 * i + 4 - i])),
    ]
}

fn complete_lines(card: Card, party: [Gift]) -> List<Text> {
  lines_of(card, party).filter(line => line.1 == 0).map(line => line.0)
}

// The guests to whom the last present gave their first line, and their lines.
fn expected_bingos(cards: [Card], party: [Gift]) -> List<(Int, List<Text>)> {
  List
    .filled_by(cards.size, guest => (guest, complete_lines(cards[guest], party)))
    .filter(
      ((guest, lines)) => lines.size > 0
        and complete_lines(cards[guest], party[..party.size - 1]).is_empty()
    )
}

fn expected_verdict(cards: [Card], party: [Gift]) -> Verdict {
  if plain.play(cards, copy party).win is some(win) { return :won(win.turn, win.winners) }

  needs = cards.map(card => lines_of(card, party).map(line => line.1).min() else panic("no lines"))
  least = needs.min() else panic("no cards")
  :unwon(least, List.filled_by(cards.size, guest => guest).filter(guest => needs[guest] == least))
}

test "the bingos and the verdict are those of the presents that weren't taken back" (seed: Int) {
  var rng = random.new(seed), party = List<Gift>()
  set = CardSet.random(rng.between(24, 30), rng.between(1, 5), edit rng)
  var game = LiveGame.new(set)
  expect game.verdict() == expected_verdict(set.cards, party)
  for _ in 0..60 {
    gift = Gift(rng.below(set.gift_count))
    if rng.below(5) == 0 {
      expect game.undo() == party.pop()
    } else if party.has(gift) {
      expect game.open(gift) is none
    } else {
      party.push(gift)
      bingos = game.open(gift) else panic("it wasn't opened before")
      expect bingos.map(bingo => (bingo.guest, bingo.lines.map(line => "{line.label}")))
        == expected_bingos(set.cards, party)
    }

    expect game.party == party and game.verdict() == expected_verdict(set.cards, party)
  }
}

test "a called game ends as one that's simulated in a lane does" (seed: Int) {
  var rng = random.new(seed), party = List.filled_by(30, gift => Gift(gift))
  set = CardSet.random(30, rng.between(1, 12), edit rng)
  rng.shuffle(edit party)
  party.truncate(rng.between(0, 30))

  var game = LiveGame.new(set)
  for gift in party { _ = game.open(gift) }

  played = Players.new(set.cards, 30).play(plain.block_of([party], 30))
  winners = List
    .filled_by(set.cards.size, guest => guest)
    .filter(guest => lanes.has(played.wins[guest], lane_of(0)))
  match game.verdict() {
    :won(turn, called) => expect turn == played.turns[lane_of(0)] and called == winners
    :unwon(_, _) => expect winners.is_empty()
  }
}

test "one present can complete three lines, and a card is only announced once" {
  var game = LiveGame.new(CardSet.of([Card.in_order().gifts], 24) else panic("it's a card"))
  for gift in [1, 2, 3, 4, 5, 10, 14, 19, 6, 17, 23] { expect game.open(Gift(gift)) == some([]) }
  expect game.open(0) == some([Bingo { guest: 0, lines: [:row_1, :column_1, :from_top_left] }])
  for gift in [8, 15] { expect game.open(Gift(gift)) == some([]) }
  expect game.verdict() == :won(12, [0])
}
