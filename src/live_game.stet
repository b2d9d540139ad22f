// A real game, whose presents are opened one at a time and can be taken back.
import ./cards { Card, CardSet, Gift, Line }
import ./specs/rules

// A guest whose card has just got its first line, and all the lines that it now has.
pub data Bingo { guest: Int, lines: List<Line> }

pub type Verdict = won(turn: Int, winners: List<Int>) | unwon(to_go: Int, closest: List<Int>)

// No bingo is stored, so there's none to forget when a present is taken back.
pub type LiveGame {
  pub readonly set: CardSet,
  pub readonly party: List<Gift>,  // the presents so far, in order
  turns: List<Int>,                // by gift, the turn on which it was opened, or 0
  holders: List<List<Int>>,        // by gift, the guests who have it, in order
}
  claim @turns.size == @set.gift_count
  claim every at, gift in @party { gift < @turns.size and @turns[gift] == at + 1 }
  claim every gift, turn in @turns {
    turn == 0 or (0 < turn <= @party.size and @party[turn - 1] == gift)
  }

pub fn LiveGame.new(take set: CardSet) -> LiveGame {
  claim result.set == set, result.party.is_empty()

  var holders = List.filled(set.gift_count, List<Int>())
  for guest, card in set.cards {
    for gift in card.gifts { holders[gift].push(guest) }
  }

  LiveGame { party: [], turns: List.filled(set.gift_count, 0), holders, set }
}

// Returns the new bingos in card order, or none if the gift is already opened.
pub fn LiveGame.open(edit self, gift: Gift) -> List<Bingo>? {
  require gift < @set.gift_count
  claim (result is none) == (old @party).has(gift)
  claim @party == if result is none { old @party } else { old @party + [gift] }
  claim @set == old @set

  if @turns[gift] > 0 { return none }
  @party.push(gift)
  @turns[gift] = @party.size
  @holders[gift]
    .filter(guest => @gets_first_line(guest))
    .map(guest => Bingo { guest, lines: @lines_by(@party.size, @set.cards[guest]) })
}

// Takes back the last present, and returns it.
pub fn LiveGame.undo(edit self) -> Gift? {
  claim result == (old @party).last()
  claim old @party == if result is some(gift) { @party + [gift] } else { @party }
  claim @set == old @set

  gift = try @party.pop()
  @turns[gift] = 0
  gift
}

pub fn LiveGame.verdict(self) -> Verdict {
  // The winners and the winning present are those that the rules give, as a simulated game's are.
  claim match result {
    :won(turn, winners) => turn > 0
      and turn == rules.finishing_turn(@set.cards, @party)
      and winners == rules.winners(@set.cards, @party)
    :unwon(_, _) => rules.finishing_turn(@set.cards, @party) == 0
  }

  if not @anyone_has_line_by(@party.size) {
    proof rules.no_turn_means_no_winner(@set.cards, @party)
    to_go = @set.cards.map(card => @to_go(card)).min() else panic("there's a card")
    guests = List.filled_by(@set.cards.size, guest => guest)
    return :unwon(to_go, guests.filter(guest => @to_go(@set.cards[guest]) == to_go))
  }

  var before = 0, turn = @party.size
  while before + 1 < turn {
    invariant 0 <= before < turn <= @party.size
    invariant not rules.anyone_has_bingo(@set.cards, @party, before)
    invariant rules.anyone_has_bingo(@set.cards, @party, turn)

    middle = (before + turn) / 2
    if @anyone_has_line_by(middle) { turn = middle } else { before = middle }
  }

  proof rules.first_line_finishes(@set.cards, @party, turn)
  :won(turn, @guests_with_line_by(turn))
}

fn LiveGame.is_opened_by(self, turn: Int, gift: Gift) -> Bool {
  claim result == rules.is_opened(@party, turn, gift)

  0 < @turns[gift] <= turn
}

fn LiveGame.fills_by(self, turn: Int, card: Card, line: Line) -> Bool {
  line.slots.all(slot => @is_opened_by(turn, card.gifts[slot]))
}

fn LiveGame.lines_by(self, turn: Int, card: Card) -> List<Line> {
  Line.all.filter(line => @fills_by(turn, card, line))
}

fn LiveGame.has_line_by(self, turn: Int, card: Card) -> Bool {
  claim result == rules.has_bingo(card, @party, turn)

  proof rules.bingo_by_slots(card, @party, turn)
  Line.all.any(line => @fills_by(turn, card, line))
}

fn LiveGame.anyone_has_line_by(self, turn: Int) -> Bool {
  claim result == rules.anyone_has_bingo(@set.cards, @party, turn)

  @set.cards.any(card => @has_line_by(turn, card))
}

fn LiveGame.guests_with_line_by(self, turn: Int) -> List<Int> {
  claim result == range_list(0, @set.cards.size)
    .filter(guest => rules.has_bingo(@set.cards[guest], @party, turn))

  var guests = List<Int>()
  for guest, card in @set.cards {
    if @has_line_by(turn, card) { guests.push(guest) }
  }

  guests
}

fn LiveGame.gets_first_line(self, guest: Int) -> Bool {
  card = @set.cards[guest]
  @has_line_by(@party.size, card) and not @has_line_by(@party.size - 1, card)
}

// Returns how many more squares the card needs for a line.
fn LiveGame.to_go(self, card: Card) -> Int {
  Line.all.map(line => line.slots.count(slot => @turns[card.gifts[slot]] == 0)).min()
    else panic("there's a line")
}
