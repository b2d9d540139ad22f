// Simple cards, which have one row of likely gifts, and long shots everywhere else. With one line
// each, they win about equally often.
import random { Rng }
import ../cards { Card, CardSet, Gift, Line, Slot, slot_count }
import ../gifts { Chance }
import ../specs/rules

// Where the likely gifts go. The middle row needs just four, so it's completed more often, and the
// top row needs five, so it's completed later. The other slots are filled from the least likely
// gift up, and the first `shuffled` of those gifts vary from card to card.
//
// Beside the middle row, only the first five blockers matter, so all 20 other gifts can move. The
// top row counts on both of its sets of blockers. So just those 10 gifts move, each within its set,
// and no likelier gift can take a blocker's place.
pub table LikelyRow | size: Size | slots: [Slot; slot_count] | shuffled: Size {
  middle            | 4          | middle_row_first          | slot_count - 4
  top               | 5          | top_row_first             | 2 * blocker_count
}

// Every other row, column and diagonal has one of this many slots.
const blocker_count = 5

// The slots of the middle row, then those that block the other lines, and then the rest.
const middle_row_first: [Slot; slot_count] = [
  10, 11, 12, 13, 0, 8, 16, 18, 20, 1, 2, 3, 4, 5, 6, 7, 9, 14, 15, 17, 19, 21, 22, 23,
]

// The same for the top row. A long shot does come now and then, so the next five slots give each
// line a second one.
const top_row_first: [Slot; slot_count] = [
  0, 1, 2, 3, 4, 6, 12, 16, 19, 23, 7, 10, 13, 15, 17, 11, 21, 8, 5, 9, 14, 18, 20, 22,
]

// A guest's line is the best of this many, by how little it shares with those of the last guests.
const lines_tried = 32
const guests_compared = 64

// Gives every guest a simple card.
pub fn for_everyone(
  take set: CardSet,
  row: LikelyRow,
  chances: [Chance],
  edit rng: Rng,
) -> CardSet {
  proved require set.gift_count == chances.size
  claim result.cards.size == (old set).cards.size, result.gift_count == chances.size
  claim rules.leaves_nobody_out(result.cards, chances)

  pool = Pool.of(row, chances)
  var lines = List<List<Gift>>()
  for guest in 0..set.cards.size {
    line = pool.spare_line(lines.last_items(guests_compared), edit rng)
    _ = set.replace(guest, pool.card(line, edit rng))
    lines.push(line)
  }

  // A guest keeps their old card if the new one was taken.
  for_those_left_out(set, chances, edit rng)
}

// Gives a simple card to each guest whose own has a gift at 0% on every line.
pub fn for_those_left_out(take set: CardSet, chances: [Chance], edit rng: Rng) -> CardSet {
  proved require set.gift_count == chances.size
  claim result.cards.size == (old set).cards.size, result.gift_count == chances.size
  claim rules.leaves_nobody_out(result.cards, chances)

  if not leaves_someone_out(set, chances) { return set }
  pool = Pool.of(:middle, chances)
  for guest in 0..set.cards.size {
    // The new card always has a line, so this only repeats if another guest has that very card.
    while not has_possible_line(set.cards[guest], chances) {
      _ = set.replace(guest, pool.card(rng.sample(pool.likely, pool.row.size), edit rng))
    }
  }

  set
}

// True if some card can't win, though enough gifts can come to fill a line.
pub fn leaves_someone_out(set: CardSet, chances: [Chance]) -> Bool {
  proved require set.gift_count == chances.size
  claim result == not rules.leaves_nobody_out(set.cards, chances)

  chances.count(chance => chance > 0) >= LikelyRow.middle.size
    and set.cards.any(card => not has_possible_line(card, chances))
}

fn has_possible_line(card: Card, chances: [Chance]) -> Bool {
  proved require card.is_from(chances.size)
  claim result == rules.can_win(card, chances)

  Line.all.any(line => line.slots.all(slot => chances[card.gifts[slot]] > 0))
}

// The gifts that lines are made of, and a card's worth of the least likely, from the least up.
data Pool { row: LikelyRow, likely: List<Gift>, unlikely: List<Gift> }

spec fn are_from(gifts: [Gift], gift_count: Int) -> Bool {
  every gift in gifts { gift < gift_count }
}

// A gift is likely if its chance is at least three quarters of the lowest in the likeliest row.
fn Pool.of(row: LikelyRow, chances: [Chance]) -> Pool {
  claim are_from(result.likely, chances.size), are_from(result.unlikely, chances.size)

  ranked = gifts.likeliest_first(chances)
  Pool {
    row,
    likely: ranked.filter(gift => 4 * chances[gift] >= 3 * chances[ranked[row.size - 1]]),
    unlikely: ranked.last_items(slot_count).reversed(),
  }
}

// Lines that have gifts in common take wins from each other, and far more so with each one.
fn Pool.spare_line(self, taken: [List<Gift>], edit rng: Rng) -> List<Gift> {
  claim every gift in result { @likely.has(gift) }

  var tried = List<List<Gift>>()
  for _ in 0..lines_tried { tried.push(rng.sample(@likely, @row.size)) }
  tried.min_by(line => taken.sum(other => 3.pow(line.count(gift => other.has(gift)))))
    else panic("lines were tried")
}

fn Pool.card(self, line: [Gift], edit rng: Rng) -> Card {
  claim every slot in 0..slot_count {
    result.gifts[slot] < slot_count
      or line.has(result.gifts[slot])
      or @unlikely.has(result.gifts[slot])
  }

  var others = @unlikely.filter(gift => not line.has(gift)), card = Card.in_order()
  rng.shuffle(edit others[..blocker_count])
  rng.shuffle(edit others[blocker_count..@row.shuffled])
  picks = line + others
  for rank, slot in @row.slots { card.place(slot, picks[rank]) }
  card
}
