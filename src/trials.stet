// Finds out how practice games would end if one guest had a different card.
//
// The search tries many cards on the same parties, so it doesn't mark them turn by turn, as
// games.stet does. A line is complete when the last of its gifts is opened, and a card wins with
// the first of its lines, so its finishing turn is a minimum of maximums. That's still one party in
// each SIMD lane, and the same answers as the plain version's.
import parallel
import ./cards { Card, GiftCount, side, slot_count, square_count, square_of }
import ./blocks { Party, batch_size }

// One number for each party of a batch.
type Row = [u16; batch_size]

// The turn of something that doesn't happen. It's later than any real turn.
const no_turn: u16 = 65_535

// A game's prize, in units that up to eight tied guests can split exactly.
pub const whole_prize: u16 = 840

// This many batches' prizes can be added up in a Row.
const batches_per_sum = 64

// How the games went with one of the cards that was tried. The prize is that card's own.
pub data Score { no_winner: Int = 0, early: Int = 0, ties: Int = 0, prize: Int = 0 }

// The first turn on which any of some cards has a line, and how many of them do then.
data Lead { turn: Row = [no_turn; batch_size], cards: Row = [0; batch_size] }

// A batch of parties, as it looks to the guest whose card is being changed.
pub type Batch {
  opened_on: List<Row>,  // by Gift
  halfway: Row,
  earlier: Lead = Lead {},  // the guests before this one
  later: List<Lead> = [],  // for each guest from the last back to this one, those after that guest
  rivals: Lead = Lead {},  // all the other guests
  tie_prize: Row = [0; batch_size],  // what this guest gets for tying with them
}

// Starts with the first guest.
pub fn Batch.new(parties: [Party], gift_count: GiftCount, cards: [Card]) -> Batch {
  require parties.size == batch_size, cards.size > 0

  var batch = Batch {
    opened_on: List.filled(gift_count, [no_turn; batch_size]),
    halfway: [0; batch_size],
  }

  for lane, party in parties {
    for at, gift in party { batch.opened_on[gift][lane] = u16(at + 1) }
    batch.halfway[lane] = blocks.halfway(u16(party.size))
  }

  var lead = Lead {}
  for card in reverse cards {
    batch.later.push(lead)
    lead = with_card(lead, batch.opened_on, card)
  }

  batch.start_next_guest()
  batch
}

// Returns about how much memory a batch takes.
pub fn Batch.bytes(gift_count: GiftCount, guests: Size) -> Int {
  2 * batch_size * (gift_count + 2 * guests)
}

// Gives the current guest this card, and goes on to the next guest, who has to exist.
pub fn Batch.settle(edit self, card: Card) {
  @earlier = with_card(@earlier, @opened_on, card)
  @start_next_guest()
}

simd fn Batch.start_next_guest(edit self) {
  rivals = merge(@earlier, @later.pop() else panic("there's another guest"))
  var tie_prize = [u16(0); batch_size]
  for k in 0..batch_size {
    // Vectors can't divide integers. At this size, floats round down to the same answer.
    share = F32(whole_prize) / (F32(rivals.cards[k]) + 1.0)
    tie_prize[k] = if rivals.turn[k] == no_turn { 0 } else { u16(share.to_int_clamped(0, 840)) }
  }

  (@rivals, @tie_prize) = (rivals, tie_prize)
}

simd fn with_card(lead: Lead, opened_on: [Row], card: Card) -> Lead {
  merge(lead, Lead { turn: finishing_turns(opened_on, card), cards: [1; batch_size] })
}

inline fn merge(a: Lead, b: Lead) -> Lead {
  var turn = [u16(0); batch_size], cards = [u16(0); batch_size]
  for k in 0..batch_size {
    turn[k] = min(a.turn[k], b.turn[k])
    from_a = if a.turn[k] == turn[k] { a.cards[k] } else { 0 }
    from_b = if b.turn[k] == turn[k] { b.cards[k] } else { 0 }
    cards[k] = from_a + from_b
  }

  Lead { turn, cards }
}

inline fn finishing_turns(opened_on: [Row], card: Card) -> Row {
  // The free square stays at 0, since it's marked before the first turn.
  var marked_on = [[u16(0); batch_size]; square_count]
  for slot in 0..slot_count { marked_on[square_of(slot)] = opened_on[card.gifts[slot]] }

  var first = [no_turn; batch_size], falling = [u16(0); batch_size], rising = [u16(0); batch_size]
  for i in 0..side {
    var row = [u16(0); batch_size], column = [u16(0); batch_size]
    for j in 0..side {
      for k in 0..batch_size { row[k] = max(row[k], marked_on[i * side + j][k]) }
      for k in 0..batch_size { column[k] = max(column[k], marked_on[j * side + i][k]) }
    }

    for k in 0..batch_size {
      first[k] = min(first[k], min(row[k], column[k]))
      falling[k] = max(falling[k], marked_on[i * side + i][k])
      rising[k] = max(rising[k], marked_on[i * side + side - 1 - i][k])
    }
  }

  for k in 0..batch_size { first[k] = min(first[k], min(falling[k], rising[k])) }
  first
}

// Returns the score that each of the cards would have as the current guest's.
pub fn scores(batches: [Batch], cards: [Card]) -> List<Score> {
  parts = parallel.filled_by(batches.size.ceil_div(batches_per_sum), part => {
    own = batches[part * batches_per_sum..].first_items(batches_per_sum)
    cards.map(card => score(own, card))
  })

  var totals = List.filled(cards.size, Score {})
  for part in parts {
    for i, edit total in totals { total.add(part[i]) }
  }

  totals
}

fn Score.add(edit self, other: Score) {
  @no_winner += other.no_winner
  @early += other.early
  @ties += other.ties
  @prize += other.prize
}

simd fn score(batches: [Batch], card: Card) -> Score {
  require batches.size <= batches_per_sum

  var no_winner = [u16(0); batch_size], early = [u16(0); batch_size]
  var ties = [u16(0); batch_size], prize = [u16(0); batch_size]
  for batch in batches {
    own = finishing_turns(batch.opened_on, card)
    for k in 0..batch_size {
      rivals = batch.rivals.turn[k]
      turn = min(own[k], rivals)
      is_tie =
        (turn != no_turn) & (turn == rivals) & ((own[k] == rivals) | (batch.rivals.cards[k] > 1))
      no_winner[k] += if turn == no_turn { 1 } else { 0 }
      early[k] += if turn <= batch.halfway[k] { 1 } else { 0 }
      ties[k] += if is_tie { 1 } else { 0 }
      prize[k] += if own[k] < rivals {
        whole_prize
      } else if own[k] == rivals {
        batch.tie_prize[k]
      } else {
        0
      }
    }
  }

  Score { no_winner: total(no_winner), early: total(early), ties: total(ties), prize: total(prize) }
}

inline fn total(row: Row) -> Int {
  var sum: u32 = 0
  for k in 0..batch_size { sum += row[k] }
  sum
}
