// Plays bingo with one party in each SIMD lane. plain.tests has the version that it has to match.
import cpu/simd
import ./cards { Card, Gift, GiftCount, slot_count, square_of }
import ./marks { Marks, has_line }
import ./blocks { Party, batch_size }

// The winners are the guests who complete a line on the first turn that anyone does, in order.
pub data Win { turn: Int, winners: List<Int> }

// A game has no win if the presents run out first.
pub data Game { presents: Size, win: Win? }

// Cards that are ready to be marked. bits[guest][gift] is the bit that the gift marks on that
// guest's card, or 0. Each list has an extra 0 at `no_gift`, for a lane whose game is over.
pub type Players { bits: List<List<Marks>>, no_gift: Gift }

pub fn Players.new(cards: [Card], gift_count: GiftCount) -> Players {
  Players { bits: cards.map(card => bits_by_gift(card, gift_count)), no_gift: Gift(gift_count) }
}

fn bits_by_gift(card: Card, gift_count: GiftCount) -> List<Marks> {
  var bits = List.filled(gift_count + 1, Marks(0))
  for slot in 0..slot_count { bits[card.gifts[slot]] = Marks(1) << square_of(slot) }
  bits
}

// Returns each party's game.
pub fn Players.play(self, parties: [Party]) -> List<Game> {
  require parties.size <= batch_size

  var sheets = List.filled(@bits.size, [marks.at_start; batch_size])
  turns = @mark_until_won(@gifts_by_turn(parties), edit sheets)

  // A lane isn't marked after its game is won, so every card that has a line there is a winner.
  var games = List<Game>()
  for lane, party in parties {
    win = if turns[lane] == 0 {
      none
    } else {
      Win { turn: turns[lane], winners: cards_with_line(sheets, lane) }
    }

    games.push(Game { presents: party.size, win })
  }

  games
}

fn Players.gifts_by_turn(self, parties: [Party]) -> List<[Gift; batch_size]> {
  longest = parties.map(party => party.size).max() else 0
  var rows = List.filled(longest, [@no_gift; batch_size])
  for lane, party in parties {
    for at, gift in party { rows[at][lane] = gift }
  }

  rows
}

// Returns the turn on which each lane's game was won, or 0. sheets[guest][lane] is a card's marks.
simd fn Players.mark_until_won(
  self,
  gifts_by_turn: [[Gift; batch_size]],
  edit sheets: [[Marks; batch_size]],
) -> [u32; batch_size] {
  simd.enable_gathers()

  var turns = [u32(0); batch_size]
  for at, gifts in gifts_by_turn {
    var opened = [u32(0); batch_size], is_won = [u32(0); batch_size]
    for k in 0..batch_size {
      opened[k] = if turns[k] == 0 { gifts[k] } else { @no_gift }
    }

    for guest, bits in @bits {
      var sheet = sheets[guest]
      for k in 0..batch_size { sheet[k] |= bits[opened[k]] }
      for k in 0..batch_size {
        is_won[k] |= if has_line(sheet[k]) { 1 } else { 0 }
      }

      sheets[guest] = sheet
    }

    turn = u32(at + 1)
    var all_won: u32 = 1
    for k in 0..batch_size {
      turns[k] = if (turns[k] == 0) & (is_won[k] == 1) { turn } else { turns[k] }
      all_won &= is_won[k]
    }

    if all_won == 1 { break }
  }

  turns
}

fn cards_with_line(sheets: [[Marks; batch_size]], lane: Int) -> List<Int> {
  var guests = List<Int>()
  for guest, sheet in sheets {
    if has_line(sheet[lane]) { guests.push(guest) }
  }

  guests
}
