// The plain version: bingo as guests play it, one party and one square at a time. It shares no
// logic with the vector code, so don't merge the two. Only tests and proofs use it.
import parallel
import ../cards { Card, Gift, GiftCount, square_of }
import ../gifts { Chance }
import ../odds { Tally }
import ../blocks { Block, Party }
import ../parties { Source }
import ./rules
import ../trials { Score }

// The winners are the guests who complete a line on the first turn that anyone does, in order.
pub data Win { turn: Int, winners: List<Int> }

// A game has no win if the presents run out first.
pub data Game { presents: Size, win: Win? }

type Grid = [[Bool; 5]; 5]

pub fn play(cards: [Card], party: Party) -> Game {
  claim result.presents == party.size
  claim (result.win is none) == (rules.finishing_turn(cards, party) == 0)
  claim if result.win is some(win) {
    win.turn == rules.finishing_turn(cards, party) and win.winners == rules.winners(cards, party)
  }

  var blank = [[false; 5]; 5]
  blank[2][2] = true

  var grids = List.filled(cards.size, blank)
  prove every card in cards {
    shows(blank, card, party, 0) and not rules.has_bingo(card, party, 0)
  } by {
    prove shows(blank, card, party, 0)
    reads_grid(blank, card, party, 0)
  }

  for at, gift in party {
    invariant every guest in 0..cards.size { shows(grids[guest], cards[guest], party, at) }
    invariant every turn in 0..=at { not rules.anyone_has_bingo(cards, party, turn) }

    var winners = List<Int>()
    for guest, card in cards {
      invariant every other in 0..guest { shows(grids[other], cards[other], party, at + 1) }
      invariant every other in guest..cards.size { shows(grids[other], cards[other], party, at) }
      invariant winners
        == range_list(0, guest).filter(other => rules.has_bingo(cards[other], party, at + 1))

      spec before = grids[guest]
      proof marking(before, card, party, at)
      if card.gifts.find(gift) is some(slot) {
        square = if slot < 12 { slot } else { slot + 1 }
        grids[guest][square / 5][square % 5] = true
        if is_bingo(grids[guest]) { winners.push(guest) }
      }

      prove shows(grids[guest], card, party, at + 1)
      proof {
        reads_grid(before, card, party, at)
        reads_grid(grids[guest], card, party, at + 1)
      }
    }

    if not winners.is_empty() {
      return Game { presents: party.size, win: Win { turn: at + 1, winners } }
    }
  }

  Game { presents: party.size, win: none }
}

fn is_bingo(grid: Grid) -> Bool {
  five = [0, 1, 2, 3, 4]
  five.any(row => five.all(column => grid[row][column]))
    or five.any(column => five.all(row => grid[row][column]))
    or five.all(i => grid[i][i])
    or five.all(i => grid[i][4 - i])
}

// True if the grid has the card's marks once this turn is over.
spec fn shows(grid: Grid, card: Card, party: [Gift], turn: Int) -> Bool {
  opaque

  every row in 0..5 {
    every column in 0..5 {
      grid[row][column] == rules.is_marked(card, party, turn, row, column)
    }
  }
}

proof fn reads_grid(grid: Grid, card: Card, party: [Gift], turn: Int) {
  require shows(grid, card, party, turn)
  claim is_bingo(grid) == rules.has_bingo(card, party, turn)

  rules.bingo_by_slots(card, party, turn)
  prove every slot in 0..24 {
    grid[square_of(slot) / 5][square_of(slot) % 5] == rules.is_opened(party, turn, card.gifts[slot])
  }

  prove grid[2][2]
  prove is_bingo(grid) == rules.fills_a_line(slot => grid[square_of(slot) / 5][square_of(slot) % 5])
}

proof fn marking(grid: Grid, card: Card, party: [Gift], at: Int) {
  require 0 <= at < party.size
  claim every gift: Gift {
    rules.is_opened(party, at + 1, gift) == (rules.is_opened(party, at, gift) or gift == party[at])
  }
}

// Returns how the games go for one guest.
pub fn score(set: [Card], guest: Int, games: [Party]) -> Score {
  var expected = Score {}
  for party in games {
    if play(set, party).win is some(win) {
      if 2 * win.turn <= party.size { expected.spoiled += 1 }
      if win.winners.size > 1 { expected.spoiled += 1 }
      if win.winners.has(guest) { expected.prize += 840 / win.winners.size }
    } else {
      expected.no_winner += 1
    }
  }

  expected
}

pub fn count_game(edit total: Tally, game: Game) {
  win = game.win else {
    total.endings[3] += 1
    return
  }

  total.endings[Int(2 * win.turn > game.presents) + Int(4 * win.turn > 3 * game.presents)] += 1
  if win.winners.size > 1 { total.ties += 1 }
  total.winning_turns += win.turn
  total.presents += game.presents
  for guest in win.winners { total.prizes[guest] += 1.0 / F64(win.winners.size) }
}

// Plays the source's first `count` parties. The prizes are floats, so the last bits of their sums
// depend on these 64 parts.
pub fn tally(cards: [Card], chances: [Chance], source: Source, count: Int) -> Tally {
  parallel.fold(
    count.ceil_div(32),
    64,
    Tally.new(cards.size),
    (edit total, number) => {
      for party in source.batch(chances, number).first_items(count - 32 * number) {
        count_game(edit total, play(cards, party))
      }
    },
    (edit total, take part) => total.merge(part),
  )
}

// Puts parties that were drawn one at a time, or made up, in a block for the vector code.
pub fn block_of(drawn: [Party], gift_count: GiftCount) -> Block {
  require drawn.all(party => party.size <= gift_count)

  var block = Block.blank(gift_count), times = List.filled(gift_count, [u16(0); 64])
  for word in 0..8 {
    row = List.filled_by(64, k => copy drawn.get(blocks.party_in(64 * word + k)) else [])
    block.set_parties(word, row, edit times)
  }

  block
}
