// The plain version: bingo as guests play it, one party and one square at a time. It shares no
// logic with the vector code, so don't merge the two.
import ./cards { Card }
import ./games { Game, Win }
import ./parties { Party }

type Grid = [[Bool; 5]; 5]

pub fn play(cards: [Card], party: Party) -> Game {
  var blank = [[false; 5]; 5]
  blank[2][2] = true

  var grids = List.filled(cards.size, blank)
  for at, gift in party {
    var winners = List<Int>()
    for guest, card in cards {
      if card.gifts.find(gift) is some(slot) {
        square = if slot < 12 { slot } else { slot + 1 }
        grids[guest][square / 5][square % 5] = true
        if is_bingo(grids[guest]) { winners.push(guest) }
      }
    }

    if not winners.is_empty() {
      return Game { presents: party.size, win: Win { turn: at + 1, winners } }
    }
  }

  Game { presents: party.size, win: none }
}

fn is_bingo(grid: Grid) -> Bool {
  five = [0, 1, 2, 3, 4]
  five.any(row => five.all(column => grid[row][column]))
    or five.any(column => five.all(row => grid[row][column]))
    or five.all(i => grid[i][i])
    or five.all(i => grid[i][4 - i])
}
