// Plays many games with a set of cards, and counts how they end.
import parallel
import ./cards { Card }
import ./games { Game, Players }
import ./gifts { Chance }
import ./blocks { batch_size }
import ./parties { Source }

// The limit keeps a tally's sums of turns from overflowing.
pub type GameCount = Int where 1 <= it <= 1_000_000_000_000

// When a game is won, by how many of that party's presents have been opened.
pub type Ending = early | third_quarter | last_quarter | no_winner

// Returns the last turn on which a win is early.
pub fn halfway(presents: Size) -> Size { presents / 2 }

fn ending(game: Game) -> Ending {
  claim (result is :no_winner) == (game.win is none)
  claim (result is :early) == (game.win is some(win) and 2 * win.turn <= game.presents)

  win = game.win else return :no_winner
  if win.turn <= halfway(game.presents) { return :early }
  if win.turn <= game.presents * 3 / 4 { :third_quarter } else { :last_quarter }
}

pub data Tally {
  endings: [Int; 4],  // by Ending
  ties: Int,
  winning_turns: Int,  // added up over the games that were won
  presents: Int,       // added up over the same games
  prizes: List<F64>,   // by guest. Tied guests each get an equal part of that game's prize.
}

pub fn Tally.new(guests: Size) -> Tally {
  Tally {
    endings: [0; 4],
    ties: 0,
    winning_turns: 0,
    presents: 0,
    prizes: List.filled(guests, 0.0),
  }
}

pub fn Tally.games(self) -> Int { @endings.sum() }

pub fn Tally.count(self, ending: Ending) -> Int { @endings[Int(ending)] }

pub fn Tally.won(self) -> Int { @games() - @count(:no_winner) }

pub fn Tally.add(edit self, game: Game) {
  @endings[Int(ending(game))] += 1
  win = game.win else return
  if win.winners.size > 1 { @ties += 1 }
  @winning_turns += win.turn
  @presents += game.presents
  for guest in win.winners { @prizes[guest] += 1.0 / F64(win.winners.size) }
}

pub fn Tally.merge(edit self, other: Tally) {
  for ending, count in other.endings { @endings[ending] += count }
  @ties += other.ties
  @winning_turns += other.winning_turns
  @presents += other.presents
  for guest, prizes in other.prizes { @prizes[guest] += prizes }
}

// A fixed number, so that the prizes are added in the same order on any number of cores.
const parts = 64

// Plays the source's first `count` parties.
pub fn tally(cards: [Card], chances: [Chance], source: Source, count: GameCount) -> Tally {
  players = Players.new(cards, chances.size)
  parallel.fold(
    count.ceil_div(batch_size),
    parts,
    Tally.new(cards.size),
    (edit total, number) => {
      batch = source.batch(chances, number)
      for game in players.play(batch.first_items(count - number * batch_size)) { total.add(game) }
    },
    (edit total, take part) => total.merge(part),
  )
}
