// What the odds have to count, for claims to use. It goes by the rules, one game at a time.
import ../blocks { batch_size }
import ../cards { Card, Gift }
import ../gifts { Chance }
import ../odds { Ending, GameCount, Tally }
import ../parties { Source }
import ./rules

// The games that some cards have at a source's parties, numbered from 0.
pub spec data Series { cards: List<Card>, chances: List<Chance>, source: Source }

// The whole numbers in a tally.
pub spec type Count = games(Ending) | ties | winning_turns | presents

pub spec fn ending_of(turn: Int, presents: Int) -> Ending {
  if turn == 0 { return :no_winner }
  if 2 * turn <= presents { return :early }
  if 4 * turn <= 3 * presents { :third_quarter } else { :last_quarter }
}

// Returns what one game adds to a count.
pub spec fn Count.of_game(self, turn: Int, presents: Int, winners: Int) -> Int {
  match self {
    :games(ending) => Int(ending_of(turn, presents) == ending)
    :ties => Int(winners > 1)
    :winning_turns => turn
    :presents => if turn == 0 { 0 } else { presents }
  }
}

pub spec fn Count.of_tally(self, tally: Tally) -> Int {
  match self {
    :games(ending) => tally.endings[Int(ending)]
    :ties => tally.ties
    :winning_turns => tally.winning_turns
    :presents => tally.presents
  }
}

pub spec fn Series.party(self, game: Int) -> [Gift] { @source.party(@chances, game) }

pub spec fn Series.winner_count(self, game: Int) -> Int {
  claim 0 <= result <= @cards.size

  rules.winners(@cards, @party(game)).size
}

pub spec fn Series.amount(self, count: Count, game: Int) -> Int {
  opaque

  count.of_game(rules.finishing_turn(@cards, @party(game)), @party(game).size, @winner_count(game))
}

// Adds up a count over the games in from..to, each of them once.
pub spec fn Series.total(self, count: Count, from: Int, to: Int) -> Int {
  opaque

  range_list(from, to).sum(game => @amount(count, game))
}

// Adds up a guest's prizes from the games in from..to, in that order.
pub spec fn Series.prizes(self, guest: Int, from: Int, to: Int) -> F64 {
  decreases to - from
  claim not identical(result, -0.0)

  if to <= from { return 0.0 }
  earlier = @prizes(guest, from, to - 1)
  if not rules.is_winner(@cards, @party(to - 1), guest) { return earlier }
  earlier + share(@winner_count(to - 1))
}

// The same for the parts in first..end, which each have `size` games, out of `count` in all.
// Rounding depends on how a sum is grouped, so this says how.
pub spec fn Series.prizes_of_parts(
  self,
  guest: Int,
  first: Size,
  end: Size,
  size: Int,
  count: Int,
) -> F64 {
  decreases max(end - first, 0)

  if end - first < 2 { return @prizes(guest, first * size, min(end * size, count)) }
  middle = odds.second_half(first, end)
  @prizes_of_parts(guest, first, middle, size, count)
    + @prizes_of_parts(guest, middle, end, size, count)
}

// True if this is the tally of the first `count` games.
pub spec fn Series.is_tally(self, tally: Tally, count: GameCount) -> Bool {
  opaque

  size = batch_size * odds.batches_per_part(count)
  (every kind: Count { kind.of_tally(tally) == @total(kind, 0, count) })
    and tally.prizes.size == @cards.size
    and every guest, prizes in tally.prizes {
      identical(prizes, @prizes_of_parts(guest, 0, count.ceil_div(size), size, count))
    }
}

// Tied guests each get an equal part of the prize.
pub spec fn share(winners: Int) -> F64 { 1.0 / F64(winners.clamp(0, 1 << 16)) }

// Each game is counted under just one ending. That's "no winner" just if no card ever has a line.
pub proof fn each_game_has_one_ending(series: Series, tally: Tally, count: GameCount) {
  require series.is_tally(tally, count)
  claim tally.endings.sum() == count
  claim tally.count(:no_winner) == range_list(0, count).count(game => {
    not rules.anyone_has_bingo(series.cards, series.party(game), series.party(game).size)
  })

  endings_so_far(series, count)
  prove Ending.all.all(ending => tally.count(ending) == series.total(:games(ending), 0, count))
}

proof fn endings_so_far(series: Series, count: Int) {
  require count >= 0
  decreases count
  claim count
    == series.total(:games(:early), 0, count)
      + series.total(:games(:third_quarter), 0, count)
      + series.total(:games(:last_quarter), 0, count)
      + series.total(:games(:no_winner), 0, count)
  claim series.total(:games(:no_winner), 0, count) == range_list(0, count).count(game => {
    not rules.anyone_has_bingo(series.cards, series.party(game), series.party(game).size)
  })

  if count > 0 {
    endings_so_far(series, count - 1)
    rules.no_turn_means_no_winner(series.cards, series.party(count - 1))
  }
}
