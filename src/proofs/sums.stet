// Lemmas about adding up the trials' scores: in packed counts, over views, and over cores.
part of trials

spec fn Score.is_sum(self, a: Score, b: Score) -> Bool {
  @no_winner == a.no_winner + b.no_winner
    and @spoiled == a.spoiled + b.spoiled
    and @prize == a.prize + b.prize
}

spec fn Outcomes.lanes_for(self, count: Counter) -> Lanes {
  match count {
    :won => @won
    :only_line => @only_line
    :spoiled => @spoiled
    :half => @half
    :third => @third
  }
}

spec fn Counter.of_word(self, word: u64) -> Int {
  opaque

  (word >> @shift) & ((1 << count_bits) - 1)
}

spec fn Counter.of_counts(self, counts: Counts) -> Int {
  opaque

  claim if counts == no_counts { result == 0 }

  counts.sum(word => @of_word(word))
}

// True if no count is more than this many views could give.
spec fn have_room(counts: Counts, views: Int) -> Bool {
  opaque

  claim if counts == no_counts and views >= 0 { result }

  every k in 0..word_count {
    every count: Counter { count.of_word(counts[k]) <= 64 * views }
  }
}

spec fn packed_word(won: Int, only_line: Int, spoiled: Int, half: Int, third: Int) -> Int {
  won + (only_line << 12) + (spoiled << 24) + (half << 36) + (third << 48)
}

proof fn word_adds_up(
  before: u64,
  after: u64,
  won: u8,
  only_line: u8,
  spoiled: u8,
  half: u8,
  third: u8,
) {
  require won <= 64, only_line <= 64, spoiled <= 64, half <= 64, third <= 64
  require Counter.won.of_word(before) < 4000,
    Counter.only_line.of_word(before) < 4000,
    Counter.spoiled.of_word(before) < 4000,
    Counter.half.of_word(before) < 4000,
    Counter.third.of_word(before) < 4000
  require after == before + packed_word(won, only_line, spoiled, half, third)
  claim Counter.won.of_word(after) == Counter.won.of_word(before) + won
  claim Counter.only_line.of_word(after) == Counter.only_line.of_word(before) + only_line
  claim Counter.spoiled.of_word(after) == Counter.spoiled.of_word(before) + spoiled
  claim Counter.half.of_word(after) == Counter.half.of_word(before) + half
  claim Counter.third.of_word(after) == Counter.third.of_word(before) + third
}

proof fn fields_add_up(before: Counts, after: Counts, outcomes: Outcomes, views: Int) {
  require 0 <= views < views_per_sum, have_room(before, views)
  require every k in 0..word_count {
    after[k]
      == before[k] + packed_word(
        outcomes.won[k].count_ones(),
        outcomes.only_line[k].count_ones(),
        outcomes.spoiled[k].count_ones(),
        outcomes.half[k].count_ones(),
        outcomes.third[k].count_ones(),
      )
  }

  claim have_room(after, views + 1)
  claim every count: Counter {
    count.of_counts(after) == count.of_counts(before) + size_of(outcomes.lanes_for(count))
  } by {
    lanes.size_by_words(outcomes.lanes_for(count))
  }

  prove every k in 0..word_count {
    every count: Counter {
      count.of_word(after[k])
        == count.of_word(before[k]) + outcomes.lanes_for(count)[k].count_ones()
    }
  } by {
    word_adds_up(
      before[k],
      after[k],
      u8(outcomes.won[k].count_ones()),
      u8(outcomes.only_line[k].count_ones()),
      u8(outcomes.spoiled[k].count_ones()),
      u8(outcomes.half[k].count_ones()),
      u8(outcomes.third[k].count_ones()),
    )
  }
}

spec fn of_counted(measure: Measure, lanes_in: fn(Counter) -> Int) -> Int {
  match measure {
    :no_winner => -lanes_in(:only_line)
    :spoiled => lanes_in(:spoiled)
    :prize => whole_prize * lanes_in(:won)
      + whole_prize / 2 * lanes_in(:half)
      + whole_prize / 3 * lanes_in(:third)
  }
}

// Returns a measure of a score that's still partly in packed counts.
spec fn so_far(measure: Measure, counts: Counts, score: Score) -> Int {
  opaque

  claim if counts == no_counts { result == measure.of_score(score) }

  measure.of_score(score) + of_counted(measure, count => count.of_counts(counts))
}

// True if the card's games in this view have been added, apart from the rivals' own score.
spec fn View.has_added(
  self,
  counts: Counts,
  score: Score,
  old_counts: Counts,
  old_score: Score,
  rivals: [Card],
  card: Card,
) -> Bool {
  every measure: Measure {
    so_far(measure, counts, score) + measure.of_score(@rivals_score)
      == so_far(measure, old_counts, old_score) + measure.of_block(@block, rivals, card)
  }
}

// Returns a card's prizes for tying in these lanes, among the first `end`.
spec fn shares_to(ties: Lanes, rivals: [Lanes], end: Int) -> Int {
  if end <= 0 { return 0 }
  shares_to(ties, rivals, end - 1)
    + if is_in(ties, end - 1) { whole_prize / (number_in(rivals, end - 1) + 1) } else { 0 }
}

spec fn shares_of(ties: Lanes, rivals: [Lanes]) -> Int {
  opaque

  shares_to(ties, rivals, lane_count)
}

proof fn no_shares(ties: Lanes, rivals: [Lanes], end: Int) {
  require 0 <= end <= lane_count
  decreases end
  claim if every lane in 0..lane_count { not is_in(ties, lane) } {
    shares_to(ties, rivals, end) == 0 and lanes.count_to(ties, end) == 0
  }

  if end > 0 { no_shares(ties, rivals, end - 1) }
}

proof fn equal_shares(
  ties: Lanes,
  alike: Lanes,
  rest: Lanes,
  rivals: [Lanes],
  count: Int,
  end: Int,
) {
  require 0 <= count, 0 <= end <= lane_count
  require every lane in 0..lane_count {
    is_in(rest, lane) == (is_in(ties, lane) and not is_in(alike, lane))
      and if is_in(alike, lane) { is_in(ties, lane) and number_in(rivals, lane) == count }
  }

  decreases end
  claim shares_to(ties, rivals, end)
    == lanes.count_to(alike, end) * (whole_prize / (count + 1)) + shares_to(rest, rivals, end)

  if end > 0 { equal_shares(ties, alike, rest, rivals, count, end - 1) }
}

// True if the views have these blocks. The first `done` have moved on to `now` from `before`.
spec fn are_views(
  views: [Box<View>],
  blocks: [Block],
  done: Int,
  now: Seats,
  before: Seats,
) -> Bool {
  views.size == blocks.size and every at, view in views {
    view.block == blocks[at]
      and if at < done {
        view.is_for(now.earlier, now.later)
      } else {
        view.is_for(before.earlier, before.later)
      }
  }
}

// True if the three together have each card's score from these blocks.
spec fn add_up(
  counts: [Counts],
  scores: [Score],
  rivals_score: Score,
  blocks: [Block],
  cards: [Card],
  seats: Seats,
) -> Bool {
  counts.size == cards.size and scores.size == cards.size and every i, card in cards {
    every measure: Measure {
      so_far(measure, counts[i], scores[i]) + measure.of_score(rivals_score)
        == measure.of_blocks(blocks, seats.rivals(), card)
    }
  }
}

spec fn CorePart.is_for(self, seats: Seats) -> Bool {
  is_permutation(@views.map(view => view.block), @blocks)
    and every view in @views { view.is_for(seats.earlier, seats.later) }
}

spec fn CorePart.has_scores(self, cards: [Card], seats: Seats) -> Bool {
  @scores.size == cards.size and every i, card in cards {
    every measure: Measure {
      measure.of_score(@scores[i]) == measure.of_blocks(@blocks, seats.rivals(), card)
    }
  }
}

spec fn blocks_of(parts: [CorePart]) -> [Block] {
  last = parts.last() else return []
  blocks_of(parts[..parts.size - 1]) + last.blocks
}

proof fn same_blocks(a: [CorePart], b: [CorePart]) {
  require a.size == b.size, every i in 0..a.size { a[i].blocks == b[i].blocks }
  decreases a.size
  claim blocks_of(a) == blocks_of(b)

  if a.size > 0 { same_blocks(a[..a.size - 1], b[..b.size - 1]) }
}

// Each part's blocks start where the one before it left off.
proof fn parts_have_each_block(
  parts: [CorePart],
  games: Size,
  end: Int,
  draw: fn(Size, Size) -> Block,
) {
  spec block_count = games.ceil_div(lane_count)

  require 0 <= end <= parts.size
  require every at, part in parts {
    first = at * block_count / parts.size
    part.blocks.size == (at + 1) * block_count / parts.size - first
      and every i, block in part.blocks { is_block(block, first + i, games, draw) }
  }

  decreases end

  claim blocks_of(parts[..end]).size == if end == 0 { 0 } else { end * block_count / parts.size }
  claim every number, block in blocks_of(parts[..end]) { is_block(block, number, games, draw) }

  if end > 0 { parts_have_each_block(parts, games, end - 1, draw) }
}
