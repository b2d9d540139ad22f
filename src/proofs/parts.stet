// Lemmas about dividing the games among blocks, parts and jobs, with none left out or played twice.
part of odds

// True if the block's lanes have the series' `count` games from number `at` on, and no others.
spec fn are_played(
  played: Games,
  presents: [u16; lane_count],
  series: Series,
  at: Int,
  count: Int,
) -> Bool {
  played.wins.size == series.cards.size and every lane in 0..lane_count {
    n = blocks.party_in(lane)
    party = if n < count { series.party(at + n) } else { [] }
    played.shows(lane, series.cards, party) and presents[lane] == party.size
  }
}

proof fn one_game(
  played: Games,
  presents: [u16; lane_count],
  series: Series,
  at: Int,
  count: Int,
  n: Lane,
) {
  spec lane = lane_of(n)

  require are_played(played, presents, series, at, count)

  claim winner_count(played.wins, lane) == if n < count { series.winner_count(at + n) } else { 0 }
  claim every guest, won in played.wins {
    is_in(won, lane) == (n < count and rules.is_winner(series.cards, series.party(at + n), guest))
  }

  claim if n < count {
    played.turns[lane] == rules.finishing_turn(series.cards, series.party(at + n))
      and presents[lane] == series.party(at + n).size
  }

  counts_winners(
    played,
    lane,
    series.cards,
    if n < count { series.party(at + n) } else { [] },
    played.wins.size,
  )
}

proof fn counts_winners(played: Games, lane: Lane, cards: [Card], party: [Gift], end: Int) {
  require played.shows(lane, cards, party), 0 <= end <= cards.size
  decreases end
  claim winner_count(played.wins[..end], lane)
    == range_list(0, end).filter(guest => rules.is_winner(cards, party, guest)).size

  if end > 0 { counts_winners(played, lane, cards, party, end - 1) }
}

proof fn total_joins(series: Series, kind: Count, from: Int, middle: Int, to: Int) {
  require from <= middle <= to
  claim series.total(kind, from, to)
    == series.total(kind, from, middle) + series.total(kind, middle, to)
}

proof fn endings_are_the_series(
  played: Games,
  presents: [u16; lane_count],
  series: Series,
  kind: Count,
  at: Int,
  count: Int,
) {
  require are_played(played, presents, series, at, count), 0 <= count <= lane_count
  claim only_these_are_won(played.turns, count)
  claim every end in 0..count + 1 {
    over_parties(kind, played.turns, presents, end)
      == if kind is :ties { 0 } else { series.total(kind, at, at + end) }
  } by {
    if end > 0 { one_game(played, presents, series, at, count, end - 1) }
  }
}

proof fn ties_are_the_series(
  played: Games,
  presents: [u16; lane_count],
  series: Series,
  at: Int,
  count: Int,
  batch: Int,
  end: Int,
) {
  spec first = batch * batch_size

  require are_played(played, presents, series, at, count),
    0 <= first < count <= lane_count,
    0 <= end <= batch_size
  decreases end

  claim ties_in(played.wins, batch, end)
    == series.total(:ties, at + first, at + min(first + end, count))

  if end > 0 {
    ties_are_the_series(played, presents, series, at, count, batch, end - 1)
    one_game(played, presents, series, at, count, first + end - 1)
  }
}

proof fn shares_are_the_series(
  played: Games,
  presents: [u16; lane_count],
  series: Series,
  at: Int,
  count: Int,
  batch: Int,
  end: Int,
  guest: Int,
  from: Int,
) {
  spec first = batch * batch_size

  require are_played(played, presents, series, at, count),
    0 <= first < count <= lane_count,
    0 <= end <= batch_size
  require from <= at + first, 0 <= guest < series.cards.size
  decreases end

  claim identical(
    with_shares(series.prizes(guest, from, at + first), played.wins, batch, end, guest),
    series.prizes(guest, from, at + min(first + end, count)),
  )

  if end > 0 {
    shares_are_the_series(played, presents, series, at, count, batch, end - 1, guest, from)
    one_game(played, presents, series, at, count, first + end - 1)
  }
}

spec fn has_total(parts: [Tally], series: Series, kind: Count, from: Int, to: Int) -> Bool {
  parts.sum(part => kind.of_tally(part)) == series.total(kind, from, to)
}

// Returns the number of a part's first game, if the parts start with game number `from`.
spec fn part_start(from: Int, part_size: Int, number: Int) -> Int {
  from + number * part_size * batch_size
}

// True if each part has the prizes from its own games, as far as game number `to`.
spec fn has_prizes(parts: [Tally], series: Series, from: Int, to: Int, part_size: Int) -> Bool {
  every number, part in parts {
    part.prizes.size == series.cards.size and every guest, prizes in part.prizes {
      identical(
        prizes,
        series.prizes(
          guest,
          part_start(from, part_size, number),
          min(part_start(from, part_size, number + 1), to),
        ),
      )
    }
  }
}

spec fn have_games(parts: [Tally], series: Series, from: Int, to: Int, part_size: Int) -> Bool {
  (every kind: Count { has_total(parts, series, kind, from, to) })
    and has_prizes(parts, series, from, to, part_size)
}

// True if these parts have all the games in from..to, and there are just enough of them for that.
spec fn are_parts(parts: [Tally], series: Series, from: Int, to: Int, part_size: Int) -> Bool {
  part_size > 0
    and parts.size == (to - from).ceil_div(batch_size * part_size)
    and have_games(parts, series, from, to, part_size)
}

spec fn are_jobs(
  jobs: [List<List<Tally>>],
  set: Int,
  series: Series,
  count: Int,
  part_size: Int,
  parts_per_job: Int,
) -> Bool {
  games = part_size * parts_per_job * batch_size
  games > 0 and jobs.size == count.ceil_div(games) and every number, job in jobs {
    0 <= set < job.size
      and are_parts(job[set], series, number * games, min((number + 1) * games, count), part_size)
  }
}

proof fn one_more_batch(
  before: [Tally],
  after: [Tally],
  played: Games,
  presents: [u16; lane_count],
  series: Series,
  from: Int,
  start: Int,
  count: Int,
  batch: Int,
  part_size: Int,
) {
  spec at = from + start * batch_size
  spec (done, end) = (at + batch * batch_size, at + min((batch + 1) * batch_size, count))

  require 0 < part_size, 0 <= start, 0 <= batch * batch_size < count <= lane_count

  spec own = (start + batch) / part_size

  require are_played(played, presents, series, at, count),
    has_prizes(before, series, from, done, part_size)
  require own < before.size, after.size == before.size
  require every number, part in after { number == own or identical(part, before[number]) }
  require have_prizes(after[own].prizes, before[own].prizes, played.wins, batch, batch_size)

  claim has_prizes(after, series, from, end, part_size)

  prove every guest, prizes in after[own].prizes {
    identical(prizes, series.prizes(guest, part_start(from, part_size, own), end))
  } by {
    shares_are_the_series(
      played,
      presents,
      series,
      at,
      count,
      batch,
      batch_size,
      guest,
      part_start(from, part_size, own),
    )
  }
}

proof fn parts_join(
  earlier: [Tally],
  later: [Tally],
  series: Series,
  middle: Int,
  to: Int,
  part_size: Int,
  count: Int,
) {
  require are_parts(earlier, series, 0, middle, part_size),
    are_parts(later, series, middle, to, part_size)
  require 0 <= middle <= to, middle == part_start(0, part_size, count)
  claim are_parts(earlier + later, series, 0, to, part_size)

  prove earlier.size == count
  prove every kind: Count { has_total(earlier + later, series, kind, 0, to) } by {
    total_joins(series, kind, 0, middle, to)
  }

  prove has_prizes(earlier + later, series, 0, to, part_size)
}

spec fn in_pairs(parts: [Tally], guest: Int, first: Size, end: Size) -> F64 {
  decreases max(end - first, 0)

  if end - first < 2 {
    return if parts.get(first) is some(part) { part.prizes.get(guest) else 0.0 } else { 0.0 }
  }

  middle = second_half(first, end)
  in_pairs(parts, guest, first, middle) + in_pairs(parts, guest, middle, end)
}

proof fn pairs_are_the_series(
  parts: [Tally],
  series: Series,
  count: Int,
  part_size: Int,
  guest: Int,
  first: Size,
  end: Size,
) {
  require has_prizes(parts, series, 0, count, part_size),
    first < end <= parts.size,
    0 <= guest < series.cards.size
  decreases end - first
  claim identical(
    in_pairs(parts, guest, first, end),
    series.prizes_of_parts(guest, first, end, batch_size * part_size, count),
  )

  if end - first >= 2 {
    pairs_are_the_series(parts, series, count, part_size, guest, first, second_half(first, end))
    pairs_are_the_series(parts, series, count, part_size, guest, second_half(first, end), end)
  }
}

proof fn merged_parts_are_the_tally(
  total: Tally,
  parts: [Tally],
  series: Series,
  count: GameCount,
) {
  require are_parts(parts, series, 0, count, batches_per_part(count)), parts.size <= count
  require every kind: Count {
    kind.of_tally(total) == parts.sum(part => kind.of_tally(part))
  }

  require total.prizes.size == series.cards.size
  require every guest, prizes in total.prizes {
    identical(prizes, in_pairs(parts, guest, 0, parts.size))
  }

  claim series.is_tally(total, count)

  size = batch_size * batches_per_part(count)
  prove every guest, prizes in total.prizes {
    identical(prizes, series.prizes_of_parts(guest, 0, parts.size, size, count))
  } by {
    pairs_are_the_series(parts, series, count, batches_per_part(count), guest, 0, parts.size)
  }
}
