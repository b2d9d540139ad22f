// Why three moments are enough to tell how each practice game would end with another card.
part of trials

// True if the standing is right for a lane in which `count` rivals first have a line at `time`.
spec fn Standing.tells(self, lane: Int, count: Int, time: Int, width: Int) -> Bool {
  0 < width <= 16
    and is_in(@not_early, lane) == (time >= 1 << (width - 1))
    and is_in(@no_winner, lane) == (count == 0)
    and is_in(@one_winner, lane) == (count == 1)
    and is_in(@two_winners, lane) == (count == 2)
    and is_in(@three_winners, lane) == (count == 3)
    and is_in(@tied, lane) == (count >= 2)
    and is_in(@tied_by_many, lane) == (count >= 3)
}

proof fn small_numbers(count: u16) {
  claim (count >= 4) == any bit in 2..16 { is_set(count, bit) } by bits
  claim count % 4 == Int(is_set(count, 0)) + 2 * Int(is_set(count, 1)) by bits
}

proof fn highest_bit(bits: [Lanes], lane: Int) {
  require 0 < bits.size <= 16
  claim is_in(bits[bits.size - 1], lane) == (number_in(bits, lane) >= 1 << (bits.size - 1))

  lanes.fits_in(number_in(bits, lane), bits.size - 1)
}

// True if the standing and the rivals' score go with the rivals' lead.
spec fn View.is_ready(self) -> Bool {
  opaque

  @rivals.time.size == @block.width
    and @rivals.cards.size <= 16
    and @rivals_score.no_winner == -size_of(others(@standing.no_winner))
    and @rivals_score.spoiled == size_of(others(@standing.not_early))
    and @rivals_score.prize == 0
    and every lane in 0..lane_count {
      (count, time) = (number_in(@rivals.cards, lane), number_in(@rivals.time, lane))
      @standing.tells(lane, count, time, @block.width)
        and (count == 0) == (time == never_time(@block.width))
        and time <= never_time(@block.width)
    }
}

// True if it's the view of the guest who comes between these earlier and later cards.
spec fn View.is_for(self, earlier: [Card], later: [Card]) -> Bool {
  opaque

  claim if result { @is_against(earlier + later) }

  @earlier.is_of(@block, earlier)
    and @is_against(earlier + later)
    and @later.block == @block
    and @later.cards == later[min(1, later.size)..]
    and earlier.size + later.size < 1 << @earlier.cards.size
}

spec fn View.is_against(self, rivals: [Card]) -> Bool {
  opaque

  claim if result { @is_ready() }

  @rivals.is_of(@block, rivals) and @is_ready()
}

// Returns the last time that each moment takes in.
spec fn View.time_at(self, moment: Int, lane: Int) -> Int {
  rivals = Int(number_in(@rivals.time, lane))
  if moment == before_rivals { return rivals - 1 }
  if moment == with_rivals { return min(rivals, never_time(@block.width) - 1) }
  (1 << (@block.width - 1)) - 1
}

// True if these are the lanes in which something has happened by each moment, given its time.
spec fn View.are_moments(self, moments: Moments, time: fn(Int) -> Int) -> Bool {
  every m in 0..moment_count {
    every lane in 0..lane_count { is_in(moments[m], lane) == (time(lane) <= @time_at(m, lane)) }
  }
}

spec fn View.has_looked_up(self, card: Card, opened: [Moments]) -> Bool {
  every gift in card.gifts {
    gift < opened.size and @are_moments(opened[gift], lane => @block.time(gift, lane))
  }
}

proof fn lines_show_the_finish(view: View, lines: Moments, card: Card, opened: [Moments]) {
  require view.has_looked_up(card, opened), variants.are_lines(lines, card, opened)
  claim view.are_moments(lines, lane => finish(view.block, card, lane))

  prove every m in 0..moment_count {
    every lane in 0..lane_count {
      is_in(lines[m], lane) == (finish(view.block, card, lane) <= view.time_at(m, lane))
    }
  } by {
    prove every slot in 0..24 {
      variants.is_open(opened, card.gifts[slot], m, lane)
        == (view.block.time(card.gifts[slot], lane) <= view.time_at(m, lane))
    }
  }
}

// True if these are the lanes that the card wins, spoils or ties in. `quarter` has its ties with
// three rivals, and `smaller` those with more.
spec fn View.are_outcomes(
  self,
  card: Card,
  outcomes: Outcomes,
  quarter: Lanes,
  smaller: Lanes,
  lane: Int,
) -> Bool {
  (own, time, count) =
    (finish(@block, card, lane), number_in(@rivals.time, lane), number_in(@rivals.cards, lane))
  (wins, ties, half_time) = (own < time, own == time and count > 0, 1 << (@block.width - 1))
  is_in(outcomes.won, lane) == wins
    and is_in(outcomes.only_line, lane) == (wins and count == 0)
    and is_in(outcomes.spoiled, lane)
      == (if wins { own < half_time <= time } else { ties or count > 1 })
    and is_in(outcomes.half, lane) == (ties and count == 1)
    and is_in(outcomes.third, lane) == (ties and count == 2)
    and is_in(quarter, lane) == (ties and count == 3)
    and is_in(smaller, lane) == (ties and count > 3)
}

// Adds up a measure from the numbers of lanes in those sets and the rivals' standing.
spec fn View.from_outcomes(
  self,
  measure: Measure,
  outcomes: Outcomes,
  quarter: Lanes,
  smaller: Lanes,
  end: Int,
) -> Int {
  match measure {
    :no_winner =>
      -lanes.count_to(outcomes.only_line, end) - lanes.count_to(others(@standing.no_winner), end)
    :spoiled =>
      lanes.count_to(outcomes.spoiled, end) + lanes.count_to(others(@standing.not_early), end)
    :prize => whole_prize * lanes.count_to(outcomes.won, end)
      + whole_prize / 2 * lanes.count_to(outcomes.half, end)
      + whole_prize / 3 * lanes.count_to(outcomes.third, end)
      + whole_prize / 4 * lanes.count_to(quarter, end)
      + shares_to(smaller, @rivals.cards, end)
  }
}

proof fn each_lane_adds_its_game(
  view: View,
  measure: Measure,
  rivals: [Card],
  card: Card,
  outcomes: Outcomes,
  quarter: Lanes,
  smaller: Lanes,
  end: Int,
) {
  require view.is_against(rivals), 0 <= end <= lane_count
  require every lane in 0..lane_count { view.are_outcomes(card, outcomes, quarter, smaller, lane) }
  decreases end
  claim measure.of_lanes(view.block, rivals, card, end)
    == view.from_outcomes(measure, outcomes, quarter, smaller, end)

  if end > 0 {
    each_lane_adds_its_game(view, measure, rivals, card, outcomes, quarter, smaller, end - 1)
    prove view.are_outcomes(card, outcomes, quarter, smaller, end - 1)
  }
}

proof fn outcomes_are_the_games(
  view: View,
  rivals: [Card],
  card: Card,
  outcomes: Outcomes,
  quarter: Lanes,
  smaller: Lanes,
) {
  require view.is_against(rivals),
    every lane in 0..lane_count { view.are_outcomes(card, outcomes, quarter, smaller, lane) }
  claim every measure: Measure {
    measure.of_block(view.block, rivals, card)
      == measure.of_score(view.rivals_score)
        + of_counted(measure, count => size_of(outcomes.lanes_for(count)))
        + if measure is :prize {
          whole_prize / 4 * size_of(quarter) + shares_of(smaller, view.rivals.cards)
        } else {
          0
        }
  } by {
    each_lane_adds_its_game(view, measure, rivals, card, outcomes, quarter, smaller, lane_count)
  }
}
