// Lemmas about finding a block's winners, and adding up their games.
part of odds

// True if the number's bits below `end` have been set in these lanes, and nothing else has changed.
spec fn has_bits(now: [Lanes], before: [Lanes], number: u16, which: Lanes, end: Int) -> Bool {
  now.size == before.size and every bit in 0..now.size {
    every lane in 0..lane_count {
      is_in(now[bit], lane)
        == (is_in(before[bit], lane) or (bit < end and is_set(number, bit) and is_in(which, lane)))
    }
  }
}

// True if those of these lanes that had 0 now have the number, and the other lanes are as they
// were.
spec fn is_written(now: [Lanes], before: [Lanes], number: u16, which: Lanes) -> Bool {
  every lane in 0..lane_count {
    if is_in(which, lane) {
      number_in(before, lane) != 0 or number_in(now, lane) == number
    } else {
      number_in(now, lane) == number_in(before, lane)
    }
  }
}

proof fn all_bits_written(now: [Lanes], before: [Lanes], number: u16, which: Lanes) {
  require now.size <= 16, number < 1 << now.size, has_bits(now, before, number, which, 16)
  claim is_written(now, before, number, which)

  prove every lane in 0..lane_count {
    if is_in(which, lane) {
      number_in(before, lane) != 0 or number_in(now, lane) == number
    } else {
      number_in(now, lane) == number_in(before, lane)
    }
  } by {
    lanes.same_bits(number_in(now, lane), number)
    lanes.same_bits(number_in(now, lane), number_in(before, lane))
  }
}

// What a lane's game adds to a count, apart from ties.
spec fn in_lane(
  count: Count,
  turns: [u16; lane_count],
  presents: [u16; lane_count],
  lane: Int,
) -> Int {
  if 0 <= lane < lane_count { count.of_game(turns[lane], presents[lane], 0) } else { 0 }
}

spec fn over_lanes(
  count: Count,
  turns: [u16; lane_count],
  presents: [u16; lane_count],
  end: Int,
) -> Int {
  range_list(0, end).sum(lane => in_lane(count, turns, presents, lane))
}

spec fn over_parties(
  count: Count,
  turns: [u16; lane_count],
  presents: [u16; lane_count],
  end: Int,
) -> Int {
  if not (0 < end <= lane_count) { return 0 }
  over_parties(count, turns, presents, end - 1) + in_lane(count, turns, presents, lane_of(end - 1))
}

// Each party has one lane, so going through those that are used meets each party once.
proof fn each_party_once(
  count: Count,
  turns: [u16; lane_count],
  presents: [u16; lane_count],
  end: Int,
) {
  require 0 <= end <= lane_count
  decreases end
  claim over_parties(count, turns, presents, end)
    == range_list(0, lane_count).sum(lane => if blocks.party_in(lane) < end {
      in_lane(count, turns, presents, lane)
    } else {
      0
    })

  if end > 0 {
    each_party_once(count, turns, presents, end - 1)
    sum_differs_at(
      range_list(0, lane_count),
      lane_of(end - 1),
      lane => if lane % 16 * 32 + lane / 16 < end {
        in_lane(count, turns, presents, lane)
      } else {
        0
      },
      lane => if lane % 16 * 32 + lane / 16 < end - 1 {
        in_lane(count, turns, presents, lane)
      } else {
        0
      },
    )
  }
}

proof fn every_game_ends(turns: [u16; lane_count], presents: [u16; lane_count], end: Int) {
  require 0 <= end <= lane_count
  claim end
    == over_parties(:games(:early), turns, presents, end)
      + over_parties(:games(:third_quarter), turns, presents, end)
      + over_parties(:games(:last_quarter), turns, presents, end)
      + over_parties(:games(:no_winner), turns, presents, end)
}

spec fn only_these_are_won(turns: [u16; lane_count], count: Int) -> Bool {
  every lane in 0..lane_count { blocks.party_in(lane) < count or turns[lane] == 0 }
}

// The lanes that aren't used have no winner, so they only matter to the count of those games.
proof fn lanes_add_up(
  count: Count,
  turns: [u16; lane_count],
  presents: [u16; lane_count],
  end: Int,
) {
  require 0 <= end <= lane_count
  require only_these_are_won(turns, end)
  claim over_parties(count, turns, presents, end) == match count {
    :ties => 0
    :games(:no_winner) => end
      - over_lanes(:games(:early), turns, presents, lane_count)
      - over_lanes(:games(:third_quarter), turns, presents, lane_count)
      - over_lanes(:games(:last_quarter), turns, presents, lane_count)
    else => over_lanes(count, turns, presents, lane_count)
  }

  every_game_ends(turns, presents, end)
  prove every kind: Count {
    kind is :games(:no_winner)
      or over_parties(kind, turns, presents, end) == over_lanes(kind, turns, presents, lane_count)
  } by {
    each_party_once(kind, turns, presents, end)
  }
}

// Returns how many of a batch's first `end` games are ties.
spec fn ties_in(wins: [Lanes], batch: Int, end: Int) -> Int {
  if not (0 <= batch < batches_per_block and 0 < end <= batch_size) { return 0 }
  ties_in(wins, batch, end - 1) + Int(winner_count(wins, lane_of(batch * batch_size + end - 1)) > 1)
}

spec fn with_share(prizes: F64, wins: [Lanes], lane: Int, guest: Int) -> F64 {
  opaque

  claim if identical(result, -0.0) { identical(prizes, -0.0) }

  if 0 <= guest < wins.size and is_in(wins[guest], lane) {
    prizes + totals.share(winner_count(wins, lane))
  } else {
    prizes
  }
}

// Adds a guest's prizes from a batch's first `end` games.
spec fn with_shares(prizes: F64, wins: [Lanes], batch: Int, end: Int, guest: Int) -> F64 {
  claim if identical(result, -0.0) { identical(prizes, -0.0) }

  if not (0 <= batch < batches_per_block and 0 < end <= batch_size) { return prizes }
  with_share(
    with_shares(prizes, wins, batch, end - 1, guest),
    wins,
    lane_of(batch * batch_size + end - 1),
    guest,
  )
}

// A game with no winner adds 0.0 to the first guest's prizes, which would only change -0.0.
spec fn have_prizes(now: [F64], before: [F64], wins: [Lanes], batch: Int, end: Int) -> Bool {
  now.size == before.size and every guest, prizes in now {
    identical(before[guest], -0.0)
      or identical(prizes, with_shares(before[guest], wins, batch, end, guest))
  }
}

proof fn simple_shares(count: u16) {
  claim if count == 0 { identical(F64(count), 0.0) }
  claim if count == 1 { identical(F64(count), totals.share(1)) }
  claim identical(0.5, totals.share(2))
}

proof fn no_other_winner(wins: [Lanes], lane: Int, first: Int, second: Int) {
  require are_named(wins, lane, first, second)

  spec count = winner_count(wins, lane)
  claim every guest, won in wins {
    if count <= 2 and is_in(won, lane) {
      (count > 0 and guest == first) or (count == 2 and guest == second)
    }
  }
}
