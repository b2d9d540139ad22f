// Lemmas about finding a block's winners, and adding up their games.
part of odds

// True if the number's bits below `end` have been set in these lanes, and nothing else has changed.
spec fn has_bits(now: [Lanes], before: [Lanes], number: u16, which: Lanes, end: Int) -> Bool {
  now.size == before.size and every bit in 0..now.size {
    every lane in 0..lane_count {
      is_in(now[bit], lane)
        == (is_in(before[bit], lane) or (bit < end and is_set(number, bit) and is_in(which, lane)))
    }
  }
}

// True if those of these lanes that had 0 now have the number, and the other lanes are as they
// were.
spec fn is_written(now: [Lanes], before: [Lanes], number: u16, which: Lanes) -> Bool {
  every lane in 0..lane_count {
    if is_in(which, lane) {
      number_in(before, lane) != 0 or number_in(now, lane) == number
    } else {
      number_in(now, lane) == number_in(before, lane)
    }
  }
}

proof fn all_bits_written(now: [Lanes], before: [Lanes], number: u16, which: Lanes) {
  require now.size <= 16, number < 1 << now.size, has_bits(now, before, number, which, 16)
  claim is_written(now, before, number, which)

  lanes.fits_in(number, now.size)
  lanes.fits_in(0, 0)
  prove every lane in 0..lane_count {
    if is_in(which, lane) {
      number_in(before, lane) != 0 or number_in(now, lane) == number
    } else {
      number_in(now, lane) == number_in(before, lane)
    }
  } by {
    lanes.same_bits(number_in(now, lane), number)
    lanes.same_bits(number_in(now, lane), number_in(before, lane))
  }
}
