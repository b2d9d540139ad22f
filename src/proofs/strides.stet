// Why strides that halve each time find the time of a first line, from its highest bit down.
import ../lanes { Lanes, Numbers, from_bit, is_in, is_set, lane_count, number_in }

// True if the lane's bits from `bit` up are those of `goal`, and the others are still 0. The lane
// is in `won` if any of those strides reached the goal.
pub spec fn is_found(
  time: Numbers,
  won: Lanes,
  lane: Int,
  goal: u16,
  bit: Int,
  width: Int,
) -> Bool {
  (every b in 0..16 {
    is_in(time[b], lane) == (bit <= b < width and is_set(goal, b))
  }) and is_in(won, lane) == any b in bit..width { not is_set(goal, b) }
}

// Returns the last time that the stride for this bit marks.
pub spec fn end(time: Numbers, lane: Int, bit: Int, width: Int) -> Int {
  opaque

  if 0 <= bit < width <= 16 { with_low_bits(number_in(time[..width], lane), bit) } else { 0 }
}

spec fn with_low_bits(number: u16, bit: Int) -> Int {
  require 0 <= bit < 16

  number | ((u16(1) << bit) - 1)
}

// Leaving out the low bits, as `below` does, compares a time with the stride's end.
pub proof fn compare(time: Numbers, bit: Int, width: Int) {
  require 0 <= bit < width <= 16
  claim every lane in 0..lane_count {
    every other: u16 {
      (from_bit(other, bit) <= from_bit(number_in(time[..width], lane), bit))
        == (other <= end(time, lane, bit, width))
    }
  }
}

// A stride reaches the goal just if the goal has a 0 at that bit.
pub proof fn next(time: Numbers, won: Lanes, bit: Int, width: Int, goal: fn(Int) -> u16) {
  require 0 <= bit < width <= 16
  require every lane in 0..lane_count {
    is_found(time, won, lane, goal(lane), bit + 1, width) and goal(lane) < 1 << width
  }

  claim every lane in 0..lane_count {
    (goal(lane) <= end(time, lane, bit, width)) == not is_set(goal(lane), bit)
      and end(time, lane, bit, width) < (1 << width) - 1
  } by {
    next_one(number_in(time[..width], lane), goal(lane), bit, width)
  }
}

proof fn next_one(found: u16, goal: u16, bit: Int, width: Int) {
  require 0 <= bit < width <= 16, goal < 1 << width
  require every b in 0..16 { is_set(found, b) == (bit < b < width and is_set(goal, b)) }
  claim (goal <= with_low_bits(found, bit)) == not is_set(goal, bit) by bits
  claim with_low_bits(found, bit) < (1 << width) - 1 by bits
}

// After the last stride the time is the goal, and a lane has won unless that has every bit set.
pub proof fn done(time: Numbers, won: Lanes, width: Int, goal: fn(Int) -> u16) {
  require 0 <= width <= 16
  require every lane in 0..lane_count {
    is_found(time, won, lane, goal(lane), 0, width) and goal(lane) < 1 << width
  }

  claim every lane in 0..lane_count {
    number_in(time[..width], lane) == goal(lane)
      and is_in(won, lane) == (goal(lane) != (1 << width) - 1)
  } by {
    lanes.fits_in(goal(lane), width)
    lanes.same_bits(number_in(time[..width], lane), goal(lane))
    lanes.all_set(goal(lane), width)
  }
}
