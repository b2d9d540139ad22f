// Vectors whose lanes are one bit wide, so that one instruction works on 512 parties.
//
// A number for each lane is kept as a slice of vectors, which has the numbers' lowest bits first.
part proofs/lanes

import masks

pub const lane_count = 512
pub const word_count = lane_count / 64
pub type Lane = Int where 0 <= it < lane_count
pub type Word = Int where 0 <= it < word_count

// A set of lanes. Lane i is bit i % 64 of word i / 64.
pub type Lanes = [u64; word_count]

pub const no_lanes: Lanes = [0; word_count]
pub const all_lanes: Lanes = [u64.max_value(); word_count]

// The claims say what a vector means, one lane at a time, by these two functions.
pub spec fn is_in(lanes: Lanes, lane: Int) -> Bool {
  opaque

  0 <= lane < lane_count and has_bit(lanes[lane / 64], lane % 64)
}

// Returns one lane's number, from up to 16 vectors.
pub spec fn number_in(bits: [Lanes], lane: Int) -> u16 {
  opaque

  claim every bit in 0..16 {
    is_set(result, bit) == (bit < bits.size and is_in(bits[bit], lane))
  }

  masks.bitmask_x16(bit => bit < bits.size and is_in(bits[bit], lane))
}

pub spec fn is_set(number: u16, bit: Int) -> Bool {
  opaque

  0 <= bit < 16 and (number >> bit) & 1 == 1
}

// Returns the number without its bits below this one.
pub spec fn from_bit(number: u16, lowest: Int) -> Int {
  opaque

  claim if lowest == 0 { result == number }

  if 0 <= lowest < 16 { number >> lowest } else { 0 }
}

pub inline fn has(lanes: Lanes, lane: Lane) -> Bool {
  claim result == is_in(lanes, lane)

  (lanes[lane >> 6] >> (lane & 63)) & 1 == 1
}

pub inline fn both(a: Lanes, b: Lanes) -> Lanes {
  claim every lane in 0..lane_count { is_in(result, lane) == (is_in(a, lane) and is_in(b, lane)) }

  var lanes = no_lanes
  for k in 0..word_count { lanes[k] = a[k] & b[k] }
  lanes
}

pub inline fn either(a: Lanes, b: Lanes) -> Lanes {
  claim every lane in 0..lane_count { is_in(result, lane) == (is_in(a, lane) or is_in(b, lane)) }

  var lanes = no_lanes
  for k in 0..word_count { lanes[k] = a[k] | b[k] }
  lanes
}

pub inline fn others(a: Lanes) -> Lanes {
  claim every lane in 0..lane_count { is_in(result, lane) == not is_in(a, lane) }

  var lanes = no_lanes
  for k in 0..word_count { lanes[k] = ~a[k] }
  lanes
}

// Returns the lanes of `yes` that are in `which`, and those of `no` that aren't.
pub inline fn choose(which: Lanes, yes: Lanes, no: Lanes) -> Lanes {
  claim every lane in 0..lane_count {
    is_in(result, lane) == if is_in(which, lane) { is_in(yes, lane) } else { is_in(no, lane) }
  }

  either(both(which, yes), both(others(which), no))
}

// Returns the lanes that are in one or three of these.
pub inline fn odd(a: Lanes, b: Lanes, c: Lanes) -> Lanes {
  claim every lane in 0..lane_count {
    is_in(result, lane) == ((is_in(a, lane) != is_in(b, lane)) != is_in(c, lane))
  }

  var lanes = no_lanes
  for k in 0..word_count { lanes[k] = a[k] ^ b[k] ^ c[k] }
  lanes
}

pub inline fn is_empty(lanes: Lanes) -> Bool {
  claim result == (lanes == no_lanes)

  var found: u8 = 0
  for k in 0..word_count {
    found |= if lanes[k] != 0 { u8(1) << k } else { 0 }
  }

  found == 0
}

// Returns how many of the first `end` lanes are in the set.
pub spec fn count_to(lanes: Lanes, end: Int) -> Int {
  claim 0 <= result <= max(end, 0)

  if end <= 0 { 0 } else { count_to(lanes, end - 1) + Int(is_in(lanes, end - 1)) }
}

pub spec fn size_of(lanes: Lanes) -> Int {
  opaque

  count_to(lanes, lane_count)
}

pub inline fn count(lanes: Lanes) -> Int {
  claim result == size_of(lanes) by { size_by_words(lanes) }

  var sum: u64 = 0
  for k in 0..word_count { sum += u64(lanes[k].count_ones()) }
  Int(sum)
}

pub inline fn first(lanes: Lanes) -> Lane? {
  claim (result is none) == (lanes == no_lanes)

  word = try lanes.find_where(bits => bits != 0)
  64 * word + lanes[word].trailing_zeros()
}

// Compares two numbers by one more of their bits, going from the lowest bit to the highest.
// `so_far` and the result are the lanes where a is below b.
pub inline fn below_by_bit(a: Lanes, b: Lanes, so_far: Lanes) -> Lanes {
  claim every lane in 0..lane_count {
    is_in(result, lane)
      == if is_in(a, lane) == is_in(b, lane) { is_in(so_far, lane) } else { is_in(b, lane) }
  }

  var lanes = no_lanes
  for k in 0..word_count { lanes[k] = (~a[k] & b[k]) | (so_far[k] & (~a[k] | b[k])) }
  lanes
}

pub spec fn is_below(a: Int, b: Int, or_equal: Bool) -> Bool { a < b or (or_equal and a == b) }

// A number for each lane, of up to 16 bits, that can be kept in registers.
pub type Numbers = [Lanes; 16]

// Returns the lanes where a is below b, going by just the bits from `lowest` up to `width`. In the
// lanes of `or_equal`, it counts as below if those are all the same.
pub inline fn below(a: [Lanes], b: Numbers, lowest: Int, width: Int, or_equal: Lanes) -> Lanes {
  proved require 0 <= lowest < width <= 16, a.size == width
  claim every lane in 0..lane_count {
    is_in(result, lane) == is_below(
      from_bit(number_in(a, lane), lowest),
      from_bit(number_in(b[..width], lane), lowest),
      is_in(or_equal, lane),
    )
  }

  var lanes = or_equal
  for bit in lowest..width {
    invariant every lane in 0..lane_count {
      is_in(lanes, lane) == is_below_by_bits(
        number_in(a, lane),
        number_in(b[..width], lane),
        lowest,
        bit,
        is_in(or_equal, lane),
      )
    }

    lanes = below_by_bit(a[bit], b[bit], lanes)
  }

  proof bits_compare(a, b[..width], lowest)
  lanes
}

// Keeps the numbers in some lanes, and gives the others new ones.
pub inline fn replace_others(edit numbers: [Lanes], kept: Lanes, new: [Lanes]) {
  proved require numbers.size == new.size
  claim every lane in 0..lane_count {
    number_in(numbers, lane)
      == if is_in(kept, lane) { number_in(old numbers, lane) } else { number_in(new, lane) }
  } by {
    same_bits(
      number_in(numbers, lane),
      if is_in(kept, lane) { number_in(old numbers, lane) } else { number_in(new, lane) },
    )
  }

  for bit, edit own in numbers {
    invariant every done in 0..bit {
      every lane in 0..lane_count {
        is_in(numbers[done], lane)
          == if is_in(kept, lane) {
            is_in((old numbers)[done], lane)
          } else {
            is_in(new[done], lane)
          }
      }
    }

    own = choose(kept, own, new[bit])
  }
}

// Adds b to a, counting each as 0 outside its own lanes. The sum is only right where it fits.
pub inline fn add(edit a: [Lanes], a_lanes: Lanes, b: [Lanes], b_lanes: Lanes) {
  proved require a.size <= 16
  claim every lane in 0..lane_count {
    sum = Int(number_if(old a, a_lanes, lane)) + number_if(b, b_lanes, lane)
    sum >= 1 << a.size or number_in(a, lane) == sum
  } by {
    sum_has_its_bits(
      number_in(a, lane),
      number_if(old a, a_lanes, lane),
      number_if(b, b_lanes, lane),
      a.size,
    )
  }

  var carry = no_lanes
  for bit, edit own in a {
    invariant every lane in 0..lane_count {
      (x, y) = (number_if(old a, a_lanes, lane), number_if(b, b_lanes, lane))
      is_in(carry, lane) == carries(x, y, bit)
        and every done in 0..bit { is_in(a[done], lane) == sum_bit(x, y, done) }
    }

    kept = both(a_lanes, own)
    taken = if bit < b.size { both(b_lanes, b[bit]) } else { no_lanes }
    own = odd(kept, taken, carry)
    carry = choose(kept, either(taken, carry), both(taken, carry))
  }
}

// Returns each lane's number. It can have up to 16 bits.
pub inline fn unpack(numbers: [Lanes]) -> [u16; lane_count] {
  require numbers.size <= 16
  claim every lane in 0..lane_count { result[lane] == number_in(numbers, lane) }

  var unpacked = [u16(0); lane_count]
  for word in 0..word_count {
    var low = [u16(0); 32], high = [u16(0); 32]
    prove every lane in 0..lane_count { from_bit(number_in(numbers, lane), numbers.size) == 0 }

    for bit, bits in reverse numbers {
      invariant every k in 0..32 { low[k] == from_bit(number_in(numbers, 64 * word + k), bit) }
      invariant every k in 0..32 {
        high[k] == from_bit(number_in(numbers, 64 * word + 32 + k), bit)
      }

      (low_bits, high_bits) = (u32.wrap(bits[word]), u32(bits[word] >> 32))
      proof halves_of_word(bits, word)
      proof appending_a_bit(bit)
      for k in 0..32 { low[k] = append_bit(low[k], (low_bits >> k) & 1 == 1) }
      for k in 0..32 { high[k] = append_bit(high[k], (high_bits >> k) & 1 == 1) }
    }

    for k in 0..32 { unpacked[64 * word + k] = low[k] }
    for k in 0..32 { unpacked[64 * word + 32 + k] = high[k] }
  }

  unpacked
}

inline fn append_bit(number: u16, bit: Bool) -> u16 {
  doubled = number <<% 1
  if bit { doubled | 1 } else { doubled }
}

// Returns one word of a set of lanes: those of these 64 whose number has the bit.
pub inline fn pack_bit(numbers: [u16; 64], bit: Int) -> u64 {
  require 0 <= bit < 16
  claim every k in 0..64 { has_bit(result, k) == is_set(numbers[k], bit) }

  value = u16(1) << bit
  masks.bitmask_x64(k => numbers[k] & value != 0)
}
