// Vectors whose lanes are one bit wide, so that one instruction works on 512 parties.
//
// A number for each lane is kept as a slice of vectors, which has the numbers' lowest bits first.
import masks

pub const lane_count = 512
pub const word_count = lane_count / 64
pub type Lane = Int where 0 <= it < lane_count

// A set of lanes. Lane i is bit i % 64 of word i / 64.
pub type Lanes = [u64; word_count]

pub const no_lanes: Lanes = [0; word_count]
pub const all_lanes: Lanes = [u64.max_value(); word_count]

pub inline fn has(lanes: Lanes, lane: Lane) -> Bool { (lanes[lane >> 6] >> (lane & 63)) & 1 == 1 }

pub inline fn both(a: Lanes, b: Lanes) -> Lanes {
  var lanes = no_lanes
  for k in 0..word_count { lanes[k] = a[k] & b[k] }
  lanes
}

pub inline fn either(a: Lanes, b: Lanes) -> Lanes {
  var lanes = no_lanes
  for k in 0..word_count { lanes[k] = a[k] | b[k] }
  lanes
}

pub inline fn others(a: Lanes) -> Lanes {
  var lanes = no_lanes
  for k in 0..word_count { lanes[k] = ~a[k] }
  lanes
}

// Returns the lanes of `yes` that are in `which`, and those of `no` that aren't.
pub inline fn choose(which: Lanes, yes: Lanes, no: Lanes) -> Lanes {
  either(both(which, yes), both(others(which), no))
}

// Returns the lanes that are in one or three of these.
pub inline fn odd(a: Lanes, b: Lanes, c: Lanes) -> Lanes {
  var lanes = no_lanes
  for k in 0..word_count { lanes[k] = a[k] ^ b[k] ^ c[k] }
  lanes
}

pub inline fn is_empty(lanes: Lanes) -> Bool {
  var found: u8 = 0
  for k in 0..word_count {
    found |= if lanes[k] != 0 { u8(1) << k } else { 0 }
  }

  found == 0
}

pub inline fn count(lanes: Lanes) -> Int {
  var sum: u64 = 0
  for k in 0..word_count { sum += u64(lanes[k].count_ones()) }
  Int(sum)
}

pub inline fn first(lanes: Lanes) -> Lane? {
  word = try lanes.find_where(bits => bits != 0)
  64 * word + lanes[word].trailing_zeros()
}

// Compares two numbers by one more of their bits, going from the lowest bit to the highest.
// `so_far` and the result are the lanes where a is below b.
pub inline fn below_by_bit(a: Lanes, b: Lanes, so_far: Lanes) -> Lanes {
  var lanes = no_lanes
  for k in 0..word_count { lanes[k] = (~a[k] & b[k]) | (so_far[k] & (~a[k] | b[k])) }
  lanes
}

// A number for each lane, of up to 16 bits, that can be kept in registers.
pub type Numbers = [Lanes; 16]

// Returns the lanes where a is below b, going by just the bits from `lowest` up to `width`. In the
// lanes of `or_equal`, it counts as below if those are all the same.
pub inline fn below(a: [Lanes], b: Numbers, lowest: Int, width: Int, or_equal: Lanes) -> Lanes {
  var lanes = or_equal
  for bit in lowest..width { lanes = below_by_bit(a[bit], b[bit], lanes) }
  lanes
}

// Returns each lane's number. It can have up to 16 bits.
pub inline fn unpack(numbers: [Lanes]) -> [u16; lane_count] {
  require numbers.size <= 16

  var unpacked = [u16(0); lane_count]
  for word in 0..word_count {
    var low = [u16(0); 32], high = [u16(0); 32]
    for bits in reverse numbers {
      (low_bits, high_bits) = (u32.wrap(bits[word]), u32(bits[word] >> 32))
      for k in 0..32 { low[k] = append_bit(low[k], (low_bits >> k) & 1 == 1) }
      for k in 0..32 { high[k] = append_bit(high[k], (high_bits >> k) & 1 == 1) }
    }

    for k in 0..32 { unpacked[64 * word + k] = low[k] }
    for k in 0..32 { unpacked[64 * word + 32 + k] = high[k] }
  }

  unpacked
}

inline fn append_bit(number: u16, bit: Bool) -> u16 {
  doubled = number <<% 1
  if bit { doubled | 1 } else { doubled }
}

// Returns one word of a set of lanes: those of these 64 whose number has the bit.
pub inline fn pack_bit(numbers: [u16; 64], bit: Int) -> u64 {
  require 0 <= bit < 16

  value = u16(1) << bit
  masks.bitmask_x64(k => numbers[k] & value != 0)
}
