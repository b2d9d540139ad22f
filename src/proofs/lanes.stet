// Lemmas about vectors and the numbers in them.
part of lanes

pub proof fn no_lanes_and_all_lanes(lane: Int) {
  about is_in(no_lanes, lane)
  claim not is_in(no_lanes, lane)
}

pub proof fn all_lanes_has_each(lane: Int) {
  about is_in(all_lanes, lane)
  claim is_in(all_lanes, lane) == (0 <= lane < lane_count)
}

pub proof fn same_bits(a: u16, b: u16) {
  claim if every bit in 0..16 { is_set(a, bit) == is_set(b, bit) } { a == b } by bits
}

pub proof fn fits_in(number: u16, width: Int) {
  require 0 <= width <= 16
  claim (number < 1 << width)
    == every bit in 0..16 { bit < width or not is_set(number, bit) } by bits
}

// What comparing the bits from `lowest` up to `end` gives, if they're taken one at a time.
pub spec fn is_below_by_bits(a: u16, b: u16, lowest: Int, end: Int, or_equal: Bool) -> Bool {
  decreases end - lowest

  if end <= lowest { return or_equal }
  if is_set(a, end - 1) != is_set(b, end - 1) { return is_set(b, end - 1) }
  is_below_by_bits(a, b, lowest, end - 1, or_equal)
}

spec fn field(number: u16, lowest: Int, end: Int) -> Int {
  require 0 <= lowest <= end <= 16

  (u32(number) & ((u32(1) << end) - 1)) >> lowest
}

proof fn fields_compare(a: u16, b: u16, lowest: Int, end: Int, or_equal: Bool) {
  require 0 <= lowest <= end <= 16
  decreases end
  claim is_below_by_bits(a, b, lowest, end, or_equal)
    == is_below(field(a, lowest, end), field(b, lowest, end), or_equal)

  if end > lowest {
    fields_compare(a, b, lowest, end - 1, or_equal)
    prove is_below(field(a, lowest, end), field(b, lowest, end), or_equal)
      == if is_set(a, end - 1) != is_set(b, end - 1) {
        is_set(b, end - 1)
      } else {
        is_below(field(a, lowest, end - 1), field(b, lowest, end - 1), or_equal)
      } by bits
  }
}

pub proof fn bits_compare(a: [Lanes], b: [Lanes], lowest: Int) {
  require 0 <= lowest < a.size <= 16, b.size == a.size
  claim every lane in 0..lane_count {
    every or_equal: Bool {
      is_below_by_bits(number_in(a, lane), number_in(b, lane), lowest, a.size, or_equal)
        == is_below(
          from_bit(number_in(a, lane), lowest),
          from_bit(number_in(b, lane), lowest),
          or_equal,
        )
    }
  } by {
    fits_in(number_in(a, lane), a.size)
    fits_in(number_in(b, lane), a.size)
    fields_compare(number_in(a, lane), number_in(b, lane), lowest, a.size, true)
    fields_compare(number_in(a, lane), number_in(b, lane), lowest, a.size, false)
  }
}

pub proof fn number_fits(bits: [Lanes], lane: Int) {
  require bits.size <= 16
  claim number_in(bits, lane) < 1 << bits.size
  claim from_bit(number_in(bits, lane), bits.size) == 0
}

proof fn halves_of_word(lanes: Lanes, word: Int) {
  require 0 <= word < word_count
  claim every k in 0..32 {
    ((u32.wrap(lanes[word]) >> k) & 1 == 1) == is_in(lanes, 64 * word + k)
  }

  claim every k in 0..32 {
    ((u32(lanes[word] >> 32) >> k) & 1 == 1) == is_in(lanes, 64 * word + 32 + k)
  }
}

proof fn appending_a_bit(bit: Int) {
  require 0 <= bit < 16
  claim every number: u16 {
    from_bit(number, bit) == append_bit(u16(from_bit(number, bit + 1)), is_set(number, bit))
  } by bits
}

pub proof fn all_set(number: u16, width: Int) {
  require 0 <= width <= 16, number < 1 << width
  claim (number == (1 << width) - 1)
    == every bit in 0..16 { bit >= width or is_set(number, bit) } by bits
}

pub proof fn spelled(bits: [Lanes], word: Word, k: Int, number: u16) {
  require 0 <= k < 64, bits.size <= 16, number < 1 << bits.size
  require every bit in 0..bits.size { has_bit(bits[bit][word], k) == is_set(number, bit) }
  claim number_in(bits, 64 * word + k) == number
}

pub proof fn zeros(bits: [Lanes]) {
  require every lanes in bits { lanes == no_lanes }
  claim every lane in 0..lane_count { number_in(bits, lane) == 0 }
}

pub proof fn two_bits(bits: [Lanes]) {
  require bits.size == 2
  claim every lane in 0..lane_count {
    number_in(bits, lane) == Int(is_in(bits[0], lane)) + 2 * Int(is_in(bits[1], lane))
  } by {
    number_fits(bits, lane)
  }
}

pub proof fn ones(bits: [Lanes]) {
  require bits.size <= 16, every lanes in bits { lanes == all_lanes }
  claim every lane in 0..lane_count { number_in(bits, lane) == (1 << bits.size) - 1 } by {
    all_set(number_in(bits, lane), bits.size)
  }
}

pub spec fn number_if(bits: [Lanes], lanes: Lanes, lane: Int) -> u16 {
  claim every bit in 0..16 {
    is_set(result, bit) == (is_in(lanes, lane) and is_set(number_in(bits, lane), bit))
  }

  if is_in(lanes, lane) { number_in(bits, lane) } else { 0 }
}

// Adding as it's done by hand.
spec fn carries(a: u16, b: u16, bit: Int) -> Bool {
  bit > 0
    and if is_set(a, bit - 1) == is_set(b, bit - 1) {
      is_set(a, bit - 1)
    } else {
      carries(a, b, bit - 1)
    }
}

spec fn sum_bit(a: u16, b: u16, bit: Int) -> Bool {
  (is_set(a, bit) != is_set(b, bit)) != carries(a, b, bit)
}

proof fn sum_has_its_bits(sum: u16, a: u16, b: u16, width: Int) {
  require 0 <= width <= 16,
    every bit in 0..16 { is_set(sum, bit) == (bit < width and sum_bit(a, b, bit)) }
  claim if a + b < 1 << width { sum == a + b }
}

proof fn ones_in_word(lanes: Lanes, word: Word, end: Int) {
  require 0 <= end <= 64
  decreases end
  claim count_to(lanes, 64 * word + end)
    == count_to(lanes, 64 * word) + count_ones(lanes[word], end)

  if end > 0 { ones_in_word(lanes, word, end - 1) }
}

pub proof fn size_by_words(lanes: Lanes) {
  claim size_of(lanes) == lanes.sum(word => word.count_ones())

  prove every word in 0..word_count {
    count_to(lanes, 64 * word + 64) == count_to(lanes, 64 * word) + lanes[word].count_ones()
  } by {
    ones_in_word(lanes, word, 64)
  }

  prove every word in 0..word_count + 1 {
    count_to(lanes, 64 * word) == lanes[..word].sum(bits => bits.count_ones())
  }
}

pub proof fn one_more_bit(number: u16, bit: Int) {
  require 0 <= bit < 16
  claim from_bit(number, bit) == 2 * from_bit(number, bit + 1) + Int(is_set(number, bit)) by bits
}
