import random

// Returns random numbers of this many bits, both as they are and packed.
fn any_numbers(width: Int, edit rng: random.Rng) -> (List<u16>, List<Lanes>) {
  numbers = List.filled_by(lane_count, _ => u16(rng.below(1 << width)))
  var packed = List.filled(width, no_lanes)
  for word in 0..word_count {
    var row = [u16(0); 64]
    for k in 0..64 { row[k] = numbers[64 * word + k] }
    for bit in 0..width { packed[bit][word] = pack_bit(row, bit) }
  }

  (numbers, packed)
}

test "numbers come back as they were packed" {
  var rng = random.new(1)
  (numbers, packed) = any_numbers(each(0, 1, 7, 16), edit rng)
  expect unpack(packed)[..] == numbers
}

test "comparing bit by bit finds the lanes whose number is lower" {
  width = each(1, 3, 16)
  or_equal = each(false, true)
  var rng = random.new(1), found = if or_equal { all_lanes } else { no_lanes }
  (a, a_bits) = any_numbers(width, edit rng)
  (b, b_bits) = any_numbers(width, edit rng)
  for bit in 0..width { found = below_by_bit(a_bits[bit], b_bits[bit], found) }
  for lane in 0..lane_count {
    expect has(found, lane) == (a[lane] < b[lane] or (or_equal and a[lane] == b[lane]))
  }
}
