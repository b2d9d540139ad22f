// Random generators that are set up to give a chosen number, for cases too rare to meet by chance.
import random { Rng }

// Returns a generator that gives this number after `earlier` others, by running one backward.
pub fn about_to_give(number: u64, earlier: Int) -> Rng {
  // These constants are the inverses of 9 and 5.
  var b = (number *% 0x8e38_e38e_38e3_8e39).rotate_right(7) *% 0xcccc_cccc_cccc_cccd
  var a: u64 = 0x1234_5678_9abc_def1, c: u64 = 0xfedc_ba98_7654_3211, d: u64 = 0x0f1e_2d3c_4b5a_6978
  for _ in 0..earlier {
    (mixed, shifted) = (d.rotate_right(45), b ^ c)
    old_b = shifted ^ (shifted <<% 17) ^ (shifted <<% 34) ^ (shifted <<% 51)
    (a, b, c, d) = (a ^ mixed, old_b, b ^ old_b ^ a ^ mixed, mixed ^ old_b)
  }

  rng = Rng.from_stand_in((a, b, c, d)) else panic("the state isn't zero")
  var check = copy rng
  for _ in 0..earlier { _ = check.next() }
  expect check.next() == number
  rng
}
