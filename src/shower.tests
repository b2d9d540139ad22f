import random
import ./cards { Card }

fn numbered(noun: Str, count: Size) -> List<Text> { List.filled_by(count, i => "{noun} {i}") }

fn random_shower(seed: Int) -> Shower {
  var rng = random.new(seed)
  gifts = numbered("Bébé toy", rng.between(24, 40))
  count = rng.between(1, 4)
  guests = Guests { count, names: numbered("Guest", count * rng.below(2)) }
  Shower { gifts, guests, set: CardSet.random(gifts.size, count, edit rng) }
}

test "a shower reads back as it was saved" (seed: Int) {
  shower = random_shower(seed)
  expect decode(shower.encode()) == shower
}

test "one that's cut short anywhere, or has more after it, is refused" {
  saved = random_shower(1).encode()
  for size in 0..saved.size { expect decode(saved[..size]) is none }
  expect decode(saved + [0]) is none
}

test "so is one with any bit changed" {
  saved = random_shower(1).encode()
  for bit in 0..8 * saved.size {
    var damaged = copy saved
    damaged[bit / 8] ^= u8(1 << (bit % 8))
    expect decode(damaged) is none
  }
}

// The first gifts in order, except for the one in the last slot.
fn ending_in(last: Gift) -> [Gift; slot_count] {
  var gifts = Card.in_order().gifts
  gifts[slot_count - 1] = last
  gifts
}

fn is_accepted(saved: Saved) -> Bool { decode(with_checksum(bytes.encode(saved))) is not none }

test "one that breaks a rule is refused, even with the right checksum" {
  good = Saved { gifts: numbered("Gift", 25), guests: [], cards: [ending_in(23), ending_in(24)] }
  expect is_accepted(good) and is_accepted(Saved { ..good, guests: ["Ann", "Bo"] })
  expect is_accepted(Saved { ..good, guests: ["O'Neil", "O’Neil"] })

  expect not is_accepted(
    each(
      Saved { ..good, cards: [ending_in(23), ending_in(0)] },
      Saved { ..good, cards: [ending_in(23), ending_in(25)] },
      Saved { ..good, cards: [ending_in(23), ending_in(24), ending_in(23)] },
      Saved { ..good, cards: [] },
      Saved { ..good, gifts: numbered("Gift", 23) },
      Saved { ..good, gifts: numbered("Gift", 24) + ["GIFT3"] },
      Saved { ..good, gifts: numbered("Gift", 24) + [""] },
      Saved { ..good, guests: ["Ann"] },
      Saved { ..good, guests: ["Ann", "ann"] },
      Saved { ..good, guests: ["Ann", "Bo\u{1b}[2J"] },
    )
  )
}
