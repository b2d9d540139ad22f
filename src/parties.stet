// Random parties: which gifts come, and the order that they're opened in.
import random { Rng }
import ./cards { Gift }
import ./gifts { Chance, certain }

// Parties are played this many at a time, one in each SIMD lane.
pub const lanes = 32

// The presents, in the order that they're opened. The first is opened on turn 1.
pub type Party = List<Gift>

// What some random numbers are for. Each purpose has its own streams of them, which is what keeps
// the games behind the printed odds apart from those that chose the cards.
pub type Purpose =
  | arranging  // dealing cards, and picking squares to swap
  | practice   // the games that cards are chosen by
  | fresh      // the games that the printed odds come from

pub fn generator(seed: Int, purpose: Purpose, number: Size) -> Rng {
  claim random.stream(seed: seed, index: stream_index(purpose, number)) returned _

  random.stream(seed, stream_index(purpose, number))
}

fn stream_index(purpose: Purpose, number: Size) -> Int { number * Purpose.all.size + Int(purpose) }

pub proof fn no_stream_is_shared(a: Purpose, a_number: Size, b: Purpose, b_number: Size) {
  claim if stream_index(a, a_number) == stream_index(b, b_number) {
    a == b and a_number == b_number
  }
}

// Returns a party for each lane. A batch depends only on the arguments, so any core can make it.
pub fn batch(chances: [Chance], seed: Int, purpose: Purpose, number: Size) -> List<Party> {
  var rng = generator(seed, purpose, number), parties = List<Party>()
  for _ in 0..lanes { parties.push(random_party(chances, edit rng)) }
  parties
}

fn random_party(chances: [Chance], edit rng: Rng) -> Party {
  // Whether a gift comes is hard to predict, so each one is stored, and only counted if it does.
  var presents = List.filled(chances.size, Gift(0)), count = 0
  for gift, chance in chances {
    presents[count] = Gift(gift)
    count += Int(rng.below(certain) < chance)
  }

  presents.truncate(count)
  rng.shuffle(edit presents)
  presents
}
