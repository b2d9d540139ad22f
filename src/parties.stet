// Random parties: which gifts come, and the order that they're opened in.
import random { Rng }
import ./blocks { Block, Party, batch_size, batches_per_block }
import ./cards { Gift }
import ./lane_parties
import ./gifts { Chance, certain }
import ./lanes { Lane, Word, lane_count, word_count }
import ./specs/luck

// What some random numbers are for. Each purpose has its own streams of them.
pub type Purpose = arranging | practice | finals | fresh

// An endless supply of parties, in numbered batches.
pub type Source { seed: Int, purpose: Purpose }

// The parties that swaps are tried on.
pub fn practice(seed: Int) -> Source {
  claim result.purpose is :practice

  Source { seed, purpose: :practice }
}

// The parties that decide among the search's last few sets of cards.
pub fn finals(seed: Int) -> Source {
  claim result.purpose is :finals

  Source { seed, purpose: :finals }
}

// The parties that the printed odds come from. package.stet lets only the report call this, so the
// search can't see them.
pub fn fresh(seed: Int) -> Source {
  claim result.purpose is :fresh

  Source { seed, purpose: :fresh }
}

// Returns a generator for dealing cards or picking squares to swap.
pub fn arranging(seed: Int, number: Size) -> Rng {
  claim before random.stream(_, index) { index % Purpose.all.size == Int(Purpose.arranging) }

  random.stream(seed, stream_index(:arranging, number))
}

// Returns the source's nth party, counting on from one batch to the next.
pub spec fn Source.party(self, chances: [Chance], n: Int) -> [Gift] {
  opaque

  claim result.size <= chances.size

  if not (0 <= n < batch_size * ((1 << 56) + 1)) { return [] }
  luck.nth_party(chances, @stream(n / batch_size), n % batch_size)
}

// Returns a lane's party, in a block of `count` that starts with batch number `first`.
pub spec fn Source.in_lane(self, chances: [Chance], first: Int, count: Int, lane: Lane) -> [Gift] {
  n = blocks.party_in(lane)
  if n < count { @party(chances, first * batch_size + n) } else { [] }
}

// Returns a batch of parties, drawn one at a time.
pub fn Source.batch(self, chances: [Chance], number: Size) -> List<Party> {
  claim before random.stream(_, index) { index == stream_index(@purpose, number) }
  claim result.size == batch_size
  claim every at, party in result { party == @party(chances, number * batch_size + at) }

  var rng = @stream(number), parties = List<Party>()
  for done in 0..batch_size {
    invariant rng == luck.after_parties(chances, @stream(number), done)
    invariant parties.size == done
      and every at, party in parties { party == luck.nth_party(chances, @stream(number), at) }

    parties.push(random_party(chances, edit rng))
  }

  parties
}

// Returns `count` parties, starting with those of batch number `first`. They depend only on the
// arguments, so any core can draw them.
pub fn Source.block(self, chances: [Chance], first: Size, count: Int) -> Block {
  require 0 <= count <= lane_count
  claim before random.stream(_, index) {
    index % Purpose.all.size == Int(@purpose)
      and first <= index / Purpose.all.size < first + batches_per_block
  }

  claim result.gift_count == chances.size
  claim every lane in 0..lane_count { result.holds(lane, @in_lane(chances, first, count, lane)) }

  rngs = List.filled_by(batches_per_block, i => @stream(first + i))
  prove every lane in 0..lane_count {
    luck.in_lane(chances, rngs, count, lane) == @in_lane(chances, first, count, lane)
  }

  if chances.size <= lane_parties.max_gifts_in_lanes
      and lane_parties.block(chances, rngs, count) is some(drawn) {
    return drawn
  }

  one_at_a_time(chances, rngs, count)
}

// Returns the first `count` parties of these generators' batches.
fn one_at_a_time(chances: [Chance], take rngs: List<Rng>, count: Int) -> Block {
  require rngs.size == batches_per_block
  claim result.gift_count == chances.size
  claim every lane in 0..lane_count { result.holds(lane, luck.in_lane(chances, rngs, count, lane)) }

  var block = Block.blank(chances.size), times = List.filled(chances.size, [u16(0); 64])
  for word in 0..word_count {
    invariant every lane in 0..64 * word {
      block.holds(lane, luck.in_lane(chances, old rngs, count, lane))
    }

    row = draw_row(chances, proof_only(old rngs), edit rngs, count, word)
    spec before = block
    block.set_parties(word, row, edit times)
    proof blocks.other_words_stay(before, block, word)
  }

  block
}

// Draws the parties for one word of a block's lanes. A lane that isn't used gets no presents.
fn draw_row(
  chances: [Chance],
  starts: ProofOnly<List<Rng>>,
  edit rngs: [Rng],
  count: Int,
  word: Word,
) -> List<Party> {
  proved require luck.are_ready(chances, starts, count, 64 * word, rngs)
  claim luck.are_ready(chances, starts, count, 64 * word + 64, rngs)
  claim result.size == 64
  claim every k, party in result { party == luck.in_lane(chances, starts, count, 64 * word + k) }

  var row = List<Party>()
  for lane in 64 * word..64 * word + 64 {
    is_used = blocks.party_in(lane) < count
    row.push(if is_used { random_party(chances, edit rngs[lane % batches_per_block]) } else { [] })
  }

  row
}

fn Source.stream(self, number: Size) -> Rng { random.stream(@seed, stream_index(@purpose, number)) }

fn stream_index(purpose: Purpose, number: Size) -> Int { number * Purpose.all.size + Int(purpose) }

// No two purposes, and no two batches, draw on the same stream.
pub proof fn no_stream_is_shared(a: Purpose, a_number: Size, b: Purpose, b_number: Size) {
  claim if stream_index(a, a_number) == stream_index(b, b_number) {
    a == b and a_number == b_number
  }
}

pub fn random_party(chances: [Chance], edit rng: Rng) -> Party {
  claim result == luck.party(chances, old rng), rng == luck.after_party(chances, old rng)

  // Whether a gift comes is hard to predict, so each one is stored, and only counted if it does.
  var presents = List.filled(chances.size, Gift(0)), count = 0
  for gift, chance in chances {
    invariant rng == luck.after_gifts(old rng, gift)
    invariant 0 <= count <= gift and presents[..count] == luck.arrivals(chances, old rng, gift)

    presents[count] = Gift(gift)
    count += Int(rng.below(certain) < chance)
  }

  presents.truncate(count)

  // This is Rng.shuffle, whose picks a claim can't name.
  spec start = rng
  for at in reverse 1..max(count, 1) {
    invariant presents.size == count and rng == luck.after_picks(start, count, at)
    invariant luck.shuffled(presents, start, at) == luck.party(chances, old rng)

    presents.swap(at, rng.below(at + 1))
  }

  presents
}
