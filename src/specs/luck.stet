// The parties that a generator's numbers make, for claims to use. Both ways of drawing parties are
// proved to give these.
import random { Rng }
import ../blocks { batch_size, batches_per_block }
import ../cards { Gift }
import ../gifts { Chance, certain }
import ../lanes { Lane }

// Returns the generator's next number below n.
pub spec fn number_below(rng: Rng, n: Int) -> Int {
  opaque

  require 1 <= n <= 1 << 48
  claim 0 <= result < n

  var next = rng
  next.below(n)
}

// Returns the generator once it has given that number.
pub spec fn after_number(rng: Rng, n: Int) -> Rng {
  opaque

  require 1 <= n <= 1 << 48

  var next = rng
  _ = next.below(n)
  next
}

// A party first takes a number for each gift on the list, which says whether it comes.
pub spec fn after_gifts(rng: Rng, count: Int) -> Rng {
  if count <= 0 { rng } else { after_number(after_gifts(rng, count - 1), certain) }
}

pub spec fn comes(chances: [Chance], rng: Rng, gift: Int) -> Bool {
  0 <= gift < chances.size and number_below(after_gifts(rng, gift), certain) < chances[gift]
}

// Returns those of the first `count` gifts that come, in the list's order.
pub spec fn arrivals(chances: [Chance], rng: Rng, count: Int) -> [Gift] {
  claim result.size <= max(count, 0)

  if count <= 0 { return [] }
  earlier = arrivals(chances, rng, count - 1)
  if comes(chances, rng, count - 1) {
    earlier + [Gift.wrap(min(count - 1, 65_535))]
  } else {
    earlier
  }
}

// Then it shuffles them, from the last position down to the second. This returns the generator when
// just the first `left` of `size` positions are left.
pub spec fn after_picks(rng: Rng, size: Int, left: Int) -> Rng {
  decreases size - left

  if not (1 <= left < size <= 1 << 48) { return rng }
  after_number(after_picks(rng, size, left + 1), left + 1)
}

// Returns the position that the one at `at` is swapped with.
pub spec fn pick(rng: Rng, size: Int, at: Int) -> Int {
  opaque

  claim if at >= 0 { 0 <= result <= at }

  if 1 <= at < size <= 1 << 48 { number_below(after_picks(rng, size, at + 1), at + 1) } else { at }
}

// Makes the swaps of the first `left` positions.
pub spec fn shuffled(presents: [Gift], rng: Rng, left: Int) -> [Gift] {
  decreases left
  claim result.size == presents.size

  if not (1 < left <= presents.size) { return presents }
  shuffled(presents.swapped(left - 1, pick(rng, presents.size, left - 1)), rng, left - 1)
}

pub spec fn party(chances: [Chance], rng: Rng) -> [Gift] {
  opaque

  claim result.size == arrivals(chances, rng, chances.size).size

  presents = arrivals(chances, rng, chances.size)
  shuffled(presents, after_gifts(rng, chances.size), presents.size)
}

pub spec fn after_party(chances: [Chance], rng: Rng) -> Rng {
  opaque

  after_picks(after_gifts(rng, chances.size), arrivals(chances, rng, chances.size).size, 1)
}

// A batch's parties are drawn one after another from the same generator.
pub spec fn after_parties(chances: [Chance], rng: Rng, count: Int) -> Rng {
  if count <= 0 { rng } else { after_party(chances, after_parties(chances, rng, count - 1)) }
}

pub spec fn nth_party(chances: [Chance], rng: Rng, number: Int) -> [Gift] {
  party(chances, after_parties(chances, rng, number))
}

// Returns a lane's party, in a block that has the first `count` of these generators' batches.
pub spec fn in_lane(chances: [Chance], rngs: [Rng], count: Int, lane: Lane) -> [Gift] {
  claim result.size <= chances.size

  (batch, number) = (lane % batches_per_block, lane / batches_per_block)
  if batch >= rngs.size or batch * batch_size + number >= count { return [] }
  nth_party(chances, rngs[batch], number)
}

// True if each generator is about to give its next party, once the lanes before this one are drawn.
pub spec fn are_ready(
  chances: [Chance],
  starts: [Rng],
  count: Int,
  lane: Int,
  rngs: [Rng],
) -> Bool {
  starts.size == batches_per_block
    and rngs.size == batches_per_block
    and every batch in 0..batches_per_block {
      drawn = lane / batches_per_block + Int(batch < lane % batches_per_block)
      batch * batch_size + drawn >= count
        or rngs[batch] == after_parties(chances, starts[batch], drawn)
    }
}
