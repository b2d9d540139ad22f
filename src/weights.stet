// Picks different gifts by their chances. It makes the same picks as Rng.weighted, without reading
// the whole list for each.
import random { Rng }
import ./cards { Gift }
import ./gifts { Chance }

// The chances are laid end to end, and each gift has the stretch from starts[gift] to the next.
pub type Weights { starts: List<Int> } where starts.size > 0
  claim every end in 1..@starts.size { @starts[end - 1] <= @starts[end] }

pub fn Weights.of(chances: [Chance]) -> Weights {
  claim result.gift_count() == chances.size

  var starts: List<Int> = [0]
  for gift, chance in chances { starts.push(starts[gift] + chance) }
  Weights { starts }
}

pub fn Weights.gift_count(self) -> Size { @starts.size - 1 }

// Picks a gift that isn't in `taken`, and adds it to that list, which is kept sorted. Returns none
// if no other gift can come.
pub fn Weights.pick(self, edit taken: List<Gift>, edit rng: Rng) -> Gift? {
  claim if result is some(gift) { gift < @gift_count() }

  total = @starts[@gift_count()] - taken.sum(gift => @weight(gift))
  if total == 0 { return none }

  var point = (rng.float() * F64(total)).to_int(0, total - 1) else panic("it's below the total")
  for done, gift in taken {
    invariant point < total + taken[..done].sum(earlier => @weight(earlier))

    point += Int(@starts[gift] <= point) * @weight(gift)
  }

  picked = Gift(@starts.partition_point(start => start <= point) - 1)
  taken.insert(taken.count(gift => gift < picked), picked)
  picked
}

fn Weights.weight(self, gift: Int) -> Int { @starts[gift + 1] - @starts[gift] }
