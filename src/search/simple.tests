import random
import ../specs/plain

type SureGifts = Int where 4 <= it <= 19

test "a simple card has just one line of sure gifts, if five others can block the rest" (
  sure: SureGifts,
  seed: Int,
) {
  var chances = List<Chance>.filled_by(each(24, 60), gift => if gift < sure { 10_000 } else { 300 })
  var rng = random.new(seed)
  rng.shuffle(edit chances)
  party = List.filled_by(chances.size, gift => Gift(gift)).filter(gift => chances[gift] == 10_000)
  for card in for_everyone(
    CardSet.random(chances.size, 5, edit rng),
    :middle,
    chances,
    edit rng,
  ).cards {
    expect plain.play([card], party).win is not none
    expect plain.play([card], party.filter(gift => gift != card.gifts[10])).win is none
  }
}

test "forty guests each get their own four of ten sure gifts" (seed: Int) {
  chances = List<Chance>.filled_by(34, gift => if gift < 10 { 10_000 } else { 0 })
  var rng = random.new(seed)
  set = for_everyone(CardSet.random(34, 40, edit rng), :middle, chances, edit rng)
  expect Set.of(set.cards.map(card => card.gifts[10..14].sorted())).size == 40
}

type LongShots = Int where 5 <= it <= 30

test "beside a sure top row, each line has a long shot, and two if the list has ten" (
  long_shots: LongShots,
  seed: Int,
) {
  var chances = List<Chance>.filled(19, 10_000), rng = random.new(seed)
  chances.grow_by(long_shots, 300)
  rng.shuffle(edit chances)
  set = for_everyone(CardSet.random(chances.size, 5, edit rng), :top, chances, edit rng)
  for card in set.cards {
    blockers = Line.all.map(line => line.slots.count(slot => chances[card.gifts[slot]] == 300))
    expect blockers[0] == 0 and blockers[1..].all(count => count >= min(long_shots / 5, 2))
  }
}
