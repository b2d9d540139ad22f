import random
import ./plain

type SureGifts = Int where 4 <= it <= 19

test "a simple card has just one line of sure gifts, if five others can block the rest" (
  sure: SureGifts,
  seed: Int,
) {
  var chances = List<Chance>.filled_by(each(24, 60), gift => if gift < sure { 10_000 } else { 300 })
  var rng = random.new(seed)
  rng.shuffle(edit chances)
  party = List.filled_by(chances.size, gift => Gift(gift)).filter(gift => chances[gift] == 10_000)
  for card in for_everyone(CardSet.random(chances.size, 5, edit rng), chances, edit rng).cards {
    expect plain.play([card], party).win is not none
    expect plain.play([card], party.filter(gift => gift != card.gifts[10])).win is none
  }
}

test "forty guests each get their own four of ten sure gifts" (seed: Int) {
  chances = List<Chance>.filled_by(34, gift => if gift < 10 { 10_000 } else { 0 })
  var rng = random.new(seed)
  set = for_everyone(CardSet.random(34, 40, edit rng), chances, edit rng)
  expect Set.of(set.cards.map(card => card.gifts[10..14].sorted())).size == 40
}
