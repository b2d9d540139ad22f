import random
import ./cards { CardSet }
import ./gifts { Chance }
import ./plain
import ./parties

type FewGifts = Int where 24 <= it <= 60
type FewGuests = Int where 1 <= it <= 4

test "every trial matches the plain version, as each guest's card is changed in turn" (
  gift_count: FewGifts,
  guests: FewGuests,
  least_chance: Chance,
  seed: Int,
) {
  var rng = random.new(seed), chances = List<Chance>()
  for _ in 0..gift_count { chances.push(rng.between(least_chance, 10_000)) }
  var set = CardSet.random(gift_count, guests, edit rng).cards
  games = parties.practice(seed).batch(chances, 0)
  var batch = Batch.new(games, gift_count, set)
  for guest in 0..guests {
    // A copy of another guest's card makes for ties.
    tried = [set[rng.below(guests)], Card.random(gift_count, edit rng)]
    for i, found in scores([batch], tried) {
      set[guest] = tried[i]
      expect found == plain.score(set, guest, games)
    }

    if guest + 1 < guests { batch.settle(set[guest]) }
  }
}

test "a card's own finishing turn matches the plain version in every lane" (
  gift_count: FewGifts,
  seed: Int,
) {
  var rng = random.new(seed)
  card = Card.random(gift_count, edit rng)
  games = parties.practice(seed).batch(List<Chance>.filled(gift_count, 7000), 0)
  turns = finishing_turns(Batch.new(games, gift_count, [card]).opened_on, card)
  for lane, party in games {
    expect turns[lane] == (plain.play([card], party).win?.turn else Int(no_turn))
  }
}

test "a tie's prize is split as the plain version splits it" {
  set = List.filled(each(2, 3, 7, 9, 840, 841), Card.in_order())
  games = List<Party>.filled(batch_size, [0, 1, 2, 3, 4])
  expect scores([Batch.new(games, 24, set)], set[..1]) == [plain.score(set, 0, games)]
}

test "the sums hold when one card wins every game of many batches" {
  card = Card.in_order()
  batch = Batch.new(List<Party>.filled(batch_size, [0, 1, 2, 3, 4]), 24, [card])
  expect scores(List.filled(150, batch), [card]) == [Score { prize: 150 * batch_size * 840 }]
}
