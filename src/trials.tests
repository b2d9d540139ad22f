import random
import ./blocks { Party, batch_size }
import ./cards { CardSet }
import ./gifts { Chance }
import ./specs/plain
import ./parties

type FewGifts = Int where 24 <= it <= 60
type FewGuests = Int where 1 <= it <= 4

fn practice_on(games: [Party], set: [Card], gift_count: GiftCount, cores: Size = 1) -> Practice {
  Practice.new(games.size, cores, set, gift_count, (first, count) => {
    plain.block_of(games[first..first + count], gift_count)
  })
}

test "every trial matches the plain version, as each guest's card is changed in turn" (
  gift_count: FewGifts,
  guests: FewGuests,
  least_chance: Chance,
  seed: Int,
) {
  var rng = random.new(seed), chances = List<Chance>()
  for _ in 0..gift_count { chances.push(rng.between(least_chance, 10_000)) }
  var set = CardSet.random(gift_count, guests, edit rng).cards
  games = parties.practice(seed).batch(chances, 0)
  var practice = practice_on(games, set, gift_count)
  for guest in 0..guests {
    // A copy of another guest's card makes for ties.
    tried = [set[rng.below(guests)], Card.random(gift_count, edit rng)]
    for i, found in practice.scores(tried) {
      set[guest] = tried[i]
      expect found == plain.score(set, guest, games)
    }

    if guest + 1 < guests { practice.settle(set[guest]) }
  }
}

test "a tie's prize is split as the plain version splits it" {
  set = List.filled(each(2, 3, 4, 5, 7, 9, 840, 841), Card.in_order())
  games = List<Party>.filled(batch_size, [0, 1, 2, 3, 4])
  var practice = practice_on(games, set, 24)
  expect practice.scores(set[..1]) == [plain.score(set, 0, games)]
}

test "the sums hold when one card wins every game of many blocks, on any number of cores" {
  set_time_limit(120s)
  card = Card.in_order()
  games = List<Party>.filled(65 * lane_count + 1, [0, 1, 2, 3, 4])
  var practice = practice_on(games, [card], 24, each(1, 3, 100))
  expect practice.scores([card]) == [Score { prize: games.size * 840 }]
}

// The code has a copy for each number of bits in a time, and one for the longer lists.
test "trials match the plain version over several blocks, for a list of any length" {
  set_time_limit(120s)
  gift_count = each(30, 62, 126, 254, 255)
  var rng = random.new(1), games = List<Party>()
  chances = List<Chance>.filled_by(gift_count, gift => 9800 - 9600 * gift / gift_count)
  for number in 0..17 { games.append(parties.practice(1).batch(chances, number)) }
  var set = CardSet.random(gift_count, 3, edit rng).cards
  var practice = practice_on(games, set, gift_count, 2)
  _ = practice.scores(set[..1])
  practice.settle(set[0])

  var tried = List.filled(2, set[1])
  for _ in 0..2 { tried[1].place(rng.below(24), Gift(rng.below(gift_count))) }
  for i, found in practice.scores(tried) {
    set[1] = tried[i]
    expect found == plain.score(set, 1, games)
  }
}
