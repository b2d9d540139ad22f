import ./specs/plain

fn many(chances: [Chance], source: Source, batches: Size) -> List<Party> {
  List.filled_by(batches, number => source.batch(chances, number)).flat_map(parties => parties)
}

test "a party has every certain gift, no impossible one, and none twice" (
  chances: List<Chance>,
  seed: Int,
) {
  for party in fresh(seed).batch(chances, 0) {
    for gift, chance in chances {
      times = party.count(present => present == gift)
      expect times <= 1
      if chance == 0 { expect times == 0 }
      if chance == certain { expect times == 1 }
    }
  }
}

// The margins here and below are four standard deviations.
test "gifts come as often as the host said, and independently" {
  parties = many([9000, 5000, 100], fresh(1), 200)
  expect (parties.count(party => party.has(0)) - 5760).abs() < 96
  expect (parties.count(party => party.has(1)) - 3200).abs() < 160
  expect (parties.count(party => party.has(2)) - 64).abs() < 32
  expect (parties.count(party => party.has(0) and party.has(1)) - 2880).abs() < 160
}

test "every opening order is as likely as any other" {
  var counts = Map<Party, Int>()
  for party in many([certain; 3], fresh(1), 150) { counts.increment(party) }
  expect counts.size == 6
  expect counts.all((_, count) => (count - 800).abs() < 104)
}

test "no fresh party is one that cards are chosen by, or another fresh one" {
  chances = List<Chance>.filled(30, certain)
  parties =
    many(chances, practice(1), 20) + many(chances, finals(1), 20) + many(chances, fresh(1), 20)
  expect Set.of(parties).size == 60 * batch_size
}

test "a block has its batches' parties, however long the list is" {
  chances = List<Chance>.filled(each(24, 254, 255), 2000)
  drawn = fresh(1).batch(chances, 7) + fresh(1).batch(chances, 8)
  expect fresh(1).block(chances, 7, 45) == plain.block_of(drawn[..45], chances.size)
}

test "a party is shuffled as Rng.shuffle would shuffle it" (gift_count: u8, seed: Int) {
  var rng = random.new(seed), library_rng = random.new(seed)
  var expected = List.filled_by(gift_count, gift => Gift(gift))
  for _ in expected { _ = library_rng.below(certain) }
  library_rng.shuffle(edit expected)
  expect random_party(List<Chance>.filled(gift_count, certain), edit rng) == expected
  expect rng.next() == library_rng.next()
}
