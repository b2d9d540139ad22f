test "placing a new gift replaces the old one, and placing one from the card swaps the two" {
  var card = Card.in_order()
  card.place(0, 40)
  expect card.gifts[..4] == [40, 1, 2, 3]
  card.place(1, 3)
  expect card.gifts[..4] == [40, 3, 2, 1]
  card.place(2, 2)
  expect card.gifts[..4] == [40, 3, 2, 1]
}

test "the center is free, and the gifts go around it" {
  card = Card.in_order()
  expect [0, 11, 12, 13, 24].map(square => card.gift_at(square)) == [0, 11, none, 12, 23]
}

test "random cards use every gift on the list, and no other" {
  gift_count = each(24, 25, 60)
  var rng = random.new(1), seen = Set<Gift>()
  for card in CardSet.random(gift_count, 40, edit rng).cards { seen.extend(card.gifts) }
  expect seen.keys().sorted() == List.filled_by(gift_count, gift => Gift(gift))
}

test "a guest can't be given another guest's card" {
  var rng = random.new(1)
  var set = CardSet.random(24, 2, edit rng)
  before = set.cards
  expect not set.replace(0, before[1])
  expect set.cards == before
  expect set.replace(0, Card.in_order())
  expect set.cards == [Card.in_order(), before[1]]
}
