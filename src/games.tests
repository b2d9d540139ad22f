import random
import ./blocks { Party, batch_size, lane_of }
import ./cards { CardSet, Gift, GiftCount }
import ./gifts { Chance }
import ./specs/plain { Game, Win }
import ./parties

type FewGifts = Int where 24 <= it <= 70
type FewGuests = Int where 1 <= it <= 12
type LanesUsed = Int where 0 <= it <= batch_size

fn game_in(lane: lanes.Lane, block: Block, played: Games) -> Game {
  var winners = List<Int>()
  for guest, won in played.wins {
    if lanes.has(won, lane) { winners.push(guest) }
  }

  turn = played.turns[lane]
  win = if turn == 0 and winners.is_empty() { none } else { Win { turn, winners } }
  Game { presents: block.presents[lane], win }
}

// Plays the parties both ways, and returns the games.
fn play_both(set: [Card], gift_count: GiftCount, batch: [Party]) -> List<Game> {
  block = plain.block_of(batch, gift_count)
  played = Players.new(set, gift_count).play(block)
  games = List.filled_by(batch.size, number => game_in(lane_of(number), block, played))
  expect games == batch.map(party => plain.play(set, party))
  games
}

test "every game's winners and finishing turn match the plain version" (
  gift_count: FewGifts,
  guests: FewGuests,
  least_chance: Chance,
  used: LanesUsed,
  seed: Int,
) {
  var rng = random.new(seed), chances = List<Chance>()
  for _ in 0..gift_count { chances.push(rng.between(least_chance, 10_000)) }
  set = CardSet.random(gift_count, guests, edit rng)
  _ = play_both(set.cards, gift_count, parties.fresh(seed).batch(chances, 0)[..used])
}

test "every lane of a full block matches the plain version" {
  var rng = random.new(1), batch = List<Party>()
  chances = List<Chance>.filled_by(48, gift => 9800 - 200 * gift)
  for number in 0..blocks.batches_per_block {
    batch.append(parties.fresh(1).batch(chances, number))
  }

  _ = play_both(CardSet.random(48, 5, edit rng).cards, 48, batch)
}

test "so do the games of longer lists, whose times have more bits" {
  gift_count = each(126, 254, 255)
  var rng = random.new(1)
  batch = parties.fresh(1).batch(List<Chance>.filled(gift_count, 6000), 0)
  _ = play_both(CardSet.random(gift_count, 4, edit rng).cards, gift_count, batch)
}

test "lanes end in different ways side by side" {
  var other = Card.in_order()
  other.place(4, 30)
  other.place(23, 31)
  batch: List<Party> = [
    [0, 1, 2, 3, 4, 30],   // The second card would have won a turn later.
    [29, 30, 3, 2, 1, 0],  // The last present wins.
    [10, 11, 12, 13, 5],   // Both cards have the middle row, which takes only four gifts.
    [0, 6, 17, 31],
    [1, 2, 3, 4, 5],
    [],
  ]
  expect play_both([Card.in_order(), other], 32, batch).map(game => game.win) == [
    Win { turn: 5, winners: [0] },
    Win { turn: 6, winners: [1] },
    Win { turn: 4, winners: [0, 1] },
    Win { turn: 4, winners: [1] },
    none,
    none,
  ]
}

test "a game can be won late in the longest list" {
  party = List.filled_by(cards.max_gifts, at => Gift(cards.max_gifts - 1 - at))
  expect play_both([Card.in_order()], cards.max_gifts, [party])[0].win
    == Win { turn: cards.max_gifts - 19, winners: [0] }
}
