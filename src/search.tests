import random
import ./gifts
import ./blocks { Party }
import ./specs/plain

fn falling_chances() -> List<Chance> { List.filled_by(40, gift => 9800 - 240 * gift) }

fn dealt(gift_count: cards.GiftCount, guests: cards.GuestCount) -> CardSet {
  var rng = random.new(1)
  CardSet.random(gift_count, guests, edit rng)
}

fn spread(total: Tally) -> F64 {
  (total.prizes.max() else 0.0) - (total.prizes.min() else 0.0)
}

fn spoiled(total: Tally) -> Int {
  3 * total.count(:no_winner) + total.count(:early) + total.ties
}

test "even a short search gives fairer cards and better endings, on fresh games" {
  set_time_limit(120s)
  chances = falling_chances()
  start = dealt(chances.size, 4)
  chosen = improve(start, chances, 1, Effort { rounds: 4, games: 2048 })
  before = odds.tallies([start], chances, parties.fresh(1), 4000)[0]
  after = odds.tallies([chosen], chances, parties.fresh(1), 4000)[0]
  expect spread(after) < spread(before) / 2.0
  expect spoiled(after) < spoiled(before)
}

test "the cards keep to the list, even if every gift is certain or none can come" {
  gift_count = each(24, 25)
  chances = List<Chance>.filled(gift_count, each(0, 1, 10_000))
  chosen = improve(dealt(gift_count, each(1, 3)), chances, 1, Effort { rounds: 2, games: 1 })
  expect chosen.cards.all(card => card.gifts.all(gift => gift < gift_count))
}

test "the cost rises with each kind of bad ending, and with a chance that's too high or too low" {
  judge = Judge { games: 100, guests: 4, uneven_cost: 1.0 }
  fair = Score { prize: 25 * 840 }
  expect judge.cost(fair) == 0.0
  expect judge.cost(Score { ..fair, spoiled: 10 }) == 0.1
  expect judge.cost(Score { no_winner: 20, prize: 20 * 840 }) == 0.6
  expect judge.cost(Score { prize: 30 * 840 }).to_fixed(6) == "0.010000"
  expect judge.cost(Score { prize: 20 * 840 }).to_fixed(6) == "0.010000"
  expect judge.cost(Score { prize: 50 * 840 }).to_fixed(6) == "0.127500"
  expect judge.cost(Score { prize: 0 }).to_fixed(6) == "0.127500"
}

test "rounds grow to the games that were asked for, unless those wouldn't fit in memory" {
  expect batch_count(8192, 0.0, bytes_per_batch(48, 20)) == 32
  expect batch_count(8192, 1.0, bytes_per_batch(48, 20)) == 256
  expect batch_count(1, 0.0, bytes_per_batch(48, 20)) == 1
  expect batch_count(8192, 1.0, bytes_per_batch(65_534, 65_535)) == 42
}

test "the best finalist is kept, wherever it comes" {
  // Only the top row's gifts come, so the card that has one of them elsewhere can't win.
  chances = List<Chance>.filled_by(24, gift => if gift < 5 { 10_000 } else { 0 })
  var good = dealt(24, 1), bad = dealt(24, 1), spoiled_card = Card.in_order()
  spoiled_card.place(23, 0)
  expect good.replace(0, Card.in_order()) and bad.replace(0, spoiled_card)
  expect best_finalist(each([good, bad], [bad, good]), chances, parties.finals(1), 32).0 == good
}

test "with no rounds, the cards stay as they were dealt" {
  start = dealt(40, 3)
  expect improve(start, falling_chances(), 1, Effort { rounds: 0, games: 1 }) == start
}

test "every card gets a chance, even if only five gifts can come" {
  chances = List<Chance>.filled_by(29, gift => if gift < 5 { 10_000 } else { 0 })
  chosen = improve(dealt(29, 3), chances, 1, Effort { rounds: 10, games: 256 })
  total = odds.tallies([chosen], chances, parties.fresh(1), 100)[0]
  expect total.count(:no_winner) == 0 and total.prizes.all(prizes => prizes > 0.0)
}

type PossibleGifts = Int where 4 <= it <= 24
type GiftsAtZero = Int where 0 <= it <= 60
type Crowd = Int where 1 <= it <= 100
type OneOrTwo = Int where 1 <= it <= 2

test "if four gifts can come, every card wins a party that has all that can" (
  possible: PossibleGifts,
  at_zero: GiftsAtZero,
  most_chance: Chance,
  guests: Crowd,
  rounds: OneOrTwo,
  seed: Int,
) {
  set_time_limit(120s)
  var rng = random.new(seed), chances = List<Chance>.filled(max(possible + at_zero, 24), 0)
  for gift in 0..possible { chances[gift] = rng.between(1, max(most_chance, 1)) }
  rng.shuffle(edit chances)
  party = List.filled_by(chances.size, gift => Gift(gift)).filter(gift => chances[gift] > 0)
  chosen = improve(dealt(chances.size, guests), chances, seed, Effort { rounds, games: 1 })
  expect chosen.cards.all(card => plain.play([card], party).win is not none)
}

// The first gifts have one chance, and the rest another.
fn few_likely(gift_count: Size, likely: Int, high: Chance, low: Chance) -> List<Chance> {
  List.filled_by(gift_count, gift => if gift < likely { high } else { low })
}

// Chooses cards with a short search, and plays a thousand fresh games with them.
fn outcome(chances: [Chance], guests: cards.GuestCount, seed: Int, effort: Effort) -> Tally {
  chosen = improve(dealt(chances.size, guests), chances, seed, effort)
  odds.tallies([chosen], chances, parties.fresh(seed), 1000)[0]
}

test "someone nearly always wins, even if most of the gifts are long shots" {
  set_time_limit(120s)
  total = outcome(few_likely(80, 10, 9200, 200), 20, 1, Effort { rounds: 30, games: 1024 })
  expect total.count(:no_winner) < 100
}

test "someone always wins if four gifts are certain, even if no others can come" {
  total = outcome(few_likely(30, 4, 10_000, 0), 5, 1, Effort { rounds: 10, games: 256 })
  expect total.count(:no_winner) == 0
}

type LikelyGifts = Int where 4 <= it <= 16
type LongShots = Int where 20 <= it <= 60
type HighChance = Int where 8000 <= it <= 10_000
type LowChance = Int where 0 <= it <= 500
type SomeGuests = Int where 1 <= it <= 20
type FewRounds = Int where 1 <= it <= 12

// A host could write any four gifts through every card's center, and have a winner whenever they
// all came. The search may give up some of those games for fewer ties, but not most of them.
test "someone wins at least half as often as the four likeliest gifts all come" (
  likely: LikelyGifts,
  long_shots: LongShots,
  high: HighChance,
  low: LowChance,
  guests: SomeGuests,
  rounds: FewRounds,
  seed: Int,
) {
  set_time_limit(120s)
  var chances = few_likely(likely + long_shots, likely, high, low), rng = random.new(seed)
  rng.shuffle(edit chances)
  total = outcome(chances, guests, seed, Effort { rounds, games: 512 })
  expect F64(total.won()) / F64(total.games()) >= (F64(high) / 10_000.0).powi(4) / 2.0
}

test "someone usually wins, even if a search is too short to even out the chances" {
  set_time_limit(120s)
  (listed, guests, rounds, seed) =
    each((few_likely(68, 12, 9264, 98), 17, 3, 126), (few_likely(38, 5, 9962, 355), 18, 6, 256))
  var chances = listed, rng = random.new(seed)
  rng.shuffle(edit chances)
  expect outcome(chances, guests, seed, Effort { rounds, games: 512 }).won() > 600
}

type SureGifts = Int where 10 <= it <= 20
type LongShotChance = Int where 0 <= it <= 300
type ManyGuests = Int where 20 <= it <= 40

test "with ten to twenty sure gifts, every card gets between half and twice an even share" (
  sure: SureGifts,
  long_shots: [LongShotChance; 24],
  guests: ManyGuests,
  rounds: FewRounds,
  seed: Int,
) {
  set_time_limit(120s)
  var chances = List<Chance>.filled(sure, 10_000), rng = random.new(seed)
  for chance in long_shots { chances.push(chance) }
  rng.shuffle(edit chances)
  chosen = improve(dealt(chances.size, guests), chances, seed, Effort { rounds, games: 4096 })
  total = odds.tallies([chosen], chances, parties.fresh(seed), 40_000)[0]
  even_share = 40_000.0 / F64(guests)
  expect total.prizes.all(prizes => even_share / 2.0 <= prizes <= 2.0 * even_share)
  expect total.count(:no_winner) <= 2000
}

type ManySureGifts = Int where 20 <= it <= 36
type SomeLongShots = Int where 12 <= it <= 25
type SmallChance = Int where 0 <= it <= 1000

// A host could give each card one line of five sure gifts, and block the others with long shots.
// About one such line in forty comes in the first half.
test "with many sure gifts and a dozen long shots, at least 35% of games are won late" (
  sure: ManySureGifts,
  long_shots: SomeLongShots,
  most_chance: SmallChance,
  guests: ManyGuests,
  rounds: FewRounds,
  seed: Int,
) {
  set_time_limit(120s)
  var chances = List<Chance>.filled(sure, 10_000), rng = random.new(seed)
  for _ in 0..long_shots { chances.push(rng.between(0, most_chance)) }
  rng.shuffle(edit chances)
  chosen = improve(dealt(chances.size, guests), chances, seed, Effort { rounds, games: 4096 })
  total = odds.tallies([chosen], chances, parties.fresh(seed), 40_000)[0]
  expect total.count(:early) + total.count(:no_winner) <= 26_000
  even_share = F64(total.won()) / F64(guests)
  expect total.prizes.all(prizes => even_share / 2.0 <= prizes <= 2.0 * even_share)
}

test "uneven cards are better than ones that hardly ever win" {
  uneven = Tally { ..Tally.new(2), endings: [0, 100, 0, 0], prizes: [90.0, 10.0] }
  weak = Tally { ..Tally.new(2), endings: [0, 2, 0, 98], prizes: [1.0, 1.0] }
  expect best_total([uneven, weak]) == 0 and best_total([weak, uneven]) == 1
}

// A tally of 10,000 games, which are all won early or all won late, by cards with these shares.
fn shared_out(shares: [Int], won: Int, is_early: Bool, ties: Int = 0) -> Tally {
  Tally {
    ..Tally.new(shares.size),
    endings: if is_early { [won, 0, 0, 10_000 - won] } else { [0, won, 0, 10_000 - won] },
    ties,
    prizes: shares.map(share => F64(won * share) / F64(shares.sum())),
  }
}

test "early wins are a price to pay for one guest's chance, but draws and lost games aren't" {
  even = List.filled(40, 1)
  one_left_out = shared_out([0] + even[1..], 10_000, false)
  expect fairest_total([one_left_out, shared_out(even, 10_000, true)]) == 1
  expect fairest_total([one_left_out, shared_out(even, 9600, true)]) == 1
  expect fairest_total([one_left_out, shared_out(even, 9599, false)]) == 0
  expect fairest_total([one_left_out, shared_out(even, 10_000, false, ties: 10_000)]) == 0
}

test "chances aren't called uneven when there were too few games to tell" {
  expect not is_uneven(Tally { ..Tally.new(3), prizes: [4.0, 0.0, 1.0] })
  expect is_uneven(Tally { ..Tally.new(3), prizes: [400.0, 0.0, 100.0] })
  expect not is_uneven(Tally { ..Tally.new(2), prizes: [20_000.0, 10_000.0] })
  expect is_uneven(Tally { ..Tally.new(2), prizes: [21_000.0, 10_000.0] })
}

test "strong cards have the likeliest gifts through the center, wherever the list has them" {
  var rng = random.new(1)
  chances = few_likely(40, 4, 9000, 0).reversed()
  for card in with_strong_cards(dealt(40, 30), chances, edit rng).cards {
    expect card.gifts[10..14].sorted() == [36, 37, 38, 39]
  }
}

// The plain version of a round, which plays whole games for each card that it tries.
fn plain_swap_squares(
  edit set: CardSet,
  chances: [Chance],
  games: [Party],
  uneven_cost: F64,
  edit rng: Rng,
) {
  judge = Judge { games: games.size, guests: set.cards.size, uneven_cost }
  for guest in 0..set.cards.size {
    for _ in 0..3 {
      var tried = List.filled(33, set.cards[guest])
      for edit card in tried[1..] {
        for _ in 0..rng.between(1, 2) { card.place(rng.below(24), Gift(rng.below(chances.size))) }
      }

      tried.push(plain_likely_row(set.cards[guest], chances, edit rng))
      costs = tried.map(card => {
        var changed = copy set.cards
        changed[guest] = card
        judge.cost(plain.score(changed, guest, games))
      })

      _ = set.replace(guest, tried[costs.find_min_by(cost => cost) else 0])
    }
  }
}

fn plain_likely_row(take card: Card, chances: [Chance], edit rng: Rng) -> Card {
  var weights = chances.map(chance => F64(chance))
  row = rng.below(5)
  for slot in 0..24 {
    if square_of(slot) / 5 == row and rng.weighted(weights) is some(gift) {
      card.place(slot, Gift(gift))
      weights[gift] = 0.0
    }
  }

  card
}

// The plain version of a search whose rounds each have one batch.
fn plain_improve(start: CardSet, chances: [Chance], seed: Int, rounds: Size) -> CardSet {
  var set = start, rng = parties.arranging(seed, 1)
  for guest, card in start.cards {
    _ = set.replace(guest, plain_likely_row(card, chances, edit rng))
  }

  var best =
    plain_best([start] + plain_rounds(set, 0.3, chances, seed, rounds, edit rng), chances, seed)
  if 20 * plain_finals(best, chances, seed).count(:no_winner) > 128 {
    strong = with_strong_cards(start, chances, edit rng)
    later = plain_rounds(strong, 2.0, chances, seed, rounds, edit rng)
    best = plain_best([best, strong] + later, chances, seed)
  }

  mended = simple.for_those_left_out(best, chances, edit rng)
  if mended != best or not plain_is_even(plain_finals(best, chances, seed)) {
    simple_set = simple.for_everyone(start, :middle, chances, edit rng)
    best = plain_from_simple(mended, simple_set, chances, seed, rounds, edit rng)
  }

  if 5 * plain_finals(best, chances, seed).count(:early) <= 3 * 128 { return best }
  late_set = simple.for_everyone(start, :top, chances, edit rng)
  plain_from_simple(best, late_set, chances, seed, rounds, edit rng)
}

fn plain_from_simple(
  earlier: CardSet,
  simple_set: CardSet,
  chances: [Chance],
  seed: Int,
  rounds: Size,
  edit rng: Rng,
) -> CardSet {
  var finalists: List<CardSet> = [earlier, simple_set]
  if plain_fairest(finalists, chances, seed) == earlier { return earlier }
  for found in plain_rounds(simple_set, 2.0, chances, seed, rounds, edit rng) {
    finalists.push(simple.for_those_left_out(found, chances, edit rng))
  }

  plain_fairest(finalists, chances, seed)
}

fn plain_is_even(total: Tally) -> Bool {
  total.prizes.all(one => total.prizes.all(other => one.sqrt() <= (2.0 * other).sqrt() + 2.0))
}

// Four in a hundred of the 128 final games is five, rounded down.
fn plain_fairest(finalists: [CardSet], chances: [Chance], seed: Int) -> CardSet {
  played = finalists.map(set => (copy set, plain_finals(set, chances, seed)))
  allowed = played.filter(one => {
    one.1.won() >= played[0].1.won() - 5
      and played.all(other => 3 * one.1.won() >= 2 * other.1.won())
  })

  fair = allowed.filter(one => plain_is_even(one.1) and one.1.ties <= 64)
  choices = if fair.is_empty() { allowed } else { fair }
  (choices.min_by(one => set_cost(one.1)) else panic("one set wins most often")).0
}

fn plain_rounds(
  take set: CardSet,
  first_cost: F64,
  chances: [Chance],
  seed: Int,
  rounds: Size,
  edit rng: Rng,
) -> List<CardSet> {
  var sets = List<CardSet>()
  for round in 0..rounds {
    uneven_cost = between(first_cost, 20.0, F64(round + 1) / F64(rounds))
    games = parties.practice(seed).batch(chances, round)
    plain_swap_squares(edit set, chances, games, uneven_cost, edit rng)
    sets.push(set)
  }

  sets
}

fn plain_finals(set: CardSet, chances: [Chance], seed: Int) -> Tally {
  plain.tally(set.cards, chances, parties.finals(seed), 128)
}

fn plain_best(finalists: [CardSet], chances: [Chance], seed: Int) -> CardSet {
  played = finalists.map(set => (copy set, plain_finals(set, chances, seed)))
  often_won = played.filter(one => played.all(other => 3 * one.1.won() >= 2 * other.1.won()))
  (often_won.min_by(one => set_cost(one.1)) else panic("one set wins most often")).0
}

const sample: [u8] = embed "../samples/gifts.txt"

test "the search chooses the plain version's cards for the sample list" {
  set_time_limit(120s)
  chances = gifts.parse(sample).chances
  start = dealt(chances.size, 3)
  expect improve(start, chances, 1, Effort { rounds: 2, games: 32 })
    == plain_improve(start, chances, 1, 2)
}

test "the search chooses the plain version's cards when some gifts are sure" {
  set_time_limit(120s)
  chances = few_likely(36, 12, 10_000, each(0, 300))
  start = dealt(chances.size, 5)
  seed = each(1, 2, 3)
  expect improve(start, chances, seed, Effort { rounds: 1, games: 32 })
    == plain_improve(start, chances, seed, 1)
}

test "the search chooses the plain version's cards when most gifts are sure" {
  set_time_limit(120s)
  chances = few_likely(36, 30, 10_000, 300)
  start = dealt(chances.size, 5)
  seed = each(1, 2)
  expect improve(start, chances, seed, Effort { rounds: 1, games: 32 })
    == plain_improve(start, chances, seed, 1)
}

type FewGifts = Int where 24 <= it <= 40

test "the search chooses the plain version's cards for any list" (
  gift_count: FewGifts,
  most_chance: Chance,
  seed: Int,
) {
  set_time_limit(120s)
  var rng = random.new(seed), chances = List<Chance>()
  for _ in 0..gift_count { chances.push(rng.between(0, most_chance)) }
  start = CardSet.random(gift_count, 2, edit rng)
  expect improve(start, chances, seed, Effort { rounds: 1, games: 32 })
    == plain_improve(start, chances, seed, 1)
}
