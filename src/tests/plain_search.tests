// A plain version of the search, which has to choose the same cards. It looks like a copy of the
// code that it checks, but don't merge the two, since one slip would then change both.
import random { Rng }
import ../blocks { Party }
import ../cards { Card, CardSet, Gift, square_of }
import ../gifts { Chance }
import ../odds { Tally }
import ../parties
import ../search { dealt, few_likely, improve }
import ../search/costs { Judge, set_cost }
import ../search/rounds { Effort, between }
import ../search/simple
import ../search/strong
import ../specs/plain

// The plain version of a round, which plays whole games for each card that it tries.
fn plain_swap_squares(
  edit set: CardSet,
  chances: [Chance],
  games: [Party],
  uneven_cost: F64,
  edit rng: Rng,
) {
  judge = Judge { games: games.size, guests: set.cards.size, uneven_cost }
  for guest in 0..set.cards.size {
    for _ in 0..3 {
      var tried = List.filled(33, set.cards[guest])
      for edit card in tried[1..] {
        for _ in 0..rng.between(1, 2) { card.place(rng.below(24), Gift(rng.below(chances.size))) }
      }

      tried.push(plain_likely_row(set.cards[guest], chances, edit rng))
      costs = tried.map(card => {
        var changed = copy set.cards
        changed[guest] = card
        judge.cost(plain.score(changed, guest, games))
      })

      _ = set.replace(guest, tried[costs.find_min_by(cost => cost) else 0])
    }
  }
}

fn plain_likely_row(take card: Card, chances: [Chance], edit rng: Rng) -> Card {
  var weights = chances.map(chance => F64(chance))
  row = rng.below(5)
  for slot in 0..24 {
    if square_of(slot) / 5 == row and rng.weighted(weights) is some(gift) {
      card.place(slot, Gift(gift))
      weights[gift] = 0.0
    }
  }

  card
}

// The plain version of a search whose rounds each have one batch.
fn plain_improve(start: CardSet, chances: [Chance], seed: Int, rounds: Size) -> CardSet {
  var set = start, rng = parties.arranging(seed, 1)
  for guest, card in start.cards {
    _ = set.replace(guest, plain_likely_row(card, chances, edit rng))
  }

  var best =
    plain_best([start] + plain_rounds(set, 0.3, chances, seed, rounds, edit rng), chances, seed)
  if 20 * plain_finals(best, chances, seed).count(:no_winner) > 128 {
    strong_set = strong.for_everyone(start, chances, edit rng)
    later = plain_rounds(strong_set, 2.0, chances, seed, rounds, edit rng)
    best = plain_best([best, strong_set] + later, chances, seed)
  }

  mended = simple.for_those_left_out(best, chances, edit rng)
  if mended != best or not plain_is_even(plain_finals(best, chances, seed)) {
    simple_set = simple.for_everyone(start, :middle, chances, edit rng)
    best = plain_from_simple(mended, simple_set, chances, seed, rounds, edit rng)
  }

  if 5 * plain_finals(best, chances, seed).count(:early) <= 3 * 128 { return best }
  late_set = simple.for_everyone(start, :top, chances, edit rng)
  plain_from_simple(best, late_set, chances, seed, rounds, edit rng)
}

fn plain_from_simple(
  earlier: CardSet,
  simple_set: CardSet,
  chances: [Chance],
  seed: Int,
  rounds: Size,
  edit rng: Rng,
) -> CardSet {
  var finalists: List<CardSet> = [earlier, simple_set]
  if plain_fairest(finalists, chances, seed) == earlier { return earlier }
  for found in plain_rounds(simple_set, 2.0, chances, seed, rounds, edit rng) {
    finalists.push(simple.for_those_left_out(found, chances, edit rng))
  }

  plain_fairest(finalists, chances, seed)
}

fn plain_is_even(total: Tally) -> Bool {
  total.prizes.all(one => total.prizes.all(other => one.sqrt() <= (2.0 * other).sqrt() + 2.0))
}

// Four in a hundred of the 128 final games is five, rounded down.
fn plain_fairest(finalists: [CardSet], chances: [Chance], seed: Int) -> CardSet {
  played = finalists.map(set => (copy set, plain_finals(set, chances, seed)))
  allowed = played.filter(one => {
    one.1.won() >= played[0].1.won() - 5
      and played.all(other => 3 * one.1.won() >= 2 * other.1.won())
  })

  fair = allowed.filter(one => plain_is_even(one.1) and one.1.ties <= 64)
  choices = if fair.is_empty() { allowed } else { fair }
  (choices.min_by(one => set_cost(one.1)) else panic("one set wins most often")).0
}

fn plain_rounds(
  take set: CardSet,
  first_cost: F64,
  chances: [Chance],
  seed: Int,
  rounds: Size,
  edit rng: Rng,
) -> List<CardSet> {
  var sets = List<CardSet>()
  for round in 0..rounds {
    uneven_cost = between(first_cost, 20.0, F64(round + 1) / F64(rounds))
    games = parties.practice(seed).batch(chances, round)
    plain_swap_squares(edit set, chances, games, uneven_cost, edit rng)
    sets.push(set)
  }

  sets
}

fn plain_finals(set: CardSet, chances: [Chance], seed: Int) -> Tally {
  plain.tally(set.cards, chances, parties.finals(seed), 128)
}

fn plain_best(finalists: [CardSet], chances: [Chance], seed: Int) -> CardSet {
  played = finalists.map(set => (copy set, plain_finals(set, chances, seed)))
  often_won = played.filter(one => played.all(other => 3 * one.1.won() >= 2 * other.1.won()))
  (often_won.min_by(one => set_cost(one.1)) else panic("one set wins most often")).0
}

const sample: [u8] = embed "../../samples/gifts.txt"

test "the search chooses the plain version's cards for the sample list" {
  set_time_limit(120s)
  chances = gifts.parse(sample).chances
  start = dealt(chances.size, 3)
  expect improve(start, chances, 1, Effort { rounds: 2, games: 32 })
    == plain_improve(start, chances, 1, 2)
}

test "the search chooses the plain version's cards when some gifts are sure" {
  set_time_limit(120s)
  chances = few_likely(36, 12, 10_000, each(0, 300))
  start = dealt(chances.size, 5)
  seed = each(1, 2, 3)
  expect improve(start, chances, seed, Effort { rounds: 1, games: 32 })
    == plain_improve(start, chances, seed, 1)
}

test "the search chooses the plain version's cards when most gifts are sure" {
  set_time_limit(120s)
  chances = few_likely(36, 30, 10_000, 300)
  start = dealt(chances.size, 5)
  seed = each(1, 2)
  expect improve(start, chances, seed, Effort { rounds: 1, games: 32 })
    == plain_improve(start, chances, seed, 1)
}

type FewGifts = Int where 24 <= it <= 40

test "the search chooses the plain version's cards for any list" (
  gift_count: FewGifts,
  most_chance: Chance,
  seed: Int,
) {
  set_time_limit(120s)
  var rng = random.new(seed), chances = List<Chance>()
  for _ in 0..gift_count { chances.push(rng.between(0, most_chance)) }
  start = CardSet.random(gift_count, 2, edit rng)
  expect improve(start, chances, seed, Effort { rounds: 1, games: 32 })
    == plain_improve(start, chances, seed, 1)
}
