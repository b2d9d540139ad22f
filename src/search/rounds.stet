// The rounds of one search, in which squares are swapped.
//
// Each round draws new practice parties, so that the cards can't fit the luck of one sample. Each
// guest's card is then given some random swaps, and keeps those that lower the cost. A swap trades
// two of the card's squares, or trades one for a gift that the card doesn't have.
import random { Rng }
import ../blocks { batch_size }
import ../cards { Card, CardSet, Gift, GiftCount, side, slot_count, square_of }
import ../gifts { Chance }
import ../odds { GameCount }
import ../parties
import ../specs/scores { Seats }
import ../trials { Practice }
import ../weights { Weights }
import ./costs { Judge, last_uneven_cost }

pub data Effort {
  rounds: Size,
  games: GameCount,  // in the last round
  cores: Size = 1,   // makes no difference to the cards
}

const steps_per_card = 3
const trials_per_step = 32

// The first round has this share of the last one's games, since its gains are easy to see.
const first_share_of_games = 0.125

// With very many gifts or guests, a round has fewer games, so that they fit in this many bytes.
const practice_memory = 1 << 29

// The sets from this many of the last rounds are finalists.
const final_rounds = 12

// Returns the sets from the last rounds.
pub fn play(
  take set: CardSet,
  first_cost: F64,
  chances: [Chance],
  seed: Int,
  effort: Effort,
  edit rng: Rng,
) -> List<CardSet> {
  proved require set.gift_count == chances.size
  claim every found in result {
    found.cards.size == (old set).cards.size and found.gift_count == chances.size
  }

  var finalists = List<CardSet>(), batches_used = 0
  batch_bytes = bytes_per_batch(chances.size, set.cards.size)
  weights = Weights.of(chances)
  for round in 0..effort.rounds {
    progress = F64(round + 1) / F64(effort.rounds)
    count = batch_count(effort.games, progress, batch_bytes)
    var practice = Practice.new(
      count * batch_size,
      effort.cores,
      set.cards,
      chances.size,
      (first, games) => {
        parties.practice(seed).block(chances, batches_used + first / batch_size, games)
      },
    )

    batches_used += count

    uneven_cost = between(first_cost, last_uneven_cost, progress)
    swap_squares(edit set, weights, edit practice, uneven_cost, edit rng)
    if effort.rounds - round <= final_rounds { finalists.push(set) }
  }

  finalists
}

// Gives each guest's card its turn.
fn swap_squares(
  edit set: CardSet,
  weights: Weights,
  edit practice: Practice,
  uneven_cost: F64,
  edit rng: Rng,
) {
  proved require set.gift_count == weights.gift_count()
  proved require set.cards.size > 0,
    practice.seats() == Seats { earlier: [], later: set.cards[1..] }
  claim set.cards.size == (old set).cards.size, set.gift_count == (old set).gift_count

  judge = Judge { games: practice.games, guests: set.cards.size, uneven_cost }
  for guest in 0..set.cards.size {
    invariant practice.seats()
      == Seats { earlier: set.cards[..max(guest - 1, 0)], later: set.cards[max(guest, 1)..] }

    if guest > 0 { practice.settle(set.cards[guest - 1]) }
    for _ in 0..steps_per_card {
      invariant set.cards.size == (old set).cards.size and set.gift_count == (old set).gift_count

      // A card is tried against just the other guests' cards, as they are now.
      invariant practice.seats()
        == Seats { earlier: set.cards[..guest], later: set.cards[guest + 1..] }

      // The set refuses a card that's already in it, and the guest then keeps their own.
      _ = set.replace(guest, best_swap(set.cards[guest], weights, edit practice, judge, edit rng))
    }
  }
}

// Returns how many practice games the last round really has.
pub fn last_games(effort: Effort, gift_count: GiftCount, guests: Size) -> Int {
  batch_size * batch_count(effort.games, 1.0, bytes_per_batch(gift_count, guests))
}

// The cards for a seed depend on this estimate, so it stays the same even if the layout changes.
fn bytes_per_batch(gift_count: GiftCount, guests: Size) -> Int {
  2 * batch_size * (gift_count + 2 * guests)
}

// Most of the growth comes in the last few rounds, where the chances are evened out.
fn batch_count(asked_for: GameCount, progress: F64, batch_bytes: Int) -> Int {
  wanted = F64(asked_for) * between(first_share_of_games, 1.0, progress.powi(3)) / F64(batch_size)
  wanted.ceil().to_int_clamped(1, practice_memory / batch_bytes)
}

// Goes from `first` to `last` by equal factors, as progress goes from 0 to 1.
pub fn between(first: F64, last: F64, progress: F64) -> F64 { first * (last / first).pow(progress) }

// Returns the best of some cards that are a few swaps from this one, or this one if none is
// better.
fn best_swap(
  card: Card,
  weights: Weights,
  edit practice: Practice,
  judge: Judge,
  edit rng: Rng,
) -> Card {
  proved require card.is_from(weights.gift_count())
  claim result.is_from(weights.gift_count()), practice.seats() == (old practice).seats()

  var tried = [card; trials_per_step + 2]
  for edit other in tried[1..=trials_per_step] {
    // A second swap can make up for what the first does to the card's chance.
    for _ in 0..rng.between(1, 2) {
      other.place(rng.below(slot_count), Gift(rng.below(weights.gift_count())))
    }
  }

  tried[trials_per_step + 1] = with_likely_row(card, weights, edit rng)
  best =
    practice.scores(tried).find_min_by(score => judge.cost(score)) else panic("cards were tried")
  tried[best]
}

// Fills a row with gifts that are picked by their chances. If few gifts are likely, a random card
// is so far from any line that no single swap shows a gain.
pub fn with_likely_row(take card: Card, weights: Weights, edit rng: Rng) -> Card {
  proved require card.is_from(weights.gift_count())
  claim result.is_from(weights.gift_count())

  var taken = List<Gift>()
  row = rng.below(side)
  for slot in 0..slot_count {
    if square_of(slot) / side == row and weights.pick(edit taken, edit rng) is some(gift) {
      card.place(slot, gift)
    }
  }

  card
}
