// Improves a set of cards. This file has the plan, and search/ has its steps.
//
// If a search leaves many games without a winner, a second one starts from strong cards, and the
// better result is kept. If the chances are still very uneven, another starts from simple cards. So
// does a last one if too many games are won early, with five gifts in each card's line.
import random { Rng }
import ./blocks { batch_size }
import ./cards { CardSet }
import ./gifts { Chance }
import ./odds { GameCount, Tally }
import ./parties
import ./search/costs { first_uneven_cost, rescue_uneven_cost }
import ./search/finalists { Finalist, is_uneven, pick }
import ./search/rounds { Effort, batch_count, bytes_per_batch, play_rounds, with_likely_row }
import ./search/simple
import ./search/strong { with_strong_cards }
import ./specs/rules
import ./weights { Weights }

// With enough likely gifts, a search leaves less than this share of the games without a winner.
const usual_no_winner = 0.05

// A search that leaves more than this share of the games won early may have been stuck.
const usual_early = 0.6

// The finalists each play this many times the last round's games.
const final_games_factor = 4

pub fn improve(dealt: CardSet, chances: [Chance], seed: Int, effort: Effort) -> CardSet {
  proved require dealt.gift_count == chances.size
  claim result.cards.size == dealt.cards.size, result.gift_count == dealt.gift_count
  claim if effort.rounds > 0 { rules.leaves_nobody_out(result.cards, chances) }

  if effort.rounds == 0 { return dealt }

  var start = dealt, rng = parties.arranging(seed, 1)
  weights = Weights.of(chances)
  for guest, card in dealt.cards {
    _ = start.replace(guest, with_likely_row(card, weights, edit rng))
  }

  // The cards as they were dealt are a finalist too, in case the search had too few games to go by.
  var finalists: List<CardSet> = [dealt]
  finalists.append(play_rounds(start, first_uneven_cost, chances, seed, effort, edit rng))

  last_batches = batch_count(effort.games, 1.0, bytes_per_batch(chances.size, dealt.cards.size))
  final_games = final_games_factor * batch_size * last_batches
  var best = pick(finalists, :lowest_cost, chances, parties.finals(seed), final_games)
  if may_be_stuck(best.tally) {
    strong = with_strong_cards(dealt, chances, edit rng)
    finalists = [best.set, strong]
    finalists.append(play_rounds(strong, rescue_uneven_cost, chances, seed, effort, edit rng))
    best = pick(finalists, :lowest_cost, chances, parties.finals(seed), final_games)
  }

  // A card with no chance can cost less than a tie, so swaps may leave one.
  mended = simple.for_those_left_out(best.set, chances, edit rng)
  if mended != best.set or is_uneven(best.tally) {
    best = try_simple_cards(mended, dealt, :middle, chances, seed, effort, final_games, edit rng)
  }

  if is_won_too_early(best.tally) {
    best = try_simple_cards(best.set, dealt, :top, chances, seed, effort, final_games, edit rng)
  }

  best.set
}

// Returns the result of a search from simple cards, or the earlier searches' set if that's better.
fn try_simple_cards(
  earlier: CardSet,
  dealt: CardSet,
  row: simple.LikelyRow,
  chances: [Chance],
  seed: Int,
  effort: Effort,
  final_games: GameCount,
  edit rng: Rng,
) -> Finalist {
  proved require dealt.gift_count == chances.size, earlier.gift_count == chances.size
  proved require earlier.cards.size == dealt.cards.size
  proved require rules.leaves_nobody_out(earlier.cards, chances)
  claim result.set.cards.size == dealt.cards.size, result.set.gift_count == chances.size
  claim rules.leaves_nobody_out(result.set.cards, chances)

  // Simple cards are only worth a search if they're better already.
  simple_set = simple.for_everyone(dealt, row, chances, edit rng)
  var finalists: List<CardSet> = [earlier, simple_set]
  better = pick(finalists, :fairest, chances, parties.finals(seed), final_games)
  if better.set == earlier { return better }

  for found in play_rounds(simple_set, rescue_uneven_cost, chances, seed, effort, edit rng) {
    finalists.push(simple.for_those_left_out(found, chances, edit rng))
  }

  pick(finalists, :fairest, chances, parties.finals(seed), final_games)
}

// When cards have many likely lines, blocking one hardly ever saves a game, since another wins it
// early. So no swap shows a gain, and the search settles for early wins.
fn is_won_too_early(total: Tally) -> Bool {
  F64(total.count(:early)) > usual_early * F64(total.games())
}

// Weak cards have even chances, and no one of them can get much stronger without spoiling that. So
// a search can get stuck with all its cards weak.
fn may_be_stuck(total: Tally) -> Bool {
  F64(total.count(:no_winner)) > usual_no_winner * F64(total.games())
}
