// Improves a set of cards. This file has the plan, and search/ has its steps.
//
// A search swaps squares for some rounds, and then its last sets play whole games to pick the best.
// Swaps can get stuck in three ways. Each has a rescue, which is another search from cards that are
// laid out to avoid it. The best set so far is one of its finalists.
import random { Rng }
import ./cards { CardSet }
import ./gifts { Chance }
import ./odds { Tally }
import ./parties
import ./search/costs { first_uneven_cost, rescue_uneven_cost }
import ./search/finalists { Finalist, Preference, is_uneven }
import ./search/rounds { Effort }
import ./search/simple { LikelyRow }
import ./search/strong
import ./specs/rules
import ./weights { Weights }

// With enough likely gifts, a search leaves less than this share of the games without a winner.
const usual_no_winner = 0.05

// Unless many gifts are sure, a search leaves less than this share of the games won early.
const usual_early = 0.6

// The finalists each play this many times the last round's games.
const final_games_factor = 4

pub fn improve(dealt: CardSet, chances: [Chance], seed: Int, effort: Effort) -> CardSet {
  proved require dealt.gift_count == chances.size
  claim result.cards.size == dealt.cards.size, result.gift_count == dealt.gift_count
  claim if effort.rounds > 0 { rules.leaves_nobody_out(result.cards, chances) }

  if effort.rounds == 0 { return dealt }

  search = Search { dealt, chances, seed, effort }
  var rng = parties.arranging(seed, 1)
  var best = search.from_dealt_cards(edit rng)
  if often_has_no_winner(best.tally) { best = search.from_strong_cards(best.set, edit rng) }

  // A card with no chance can cost less than a tie, so swaps may leave one.
  if is_uneven(best.tally) or simple.leaves_someone_out(best.set, chances) {
    best = search.from_simple_cards(best.set, :middle, edit rng)
  }

  if is_often_won_early(best.tally) { best = search.from_simple_cards(best.set, :top, edit rng) }

  best.set
}

// Weak cards have even chances, and no one of them can get much stronger without spoiling that. So
// a search can get stuck with all its cards weak.
fn often_has_no_winner(total: Tally) -> Bool {
  F64(total.count(:no_winner)) > usual_no_winner * F64(total.games())
}

// When cards have many likely lines, blocking one hardly ever saves a game, since another wins it
// early. So no swap shows a gain, and the search settles for early wins.
fn is_often_won_early(total: Tally) -> Bool {
  F64(total.count(:early)) > usual_early * F64(total.games())
}

// What the first search and its rescues all go by.
type Search { dealt: CardSet, chances: [Chance], seed: Int, effort: Effort }
  claim @dealt.gift_count == @chances.size

// True if the set has a card for each guest, from the host's list.
spec fn Search.fits(self, set: CardSet) -> Bool {
  set.cards.size == @dealt.cards.size and set.gift_count == @chances.size
}

fn Search.from_dealt_cards(self, edit rng: Rng) -> Finalist {
  claim @fits(result.set)

  var start = @dealt
  weights = Weights.of(@chances)
  for guest, card in @dealt.cards {
    _ = start.replace(guest, rounds.with_likely_row(card, weights, edit rng))
  }

  // The cards as they were dealt are a finalist too, in case the search had too few games to go by.
  var sets: List<CardSet> = [@dealt]
  sets.append(@play_rounds(start, first_uneven_cost, edit rng))
  @pick(sets, :lowest_cost)
}

fn Search.from_strong_cards(self, take so_far: CardSet, edit rng: Rng) -> Finalist {
  proved require @fits(so_far)
  claim @fits(result.set)

  start = strong.for_everyone(@dealt, @chances, edit rng)
  var sets: List<CardSet> = [so_far, start]
  sets.append(@play_rounds(start, rescue_uneven_cost, edit rng))
  @pick(sets, :lowest_cost)
}

// Every finalist here is mended first, so that all its cards can win.
fn Search.from_simple_cards(self, take so_far: CardSet, row: LikelyRow, edit rng: Rng) -> Finalist {
  proved require @fits(so_far)
  claim @fits(result.set), rules.leaves_nobody_out(result.set.cards, @chances)
  claim before finalists.pick(_, preference, _, _, _) { preference is :fairest }

  mended = simple.for_those_left_out(so_far, @chances, edit rng)
  start = simple.for_everyone(@dealt, row, @chances, edit rng)
  var sets: List<CardSet> = [mended, start]

  // Simple cards are only worth a search if they're better already.
  better = @pick(sets, :fairest)
  if better.set == mended { return better }

  for found in @play_rounds(start, rescue_uneven_cost, edit rng) {
    sets.push(simple.for_those_left_out(found, @chances, edit rng))
  }

  @pick(sets, :fairest)
}

fn Search.play_rounds(self, take start: CardSet, first_cost: F64, edit rng: Rng) -> List<CardSet> {
  proved require @fits(start)
  claim every found in result { @fits(found) }

  rounds.play(start, first_cost, @chances, @seed, @effort, edit rng)
}

fn Search.pick(self, sets: [CardSet], preference: Preference) -> Finalist {
  games = final_games_factor * rounds.last_games(@effort, @chances.size, @dealt.cards.size)
  finalists.pick(sets, preference, @chances, parties.finals(@seed), games)
}
