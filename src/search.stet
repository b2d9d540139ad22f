// Improves a set of cards by swapping squares.
//
// Each round draws new practice parties, so that the cards can't fit the luck of one sample. Each
// guest's card is then given some random swaps, and keeps those that lower the cost. A swap trades
// two of the card's squares, or trades one for a gift that the card doesn't have.
//
// If that leaves many games without a winner, a second search starts from strong cards, and the
// better result is kept. If the chances are still very uneven, another starts from simple cards. So
// does a last one if too many games are won early, with five gifts in each card's line.
import random { Rng }
import ./cards { Card, CardSet, Gift, GiftCount, Slot, side, slot_count, square_of }
import ./gifts { Chance }
import ./odds { GameCount, Tally }
import ./blocks { batch_size }
import ./parties { Source }
import ./specs/rules
import ./specs/scores { Seats }
import ./simple
import ./trials { Practice, Score }
import ./weights { Weights }

pub data Effort {
  rounds: Size,
  games: GameCount,  // in the last round
  cores: Size = 1,   // makes no difference to the cards
}

const steps_per_card = 3
const trials_per_step = 32

// A game that nobody wins is as bad as this many ties or early wins.
const no_winner_cost = 3.0

// Uneven chances cost little at first, so that cards are free to change, and a lot by the end. If
// they start much cheaper, a few cards take over, and the others never catch up.
const first_uneven_cost = 0.3
const last_uneven_cost = 20.0

// Strong and simple cards start with a higher cost, which keeps them all in the game.
const strong_uneven_cost = 2.0

// With enough likely gifts, a search leaves less than this share of the games without a winner.
const usual_no_winner = 0.05

// A search that leaves more than this share of the games won early may have been stuck.
const usual_early = 0.6

// Simple cards' even chances or later wins may cost a winner in this many games out of a hundred.
const most_wins_lost = 4

// Luck alone moves the square root of a card's prizes by about a half, whatever their number.
const luck_margin = 2.0

// The slots of the middle row, the middle column and the two diagonals, and then the others.
const center_lines_first: [Slot; slot_count] = [
  10, 11, 12, 13, 2, 7, 16, 21, 0, 6, 17, 23, 4, 8, 15, 19, 1, 3, 5, 9, 14, 18, 20, 22,
]

// The cost of a card's uneven chance grows as a square up to this error, and then in a straight
// line. Otherwise, when all the cards are weak, none could afford to be the first to get stronger.
const large_error = 0.3

// The first round has this share of the last one's games, since its gains are easy to see.
const first_share_of_games = 0.125

// With very many gifts or guests, a round has fewer games, so that they fit in this many bytes.
const practice_memory = 1 << 29

// The sets from this many of the last rounds are finalists.
const final_rounds = 12

// The finalists each play this many times the last round's games.
const final_games_factor = 4

pub fn improve(dealt: CardSet, chances: [Chance], seed: Int, effort: Effort) -> CardSet {
  proved require dealt.gift_count == chances.size
  claim result.cards.size == dealt.cards.size, result.gift_count == dealt.gift_count
  claim if effort.rounds > 0 { rules.leaves_nobody_out(result.cards, chances) }

  if effort.rounds == 0 { return dealt }

  var start = dealt, rng = parties.arranging(seed, 1)
  weights = Weights.of(chances)
  for guest, card in dealt.cards {
    _ = start.replace(guest, with_likely_row(card, weights, edit rng))
  }

  // The cards as they were dealt are a finalist too, in case the search had too few games to go by.
  var finalists: List<CardSet> = [dealt]
  finalists.append(play_rounds(start, first_uneven_cost, chances, seed, effort, edit rng))

  last_batches = batch_count(effort.games, 1.0, bytes_per_batch(chances.size, dealt.cards.size))
  final_games = final_games_factor * batch_size * last_batches
  var best = best_finalist(finalists, chances, parties.finals(seed), final_games)
  if may_be_stuck(best.1) {
    strong = with_strong_cards(dealt, chances, edit rng)
    finalists = [best.0, strong]
    finalists.append(play_rounds(strong, strong_uneven_cost, chances, seed, effort, edit rng))
    best = best_finalist(finalists, chances, parties.finals(seed), final_games)
  }

  // A card with no chance can cost less than a tie, so swaps may leave one.
  mended = simple.for_those_left_out(best.0, chances, edit rng)
  if mended != best.0 or is_uneven(best.1) {
    best = try_simple_cards(mended, dealt, :middle, chances, seed, effort, final_games, edit rng)
  }

  if is_won_too_early(best.1) {
    best = try_simple_cards(best.0, dealt, :top, chances, seed, effort, final_games, edit rng)
  }

  best.0
}

// Returns the result of a search from simple cards, or the earlier searches' set if that's better.
fn try_simple_cards(
  earlier: CardSet,
  dealt: CardSet,
  row: simple.LikelyRow,
  chances: [Chance],
  seed: Int,
  effort: Effort,
  final_games: GameCount,
  edit rng: Rng,
) -> (CardSet, Tally) {
  proved require dealt.gift_count == chances.size, earlier.gift_count == chances.size
  proved require earlier.cards.size == dealt.cards.size
  proved require rules.leaves_nobody_out(earlier.cards, chances)
  claim result.0.cards.size == dealt.cards.size, result.0.gift_count == chances.size
  claim rules.leaves_nobody_out(result.0.cards, chances)

  // Simple cards are only worth a search if they're better already.
  simple_set = simple.for_everyone(dealt, row, chances, edit rng)
  var finalists: List<CardSet> = [earlier, simple_set]
  better = fairest_finalist(finalists, chances, parties.finals(seed), final_games)
  if better.0 == earlier { return better }

  for found in play_rounds(simple_set, strong_uneven_cost, chances, seed, effort, edit rng) {
    finalists.push(simple.for_those_left_out(found, chances, edit rng))
  }

  fairest_finalist(finalists, chances, parties.finals(seed), final_games)
}

// When cards have many likely lines, blocking one hardly ever saves a game, since another wins it
// early. So no swap shows a gain, and the search settles for early wins.
fn is_won_too_early(total: Tally) -> Bool {
  F64(total.count(:early)) > usual_early * F64(total.games())
}

// True if one card has over twice another's chance, by more than luck would explain. With sure
// gifts, a line that's made of them always wins in the end, and one with a long shot hardly ever
// does. Swaps can't even that out.
fn is_uneven(total: Tally) -> Bool {
  most = total.prizes.max() else panic("there's a card")
  least = total.prizes.min() else panic("there's a card")
  most.sqrt() > (2.0 * least).sqrt() + luck_margin
}

// Weak cards have even chances, and no one of them can get much stronger without spoiling that. So
// a search can get stuck with all its cards weak.
fn may_be_stuck(total: Tally) -> Bool {
  F64(total.count(:no_winner)) > usual_no_winner * F64(total.games())
}

// Gives every guest a card that has just the likeliest gifts.
pub fn with_strong_cards(take set: CardSet, chances: [Chance], edit rng: Rng) -> CardSet {
  proved require set.gift_count == chances.size
  claim result.cards.size == (old set).cards.size, result.gift_count == chances.size

  ranked = List.filled_by(chances.size, gift => Gift(gift)).sorted_by(gift => -chances[gift])
  for guest in 0..set.cards.size {
    _ = set.replace(guest, strong_card(ranked[..slot_count], chances, edit rng))
  }

  set
}

// Puts the likeliest of these gifts on the lines that need just four. Gifts whose chances are close
// come in any order, so that the cards differ.
fn strong_card(gifts: [Gift], chances: [Chance], edit rng: Rng) -> Card {
  require chances.size >= slot_count, gifts.size == slot_count
  claim result.is_from(chances.size)

  var picks = List<(Int, Gift)>(), card = Card.in_order()
  for gift in gifts { picks.push((chances[gift] * rng.between(75, 100), gift)) }
  rng.shuffle(edit picks)
  picks.sort_by(pick => -pick.0)
  prove every pick in picks { pick.1 < chances.size }
  for rank, slot in center_lines_first { card.place(slot, picks[rank].1) }

  card
}

// Returns the sets from the last rounds.
fn play_rounds(
  take set: CardSet,
  first_cost: F64,
  chances: [Chance],
  seed: Int,
  effort: Effort,
  edit rng: Rng,
) -> List<CardSet> {
  proved require set.gift_count == chances.size
  claim every found in result {
    found.cards.size == (old set).cards.size and found.gift_count == chances.size
  }

  var finalists = List<CardSet>(), batches_used = 0
  batch_bytes = bytes_per_batch(chances.size, set.cards.size)
  weights = Weights.of(chances)
  for round in 0..effort.rounds {
    progress = F64(round + 1) / F64(effort.rounds)
    count = batch_count(effort.games, progress, batch_bytes)
    var practice = Practice.new(
      count * batch_size,
      effort.cores,
      set.cards,
      chances.size,
      (first, games) => {
        parties.practice(seed).block(chances, batches_used + first / batch_size, games)
      },
    )

    batches_used += count

    uneven_cost = between(first_cost, last_uneven_cost, progress)
    swap_squares(edit set, weights, edit practice, uneven_cost, edit rng)
    if effort.rounds - round <= final_rounds { finalists.push(set) }
  }

  finalists
}

// Gives each guest's card its turn.
fn swap_squares(
  edit set: CardSet,
  weights: Weights,
  edit practice: Practice,
  uneven_cost: F64,
  edit rng: Rng,
) {
  proved require set.gift_count == weights.gift_count()
  proved require set.cards.size > 0,
    practice.seats() == Seats { earlier: [], later: set.cards[1..] }
  claim set.cards.size == (old set).cards.size, set.gift_count == (old set).gift_count

  judge = Judge { games: practice.games, guests: set.cards.size, uneven_cost }
  for guest in 0..set.cards.size {
    invariant practice.seats()
      == Seats { earlier: set.cards[..max(guest - 1, 0)], later: set.cards[max(guest, 1)..] }

    if guest > 0 { practice.settle(set.cards[guest - 1]) }
    for _ in 0..steps_per_card {
      invariant set.cards.size == (old set).cards.size and set.gift_count == (old set).gift_count

      // A card is tried against just the other guests' cards, as they are now.
      invariant practice.seats()
        == Seats { earlier: set.cards[..guest], later: set.cards[guest + 1..] }

      // The set refuses a card that's already in it, and the guest then keeps their own.
      _ = set.replace(guest, best_swap(set.cards[guest], weights, edit practice, judge, edit rng))
    }
  }
}

// A swap is judged by one card's chance, but it shifts the others' a little too. So the last
// round's set isn't always the best, and whole games decide.
fn best_finalist(
  finalists: [CardSet],
  chances: [Chance],
  source: Source,
  games: GameCount,
) -> (CardSet, Tally) {
  claim finalists.has(result.0)
  claim any odds.tallies(sets, _, _, _) returned played {
    sets == finalists and any best_total(judged) returned chosen {
      identical(judged, played) and chosen < finalists.size and result.0 == finalists[chosen]
    }
  }

  totals = odds.tallies(finalists, chances, source, games)
  best = best_total(totals)
  (finalists[best], totals[best])
}

// Cards that never win have even chances, so they can cost less than uneven ones. They're no use to
// a host, so a set has to win two thirds as often as any other before its cost counts.
fn best_total(totals: [Tally]) -> Size {
  require totals.all(total => total.won() >= 0)
  claim result < totals.size
  claim every total in totals { 3 * totals[result].won() >= 2 * total.won() }

  often_won(totals).min_by(i => set_cost(totals[i])) else panic("some finalist won the most")
}

fn often_won(totals: [Tally]) -> List<Int> {
  most_won = totals.map(total => total.won()).max() else panic("there's a finalist")
  List.filled_by(totals.size, i => i).filter(i => 3 * totals[i].won() >= 2 * most_won)
}

// Picks between the first finalist, from the earlier searches, and those that could replace it.
fn fairest_finalist(
  finalists: [CardSet],
  chances: [Chance],
  source: Source,
  games: GameCount,
) -> (CardSet, Tally) {
  claim finalists.has(result.0)
  claim any odds.tallies(sets, _, _, _) returned played {
    sets == finalists and any fairest_total(judged) returned chosen {
      identical(judged, played) and chosen < finalists.size and result.0 == finalists[chosen]
    }
  }

  totals = odds.tallies(finalists, chances, source, games)
  fairest = fairest_total(totals)
  (finalists[fairest], totals[fairest])
}

// A few cards with no chance can cost less than earlier wins do, so a fair set comes first whatever
// it costs. One that's mostly tied doesn't count, since a draw would be as good.
fn fairest_total(totals: [Tally]) -> Size {
  require totals.all(total => total.won() >= 0 and total.games() >= 0)
  claim result < totals.size
  claim every total in totals { 3 * totals[result].won() >= 2 * total.won() }
  claim 100 * (totals[0].won() - totals[result].won()) <= 4 * totals[0].games()

  often_won(totals)
      .filter(i => 100 * (totals[0].won() - totals[i].won()) <= most_wins_lost * totals[0].games())
      .min_by(i => (is_uneven(totals[i]) or is_mostly_tied(totals[i]), set_cost(totals[i])))
    else panic("some finalist won the most")
}

fn is_mostly_tied(total: Tally) -> Bool { 2 * total.ties > total.games() }

// The cards for a seed depend on this estimate, so it stays the same even if the layout changes.
fn bytes_per_batch(gift_count: GiftCount, guests: Size) -> Int {
  2 * batch_size * (gift_count + 2 * guests)
}

// Most of the growth comes in the last few rounds, where the chances are evened out.
fn batch_count(last_games: GameCount, progress: F64, batch_bytes: Int) -> Int {
  wanted = F64(last_games) * between(first_share_of_games, 1.0, progress.powi(3)) / F64(batch_size)
  wanted.ceil().to_int_clamped(1, practice_memory / batch_bytes)
}

// Goes from `first` to `last` by equal factors, as progress goes from 0 to 1.
pub fn between(first: F64, last: F64, progress: F64) -> F64 { first * (last / first).pow(progress) }

// Returns the best of some cards that are a few swaps from this one, or this one if none is
// better.
fn best_swap(
  card: Card,
  weights: Weights,
  edit practice: Practice,
  judge: Judge,
  edit rng: Rng,
) -> Card {
  proved require card.is_from(weights.gift_count())
  claim result.is_from(weights.gift_count()), practice.seats() == (old practice).seats()

  var tried = [card; trials_per_step + 2]
  for edit other in tried[1..=trials_per_step] {
    // A second swap can make up for what the first does to the card's chance.
    for _ in 0..rng.between(1, 2) {
      other.place(rng.below(slot_count), Gift(rng.below(weights.gift_count())))
    }
  }

  tried[trials_per_step + 1] = with_likely_row(card, weights, edit rng)
  best =
    practice.scores(tried).find_min_by(score => judge.cost(score)) else panic("cards were tried")
  tried[best]
}

// Fills a row with gifts that are picked by their chances. If few gifts are likely, a random card
// is so far from any line that no single swap shows a gain.
fn with_likely_row(take card: Card, weights: Weights, edit rng: Rng) -> Card {
  proved require card.is_from(weights.gift_count())
  claim result.is_from(weights.gift_count())

  var taken = List<Gift>()
  row = rng.below(side)
  for slot in 0..slot_count {
    if square_of(slot) / side == row and weights.pick(edit taken, edit rng) is some(gift) {
      card.place(slot, gift)
    }
  }

  card
}

pub data Judge { games: Int, guests: Int, uneven_cost: F64 }

// The set's cost, apart from how uneven the other guests' chances are. Those are evened out in
// their own turns.
pub fn Judge.cost(self, score: Score) -> F64 {
  prizes = F64(score.prize) / F64(trials.whole_prize)
  @endings_cost(score.no_winner, score.spoiled) + @chance_cost(prizes, @games - score.no_winner)
}

pub fn set_cost(total: Tally) -> F64 {
  judge = Judge { games: total.games(), guests: total.prizes.size, uneven_cost: last_uneven_cost }
  judge.endings_cost(total.count(:no_winner), total.count(:early) + total.ties)
    + total.prizes.sum(prizes => judge.chance_cost(prizes, total.won()))
}

fn Judge.endings_cost(self, no_winner: Int, spoiled: Int) -> F64 {
  (no_winner_cost * F64(no_winner) + F64(spoiled)) / F64(@games)
}

// The cost of one card's getting this many of the prizes that were won.
fn Judge.chance_cost(self, prizes: F64, won: Int) -> F64 {
  // The error is 1 for a card whose chance is off by one guest's share of all the games.
  error = (prizes * F64(@guests) - F64(won)).abs() / F64(@games)
  near = min(error, large_error)
  @uneven_cost * near * (2.0 * error - near) / F64(@guests)
}
