// Tries how good the search's cards are, by playing fresh games with them.
import random
import ../cards
import ../gifts { Chance }
import ../odds { Tally }
import ../parties
import ../search { dealt, falling_chances, few_likely, improve }
import ../search/rounds { Effort }

// Chooses cards with a short search, and plays a thousand fresh games with them.
fn outcome(chances: [Chance], guests: cards.GuestCount, seed: Int, effort: Effort) -> Tally {
  chosen = improve(dealt(chances.size, guests), chances, seed, effort)
  odds.tallies([chosen], chances, parties.fresh(seed), 1000)[0]
}

fn spread(total: Tally) -> F64 {
  (total.prizes.max() else 0.0) - (total.prizes.min() else 0.0)
}

fn spoiled(total: Tally) -> Int {
  3 * total.count(:no_winner) + total.count(:early) + total.ties
}

test "even a short search gives fairer cards and better endings, on fresh games" {
  set_time_limit(120s)
  chances = falling_chances()
  start = dealt(chances.size, 4)
  chosen = improve(start, chances, 1, Effort { rounds: 4, games: 2048 })
  before = odds.tallies([start], chances, parties.fresh(1), 4000)[0]
  after = odds.tallies([chosen], chances, parties.fresh(1), 4000)[0]
  expect spread(after) < spread(before) / 2.0
  expect spoiled(after) < spoiled(before)
}

test "every card gets a chance, even if only five gifts can come" {
  chances = List<Chance>.filled_by(29, gift => if gift < 5 { 10_000 } else { 0 })
  chosen = improve(dealt(29, 3), chances, 1, Effort { rounds: 10, games: 256 })
  total = odds.tallies([chosen], chances, parties.fresh(1), 100)[0]
  expect total.count(:no_winner) == 0 and total.prizes.all(prizes => prizes > 0.0)
}

test "someone nearly always wins, even if most of the gifts are long shots" {
  set_time_limit(120s)
  total = outcome(few_likely(80, 10, 9200, 200), 20, 1, Effort { rounds: 30, games: 1024 })
  expect total.count(:no_winner) < 100
}

test "someone always wins if four gifts are certain, even if no others can come" {
  total = outcome(few_likely(30, 4, 10_000, 0), 5, 1, Effort { rounds: 10, games: 256 })
  expect total.count(:no_winner) == 0
}

type LikelyGifts = Int where 4 <= it <= 16
type LongShots = Int where 20 <= it <= 60
type HighChance = Int where 8000 <= it <= 10_000
type LowChance = Int where 0 <= it <= 500
type SomeGuests = Int where 1 <= it <= 20
type FewRounds = Int where 1 <= it <= 12

// A host could write any four gifts through every card's center, and have a winner whenever they
// all came. The search may give up some of those games for fewer ties, but not most of them.
test "someone wins at least half as often as the four likeliest gifts all come" (
  likely: LikelyGifts,
  long_shots: LongShots,
  high: HighChance,
  low: LowChance,
  guests: SomeGuests,
  rounds: FewRounds,
  seed: Int,
) {
  set_time_limit(120s)
  var chances = few_likely(likely + long_shots, likely, high, low), rng = random.new(seed)
  rng.shuffle(edit chances)
  total = outcome(chances, guests, seed, Effort { rounds, games: 512 })
  expect F64(total.won()) / F64(total.games()) >= (F64(high) / 10_000.0).powi(4) / 2.0
}

test "someone usually wins, even if a search is too short to even out the chances" {
  set_time_limit(120s)
  (listed, guests, rounds, seed) =
    each((few_likely(68, 12, 9264, 98), 17, 3, 126), (few_likely(38, 5, 9962, 355), 18, 6, 256))
  var chances = listed, rng = random.new(seed)
  rng.shuffle(edit chances)
  expect outcome(chances, guests, seed, Effort { rounds, games: 512 }).won() > 600
}

type SureGifts = Int where 10 <= it <= 20
type LongShotChance = Int where 0 <= it <= 300
type ManyGuests = Int where 20 <= it <= 40

test "with ten to twenty sure gifts, every card gets between half and twice an even share" (
  sure: SureGifts,
  long_shots: [LongShotChance; 24],
  guests: ManyGuests,
  rounds: FewRounds,
  seed: Int,
) {
  set_time_limit(120s)
  var chances = List<Chance>.filled(sure, 10_000), rng = random.new(seed)
  for chance in long_shots { chances.push(chance) }
  rng.shuffle(edit chances)
  chosen = improve(dealt(chances.size, guests), chances, seed, Effort { rounds, games: 4096 })
  total = odds.tallies([chosen], chances, parties.fresh(seed), 40_000)[0]
  even_share = 40_000.0 / F64(guests)
  expect total.prizes.all(prizes => even_share / 2.0 <= prizes <= 2.0 * even_share)
  expect total.count(:no_winner) <= 2000
}

type ManySureGifts = Int where 20 <= it <= 36
type SomeLongShots = Int where 12 <= it <= 25
type SmallChance = Int where 0 <= it <= 1000

// A host could give each card one line of five sure gifts, and block the others with long shots.
// About one such line in forty comes in the first half.
test "with many sure gifts and a dozen long shots, at least 35% of games are won late" (
  sure: ManySureGifts,
  long_shots: SomeLongShots,
  most_chance: SmallChance,
  guests: ManyGuests,
  rounds: FewRounds,
  seed: Int,
) {
  set_time_limit(120s)
  var chances = List<Chance>.filled(sure, 10_000), rng = random.new(seed)
  for _ in 0..long_shots { chances.push(rng.between(0, most_chance)) }
  rng.shuffle(edit chances)
  chosen = improve(dealt(chances.size, guests), chances, seed, Effort { rounds, games: 4096 })
  total = odds.tallies([chosen], chances, parties.fresh(seed), 40_000)[0]
  expect total.count(:early) + total.count(:no_winner) <= 26_000
  even_share = F64(total.won()) / F64(guests)
  expect total.prizes.all(prizes => even_share / 2.0 <= prizes <= 2.0 * even_share)
}
