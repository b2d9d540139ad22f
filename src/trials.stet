// Finds out how practice games would end if one guest had a different card.
//
// The other guests' cards stay the same meanwhile, so each game is only played once with those. A
// card that's tried is then marked at just three moments: before the rivals' first line, at that
// line, and halfway through the party. That's still one party in each SIMD lane, and the same
// answers as the plain version's.
import parallel
import cpu/simd512
import ./blocks { Block }
import ./cards { Card, Gift, GiftCount }
import ./lanes {
  Lanes, all_lanes, below, both, choose, either, lane_count, no_lanes, others, word_count,
}
import ./leads { LaterLeads, Lead }
import ./variants { Moments, Pieces, Variants, moment_count }

// A game's prize, in units that up to eight tied guests can split exactly.
pub const whole_prize = 840

// How the games went with one of the cards that was tried. A game that's won early and tied is
// spoiled twice. The prize is that card's own.
pub data Score { no_winner: Int = 0, spoiled: Int = 0, prize: Int = 0 }

// A round's practice games. It starts with the first guest, and goes through them in order.
pub type Practice {
  pub readonly games: Size,
  parts: List<Part>,
  is_listed: List<Bool>,  // by Gift, for distinct_gifts, which leaves them all false
  settled: Card? = none,  // the last guest's card, until the views have been given it
}

// The views that one core works on, its scratch space, and its latest results.
type Part {
  views: List<Box<View>>,
  opened: List<Moments>,  // by Gift
  pieces: Box<Pieces>,
  scores: List<Score> = [],
}

// A block of parties, as it looks to the guest whose card is being changed.
type View {
  block: Block,
  earlier: Lead,  // the guests before this one
  later: LaterLeads,
  rivals: Lead,  // all the other guests
  standing: Standing = Standing {},
  rivals_score: Score = Score {},  // the part of every score that no card changes
}

// The moments at which cards are marked.
const before_rivals = 0
const with_rivals = 1
const halfway = 2

// The lanes, by how their games would end without the current guest.
data Standing {
  not_early: Lanes = no_lanes,
  no_winner: Lanes = no_lanes,
  one_winner: Lanes = no_lanes,
  two_winners: Lanes = no_lanes,
  three_winners: Lanes = no_lanes,
  tied: Lanes = no_lanes,
  tied_by_many: Lanes = no_lanes,  // three or more
}

// The blocks are shared among `cores` cores, which makes no difference to the scores.
pub inline fn Practice.new(
  games: Size,
  cores: Size,
  cards: [Card],
  gift_count: GiftCount,
  draw: pure fn(Size, Size) -> Block,
) -> Practice {
  require cores > 0

  block_count = games.ceil_div(lane_count)
  part_count = min(cores, block_count)
  parts = parallel.filled_by(part_count, part => {
    var views = List<Box<View>>()
    for number in part * block_count / part_count..(part + 1) * block_count / part_count {
      first = number * lane_count
      views.push(Box.of(View.new(draw(first, min(lane_count, games - first)), cards)))
    }

    Part { views, pieces: Pieces.new(), opened: List.filled(gift_count, [no_lanes; moment_count]) }
  })

  Practice { games, parts, is_listed: List.filled(gift_count, false) }
}

// Gives the current guest this card, and goes on to the next guest.
pub fn Practice.settle(edit self, card: Card) {
  require @settled is none

  @settled = card
}

// Returns the score that each of the cards would have as the current guest's. It's quickest if they
// differ little from the first.
pub fn Practice.scores(edit self, cards: [Card]) -> List<Score> {
  tried = Variants.new(cards)
  gifts = @distinct_gifts(tried.gifts)

  // Handing work to the cores is slow, so all that they have to do is in one loop.
  settled = @settled.take()
  @parts.parallel_each((_, edit part) => part.try_cards(settled, gifts, tried))

  var totals = List.filled(cards.size, Score { no_winner: @games })
  for part in @parts {
    for i, edit total in totals { total.add(part.scores[i]) }
  }

  totals
}

fn Practice.distinct_gifts(edit self, gifts: [Gift]) -> List<Gift> {
  var distinct = List.filled(gifts.size, Gift(0)), count = 0
  for gift in gifts {
    distinct[count] = gift
    count += Int(not replace(edit @is_listed[gift], true))
  }

  distinct.truncate(count)
  for gift in distinct { @is_listed[gift] = false }
  distinct
}

fn Score.add(edit self, other: Score) {
  @no_winner += other.no_winner
  @spoiled += other.spoiled
  @prize += other.prize
}

// A card's counts are packed into one number for each word of lanes, so they're quick to add up.
const count_bits = 12
const views_per_sum = ((1 << count_bits) - 1) / 64
type Counts = [u64; word_count]

table Count | shift: Int {
  won       | 0
  only_line | 12
  spoiled   | 24
  half      | 36
  third     | 48
}

// Sets the part's scores. Their `no_winner` is negative, since it only takes off the games won.
simd fn Part.try_cards(edit self, settled: Card?, gifts: [Gift], tried: Variants) {
  simd512.enable()

  // The views that were used last time are the likeliest to be in the cache, so they go first.
  @views.reverse()
  @scores.clear()
  @scores.grow_to(tried.size(), Score {})
  var counts = List.filled(tried.size(), [u64(0); word_count]), rivals_score = Score {}
  for first in 0..@views.size by views_per_sum {
    for edit view in @views[first..].first_items(views_per_sum) {
      if settled is some(card) { view.settle(card) }
      view.look_up(gifts, edit @opened)
      view.try_cards(tried, @opened, edit @pieces, edit counts, edit @scores)
      rivals_score.add(view.rivals_score)
    }

    for i, edit score in @scores { score.add(unpack(replace(edit counts[i], [0; word_count]))) }
  }

  for edit score in @scores { score.add(rivals_score) }
}

inline fn unpack(counts: Counts) -> Score {
  Score {
    no_winner: -total(counts, :only_line),
    spoiled: total(counts, :spoiled),
    prize: whole_prize * total(counts, :won)
      + whole_prize / 2 * total(counts, :half)
      + whole_prize / 3 * total(counts, :third),
  }
}

inline fn total(counts: Counts, count: Count) -> Int {
  var sum: u64 = 0
  for k in 0..word_count { sum += (counts[k] >> count.shift) & ((1 << count_bits) - 1) }
  Int(sum)
}

fn View.new(take block: Block, cards: [Card]) -> View {
  var view = View {
    earlier: Lead.new(block, cards.size),
    later: LaterLeads.new(block, cards[1..]),
    rivals: Lead.new(block, cards.size),
    block,
  }

  view.find_rivals()
  view
}

fn View.settle(edit self, card: Card) {
  @earlier.add_card(@block, card)
  @find_rivals()
}

simd fn View.find_rivals(edit self) {
  simd512.enable()
  @rivals.time.copy_from(@earlier.time)
  @rivals.cards.copy_from(@earlier.cards)
  @later.pop_into(edit @rivals)

  var four_or_more = no_lanes
  for bits in @rivals.cards[2..] { four_or_more = either(four_or_more, bits) }
  (ones, twos) = (@rivals.cards[0], @rivals.cards[1])
  tied = either(twos, four_or_more)
  won = either(ones, tied)
  not_early = @rivals.time[@block.width - 1]
  @standing = Standing {
    not_early,
    no_winner: others(won),
    one_winner: both(ones, others(tied)),
    two_winners: both(twos, others(either(ones, four_or_more))),
    three_winners: both(both(ones, twos), others(four_or_more)),
    tied,
    tied_by_many: either(both(ones, twos), four_or_more),
  }

  @rivals_score = Score { no_winner: -lanes.count(won), spoiled: lanes.count(others(not_early)) }
}

// Works out the gifts' Moments. That's no slower than reading them back from the last step, since
// every view's would be too much for the cache.
simd fn View.look_up(self, gifts: [Gift], edit opened: [Moments]) {
  simd512.enable()
  (block, won) = (@block, others(@standing.no_winner))
  block.with_width(width => {
    var time = [no_lanes; 16]
    for bit in 0..width { time[bit] = @rivals.time[bit] }
    for gift in gifts {
      opened_at = block.time_of(gift, width)
      before = below(opened_at, time, 0, width, no_lanes)
      not_after = below(opened_at, time, 0, width, won)
      opened[gift] = [before, not_after, others(opened_at[width - 1])]
    }
  })
}

// Adds up what each card changes. The rare prizes that `counts` has no room for go in `scores`.
simd fn View.try_cards(
  self,
  tried: Variants,
  opened: [Moments],
  edit pieces: Pieces,
  edit counts: [Counts],
  edit scores: [Score],
) {
  require counts.size == tried.size()

  simd512.enable()
  tried.mark(opened, edit pieces, (number, lines) => {
    ties = both(lines[with_rivals], others(lines[before_rivals]))
    @standing.count(lines, ties, edit counts[number])
    crowded = both(ties, @standing.tied_by_many)
    if not lanes.is_empty(crowded) {
      scores[number].prize += whole_prize / 4 * lanes.count(both(ties, @standing.three_winners))
      more = both(crowded, others(@standing.three_winners))
      if not lanes.is_empty(more) { scores[number].prize += split_prizes(more, @rivals.cards) }
    }
  })
}

inline fn Standing.count(self, lines: Moments, ties: Lanes, edit counts: Counts) {
  won = lines[before_rivals]
  only_line = both(won, @no_winner)
  spoiled = choose(won, both(lines[halfway], @not_early), either(lines[with_rivals], @tied))
  half = both(ties, @one_winner)
  third = both(ties, @two_winners)
  var packed = [u64(0); word_count]
  pack(edit packed, :won, won)
  pack(edit packed, :only_line, only_line)
  pack(edit packed, :spoiled, spoiled)
  pack(edit packed, :half, half)
  pack(edit packed, :third, third)
  var sums = counts
  for k in 0..word_count { sums[k] += packed[k] }
  counts = sums
}

inline fn pack(edit counts: Counts, count: Count, lanes: Lanes) {
  for k in 0..word_count { counts[k] |= u64(lanes[k].count_ones()) << count.shift }
}

// Returns a card's prizes for tying with the rivals in these lanes, given how many rivals there
// are.
simd fn split_prizes(ties: Lanes, rivals: [Lanes]) -> Int {
  simd512.enable()
  var prizes = 0, left = ties
  while lanes.first(left) is some(lane) {
    // All the lanes that have as many rivals as this one are done together.
    var alike = left, count = 0
    for bits in reverse rivals {
      is_set = lanes.has(bits, lane)
      alike = both(alike, if is_set { bits } else { others(bits) })
      count = 2 * count + Int(is_set)
    }

    prizes += lanes.count(alike) * (whole_prize / (count + 1))
    left = both(left, others(alike))
  }

  prizes
}
