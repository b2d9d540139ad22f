// Finds out how practice games would end if one guest had a different card.
//
// The other guests' cards stay the same meanwhile, so each game is only played once with those. A
// card that's tried is then marked at just three moments: before the rivals' first line, at that
// line, and halfway through the party. That's still one party in each SIMD lane, and the same
// answers as the plain version's.
part proofs/moments, proofs/sums

import parallel
import cpu/simd512
import ./blocks { Block, Width, never_time }
import ./cards { Card, Gift, GiftCount }
import ./specs/finishes { finish, first_finish, leaders }
import ./lanes {
  Lanes, all_lanes, below, both, choose, either, is_in, is_set, lane_count, no_lanes, number_in,
  others, size_of, word_count,
}
import ./leads { LaterLeads, Lead }
import ./specs/scores { Measure, Seats }
import ./variants { Moments, Pieces, Variants, moment_count }

// A game's prize, in units that up to eight tied guests can split exactly.
pub const whole_prize = 840

// How the games went with one of the cards that was tried. A game that's won early and tied is
// spoiled twice. The prize is that card's own.
pub data Score { no_winner: Int = 0, spoiled: Int = 0, prize: Int = 0 }

// A round's practice games. It starts with the first guest, and goes through them in order.
pub type Practice {
  pub readonly games: Size,
  parts: List<CorePart>,
  is_listed: List<Bool>,  // by Gift, for distinct_gifts, which leaves them all false
  settled: Card? = none,  // the last guest's card, until the views have been given it
  pub readonly blocks: ProofOnly<List<Block>>,
  seen: ProofOnly<Seats>,  // as the views have them
}
  claim @blocks == blocks_of(@parts)
  claim @seen.can_take(@settled) and every part in @parts { part.is_for(@seen) }
  claim every listed in @is_listed { not listed }

pub spec fn Practice.seats(self) -> Seats { @seen.after(@settled) }

// The views that one core works on, its scratch space, and its latest results.
type CorePart {
  views: List<Box<View>>,
  opened: List<Moments>,  // by Gift
  pieces: Box<Pieces>,
  scores: List<Score> = [],
  blocks: ProofOnly<List<Block>>,
}

// A block of parties, as it looks to the guest whose card is being changed.
type View {
  block: Block,
  earlier: Lead,  // the guests before this one
  later: LaterLeads,
  rivals: Lead,  // all the other guests
  standing: Standing = Standing {},
  rivals_score: Score = Score {},  // the part of every score that no card changes
}

// The moments at which cards are marked.
const before_rivals = 0
const with_rivals = 1
const halfway = 2

// The lanes, by how their games would end without the current guest.
data Standing {
  not_early: Lanes = no_lanes,
  no_winner: Lanes = no_lanes,
  one_winner: Lanes = no_lanes,
  two_winners: Lanes = no_lanes,
  three_winners: Lanes = no_lanes,
  tied: Lanes = no_lanes,
  tied_by_many: Lanes = no_lanes,  // three or more
}

// True if this is the block with this number, when `games` are divided among blocks.
pub spec fn is_block(
  block: Block,
  number: Int,
  games: Size,
  draw: fn(Size, Size) -> Block,
) -> Bool {
  first = number * lane_count
  0 <= first < games and block == draw(first, min(lane_count, games - first))
}

// The blocks are shared among `cores` cores, which makes no difference to the scores.
pub inline fn Practice.new(
  games: Size,
  cores: Size,
  cards: [Card],
  gift_count: GiftCount,
  draw: pure fn(Size, Size) -> Block,
) -> Practice {
  require cores > 0, cards.size > 0
  claim result.games == games, result.seats() == Seats { earlier: [], later: cards[1..] }
  claim result.blocks.size == games.ceil_div(lane_count)
  claim every number, block in result.blocks { is_block(block, number, games, draw) }

  block_count = games.ceil_div(lane_count)
  part_count = min(cores, block_count)
  parts = parallel.filled_by(part_count, part => {
    CorePart.new(
      part * block_count / part_count,
      (part + 1) * block_count / part_count,
      games,
      cards,
      gift_count,
      draw,
    )
  })

  proof parts_have_each_block(parts, games, parts.size, draw)
  Practice {
    games,
    parts,
    is_listed: List.filled(gift_count, false),
    blocks: proof_only(blocks_of(parts)),
    seen: proof_only(Seats { earlier: [], later: cards[1..] }),
  }
}

// Returns the part that has the blocks in first..end.
inline fn CorePart.new(
  first: Size,
  end: Size,
  games: Size,
  cards: [Card],
  gift_count: GiftCount,
  draw: pure fn(Size, Size) -> Block,
) -> CorePart {
  require first <= end <= games.ceil_div(lane_count), cards.size > 0
  claim result.is_for(Seats { earlier: [], later: cards[1..] })
  claim result.blocks.size == end - first,
    every at, block in result.blocks { is_block(block, first + at, games, draw) }

  var views = List<Box<View>>()
  for number in first..end {
    invariant views.size == number - first
    invariant every at, view in views {
      is_block(view.block, first + at, games, draw) and view.is_for([], cards[1..])
    }

    game = number * lane_count
    views.push(Box.of(View.new(draw(game, min(lane_count, games - game)), cards)))
  }

  CorePart {
    blocks: proof_only(views.map(view => view.block)),
    views,
    pieces: Pieces.new(),
    opened: List.filled(gift_count, [no_lanes; moment_count]),
  }
}

// Gives the current guest this card, and goes on to the next guest.
pub fn Practice.settle(edit self, card: Card) {
  require @settled is none
  proved require @seats().later.size > 0
  claim @seats() == (old self).seats().after(card), @games == old @games, @blocks == old @blocks

  @settled = card
}

// Returns the score that each of the cards would have as the current guest's. It's quickest if they
// differ little from the first.
pub fn Practice.scores(edit self, cards: [Card]) -> List<Score> {
  claim @seats() == (old self).seats(), @games == old @games, @blocks == old @blocks

  // A score has each lane of each block once, however many cores there are.
  claim result.size == cards.size
  claim every i, card in cards {
    every measure: Measure {
      measure.of_score(result[i])
        == measure.of_score(Score { no_winner: @games })
          + measure.of_blocks(@blocks, @seats().rivals(), card)
    }
  }

  tried = Variants.new(cards)
  gifts = distinct_gifts(tried.gifts, edit @is_listed)

  // Handing work to the cores is slow, so all that they have to do is in one loop.
  settled = @settled.take()
  try_on_cores(edit @parts, settled, gifts, tried, @seen)
  @seen = proof_only(@seen.after(settled))

  var totals = List.filled(cards.size, Score { no_winner: @games })
  for done, part in @parts {
    invariant totals.size == cards.size and every i, card in cards {
      every measure: Measure {
        measure.of_score(totals[i])
          == measure.of_score(Score { no_winner: @games })
            + measure.of_blocks(blocks_of(@parts[..done]), @seen.rivals(), card)
      }
    }

    add_scores(edit totals, part.scores)
  }

  totals
}

inline fn try_on_cores(
  edit parts: [CorePart],
  settled: Card?,
  gifts: [Gift],
  tried: Variants,
  seen: ProofOnly<Seats>,
) {
  proved require seen.can_take(settled), every part in parts { part.is_for(seen) }
  proved require every card in tried.cards { variants.has_gifts(gifts, card) }
  claim blocks_of(parts) == blocks_of(old parts) by { same_blocks(parts, old parts) }
  claim every part in parts {
    part.is_for(seen.after(settled)) and part.has_scores(tried.cards, seen.after(settled))
  }

  parts.parallel_each((_, edit part) => part.try_cards(settled, gifts, tried, seen))
}

// `is_listed` is by Gift. It's all false before and after.
fn distinct_gifts(gifts: [Gift], edit is_listed: [Bool]) -> List<Gift> {
  proved require every listed in is_listed { not listed }
  claim every listed in is_listed { not listed }
  claim every gift in gifts { result.has(gift) }

  var distinct = List.filled(gifts.size, Gift(0)), count = 0
  for gift in gifts {
    invariant every other, listed in is_listed {
      if listed {
        any n in 0..count { distinct[n] == other }
      }
    }

    distinct[count] = gift
    count += Int(not replace(edit is_listed[gift], true))
  }

  distinct.truncate(count)
  for gift in distinct { is_listed[gift] = false }

  distinct
}

inline fn add_scores(edit totals: [Score], scores: [Score]) {
  proved require totals.size == scores.size
  claim every i, total in totals { total.is_sum((old totals)[i], scores[i]) }

  for i, edit total in totals { total.add(scores[i]) }
}

fn Score.add(edit self, other: Score) {
  claim @is_sum(old self, other)

  @no_winner += other.no_winner
  @spoiled += other.spoiled
  @prize += other.prize
}

// A card's counts are packed into one number for each word of lanes, so they're quick to add up.
const count_bits = 12
const views_per_sum = ((1 << count_bits) - 1) / 64
type Counts = [u64; word_count]
const no_counts: Counts = [0; word_count]

table Counter | shift: Int {
  won         | 0
  only_line   | 12
  spoiled     | 24
  half        | 36
  third       | 48
}

// Sets the part's scores. Their `no_winner` is negative, since it only takes off the games won.
simd fn CorePart.try_cards(
  edit self,
  settled: Card?,
  gifts: [Gift],
  tried: Variants,
  seen: ProofOnly<Seats>,
) {
  spec seats = seen.after(settled)
  proved require seen.can_take(settled),
    @is_for(seen),
    every card in tried.cards { variants.has_gifts(gifts, card) }
  claim @blocks == old @blocks, @is_for(seats), @has_scores(tried.cards, seats)

  simd512.enable()

  // The views that were used last time are the likeliest to be in the cache, so they go first.
  @views.reverse()
  @scores.clear()
  @scores.grow_to(tried.size(), Score {})
  spec blocks = @views.map(view => view.block)
  prove is_permutation(blocks, @blocks) by {
    prove blocks == (old @views).map(view => view.block).reversed()
  }

  var counts = List.filled(tried.size(), no_counts), rivals_score = Score {}
  for group in 0..@views.size.ceil_div(views_per_sum) {
    spec done = min(group * views_per_sum, blocks.size)

    invariant are_views(@views, blocks, done, seats, seen)
      and every packed in counts { packed == no_counts }
    invariant add_up(counts, @scores, rivals_score, blocks[..done], tried.cards, seats)

    first = group * views_per_sum
    for at in first..min(first + views_per_sum, @views.size) {
      invariant are_views(@views, blocks, at, seats, seen)
        and every packed in counts { have_room(packed, at - first) }
      invariant add_up(counts, @scores, rivals_score, blocks[..at], tried.cards, seats)

      edit view = @views[at]
      if settled is some(card) {
        view.settle(card, proof_only(seen.earlier), proof_only(seen.later))
      }

      view.look_up(gifts, edit @opened)
      view.try_cards(
        tried,
        @opened,
        edit @pieces,
        edit counts,
        edit @scores,
        proof_only(seats.rivals()),
        proof_only(at - first),
      )
      rivals_score.add(view.rivals_score)
    }

    unpack_all(edit counts, edit @scores)
  }

  spec before = @scores
  for i, edit score in @scores {
    invariant @scores.size == before.size
      and @scores[i..] == before[i..]
      and every other in 0..i { @scores[other].is_sum(before[other], rivals_score) }

    score.add(rivals_score)
  }

  prove @views.map(view => view.block) == blocks
  prove every card in tried.cards {
    every measure: Measure {
      measure.of_blocks(blocks, seats.rivals(), card)
        == measure.of_blocks(@blocks, seats.rivals(), card)
    }
  }
}

// Moves the packed counts into the scores.
inline fn unpack_all(edit counts: [Counts], edit scores: [Score]) {
  proved require counts.size == scores.size
  claim every packed in counts { packed == no_counts }
  claim every i, score in scores {
    every measure: Measure {
      measure.of_score(score) == so_far(measure, (old counts)[i], (old scores)[i])
    }
  }

  for i, edit score in scores {
    invariant every done in 0..i {
      counts[done] == no_counts and every measure: Measure {
        measure.of_score(scores[done]) == so_far(measure, (old counts)[done], (old scores)[done])
      }
    }

    score.add(unpack(replace(edit counts[i], no_counts)))
  }
}

inline fn unpack(counts: Counts) -> Score {
  claim every measure: Measure {
    measure.of_score(result) == so_far(measure, counts, Score {})
  }

  Score {
    no_winner: -total(counts, :only_line),
    spoiled: total(counts, :spoiled),
    prize: whole_prize * total(counts, :won)
      + whole_prize / 2 * total(counts, :half)
      + whole_prize / 3 * total(counts, :third),
  }
}

inline fn total(counts: Counts, count: Counter) -> Int {
  claim result == count.of_counts(counts)

  var sum: u64 = 0
  for k in 0..word_count { sum += (counts[k] >> count.shift) & ((1 << count_bits) - 1) }
  Int(sum)
}

fn View.new(take block: Block, cards: [Card]) -> View {
  require cards.size > 0
  claim result.block == block, result.is_for([], cards[1..])

  var view = View {
    earlier: Lead.new(block, cards.size),
    later: LaterLeads.new(block, cards[1..]),
    rivals: Lead.new(block, cards.size),
    block,
  }

  view.find_rivals(proof_only([]))
  view
}

fn View.settle(
  edit self,
  card: Card,
  earlier: ProofOnly<List<Card>>,
  later: ProofOnly<List<Card>>,
) {
  proved require @is_for(earlier, later), later.size > 0
  claim @block == old @block, @is_for(earlier + [card], later[1..])

  @earlier.add_card(@block, card)
  proof leads.adding(old @earlier, @earlier, @block, earlier, [card])
  @find_rivals(proof_only(earlier + [card]))
}

simd fn View.find_rivals(edit self, earlier: ProofOnly<List<Card>>) {
  proved require @earlier.is_of(@block, earlier), @later.block == @block
  proved require earlier.size + @later.cards.size < 1 << @earlier.cards.size
  claim @block == old @block, @is_for(earlier, old @later.cards)

  simd512.enable()
  @rivals.time.copy_from(@earlier.time)
  @rivals.cards.copy_from(@earlier.cards)
  @later.pop_into(edit @rivals)
  proof if not (old @later.cards).is_empty() {
    leads.adding(@earlier, @rivals, @block, earlier, old @later.cards)
  }

  prove @rivals.is_of(@block, earlier + old @later.cards)

  @standing = Standing.of(@rivals)
  @rivals_score = Score {
    no_winner: -lanes.count(others(@standing.no_winner)),
    spoiled: lanes.count(others(@standing.not_early)),
  }
}

inline fn Standing.of(rivals: Lead) -> Standing {
  proved require 0 < rivals.time.size <= 16, rivals.cards.size <= 16
  claim every lane in 0..lane_count {
    result.tells(
      lane,
      number_in(rivals.cards, lane),
      number_in(rivals.time, lane),
      rivals.time.size,
    )
  } by {
    small_numbers(number_in(rivals.cards, lane))
    highest_bit(rivals.time, lane)
  }

  var four_or_more = no_lanes
  for bit in 2..rivals.cards.size {
    invariant every lane in 0..lane_count {
      is_in(four_or_more, lane)
        == any done in 2..bit { is_set(number_in(rivals.cards, lane), done) }
    }

    four_or_more = either(four_or_more, rivals.cards[bit])
  }

  (ones, twos) = (rivals.cards[0], rivals.cards[1])
  tied = either(twos, four_or_more)
  won = either(ones, tied)
  Standing {
    not_early: rivals.time[rivals.time.size - 1],
    no_winner: others(won),
    one_winner: both(ones, others(tied)),
    two_winners: both(twos, others(either(ones, four_or_more))),
    three_winners: both(both(ones, twos), others(four_or_more)),
    tied,
    tied_by_many: either(both(ones, twos), four_or_more),
  }
}

// Works out the gifts' Moments. That's no slower than reading them back from the last step, since
// every view's would be too much for the cache.
simd fn View.look_up(self, gifts: [Gift], edit opened: [Moments]) {
  proved require @is_ready()
  claim every gift in gifts {
    gift < opened.size and @are_moments(opened[gift], lane => @block.time(gift, lane))
  }

  simd512.enable()
  (block, won) = (@block, others(@standing.no_winner))
  block.with_width(width => {
    var time = [no_lanes; 16]
    for bit in 0..width { time[bit] = @rivals.time[bit] }
    prove time[..width] == @rivals.time
    for at, gift in gifts {
      invariant every done in gifts[..at] {
        done < opened.size and @are_moments(opened[done], lane => @block.time(done, lane))
      }

      opened_at = block.time_of(gift, width)
      before = below(opened_at, time, 0, width, no_lanes)
      not_after = below(opened_at, time, 0, width, won)
      prove every lane in 0..lane_count {
        is_in(opened_at[width - 1], lane) == (@block.time(gift, lane) >= 1 << (width - 1))
      } by {
        highest_bit(opened_at, lane)
      }

      opened[gift] = [before, not_after, others(opened_at[width - 1])]
    }
  })
}

// Adds up what each card changes. The rare prizes that `counts` has no room for go in `scores`.
// `views` is how many views `counts` has in it already.
simd fn View.try_cards(
  self,
  tried: Variants,
  opened: [Moments],
  edit pieces: Pieces,
  edit counts: [Counts],
  edit scores: [Score],
  rivals: ProofOnly<List<Card>>,
  views: ProofOnly<Int>,
) {
  require counts.size == tried.size()
  proved require @is_against(rivals), scores.size == counts.size
  proved require every card in tried.cards { @has_looked_up(card, opened) }
  proved require 0 <= views < views_per_sum, every packed in counts { have_room(packed, views) }
  claim every i, card in tried.cards {
    have_room(counts[i], views + 1)
      and @has_added(counts[i], scores[i], (old counts)[i], (old scores)[i], rivals, card)
  }

  simd512.enable()
  tried.mark(opened, edit pieces, (number, lines) => {
    invariant every i in 0..number {
      have_room(counts[i], views + 1)
        and @has_added(
          counts[i],
          scores[i],
          (old counts)[i],
          (old scores)[i],
          rivals,
          tried.cards[i],
        )
    }

    proof lines_show_the_finish(self, lines, tried.cards[number], opened)
    @count(lines, edit counts[number], edit scores[number], rivals, tried.card(number), views)
  })
}

// Adds up the games of one card, which has these lines.
inline fn View.count(
  self,
  lines: Moments,
  edit counts: Counts,
  edit score: Score,
  rivals: ProofOnly<List<Card>>,
  card: ProofOnly<Card>,
  views: ProofOnly<Int>,
) {
  proved require @is_against(rivals), @are_moments(lines, lane => finish(@block, card, lane))
  proved require 0 <= views < views_per_sum, have_room(counts, views)
  claim have_room(counts, views + 1), @has_added(counts, score, old counts, old score, rivals, card)

  won = lines[before_rivals]
  ties = both(lines[with_rivals], others(won))
  outcomes = Outcomes {
    won,
    only_line: both(won, @standing.no_winner),
    spoiled: choose(
      won,
      both(lines[halfway], @standing.not_early),
      either(lines[with_rivals], @standing.tied),
    ),
    half: both(ties, @standing.one_winner),
    third: both(ties, @standing.two_winners),
  }

  outcomes.add_to(edit counts, views)
  crowded = both(ties, @standing.tied_by_many)
  spec (quarter, smaller) =
    (both(ties, @standing.three_winners), both(crowded, others(@standing.three_winners)))
  proof outcomes_are_the_games(self, rivals, card, outcomes, quarter, smaller)
  if not lanes.is_empty(crowded) {
    score.prize += whole_prize / 4 * lanes.count(both(ties, @standing.three_winners))
    more = both(crowded, others(@standing.three_winners))
    if not lanes.is_empty(more) { score.prize += split_prizes(more, @rivals.cards) }
  }

  proof {
    no_shares(quarter, @rivals.cards, lane_count)
    no_shares(smaller, @rivals.cards, lane_count)
  }

  prove score.prize
    == old score.prize + whole_prize / 4 * size_of(quarter) + shares_of(smaller, @rivals.cards)
}

// The lanes that each Counter takes in.
data Outcomes { won: Lanes, only_line: Lanes, spoiled: Lanes, half: Lanes, third: Lanes }

inline fn Outcomes.add_to(self, edit counts: Counts, views: ProofOnly<Int>) {
  proved require 0 <= views < views_per_sum, have_room(counts, views)
  claim have_room(counts, views + 1),
    every count: Counter {
      count.of_counts(counts) == count.of_counts(old counts) + size_of(@lanes_for(count))
    }

  var packed = no_counts
  pack(edit packed, :won, @won)
  pack(edit packed, :only_line, @only_line)
  pack(edit packed, :spoiled, @spoiled)
  pack(edit packed, :half, @half)
  pack(edit packed, :third, @third)
  var sums = counts
  for k in 0..word_count { sums[k] += packed[k] }
  prove every k in 0..word_count {
    packed[k] == packed_word(
      @won[k].count_ones(),
      @only_line[k].count_ones(),
      @spoiled[k].count_ones(),
      @half[k].count_ones(),
      @third[k].count_ones(),
    )
  }

  proof fields_add_up(counts, sums, self, views)
  counts = sums
}

inline fn pack(edit counts: Counts, count: Counter, lanes: Lanes) {
  claim every k in 0..word_count {
    counts[k] == (old counts)[k] | (u64(lanes[k].count_ones()) << count.shift)
  }

  for k in 0..word_count { counts[k] |= u64(lanes[k].count_ones()) << count.shift }
}

// Returns a card's prizes for tying with the rivals in these lanes, given how many rivals there
// are.
simd fn split_prizes(ties: Lanes, rivals: [Lanes]) -> Int {
  proved require rivals.size <= 16
  claim result == shares_of(ties, rivals)

  simd512.enable()
  var prizes = 0, left = ties
  while lanes.first(left) is some(lane) {
    invariant prizes + shares_of(left, rivals) == shares_of(ties, rivals)

    // All the lanes that have as many rivals as this one are done together.
    var alike = left, count = 0
    proof lanes.number_fits(rivals, lane)
    for bit, bits in reverse rivals {
      invariant count == lanes.from_bit(number_in(rivals, lane), bit)
      invariant every other in 0..lane_count {
        if is_in(alike, other) {
          is_in(left, other) and every done in bit..rivals.size {
            is_in(rivals[done], other) == is_in(rivals[done], lane)
          }
        }
      }

      has_bit_set = lanes.has(bits, lane)
      alike = both(alike, if has_bit_set { bits } else { others(bits) })
      proof lanes.one_more_bit(number_in(rivals, lane), bit)
      count = 2 * count + Int(has_bit_set)
    }

    prove every other in 0..lane_count {
      if is_in(alike, other) { number_in(rivals, other) == count }
    } by {
      lanes.same_bits(number_in(rivals, other), number_in(rivals, lane))
    }

    proof equal_shares(left, alike, both(left, others(alike)), rivals, count, lane_count)
    prizes += lanes.count(alike) * (whole_prize / (count + 1))
    left = both(left, others(alike))
  }

  prizes
}
