// Marks many cards that each differ from one card in a few squares, without doing the rest again.
//
// The first card is marked in full, and its pieces are kept: the lines' unions, and for each slot,
// the lanes in which marking it would complete a line. A variant reads the lines that it shares
// from those, and needs one step for each square that it changes, unless two of them are in a line.
part proofs/pieces

import masks
import cpu/simd512
import ./cards { Card, Gift, Slot, side, slot_count }
import ./lanes { Lanes, both, either, is_in, lane_count, no_lanes }
import ./marks { Marks }

// Cards are marked at this many moments of each game at once.
pub const moment_count = 3
type MomentNumber = Int where 0 <= it < moment_count

// The lanes in which a gift has been opened, or a card has a line, at each of the moments.
pub type Moments = [Lanes; moment_count]

// True if the gift has been opened in this lane, at this moment.
pub spec fn is_open(opened: [Moments], gift: Gift, m: Int, lane: Int) -> Bool {
  opaque

  gift < opened.size and 0 <= m < moment_count and is_in(opened[gift][m], lane)
}

const line_count = 12
type Line = Int where 0 <= it < line_count

// Each line's slots. One that goes through the free square has its last slot twice.
const lines: [[Slot; side]; line_count] = [
  [0, 1, 2, 3, 4],
  [5, 6, 7, 8, 9],
  [10, 11, 12, 13, 13],
  [14, 15, 16, 17, 18],
  [19, 20, 21, 22, 23],
  [0, 5, 10, 14, 19],
  [1, 6, 11, 15, 20],
  [2, 7, 16, 21, 21],
  [3, 8, 12, 17, 22],
  [4, 9, 13, 18, 23],
  [0, 6, 17, 23, 23],
  [4, 8, 15, 19, 19],
]

// The lines are in four groups of three, and a group's lines have eight unions.
const group_count = 4
const group_size = line_count / group_count
const union_count = 1 << group_size

const piece_count = group_count * union_count + slot_count
type Piece = u16 where it < piece_count

// `members` has a bit for each of the group's lines that's in the union.
inline fn union_piece(group: Int, members: Int) -> Piece { Piece(group * union_count + members) }

// The piece that has the lanes in which the rest of some line through this slot is marked.
inline fn rest_piece(slot: Slot) -> Piece { Piece(group_count * union_count + slot) }

// The first card's pieces, for one block of games.
pub type Pieces { lanes: [Moments; piece_count] = [[no_lanes; moment_count]; piece_count] }
  // The union of no lines is never written.
  claim every group in 0..group_count { @lanes[group * union_count] == [no_lanes; moment_count] }

pub fn Pieces.new() -> Box<Pieces> { Box.of(Pieces {}) }

// A changed square that isn't in a line with another.
data Swap { rest: Piece, gift: Gift }

// How to mark a variant. Its swaps and its new lines follow those of the variant before it.
data Recipe { shared: [Piece; group_count], swaps_end: u16, new_lines_end: u16 }

pub type Variants {
  first: Card,
  recipes: List<Recipe>,
  swaps: List<Swap>,
  new_lines: List<[Gift; side]>,   // those through the other changed squares
  pub readonly gifts: List<Gift>,  // all that are on any of the cards, some more than once
}

// For each slot, a bit for each line that goes through it.
const lines_through = List.filled_by(
  slot_count,
  slot => masks.bitmask_x16(line => line < line_count and lines[line].has(slot)),
)

pub simd fn Variants.new(cards: [Card]) -> Variants {
  require cards.size > 0

  first = cards[0]
  var recipes = List<Recipe>(), new_lines = List<[Gift; side]>(), gifts = first.gifts.list()
  var swaps = List.filled(side * cards.size + 1, Swap { rest: 0, gift: 0 }), swap_count = 0
  recipes.reserve(cards.size)
  new_lines.reserve(cards.size)
  gifts.reserve(3 * cards.size)
  for card in cards {
    changed = changed_slots(first, card)
    var once: u16 = 0, twice: u16 = 0
    for_each_bit(changed, slot => {
      twice |= once & lines_through[slot]
      once |= lines_through[slot]
    })

    var redone: u16 = 0
    for_each_bit(changed, slot => {
      gifts.push(card.gifts[slot])

      // This is hard to predict, so each swap is stored, and only counted if it's alone.
      is_alone = lines_through[slot] & twice == 0
      swaps[swap_count] = Swap { rest: rest_piece(slot), gift: card.gifts[slot] }
      swap_count += Int(is_alone)
      redone |= lines_through[slot] * u16(not is_alone)
    })

    for_each_bit(redone, line => {
      var line_gifts = [Gift(0); side]
      for i in 0..side { line_gifts[i] = card.gifts[lines[line][i]] }
      new_lines.push(line_gifts)
    })

    var shared = [Piece(0); group_count]
    for group in 0..group_count {
      shared[group] = union_piece(group, (~once >> (group * group_size)) & (union_count - 1))
    }

    recipes.push(Recipe { shared, swaps_end: u16(swap_count), new_lines_end: u16(new_lines.size) })
  }

  Variants { first, recipes, swaps, new_lines, gifts }
}

inline fn changed_slots(a: Card, b: Card) -> u32 {
  low = masks.bitmask_x16(k => a.gifts[k] != b.gifts[k])
  high = masks.bitmask_x16(k => a.gifts[slot_count - 16 + k] != b.gifts[slot_count - 16 + k])
  u32(low) | (u32(high) << (slot_count - 16))
}

inline fn for_each_bit(bits: u64, visit: fn(Int)) {
  var left = bits
  while left != 0 {
    visit(masks.first_set_bit(left))
    left = masks.clear_first_set_bit(left)
  }
}

pub fn Variants.size(self) -> Size { @recipes.size }

// Calls `found` with each card's number, and the lanes in which it has a line. `opened` is by Gift.
pub inline fn Variants.mark(self, opened: [Moments], edit pieces: Pieces, found: fn(Int, Moments)) {
  pieces.cut(@first, opened)
  var swap_at = 0, new_line_at = 0
  for number, recipe in @recipes {
    var won = copy pieces.lanes[recipe.shared[0]]
    for group in 1..group_count {
      piece = recipe.shared[group]
      for m in 0..moment_count { won[m] = either(won[m], pieces.lanes[piece][m]) }
    }

    while swap_at < recipe.swaps_end {
      swap = @swaps[swap_at]
      for m in 0..moment_count {
        won[m] = either(won[m], both(pieces.lanes[swap.rest][m], opened[swap.gift][m]))
      }

      swap_at += 1
    }

    while new_line_at < recipe.new_lines_end {
      gifts = @new_lines[new_line_at]
      for m in 0..moment_count {
        var whole = opened[gifts[0]][m]
        for i in 1..side { whole = both(whole, opened[gifts[i]][m]) }
        won[m] = either(won[m], whole)
      }

      new_line_at += 1
    }

    found(number, won)
  }
}

simd fn Pieces.cut(edit self, card: Card, opened: [Moments]) {
  claim every m in 0..moment_count { are_pieces(@lanes, card, opened, m, group_count) }

  simd512.enable()
  for m in 0..moment_count {
    invariant every done in 0..m { are_pieces(@lanes, card, opened, done, group_count) }

    var marks = [no_lanes; slot_count]
    for slot in 0..slot_count { marks[slot] = opened[card.gifts[slot]][m] }
    spec before = @lanes
    for group in 0..group_count {
      invariant same_but_moment(@lanes, before, m) and are_pieces(@lanes, card, opened, m, group)

      @cut_group(group, marks, m, proof_only(card), proof_only(opened))
    }

    proof other_moments_stay(before, @lanes, card, opened, m)
  }
}

inline fn Pieces.cut_group(
  edit self,
  group: Int,
  marks: Marks,
  m: MomentNumber,
  card: ProofOnly<Card>,
  opened: ProofOnly<List<Moments>>,
) {
  proved require 0 <= group < group_count,
    are_marks(marks, card, opened, m),
    are_pieces(@lanes, card, opened, m, group)
  claim same_but_moment(@lanes, old @lanes, m), are_pieces(@lanes, card, opened, m, group + 1)

  var wholes = [no_lanes; group_size]
  for member in 0..group_size {
    invariant same_but_moment(@lanes, old @lanes, m)
      and are_unions(@lanes, card, opened, m, group * union_count)
    invariant are_rests(@lanes, card, opened, m, group * group_size + member)
    invariant every done in 0..member {
      every lane in 0..lane_count {
        is_in(wholes[done], lane) == is_whole(card, group * group_size + done, opened, m, lane)
      }
    }

    wholes[member] = @cut_line(group * group_size + member, marks, m, card, opened)
  }

  for members in 1..union_count {
    invariant same_but_moment(@lanes, old @lanes, m)
      and are_unions(@lanes, card, opened, m, group * union_count + members)
    invariant are_rests(@lanes, card, opened, m, (group + 1) * group_size)

    @lanes[union_piece(group, members)][m] = union_of(wholes, members)
  }
}

inline fn union_of(wholes: [Lanes; group_size], members: Int) -> Lanes {
  proved require 0 <= members < union_count
  claim every lane in 0..lane_count {
    is_in(result, lane)
      == any member in 0..group_size { is_member(members, member) and is_in(wholes[member], lane) }
  }

  var union = no_lanes
  for member in 0..group_size {
    if (members >> member) & 1 == 1 { union = either(union, wholes[member]) }
  }

  union
}

// Adds the line to its slots' pieces, and returns the lanes in which it's complete. The rows have
// to come first, since they start the pieces afresh.
inline fn Pieces.cut_line(
  edit self,
  line: Line,
  marks: Marks,
  moment: MomentNumber,
  card: ProofOnly<Card>,
  opened: ProofOnly<List<Moments>>,
) -> Lanes {
  proved require are_marks(marks, card, opened, moment),
    are_rests(@lanes, card, opened, moment, line)
  claim same_but_moment(@lanes, old @lanes, moment),
    are_rests(@lanes, card, opened, moment, line + 1)
  claim every piece in 0..group_count * union_count { @lanes[piece] == (old @lanes)[piece] }
  claim every lane in 0..lane_count {
    is_in(result, lane) == is_whole(card, line, opened, moment, lane)
  }

  slots = lines[line]
  is_short = slots[3] == slots[4]
  (a, b, c, d) = (marks[slots[0]], marks[slots[1]], marks[slots[2]], marks[slots[3]])
  e = if is_short { lanes.all_lanes } else { marks[slots[4]] }
  (ab, de) = (both(a, b), both(d, e))
  (abc, cde) = (both(ab, c), both(c, de))
  rests = [both(b, cde), both(a, cde), both(ab, de), both(abc, e), both(abc, d)]
  proof slots_differ(line)
  prove every i in 0..side - Int(is_short) {
    every lane in 0..lane_count {
      is_in(rests[i], lane) == rest_is_whole(card, line, slots[i], opened, moment, lane)
    }
  } by {
    cases i
  }

  for i in 0..side {
    invariant same_but_moment(@lanes, old @lanes, moment)
    invariant every piece in 0..piece_count {
      (any done in 0..i { piece == rest_piece(slots[done]) })
        or @lanes[piece] == (old @lanes)[piece]
    }

    invariant every done in 0..i { is_rest(@lanes, card, opened, moment, slots[done], line + 1) }

    if i < side - 1 or not is_short {
      edit piece = @lanes[rest_piece(slots[i])][moment]
      piece = if line < side { rests[i] } else { either(piece, rests[i]) }
    }
  }

  both(abc, de)
}
