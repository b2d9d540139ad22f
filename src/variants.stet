// Marks many cards that each differ from one card in a few squares, without doing the rest again.
//
// The first card is marked in full, and its pieces are kept: the lines' unions, and for each slot,
// the lanes in which marking it would complete a line. A variant reads the lines that it shares
// from those, and needs one step for each square that it changes, unless two of them are in a line.
part proofs/pieces, proofs/recipes

import masks
import cpu/simd512
import ./cards { Card, Gift, Slot, side, slot_count }
import ./lanes { Lanes, both, either, is_in, lane_count, no_lanes }
import ./marks { Marks }
import ./specs/rules { fills_a_line }

// Cards are marked at this many moments of each game at once.
pub const moment_count = 3
type MomentNumber = Int where 0 <= it < moment_count

// The lanes in which a gift has been opened, or a card has a line, at each of the moments.
pub type Moments = [Lanes; moment_count]

// True if the gift has been opened in this lane, at this moment.
pub spec fn is_open(opened: [Moments], gift: Gift, m: Int, lane: Int) -> Bool {
  opaque

  gift < opened.size and 0 <= m < moment_count and is_in(opened[gift][m], lane)
}

// True if these are the lanes in which the card has a line, at each moment.
pub spec fn are_lines(won: Moments, card: Card, opened: [Moments]) -> Bool {
  opaque

  every m in 0..moment_count {
    every lane in 0..lane_count {
      is_in(won[m], lane) == fills_a_line(slot => is_open(opened, card.gifts[slot], m, lane))
    }
  }
}

const line_count = 12
type LineNumber = Int where 0 <= it < line_count

// Each line's slots. One that goes through the free square has its last slot twice.
const lines: [[Slot; side]; line_count] = [
  [0, 1, 2, 3, 4],
  [5, 6, 7, 8, 9],
  [10, 11, 12, 13, 13],
  [14, 15, 16, 17, 18],
  [19, 20, 21, 22, 23],
  [0, 5, 10, 14, 19],
  [1, 6, 11, 15, 20],
  [2, 7, 16, 21, 21],
  [3, 8, 12, 17, 22],
  [4, 9, 13, 18, 23],
  [0, 6, 17, 23, 23],
  [4, 8, 15, 19, 19],
]

// The lines are in four groups of three, and a group's lines have eight unions.
const group_count = 4
const group_size = line_count / group_count
const union_count = 1 << group_size

const piece_count = group_count * union_count + slot_count
type Piece = u16 where it < piece_count

// `members` has a bit for each of the group's lines that's in the union.
inline fn union_piece(group: Int, members: Int) -> Piece { Piece(group * union_count + members) }

// The piece that has the lanes in which the rest of some line through this slot is marked.
inline fn rest_piece(slot: Slot) -> Piece { Piece(group_count * union_count + slot) }

// The first card's pieces, for one block of games.
pub type Pieces { lanes: [Moments; piece_count] = [[no_lanes; moment_count]; piece_count] }
  // The union of no lines is never written.
  claim every group in 0..group_count { @lanes[group * union_count] == [no_lanes; moment_count] }

pub fn Pieces.new() -> Box<Pieces> { Box.of(Pieces {}) }

// A changed square that isn't in a line with another.
data Swap { rest: Piece, gift: Gift }

// How to mark a variant. Its swaps and its new lines follow those of the variant before it.
data Recipe { shared: [Piece; group_count], swaps_end: u16, new_lines_end: u16 }

pub type Variants {
  first: Card,
  recipes: List<Recipe>,
  swaps: List<Swap>,
  new_lines: List<[Gift; side]>,   // those through the other changed squares
  pub readonly gifts: List<Gift>,  // all that are on any of the cards, some more than once
  pub readonly cards: ProofOnly<List<Card>>,
}
  claim @recipes.size == @cards.size and are_recipes(@recipes, @first, @cards, @swaps, @new_lines)
  claim every card in @cards { has_gifts(@gifts, card) }

pub spec fn has_gifts(gifts: [Gift], card: Card) -> Bool {
  every slot in 0..slot_count { gifts.has(card.gifts[slot]) }
}

// For each slot, a bit for each line that goes through it.
const lines_through = List.filled_by(
  slot_count,
  slot => masks.bitmask_x16(line => line < line_count and lines[line].has(slot)),
)

pub simd fn Variants.new(cards: [Card]) -> Variants {
  require cards.size > 0
  claim result.cards == cards, result.size() == cards.size

  first = cards[0]
  var recipes = List<Recipe>(), new_lines = List<[Gift; side]>(), gifts = first.gifts.list()
  var swaps = List.filled(side * cards.size + 1, Swap { rest: 0, gift: 0 }), swap_count = 0
  recipes.reserve(cards.size)
  new_lines.reserve(cards.size)
  gifts.reserve(3 * cards.size)
  for number, card in cards {
    invariant recipes.size == number and are_recipes(recipes, first, cards, swaps, new_lines)
    invariant swaps_start(recipes, number) == swap_count and swap_count <= swaps.size
    invariant new_lines_start(recipes, number) == new_lines.size
    invariant has_gifts(gifts, first) and every done in 0..number { has_gifts(gifts, cards[done]) }

    changed = changed_slots(first, card)
    (once, twice) = lines_hit(changed)
    spec (old_swaps, old_new_lines, start) = (swaps, new_lines, swap_count)
    redone = add_swaps(card, changed, twice, edit swaps, edit swap_count, edit gifts)
    add_new_lines(card, redone, edit new_lines)
    shared = unions_without(once)
    recipe = Recipe { shared, swaps_end: u16(swap_count), new_lines_end: u16(new_lines.size) }
    proof {
      makes_a_recipe(
        first,
        card,
        changed,
        once,
        twice,
        redone,
        shared,
        swaps[start..swap_count],
        new_lines[old_new_lines.size..],
      )
    }

    recipes.push(recipe)
  }

  Variants { first, recipes, swaps, new_lines, gifts, cards: proof_only(cards) }
}

inline fn changed_slots(a: Card, b: Card) -> u32 {
  claim are_changes(result, a, b)

  low = masks.bitmask_x16(k => a.gifts[k] != b.gifts[k])
  high = masks.bitmask_x16(k => a.gifts[slot_count - 16 + k] != b.gifts[slot_count - 16 + k])
  u32(low) | (u32(high) << (slot_count - 16))
}

// Returns the lines that go through one or more of these slots, and through two or more.
inline fn lines_hit(slots: u32) -> (u16, u16) {
  claim are_hit(result.0, result.1, slots, 64)

  var once: u16 = 0, twice: u16 = 0, left = u64(slots)
  spec var end = 0
  while left != 0 {
    invariant is_left(left, slots, end) and are_hit(once, twice, slots, end)

    slot = masks.first_set_bit(left)
    proof lines_of_slot(slot)
    twice |= once & lines_through[slot]
    once |= lines_through[slot]
    left = masks.clear_first_set_bit(left)
    spec end = slot + 1
  }

  (once, twice)
}

// Adds a swap for each changed slot that's alone in its lines, and returns the other ones' lines.
inline fn add_swaps(
  card: Card,
  changed: u32,
  twice: u16,
  edit swaps: [Swap],
  edit swap_count: Int,
  edit gifts: List<Gift>,
) -> u16 {
  spec start = old swap_count
  proved require 0 <= swap_count <= swaps.size
  claim start <= swap_count <= swaps.size and swaps[..start] == (old swaps)[..start]
  claim are_swaps(swaps[start..swap_count], result, card, changed, twice, 64)
  claim every gift in old gifts { gifts.has(gift) }
  claim every slot in 0..slot_count {
    if has_bit(changed, slot) { gifts.has(card.gifts[slot]) }
  }

  var redone: u16 = 0, left = u64(changed)
  spec var end = 0
  while left != 0 {
    invariant is_left(left, changed, end)
    invariant are_swaps(swaps[start..swap_count], redone, card, changed, twice, end)
    invariant every slot in 0..min(end, slot_count) {
      if has_bit(changed, slot) { gifts.has(card.gifts[slot]) }
    }

    slot = masks.first_set_bit(left)
    gifts.push(card.gifts[slot])

    // This is hard to predict, so each swap is stored, and only counted if it's alone.
    is_alone = lines_through[slot] & twice == 0
    spec (before, redone_before) = (swaps[start..swap_count], redone)
    swaps[swap_count] = Swap { rest: rest_piece(slot), gift: card.gifts[slot] }
    swap_count += Int(is_alone)
    redone |= lines_through[slot] * u16(not is_alone)
    proof one_more_slot(
      before,
      swaps[start..swap_count],
      redone_before,
      redone,
      card,
      changed,
      twice,
      end,
      slot,
    )
    left = masks.clear_first_set_bit(left)
    spec end = slot + 1
  }

  redone
}

inline fn add_new_lines(card: Card, redone: u16, edit new_lines: List<[Gift; side]>) {
  spec start = old new_lines.size
  claim new_lines.size >= start and new_lines[..start] == old new_lines
  claim are_new_lines(new_lines[start..], card, redone, 64)

  var left = u64(redone)
  spec var end = 0
  while left != 0 {
    invariant is_left(left, redone, end)
      and new_lines.size >= start
      and new_lines[..start] == old new_lines
    invariant are_new_lines(new_lines[start..], card, redone, end)

    line = masks.first_set_bit(left)
    new_lines.push(gifts_on(card, line))
    left = masks.clear_first_set_bit(left)
    spec end = line + 1
  }
}

inline fn gifts_on(card: Card, line: LineNumber) -> [Gift; side] {
  claim every i in 0..side { result[i] == card.gifts[lines[line][i]] }

  var gifts = [Gift(0); side]
  for i in 0..side { gifts[i] = card.gifts[lines[line][i]] }
  gifts
}

// Returns each group's union of all but these lines.
inline fn unions_without(left_out: u16) -> [Piece; group_count] {
  claim are_shared(result, line => not has_bit(left_out, line))

  var shared = [Piece(0); group_count]
  for group in 0..group_count {
    shared[group] = union_piece(group, (~left_out >> (group * group_size)) & (union_count - 1))
  }

  shared
}

pub fn Variants.size(self) -> Size { @recipes.size }

pub inline fn Variants.card(self, number: Int) -> ProofOnly<Card> {
  proved require 0 <= number < @cards.size
  claim result == @cards[number]

  proof_only(@cards[number])
}

// Calls `found` with each card's number, and the lanes in which it has a line. `opened` is by Gift.
pub inline fn Variants.mark(self, opened: [Moments], edit pieces: Pieces, found: fn(Int, Moments)) {
  pieces.cut(@first, opened)
  var swap_at = 0, new_line_at = 0
  for number, recipe in @recipes {
    found(
      number,
      @follow(recipe, opened, pieces, edit swap_at, edit new_line_at, proof_only(number)),
    )
  }
}

// Returns the lanes in which the card with this recipe and number has a line.
inline fn Variants.follow(
  self,
  recipe: Recipe,
  opened: [Moments],
  pieces: Pieces,
  edit swap_at: Int,
  edit new_line_at: Int,
  number: ProofOnly<Int>,
) -> Moments {
  proved require 0 <= number < @recipes.size, recipe == @recipes[number]
  proved require swap_at == swaps_start(@recipes, number),
    new_line_at == new_lines_start(@recipes, number)
  proved require every m in 0..moment_count {
    are_pieces(pieces.lanes, @first, opened, m, group_count)
  }

  claim swap_at == recipe.swaps_end, new_line_at == recipe.new_lines_end

  // A variant has the lines that it would have if it were marked in full.
  claim are_lines(result, @cards[number], opened) by {
    recipe_finds_the_lines(
      result,
      @first,
      @cards[number],
      recipe.shared,
      @swaps[old swap_at..swap_at],
      @new_lines[old new_line_at..new_line_at],
      pieces.lanes,
      opened,
    )
  }

  var won = copy pieces.lanes[recipe.shared[0]]
  for group in 1..group_count {
    piece = recipe.shared[group]
    for m in 0..moment_count { won[m] = either(won[m], pieces.lanes[piece][m]) }
  }

  while swap_at < recipe.swaps_end {
    invariant is_union(won, pieces.lanes, opened, recipe.shared, @swaps[old swap_at..swap_at], [])

    swap = @swaps[swap_at]
    for m in 0..moment_count {
      won[m] = either(won[m], both(pieces.lanes[swap.rest][m], opened[swap.gift][m]))
    }

    swap_at += 1
  }

  while new_line_at < recipe.new_lines_end {
    gifts = @new_lines[new_line_at]
    for m in 0..moment_count { won[m] = either(won[m], all_open(gifts, opened, m)) }
    new_line_at += 1
  }

  won
}

inline fn all_open(gifts: [Gift; side], opened: [Moments], m: MomentNumber) -> Lanes {
  claim every lane in 0..lane_count { is_in(result, lane) == are_open(gifts, opened, m, lane) }

  var whole = opened[gifts[0]][m]
  for i in 1..side { whole = both(whole, opened[gifts[i]][m]) }
  whole
}

simd fn Pieces.cut(edit self, card: Card, opened: [Moments]) {
  claim every m in 0..moment_count { are_pieces(@lanes, card, opened, m, group_count) }

  simd512.enable()
  for m in 0..moment_count {
    invariant every done in 0..m { are_pieces(@lanes, card, opened, done, group_count) }

    var marks = [no_lanes; slot_count]
    for slot in 0..slot_count { marks[slot] = opened[card.gifts[slot]][m] }
    spec before = @lanes
    for group in 0..group_count {
      invariant same_but_moment(@lanes, before, m) and are_pieces(@lanes, card, opened, m, group)

      @cut_group(group, marks, m, proof_only(card), proof_only(opened))
    }
  }
}

inline fn Pieces.cut_group(
  edit self,
  group: Int,
  marks: Marks,
  m: MomentNumber,
  card: ProofOnly<Card>,
  opened: ProofOnly<List<Moments>>,
) {
  proved require 0 <= group < group_count,
    are_marks(marks, card, opened, m),
    are_pieces(@lanes, card, opened, m, group)
  claim same_but_moment(@lanes, old @lanes, m), are_pieces(@lanes, card, opened, m, group + 1)

  var wholes = [no_lanes; group_size]
  for member in 0..group_size {
    invariant same_but_moment(@lanes, old @lanes, m)
      and are_unions(@lanes, card, opened, m, group * union_count)
    invariant every done in 0..member {
      every lane in 0..lane_count {
        is_in(wholes[done], lane) == is_whole(card, group * group_size + done, opened, m, lane)
      }
    }

    wholes[member] = @cut_line(group * group_size + member, marks, m, card, opened)
  }

  for members in 1..union_count {
    invariant same_but_moment(@lanes, old @lanes, m)
      and are_unions(@lanes, card, opened, m, group * union_count + members)

    @lanes[union_piece(group, members)][m] = union_of(wholes, members)
  }
}

inline fn union_of(wholes: [Lanes; group_size], members: Int) -> Lanes {
  proved require 0 <= members < union_count
  claim every lane in 0..lane_count {
    is_in(result, lane)
      == any member in 0..group_size { is_member(members, member) and is_in(wholes[member], lane) }
  }

  var union = no_lanes
  for member in 0..group_size {
    if (members >> member) & 1 == 1 { union = either(union, wholes[member]) }
  }

  union
}

// Adds the line to its slots' pieces, and returns the lanes in which it's complete. The rows have
// to come first, since they start the pieces afresh.
inline fn Pieces.cut_line(
  edit self,
  line: LineNumber,
  marks: Marks,
  moment: MomentNumber,
  card: ProofOnly<Card>,
  opened: ProofOnly<List<Moments>>,
) -> Lanes {
  proved require are_marks(marks, card, opened, moment),
    are_rests(@lanes, card, opened, moment, line)
  claim same_but_moment(@lanes, old @lanes, moment),
    are_rests(@lanes, card, opened, moment, line + 1)
  claim every piece in 0..group_count * union_count { @lanes[piece] == (old @lanes)[piece] }
  claim every lane in 0..lane_count {
    is_in(result, lane) == is_whole(card, line, opened, moment, lane)
  }

  slots = lines[line]
  is_short = slots[3] == slots[4]
  (a, b, c, d) = (marks[slots[0]], marks[slots[1]], marks[slots[2]], marks[slots[3]])
  e = if is_short { lanes.all_lanes } else { marks[slots[4]] }
  (ab, de) = (both(a, b), both(d, e))
  (abc, cde) = (both(ab, c), both(c, de))
  rests = [both(b, cde), both(a, cde), both(ab, de), both(abc, e), both(abc, d)]
  proof slots_differ(line)
  prove every i in 0..side - Int(is_short) {
    every lane in 0..lane_count {
      is_in(rests[i], lane) == rest_is_whole(card, line, slots[i], opened, moment, lane)
    }
  }

  for i in 0..side {
    invariant every piece in 0..piece_count {
      (any done in 0..i { piece == rest_piece(slots[done]) })
        or @lanes[piece] == (old @lanes)[piece]
    }

    invariant every done in 0..i { is_rest(@lanes, card, opened, moment, slots[done], line + 1) }

    if i < side - 1 or not is_short {
      edit piece = @lanes[rest_piece(slots[i])][moment]
      piece = if line < side { rests[i] } else { either(piece, rests[i]) }
    }
  }

  both(abc, de)
}
