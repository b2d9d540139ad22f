// Why a variant's recipe finds just the lines that marking it in full would.
part of variants

spec fn is_same(first: Card, card: Card, line: Int) -> Bool {
  every slot in 0..slot_count {
    if goes_through(line, slot) { card.gifts[slot] == first.gifts[slot] }
  }
}

// True if each group's piece is the union of just those of its lines that pass this test.
spec fn are_shared(shared: [Piece; group_count], is_shared: fn(Int) -> Bool) -> Bool {
  every group in 0..group_count {
    shared[group] / union_count == group and every member in 0..group_size {
      is_member(shared[group] % union_count, member) == is_shared(group * group_size + member)
    }
  }
}

spec fn Swap.slot(self) -> Int { @rest - group_count * union_count }

// True if the swap has the card's gift, and nothing else has changed in the lines through its slot.
spec fn is_swap(swap: Swap, first: Card, card: Card) -> Bool {
  swap.slot() >= 0 and swap.gift == card.gifts[swap.slot()] and every line in 0..line_count {
    every slot in 0..slot_count {
      if goes_through(line, swap.slot()) and goes_through(line, slot) and slot != swap.slot() {
        card.gifts[slot] == first.gifts[slot]
      }
    }
  }
}

// True if the recipe has each of the card's lines in one of its three ways, and no other lines.
spec fn is_recipe(
  shared: [Piece; group_count],
  swaps: [Swap],
  new_lines: [[Gift; side]],
  first: Card,
  card: Card,
) -> Bool {
  opaque

  are_shared(shared, line => is_same(first, card, line))
    and (every swap in swaps { is_swap(swap, first, card) })
    and (every gifts in new_lines {
      any line in 0..line_count { gifts == gifts_on(card, line) }
    })
    and every line in 0..line_count {
      is_same(first, card, line)
        or (any swap in swaps { goes_through(line, swap.slot()) })
        or new_lines.has(gifts_on(card, line))
    }
}

spec fn swaps_start(recipes: [Recipe], number: Int) -> Int {
  if 0 < number <= recipes.size { recipes[number - 1].swaps_end } else { 0 }
}

spec fn new_lines_start(recipes: [Recipe], number: Int) -> Int {
  if 0 < number <= recipes.size { recipes[number - 1].new_lines_end } else { 0 }
}

spec fn are_recipes(
  recipes: [Recipe],
  first: Card,
  cards: [Card],
  swaps: [Swap],
  new_lines: [[Gift; side]],
) -> Bool {
  recipes.size <= cards.size and every number, recipe in recipes {
    (swap_at, new_line_at) = (swaps_start(recipes, number), new_lines_start(recipes, number))
    swap_at <= recipe.swaps_end <= swaps_start(recipes, recipes.size) <= swaps.size
      and new_line_at <= recipe.new_lines_end <= new_lines.size
      and is_recipe(
        recipe.shared,
        swaps[swap_at..recipe.swaps_end],
        new_lines[new_line_at..recipe.new_lines_end],
        first,
        cards[number],
      )
  }
}

spec fn are_changes(changed: u32, first: Card, card: Card) -> Bool {
  every slot in 0..64 {
    has_bit(changed, slot) == (slot < slot_count and first.gifts[slot] != card.gifts[slot])
  }
}

// True if a loop over these bits has been through those below `end`.
spec fn is_left(left: u64, bits: u64, end: Int) -> Bool {
  0 <= end <= 64
    and every bit in 0..64 { has_bit(left, bit) == (bit >= end and has_bit(bits, bit)) }
}

proof fn lines_of_slot(slot: Int) {
  claim if 0 <= slot < slot_count {
    every line in 0..16 {
      has_bit(lines_through[slot], line) == goes_through(line, slot)
    }
  } by {
    cases slot
  }
}

spec fn is_hit(slots: u32, line: Int, slot: Int) -> Bool {
  has_bit(slots, slot) and goes_through(line, slot)
}

spec fn are_hit(once: u16, twice: u16, slots: u32, end: Int) -> Bool {
  every line in 0..line_count {
    has_bit(once, line) == (any slot in 0..end { is_hit(slots, line, slot) })
      and (has_bit(twice, line) or every a in 0..end {
        every b in 0..a { not (is_hit(slots, line, a) and is_hit(slots, line, b)) }
      })
  }
}

// True if each changed slot below `end` has a swap, or else has its lines redone.
spec fn are_swaps(
  swaps: [Swap],
  redone: u16,
  card: Card,
  changed: u32,
  twice: u16,
  end: Int,
) -> Bool {
  (every swap in swaps {
    swap.slot() >= 0
      and swap.gift == card.gifts[swap.slot()]
      and has_bit(changed, swap.slot())
      and every line in 0..line_count {
        not (goes_through(line, swap.slot()) and has_bit(twice, line))
      }
  })
    and every slot in 0..end {
      every line in 0..line_count {
        if is_hit(changed, line, slot) {
          has_bit(redone, line) or any swap in swaps { swap.slot() == slot }
        }
      }
    }
}

proof fn one_more_slot(
  before: [Swap],
  after: [Swap],
  redone_before: u16,
  redone: u16,
  card: Card,
  changed: u32,
  twice: u16,
  end: Int,
  slot: Slot,
) {
  require are_swaps(before, redone_before, card, changed, twice, end), 0 <= end <= slot
  require has_bit(changed, slot), every skipped in end..slot { not has_bit(changed, skipped) }
  require if lines_through[slot] & twice == 0 {
    after == before + [Swap { rest: rest_piece(slot), gift: card.gifts[slot] }]
      and redone == redone_before
  } else {
    after == before and redone == redone_before | lines_through[slot]
  }

  claim are_swaps(after, redone, card, changed, twice, slot + 1)

  lines_of_slot(slot)
}

spec fn are_new_lines(new_lines: [[Gift; side]], card: Card, redone: u16, end: Int) -> Bool {
  (every gifts in new_lines {
    any line in 0..line_count { gifts == gifts_on(card, line) }
  })
    and every line in 0..min(end, line_count) {
      if has_bit(redone, line) { new_lines.has(gifts_on(card, line)) }
    }
}

proof fn makes_a_recipe(
  first: Card,
  card: Card,
  changed: u32,
  once: u16,
  twice: u16,
  redone: u16,
  shared: [Piece; group_count],
  swaps: [Swap],
  new_lines: [[Gift; side]],
) {
  require are_changes(changed, first, card), are_hit(once, twice, changed, 64)
  require are_swaps(swaps, redone, card, changed, twice, 64),
    are_new_lines(new_lines, card, redone, 64)
  require are_shared(shared, line => not has_bit(once, line))
  claim is_recipe(shared, swaps, new_lines, first, card)

  prove every line in 0..line_count { is_same(first, card, line) == not has_bit(once, line) }
  prove every swap in swaps { is_swap(swap, first, card) }
}

spec fn are_open(gifts: [Gift; side], opened: [Moments], m: Int, lane: Int) -> Bool {
  opaque

  every i in 0..side { is_open(opened, gifts[i], m, lane) }
}

spec fn is_found(
  pieces: AllPieces,
  opened: [Moments],
  shared: [Piece],
  swaps: [Swap],
  new_lines: [[Gift; side]],
  m: MomentNumber,
  lane: Int,
) -> Bool {
  (any piece in shared { is_in(pieces[piece][m], lane) })
    or (any swap in swaps {
      is_in(pieces[swap.rest][m], lane) and is_open(opened, swap.gift, m, lane)
    })
    or (any gifts in new_lines { are_open(gifts, opened, m, lane) })
}

// True if these are the lanes that any of these parts of a recipe find.
spec fn is_union(
  won: Moments,
  pieces: AllPieces,
  opened: [Moments],
  shared: [Piece],
  swaps: [Swap],
  new_lines: [[Gift; side]],
) -> Bool {
  every m in 0..moment_count {
    every lane in 0..lane_count {
      is_in(won[m], lane) == is_found(pieces, opened, shared, swaps, new_lines, m, lane)
    }
  }
}

proof fn twelve_lines(card: Card, opened: [Moments], m: Int, lane: Int) {
  claim fills_a_line(slot => is_open(opened, card.gifts[slot], m, lane))
    == any line in 0..line_count { is_whole(card, line, opened, m, lane) }
}

// Each of a recipe's three ways tells whether its line is whole.
proof fn three_ways(
  first: Card,
  card: Card,
  line: LineNumber,
  opened: [Moments],
  m: Int,
  lane: Int,
) {
  spec whole = is_whole(card, line, opened, m, lane)
  claim if is_same(first, card, line) { is_whole(first, line, opened, m, lane) == whole }
  claim are_open(gifts_on(card, line), opened, m, lane) == whole
  claim every swap: Swap {
    if is_swap(swap, first, card) and goes_through(line, swap.slot()) {
      (rest_is_whole(first, line, swap.slot(), opened, m, lane)
          and is_open(opened, swap.gift, m, lane))
        == whole
    }
  }
}

proof fn finds_only_lines(
  first: Card,
  card: Card,
  shared: [Piece; group_count],
  swaps: [Swap],
  new_lines: [[Gift; side]],
  pieces: AllPieces,
  opened: [Moments],
  m: MomentNumber,
  lane: lanes.Lane,
) {
  require is_recipe(shared, swaps, new_lines, first, card),
    are_pieces(pieces, first, opened, m, group_count)
  claim if is_found(pieces, opened, shared, swaps, new_lines, m, lane) {
    any line in 0..line_count { is_whole(card, line, opened, m, lane) }
  }

  if every line in 0..line_count { not is_whole(card, line, opened, m, lane) } {
    prove every line in 0..line_count {
      not (is_same(first, card, line) and is_whole(first, line, opened, m, lane))
        and not are_open(gifts_on(card, line), opened, m, lane)
        and every swap in swaps {
          not (goes_through(line, swap.slot())
            and rest_is_whole(first, line, swap.slot(), opened, m, lane)
            and is_open(opened, swap.gift, m, lane))
        }
    }

    prove every group in 0..group_count { not is_in(pieces[shared[group]][m], lane) }
    prove every swap in swaps {
      not (is_in(pieces[swap.rest][m], lane) and is_open(opened, swap.gift, m, lane))
    }
  }
}

proof fn finds_each_line(
  first: Card,
  card: Card,
  shared: [Piece; group_count],
  swaps: [Swap],
  new_lines: [[Gift; side]],
  pieces: AllPieces,
  opened: [Moments],
  m: MomentNumber,
  lane: lanes.Lane,
  line: LineNumber,
) {
  require is_recipe(shared, swaps, new_lines, first, card),
    are_pieces(pieces, first, opened, m, group_count)
  claim if is_whole(card, line, opened, m, lane) {
    is_found(pieces, opened, shared, swaps, new_lines, m, lane)
  }

  unfold is_recipe(shared, swaps, new_lines, first, card)
  three_ways(first, card, line, opened, m, lane)
}

proof fn recipe_finds_the_lines(
  won: Moments,
  first: Card,
  card: Card,
  shared: [Piece; group_count],
  swaps: [Swap],
  new_lines: [[Gift; side]],
  pieces: AllPieces,
  opened: [Moments],
) {
  require is_recipe(shared, swaps, new_lines, first, card),
    is_union(won, pieces, opened, shared, swaps, new_lines)
  require every m in 0..moment_count { are_pieces(pieces, first, opened, m, group_count) }
  claim are_lines(won, card, opened)

  prove every m in 0..moment_count {
    every lane in 0..lane_count {
      is_in(won[m], lane) == fills_a_line(slot => is_open(opened, card.gifts[slot], m, lane))
    }
  } by {
    twelve_lines(card, opened, m, lane)
    finds_only_lines(first, card, shared, swaps, new_lines, pieces, opened, m, lane)
    prove every line in 0..line_count {
      if is_whole(card, line, opened, m, lane) { is_in(won[m], lane) }
    } by {
      finds_each_line(first, card, shared, swaps, new_lines, pieces, opened, m, lane, line)
    }
  }
}
