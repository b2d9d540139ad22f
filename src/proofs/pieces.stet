// What the pieces of a marked card hold.
part of variants

type AllPieces = [Moments; piece_count]

spec fn goes_through(line: Int, slot: Int) -> Bool {
  opaque

  0 <= line < line_count and any i in 0..side { lines[line][i] == slot }
}

spec fn row_of(slot: Int) -> Int {
  (if slot < 12 { slot } else { slot + 1 }) / side
}

proof fn slots_differ(line: LineNumber) {
  claim every i in 0..side {
    every j in 0..i { lines[line][i] != lines[line][j] or (i == 4 and j == 3) }
  }

  claim every slot in 0..slot_count {
    line >= side or goes_through(line, slot) == (row_of(slot) == line)
  }
}

spec fn is_whole(card: Card, line: Int, opened: [Moments], m: Int, lane: Int) -> Bool {
  opaque

  0 <= line < line_count
    and every i in 0..side { is_open(opened, card.gifts[lines[line][i]], m, lane) }
}

// True if all of the line is marked, apart from this slot.
spec fn rest_is_whole(
  card: Card,
  line: Int,
  slot: Int,
  opened: [Moments],
  m: Int,
  lane: Int,
) -> Bool {
  opaque

  0 <= line < line_count and every i in 0..side {
    lines[line][i] == slot or is_open(opened, card.gifts[lines[line][i]], m, lane)
  }
}

spec fn are_marks(marks: Marks, card: Card, opened: [Moments], m: Int) -> Bool {
  every slot in 0..slot_count {
    every lane in 0..lane_count {
      is_in(marks[slot], lane) == is_open(opened, card.gifts[slot], m, lane)
    }
  }
}

spec fn is_member(members: Int, member: Int) -> Bool {
  (member == 0 and members % 2 == 1)
    or (member == 1 and members / 2 % 2 == 1)
    or (member == 2 and members / 4 % 2 == 1)
}

// True if one of this piece's lines is whole.
spec fn union_is_won(card: Card, piece: Int, opened: [Moments], m: Int, lane: Int) -> Bool {
  any member in 0..group_size {
    is_member(piece % union_count, member)
      and is_whole(card, piece / union_count * group_size + member, opened, m, lane)
  }
}

// True if the first `end` unions are the card's.
spec fn are_unions(
  pieces: AllPieces,
  card: Card,
  opened: [Moments],
  m: MomentNumber,
  end: Int,
) -> Bool {
  every piece in 0..min(end, piece_count) {
    every lane in 0..lane_count {
      is_in(pieces[piece][m], lane) == union_is_won(card, piece, opened, m, lane)
    }
  }
}

// True if marking this slot would complete one of the first `end` lines.
spec fn rest_is_won(card: Card, slot: Int, end: Int, opened: [Moments], m: Int, lane: Int) -> Bool {
  claim result == any line in 0..end {
    goes_through(line, slot) and rest_is_whole(card, line, slot, opened, m, lane)
  }

  claim if 0 <= slot and end <= min(row_of(slot), side) { not result }

  end > 0
    and (rest_is_won(card, slot, end - 1, opened, m, lane)
      or (goes_through(end - 1, slot) and rest_is_whole(card, end - 1, slot, opened, m, lane)))
}

spec fn is_rest(
  pieces: AllPieces,
  card: Card,
  opened: [Moments],
  m: MomentNumber,
  slot: Slot,
  end: Int,
) -> Bool {
  every lane in 0..lane_count {
    is_in(pieces[rest_piece(slot)][m], lane) == rest_is_won(card, slot, end, opened, m, lane)
  }
}

// True if the slots' pieces have the first `end` lines. A slot's is stale until its row is done.
spec fn are_rests(
  pieces: AllPieces,
  card: Card,
  opened: [Moments],
  m: MomentNumber,
  end: Int,
) -> Bool {
  every slot in 0..slot_count {
    row_of(slot) >= end or is_rest(pieces, card, opened, m, slot, end)
  }
}

spec fn are_pieces(
  pieces: AllPieces,
  card: Card,
  opened: [Moments],
  m: MomentNumber,
  groups: Int,
) -> Bool {
  are_unions(pieces, card, opened, m, groups * union_count)
    and are_rests(pieces, card, opened, m, groups * group_size)
}

spec fn same_but_moment(a: AllPieces, b: AllPieces, m: Int) -> Bool {
  every piece in 0..piece_count {
    every other in 0..moment_count { other == m or a[piece][other] == b[piece][other] }
  }
}
