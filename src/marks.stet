// A card's marked squares, as bitmasks.
import ./cards { slot_count }
import ./lanes { Lanes, both, either }

// For each slot, the lanes in which it's marked. So a lane's bitmask for the card is the same bit
// of each of these.
pub type Marks = [Lanes; slot_count]

// Returns the lanes in which the card has a line. The slots are laid out like this:
//
//      0  1  2  3  4
//      5  6  7  8  9
//     10 11  * 12 13
//     14 15 16 17 18
//     19 20 21 22 23
pub inline fn has_line(marks: Marks) -> Lanes {
  // A card wins when it has a whole row, column or diagonal, and never otherwise.
  tested claim every lane in 0..512 {
    lanes.has(result, lane)
      == ((any row in 0..5 {
        every column in 0..5 { is_marked(marks, lane, row, column) }
      })
        or (any column in 0..5 {
          every row in 0..5 { is_marked(marks, lane, row, column) }
        })
        or (every i in 0..5 { is_marked(marks, lane, i, i) })
        or (every i in 0..5 { is_marked(marks, lane, i, 4 - i) }))
  }

  var won = either(five(marks, 0, 1, 2, 3, 4), five(marks, 5, 6, 7, 8, 9))
  won = either(won, four(marks, 10, 11, 12, 13))
  won = either(won, either(five(marks, 14, 15, 16, 17, 18), five(marks, 19, 20, 21, 22, 23)))
  won = either(won, either(five(marks, 0, 5, 10, 14, 19), five(marks, 1, 6, 11, 15, 20)))
  won = either(won, four(marks, 2, 7, 16, 21))
  won = either(won, either(five(marks, 3, 8, 12, 17, 22), five(marks, 4, 9, 13, 18, 23)))
  won = either(won, four(marks, 0, 6, 17, 23))
  either(won, four(marks, 4, 8, 15, 19))
}

inline fn four(marks: Marks, a: Int, b: Int, c: Int, d: Int) -> Lanes {
  both(both(both(marks[a], marks[b]), marks[c]), marks[d])
}

inline fn five(marks: Marks, a: Int, b: Int, c: Int, d: Int, e: Int) -> Lanes {
  both(four(marks, a, b, c, d), marks[e])
}

spec fn is_marked(marks: Marks, lane: lanes.Lane, row: Int, column: Int) -> Bool {
  0 <= row < 5
    and 0 <= column < 5
    and ((row == 2 and column == 2)
      or lanes.has(marks[5 * row + column - Int(5 * row + column > 12)], lane))
}
