// A card's marked squares, as bitmasks.
import ./cards { Slot, slot_count }
import ./lanes { Lanes, Word, is_in, lane_count, no_lanes, word_count }
import ./specs/rules { fills_a_line }

// For each slot, the lanes in which it's marked. So a lane's bitmask for the card is the same bit
// of each of these.
pub type Marks = [Lanes; slot_count]

// Returns the lanes in which the card has a line.
pub inline fn has_line(marks: Marks) -> Lanes {
  claim every word in 0..word_count { result[word] == lines_in(marks, word) }
  claim every lane in 0..lane_count {
    is_in(result, lane) == fills_a_line(slot => is_in(marks[slot], lane))
  }

  var won = no_lanes
  for word in 0..word_count { won[word] = lines_in(marks, word) }
  won
}

// The same, for 64 of the lanes. The slots are laid out like this:
//
//      0  1  2  3  4
//      5  6  7  8  9
//     10 11  * 12 13
//     14 15 16 17 18
//     19 20 21 22 23
inline fn lines_in(marks: Marks, word: Word) -> u64 {
  // A card wins when it has a whole row, column or diagonal, and never otherwise.
  claim every bit in 0..64 {
    ((result >> bit) & 1 == 1)
      == ((any row in 0..5 {
        every column in 0..5 { is_marked(marks, word, bit, row, column) }
      })
        or (any column in 0..5 {
          every row in 0..5 { is_marked(marks, word, bit, row, column) }
        })
        or (every i in 0..5 { is_marked(marks, word, bit, i, i) })
        or (every i in 0..5 { is_marked(marks, word, bit, i, 4 - i) }))
  } by bits

  claim every bit in 0..64 {
    has_bit(result, bit) == fills_a_line(slot => has_bit(marks[slot][word], bit))
  } by bits

  five(marks, word, 0, 1, 2, 3, 4)
    | five(marks, word, 5, 6, 7, 8, 9)
    | four(marks, word, 10, 11, 12, 13)
    | five(marks, word, 14, 15, 16, 17, 18)
    | five(marks, word, 19, 20, 21, 22, 23)
    | five(marks, word, 0, 5, 10, 14, 19)
    | five(marks, word, 1, 6, 11, 15, 20)
    | four(marks, word, 2, 7, 16, 21)
    | five(marks, word, 3, 8, 12, 17, 22)
    | five(marks, word, 4, 9, 13, 18, 23)
    | four(marks, word, 0, 6, 17, 23)
    | four(marks, word, 4, 8, 15, 19)
}

inline fn four(marks: Marks, word: Word, a: Slot, b: Slot, c: Slot, d: Slot) -> u64 {
  marks[a][word] & marks[b][word] & marks[c][word] & marks[d][word]
}

inline fn five(marks: Marks, word: Word, a: Slot, b: Slot, c: Slot, d: Slot, e: Slot) -> u64 {
  four(marks, word, a, b, c, d) & marks[e][word]
}

spec fn is_marked(marks: Marks, word: Word, bit: Int, row: Int, column: Int) -> Bool {
  square = 5 * row + column
  0 <= row < 5
    and 0 <= column < 5
    and 0 <= bit < 64
    and (square == 12
      or (marks[if square < 12 { square } else { square - 1 }][word] >> bit) & 1 == 1)
}
