// A card's marked squares, as a bitmask.
import ./cards { free_square, side }

// The square at a given row and column is bit 5 * row + column.
pub type Marks = u32

pub const at_start: Marks = 1 << free_square

const left_column: Marks = 0b00001_00001_00001_00001_00001
const top_row: Marks = 0b11111
const top_left: Marks = 0b00001
const top_right: Marks = 0b10000

// It has no branches, so that it can test a card in every lane at once.
pub inline fn has_line(marks: Marks) -> Bool {
  // A card wins when it has a whole row, column or diagonal, and never otherwise.
  claim result
    == ((any row in 0..5 {
      every column in 0..5 { is_marked(marks, row, column) }
    })
      or (any column in 0..5 {
        every row in 0..5 { is_marked(marks, row, column) }
      })
      or (every i in 0..5 { is_marked(marks, i, i) })
      or (every i in 0..5 { is_marked(marks, i, 4 - i) })) by bits

  rows = run_starts(marks, 1) & left_column
  columns = run_starts(marks, side) & top_row
  diagonals = (run_starts(marks, side + 1) & top_left) | (run_starts(marks, side - 1) & top_right)
  (rows | columns | diagonals) != 0
}

// Returns the squares that begin five marks in a row, each `step` squares after the last.
inline fn run_starts(marks: Marks, step: Int) -> Marks {
  require 1 <= step <= side + 1

  pairs = marks & (marks >> step)
  pairs & (pairs >> (2 * step)) & (marks >> (4 * step))
}

spec fn is_marked(marks: Marks, row: Int, column: Int) -> Bool {
  0 <= row < 5 and 0 <= column < 5 and (marks >> (5 * row + column)) & 1 == 1
}

expect not has_line(at_start)
expect has_line(0b00000_00000_11111_00000_00000)
expect has_line(0b00001_00010_00100_01000_10000)
expect not has_line(0b00000_00000_00000_00001_11110)  // A run can't wrap around to the next row.
