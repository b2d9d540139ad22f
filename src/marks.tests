// Takes a bit for each square, with the top left one lowest, and marks those in one lane.
fn is_win(squares: u32) -> Bool {
  var marks = [lanes.no_lanes; slot_count]
  for slot in 0..slot_count {
    marks[slot][1] = u64((squares >> cards.square_of(slot)) & 1) << 6
  }

  lanes.has(has_line(marks), 70)
}

expect not is_win(0)
expect is_win(0b00000_00000_11011_00000_00000)
expect is_win(0b00001_00010_00000_01000_10000)
expect not is_win(0b00000_00000_00000_00001_11110)  // A run can't wrap around to the next row.
