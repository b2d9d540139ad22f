// Gift lists for tests that don't mind what the gifts are.

// Returns lines such as "Gift 1, 50%", each with the same chance.
pub fn numbered_gifts(count: Size, percent: Int = 50, first: Int = 1) -> Text {
  List.filled_by(count, at => "Gift {first + at}, {percent}%\n").join("")
}
