import ./cards { Card, CardSet }

// The first card has gifts 0 to 23 in order. The second has gift 24 in place of gift 4.
fn two_cards() -> Announcer {
  var other = Card.in_order()
  other.place(4, 24)
  set = CardSet.of([Card.in_order().gifts, other.gifts], 27) else panic("they keep the rules")
  gifts = List.filled_by(25, gift => "G{gift}") + ["Bébé robe", "#1 Dad mug"]
  Announcer.new(Shower { gifts, guests: Guests { count: 2, names: ["Ann Lee", "Bo"] }, set })
}

// Types the lines that are between the semicolons, and returns the last few that are printed.
fn last_answers(typed: Str, shown: Int) -> List<Text> {
  var announcer = two_cards(), output = ""
  for line in typed.split(';') { output.add(announcer.answer(line)) }
  output.add(announcer.last_line())
  output.lines().last_items(shown).map(line => "{line}")
}

test "a gift is found however it's typed, even if it's on no card" {
  var announcer = two_cards()
  expect announcer.answer(" BE\u{301}BÉ\trobe ") == "Present 1: Bébé robe\n"
  expect announcer.answer("bébé\u{200b}robe") == "Already opened: Bébé robe\n"
  expect announcer.answer("#1 dad mug") == "Present 2: #1 Dad mug\n"
}

test "blank lines and comments get no answer, but are counted" {
  var announcer = two_cards()
  expect announcer.answer("G1") == "Present 1: G1\n"
  for line in ["", " \t", "#", "#G2", "# und", "# don't undo that", "##undo"] {
    expect announcer.answer(line) == ""
  }

  expect announcer.answer("Bebe robe") == "Line 9 is not on the list\n"
  expect announcer.answer([0xff]) == "Line 10 is not on the list\n"
  expect announcer.answer("\u{200b}") == "Line 11 is not on the list\n"
  expect announcer.answer("G2\u{1b}") == "Line 12 is not on the list\n"
  expect announcer.answer(" #undo ") == "Took back: G1\n"
  expect announcer.answer("#undo") == "Nothing to take back\n"
}

test "the earliest bingo wins, and play goes on" {
  expect last_answers("G0;G1;G2;G3;G24;G4", 5) == [
    "Present 5: G24",
    "Bingo! Card 2 (Bo): row 1",
    "Present 6: G4",
    "Bingo! Card 1 (Ann Lee): row 1",
    "Winner at present 5: Card 2 (Bo)",
  ]
}

test "a tie is announced in card order, with all of each card's lines" {
  expect last_answers("G4;G5;G6;G7;G8;G13;G18;G23;G9", 3) == [
    "Bingo! Card 1 (Ann Lee): row 2, column 5",
    "Bingo! Card 2 (Bo): row 2",
    "Tie at present 9: Card 1 (Ann Lee), Card 2 (Bo)",
  ]
}

test "a win that's taken back doesn't count" {
  expect last_answers("G0;G1;G2;G3;G4;G0;#undo", 3) == [
    "Already opened: G0",
    "Took back: G4",
    "No winner. Closest, with 1 to go: Card 1 (Ann Lee), Card 2 (Bo)",
  ]
}

test "a slip in typing #undo never leaves a wrong winner standing unanswered" {
  expect last_answers("G0;G1;G2;G3;G4;{each("#Undo", "# undo")}", 2)
    == ["Took back: G4", "No winner. Closest, with 1 to go: Card 1 (Ann Lee), Card 2 (Bo)"]
  expect last_answers("G0;G1;G2;G3;G4;#undo G4", 2)
    == ["Line 6 took nothing back: type #undo alone", "Winner at present 5: Card 1 (Ann Lee)"]
}

test "with no presents, everyone has four to go" {
  expect two_cards().last_line()
    == "No winner. Closest, with 4 to go: Card 1 (Ann Lee), Card 2 (Bo)\n"
}
