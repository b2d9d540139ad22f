// These tests follow a name through each place that reads or compares it.
import ./announcer { Announcer }
import ./cards { Card, CardSet }
import ./gifts
import ./guests { Guests }
import ./shortening
import ./shower { Shower }
import ./tests/gift_lists { numbered_gifts }
import ./tests/keystrokes { Gap, Keystroke, typed }

// A gift list that starts with these lines, and has a card's worth of others.
fn gift_names(lines: Str) -> List<Text> {
  names = gifts.parse("{lines}\n{numbered_gifts(24)}").names
  copy names[..names.size - 24]
}

// Saves a game that has these gifts on no card, whatever a list would make of them, and loads it.
fn saved_game(extra_gifts: [Text]) -> Announcer {
  names = List.filled_by(24, i => "Gift {i}") + extra_gifts
  set = CardSet.of([Card.in_order().gifts], names.size) else panic("it's a card")
  saved = Shower { gifts: names, guests: Guests { count: 1 }, set }
  Announcer.new(shower.decode(saved.encode()) else panic("a saved game can be called"))
}

table Mark     | text: Str | counts_as: Str {
  nothing      | ""        | ""
  registered   | "®"       | ""
  trademark    | "™"       | ""
  copyright    | "©"       | ""
  single       | "'"       | "'"
  left_single  | "‘"       | "'"
  right_single | "’"       | "'"
  double       | "\""      | "\""
  left_double  | "“"       | "\""
  right_double | "”"       | "\""
  hyphen       | "-"       | "-"
  en_dash      | "–"       | "-"
  em_dash      | "—"       | "-"
  minus        | "−"       | "−"
  backtick     | "`"       | "`"
  low_double   | "„"       | "„"
  service_mark | "℠"       | "℠"
  point        | "."       | "."
  letters      | "tm"      | "tm"
}

fn marked(marks: [Mark]) -> Text { marks.map(mark => mark.text).join("é") }

fn counts_as(marks: [Mark]) -> Text { marks.map(mark => mark.counts_as).join("é") }

test "wherever names are compared, they're the same just if their marks count as the same" (
  marks: [Mark; 4],
  place: u8,
) {
  for mark in Mark.all {
    var changed = marks
    changed[place % 4] = mark
    (one, other) = ("A{marked(marks)}", "A{marked(changed)}")
    noted: List<Text> = ["{one} (red)", "{other} (big)"]
    if counts_as(marks) == counts_as(changed) {
      expect gift_names("{one}, 5%\n{other}, 5%") fails :repeated(2, 1)
      expect guests.parse("{one}\n{other}") fails :repeated(2, 1)
      expect shortening.shorten(noted) == noted
      expect saved_game([one]).answer(other) == "Present 1: {one}\n"
    } else {
      expect gift_names("{one}, 5%\n{other}, 5%") == [one, other]
      expect guests.parse("{one}\n{other}").names == [one, other]
      expect shortening.shorten(noted) == [one, other]
      expect saved_game([one]).answer(other) == "Line 1 is not on the list\n"
    }
  }
}

test "if two names in a saved game count as the same, each is called by its own marks" {
  var game = saved_game(["Mom’s robe", "Mom's robe", "Boppy®", "Boppy™", "Dad’s hat"])
  expect game.answer("Mom‘s robe") == "Line 1 is not on the list\n"
  expect game.answer("Boppy") == "Line 2 is not on the list\n"
  expect game.answer("mom'srobe") == "Present 1: Mom's robe\n"
  expect game.answer("MOM’S ROBE") == "Present 2: Mom’s robe\n"
  expect game.answer("boppy ™") == "Present 3: Boppy™\n"
  expect game.answer("boppy®") == "Present 4: Boppy®\n"
  expect game.answer("Dad's hat") == "Present 5: Dad’s hat\n"
}

test "a name may be nothing but signs, but they don't tell it from the free square" {
  expect gift_names("®, 5%\n™, 5%") == ["®", "™"]
  expect shortening.shorten(["© (sign)"]) == ["©"]
  expect gift_names("* FREE™ *, 5%") fails :bad_line(1, :named_free)

  var game = saved_game(["®"])
  expect game.answer("\u{200b}") == "Line 1 is not on the list\n"
  expect game.answer("®") == "Present 1: ®\n"
}

test "#undo takes a present back however it's typed, and with more after it the host is told" (
  first_gap: Gap,
  strokes: [Keystroke; 5],
) {
  undo = first_gap.text + typed("#undo", strokes)
  var game = saved_game(["Bibs"])
  expect game.answer("Bibs") == "Present 1: Bibs\n"
  more = each("Bibs", "2", "!", "ne", "#undo")
  expect game.answer(undo + more) == "Line 2 took nothing back: type #undo alone\n"
  expect game.answer(undo) == "Took back: Bibs\n"
  expect game.answer(undo) == "Nothing to take back\n"
}

test "a gift that's named like #undo can be called, and taken back" {
  name = each("™#undo", "™#undo kit")
  var game = saved_game(gift_names("{name}, 5%"))
  expect game.answer(name) == "Present 1: {name}\n"
  expect game.answer("#undó") == ""
  expect game.answer("#undo") == "Took back: {name}\n"
}

table Listed | text: Str {
  name       | "Bibs"
  other_name | " Crib"
  numbered   | "#1 Dad mug"
  comment    | "# Swing"
  indented   | " #Crib"
  undo       | "#undo"
  blank      | ""
}

// A line has two byte-order marks if it's joined to a file that has nothing but one.
type MarkCount = Int where 0 <= it <= 2
data JoinedLine { marks: MarkCount, listed: Listed }

// Returns what's made of the lines as gifts, as guests and as presents.
fn readings(lines: [JoinedLine]) -> List<Text> {
  texts = lines.map(line => "\u{feff}".repeat(line.marks) + line.listed.text)
  with_chances = texts.map(text => if text.chars.any(c => c < '~') { "{text}, 5%" } else { text })
  var game = saved_game(["Bibs", "#1 Dad mug"])
  var answers: List<Text> = [
    gift_names(with_chances.join("\n")).join("\n") catch e { e.message(:gift) },
    guests.parse(texts.join("\n")).names.join("\n") catch e { e.message(:guest) },
  ]

  for text in texts { answers.push(game.answer(text)) }
  answers
}

test "byte-order marks that start lines change nothing in gifts, guests or presents" (
  lines: List<JoinedLine>,
) {
  expect readings(lines) == readings(lines.map(line => JoinedLine { ..line, marks: 0 }))
}

table Scrap | text: Str {
  hash      | "#"
  undo      | "undo"
  digit     | "1"
  space     | " "
  mark      | "\u{feff}"
  invisible | "\u{200b}"
  sign      | "®"
  quote     | "\""
  curly     | "’"
  note      | "(red)"
}

test "every gift is called by typing what can be seen of its name" (scraps: [Scrap?; 6]) {
  listed = scraps.filter_map(scrap => scrap?.text).join("")
  names = gift_names("{listed}, 5%") catch _ { return }
  for name in names + shortening.shorten(names) {
    // A plain #undo has to take back a present, so a gift that looks like it needs a capital.
    seen = name.replace("\u{feff}", "").replace("\u{200b}", "")
    line = if seen.trim() == "#undo" { "#Undo" } else { seen }
    expect saved_game([name]).answer(line) == "Present 1: {name}\n"
  }
}

test "a comment that an earlier release saved as a gift can be called, but others call nothing" {
  var game = saved_game(["\u{feff}# Swing", "\u{feff}#undo", "#1 Dad mug"])
  expect game.answer("# 1 Dad mug") == ""
  expect game.answer("\u{feff}# Swing") == "Present 1: \u{feff}# Swing\n"
  expect game.answer("#undo") == "Took back: \u{feff}# Swing\n"
  expect game.answer("# swing") == "Present 1: \u{feff}# Swing\n"
}

// Returns a cell as a spreadsheet saves it.
fn quoted(cell: Str) -> Text { "\"" + cell.replace("\"", "\"\"") + "\"" }

test "a name that a spreadsheet quoted is what was in its cell, unless that would be skipped" (
  scraps: [Scrap?; 5],
) {
  cell = scraps.filter_map(scrap => scrap?.text).join("") + each("", "Socks, tiny", "Bottles, 4")
  listed = guests.parse("Ann\n{cell}").names[1..].size catch _ { return }
  expected: List<Text> = [tidy(if listed == 0 { quoted(cell) } else { cell })]
  expect gift_names("{quoted(cell)},38%") == expected
  expect guests.parse(" {quoted(cell)}\r\n").names == expected
}

test "other quotation marks are part of the name" {
  name =
    each(`"Hop" and "Pop"`, `"`, `"""`, `"12" teddy"`, `12"" teddy`, `"Bibs`, "“Bibs”", "'Bibs'")
  expect gift_names("{name}, 5%") == [name] and guests.parse(name).names == [name]
}

test "a name is unquoted before it's compared" {
  expect gift_names("Bibs, 88%\n\"Bibs\",5%") fails :repeated(2, 1)
  expect guests.parse("Zoë O’Neil\nAnn\n\"Zoë O'Neil\"\n") fails :repeated(3, 1)
  expect gift_names(`"* FREE *",5%`) fails :bad_line(1, :named_free)
  expect gift_names("\"\u{200b}\",5%") fails :bad_line(1, :no_name)
}
