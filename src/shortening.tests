test "a name loses the one part in brackets that it ends in, and any space before that" {
  (listed, shown) = each(
    ("Baby carrier (sage green, from the registry)", "Baby carrier"),
    ("Bottles (glass (4 oz))", "Bottles"),
    ("Hat (wool) (red)", "Hat (wool)"),
    ("Socks(6 pairs)", "Socks"),
    ("Swaddles ()", "Swaddles"),
    ("#1 Dad mug ( blue )", "#1 Dad mug"),
    ("Bébé🧸(très doux)", "Bébé🧸"),
    ("Smiley bib :) (red)", "Smiley bib :)"),
    ("Blanket (knitted (blue)", "Blanket (knitted"),
    ("(Surprise) (big)", "(Surprise)"),
  )

  expect without_note(listed) == shown
}

test "it stays whole if it has no such part, or if nothing visible would be left" {
  name = each(
    "Bibs",
    "Baby (or toddler) spoons",
    "Blanket (knitted",
    "Pajamas [cotton]",
    "Pajamas （cotton）",
    "Pajamas (cotton)\u{200b}",
    "Smiley bib :)",
    "Bib (smiley :))",
    ")",
    "(Surprise)",
    "((Big) surprise)",
    "\u{200b} \u{ad}(Surprise)",
  )

  expect without_note(name) == name
}

table Piece | text: Str {
  letter    | "é"
  space     | " "
  invisible | "\u{200b}"
  open      | "("
  close     | ")"
}

// Reads from the left, unlike the real one, and keeps each `(` until it's matched.
fn plainly_without_note(name: Str) -> Str {
  var unmatched = List<Int>()
  for at, byte in name.bytes {
    if byte == '(' { unmatched.push(at) }
    if byte == ')' and unmatched.pop() is some(start) and at == name.size - 1 {
      if name[..start].chars.any(c => c is not ' ' | '\u{200b}') { return name[..start].trim_end() }
    }
  }

  name
}

test "any name is shortened as a plain version would" (pieces: List<Piece>) {
  name = naming.tidy(pieces.map(piece => piece.text).join("") + each("", ")"))
  expect without_note(name) == plainly_without_note(name)
}

test "names that would look alike stay whole, and the others are still shortened" {
  alike: List<Text> = each(
    ["Bibs (small)", "Bibs (large)"],
    ["Bibs (small)", "Bibs (medium)", "Bibs (large)"],
    ["Bibs", "Bibs (large)"],
    ["Bibs (large)", "Bibs"],
    ["Bébé cloths (white)", "BE\u{301}BÉ\u{200b}cloths(blue)"],
    ["* FREE * (sample)"],
    ["*free*(sample)", "* FREE * (sample) (big)"],
    ["Hat (wool) (red) (big)", "Hat (wool) (red)", "Hat (wool)", "Hat"],
  )

  expect shorten(alike + ["Free (sample)"]) == alike + ["Free"]
}

test "a short name may be what another gift was listed as, if that's shortened too" {
  expect shorten(["Hat (wool) (red)", "Hat (wool)"]) == ["Hat (wool)", "Hat"]
}

table Stem | text: Str {
  hat      | "Hat"
  loud_hat | "H AT"
  bibs     | "Bibs"
  free     | "*free*"
}

// With so few names to draw from, a list often has some that clash.
data Listed { stem: Stem, notes: [Bool?; 3] }

// Returns the names that a host's list could have.
fn accepted(lines: [Listed]) -> List<Text> {
  var names = List<Text>(), keys = Set.of([naming.lookalike_key(free_label)])
  for line in lines {
    notes =
      line.notes.filter_map(note => note.map(is_red => if is_red { "(red)" } else { "(big)" }))
    name = line.stem.text + notes.join(" ")
    if keys.add(naming.lookalike_key(name)) { names.push(name) }
  }

  names
}

// Returns the gifts that could be mistaken for another, or for the free square.
fn mistakable(shown: [Text]) -> List<Int> {
  keys = shown.map(name => naming.lookalike_key(name)) + [naming.lookalike_key(free_label)]
  List.filled_by(shown.size, gift => gift).filter(gift => keys.count(key => key == keys[gift]) > 1)
}

test "a list is shortened as it would be by putting names back until none look alike" (
  lines: List<Listed>,
) {
  names = accepted(lines)
  var expected: List<Text> = names.map(name => "{plainly_without_note(name)}")
  for _ in names {
    for gift in mistakable(expected) { expected[gift] = names[gift] }
  }

  expect shorten(names) == expected and mistakable(expected).is_empty()
}
