test "a name loses the one part in brackets that it ends in, and any space before that" {
  (listed, shown) = each(
    ("Baby carrier (sage green, from the registry)", "Baby carrier"),
    ("Bottles (glass (4 oz))", "Bottles"),
    ("Hat (wool) (red)", "Hat (wool)"),
    ("Socks(6 pairs)", "Socks"),
    ("Swaddles ()", "Swaddles"),
    ("#1 Dad mug ( blue )", "#1 Dad mug"),
    ("Bébé🧸(très doux)", "Bébé🧸"),
    ("Smiley bib :) (red)", "Smiley bib :)"),
    ("Blanket (knitted (blue)", "Blanket (knitted"),
    ("(Surprise) (big)", "(Surprise)"),
  )

  expect without_note(listed) == shown
}

test "it stays whole if it has no such part, or if nothing visible would be left" {
  name = each(
    "Bibs",
    "Baby (or toddler) spoons",
    "Blanket (knitted",
    "Pajamas [cotton]",
    "Pajamas （cotton）",
    "Pajamas (cotton)\u{200b}",
    "Smiley bib :)",
    "Bib (smiley :))",
    ")",
    "(Surprise)",
    "((Big) surprise)",
    "\u{200b} \u{ad}(Surprise)",
  )

  expect without_note(name) == name
}

table Piece | text: Str {
  letter    | "é"
  space     | " "
  invisible | "\u{200b}"
  open      | "("
  close     | ")"
}

// Reads from the left, unlike the real one, and keeps each `(` until it's matched.
fn plainly_without_note(name: Str) -> Str {
  var unmatched = List<Int>()
  for at, byte in name.bytes {
    if byte == '(' { unmatched.push(at) }
    if byte == ')' and unmatched.pop() is some(start) and at == name.size - 1 {
      if name[..start].chars.any(c => c is not ' ' | '\u{200b}') { return name[..start].trim_end() }
    }
  }

  name
}

test "any name is shortened as a plain version would" (pieces: List<Piece>) {
  name = naming.tidy(pieces.map(piece => piece.text).join("") + each("", ")"))
  expect without_note(name) == plainly_without_note(name)
}
