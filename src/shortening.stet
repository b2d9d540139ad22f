// Leaves the host's notes off the gifts' names, for --short.
import unicode
import ./cards { free_label }
import ./naming

// Returns the name to show for each gift. One stays whole if its short form could be mistaken for
// another gift or for the free square, as with "Bibs (small)" and "Bibs (large)".
pub fn shorten(names: [Text]) -> List<Text> {
  var shown = List<Text>(), shortened_to = Map<Text, List<Int>>()
  var clashes: List<Text> = [naming.key(free_label)]
  for gift, name in names {
    shown.push(without_note(name))
    key = naming.key(shown[gift])
    if shortened_to.has(key) { clashes.push(key) }
    shortened_to.get_or_insert(key, []).push(gift)
  }

  // A name that's put back may clash in turn, as "Hat (wool)" does with "Hat (wool) (red)".
  while clashes.pop() is some(key) {
    clashing = shortened_to.swap_remove(key) else continue
    for gift in clashing {
      shown[gift] = names[gift]
      clashes.push(naming.key(names[gift]))
    }
  }

  shown
}

// Returns the name without the part in round brackets that it ends in. It stays whole if there's no
// such part, or if nothing visible would be left.
fn without_note(name: Str) -> Str {
  start = note_start(name) else return name
  rest = unicode.trim(name[..start])
  if naming.key(rest).is_empty() { name } else { rest }
}

// If the name ends in a `)`, returns the position of the `(` that matches it.
fn note_start(name: Str) -> Size? {
  if not name.ends_with(")") { return none }

  var depth = 0
  for at, byte in reverse name.bytes {
    if byte == ')' { depth += 1 }
    if byte == '(' { depth -= 1 }
    if depth == 0 { return at }
  }

  none
}
