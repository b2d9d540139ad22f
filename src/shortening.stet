// Leaves the host's notes off the gifts' names, for --short.
import unicode
import ./naming

// Returns the name without the part in round brackets that it ends in. It stays whole if there's no
// such part, or if nothing visible would be left.
pub fn without_note(name: Str) -> Str {
  start = note_start(name) else return name
  rest = unicode.trim(name[..start])
  if naming.key(rest).is_empty() { name } else { rest }
}

// If the name ends in a `)`, returns the position of the `(` that matches it.
fn note_start(name: Str) -> Size? {
  if not name.ends_with(")") { return none }

  var depth = 0
  for at, byte in reverse name.bytes {
    if byte == ')' { depth += 1 }
    if byte == '(' { depth -= 1 }
    if depth == 0 { return at }
  }

  none
}
