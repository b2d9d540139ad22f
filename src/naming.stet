// How the host types names, which is the same for gifts, guests and presents.
import unicode

// Returns the lines of a file, without the byte-order mark that some editors put first.
pub fn lines(input: [u8]) -> List<[u8]> {
  (input.strip_prefix("\u{feff}") else input).split('\n').list()
}

// True if a trimmed line is blank or a comment. A # that's directly followed by a digit starts a
// name, as in "#1 Dad mug".
pub fn is_skipped(line: Str) -> Bool {
  line.is_empty() or (line.starts_with("#") and line.get(1) is not some('0'..='9'))
}

// A tab is allowed, since `tidy` turns it into a space.
pub fn is_printable(name: Str) -> Bool {
  name.chars.all(c => c == '\t' or not c.is_unsafe_to_print())
}

// Returns the name as it's printed, with one space between its words.
pub fn tidy(name: Str) -> Text { unicode.words(name).join(" ") }

// Names that a guest would read as the same have the same key. An invisible name's is empty.
pub fn key(name: Str) -> Text {
  var typed = ""
  for c in name.chars {
    if c is not '®' | '™' | '©' { typed.push_char(on_keyboard(c)) }
  }

  // A name that's nothing but those signs can still be seen, so it keeps them.
  without_signs = strict_key(typed)
  if without_signs.is_empty() { strict_key(name) } else { without_signs }
}

fn on_keyboard(c: Char) -> Char {
  match c {
    '‘' | '’' => '\''
    '“' | '”' => '"'
    '–' | '—' => '-'
    else => c
  }
}

// A key in which all punctuation has to match. A game that an earlier release saved may have names
// that only this tells apart, so it can't change.
pub fn strict_key(name: Str) -> Text {
  var visible = ""
  for c in name.chars {
    if not c.is_space() and not unicode.is_default_ignorable(c) { visible.push_char(c) }
  }

  unicode.name_key(visible)
}
