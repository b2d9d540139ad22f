// How the host types names, which is the same for gifts, guests and presents.
import unicode

// Returns a line without the space around it, or the byte-order mark that some editors start a file
// with. If files were joined, any line may have one, or even several.
pub fn trim_line(line: Str) -> Str {
  var rest = line
  while rest.strip_prefix("\u{feff}") is some(after) { rest = after }
  unicode.trim(rest)
}

// True if a trimmed line is blank or a comment. A # that's directly followed by a digit starts a
// name, as in "#1 Dad mug".
pub fn is_skipped(line: Str) -> Bool {
  line.is_empty() or (line.starts_with("#") and line.get(1) is not some('0'..='9'))
}

// True if a name would be taken for a comment, but for an invisible character.
pub fn looks_like_comment(name: Str) -> Bool { is_skipped(unicode.trim(visible(name))) }

// A tab is allowed, since `tidy` turns it into a space.
pub fn is_printable(name: Str) -> Bool {
  name.chars.all(c => c == '\t' or not c.is_unsafe_to_print())
}

// Returns the name as it's printed, with one space between its words.
pub fn tidy(name: Str) -> Text { unicode.words(name).join(" ") }

// Returns a listed name without the quotation marks that a spreadsheet adds. They stay if the name
// would then be a blank line or a comment, since typing it wouldn't call it.
pub fn unquote(listed: Str) -> Text {
  inside = unicode.trim(listed).strip_prefix(`"`)?.strip_suffix(`"`) else return listed
  has_lone_mark = inside.replace(`""`, "").contains(`"`)
  if has_lone_mark or is_skipped(trim_line(inside)) { listed } else { inside.replace(`""`, `"`) }
}

// Names are compared by this key, in the lists, for --short and in a call. Those that a guest would
// read as the same have the same key. An invisible name's is empty.
pub fn lookalike_key(name: Str) -> Text {
  var typed = ""
  for c in name.chars {
    if c is not '®' | '™' | '©' { typed.push_char(on_keyboard(c)) }
  }

  // A name that's nothing but those signs can still be seen, so it keeps them.
  without_signs = fold(typed)
  if without_signs.is_empty() { fold(name) } else { without_signs }
}

fn on_keyboard(c: Char) -> Char {
  match c {
    '‘' | '’' => '\''
    '“' | '”' => '"'
    '–' | '—' => '-'
    else => c
  }
}

// Earlier releases compared names by this key, in which all punctuation has to match. It's only for
// the games that they saved, which may have names that nothing else tells apart.
pub fn old_save_key(name: Str) -> Text { fold(name) }

// Leaves out case, spacing, invisible characters and how an accent was typed. Old saves depend on
// just what this returns, so a new rule for comparing names goes in lookalike_key.
fn fold(name: Str) -> Text { unicode.name_key(unicode.words(visible(name)).join("")) }

fn visible(name: Str) -> Text {
  var seen = ""
  for c in name.chars {
    if not unicode.is_default_ignorable(c) { seen.push_char(c) }
  }

  seen
}
