// Ways of typing a name that don't change which name it is.
import unicode

pub table Gap | text: Str {
  nothing     | ""
  space       | " "
  tab         | "\t"
  no_break    | "\u{a0}"
  zero_width  | "\u{200b}"
  soft_break  | "\u{ad}"
  sign        | "™"
}

// How one letter was typed, and what came after it.
pub data Keystroke { is_upper: Bool, is_accent_apart: Bool, gap: Gap }

pub fn typed(letters: Str, strokes: [Keystroke]) -> Text {
  var name = ""
  for at, letter in letters.char_list() {
    stroke = strokes[at]
    text = if letter == 'é' and stroke.is_accent_apart { "e\u{301}" } else { "{letter}" }
    name.add(if stroke.is_upper { unicode.upper(text) } else { text })
    name.add(stroke.gap.text)
  }

  name
}
