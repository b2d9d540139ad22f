// The guests, who are either just numbered or named in a file with one on each line.
import ./cards { GuestCount, max_guests }
import ./naming

// There's a name for each guest in order, or none at all.
pub data Guests { count: GuestCount, names: List<Text> = [] }
  where names.is_empty() or names.size == count

// What a guest's card is called, wherever it's shown or announced.
pub fn Guests.title(self, guest: Int) -> Text {
  require 0 <= guest < @count

  if @names.is_empty() { "Card {guest + 1}" } else { "Card {guest + 1} ({@names[guest]})" }
}

pub type NamesError =
  | not_utf8(line: Int)
  | unprintable(line: Int)
  | no_name(line: Int)
  | repeated(line: Int, first_line: Int)
  | nobody
  | too_many

pub fn NamesError.message(self) -> Text {
  match self {
    :not_utf8(line) => "line {line}: the line isn't UTF-8"
    :unprintable(line) => "line {line}: the guest's name has a character that can't be printed"
    :no_name(line) => "line {line}: the guest has no name"
    :repeated(line, first_line) => "line {line}: this guest is already on line {first_line}"
    :nobody => "the list has no guests"
    :too_many => "the list can have at most {max_guests.with_commas()} guests"
  }
}

// Blank lines and comments are skipped.
pub fn parse(input: [u8]) -> Guests {
  var names = List<Text>(), first_lines = Map<Text, Int>()
  for at, bytes in input.split('\n').list() {
    line = at + 1
    text = naming.trim_line(bytes.utf8() else fail NamesError.not_utf8(line))
    if naming.is_skipped(text) { continue }
    if not naming.is_printable(text) { fail NamesError.unprintable(line) }

    name = naming.tidy(naming.unquote(text))
    key = naming.lookalike_key(name)
    if key.is_empty() { fail NamesError.no_name(line) }
    first_line = first_lines.get_or_insert(key, line)
    if first_line != line { fail NamesError.repeated(line, first_line) }
    names.push(name)
  }

  if names.is_empty() { fail NamesError.nobody }
  if names.size > max_guests { fail NamesError.too_many }
  Guests { count: names.size, names }
}
