// What the gift list and the guest list have in common: each line has one name, and no name may be
// there twice.
import ./cards { max_gifts, max_guests, slot_count }
import ./naming

// What a list is of.
pub type Item = gift | guest

pub type Problem =
  | not_utf8
  | unprintable
  | no_name
  // Only a gift's line can have the rest.
  | no_comma
  | named_free
  | bad_chance
  | decimal_comma
  | two_chances

fn Problem.message(self, item: Item) -> Text {
  match self {
    :not_utf8 => "the line isn't UTF-8"
    :unprintable => "the {item.name}'s name has a character that can't be printed"
    :no_name => "the {item.name} has no name"
    :no_comma => "expected a gift, a comma and its chance, as in: Diapers, 95%"
    :named_free => "the gift's name would look like the free square"
    :bad_chance => "expected a chance from 0% to 100%, with its % sign and at most two decimals"
    :decimal_comma => "write decimals with a point, as in 12.5%, or put a space before the chance"
    :two_chances => "expected just one gift and one chance on each line"
  }
}

pub type ListError =
  | bad_line(line: Int, Problem)
  | repeated(line: Int, first_line: Int)
  | too_few_gifts(Int)
  | too_many_gifts
  | no_guests
  | too_many_guests

pub fn ListError.message(self, item: Item) -> Text {
  match self {
    :bad_line(line, problem) => "line {line}: {problem.message(item)}"
    :repeated(line, first_line) => "line {line}: this {item.name} is already on line {first_line}"
    :too_few_gifts(count) => "a card needs {slot_count} different gifts, and the list has {count}"
    :too_many_gifts => "the list can have at most {max_gifts.with_commas()} gifts"
    :no_guests => "the list has no guests"
    :too_many_guests => "the list can have at most {max_guests.with_commas()} guests"
  }
}

// A name as it's shown, and the key that it's compared by.
pub data Name { shown: Text, key: Text }

pub fn parse_name(listed: Str) -> Name {
  if not naming.is_printable(listed) { fail Problem.unprintable }

  shown = naming.tidy(naming.unquote(listed))
  key = naming.lookalike_key(shown)
  if key.is_empty() { fail Problem.no_name }
  Name { shown, key }
}

// Returns the list's names in order, or fails at its first mistake. `parse_line` is given each line
// that isn't blank or a comment, once it's trimmed.
pub fn parse(input: [u8], parse_line: fn(Str) -> Name fails Problem) -> List<Text> {
  var names = List<Text>(), first_lines = Map<Text, Int>(), line = 0
  for bytes in input.split('\n') {
    line += 1
    text = naming.trim_line(bytes.utf8() else fail ListError.bad_line(line, :not_utf8))
    if naming.is_skipped(text) { continue }

    Name { shown, key } = parse_line(text) catch problem { fail ListError.bad_line(line, problem) }
    first_line = first_lines.get_or_insert(key, line)
    if first_line != line { fail ListError.repeated(line, first_line) }
    names.push(shown)
  }

  names
}
