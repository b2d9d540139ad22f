// Reads the host's list, which has a line such as `Diapers, 95%` for each gift.
import unicode
import ./cards { Gift, free_label, max_gifts, slot_count }
import ./naming

// The chance that a gift is among the presents, in hundredths of a percent.
pub const certain = 10_000
pub type Chance = Int where 0 <= it <= certain

// Both lists are indexed by Gift.
pub data GiftList { names: List<Text>, chances: List<Chance> }
  where names.size == chances.size and slot_count <= names.size <= max_gifts

// Gifts with the same chance stay in the list's order.
pub fn likeliest_first(chances: [Chance]) -> List<Gift> {
  claim result.size == chances.size, every gift in result { gift < chances.size }

  List.filled_by(chances.size, gift => Gift(gift)).sorted_by(gift => -chances[gift])
}

pub table Problem | message: Str {
  not_utf8        | "the line isn't UTF-8"
  no_comma        | "expected a gift, a comma and its chance, as in: Diapers, 95%"
  no_name         | "the gift has no name"
  unprintable     | "the gift's name has a character that can't be printed"
  named_free      | "the gift's name would look like the free square"
  bad_chance      | "expected a chance from 0% to 100%, with its % sign and at most two decimals"
  decimal_comma   | "write decimals with a point, as in 12.5%, or put a space before the chance"
  two_chances     | "expected just one gift and one chance on each line"
}

pub type ListError =
  | bad_line(line: Int, Problem)
  | repeated(line: Int, first_line: Int)
  | too_few(Int)
  | too_many

pub fn ListError.message(self) -> Text {
  match self {
    :bad_line(line, problem) => "line {line}: {problem.message}"
    :repeated(line, first_line) => "line {line}: this gift is already on line {first_line}"
    :too_few(count) => "a card needs {slot_count} different gifts, and the list has {count}"
    :too_many => "the list can have at most {max_gifts.with_commas()} gifts"
  }
}

type Percent = Decimal(2)

// Blank lines and comments are skipped.
pub fn parse(input: [u8]) -> GiftList {
  var names = List<Text>(), chances = List<Chance>(), first_lines = Map<Text, Int>(), line = 0
  for bytes in input.split('\n') {
    line += 1
    text = naming.trim_line(bytes.utf8() else fail ListError.bad_line(line, :not_utf8))
    if naming.is_skipped(text) { continue }

    (name, chance) = parse_line(text) catch problem { fail ListError.bad_line(line, problem) }
    first_line = first_lines.get_or_insert(naming.lookalike_key(name), line)
    if first_line != line { fail ListError.repeated(line, first_line) }
    names.push(name)
    chances.push(chance)
  }

  if names.size < slot_count { fail ListError.too_few(names.size) }
  if names.size > max_gifts { fail ListError.too_many }
  GiftList { names, chances }
}

fn parse_line(line: Str) -> (Text, Chance) {
  (before, some(after)) = line.cut_last(',') else fail Problem.no_comma
  if not naming.is_printable(before) { fail Problem.unprintable }
  refuse_stray_chance(before, after)

  name = naming.tidy(naming.unquote(before))
  key = naming.lookalike_key(name)
  if key.is_empty() { fail Problem.no_name }
  if key == naming.lookalike_key(free_label) { fail Problem.named_free }
  (name, parse_chance(unicode.trim(after)) else fail Problem.bad_chance)
}

const separators = ascii_set(",;\t")

// A name may have commas in it, so it could swallow another chance, or the 12 of "Bibs, 12,5%".
fn refuse_stray_chance(before: Str, after: Str) {
  fields = before.split_in(separators)[1..].map(field => unicode.trim(field))
  if fields.any(field => parse_chance(field) is not none) { fail Problem.two_chances }

  ends_in_number = fields.last()?.parse_digits(10) is not none
  if ends_in_number and after.get(0) is some('0'..='9') { fail Problem.decimal_comma }
}

// The % sign is required, so that 0.9 can't be mistaken for 90%.
pub fn parse_chance(text: Str) -> Chance? {
  percent = try Percent.read(unicode.trim(try text.strip_suffix("%")))
  Chance.of(percent.units)
}
