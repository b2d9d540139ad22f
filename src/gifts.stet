// Reads the host's list, which has a line such as `Diapers, 95%` for each gift.
import unicode
import ./cards { Gift, free_label, max_gifts, slot_count }
import ./lists { ListError, Name, Problem }
import ./naming

// The chance that a gift is among the presents, in hundredths of a percent.
pub const certain = 10_000
pub type Chance = Int where 0 <= it <= certain

// Both lists are indexed by Gift.
pub data GiftList { names: List<Text>, chances: List<Chance> }
  where names.size == chances.size and slot_count <= names.size <= max_gifts

// Gifts with the same chance stay in the list's order.
pub fn likeliest_first(chances: [Chance]) -> List<Gift> {
  claim result.size == chances.size, every gift in result { gift < chances.size }

  List.filled_by(chances.size, gift => Gift(gift)).sorted_by(gift => -chances[gift])
}

type Percent = Decimal(2)

pub fn parse(input: [u8]) -> GiftList {
  var chances = List<Chance>()
  names = lists.parse(input, line => {
    (name, chance) = parse_line(line)
    chances.push(chance)
    name
  })

  if names.size < slot_count { fail ListError.too_few_gifts(names.size) }
  if names.size > max_gifts { fail ListError.too_many_gifts }
  GiftList { names, chances }
}

fn parse_line(line: Str) -> (Name, Chance) {
  (before, some(after)) = line.cut_last(',') else fail Problem.no_comma
  name = lists.parse_name(before)
  refuse_stray_chance(before, after)
  if name.key == naming.lookalike_key(free_label) { fail Problem.named_free }
  (name, parse_chance(unicode.trim(after)) else fail Problem.bad_chance)
}

const separators = ascii_set(",;\t")

// A name may have commas in it, so it could swallow another chance, or the 12 of "Bibs, 12,5%".
fn refuse_stray_chance(before: Str, after: Str) {
  fields = before.split_in(separators)[1..].map(field => unicode.trim(field))
  if fields.any(field => parse_chance(field) is not none) { fail Problem.two_chances }

  ends_in_number = fields.last()?.parse_digits(10) is not none
  if ends_in_number and after.get(0) is some('0'..='9') { fail Problem.decimal_comma }
}

// The % sign is required, so that 0.9 can't be mistaken for 90%.
pub fn parse_chance(text: Str) -> Chance? {
  percent = try Percent.read(unicode.trim(try text.strip_suffix("%")))
  Chance.of(percent.units)
}
