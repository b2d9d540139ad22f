import ./cards { Card }
import ./printed_card
import ./tests/gift_lists { numbered_gifts }
import ./tests/keystrokes { Keystroke, typed }

// Reads these lines, followed by enough others to fill a card.
fn parse_with(lines: Str) -> GiftList { parse("{lines}\n{numbered_gifts(24)}") }

test "a list may have comments, blank lines, loose spacing and commas in its names" {
  list = parse_with("\u{feff}# Ours\r\n\r\n  Baby \t wipes ,95%\r\nSocks, tiny, 0.25 %\nCrib,0%")
  expect list.names[..4] == ["Baby wipes", "Socks, tiny", "Crib", "Gift 1"]
  expect list.chances[..4] == [9500, 25, 0, 5000]
}

test "every chance reads back as it was written" (chance: Chance) {
  expect parse_chance("{chance / 100}.{(chance % 100).zero_pad(2)}%") == chance
}

test "a bad chance is refused" {
  chance = each("", "%", "0.9", "90", "100.01%", "-1%", "1.234%", "lots%", "99999999999999999999%")
  expect parse_with("# Ours\nBibs, {chance}") fails :bad_line(2, :bad_chance)
}

test "a bad name is refused" {
  expect parse_with("Bibs 50%") fails :bad_line(1, :no_comma)
  expect parse_with(" , 50%") fails :bad_line(1, :no_name)
  expect parse_with("\u{200b}, 50%") fails :bad_line(1, :no_name)
  expect parse_with("Bibs\u{1b}[2J, 50%") fails :bad_line(1, :unprintable)
  expect parse([0xff]) fails :bad_line(1, :not_utf8)
}

test "a line with several mistakes is refused for its name, then its chance, then as a repeat" {
  expect parse_with("Bibs\u{1b}, 9%, 5") fails :bad_line(1, :unprintable)
  expect parse_with("\u{200b}, 5") fails :bad_line(1, :no_name)
  expect parse_with("* FREE *, 5") fails :bad_line(1, :named_free)
  expect parse_with("Bibs, 9%, 5") fails :bad_line(1, :two_chances)
  expect parse_with("Bibs, 9%\nBibs, 5") fails :bad_line(2, :bad_chance)
}

test "a gift can't be listed twice, however it's typed" {
  again = each("Bébé socks", "BÉBÉ  SOCKS", "Be\u{301}be\u{301} socks", "Bébé \u{200b} socks")
  expect parse_with("Bébé socks, 5%\n\n{again}, 9%") fails :repeated(3, 1)
}

test "nor can it be listed as one word and as two" {
  expect parse_with("Washcloths, 65%\nWash cloths, 60%") fails :repeated(2, 1)
  expect parse_with("Baby wipes, 95%\nBaby\u{200b}wipes, 90%") fails :repeated(2, 1)
}

test "two names are the same gift just if they have the same letters" (
  first: [Keystroke; 7],
  second: [Keystroke; 7],
) {
  listed = "{typed("bébétoy", first)}, 5%"
  expect parse_with("{listed}\n{typed("bébétoy", second)}, 9%") fails :repeated(2, 1)
  expect parse_with("{listed}\n{typed("bébéboy", second)}, 9%").names.size == 26
}

test "a list has to fill a card" {
  expect parse("") fails :too_few_gifts(0)
  expect parse(numbered_gifts(23)) fails :too_few_gifts(23)
  expect parse(numbered_gifts(24)).names.size == 24
}

test "a damaged list is read or refused, and never panics" (position: u16, byte: u8) {
  var input = numbered_gifts(24).into_bytes()
  input[position % input.size] = byte
  list = parse(input) catch _ { return }
  expect list.names.size == 24
}

test "a chance with a decimal comma is refused, and not read as its last digits" {
  line = each("Diapers, 97,5%", "Diapers,97,5%", "Diapers;97,50 %", "Diapers\t97,5%")
  expect parse_with(line) fails :bad_line(1, :decimal_comma)
}

test "a name may end in a number" {
  list = parse_with("Diapers size 1,5%\nBottles, 4, 50%")
  expect list.names[..2] == ["Diapers size 1", "Bottles, 4"] and list.chances[..2] == [500, 5000]
}

test "two gifts on a line are refused, and not read as one" {
  expect parse_with("Diapers, 95%, Wipes, 90%") fails :bad_line(1, :two_chances)
  expect parse_with("Diapers, 95%, 90%") fails :bad_line(1, :two_chances)
  expect parse_with("Diapers, 95%\rWipes, 90%") fails :bad_line(1, :unprintable)
}

// Ways that a host, or their spreadsheet, might lay out a list.
table Separator | text: Str {
  comma_space   | ", "
  comma         | ","
  semicolon     | ";"
  tab           | "\t"
}

table Break      | text: Str {
  line_feed      | "\n"
  both           | "\r\n"
  return_alone   | "\r"
  next_line      | "\u{85}"
  line_separator | "\u{2028}"
  comma          | ", "
  semicolon      | "; "
  tab            | "\t"
}

table SampleName | text: Str {
  plain          | "Bibs"
  number         | "Diapers size 1"
  comma          | "Socks, tiny"
  percent        | "Blanket, 100% cotton"
}

test "a list is read as the host meant it, or else refused" (
  name: SampleName,
  first: Chance,
  second: Chance,
) {
  (separator, mark, between) = (each(Separator.all), each(".", ","), each(Break.all))
  written = [first, second].map(chance => "{chance / 100}{mark}{(chance % 100).zero_pad(2)}%")
  lines = "{name.text}{separator.text}{written[0]}{between.text}Crib{separator.text}{written[1]}"
  list = parse_with(lines) catch _ {
    expect not (separator is :comma_space | :comma
      and mark == "."
      and between is :line_feed | :both)
    return
  }

  expect list.names[..2] == [name.text, "Crib"] and list.chances[..2] == [first, second]
}

test "a name may start with # and a digit" {
  list = parse_with("#1 Dad mug, 20%\n# 1 Mom mug, 20%\n#Crib, 5%")
  expect list.names[..2] == ["#1 Dad mug", "Gift 1"] and list.chances[0] == 2000
  expect parse_with("#1 on our list") fails :bad_line(1, :no_comma)
  expect parse("# 1 Dad mug, 20%\n#Crib, 5%\n{numbered_gifts(23)}") fails :too_few_gifts(23)
}

test "a line that starts with # is a gift just if a digit from 0 to 9 comes next" (other: Char) {
  indent = each("", " \t")
  for next in "0123456789/:#-a \t١１²{other}".chars {
    if next == '\n' { continue }
    list = parse_with("{indent}#{next} mug, 20%")
    if "0123456789".contains("{next}") {
      expect list.names.size == 25 and list.names[0] == "#{next} mug"
    } else {
      expect list.names.size == 24
    }
  }
}

test "a gift can't be named like the free square, but it can be named Free" {
  expect parse_with("Bibs, 9%\n* FREE *, 20%") fails :bad_line(2, :named_free)
  expect parse("{numbered_gifts(24)}*free*, 20%") fails :bad_line(25, :named_free)
  expect parse_with("Free, 50%").names[0] == "Free"
}

test "what's drawn in a card's center is refused as a name, however it's typed" (
  strokes: [Keystroke; 12],
) {
  drawn = printed_card.draw(Card.in_order(), List.filled(24, "x"))
  center = drawn.lines()[7].split_text("│")[3].trim().lower_ascii()
  expect parse_with("{typed(center, strokes)}, 5%") fails :bad_line(1, :named_free)
  expect parse_with("{typed("{center}s", strokes)}, 5%").names.size == 25
}
