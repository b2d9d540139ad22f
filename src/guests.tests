import ./gifts
import ./tests/gift_lists { numbered_gifts }

test "a title has the card's number, and the guest's name if there is one" {
  expect Guests { count: 3 }.title(2) == "Card 3"
  expect parse("Jo\nBo\nAnn Lee").title(2) == "Card 3 (Ann Lee)"
}

test "a list may have comments, blank lines and loose spacing" {
  expect parse("\u{feff}# Who's coming\r\n\r\n  Zoë \t O'Neil\r\n#1 Fan\nLee, Ann\n* FREE *").names
    == ["Zoë O'Neil", "#1 Fan", "Lee, Ann", "* FREE *"]
}

test "a bad name is refused, with its line" {
  expect parse("Jo\n\nAnn\u{1b}[2J") fails :bad_line(3, :unprintable)
  expect parse("Jo\rAnn") fails :bad_line(1, :unprintable)
  expect parse("# Ours\n\u{200b}") fails :bad_line(2, :no_name)
  expect parse(['J', '\n', 0xff]) fails :bad_line(2, :not_utf8)
}

test "a guest can't be listed twice, however they're typed" {
  again = each("Zoë Lee", "ZOË  LEE", "Zoe\u{308} Lee", "Zoë\u{200b}lee")
  expect parse("Zoë Lee\nBo\n\n{again}") fails :repeated(4, 1)
}

test "there has to be a guest" {
  expect parse(each("", "\n", "# Nobody yet\n")) fails :no_guests
}

test "a line is skipped, read or refused just as it is in the gift list" (other: Char) {
  others = numbered_gifts(24)
  for c in "#1 \t\r\u{85}\u{a0}\u{200b}\u{202e}é{other}".chars {
    if c == '\n' { continue }
    for line in ["A{c}b", "{c}Ab", "#{c}b"] {
      as_gift: List<Text>? = (copy gifts.parse("{others}{line}, 5%").names[24..]) catch _ { none }
      as_guest: List<Text>? = (copy parse("Somebody\n{line}").names[1..]) catch _ { none }
      expect as_guest == as_gift
    }
  }
}
