import random

fn names_starting(first: Str) -> List<Text> {
  List.filled_by(24, gift => if gift == 0 { "{first}" } else { "Gift {gift}" })
}

test "a card is drawn row by row, around its free square" {
  expect draw(Card.in_order(), names_starting("A very soft handmade quilt")) == """
    ┌──────────────┬──────────────┬──────────────┬──────────────┬──────────────┐
    │ A very soft  │    Gift 1    │    Gift 2    │    Gift 3    │    Gift 4    │
    │   handmade   │              │              │              │              │
    │    quilt     │              │              │              │              │
    ├──────────────┼──────────────┼──────────────┼──────────────┼──────────────┤
    │    Gift 5    │    Gift 6    │    Gift 7    │    Gift 8    │    Gift 9    │
    │              │              │              │              │              │
    ├──────────────┼──────────────┼──────────────┼──────────────┼──────────────┤
    │   Gift 10    │   Gift 11    │   * FREE *   │   Gift 12    │   Gift 13    │
    │              │              │              │              │              │
    ├──────────────┼──────────────┼──────────────┼──────────────┼──────────────┤
    │   Gift 14    │   Gift 15    │   Gift 16    │   Gift 17    │   Gift 18    │
    │              │              │              │              │              │
    ├──────────────┼──────────────┼──────────────┼──────────────┼──────────────┤
    │   Gift 19    │   Gift 20    │   Gift 21    │   Gift 22    │   Gift 23    │
    │              │              │              │              │              │
    └──────────────┴──────────────┴──────────────┴──────────────┴──────────────┘

    """
}

test "long and wide names are shown whole, and the borders still line up" {
  name = each("Kinderwagensonnenschirm", "赤ちゃんのおもちゃ", "🧸")
  drawing = draw(Card.in_order(), names_starting(name))
  expect drawing.contains(name)
  expect Set.of(drawing.lines().map(line => unicode.display_width(line))).size == 1
}

const words = [
  "a",
  "quilt",
  "Bébé",
  "Be\u{301}be\u{301}",
  "Kinderwagensonnenschirm",
  "おもちゃ",
  "🧸",
]

// Reads each square's words back from a drawing, row by row.
fn read_squares(drawing: Str) -> List<Text> {
  var squares = List<Text>.filled(25, ""), row = 0
  for line in drawing.lines() {
    if line.starts_with("├") { row += 1 }
    if not line.starts_with("│") { continue }
    for column, cell in line.split_text("│")[1..=5] { squares[5 * row + column].add(cell) }
  }

  squares.map(square => unicode.words(square).join(" "))
}

test "any card's names can be read back from the right squares" (seed: Int) {
  var rng = random.new(seed), names = List<Text>()
  for gift in 0..30 {
    var name = "{gift}"
    for _ in 0..rng.below(6) { name.add(" {words[rng.below(words.size)]}") }
    names.push(name)
  }

  card = Card.random(names.size, edit rng)
  var expected = card.gifts.map(gift => names[gift])
  expected.insert(12, "* FREE *")
  drawing = draw(card, names)
  expect read_squares(drawing) == expected
  expect Set.of(drawing.lines().map(line => unicode.display_width(line))).size == 1
}
