fn names_starting(first: Str) -> List<Text> {
  List.filled_by(24, gift => if gift == 0 { "{first}" } else { "Gift {gift}" })
}

test "a card is drawn row by row, around its free square" {
  expect draw(Card.in_order(), names_starting("A very soft handmade quilt")) == """
    ┌──────────────┬──────────────┬──────────────┬──────────────┬──────────────┐
    │ A very soft  │    Gift 1    │    Gift 2    │    Gift 3    │    Gift 4    │
    │   handmade   │              │              │              │              │
    │    quilt     │              │              │              │              │
    ├──────────────┼──────────────┼──────────────┼──────────────┼──────────────┤
    │    Gift 5    │    Gift 6    │    Gift 7    │    Gift 8    │    Gift 9    │
    │              │              │              │              │              │
    ├──────────────┼──────────────┼──────────────┼──────────────┼──────────────┤
    │   Gift 10    │   Gift 11    │   * FREE *   │   Gift 12    │   Gift 13    │
    │              │              │              │              │              │
    ├──────────────┼──────────────┼──────────────┼──────────────┼──────────────┤
    │   Gift 14    │   Gift 15    │   Gift 16    │   Gift 17    │   Gift 18    │
    │              │              │              │              │              │
    ├──────────────┼──────────────┼──────────────┼──────────────┼──────────────┤
    │   Gift 19    │   Gift 20    │   Gift 21    │   Gift 22    │   Gift 23    │
    │              │              │              │              │              │
    └──────────────┴──────────────┴──────────────┴──────────────┴──────────────┘

    """
}

test "long and wide names are shown whole, and the borders still line up" {
  name = each("Kinderwagensonnenschirm", "赤ちゃんのおもちゃ", "🧸")
  drawing = draw(Card.in_order(), names_starting(name))
  expect drawing.contains(name)
  expect Set.of(drawing.lines().map(line => unicode.display_width(line))).size == 1
}
