// Draws cards as text.
import unicode
import unicode/wrapping
import ./cards { Card, free_label, side }

// With squares this wide, a card fits an 80-column terminal.
const usual_width = 12
const min_height = 2

// Names are wrapped but never cut short, since two gifts could then look the same. A square grows
// to fit instead.
pub fn draw(card: Card, names: [Text]) -> Text {
  labels = List.filled_by(side * side, square => label(card, square, names))
  width = max(usual_width, labels.map(text => widest_word(text)).max() else 0)

  var drawing = border("┌", "┬", "┐", width)
  for row in 0..side {
    if row > 0 { drawing.add(border("├", "┼", "┤", width)) }
    drawing.add(draw_row(labels[row * side..(row + 1) * side], width))
  }

  drawing + border("└", "┴", "┘", width)
}

fn label(card: Card, square: Int, names: [Text]) -> Text {
  if card.gift_at(square) is some(gift) { names[gift] } else { free_label }
}

fn widest_word(text: Str) -> Int {
  text.words().map(word => unicode.display_width(word)).max() else 0
}

fn draw_row(labels: [Text], width: Int) -> Text {
  cells = labels.map(
    text => wrapping.at_spaces(text, F64(width), word => F64(unicode.display_width(word)))
  )
  height = max(min_height, cells.map(cell => cell.size).max() else 0)

  var drawing = ""
  for line in 0..height {
    for cell in cells {
      drawing.add("│ {unicode.center(cell.get(line) else "", width)} ")
    }

    drawing.add("│\n")
  }

  drawing
}

fn border(left: Str, between: Str, right: Str, width: Int) -> Text {
  "{left}{List.filled(side, "─".repeat(width + 2)).join(between)}{right}\n"
}
