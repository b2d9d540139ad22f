// Draws a guest's card as a web page. Its squares are checkboxes, so it needs no script, and works
// even in the preview that a phone gives an attachment.
import markup
import unicode
import ./cards { Card, free_label, square_count }

const style: Html = embed "page_style.html"

// About this many letters fit across a square on a phone.
const phone_word_room = 9

// About this many fit at full size in a square on paper, or in the title's two lines.
const paper_room = 40.0

pub fn draw(title: Str, card: Card, names: [Text]) -> Html {
  squares = List.filled_by(square_count, square => draw_square(card, square, names))
  """
    <!doctype html>
    <html lang="en" translate="no">
    <head>
    <meta charset="utf-8">
    <meta name="viewport" content="width=device-width, initial-scale=1">
    <meta name="format-detection" content="telephone=no">
    <title>{title}</title>
    {style}</head>
    <body>
    <main>
    <h1 style="--paper-size: {paper_size(title)}">{title}</h1>
    <div class="card">
    {squares}</div>
    </main>
    </body>
    </html>

    """
}

fn draw_square(card: Card, square: Int, names: [Text]) -> Html {
  gift = card.gift_at(square) else return "<div class=\"free\"><span>{free_label}</span></div>\n"
  name = names[gift]
  is_wide = name.words().any(word => unicode.display_width(word) > phone_word_room)
  """
    <label class="{if is_wide { "wide" } else { "usual" }}" style="--paper-size: {paper_size(name)}"><input type="checkbox"><span dir="auto">{name}</span></label>

    """
}

// Returns the size to print a name in, as a percentage of the usual. A long name is never cut
// short, so it has to be smaller for the card to stay on one sheet.
fn paper_size(name: Str) -> Int {
  (100.0 * (paper_room / F64(unicode.display_width(name))).sqrt()).to_int_clamped(1, 100)
}
