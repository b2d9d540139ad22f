import random

fn unescape(html: Str) -> Text {
  expect not html.contains("<")
  html
    .replace("&lt;", "<")
    .replace("&gt;", ">")
    .replace("&quot;", "\"")
    .replace("&#39;", "'")
    .replace("&amp;", "&")
}

// Returns the text of each element that has this tag, in order.
fn texts(page: Html, tag: Str) -> List<Text> {
  page.text().split_text("<{tag}")[1..].map(rest => {
    inside = rest.cut('>').1 else panic("the tag ends")
    unescape(inside.cut_text("</{tag}>").0)
  })
}

const words = ["Bébé", "🧸", "&", "&amp;", "<3", "</span>", "<script>", "<!--", "\"O'Neil\"", "שי"]

test "any card's title and names can be read back from its page" (seed: Int, other: Char) {
  var rng = random.new(seed), names = List<Text>()
  for gift in 0..30 {
    var name = "{gift}"
    for _ in 0..rng.below(4) { name.add(" {words[rng.below(words.size)]}") }
    if not other.is_unsafe_to_print() { name.push_char(other) }
    names.push(name)
  }

  card = Card.random(names.size, edit rng)
  title = "Card 3 ({names[0]})"
  page = draw(title, card, names)

  var expected = card.gifts.map(gift => names[gift])
  expected.insert(12, "* FREE *")
  expect texts(page, "span") == expected
  expect texts(page, "h1") == [title] and texts(page, "title") == [title]
}

test "every square can be marked but the center, and the page loads nothing else" {
  page = draw("Card 1", Card.in_order(), List.filled(24, "Bibs")).into_text()
  for square, before in page.split_text("<span")[..25] {
    expect before.ends_with(
      if square == 12 { `<div class="free">` } else { `<input type="checkbox">` }
    )
  }

  for link in ["src=", "href=", "url(", "@import", "<script"] { expect not page.contains(link) }
}

test "a long name is printed smaller, so that it takes no more room" {
  expect [1, 40, 160, 640].map(size => paper_size("x".repeat(size))) == [100, 100, 50, 25]
}
