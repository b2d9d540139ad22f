import random
import ./marks

type FewGifts = Int where 24 <= it <= 60

// Most lanes have each gift, so that every line is complete in some and not in others.
fn any_lanes(edit rng: random.Rng) -> Lanes {
  var found = no_lanes
  for k in 0..lanes.word_count { found[k] = rng.next() | (rng.next() & rng.next()) }
  found
}

test "a variant has the lines that it would have if it were marked in full" (
  gift_count: FewGifts,
  seed: Int,
) {
  var rng = random.new(seed), opened = List<Moments>()
  for _ in 0..gift_count {
    opened.push([any_lanes(edit rng), any_lanes(edit rng), any_lanes(edit rng)])
  }

  var tried = List.filled(6, Card.random(gift_count, edit rng))
  for swaps, edit card in tried {
    for _ in 0..swaps {
      card.place(rng.below(slot_count), Gift(rng.below(gift_count)))
    }
  }

  tried.push(Card.random(gift_count, edit rng))
  variants = Variants.new(tried)
  var pieces = Pieces {}, found = List<Moments>()
  variants.mark(opened, edit pieces, (_, won) => found.push(won))
  for number, card in tried {
    expect card.gifts.all(gift => variants.gifts.has(gift))
    for m in 0..moment_count {
      var marked = [no_lanes; slot_count]
      for slot, gift in card.gifts { marked[slot] = opened[gift][m] }
      expect found[number][m] == marks.has_line(marked)
    }
  }
}
