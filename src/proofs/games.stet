// Why the marks on a card show whether it has finished.
part of games

spec fn is_compared(
  opened: Lanes,
  block: Block,
  gift: Gift,
  time: Numbers,
  lowest: Int,
  or_equal: Lanes,
) -> Bool {
  every lane in 0..lane_count {
    is_in(opened, lane) == lanes.is_below(
      lanes.from_bit(block.time(gift, lane), lowest),
      lanes.from_bit(number_in(time[..block.width], lane), lowest),
      is_in(or_equal, lane),
    )
  }
}

spec fn has_line_in(card: Card, opened: [Lanes], lane: Int) -> Bool {
  opaque

  rules.fills_a_line(
    slot => card.gifts[slot] < opened.size and is_in(opened[card.gifts[slot]], lane)
  )
}

// A card that's marked up to some time has a line in just the lanes where it has finished by then.
proof fn marks_show_finish(block: Block, card: Card, opened: [Lanes], time: fn(Int) -> Int) {
  require every gift in card.gifts {
    gift < opened.size and every lane in 0..lane_count {
      is_in(opened[gift], lane) == (block.time(gift, lane) <= time(lane))
    }
  }

  claim every lane in 0..lane_count {
    has_line_in(card, opened, lane) == (finish(block, card, lane) <= time(lane))
  } by {
    finishes.finish_is_first_line(block, card, lane, time(lane))
  }
}
