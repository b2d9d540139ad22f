// Lemmas about filling a block one word of lanes at a time.
part of blocks

pub spec fn same_but_word(a: [Lanes], b: [Lanes], word: Int) -> Bool {
  a.size == b.size and every i in 0..a.size {
    every w in 0..word_count { w == word or a[i][w] == b[i][w] }
  }
}

// True if the two blocks only differ in one word of their lanes.
pub spec fn Block.is_like(self, other: Block, word: Int) -> Bool {
  @gift_count == other.gift_count
    and @width == other.width
    and same_but_word(@opened_at, other.opened_at, word)
    and every lane in 0..lane_count { lane / 64 == word or @presents[lane] == other.presents[lane] }
}

// Writing one gift's time leaves the earlier gifts' alone.
pub proof fn earlier_gifts_stay(before: Block, after: Block, gift: Int) {
  spec first = gift * after.width

  require after.width == before.width, after.opened_at.size == before.opened_at.size
  require 0 <= gift, first + after.width <= after.opened_at.size
  require after.opened_at[..first] == before.opened_at[..first]

  claim every lane in 0..lane_count {
    after.time(gift, lane) == number_in(after.opened_at[first..first + after.width], lane)
  }

  claim every done in 0..gift {
    every lane in 0..lane_count { after.time(done, lane) == before.time(done, lane) }
  }
}

proof fn time_stays(before: Block, after: Block, word: Int, gift: Int, lane: Lane) {
  require after.is_like(before, word), lane / 64 != word
  claim after.time(gift, lane) == before.time(gift, lane)

  first = gift * before.width
  if 0 <= first and first + before.width <= before.opened_at.size {
    (a, b) =
      (after.opened_at[first..first + before.width], before.opened_at[first..first + before.width])
    lanes.same_bits(number_in(a, lane), number_in(b, lane))
  }
}

pub proof fn other_words_stay(before: Block, after: Block, word: Int) {
  require after.is_like(before, word)
  claim every lane in 0..lane_count {
    lane / 64 == word
      or every gift in 0..after.gift_count { after.time(gift, lane) == before.time(gift, lane) }
  } by {
    prove every gift in 0..after.gift_count {
      after.time(gift, lane) == before.time(gift, lane)
    } by {
      time_stays(before, after, word, gift, lane)
    }
  }
}
