import ../cards { Card }
import ../search { dealt }

test "the best finalist is kept, wherever it comes" {
  // Only the top row's gifts come, so the card that has one of them elsewhere can't win.
  chances = List<Chance>.filled_by(24, gift => if gift < 5 { 10_000 } else { 0 })
  var good = dealt(24, 1), bad = dealt(24, 1), spoiled_card = Card.in_order()
  spoiled_card.place(23, 0)
  expect good.replace(0, Card.in_order()) and bad.replace(0, spoiled_card)
  expect pick(each([good, bad], [bad, good]), :lowest_cost, chances, parties.finals(1), 32).set
    == good
}

test "uneven cards are better than ones that hardly ever win" {
  uneven = Tally { ..Tally.new(2), endings: [0, 100, 0, 0], prizes: [90.0, 10.0] }
  weak = Tally { ..Tally.new(2), endings: [0, 2, 0, 98], prizes: [1.0, 1.0] }
  expect best_total([uneven, weak], :lowest_cost) == 0
  expect best_total([weak, uneven], :lowest_cost) == 1
}

// A tally of 10,000 games, which are all won early or all won late, by cards with these shares.
fn shared_out(shares: [Int], won: Int, is_early: Bool, ties: Int = 0) -> Tally {
  Tally {
    ..Tally.new(shares.size),
    endings: if is_early { [won, 0, 0, 10_000 - won] } else { [0, won, 0, 10_000 - won] },
    ties,
    prizes: shares.map(share => F64(won * share) / F64(shares.sum())),
  }
}

test "early wins are a price to pay for one guest's chance, but draws and lost games aren't" {
  even = List.filled(40, 1)
  one_left_out = shared_out([0] + even[1..], 10_000, false)
  expect best_total([one_left_out, shared_out(even, 10_000, true)], :fairest) == 1
  expect best_total([one_left_out, shared_out(even, 9600, true)], :fairest) == 1
  expect best_total([one_left_out, shared_out(even, 9599, false)], :fairest) == 0
  expect best_total([one_left_out, shared_out(even, 10_000, false, ties: 10_000)], :fairest) == 0
}

test "chances aren't called uneven when there were too few games to tell" {
  expect not is_uneven(Tally { ..Tally.new(3), prizes: [4.0, 0.0, 1.0] })
  expect is_uneven(Tally { ..Tally.new(3), prizes: [400.0, 0.0, 100.0] })
  expect not is_uneven(Tally { ..Tally.new(2), prizes: [20_000.0, 10_000.0] })
  expect is_uneven(Tally { ..Tally.new(2), prizes: [21_000.0, 10_000.0] })
}
