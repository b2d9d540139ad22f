import random
import ./specs/plain

fn times_of(block: Block, gift: Int) -> [u16; lane_count] {
  lanes.unpack(block.time_of(Gift(gift), block.width))
}

test "each party has a lane of its own" {
  expect Set.of(List.filled_by(lane_count, party => lane_of(party))).size == lane_count
}

test "a block knows each gift's turn, and whether that's in the party's first half" {
  gift_count = each(24, 30, 31)
  var rng = random.new(1), parties = List<Party>()
  for presents in 0..=gift_count {
    parties.push(rng.sample(List.filled_by(gift_count, gift => Gift(gift)), presents))
  }

  block = plain.block_of(parties, gift_count)
  for gift in 0..gift_count {
    times = times_of(block, gift)
    expect times[lane_of(parties.size)] == never_time(block.width)
    for number, party in parties {
      time = times[lane_of(number)]
      if party.find(Gift(gift)) is some(at) {
        expect time != never_time(block.width)
        expect time - start_time(block.width, block.presents[lane_of(number)]) == at + 1
        expect (time >> (block.width - 1) == 0) == (2 * (at + 1) <= party.size)
      } else {
        expect time == never_time(block.width)
      }
    }
  }
}
