// Everything that's needed to call a game, and the bytes that it's saved as.
import bytes { Bytes }
import crc
import ./cards { CardSet, Gift, GiftCount, GuestCount, slot_count }
import ./guests { Guests }
import ./naming

// The gifts' names are indexed by Gift, and include those that are on no card.
pub data Shower { gifts: List<Text>, guests: Guests, set: CardSet }
  where gifts.size == set.gift_count and guests.count == set.cards.size

// The cards themselves are saved, and not their seed, since a later release might choose others.
data Saved { gifts: List<Text>, guests: List<Text>, cards: List<[Gift; slot_count]> }

Saved is Bytes { is_saved = true }

const checksum_size = 4

// A checksum comes first, since a damaged card could keep the rules and yet not be the guest's.
pub fn Shower.encode(self) -> List<u8> {
  with_checksum(bytes.encode(Saved {
    gifts: @gifts,
    guests: @guests.names,
    cards: @set.cards.map(card => card.gifts),
  }))
}

fn with_checksum(body: [u8]) -> List<u8> { concat([crc.crc32(0, body).le_bytes(), body]) }

// Returns none if the bytes are damaged, or if what they hold breaks the rules.
pub fn decode(input: [u8]) -> Shower? {
  checksum = try input.le32(0)
  body = input[checksum_size..]
  if checksum != crc.crc32(0, body) { return none }

  saved = try bytes.try_decode<Saved>(body)
  count = try GuestCount.of(saved.cards.size)
  if not saved.guests.is_empty() and saved.guests.size != count { return none }
  if not are_valid_names(saved.gifts) or not are_valid_names(saved.guests) { return none }

  set = try CardSet.of(saved.cards, try GiftCount.of(saved.gifts.size))
  Shower { gifts: saved.gifts, guests: Guests { count, names: saved.guests }, set }
}

// True if these names could have come from a list, in this release or an earlier one. That's why it
// goes by the old key, since today's would refuse a game with both "Mom’s robe" and "Mom's robe".
fn are_valid_names(names: [Text]) -> Bool {
  keys = Set.of(names.map(name => naming.old_save_key(name)))
  has_repeat = keys.size < names.size
  has_blank = keys.has("")
  not has_repeat and not has_blank and names.all(name => naming.is_printable(name))
}

// The game that's called is the one that was saved.
pub proof fn reads_back(saved: Shower) {
  claim if decode(saved.encode()) is some(loaded) { loaded == saved }
}
