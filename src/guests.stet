// The guests, who are either just numbered or named in a file with one on each line.
import ./cards { GuestCount, max_guests }
import ./lists { ListError }

// There's a name for each guest in order, or none at all.
pub data Guests { count: GuestCount, names: List<Text> = [] }
  where names.is_empty() or names.size == count

// What a guest's card is called, wherever it's shown or announced.
pub fn Guests.title(self, guest: Int) -> Text {
  require 0 <= guest < @count

  if @names.is_empty() { "Card {guest + 1}" } else { "Card {guest + 1} ({@names[guest]})" }
}

pub fn parse(input: [u8]) -> Guests {
  names = lists.parse(input, line => lists.parse_name(line))
  if names.is_empty() { fail ListError.no_guests }
  if names.size > max_guests { fail ListError.too_many_guests }
  Guests { count: names.size, names }
}
