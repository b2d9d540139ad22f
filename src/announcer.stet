// Answers the lines that the host types while the presents are opened.
import ./live_game { LiveGame }
import ./cards { Gift }
import ./guests { Guests }
import ./naming
import ./shower { Shower }

pub type Announcer {
  game: LiveGame,
  guests: Guests,
  names: List<Text>,
  gifts_by_key: Map<Text, List<Gift>>,
  line_number: Int = 0,
}

pub fn Announcer.new(saved: Shower) -> Announcer {
  var gifts_by_key = Map<Text, List<Gift>>()
  for gift, name in saved.gifts {
    gifts_by_key.get_or_insert(naming.lookalike_key(name), []).push(Gift(gift))
  }

  Announcer {
    game: LiveGame.new(saved.set),
    guests: saved.guests,
    names: saved.gifts,
    gifts_by_key,
  }
}

// Returns the whole lines to print, of which there may be none.
pub fn Announcer.answer(edit self, line: [u8]) -> Text {
  @line_number += 1
  not_listed = "Line {@line_number} is not on the list\n"
  text = naming.trim_line(line.utf8() else return not_listed)

  // Gifts come first, since one may be named like "™#undo kit".
  if @gift_named(text) is some(gift) and can_call(text, @names[gift]) { return @open(gift) }

  key = naming.lookalike_key(text)
  if key == "#undo" { return @undo() }
  if key.starts_with("#undo") {
    return "Line {@line_number} took nothing back: type #undo alone\n"
  }

  if naming.is_skipped(text) { "" } else { not_listed }
}

// Gifts only share a key in a game that an earlier release saved, and are then called as it did.
fn Announcer.gift_named(self, text: Str) -> Gift? {
  alike = try @gifts_by_key.get(naming.lookalike_key(text))
  if alike.size == 1 { return alike[0] }
  alike.first_where(gift => naming.old_save_key(@names[gift]) == naming.old_save_key(text))
}

// A comment only calls a gift whose name is shown as one, and a plain #undo never does.
fn can_call(text: Str, name: Str) -> Bool {
  not naming.is_skipped(text) or (naming.looks_like_comment(name) and text != "#undo")
}

fn Announcer.open(edit self, gift: Gift) -> Text {
  bingos = @game.open(gift) else return "Already opened: {@names[gift]}\n"
  var answer = "Present {@game.party.size}: {@names[gift]}\n"
  for bingo in bingos {
    lines = bingo.lines.map(line => line.label).join(", ")
    answer.add("Bingo! {@guests.title(bingo.guest)}: {lines}\n")
  }

  answer
}

fn Announcer.undo(edit self) -> Text {
  gift = @game.undo() else return "Nothing to take back\n"
  "Took back: {@names[gift]}\n"
}

pub fn Announcer.last_line(self) -> Text {
  match @game.verdict() {
    :won(turn, winners) => {
      outcome = if winners.size == 1 { "Winner" } else { "Tie" }
      "{outcome} at present {turn}: {@titles(winners)}\n"
    }
    :unwon(to_go, closest) => "No winner. Closest, with {to_go} to go: {@titles(closest)}\n"
  }
}

fn Announcer.titles(self, chosen: [Int]) -> Text {
  chosen.map(guest => @guests.title(guest)).join(", ")
}
