// Answers the lines that the host types while the presents are opened.
import ./cards { Gift }
import ./guests { Guests }
import ./live_game { LiveGame }
import ./shower { Shower }
import ./typed_lines { GiftIndex }

pub type Announcer { game: LiveGame, guests: Guests, gifts: GiftIndex, line_number: Int = 0 }

pub fn Announcer.new(saved: Shower) -> Announcer {
  Announcer {
    game: LiveGame.new(saved.set),
    guests: saved.guests,
    gifts: GiftIndex.new(saved.gifts),
  }
}

// Returns the whole lines to print, of which there may be none.
pub fn Announcer.answer(edit self, line: [u8]) -> Text {
  @line_number += 1
  match typed_lines.meaning(line, @gifts) {
    :present(gift) => @open(gift)
    :undo => @undo()
    :undo_with_more => "Line {@line_number} took nothing back: type #undo alone\n"
    :skipped => ""
    :not_listed => "Line {@line_number} is not on the list\n"
  }
}

fn Announcer.open(edit self, gift: Gift) -> Text {
  bingos = @game.open(gift) else return "Already opened: {@gifts.names[gift]}\n"
  var answer = "Present {@game.party.size}: {@gifts.names[gift]}\n"
  for bingo in bingos {
    lines = bingo.lines.map(line => line.label).join(", ")
    answer.add("Bingo! {@guests.title(bingo.guest)}: {lines}\n")
  }

  answer
}

fn Announcer.undo(edit self) -> Text {
  gift = @game.undo() else return "Nothing to take back\n"
  "Took back: {@gifts.names[gift]}\n"
}

pub fn Announcer.last_line(self) -> Text {
  match @game.verdict() {
    :won(turn, winners) => {
      outcome = if winners.size == 1 { "Winner" } else { "Tie" }
      "{outcome} at present {turn}: {@titles(winners)}\n"
    }
    :unwon(to_go, closest) => "No winner. Closest, with {to_go} to go: {@titles(closest)}\n"
  }
}

fn Announcer.titles(self, chosen: [Int]) -> Text {
  chosen.map(guest => @guests.title(guest)).join(", ")
}
