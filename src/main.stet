// gift-bingo [FILE] (--guests N | --names FILE) [--save DIR]
//
// Reads a list of likely gifts, and prints a bingo card for each guest and the odds for the set.
import cli
import cores
import io
import system
import ./cards { CardSet, GuestCount }
import ./folder { AlreadyExists }
import ./gifts { GiftList }
import ./guests { Guests }
import ./odds { GameCount }
import ./parties
import ./report { Report, Warning }
import ./rules
import ./search { Effort }
import ./shower { Shower }

// Chooses baby shower bingo cards. FILE, or standard input, has a line such as "Diapers, 95%" for
// each of at least 24 gifts, with the chance that it's among the presents.
data Options {
  file: cli.File?,
  guests: GuestCount?,            // how many cards to make
  names: cli.File?,               // in place of --guests, a file with one guest on each line
  save: cli.File?,                // a new folder for the guests' pages and the game
  seed: Int = 1,                  // another number gives other cards
  rounds: Size = 150,             // how many times to go through the cards, swapping squares
  practice: GameCount = 131_072,  // how many practice games the last round has
  games: GameCount = 1_000_000,   // how many fresh games the odds come from
}
  where guests is none or names is none, "--guests and --names can't both be given",
    guests is not none or names is not none, "--guests or --names is needed"

Options is cli.Cli {
  file as "FILE", guests as "-g --guests", save as "--save DIR"
}

fn make_cards(list: GiftList, invited: Guests, options: Options) -> Report {
  // The cards that are printed are the search's, one for each guest, and not the random ones.
  claim any search.improve(start, chances, _, _) returned found {
    any report.write(chosen, dealt, listed, owners, _, games) returned written {
      chosen == found
        and dealt == start
        and chances == list.chances
        and listed == list
        and owners == invited
        and games == options.games
        and result == written
        and chosen.cards.size == invited.count
    }
  }

  claim report.write.calls.size == 1

  // If four gifts can come and the cards were searched for, every guest can win.
  claim before report.write(printed, _, _, _, _, _) {
    if options.rounds > 0 { rules.leaves_nobody_out(printed.cards, list.chances) }
  }

  var rng = parties.arranging(options.seed, 0)
  dealt = CardSet.random(list.names.size, invited.count, edit rng)
  effort = Effort { rounds: options.rounds, games: options.practice, cores: cores.count() }
  chosen = search.improve(dealt, list.chances, options.seed, effort)
  report.write(chosen, dealt, list, invited, options.seed, options.games)
}

fn report_error(exit_code: u8, message: Str) -> u8 {
  io.report(exit_code, "gift-bingo: {system.unquoted_line(message)}")
}

fn refuse_existing(dir: cli.File) -> u8 {
  report_error(2, "{dir.text()} already exists, and its cards may have been sent")
}

fn warn(warnings: [Warning]) {
  for warning in warnings { io.print_error("gift-bingo: warning: {warning.message}") }
}

fn main() -> u8 {
  // The fresh games are only played once, so no cards can be picked by how those turn out.
  claim report.write.calls.size <= 1

  // A run that prints a report gives that report's warnings, and no others.
  claim if result == 0 { warn.calls.size == report.write.calls.size }
  claim before warn(given) {
    any make_cards(_, _, _) returned made { given == made.warnings }
  }

  options = cli.read<Options>("gift-bingo") catch e { return cli.report(e) }

  // This spares the host a search. It's the save itself that makes sure, and reports other faults.
  if options.save is some(dir) and (io.exists(dir.path()) catch _ { false }) {
    return refuse_existing(dir)
  }

  invited = if options.names is some(file) {
    names = io.reader(file.path()).read_all() catch e { return report_error(2, "{e}") }
    guests.parse(names) catch e { return report_error(1, "{file.text()}: {e.message()}") }
  } else {
    Guests { count: options.guests else panic("one of the two options is given") }
  }

  input = io.reader_or_stdin(options.file?.path()).read_all() catch e {
    return report_error(2, "{e}")
  }

  list = gifts.parse(input) catch e { return report_error(1, e.message()) }
  output = make_cards(list, invited, options)
  if options.save is some(dir) {
    folder.save(dir.path(), Shower {
      gifts: list.names,
      guests: invited,
      set: output.set,
    }) catch e {
      return match e {
        AlreadyExists(_) => refuse_existing(dir)
        io.Error(reason) => report_error(3, "the cards weren't saved: {reason}")
      }
    }
  }

  io.with_stdout(add => add(output.text)) catch e {
    if options.save is some(dir) { folder.discard(dir.path()) }
    return report_error(3, "the output is incomplete: {e}")
  }

  warn(output.warnings)
  0
}
