// gift-bingo [FILE] (--guests N | --names FILE) [--save DIR] [--short]
// gift-bingo --call DIR [FILE]
//
// Reads a list of likely gifts, and prints a bingo card for each guest and the odds for the set.
// On the day, it reads the presents as they're opened, and announces the bingos.
import cli
import cores
import file_details
import io
import ./announcer { Announcer }
import ./cards { CardSet, GuestCount }
import ./folder { AlreadyExists }
import ./gifts { GiftList }
import ./guests { Guests }
import ./messages { Stop, program_name }
import ./odds { GameCount }
import ./parties
import ./report { Report, Warning }
import ./search
import ./search/rounds { Effort }
import ./shortening
import ./shower { Shower }
import ./specs/rules

// Chooses baby shower bingo cards. FILE, or standard input, has a line such as "Diapers, 95%" for
// each of at least 24 gifts, with the chance that it's among the presents.
data Options {
  file: cli.File?,
  guests: GuestCount?,            // how many cards to make
  names: cli.File?,               // in place of --guests, a file with one guest on each line
  save: cli.File?,                // a new folder for the guests' pages and the game
  short: Bool,                    // leave off the (note in brackets) that ends a gift's name
  seed: Int = 1,                  // another number gives other cards
  rounds: Size = 150,             // how many times to go through the cards, swapping squares
  practice: GameCount = 131_072,  // how many practice games the last round has
  games: GameCount = 1_000_000,   // how many fresh games the odds come from
  call: cli.File?,                // with no other option, call the saved game, from FILE's presents
}
  where guests is none or names is none, "--guests and --names can't both be given",
    guests is not none or names is not none or call is not none, "--guests or --names is needed"

Options is cli.Cli {
  file as "FILE",
  guests as "-g --guests",
  names as "--names FILE",
  save as "--save DIR",
  call as "--call DIR"
}

// Options can't tell a default from an option that was given, so this looks at the words. Until a
// `--`, no file's name starts with a dash.
fn has_option_besides_call() -> Bool {
  for word in Env.args() {
    if word == "--" { break }
    if word.starts_with("-") and word.cut('=').0 != "--call" { return true }
  }

  false
}

fn run(options: Options) {
  dir = options.call else return prepare_game(options)
  call_game(dir.path(), options.file?.path())
}

// The run before the party, which prints the cards and may save them.
fn prepare_game(options: Options) {
  // Only the names depend on --short, and without it they're the listed ones.
  claim before make_cards(shown, _, _) {
    any gifts.parse(_) returned parsed {
      shown.chances == parsed.chances
        and shown.names
          == if options.short { shortening.shorten(parsed.names) } else { parsed.names }
    }
  }

  // The cards that are saved are the printed ones, with the same names.
  claim before folder.save(_, saved) {
    any report.write(chosen, _, list, owners, _, _) returned _ {
      saved.set == chosen and saved.gifts == list.names and saved.guests == owners
    }
  }

  // Only a save writes files, and a folder is only ever removed by the run that made it.
  claim never uses files except [files.read, folder.save, folder.discard]
  claim before folder.discard(removed) { file_details.make_folder(path: removed) returned _ }

  if options.save is some(dir) { refuse_if_taken(dir) }
  invited = read_guests(options)
  list = read_gifts(options)
  output = make_cards(list, invited, options)
  if options.save is some(dir) {
    save_and_print(dir, Shower { gifts: list.names, guests: invited, set: output.set }, output.text)
  } else {
    print(output.text)
  }

  warn(output.warnings)
}

// This spares the host a search. It's the save itself that makes sure, and reports other faults.
fn refuse_if_taken(dir: cli.File) {
  if io.exists(dir.path()) catch _ { false } { fail already_exists(dir) }
}

fn read_guests(options: Options) -> Guests {
  file = options.names
    else return Guests { count: options.guests else panic("there are names or a number") }

  names = io.reader(file.path()).read_all() catch e { fail unreadable(e) }
  guests.parse(names) catch e { fail Stop(:bad_list, "{file.text()}: {e.message(:guest)}") }
}

// Returns the gifts under the names that they're shown by.
fn read_gifts(options: Options) -> GiftList {
  input = io.reader_or_stdin(options.file?.path()).read_all() catch e { fail unreadable(e) }
  listed = gifts.parse(input) catch e { fail Stop(:bad_list, e.message(:gift)) }
  if options.short {
    GiftList { ..listed, names: shortening.shorten(listed.names) }
  } else {
    listed
  }
}

fn make_cards(list: GiftList, invited: Guests, options: Options) -> Report {
  // The cards that are printed are the search's, one for each guest, and not the random ones.
  claim any search.improve(start, chances, _, _) returned found {
    any report.write(chosen, dealt, listed, owners, _, games) returned written {
      chosen == found
        and dealt == start
        and chances == list.chances
        and listed == list
        and owners == invited
        and games == options.games
        and result == written
        and chosen.cards.size == invited.count
    }
  }

  claim report.write.calls.size == 1

  // If four gifts can come and the cards were searched for, every guest can win.
  claim before report.write(printed, _, _, _, _, _) {
    if options.rounds > 0 { rules.leaves_nobody_out(printed.cards, list.chances) }
  }

  var rng = parties.arranging(options.seed, 0)
  dealt = CardSet.random(list.names.size, invited.count, edit rng)
  effort = Effort { rounds: options.rounds, games: options.practice, cores: cores.count() }
  chosen = search.improve(dealt, list.chances, options.seed, effort)
  report.write(chosen, dealt, list, invited, options.seed, options.games)
}

// A printout that fails takes the save back, so that the same command can be run again.
fn save_and_print(dir: cli.File, saved: Shower, printout: Str) {
  folder.save(dir.path(), saved) catch e {
    fail match e {
      AlreadyExists(_) => already_exists(dir)
      io.Error(reason) => Stop(:failed_write, "the cards weren't saved: {reason}")
    }
  }

  print(printout) catch e {
    folder.discard(dir.path())
    fail e
  }
}

fn warn(warnings: [Warning]) {
  for warning in warnings { messages.tell("warning: {warning.message}") }
}

// The run on the day, which answers each present as it's typed.
fn call_game(dir: Path, presents: Path?) {
  // Calling changes no file.
  claim never uses files except [files.read]

  loaded = folder.load(dir) catch e { fail Stop(:unusable_path, "there's no game to call: {e}") }
  saved = loaded else fail Stop(:unusable_path, "the game that's saved in {dir} is damaged")
  var input = io.reader_or_stdin(presents) catch e { fail unreadable(e) }
  var announcer = Announcer.new(saved)
  loop {
    next = input.read_line() catch e { fail unreadable(e) }
    line = next else break
    print(announcer.answer(line))
  }

  print(announcer.last_line())
}

// The text is written before this returns, so that a typed line gets its answer at once.
fn print(text: Str) {
  io.with_stdout(add => add(text)) catch e {
    fail Stop(:failed_write, "the output is incomplete: {e}")
  }
}

fn unreadable(e: io.Error) -> Stop { Stop(:unusable_path, "{e}") }

fn already_exists(dir: cli.File) -> Stop {
  Stop(:unusable_path, "{dir.text()} already exists, and its cards may have been sent")
}

fn main() -> u8 {
  // The fresh games are only played once, so no cards can be picked by how those turn out.
  claim report.write.calls.size <= 1

  // A run that prints a report gives that report's warnings, and no others.
  claim if result == 0 { warn.calls.size == report.write.calls.size }
  claim before warn(given) {
    any make_cards(_, _, _) returned made { given == made.warnings }
  }

  options = cli.read<Options>(program_name) catch e { return cli.report(e) }
  if options.call is not none and has_option_besides_call() {
    return cli.report(cli.invalid(program_name, "--call takes no other option"))
  }

  run(options) catch stop { return stop.report() }
  0
}
