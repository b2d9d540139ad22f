// These tests run the real main on a simulated machine, and cover its options, its refusals and its
// warnings. Saving, calling, --short and pasted names each have a file in tests/.
import random
import server/scenarios { CommandResult, run_command, start_command, write_file }
import ./tests/gift_lists { numbered_gifts }

pub const sample: Str = embed "../samples/gifts.txt"

// The options for a run whose cards don't have to be good.
pub const quick = "--rounds 1 --practice 32 --games 100"

// Plays the scene on a machine that has the program, and the sample list as gifts.txt.
pub fn with_tool(scene: fn()) {
  scenarios.run(main, autostart: false, files: [("gifts.txt", sample)], scene)
}

test "each guest gets a card, and only the seed changes them" with scenarios {
  with_tool(() => {
    first = run_command("gifts.txt -g 3 {quick}")
    expect first.exit_code == 0 and first.stderr == ""
    expect first.stdout.count("FREE") == 3
    expect first.stdout.contains("Odds from 100 fresh games")
    expect run_command("-g 3 {quick}", input: sample) == first
    expect run_command("gifts.txt -g 3 --seed 2 {quick}").stdout != first.stdout
  })
}

test "a mistake in the list exits with 1, and prints no cards" with scenarios {
  with_tool(() => {
    expect run_command("-g 3", input: "Bibs, 9%\nbibs, 5%") == CommandResult {
      exit_code: 1,
      stderr: "gift-bingo: line 2: this gift is already on line 1\n",
    }

    expect run_command("-g 3", input: "Bibs, 9%").stderr
      == "gift-bingo: a card needs 24 different gifts, and the list has 1\n"
  })
}

test "a bad line is named, with what's wrong with it" with scenarios {
  (line, problem) = each(
    (", 5%", "the gift has no name"),
    ("Crib\u{1b}, 5%", "the gift's name has a character that can't be printed"),
    ("Crib 5%", "expected a gift, a comma and its chance, as in: Diapers, 95%"),
    ("* FREE *, 5%", "the gift's name would look like the free square"),
    ("Crib, 5", "expected a chance from 0% to 100%, with its % sign and at most two decimals"),
    (
      "Diapers, 97,5%",
      "write decimals with a point, as in 12.5%, or put a space before the chance",
    ),
    ("Crib, 5%, Hat, 9%", "expected just one gift and one chance on each line"),
  )

  with_tool(() => {
    expect run_command("-g 3", input: "{numbered_gifts(24)}{line}\n")
      == CommandResult { exit_code: 1, stderr: "gift-bingo: line 25: {problem}\n" }
  })
}

test "one game is enough to print the odds from" with scenarios {
  with_tool(() => {
    expect run_command("gifts.txt -g 1 --rounds 0 --games 1").stdout.contains("from 1 fresh game,")
  })
}

test "a wrong option or a missing file exits with 2" with scenarios {
  with_tool(() => {
    expect run_command("x -g 3")
      == CommandResult { exit_code: 2, stderr: "gift-bingo: \"x\": no such file or folder\n" }
    for options in [
      "",
      "-g 0",
      "-g 65536",
      "-g few",
      "-g 1 --games 0",
      "-g 1 --practice 0",
      "-g 1 --games 1000000000001",
      "-g 1 --short=true",
    ] {
      refusal = run_command("gifts.txt {options}")
      expect refusal.exit_code == 2 and refusal.stdout == ""
    }
  })
}

test "a reader that goes away ends the tool with 141" with scenarios {
  with_tool(() => {
    process = start_command("gifts.txt -g 1 {quick}")
    process.close_output()
    expect process.wait_for_exit(1m) == 141
  })
}

test "a poor game is printed as usual, and then the host is warned" with scenarios {
  (options, list, warning) = each(
    (
      "-g 1 --games 1000",
      numbered_gifts(24, percent: 0),
      "over 20% of games have no winner, so try adding likely gifts",
    ),
    (
      "-g 2 --games 1 --seed 8",
      numbered_gifts(24, percent: 100),
      "over 50% of games are tied, so try adding likely gifts",
    ),
    (
      "-g 2 --games 1000 --seed 2",
      numbered_gifts(16, percent: 100) + numbered_gifts(8, percent: 3, first: 17),
      "the chances are uneven, since the best card's is over twice the worst's",
    ),
  )

  with_tool(() => {
    run = run_command("{options} --rounds 0", input: list)
    expect run.exit_code == 0 and run.stdout.contains("Each card's chance")
    expect run.stderr == "gift-bingo: warning: {warning}\n"
  })
}

// Returns a figure for the printed cards, in hundredths of a percent.
fn printed(output: Str, label: Str) -> Int {
  rest = output.cut_text(label).1 else panic("the figure is printed")
  rest.cut('%').0.trim().replace(".", "").to_int() else panic("it's a percentage")
}

test "the warnings are just those that the printed odds call for, in order" (seed: u16)
    with scenarios {
  var rng = random.new(seed)
  (count, likely) = (rng.between(24, 30), rng.between(0, 24))
  list = numbered_gifts(likely, percent: rng.between(60, 100))
    + numbered_gifts(count - likely, percent: rng.between(0, 20), first: likely + 1)
  options =
    "-g {rng.between(1, 30)} --rounds {rng.below(2)} --practice 32 --games {rng.between(1, 20)}"
  with_tool(() => {
    run = run_command(options, input: list)
    var due = List<Text>()
    if printed(run.stdout, "No winner") > 2000 { due.push("no winner") }
    if printed(run.stdout, "A tie") > 5000 { due.push("tied") }
    if printed(run.stdout, "Best card's chance") > 2 * printed(run.stdout, "Worst card's chance") {
      due.push("uneven")
    }

    expect run.exit_code == 0 and run.stderr.count("\n") == due.size
    for at, line in run.stderr.lines() {
      expect line.starts_with("gift-bingo: warning: ") and line.contains(due[at])
    }
  })
}

test "names change only the titles of the cards" with scenarios {
  with_tool(() => {
    write_file("guests.txt", "# Who's coming\nAnn Lee\n\n  Zoë   Kay\n")
    numbered = run_command("gifts.txt -g 2 {quick}")
    titled =
      numbered.stdout.replace("Card 1", "Card 1 (Ann Lee)").replace("Card 2", "Card 2 (Zoë Kay)")
    expect run_command("gifts.txt --names guests.txt {quick}")
      == CommandResult { ..numbered, stdout: titled }
  })
}

test "a mistake in the names exits with 1, and names their file" with scenarios {
  (names, message) = each(
    ("Ann Lee\nBo\n\nann  lee\n", "line 4: this guest is already on line 1"),
    ("Bo\n\u{200b}\n", "line 2: the guest has no name"),
    ("Bo\u{1b}\n", "line 1: the guest's name has a character that can't be printed"),
    ("# Nobody yet\n", "the list has no guests"),
  )

  with_tool(() => {
    write_file("guests.txt", names)
    expect run_command("gifts.txt --names guests.txt {quick}")
      == CommandResult { exit_code: 1, stderr: "gift-bingo: guests.txt: {message}\n" }
  })
}

test "names that can't be read, or that come with --guests, exit with 2" with scenarios {
  with_tool(() => {
    write_file("guests.txt", "Ann Lee\nBo\n")
    refusal = run_command("gifts.txt {each("--names guests.txt -g 2", "--names x")} {quick}")
    expect refusal.exit_code == 2 and refusal.stdout == ""
  })
}

test "a folder that exists is reported first, then the names, and then the gifts" with scenarios {
  with_tool(() => {
    write_file("gifts.txt", "Bibs 50%\n")
    write_file("guests.txt", "# Nobody yet\n")
    expect run_command("gifts.txt --names guests.txt --save gifts.txt") == CommandResult {
      exit_code: 2,
      stderr: "gift-bingo: gifts.txt already exists, and its cards may have been sent\n",
    }

    expect run_command("{each("gifts.txt", "missing.txt")} --names guests.txt")
      == CommandResult { exit_code: 1, stderr: "gift-bingo: guests.txt: the list has no guests\n" }
  })
}
