// These tests run the real main on a simulated machine.
import server/scenarios { CommandResult, run_command, start_command }

const sample: Str = embed "../samples/gifts.txt"
const quick = "--rounds 1 --practice 32 --games 100"

fn with_tool(scene: fn()) {
  scenarios.run(main, autostart: false, files: [("gifts.txt", sample)], scene)
}

test "each guest gets a card, and only the seed changes them" with scenarios {
  with_tool(() => {
    first = run_command("gifts.txt -g 3 {quick}")
    expect first.exit_code == 0 and first.stderr == ""
    expect first.stdout.count("FREE") == 3
    expect first.stdout.contains("Odds from 100 fresh games")
    expect run_command("-g 3 {quick}", input: sample) == first
    expect run_command("gifts.txt -g 3 --seed 2 {quick}").stdout != first.stdout
  })
}

test "a mistake in the list exits with 1, and prints no cards" with scenarios {
  with_tool(() => {
    expect run_command("-g 3", input: "Bibs, 9%\nbibs, 5%") == CommandResult {
      exit_code: 1,
      stderr: "gift-bingo: line 2: this gift is already on line 1\n",
    }

    expect run_command("-g 3", input: "Bibs, 9%").stderr
      == "gift-bingo: a card needs 24 different gifts, and the list has 1\n"
  })
}

test "a bad line is named, with what's wrong with it" with scenarios {
  with_tool(() => {
    expect run_command("-g 3", input: "Bibs, 9%\n, 5%")
      == CommandResult { exit_code: 1, stderr: "gift-bingo: line 2: the gift has no name\n" }
  })
}

test "one game is enough to print the odds from" with scenarios {
  with_tool(() => {
    expect run_command("gifts.txt -g 1 --rounds 0 --games 1").stdout.contains("from 1 fresh game,")
  })
}

test "a wrong option or a missing file exits with 2" with scenarios {
  with_tool(() => {
    expect run_command("x -g 3")
      == CommandResult { exit_code: 2, stderr: "gift-bingo: \"x\": no such file or folder\n" }
    for options in [
      "",
      "-g 0",
      "-g 65536",
      "-g few",
      "-g 1 --games 0",
      "-g 1 --practice 0",
      "-g 1 --games 1000000000001",
    ] {
      refusal = run_command("gifts.txt {options}")
      expect refusal.exit_code == 2 and refusal.stdout == ""
    }
  })
}

test "a reader that goes away ends the tool with 141" with scenarios {
  with_tool(() => {
    process = start_command("gifts.txt -g 1 {quick}")
    process.close_output()
    expect process.wait_for_exit(1m) == 141
  })
}
