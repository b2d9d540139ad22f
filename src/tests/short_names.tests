// Runs the whole command with --short.
import server/scenarios { CommandResult, read_file_bytes, run_command, write_file }
import ../main { quick, sample, with_tool }
import ../shower
import ./gift_lists { numbered_gifts }

const registry: Str = embed "../../samples/registry.txt"

test "--short gives the printout, pages and game of a list that was typed without the notes"
    with scenarios {
  with_tool(() => {
    write_file("guests.txt", "Jo (Grandma)\nAnn Lee\n")
    lines = sample.lines().filter(line => line.ends_with("%"))
    noted = lines.map(line => line.replace(",", " (www.example.com/registry (2), in green),"))
    options = "--names guests.txt {quick} --save"
    run = run_command("--short {options} short", input: noted.join("\n"))
    expect run.exit_code == 0 and run == run_command("gifts.txt {options} plain")
    for file in ["card-1.html", "card-2.html", "game.bingo"] {
      expect read_file_bytes("short/{file}") == read_file_bytes("plain/{file}")
    }
  })
}

test "--short changes neither the squares nor the odds" (seed: Int) with scenarios {
  with_tool(() => {
    options = "-g 2 --seed={seed} {quick} --save"
    odds = [
      run_command("{options} long", input: registry),
      run_command("--short {options} short", input: registry),
    ].map(run => run.stdout.cut_text("Odds from").1)
    expect odds[0] is not none and odds[0] == odds[1]

    games = ["long", "short"].map(
      dir => shower.decode(read_file_bytes("{dir}/game.bingo") else []) else panic("it's saved")
    )
    expect games[0].set == games[1].set
    for gift, name in games[0].gifts { expect games[1].gifts[gift] == name.cut_text(" (").0 }
  })
}

test "a game is called by the names that it was saved with" with scenarios {
  presents = """
    baby carrier
    Bibs (set of 3)
    bibs
    BIBS
    #undo
    sleep sack
    baby carrier
    onesies
    rattle
    crib sheets

    """

  answers = """
    Present 1: Baby carrier
    Line 2 is not on the list
    Present 2: Bibs
    Already opened: Bibs
    Took back: Bibs
    Present 2: Sleep sack
    Already opened: Baby carrier
    Present 3: Onesies
    Present 4: Rattle
    Present 5: Crib sheets
    Bingo! Card 1 (Jo (Grandma)): row 1
    Winner at present 5: Card 1 (Jo (Grandma))

    """

  long_answers = """
    Line 1 is not on the list
    Present 1: Bibs (set of 3)
    No winner. Closest, with 4 to go: Card 1 (Jo (Grandma)), Card 2 (Ann Lee)

    """

  with_tool(() => {
    write_file("gifts.txt", registry)
    write_file("guests.txt", "Jo (Grandma)\nAnn Lee\n")
    options = "--names guests.txt --rounds 0 --games 1000 --seed 4"
    expect run_command("gifts.txt --short --save shower {options}").exit_code == 0
    expect run_command("--call shower", input: presents) == CommandResult { stdout: answers }

    expect run_command("gifts.txt --save long {options}").exit_code == 0
    expect run_command("--call long", input: "bibs\nbibs (set of 3)\n")
      == CommandResult { stdout: long_answers }
  })
}

test "gifts that only their notes tell apart keep them, and can each be called" with scenarios {
  with_tool(() => {
    list = "Bibs (small), 50%\nBibs (large), 50%\nHat (red), 50%\n{numbered_gifts(21)}"
    run = run_command("-g 1 --short --save shower {quick}", input: list)
    expect run.stdout.contains("Bibs (small)") and run.stdout.contains("Bibs (large)")

    call = run_command("--call shower", input: "bibs\nbibs (large)\nbibs (small)\nhat\n")
    expect call.stdout.lines()[..4] == [
      "Line 1 is not on the list",
      "Present 1: Bibs (large)",
      "Present 2: Bibs (small)",
      "Present 3: Hat",
    ]
  })
}

test "a mistake in the list is reported the same with --short, even inside a note" with scenarios {
  line = each(
    "Bibs (set of 3, 88%)",
    "Bibs (\u{1b}[2J), 88%",
    "Bibs (a, 9%, b), 88%",
    "Socks (6 PAIRS), 88%",
  )

  with_tool(() => {
    list = registry.replace("Bibs (set of 3), 88%", line)
    run = run_command("--short -g 1", input: list)
    expect run.exit_code == 1 and run.stdout == "" and run.stderr.contains("line 7")
    expect run == run_command("-g 1", input: list)
  })
}
