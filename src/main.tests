// These tests run the real main on a simulated machine.
import io
import random
import server/scenarios {
  CommandResult, becomes_true, check_concurrent, power_loss, remove_file, main_host, read_file,
  read_file_bytes, run_command, start_command, write_file,
}
import ./drawing
import ./page
import ./tests/gift_lists { numbered_gifts }

const sample: Str = embed "../samples/gifts.txt"
const small_shower: Str = embed "../samples/small_shower.txt"
const registry: Str = embed "../samples/registry.txt"
const quick = "--rounds 1 --practice 32 --games 100"

fn with_tool(scene: fn()) {
  scenarios.run(main, autostart: false, files: [("gifts.txt", sample)], scene)
}

test "each guest gets a card, and only the seed changes them" with scenarios {
  with_tool(() => {
    first = run_command("gifts.txt -g 3 {quick}")
    expect first.exit_code == 0 and first.stderr == ""
    expect first.stdout.count("FREE") == 3
    expect first.stdout.contains("Odds from 100 fresh games")
    expect run_command("-g 3 {quick}", input: sample) == first
    expect run_command("gifts.txt -g 3 --seed 2 {quick}").stdout != first.stdout
  })
}

test "a mistake in the list exits with 1, and prints no cards" with scenarios {
  with_tool(() => {
    expect run_command("-g 3", input: "Bibs, 9%\nbibs, 5%") == CommandResult {
      exit_code: 1,
      stderr: "gift-bingo: line 2: this gift is already on line 1\n",
    }

    expect run_command("-g 3", input: "Bibs, 9%").stderr
      == "gift-bingo: a card needs 24 different gifts, and the list has 1\n"
  })
}

test "a bad line is named, with what's wrong with it" with scenarios {
  with_tool(() => {
    expect run_command("-g 3", input: "Bibs, 9%\n, 5%")
      == CommandResult { exit_code: 1, stderr: "gift-bingo: line 2: the gift has no name\n" }
  })
}

test "one game is enough to print the odds from" with scenarios {
  with_tool(() => {
    expect run_command("gifts.txt -g 1 --rounds 0 --games 1").stdout.contains("from 1 fresh game,")
  })
}

test "a wrong option or a missing file exits with 2" with scenarios {
  with_tool(() => {
    expect run_command("x -g 3")
      == CommandResult { exit_code: 2, stderr: "gift-bingo: \"x\": no such file or folder\n" }
    for options in [
      "",
      "-g 0",
      "-g 65536",
      "-g few",
      "-g 1 --games 0",
      "-g 1 --practice 0",
      "-g 1 --games 1000000000001",
      "-g 1 --short=true",
    ] {
      refusal = run_command("gifts.txt {options}")
      expect refusal.exit_code == 2 and refusal.stdout == ""
    }
  })
}

test "a reader that goes away ends the tool with 141" with scenarios {
  with_tool(() => {
    process = start_command("gifts.txt -g 1 {quick}")
    process.close_output()
    expect process.wait_for_exit(1m) == 141
  })
}

test "a poor game is printed as usual, and then the host is warned" with scenarios {
  (options, list, warning) = each(
    (
      "-g 1 --games 1000",
      numbered_gifts(24, percent: 0),
      "over 20% of games have no winner, so try adding likely gifts",
    ),
    (
      "-g 2 --games 1 --seed 8",
      numbered_gifts(24, percent: 100),
      "over 50% of games are tied, so try adding likely gifts",
    ),
    (
      "-g 2 --games 1000 --seed 2",
      numbered_gifts(16, percent: 100) + numbered_gifts(8, percent: 3, first: 17),
      "the chances are uneven, since the best card's is over twice the worst's",
    ),
  )

  with_tool(() => {
    run = run_command("{options} --rounds 0", input: list)
    expect run.exit_code == 0 and run.stdout.contains("Each card's chance")
    expect run.stderr == "gift-bingo: warning: {warning}\n"
  })
}

// Returns a figure for the printed cards, in hundredths of a percent.
fn printed(output: Str, label: Str) -> Int {
  rest = output.cut_text(label).1 else panic("the figure is printed")
  rest.cut('%').0.trim().replace(".", "").to_int() else panic("it's a percentage")
}

test "the warnings are just those that the printed odds call for, in order" (seed: u16)
    with scenarios {
  var rng = random.new(seed)
  (count, likely) = (rng.between(24, 30), rng.between(0, 24))
  list = numbered_gifts(likely, percent: rng.between(60, 100))
    + numbered_gifts(count - likely, percent: rng.between(0, 20), first: likely + 1)
  options =
    "-g {rng.between(1, 30)} --rounds {rng.below(2)} --practice 32 --games {rng.between(1, 20)}"
  with_tool(() => {
    run = run_command(options, input: list)
    var due = List<Text>()
    if printed(run.stdout, "No winner") > 2000 { due.push("no winner") }
    if printed(run.stdout, "A tie") > 5000 { due.push("tied") }
    if printed(run.stdout, "Best card's chance") > 2 * printed(run.stdout, "Worst card's chance") {
      due.push("uneven")
    }

    expect run.exit_code == 0 and run.stderr.count("\n") == due.size
    for at, line in run.stderr.lines() {
      expect line.starts_with("gift-bingo: warning: ") and line.contains(due[at])
    }
  })
}

test "names change only the titles of the cards" with scenarios {
  with_tool(() => {
    write_file("guests.txt", "# Who's coming\nAnn Lee\n\n  Zoë   Kay\n")
    numbered = run_command("gifts.txt -g 2 {quick}")
    titled =
      numbered.stdout.replace("Card 1", "Card 1 (Ann Lee)").replace("Card 2", "Card 2 (Zoë Kay)")
    expect run_command("gifts.txt --names guests.txt {quick}")
      == CommandResult { ..numbered, stdout: titled }
  })
}

test "a mistake in the names exits with 1, and names their file" with scenarios {
  (names, message) = each(
    ("Ann Lee\nBo\n\nann  lee\n", "line 4: this guest is already on line 1"),
    ("# Nobody yet\n", "the list has no guests"),
  )

  with_tool(() => {
    write_file("guests.txt", names)
    expect run_command("gifts.txt --names guests.txt {quick}")
      == CommandResult { exit_code: 1, stderr: "gift-bingo: guests.txt: {message}\n" }
  })
}

test "names that can't be read, or that come with --guests, exit with 2" with scenarios {
  with_tool(() => {
    write_file("guests.txt", "Ann Lee\nBo\n")
    refusal = run_command("gifts.txt {each("--names guests.txt -g 2", "--names x")} {quick}")
    expect refusal.exit_code == 2 and refusal.stdout == ""
  })
}

fn exists(path: Path) -> Bool { main_host().run_function(() => io.exists(path)) }

test "saving prints as usual, and the game and the pages have the printed cards" with scenarios {
  with_tool(() => {
    run = run_command("gifts.txt -g 2 --save {each("shower", "./shower/")} {quick}")
    expect run == run_command("gifts.txt -g 2 {quick}")

    saved = shower.decode(read_file_bytes("shower/game.bingo") else []) else panic("it's saved")
    drawn = saved.set.cards.map(card => drawing.draw(card, saved.gifts))
    expect run.stdout.starts_with("Card 1\n{drawn[0]}\nCard 2\n{drawn[1]}\nOdds")
    for guest, card in saved.set.cards {
      expect read_file("shower/card-{guest + 1}.html")
        == page.draw("Card {guest + 1}", card, saved.gifts).into_text()
    }
  })
}

test "saving to a name that's taken exits with 2, and changes nothing" with scenarios {
  with_tool(() => {
    expect run_command("gifts.txt -g 2 --save shower {quick}").exit_code == 0
    main_host().run_function(() => io.make_folders("empty"))
    before = main_host().edit_disk(disk => copy disk.files)

    dir = each("shower", "empty", "gifts.txt", ".")
    expect run_command("gifts.txt -g 3 --save {dir} {quick}") == CommandResult {
      exit_code: 2,
      stderr: "gift-bingo: {dir} already exists, and its cards may have been sent\n",
    }

    expect main_host().edit_disk(disk => copy disk.files) == before
  })
}

test "of two runs that save to one folder at once, one is refused" with scenarios {
  with_tool(() => {
    check_concurrent(
      "gifts.txt -g 1 --save shower --rounds 0 --games 1",
      "gifts.txt -g 2 --save shower --rounds 0 --games 1",
    )
  })
}

test "a refused run makes no folder" with scenarios {
  with_tool(() => {
    write_file("empty.txt", "")
    write_file("twice.txt", "Ann Lee\nBo\n\nann  lee\n")
    (options, exit_code) = each(
      ("empty.txt -g 2", 1),
      ("gifts.txt --names twice.txt", 1),
      ("x -g 2", 2),
      ("gifts.txt -g 0", 2),
    )

    expect run_command("{options} --save shower").exit_code == exit_code
    expect not exists("shower") and run_command("--call shower", input: "Bibs\n").exit_code == 2
  })
}

test "a folder that can't be made exits with 3" with scenarios {
  with_tool(() => {
    run = run_command("gifts.txt -g 2 --save {each("missing", "gifts.txt")}/shower {quick}")
    expect run.exit_code == 3 and run.stdout == "" and not exists("missing")
  })
}

test "whichever write fails, the run exits with 3 and leaves no folder" with scenarios {
  command = "gifts.txt -g 2 --rounds 0 --games 1 --save"
  with_tool(() => {
    expect run_command("{command} whole").exit_code == 0
    for change in 0..main_host().edit_disk(disk => disk.changes_tried) {
      main_host().edit_disk(disk => disk.failing_changes = [change])
      run = run_command("{command} shower")
      expect run.exit_code == 3 and run.stdout == "" and not exists("shower")
    }
  })
}

test "whatever interrupts a save, a game that can be called has all its pages" with scenarios {
  with_tool(() => {
    run = simulate(() => run_command("gifts.txt -g 2 --rounds 0 --games 1 --save shower"))
    power_loss()
    can_call = run_command("--call shower").exit_code == 0
    expect can_call or run.exit_code != 0
    if can_call {
      for card in 1..=2 {
        expect (read_file("shower/card-{card}.html") else "").ends_with("</html>\n")
      }
    }
  })
}

// Saves a game with cards for Grandma Jo, Zoë O'Neil and Ann Lee.
fn with_saved_game(scene: fn()) {
  with_tool(() => {
    write_file("gifts.txt", small_shower)
    write_file("guests.txt", "# Who's coming\nGrandma Jo\n\n  Zoë   O'Neil\nAnn Lee\n")
    options = "--names guests.txt --save shower --rounds 0 --games 1000 --seed 3"
    expect run_command("gifts.txt {options}").exit_code == 0
    scene()
  })
}

test "a call goes on past typos, repeats and the first bingo" with scenarios {
  presents = """
    gift card
    hat

    # cake break
    Burpcloths
    Bebe robe
    BÉBÉ  ROBE
    #1 dad mug
    Gift Card
    Diapers
    Washcloths
    Play mat
    Socks
    Diaper bag
    Thermometer
    Pajamas
    Onesies
    Stuffed animal
    Crib sheets

    """

  answers = """
    Present 1: Gift card
    Present 2: Hat
    Present 3: Burp cloths
    Line 6 is not on the list
    Present 4: Bébé robe
    Present 5: #1 Dad mug
    Already opened: Gift card
    Present 6: Diapers
    Present 7: Washcloths
    Bingo! Card 2 (Zoë O'Neil): row 3
    Present 8: Play mat
    Present 9: Socks
    Present 10: Diaper bag
    Bingo! Card 1 (Grandma Jo): row 3
    Present 11: Thermometer
    Present 12: Pajamas
    Present 13: Onesies
    Present 14: Stuffed animal
    Present 15: Crib sheets
    Winner at present 7: Card 2 (Zoë O'Neil)

    """

  with_saved_game(() => {
    expect run_command("--call shower", input: presents) == CommandResult { stdout: answers }
  })
}

test "presents can come from a file, and end in a tie" with scenarios {
  presents = """
    Baby wipes
    Brush & comb
    I <3 Mom bib
    Pacifiers
    Gift card
    Diaper cream
    Blanket
    Burp cloths
    Crib sheets
    Baby lotion
    Pony

    """

  answers = """
    Present 1: Baby wipes
    Present 2: Brush & comb
    Present 3: I <3 Mom bib
    Present 4: Pacifiers
    Present 5: Gift card
    Present 6: Diaper cream
    Present 7: Blanket
    Present 8: Burp cloths
    Present 9: Crib sheets
    Present 10: Baby lotion
    Present 11: Pony
    Bingo! Card 1 (Grandma Jo): row 5, diagonal from top left
    Bingo! Card 3 (Ann Lee): diagonal from top right
    Tie at present 11: Card 1 (Grandma Jo), Card 3 (Ann Lee)

    """

  with_saved_game(() => {
    write_file("presents.txt", presents)
    expect run_command("--call shower presents.txt") == CommandResult { stdout: answers }
  })
}

test "presents can be taken back, with their bingos" with scenarios {
  presents = """
    #undo
    Gift card
    Burp cloths
    Diapers
    Washcloths
    #undo
    Washcloths
    Fire truck
    Diapers
    #undo
    #undo
    Socks
    Play mat
    Baby wipes

    """

  answers = """
    Nothing to take back
    Present 1: Gift card
    Present 2: Burp cloths
    Present 3: Diapers
    Present 4: Washcloths
    Bingo! Card 2 (Zoë O'Neil): row 3
    Took back: Washcloths
    Present 4: Washcloths
    Bingo! Card 2 (Zoë O'Neil): row 3
    Line 8 is not on the list
    Already opened: Diapers
    Took back: Washcloths
    Took back: Diapers
    Present 3: Socks
    Present 4: Play mat
    Present 5: Baby wipes
    No winner. Closest, with 1 to go: Card 1 (Grandma Jo), Card 3 (Ann Lee)

    """

  with_saved_game(() => {
    expect run_command("--call shower", input: presents) == CommandResult { stdout: answers }
  })
}

test "each line is answered as soon as it's typed" with scenarios {
  with_saved_game(() => {
    process = start_command("--call shower")
    process.type_text("bibs\r\n")
    expect becomes_true(1s, () => process.stdout() == "Present 1: Bibs\n")
    process.type_bytes([0xff, '\n'])
    expect becomes_true(1s, () => process.stdout().ends_with("Line 2 is not on the list\n"))
    process.close_input()
    expect process.wait_for_exit(1s) == 0
  })
}

test "a game is called the same once it's moved and the lists are gone, and isn't changed"
    with scenarios {
  with_saved_game(() => {
    first = run_command("--call shower", input: "Pony\nBibs")
    expect first.exit_code == 0 and first.stdout.starts_with("Present 1: Pony\nPresent 2: Bibs\n")
    remove_file("gifts.txt")
    remove_file("guests.txt")
    write_file("-presents", "Pony\nBibs")
    main_host().run_function(() => io.rename("shower", "moved"))

    changes = main_host().edit_disk(disk => disk.changes_tried)
    expect run_command("--call moved", input: "Pony\nBibs") == first
    expect run_command("--call=moved -- -presents") == first
    expect main_host().edit_disk(disk => disk.changes_tried) == changes
  })
}

test "a call with another option, or without a whole game, exits with 2" with scenarios {
  with_saved_game(() => {
    saved = read_file_bytes("shower/game.bingo") else panic("it's saved")
    write_file("short/game.bingo", saved[..saved.size - 1])
    write_file("presents.txt", "Bibs\n")
    write_file("pages/card-1.html", "")
    for arguments in [
      "shower -g 3",
      "shower --names guests.txt",
      "shower --save other",
      "shower --short",
      "shower --seed 1",
      "shower --rounds 150",
      "shower --practice 131072",
      "shower --games 1000000",
      "shower presents.txt -g3",
      "shower --seed=1",
      "shower missing.txt",
      "missing",
      "gifts.txt",
      "short",
      "pages",
    ] {
      refusal = run_command("--call {arguments}", input: "Bibs\n")
      expect refusal.exit_code == 2 and refusal.stdout == "" and refusal.stderr != ""
    }
  })
}

test "--short gives the printout, pages and game of a list that was typed without the notes"
    with scenarios {
  with_tool(() => {
    write_file("guests.txt", "Jo (Grandma)\nAnn Lee\n")
    lines = sample.lines().filter(line => line.ends_with("%"))
    noted = lines.map(line => line.replace(",", " (www.example.com/registry (2), in green),"))
    options = "--names guests.txt {quick} --save"
    run = run_command("--short {options} short", input: noted.join("\n"))
    expect run.exit_code == 0 and run == run_command("gifts.txt {options} plain")
    for file in ["card-1.html", "card-2.html", "game.bingo"] {
      expect read_file_bytes("short/{file}") == read_file_bytes("plain/{file}")
    }
  })
}

test "--short changes neither the squares nor the odds" (seed: Int) with scenarios {
  with_tool(() => {
    options = "-g 2 --seed={seed} {quick} --save"
    odds = [
      run_command("{options} long", input: registry),
      run_command("--short {options} short", input: registry),
    ].map(run => run.stdout.cut_text("Odds from").1)
    expect odds[0] is not none and odds[0] == odds[1]

    games = ["long", "short"].map(
      dir => shower.decode(read_file_bytes("{dir}/game.bingo") else []) else panic("it's saved")
    )
    expect games[0].set == games[1].set
    for gift, name in games[0].gifts { expect games[1].gifts[gift] == name.cut_text(" (").0 }
  })
}

test "a game is called by the names that it was saved with" with scenarios {
  presents = """
    baby carrier
    Bibs (set of 3)
    bibs
    BIBS
    #undo
    sleep sack
    baby carrier
    onesies
    rattle
    crib sheets

    """

  answers = """
    Present 1: Baby carrier
    Line 2 is not on the list
    Present 2: Bibs
    Already opened: Bibs
    Took back: Bibs
    Present 2: Sleep sack
    Already opened: Baby carrier
    Present 3: Onesies
    Present 4: Rattle
    Present 5: Crib sheets
    Bingo! Card 1 (Jo (Grandma)): row 1
    Winner at present 5: Card 1 (Jo (Grandma))

    """

  long_answers = """
    Line 1 is not on the list
    Present 1: Bibs (set of 3)
    No winner. Closest, with 4 to go: Card 1 (Jo (Grandma)), Card 2 (Ann Lee)

    """

  with_tool(() => {
    write_file("gifts.txt", registry)
    write_file("guests.txt", "Jo (Grandma)\nAnn Lee\n")
    options = "--names guests.txt --rounds 0 --games 1000 --seed 4"
    expect run_command("gifts.txt --short --save shower {options}").exit_code == 0
    expect run_command("--call shower", input: presents) == CommandResult { stdout: answers }

    expect run_command("gifts.txt --save long {options}").exit_code == 0
    expect run_command("--call long", input: "bibs\nbibs (set of 3)\n")
      == CommandResult { stdout: long_answers }
  })
}

test "gifts that only their notes tell apart keep them, and can each be called" with scenarios {
  with_tool(() => {
    list = "Bibs (small), 50%\nBibs (large), 50%\nHat (red), 50%\n{numbered_gifts(21)}"
    run = run_command("-g 1 --short --save shower {quick}", input: list)
    expect run.stdout.contains("Bibs (small)") and run.stdout.contains("Bibs (large)")

    call = run_command("--call shower", input: "bibs\nbibs (large)\nbibs (small)\nhat\n")
    expect call.stdout.lines()[..4] == [
      "Line 1 is not on the list",
      "Present 1: Bibs (large)",
      "Present 2: Bibs (small)",
      "Present 3: Hat",
    ]
  })
}

test "a mistake in the list is reported the same with --short, even inside a note" with scenarios {
  line = each(
    "Bibs (set of 3, 88%)",
    "Bibs (\u{1b}[2J), 88%",
    "Bibs (a, 9%, b), 88%",
    "Socks (6 PAIRS), 88%",
  )

  with_tool(() => {
    list = registry.replace("Bibs (set of 3), 88%", line)
    run = run_command("--short -g 1", input: list)
    expect run.exit_code == 1 and run.stdout == "" and run.stderr.contains("line 7")
    expect run == run_command("-g 1", input: list)
  })
}

test "a name that was pasted from a registry is called as a keyboard types it" with scenarios {
  pasted = """
    Mom’s robe, 40%
    Onesies 0–3 months, 50%
    Boppy® pillow, 50%
    Snoo™ sheets — white, 30%
    “Goodnight Moon” book, 60%

    """

  presents = """
    Mom's robe
    Mom’s robe
    Moms robe
    onesies 0-3 months
    Boppy pillow
    snoo sheets - white
    "Goodnight Moon" book

    """

  with_tool(() => {
    list = pasted + numbered_gifts(19)
    expect run_command("-g 1 --save shower {quick}", input: list).exit_code == 0
    expect run_command("--call shower", input: presents).stdout.lines()[..7] == [
      "Present 1: Mom’s robe",
      "Already opened: Mom’s robe",
      "Line 3 is not on the list",
      "Present 2: Onesies 0–3 months",
      "Present 3: Boppy® pillow",
      "Present 4: Snoo™ sheets — white",
      "Present 5: “Goodnight Moon” book",
    ]
  })
}

test "a gift can't be listed both as it was pasted and as it's typed" with scenarios {
  with_tool(() => {
    list = "{numbered_gifts(24)}Mom’s robe, 40%\nMom's robe, 30%\n"
    expect run_command("-g 1 {quick}", input: list) == CommandResult {
      exit_code: 1,
      stderr: "gift-bingo: line 26: this gift is already on line 25\n",
    }
  })
}

test "a comment that starts the second of two joined files is still a comment" with scenarios {
  with_tool(() => {
    write_file("plain.txt", "Ann\nBo\n")
    write_file("joined.txt", "\u{feff}# Family\nAnn\n\u{feff}# Friends\nBo\n")
    expect run_command("gifts.txt --names joined.txt {quick}")
      == run_command("gifts.txt --names plain.txt {quick}")

    expect run_command("-g 1 {quick}", input: "{numbered_gifts(23)}\u{feff}# Swing, 90%\n")
      == CommandResult {
        exit_code: 1,
        stderr: "gift-bingo: a card needs 24 different gifts, and the list has 23\n",
      }
  })
}

test "a spreadsheet's quotation marks aren't shown, and aren't typed" with scenarios {
  with_tool(() => {
    write_file("guests.txt", "\"O’Neil, Bo\"\n")
    list = "{numbered_gifts(23)}\"Baby swing (sage green, from the registry)\",38%\n"
    run = run_command("--names guests.txt --short --save shower {quick}", input: list)
    expect run.stdout.starts_with("Card 1 (O’Neil, Bo)\n") and not run.stdout.contains("\"")
    expect run_command("--call shower", input: "\"Baby swing\"\nbaby swing\n").stdout.lines()[..2]
      == ["Line 1 is not on the list", "Present 1: Baby swing"]
  })
}
