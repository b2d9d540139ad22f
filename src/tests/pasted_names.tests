// Runs the whole command on lists that were pasted, joined or saved from a spreadsheet.
import server/scenarios { CommandResult, run_command, write_file }
import ../main { quick, with_tool }
import ./gift_lists { numbered_gifts }

test "a name that was pasted from a registry is called as a keyboard types it" with scenarios {
  pasted = """
    Mom’s robe, 40%
    Onesies 0–3 months, 50%
    Boppy® pillow, 50%
    Snoo™ sheets — white, 30%
    “Goodnight Moon” book, 60%

    """

  presents = """
    Mom's robe
    Mom’s robe
    Moms robe
    onesies 0-3 months
    Boppy pillow
    snoo sheets - white
    "Goodnight Moon" book

    """

  with_tool(() => {
    list = pasted + numbered_gifts(19)
    expect run_command("-g 1 --save shower {quick}", input: list).exit_code == 0
    expect run_command("--call shower", input: presents).stdout.lines()[..7] == [
      "Present 1: Mom’s robe",
      "Already opened: Mom’s robe",
      "Line 3 is not on the list",
      "Present 2: Onesies 0–3 months",
      "Present 3: Boppy® pillow",
      "Present 4: Snoo™ sheets — white",
      "Present 5: “Goodnight Moon” book",
    ]
  })
}

test "a gift can't be listed both as it was pasted and as it's typed" with scenarios {
  with_tool(() => {
    list = "{numbered_gifts(24)}Mom’s robe, 40%\nMom's robe, 30%\n"
    expect run_command("-g 1 {quick}", input: list) == CommandResult {
      exit_code: 1,
      stderr: "gift-bingo: line 26: this gift is already on line 25\n",
    }
  })
}

test "a comment that starts the second of two joined files is still a comment" with scenarios {
  with_tool(() => {
    write_file("plain.txt", "Ann\nBo\n")
    write_file("joined.txt", "\u{feff}# Family\nAnn\n\u{feff}# Friends\nBo\n")
    expect run_command("gifts.txt --names joined.txt {quick}")
      == run_command("gifts.txt --names plain.txt {quick}")

    expect run_command("-g 1 {quick}", input: "{numbered_gifts(23)}\u{feff}# Swing, 90%\n")
      == CommandResult {
        exit_code: 1,
        stderr: "gift-bingo: a card needs 24 different gifts, and the list has 23\n",
      }
  })
}

test "a spreadsheet's quotation marks aren't shown, and aren't typed" with scenarios {
  with_tool(() => {
    write_file("guests.txt", "\"O’Neil, Bo\"\n")
    list = "{numbered_gifts(23)}\"Baby swing (sage green, from the registry)\",38%\n"
    run = run_command("--names guests.txt --short --save shower {quick}", input: list)
    expect run.stdout.starts_with("Card 1 (O’Neil, Bo)\n") and not run.stdout.contains("\"")
    expect run_command("--call shower", input: "\"Baby swing\"\nbaby swing\n").stdout.lines()[..2]
      == ["Line 1 is not on the list", "Present 1: Baby swing"]
  })
}
