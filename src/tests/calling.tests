// Runs the whole command with --call.
import io
import server/scenarios {
  CommandResult, becomes_true, main_host, read_file_bytes, remove_file, run_command, start_command,
  write_file,
}
import ../main { with_tool }

const small_shower: Str = embed "../../samples/small_shower.txt"

// Saves a game with cards for Grandma Jo, Zoë O'Neil and Ann Lee.
fn with_saved_game(scene: fn()) {
  with_tool(() => {
    write_file("gifts.txt", small_shower)
    write_file("guests.txt", "# Who's coming\nGrandma Jo\n\n  Zoë   O'Neil\nAnn Lee\n")
    options = "--names guests.txt --save shower --rounds 0 --games 1000 --seed 3"
    expect run_command("gifts.txt {options}").exit_code == 0
    scene()
  })
}

test "a call goes on past typos, repeats and the first bingo" with scenarios {
  presents = """
    gift card
    hat

    # cake break
    Burpcloths
    Bebe robe
    BÉBÉ  ROBE
    #1 dad mug
    Gift Card
    Diapers
    Washcloths
    Play mat
    Socks
    Diaper bag
    Thermometer
    Pajamas
    Onesies
    Stuffed animal
    Crib sheets

    """

  answers = """
    Present 1: Gift card
    Present 2: Hat
    Present 3: Burp cloths
    Line 6 is not on the list
    Present 4: Bébé robe
    Present 5: #1 Dad mug
    Already opened: Gift card
    Present 6: Diapers
    Present 7: Washcloths
    Bingo! Card 2 (Zoë O'Neil): row 3
    Present 8: Play mat
    Present 9: Socks
    Present 10: Diaper bag
    Bingo! Card 1 (Grandma Jo): row 3
    Present 11: Thermometer
    Present 12: Pajamas
    Present 13: Onesies
    Present 14: Stuffed animal
    Present 15: Crib sheets
    Winner at present 7: Card 2 (Zoë O'Neil)

    """

  with_saved_game(() => {
    expect run_command("--call shower", input: presents) == CommandResult { stdout: answers }
  })
}

test "presents can come from a file, and end in a tie" with scenarios {
  presents = """
    Baby wipes
    Brush & comb
    I <3 Mom bib
    Pacifiers
    Gift card
    Diaper cream
    Blanket
    Burp cloths
    Crib sheets
    Baby lotion
    Pony

    """

  answers = """
    Present 1: Baby wipes
    Present 2: Brush & comb
    Present 3: I <3 Mom bib
    Present 4: Pacifiers
    Present 5: Gift card
    Present 6: Diaper cream
    Present 7: Blanket
    Present 8: Burp cloths
    Present 9: Crib sheets
    Present 10: Baby lotion
    Present 11: Pony
    Bingo! Card 1 (Grandma Jo): row 5, diagonal from top left
    Bingo! Card 3 (Ann Lee): diagonal from top right
    Tie at present 11: Card 1 (Grandma Jo), Card 3 (Ann Lee)

    """

  with_saved_game(() => {
    write_file("presents.txt", presents)
    expect run_command("--call shower presents.txt") == CommandResult { stdout: answers }
  })
}

test "presents can be taken back, with their bingos" with scenarios {
  presents = """
    #undo
    Gift card
    Burp cloths
    Diapers
    Washcloths
    #undo
    Washcloths
    Fire truck
    Diapers
    #undo
    #undo
    Socks
    Play mat
    Baby wipes

    """

  answers = """
    Nothing to take back
    Present 1: Gift card
    Present 2: Burp cloths
    Present 3: Diapers
    Present 4: Washcloths
    Bingo! Card 2 (Zoë O'Neil): row 3
    Took back: Washcloths
    Present 4: Washcloths
    Bingo! Card 2 (Zoë O'Neil): row 3
    Line 8 is not on the list
    Already opened: Diapers
    Took back: Washcloths
    Took back: Diapers
    Present 3: Socks
    Present 4: Play mat
    Present 5: Baby wipes
    No winner. Closest, with 1 to go: Card 1 (Grandma Jo), Card 3 (Ann Lee)

    """

  with_saved_game(() => {
    expect run_command("--call shower", input: presents) == CommandResult { stdout: answers }
  })
}

test "each line is answered as soon as it's typed" with scenarios {
  with_saved_game(() => {
    process = start_command("--call shower")
    process.type_text("bibs\r\n")
    expect becomes_true(1s, () => process.stdout() == "Present 1: Bibs\n")
    process.type_bytes([0xff, '\n'])
    expect becomes_true(1s, () => process.stdout().ends_with("Line 2 is not on the list\n"))
    process.close_input()
    expect process.wait_for_exit(1s) == 0
  })
}

test "a game is called the same once it's moved and the lists are gone, and isn't changed"
    with scenarios {
  with_saved_game(() => {
    first = run_command("--call shower", input: "Pony\nBibs")
    expect first.exit_code == 0 and first.stdout.starts_with("Present 1: Pony\nPresent 2: Bibs\n")
    remove_file("gifts.txt")
    remove_file("guests.txt")
    write_file("-presents", "Pony\nBibs")
    main_host().run_function(() => io.rename("shower", "moved"))

    changes = main_host().edit_disk(disk => disk.changes_tried)
    expect run_command("--call moved", input: "Pony\nBibs") == first
    expect run_command("--call=moved -- -presents") == first
    expect main_host().edit_disk(disk => disk.changes_tried) == changes
  })
}

test "a call with another option, or without a whole game, exits with 2" with scenarios {
  with_saved_game(() => {
    saved = read_file_bytes("shower/game.bingo") else panic("it's saved")
    write_file("short/game.bingo", saved[..saved.size - 1])
    write_file("presents.txt", "Bibs\n")
    write_file("pages/card-1.html", "")
    for arguments in [
      "shower -g 3",
      "shower --names guests.txt",
      "shower --save other",
      "shower --short",
      "shower --seed 1",
      "shower --rounds 150",
      "shower --practice 131072",
      "shower --games 1000000",
      "shower presents.txt -g3",
      "shower --seed=1",
      "shower missing.txt",
      "missing",
      "gifts.txt",
      "short",
      "pages",
    ] {
      refusal = run_command("--call {arguments}", input: "Bibs\n")
      expect refusal.exit_code == 2 and refusal.stdout == "" and refusal.stderr != ""
    }
  })
}
