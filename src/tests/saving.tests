// Runs the whole command with --save.
import io
import server/scenarios {
  CommandResult, check_concurrent, main_host, power_loss, read_file, read_file_bytes, run_command,
  write_file,
}
import ../printed_card
import ../main { quick, with_tool }
import ../page
import ../shower

fn exists(path: Path) -> Bool { main_host().run_function(() => io.exists(path)) }

test "saving prints as usual, and the game and the pages have the printed cards" with scenarios {
  with_tool(() => {
    run = run_command("gifts.txt -g 2 --save {each("shower", "./shower/")} {quick}")
    expect run == run_command("gifts.txt -g 2 {quick}")

    saved = shower.decode(read_file_bytes("shower/game.bingo") else []) else panic("it's saved")
    drawn = saved.set.cards.map(card => printed_card.draw(card, saved.gifts))
    expect run.stdout.starts_with("Card 1\n{drawn[0]}\nCard 2\n{drawn[1]}\nOdds")
    for guest, card in saved.set.cards {
      expect read_file("shower/card-{guest + 1}.html")
        == page.draw("Card {guest + 1}", card, saved.gifts).into_text()
    }
  })
}

test "saving to a name that's taken exits with 2, and changes nothing" with scenarios {
  with_tool(() => {
    expect run_command("gifts.txt -g 2 --save shower {quick}").exit_code == 0
    main_host().run_function(() => io.make_folders("empty"))
    before = main_host().edit_disk(disk => copy disk.files)

    dir = each("shower", "empty", "gifts.txt", ".")
    expect run_command("gifts.txt -g 3 --save {dir} {quick}") == CommandResult {
      exit_code: 2,
      stderr: "gift-bingo: {dir} already exists, and its cards may have been sent\n",
    }

    expect main_host().edit_disk(disk => copy disk.files) == before
  })
}

test "of two runs that save to one folder at once, one is refused" with scenarios {
  with_tool(() => {
    check_concurrent(
      "gifts.txt -g 1 --save shower --rounds 0 --games 1",
      "gifts.txt -g 2 --save shower --rounds 0 --games 1",
    )
  })
}

test "a refused run makes no folder" with scenarios {
  with_tool(() => {
    write_file("empty.txt", "")
    write_file("twice.txt", "Ann Lee\nBo\n\nann  lee\n")
    (options, exit_code) = each(
      ("empty.txt -g 2", 1),
      ("gifts.txt --names twice.txt", 1),
      ("x -g 2", 2),
      ("gifts.txt -g 0", 2),
    )

    expect run_command("{options} --save shower").exit_code == exit_code
    expect not exists("shower") and run_command("--call shower", input: "Bibs\n").exit_code == 2
  })
}

test "a folder that can't be made exits with 3" with scenarios {
  with_tool(() => {
    run = run_command("gifts.txt -g 2 --save {each("missing", "gifts.txt")}/shower {quick}")
    expect run.exit_code == 3 and run.stdout == "" and not exists("missing")
    expect run.stderr.starts_with("gift-bingo: the cards weren't saved: ")
  })
}

test "whichever write fails, the run exits with 3 and leaves no folder" with scenarios {
  command = "gifts.txt -g 2 --rounds 0 --games 1 --save"
  with_tool(() => {
    expect run_command("{command} whole").exit_code == 0
    for change in 0..main_host().edit_disk(disk => disk.changes_tried) {
      main_host().edit_disk(disk => disk.failing_changes = [change])
      run = run_command("{command} shower")
      expect run.exit_code == 3 and run.stdout == "" and not exists("shower")
    }
  })
}

test "whatever interrupts a save, a game that can be called has all its pages" with scenarios {
  with_tool(() => {
    run = simulate(() => run_command("gifts.txt -g 2 --rounds 0 --games 1 --save shower"))
    power_loss()
    can_call = run_command("--call shower").exit_code == 0
    expect can_call or run.exit_code != 0
    if can_call {
      for card in 1..=2 {
        expect (read_file("shower/card-{card}.html") else "").ends_with("</html>\n")
      }
    }
  })
}
