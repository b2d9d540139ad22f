// The folder that --save makes and --call reads.
import file_details
import io
import ./messages
import ./page
import ./shower { Shower }

const game_file = "game.bingo"

pub data AlreadyExists {}

// Only one run can make the folder, so whatever is in it afterward is that run's to remove.
pub fn save(dir: Path, saved: Shower) {
  // Nothing is written or removed unless this run made the folder.
  claim never uses files except [file_details.make_folder, fill, discard]
  claim before fill(filled, _) { file_details.make_folder(path: filled) returned _ }
  claim before discard(removed) { file_details.make_folder(path: removed) returned _ }
  claim if succeeds { file_details.make_folder(path: dir) returned _ }

  file_details.make_folder(dir, 0o777, durable: false) catch io.Error { reason: :exists, .. } {
    fail AlreadyExists {}
  }

  fill(dir, saved) catch e {
    discard(dir)
    fail e
  }
}

// The game comes last, so that a save that's interrupted can't be called.
fn fill(dir: Path, saved: Shower) {
  // Both ways of writing fail if the name is taken, so nothing is overwritten.
  claim never uses files except [
    io.create_new,
    io.File.add,
    io.File.close,
    io.save_new,
    io.sync_tree,
    io.sync_parent,
  ]

  for guest, card in saved.set.cards {
    file = io.create_new("{dir}/card-{guest + 1}.html", replacing: none)
    file.add(page.draw(saved.guests.title(guest), card, saved.gifts).text())
    file.close()
  }

  io.sync_tree(dir)
  io.sync_parent(dir)
  io.save_new("{dir}/{game_file}", saved.encode())
}

// Takes back a save. The game goes first, so that it can't outlast the rest. The host is told of
// the failure that led here, and this only adds to that if something is left.
pub fn discard(dir: Path) {
  io.remove("{dir}/{game_file}") catch _ {}  // It's tried again with the rest.
  io.remove_tree(dir) catch e { messages.tell("remove the unfinished folder: {e}") }
}

// Returns none if the game is damaged.
pub fn load(dir: Path) -> Shower? { shower.decode(io.read("{dir}/{game_file}")) }
