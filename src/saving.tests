// What a game puts in the book, and what it says when it can't. machine.tests tries the same with
// whole programs.
import file_details
import io
import system { FakeDisk, FakeLog }
import ./app { App }
import ./book_file { BookFile }
import ./pilot
import ./player { Columns, Player, Rows }
import ./scripts { clumsy, quick, showy }

with Fs, Disk, FileInfo, FileControl = FakeDisk.new(), Log = FakeLog.new()

test "nothing but a landing is recorded" {
  var player = Player.in_sky(3, 7)
  expect player.replay("0.2↓").contains("It's bedtime.")
  for keys in ["\r", "r", "p", "n", "p", "q"] {
    player.press(keys)
    player.wait(5)
  }

  expect Fs.files.is_empty()
}

test "the report says which bests are new, and a tie isn't" {
  var player = Player.in_sky(3)
  expect player.replay(clumsy).contains("─ New best: time, score, medal ─")
  player.press("r")
  expect player.replay(quick).contains("─ New best: time, score, medal ─")
  player.press("r")
  expect player.replay(quick).contains("─ No new bests ─")
  player.press("r")
  expect player.replay(showy).contains("─ New best: score, medal ─")
}

test "n opens the next sky on its first night that isn't won, even by another game" {
  var player = Player.in_sky(2, 5), other = Player.in_sky(3)
  player.press("p")
  _ = other.replay(quick)
  player.press("n")
  expect player.app.game == App.new(3, 2).game and player.app.is_playing()
  player.press("pn")
  expect player.app.game == App.new(4, 1).game
}

test "if a landing can't be saved, the report says so, and the game goes on" {
  if each(false, true) { Fs.files["book"] = copy "buy milk".bytes } else { Fs.free_bytes = 0 }
  var player = Player.in_sky(3)
  report = player.replay(quick)
  expect report.contains("Silver") and report.contains("─ This landing wasn't saved ─")
  expect not report.contains("best")
  player.press("\r")
  expect player.app.night() == 2 and player.app.is_playing()
}

// What may be found at den/book, and why a landing can't be saved there.
table Den                | reason: Str {
  missing                | "the book's folder is missing"
  bare                   | ""
  empty_file             | ""
  book                   | ""
  shopping_list          | "the book can't be read"
  folder                 | "the book can't be read"
  is_a_file              | "the book can't be read"
  link_to_new_file       | ""
  link_to_missing_folder | "the book's folder is missing"
}

fn arrange(den: Den) {
  io.remove_tree("den")
  if den is not :missing | :is_a_file { io.make_folders("den") }
  match den {
    :missing | :bare => {}
    :empty_file => io.save("den/book", "")
    :book => io.save("den/book", `{"bests":[]}`)
    :shopping_list => io.save("den/book", "buy milk")
    :folder => io.make_folders("den/book")
    :is_a_file => io.save("den", "")
    :link_to_new_file => file_details.make_symlink("other", "den/book")
    :link_to_missing_folder => file_details.make_symlink("attic/book", "den/book")
  }
}

test "at any size, each pause warns just when a save would then fail, and changes no file" (
  dens: [Den; 4],
  columns: Columns,
  rows: Rows,
) {
  var player = Player.at_title(each((60, 16), (columns, rows)))
  player.file = BookFile { path: "den/book" }
  landing = pilot.landing(3, 1)
  for den in dens {
    player.press("\r")
    arrange(den)
    changes = Fs.changes_tried
    warning: Text = if den.reason == "" { "" } else { "A landing won't be saved: {den.reason}." }
    for keys in ["p", "\t", "bb"] {
      player.press(keys)
      expect player.card()[1] == warning
    }

    player.expect_whole_instructions()
    expect Fs.changes_tried == changes
    expect (player.file.record(3, landing) is none) == (warning != "")
  }
}
