// The line that warns of a landing that won't be saved is tested in saving.tests and
// practice.tests.
import system { FakeDisk, FakeLog }
import ./pilot
import ./player { Columns, Player, Rows }

with Fs, Disk, FileInfo, FileControl = FakeDisk.new(), Log = FakeLog.new()

test "at 80 by 24 the instructions are one card, in any sky" {
  var player = Player.at_cloud(each(1, 4294967295), each(1, 7), cloud: 1)

  expect player.card().size == 19 and player.card().last() == "Enter starts · b shows the book"
}

test "a small screen's title and keys are brief, and only it says where the yo-yo has to go" {
  var player = Player.at_cloud(3, 1, cloud: 1)
  whole = player.card()
  expect whole[0].ends_with("night 1: reach the child by bedtime")
  expect whole[2] == "↓      unwind, and turn the fall into spin; again to let go"
  expect whole[5] == "Space  hook a new cloud, once spin has wound the string in"
  expect not player.screen().contains("Get to the child's hand")

  player.session.resize((60, 16))
  small = player.card()
  expect small[0].ends_with("night 1")
  expect small[2] == "↓      unwind, turning fall into spin; again to let go"
  expect small[5] == "Space  hook a new cloud, once the string is wound in"
  expect small[7].starts_with("Get to the child's hand before bedtime.")
}

test "a small screen has all of the instructions, before Enter and in a pause" {
  var player = Player.at_cloud(
    each(1, 4294967295),
    each(1, 7),
    cloud: 1,
    size: each((60, 16), (70, 20), (79, 23)),
  )

  player.expect_whole_instructions()
  player.press("\r")
  player.wait(10)
  player.press("p")
  player.expect_whole_instructions()
  expect player.app.game.now == 10
}

test "Tab turns a small screen's card both ways, and a pause opens at the keys" {
  var player = Player.at_title((60, 16))
  keys = player.card()
  expect keys.last() == "Enter starts · b shows the book · Tab shows the tricks"
  player.press("\t")
  expect player.card().last() == "Enter starts · b shows the book · Tab shows the keys"
  player.press("\t")
  expect player.card() == keys
  player.press("\t\r")
  player.wait(1)
  player.press("p")
  expect player.card().last() == "Enter goes on · b shows the book · Tab shows the tricks"
}

test "at any size, the instructions and the choices are whole" (
  number: u32,
  columns: Columns,
  rows: Rows,
) {
  night = pilot.any_night(number)
  var player = Player.at_cloud(number, night, cloud: 1, size: (columns, rows))
  for _ in 0..2 {
    first = player.card()
    player.expect_whole_instructions()
    expect (player.card() == first) == not first.any(line => line.contains("Tab shows"))
    player.press("\r")
    expect player.app.is_playing()
    player.wait(1)
    player.press("p")
  }
}
