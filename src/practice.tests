// Games that start under a chosen cloud.
import system { FakeDisk, FakeLog }
import ./pilot
import ./player { Columns, Player, Rows }
import ./scripts { clumsy, leap_and_miss }
import ./sight
import ./units { second }

with Fs, Disk, FileInfo, FileControl = FakeDisk.new(), Log = FakeLog.new()

test "from cloud 13, tricks count, a miss goes to the last firm cloud, and r goes back to 13" {
  var player = Player.at_cloud(6, 7, cloud: 13)
  player.expect_fresh_under(13, "1:15")
  player.press("\r")
  player.play_until(leap_and_miss, tenths: 74)
  expect player.app.game.last_cloud + 1 == 14 and player.first_line().ends_with("TRICKS 160")
  expect player.app.game.tricks.counted == [:gravity_pull, :breakaway]
  player.play_until(leap_and_miss, tenths: 110)
  player.expect_at_rest_under(14)
  expect player.app.game.tumbles == 1 and player.first_line().ends_with("TRICKS 160")
  player.press("pr")
  player.expect_fresh_under(13, "1:15")
  expect player.app.is_playing()
}

test "left alone from pink cloud 12, the yo-yo is at cloud 9 at bedtime, and r starts there" {
  var player = Player.at_cloud(6, 7, cloud: 12)
  player.press("\r")
  expect player.replay("").contains("The yo-yo was at cloud 9 of 15.")
  expect player.app.game.now == 75 * second
  player.press("r")
  player.expect_fresh_under(9, "1:15")
}

test "from cloud 3, a miss comes back to it, but n or a digit starts at the top, and r then does" {
  var player = Player.at_cloud(7, 1, cloud: 3)
  player.press("\r")
  player.play_until("0.2↓ 2.0↓", tenths: 60)
  player.expect_at_rest_under(3)
  expect player.app.game.tumbles == 1
  (keys, number) = each(("pn", u32(8)), ("pb1", u32(7)))
  for pressed in [keys, "pr"] {
    player.press(pressed)
    player.expect_fresh_under(1, "2:30")
    expect player.app == Player.in_sky(number).app
  }
}

test "from any cloud, the view and the track's marker are there from the first picture" (
  number: u32,
) {
  (night, (columns, rows)) = (pilot.any_night(number), each((60, 16), (80, 24)))
  for cloud in 1..=15 {
    var player = Player.at_cloud(number, night, cloud)
    player.session.resize((columns, rows))
    (descent, camera) = (copy player.app.game, player.app.camera)
    row = 1 + descent.yoyo.height * (rows - 3) / descent.sky.hand_height()
    expect player.marker_row() == row
    player.press("\r")
    sight.expect_in_sight(sight.cells(player.frame()), descent)
    for _ in 0..second { player.app.tick(player.file) }
    expect player.app.camera == camera and player.marker_row() == row
  }
}

test "a landing from a lower cloud leaves the book as it was, and Enter goes on at the top" {
  var earlier = Player.in_sky(3), player = Player.at_cloud(3, 1, cloud: each(2, 8, 15))
  if each(false, true) { _ = earlier.replay(clumsy) }
  before = copy Fs.files
  for key in ["\r", "r"] {
    player.press(key)
    report = player.land()
    expect report.contains("Caught") and not report.contains("best") and Fs.files == before
  }

  player.press("\r")
  expect player.app == Player.in_sky(3, 2).app
  expect player.land().contains("─ New best: time, score, medal ─")
}

test "a start that pink clouds move up to the first is an ordinary game, and is recorded" {
  var player = Player.at_cloud(3, 7, cloud: 3)
  expect player.app == Player.at_cloud(3, 7, cloud: 1).app
  player.press("\r")
  expect player.land().contains("─ New best: time, score, medal ─")
}

test "the instructions name the cloud that it really starts under, unless that's the first" {
  (chosen, named) = each((13, 13), (12, 9), (2, 2), (1, 1))
  var player = Player.at_cloud(6, 7, chosen)
  player.session.resize(each((80, 24), (60, 16)))
  expected: Text = if named == 1 {
    ""
  } else {
    "Practice from cloud {named}. A landing won't be saved."
  }

  for keys in ["", "\t", "\rp", "rp"] {
    player.press(keys)
    expect player.card()[1] == expected
  }

  player.press("np")
  expect player.card()[1] == ""
}

test "in practice, at any size, the instructions and the report are whole" (
  columns: Columns,
  rows: Rows,
) {
  var player = Player.at_cloud(4294967295, 1, cloud: each(2, 10, 15))
  cloud = player.app.game.last_cloud + 1
  player.session.resize(each((60, 16), (columns, rows)))
  for _ in 0..2 {
    expect player.card()[1] == "Practice from cloud {cloud}. A landing won't be saved."
    player.expect_whole_instructions()
    player.press("\r")
    player.wait(1)
    player.press("p")
  }

  player.press("\r")
  expect player.land().contains("─ From cloud {cloud}, so not saved ─")
  expect player.card()[0].starts_with("Caught")
}
