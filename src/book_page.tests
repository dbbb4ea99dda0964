// The record book's page for a sky, and the keys that open it and work on it.
import system { FakeDisk, FakeLog }
import ./player { Player }
import ./scripts { clumsy, down, quick, showy }
import ./units { second }

with Fs, Disk, FileInfo, FileControl = FakeDisk.new(), Log = FakeLog.new()

const blank_page: List<Text> = [
  "1 2:30 no record",
  "2 2:10 no record",
  "3 1:55 no record",
  "4 1:40 no record",
  "5 1:30 no record",
  "6 1:20 no record",
  "7 1:15 no record",
]

test "the page has the best of each kind, for this sky alone" {
  var player = Player.in_sky(3)
  for script in [quick, showy, clumsy] {
    _ = player.replay(script)
    player.press("r")
  }

  player.press("p")
  expect player.page() == ["1 2:30 0:41.08 1730 Gold"] + blank_page[1..]
  player.press("np")
  expect player.app.sky_number == 4 and player.page() == blank_page
}

test "whenever the clock is stopped, b shows the page, and b goes back" {
  var player = Player.in_sky(3)
  match each(0..4) {
    0 => player = Player.at_title()
    1 => {
      player.wait(10 * second)
      player.press("p")
    }
    2 => _ = player.replay(quick)
    else => _ = player.replay("")
  }

  (before, screen) = (copy player.app, player.screen())
  expect screen.contains("b shows the book") or screen.contains("b book")
  player.press("1234567")
  player.press("b")
  page = player.screen()
  expect page.contains("Sky {player.app.sky_number} in the record book")
  expect player.last_line() == "1 to 7 start that night · b goes back · q quits"
  player.press("\r\tprn089 {down}")
  player.wait(50)
  expect player.screen() == page
  player.press("b")
  expect player.screen() == screen and player.app == before
}

test "on the page a digit starts that night, and in play b and the digits do nothing" {
  night = each(1..=7)
  var player = Player.in_sky(3)
  player.wait(10)
  before = copy player.app
  player.press("b1234567")
  expect player.app == before
  player.press("pb{night}")
  expect player.app == Player.in_sky(3, night).app and player.app.is_playing()
  expect player.first_line().starts_with("BEDTIME {blank_page[night - 1][2..6]}")
}

test "the page says if the book can't be read" {
  var player = Player.at_title(each((80, 24), (60, 16)))
  Fs.files["book"] = copy "buy milk".bytes
  player.press("b")
  expect player.screen().contains("─ The book can't be read ─") and player.card().size == 12
  expect not player.screen().contains("no record")
  player.press("5")
  expect player.app.night() == 5 and player.app.is_playing()
}

test "at 60 by 16 in the last sky, each night's ending and a full page are whole" {
  var player = Player.in_sky(4294967295), rows = List<Text>()
  player.session.resize((60, 16))
  _ = player.replay("")
  expect player.card().size == 3 and player.screen().contains("─ Sky 4294967295, night 1 ─")
  choices = "r starts again · n is the next sky · b book · q quits"
  expect player.last_line() == choices
  player.press("r")
  for night in 1..=7 {
    expect player.land().contains("─ Sky 4294967295, night {night} ─")
    report = player.card()
    ["Caught,", "in", time, medal] = report[0].words().list() else panic("it's {report}")
    ["Score", score] = report[report.size - 1].words().list() else panic("it's {report}")
    rows.push("{blank_page[night - 1][..6]} {time.trim_suffix("!")} {score} {medal}")
    onward = "Enter night {night + 1} · r restarts · n next sky · b book · q quits"
    expect player.last_line() == if night < 7 { onward } else { choices }
    player.press("\r")
  }

  expect player.page() == rows
  player.press("b")
  expect player.screen().contains("─ Sky 4294967295 in the record book ─")
  expect player.last_line() == "1 to 7 start that night · b goes back · q quits"
  expect player.card()[9..] == [
    "Bronze any landing",
    "Silver a landing with no tumble and no bird bumped",
    "Gold   silver, with six or more different tricks",
  ]
}
