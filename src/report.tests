import system { FakeDisk, FakeLog }
import extra/term_ui as ui
import extra/tui
import ./app { App }
import ./book { News }
import ./game { Game, made_up_landing }
import ./pilot
import ./player { Columns, Player, Rows }
import ./scripts {
  clumsy, down, flown_through, hit_and_then_brake, one_bird, quick, showy, two_birds,
  two_birds_and_two_in_rescues, two_close_shaves,
}
import ./sight
import ./tricks { Trick }
import ./units { second }

with Fs, Disk, FileInfo, FileControl = FakeDisk.new(), Log = FakeLog.new()

type Ticks = Int where 1 <= it <= 150 * second

// The lines of the report as the smallest screen shows it, each with single spaces.
fn lines_of_report(game: Game) -> List<Text> {
  var frame = tui.Frame.new((60, 14))
  landing(1, game, none).draw(edit frame, :true_color, across: 90, down: 10)
  sight.card_lines(frame).map(line => sight.with_single_spaces(line))
}

fn expect_true_report(ticks: Ticks, tumbles: u8, counted: [Trick]) {
  ms = ticks * 40
  spare_seconds = (150_000 - ms) / 1000
  var score = 10 * spare_seconds
  time = "{ms / 60_000}:{(ms % 60_000 / 1000).zero_pad(2)}.{(ms % 1000 / 10).zero_pad(2)}"
  medal = if tumbles > 0 { "Bronze" } else if Set.of(counted).size < 6 { "Silver" } else { "Gold" }
  var expected: List<Text> = [
    "Caught, in {time}! {medal}",
    "{tumbles} tumble{if tumbles == 1 { "" } else { "s" }}, 0 birds bumped",
    "{spare_seconds} s before bedtime {score}",
  ]

  for kind in Trick.all {
    times = counted.filter(trick => trick == kind)
    points = times.sum(trick => trick.points)
    if not times.is_empty() { expected.push("★ {kind.title} ×{times.size} {points}") }
    score += points
  }

  if counted.is_empty() { expected.push("No tricks") }
  expect lines_of_report(made_up_landing(1, ticks, tumbles, counted))
    == expected + ["Score {score}"]
}

test "the report gives the true time, medal, tumbles, tricks and score" (
  ticks: Ticks,
  tumbles: u8,
  counted: List<Trick>,
) {
  expect_true_report(ticks, tumbles, counted)
}

test "gold takes six different tricks, however many there are of five" {
  kinds = each(0..=8)
  expect_true_report(1000, each(0, 1), Trick.all[..kinds].flat_map(trick => List.filled(3, trick)))
}

test "the points for seconds left go by the night's bedtime" {
  lines = lines_of_report(made_up_landing(7, 1501, 0, []))
  expect lines[0].starts_with("Caught, in 1:00.04!")
  expect lines[2..] == ["14 s before bedtime 140", "No tricks", "Score 140"]
}

test "a whole game, played by its keys, ends in a report of its time and tricks" {
  var player = Player.new(), unseen = copy player.app.game
  player.type_moves(pilot.finish(edit unseen, 6))
  expect player.app.game == unseen
  report = player.screen()
  expect unseen.now == 1093 and unseen.tricks.counted.size == 7
  lines: List<Str> = [
    "Caught, in 0:43.72!",
    "0 tumbles, 0 birds bumped",
    "106 s before bedtime      1060",
    "★ Breakaway ×2             160",
    "★ Pinwheel ×3               90",
    "★ Close Shave ×2           200",
    "Score                     1510",
  ]

  for line in lines { expect report.contains(line) }
  player.press(" p{down}")
  player.wait(50)
  expect player.screen() == report
  player.press("n")
  expect player.app.sky_number == 2 and player.app.is_playing() and player.app.game.now == 0
}

test "a tumble or a bump earns bronze, a clean run silver, and one with six kinds of trick gold" {
  cases: List<(u32, Str, Str, Int)> = [
    (3, clumsy, "Caught, in 0:46.88!     Bronze", 1430),
    (1, hit_and_then_brake, "Caught, in 0:41.28!     Bronze", 1380),
    (3, quick, "Caught, in 0:41.08!     Silver", 1580),
    (3, showy, "Caught, in 0:43.48!       Gold", 1730),
  ]

  (number, script, heading, score) = cases[each(0..4)]
  var player = Player.in_sky(number)
  report = player.replay(script)
  expect report.contains(heading) and report.contains("Score                     {score}")
}

test "the report keeps to the side that's away from the child" {
  // The sky, its line of tricks, its score, and the column of the report's corner.
  cases: List<(u32, Str, Int, Int)> = [(1, "★ Close Shave ×1", 1550, 42), (2, "No tricks", 1450, 5)]
  (number, tricks_line, score, column) = cases[each(0..2)]
  var player = Player.at_cloud(number, 1, cloud: 15)
  player.press("\r")
  _ = player.replay("0.2↓ 3.0↓")
  lines = player.card()
  expect lines[0].starts_with("Caught, in 0:04.08!") and lines[3].starts_with(tricks_line)
  expect lines[4..] == ["Score                     {score}"]
  seen = sight.card_in(sight.cells(player.frame())) else panic("there's no report")
  expect (seen.left + 1, seen.top + 1) == (column, 3)
}

// ---- Birds

test "the landing counts each bird that hit once, and no other" {
  cases: List<(Str, List<Str>, Int)> = [
    (one_bird, ["Caught, in 0:51.68!", "1 tumble, 1 bird bumped"], 1690),
    (two_birds, ["Caught, in 0:58.48!", "2 tumbles, 2 birds bumped"], 1310),
    (two_birds_and_two_in_rescues, ["Caught, in 1:04.88!", "2 tumbles, 2 birds bumped"], 1560),
    (
      two_close_shaves,
      ["Caught, in 0:46.88!", "0 tumbles, 0 birds bumped", "Close Shave ×2"],
      1630,
    ),
  ]

  (script, lines, score) = cases[each(0..4)]
  var player = Player.in_sky(3)
  report = player.replay(script)
  expect report.contains("Score                     {score}")
  for line in lines { expect report.contains(line) }
}

test "starting again, or going to the next sky, counts birds from none" {
  var player = Player.in_sky(3)
  _ = player.replay(one_bird)
  player.press("r")
  expect player.app.game == App.new(3).game
  expect player.replay(one_bird).contains("1 tumble, 1 bird bumped")
  player.press("n")
  expect player.app.game == App.new(4).game
}

test "the landing has no Close Shave for a bird that it says was bumped" {
  var player = Player.in_sky(1)
  report = player.replay(hit_and_then_brake)
  expect report.contains("Caught, in 0:41.28!") and report.contains("0 tumbles, 1 bird bumped")
  expect not report.contains("Close Shave") and report.contains("Score                     1380")
}

test "the landing has no Close Shave for a bird that flew through the yo-yo" {
  var player = Player.in_sky(28)
  _ = player.replay(flown_through)
  expect player.card() == [
    "Caught, in 1:22.28!     Bronze",
    "3 tumbles, 2 birds bumped",
    "67 s before bedtime        670",
    "★ Walk the Dog ×2          100",
    "★ Breakaway ×2             160",
    "★ Pinwheel ×2               60",
    "★ Close Shave ×2           200",
    "Score                     1190",
  ]
}

// ---- Small screens

test "the longest report, and the shortest, fit on the smallest screen" {
  ticks = each(1, second, 60 * second - 1, 120 * second, 150 * second)
  expect_true_report(ticks, 99, Trick.all.flat_map(trick => List.filled(15, trick)))
  expect_true_report(ticks, 0, [])
}

test "at 60 by 16, a report with all eight tricks has room for the sky, the medal and the bests" {
  game = made_up_landing(7, 1501, 0, Trick.all)
  var frame = tui.Frame.new((60, 14))
  news: News? = if each(true, false) { News { time: true, score: true, medal: true } } else { none }
  landing(4294967295, game, news).draw(edit frame, :true_color, across: each(10, 90), down: 10)
  screen = frame.text()
  lines = screen.lines().map(line => line.trim())
  expect lines[0] == "╭─ Sky 4294967295, night 7 ──────╮"
  expect lines[1] == "│ Caught, in 1:00.04!       Gold │"
  for at, trick in Trick.all { expect lines[4 + at].contains("★ {trick.title} ×1") }
  expect lines[12] == "│ Score                      750 │"
  expect lines[13]
    == if news is none {
      "╰─ This landing wasn't saved ────╯"
    } else {
      "╰─ New best: time, score, medal ─╯"
    }
}

test "at any size, a game ends with the card and the choices that it has at 80 by 24" (
  number: u32,
  columns: Columns,
  rows: Rows,
) {
  var caught = Player.in_sky(number), late = Player.in_sky(number)
  _ = caught.land()
  _ = late.replay("")
  for ended in [caught.app, late.app] {
    var usual = Player { app: ended, session: ui.Session.new((80, 24)) }
    for size in [(60, 16), (columns, rows)] {
      var other = Player { app: ended, session: ui.Session.new(size) }
      expect other.card() == usual.card() and other.screen().contains("─ Sky {number}, night 1 ─")
      if usual.last_line().char_count() <= size.0 {
        expect other.last_line() == usual.last_line()
      } else {
        expect other.last_line() == "Enter night 2 · r restarts · n next sky · b book · q quits"
      }
    }
  }
}
