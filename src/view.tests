import file_details
import io
import system { FakeDisk, FakeLog }
import ./book_file { shelf }
import ./game { Action }
import ./pilot
import ./player { Columns, Player, Rows, look_at_any_size }
import ./scripts {
  clumsy, down, flown_through, hit_and_then_brake, keys_for, one_bird, out_to_the_left,
  out_to_the_right, quick, showy, to_first_rainbow, to_last_cloud_of_sky_3, to_next_cloud,
  to_pink_cloud, two_birds, two_birds_and_two_in_rescues, two_close_shaves,
}
import ./sight

with Fs, Disk, FileInfo, FileControl = FakeDisk.new(), Log = FakeLog.new()

test "the string shows once it's unwound" {
  var player = Player.new()
  expect player.screen().count("│") == 0
  player.press(down)
  player.wait(2 * units.second)
  expect player.screen().count("│") == 9
}

test "Space hooks the next cloud" {
  var player = Player.new()
  player.press(down)
  player.wait(2 * units.second)
  player.press(down)
  player.wait(units.second)
  player.press(" ")
  player.wait(units.second)
  expect player.app.game.last_cloud == 1
}

test "the rescuing gust is drawn for just as long as it carries the yo-yo" {
  var player = Player.new()
  player.press(down)
  player.wait(2 * units.second)
  player.press(down)
  for _ in 0..5 * units.second {
    player.wait(1)
    expect player.screen().contains("^ ^") == (player.app.game.yoyo.state is :carried)
  }

  expect player.app.game.tumbles == 1 and player.app.game.yoyo.state == :perched
}

test "the clock waits for Enter, and stands still in a pause, as the yo-yo does" {
  var player = Player.at_title()
  player.wait(50)
  expect player.screen().contains("Enter starts") and player.app.game.now == 0
  player.press("\r")
  player.wait(10)
  player.press("p")
  before = copy player.app.game
  player.press(down)
  player.wait(50)
  expect player.screen().contains("paused") and player.app.game == before
  player.press("p")
  player.wait(10)
  expect player.app.game.now == 20
}

test "at bedtime the game is lost, and r starts the same sky again" {
  var player = Player.new()
  for _ in 0..150 * units.second { player.app.advance() }
  expect player.screen().contains("BEDTIME 0:00") and player.screen().contains("at cloud 1 of 15")
  player.press("r")
  expect player.app.game == App.new(1).game and player.app.is_playing()
}

test "it draws on a screen of any size, at any point in a game" (progress: u8) {
  var player = Player.new()
  moves = pilot.plan(player.app.game)
  player.play_moves(moves[..moves.size * progress / 255])
  for (columns, rows) in [(0, 0), (1, 1), (7, 3), (40, 12), (81, 25), (200, 60)] {
    player.session.resize((columns, rows))
    screen = player.screen()
    expect columns < 40 or screen.contains("BEDTIME")
  }
}

test "the yo-yo and its gust stay in sight through a miss out of either side" {
  // The first and last ticks of the rescue, and the cloud that it ends at.
  cases: List<(Str, Int, Int, Int)> = [
    (out_to_the_right, 426, 467, 6),
    (out_to_the_left, 719, 789, 8),
  ]
  (script, begins, ends, cloud) = cases[each(0..2)]
  var player = Player.in_sky(3)
  player.session.resize(each((80, 24), (60, 16), (100, 30)))
  rescue = player.watch(script, until: ends + units.second)
  expect (rescue.first(), rescue.last()) == (begins, ends)
  expect player.app.game.yoyo.state == :perched and player.app.game.last_cloud == cloud
}

test "the yo-yo stays in sight if the screen shrinks during a wide miss" {
  var player = Player.in_wide_miss((100, 30))
  _ = player.frame()
  player.session.resize((60, 16))
  sight.expect_in_sight(sight.cells(player.frame()), player.app.game)
  _ = player.watch(out_to_the_right, until: 20 * units.second)
}

test "a screen of any size draws a wide miss, which goes the same on all of them" {
  size = each((0, 0), (1, 1), (7, 3), (11, 5), (40, 12), (59, 15), (200, 60))
  var player = Player.in_wide_miss(size), unseen = Player.in_wide_miss((80, 24))
  for _ in 0..2 * units.second {
    _ = player.frame()
    player.play_tick(out_to_the_right)
    unseen.play_tick(out_to_the_right)
    expect player.app == unseen.app
  }
}

test "starting again during a wide miss gives the view of any other start" {
  var player = Player.in_wide_miss((80, 24)), fresh = Player.in_sky(3)
  player.press("p")
  player.press("r")
  expect player.frame().runs() == fresh.frame().runs()
}

test "with no miss, the view never moves sideways" {
  var player = Player.in_sky(3)
  while player.app.is_playing() {
    toy = sight.yoyo_in(sight.cells(player.frame()))
    column = (player.app.game.yoyo.x + units.pixel / 2) / units.pixel
    expect toy.left == column - 2 or toy.right == column + 2  // A bird may hide one side.
    player.play_tick(two_close_shaves)
  }

  expect player.screen().contains("Caught, in 0:46.88!")
}

data Step {
  action: Action,
  ticks: Int where 0 <= it <= 30,
  columns: Int where 0 <= it <= 130,
  rows: Int where 0 <= it <= 45,
}

test "keys give the game that they would with no screen, however it's resized" (
  number: u32,
  steps: [Step; 8],
) {
  var player = Player.in_sky(number), unseen = copy player.app.game
  for step in steps {
    player.session.resize((step.columns, step.rows))
    _ = player.frame()
    player.press(keys_for(step.action))
    player.wait(step.ticks)
    unseen.act(step.action)
    for _ in 0..step.ticks { unseen.advance() }
    expect player.app.game == unseen
  }
}

test "a whole game goes the same on a small screen and a large one" {
  set_time_limit(120s)
  var player = Player.in_sky(2), unseen = copy player.app.game
  player.session.resize(each((20, 6), (60, 16), (130, 45)))
  player.type_moves(pilot.finish(edit unseen, 0))
  expect player.app.game == unseen and unseen.ending == :landed
}

test "the clock keeps real time, but a terminal that stalls costs only a tick" {
  var player = Player.new()
  for _ in 0..300 {
    player.session.advance(10ms)
    _ = player.frame()
  }

  expect player.app.game.now == 75 and player.screen().contains("BEDTIME 2:27")
  player.session.advance(5s)
  expect player.screen().contains("BEDTIME 2:27") and player.app.game.now == 76
}

test "Esc pauses, and no key in play throws the game away" {
  var player = Player.new()
  player.wait(10)
  player.press("rn\r")
  expect (player.app.sky_number, player.app.game.now) == (1, 10) and player.app.is_playing()
  player.session.send_event(:key(:escape, :plain))
  expect player.screen().contains("paused")
}

test "with Caps Lock on, P pauses, R starts again and N is the next sky" {
  var player = Player.new()
  player.wait(10)
  player.press("P")
  expect player.screen().contains("paused")
  player.press("R")
  expect player.app.game.now == 0 and player.app.is_playing()
  player.press("PN")
  expect player.app.sky_number == 2
}

test "each letter does the same in either case, in play, in a pause and at the end" {
  letter = "{Char(u8('a') + u8(each(0..26)))}"
  var lower = Player.new()
  lower.wait(10)
  match each(0..3) {
    0 => {}
    1 => lower.app.pause(shelf())
    else => for _ in 0..150 * units.second { lower.app.advance() }
  }

  var upper = Player { app: lower.app, session: ui.Session.new((80, 24)) }
  _ = upper.frame()
  lower.press(letter)
  upper.press(letter.upper_ascii())
  expect upper.app == lower.app and upper.session.has_quit() == lower.session.has_quit()
}

test "after a landing, Enter starts the next night, and r repeats that one" {
  var player = Player.in_sky(3)
  _ = player.replay(quick)
  expect player.last_line().starts_with("Enter starts night 2 · ")
  player.press("\r")
  expect player.app.game == App.new(3, 2).game and player.app.is_playing()
  expect player.first_line().starts_with("BEDTIME 2:10")
  expect player.first_line().ends_with("TRICKS 0")
  player.wait(10)
  player.press("p")
  expect player.screen().contains("no. 3, night 2: paused")
  player.press("r")
  expect player.app.game == App.new(3, 2).game and player.app.is_playing()
}

test "after night 7 or bedtime, Enter does nothing and isn't offered" {
  var caught = Player.in_sky(3, 7), late = Player.in_sky(3, each(1, 7))
  expect caught.first_line().starts_with("BEDTIME 1:15")
  expect caught.land().contains("Caught")
  expect late.replay("").contains("It's bedtime.")
  expect late.app.game.now == (if late.app.night() == 7 { 75 } else { 150 }) * units.second
  expect_enter_ignored(edit caught)
  expect_enter_ignored(edit late)
}

fn expect_enter_ignored(edit player: Player) {
  before = player.screen()
  expect before.contains("Sky 3, night {player.app.night()}") and not before.contains("Enter")
  player.press("\r")
  player.wait(10)
  expect player.screen() == before
}

test "the report says which bests are new, and a tie isn't" {
  var player = Player.in_sky(3)
  expect player.replay(clumsy).contains("─ New best: time, score, medal ─")
  player.press("r")
  expect player.replay(quick).contains("─ New best: time, score, medal ─")
  player.press("r")
  expect player.replay(quick).contains("─ No new bests ─")
  player.press("r")
  expect player.replay(showy).contains("─ New best: score, medal ─")
}

test "n opens the next sky on its first night that isn't won, even by another game" {
  var player = Player.in_sky(2, 5), other = Player.in_sky(3)
  player.press("p")
  _ = other.replay(quick)
  player.press("n")
  expect player.app.game == App.new(3, 2).game and player.app.is_playing()
  player.press("pn")
  expect player.app.game == App.new(4, 1).game
}

test "nothing but a landing is recorded" {
  var player = Player.in_sky(3, 7)
  expect player.replay("0.2↓").contains("It's bedtime.")
  for keys in ["\r", "r", "p", "n", "p", "q"] {
    player.press(keys)
    player.wait(5)
  }

  expect Fs.files.is_empty()
}

test "if a landing can't be saved, the report says so, and the game goes on" {
  if each(false, true) { Fs.files["book"] = copy "buy milk".bytes } else { Fs.free_bytes = 0 }
  var player = Player.in_sky(3)
  report = player.replay(quick)
  expect report.contains("Silver") and report.contains("─ This landing wasn't saved ─")
  expect not report.contains("best")
  player.press("\r")
  expect player.app.night() == 2 and player.app.is_playing()
}

const blank_page: List<Text> = [
  "1 2:30 no record",
  "2 2:10 no record",
  "3 1:55 no record",
  "4 1:40 no record",
  "5 1:30 no record",
  "6 1:20 no record",
  "7 1:15 no record",
]

test "the page has the best of each kind, for this sky alone" {
  var player = Player.in_sky(3)
  for script in [quick, showy, clumsy] {
    _ = player.replay(script)
    player.press("r")
  }

  player.press("p")
  expect player.page() == ["1 2:30 0:41.08 1730 Gold"] + blank_page[1..]
  player.press("np")
  expect player.app.sky_number == 4 and player.page() == blank_page
}

test "whenever the clock is stopped, b shows the page, and b goes back" {
  var player = Player.in_sky(3)
  match each(0..4) {
    0 => player = Player.at_title()
    1 => {
      player.wait(10 * units.second)
      player.press("p")
    }
    2 => _ = player.replay(quick)
    else => _ = player.replay("")
  }

  (before, screen) = (copy player.app, player.screen())
  expect screen.contains("b shows the book") or screen.contains("b book")
  player.press("1234567")
  player.press("b")
  page = player.screen()
  expect page.contains("Sky {player.app.sky_number} in the record book")
  expect player.last_line() == "1 to 7 start that night · b goes back · q quits"
  player.press("\r\tprn089 {down}")
  player.wait(50)
  expect player.screen() == page
  player.press("b")
  expect player.screen() == screen and player.app == before
}

test "on the page a digit starts that night, and in play b and the digits do nothing" {
  night = each(1..=7)
  var player = Player.in_sky(3)
  player.wait(10)
  before = copy player.app
  player.press("b1234567")
  expect player.app == before
  player.press("pb{night}")
  expect player.app == Player.in_sky(3, night).app and player.app.is_playing()
  expect player.first_line().starts_with("BEDTIME {blank_page[night - 1][2..6]}")
}

test "the page says if the book can't be read" {
  var player = Player.at_title(each((80, 24), (60, 16)))
  Fs.files["book"] = copy "buy milk".bytes
  player.press("b")
  expect player.screen().contains("─ The book can't be read ─") and player.card().size == 12
  expect not player.screen().contains("no record")
  player.press("5")
  expect player.app.night() == 5 and player.app.is_playing()
}

test "at 60 by 16 in the last sky, each night's ending and a full page are whole" {
  var player = Player.in_sky(4294967295), rows = List<Text>()
  player.session.resize((60, 16))
  _ = player.replay("")
  expect player.card().size == 3 and player.screen().contains("─ Sky 4294967295, night 1 ─")
  choices = "r starts again · n is the next sky · b book · q quits"
  expect player.last_line() == choices
  player.press("r")
  for night in 1..=7 {
    expect player.land().contains("─ Sky 4294967295, night {night} ─")
    report = player.card()
    ["Caught,", "in", time, medal] = report[0].words().list() else panic("it's {report}")
    ["Score", score] = report[report.size - 1].words().list() else panic("it's {report}")
    rows.push("{blank_page[night - 1][..6]} {time.trim_suffix("!")} {score} {medal}")
    onward = "Enter night {night + 1} · r restarts · n next sky · b book · q quits"
    expect player.last_line() == if night < 7 { onward } else { choices }
    player.press("\r")
  }

  expect player.page() == rows
  player.press("b")
  expect player.screen().contains("─ Sky 4294967295 in the record book ─")
  expect player.last_line() == "1 to 7 start that night · b goes back · q quits"
  expect player.card()[9..] == [
    "Bronze any landing",
    "Silver a landing with no tumble and no bird bumped",
    "Gold   silver, with six or more different tricks",
  ]
}

test "from cloud 13, tricks count, a miss goes to the last firm cloud, and r goes back to 13" {
  script = "0.2↓ 4.0↑ 5.2→ 6.0_ 7.4↓"
  var player = Player.at_cloud(6, 7, cloud: 13)
  player.expect_fresh_under(13, "1:15")
  player.press("\r")
  player.play_until(script, tenths: 74)
  expect player.app.game.last_cloud + 1 == 14 and player.first_line().ends_with("TRICKS 160")
  expect player.app.game.tricks.landed == [:gravity_pull, :breakaway]
  player.play_until(script, tenths: 110)
  player.expect_at_rest_under(14)
  expect player.app.game.tumbles == 1 and player.first_line().ends_with("TRICKS 160")
  player.press("pr")
  player.expect_fresh_under(13, "1:15")
  expect player.app.is_playing()
}

test "left alone from pink cloud 12, the yo-yo is at cloud 9 at bedtime, and r starts there" {
  var player = Player.at_cloud(6, 7, cloud: 12)
  player.press("\r")
  expect player.replay("").contains("The yo-yo was at cloud 9 of 15.")
  expect player.app.game.now == 75 * units.second
  player.press("r")
  player.expect_fresh_under(9, "1:15")
}

test "from cloud 3, a miss comes back to it, but n or a digit starts at the top, and r then does" {
  var player = Player.at_cloud(7, 1, cloud: 3)
  player.press("\r")
  player.play_until("0.2↓ 2.0↓", tenths: 60)
  player.expect_at_rest_under(3)
  expect player.app.game.tumbles == 1
  (keys, number) = each(("pn", u32(8)), ("pb1", u32(7)))
  for pressed in [keys, "pr"] {
    player.press(pressed)
    player.expect_fresh_under(1, "2:30")
    expect player.app == Player.in_sky(number).app
  }
}

test "a landing from a lower cloud leaves the book as it was, and Enter goes on at the top" {
  var earlier = Player.in_sky(3), player = Player.at_cloud(3, 1, cloud: each(2, 8, 15))
  if each(false, true) { _ = earlier.replay(clumsy) }
  before = copy Fs.files
  for key in ["\r", "r"] {
    player.press(key)
    report = player.land()
    expect report.contains("Caught") and not report.contains("best") and Fs.files == before
  }

  player.press("\r")
  expect player.app == Player.in_sky(3, 2).app
  expect player.land().contains("─ New best: time, score, medal ─")
}

test "a start that pink clouds move up to the first is an ordinary game, and is recorded" {
  var player = Player.at_cloud(3, 7, cloud: 3)
  expect player.app == App.new(3, 7)
  player.press("\r")
  expect player.land().contains("─ New best: time, score, medal ─")
}

test "the instructions name the cloud that it really starts under, unless that's the first" {
  (chosen, named) = each((13, 13), (12, 9), (2, 2), (1, 1))
  var player = Player.at_cloud(6, 7, chosen)
  player.session.resize(each((80, 24), (60, 16)))
  expected: Text = if named == 1 {
    ""
  } else {
    "Practice from cloud {named}. A landing won't be saved."
  }

  for keys in ["", "\t", "\rp", "rp"] {
    player.press(keys)
    expect player.card()[1] == expected
  }

  player.press("np")
  expect player.card()[1] == ""
}

test "in practice, at any size, the instructions and the report are whole" (
  columns: Columns,
  rows: Rows,
) {
  var player = Player.at_cloud(4294967295, 1, cloud: each(2, 10, 15))
  cloud = player.app.game.last_cloud + 1
  player.session.resize(each((60, 16), (columns, rows)))
  for _ in 0..2 {
    expect player.card()[1] == "Practice from cloud {cloud}. A landing won't be saved."
    player.expect_whole_instructions()
    player.press("\r")
    player.wait(1)
    player.press("p")
  }

  player.press("\r")
  expect player.land().contains("─ From cloud {cloud}, so not saved ─")
  expect player.card()[0].starts_with("Caught")
}

test "from any cloud, the view and the track's marker are there from the first picture" (
  number: u32,
) {
  (night, (columns, rows)) = (pilot.any_night(number), each((60, 16), (80, 24)))
  for cloud in 1..=15 {
    var player = Player.at_cloud(number, night, cloud)
    player.session.resize((columns, rows))
    (descent, camera) = (copy player.app.game, player.app.camera)
    row = 1 + descent.yoyo.height * (rows - 3) / descent.sky.hand_height()
    expect player.marker_row() == row
    player.press("\r")
    sight.expect_in_sight(sight.cells(player.frame()), descent)
    for _ in 0..units.second { player.app.advance() }
    expect player.app.camera == camera and player.marker_row() == row
  }
}

test "in any colors, the gauges, the hints and every card are light on dark" {
  var player = Player.at_title(each((80, 24), (60, 16)))
  player.palette = sight.any_palette()
  for keys in ["", "\t", "b", "1"] {
    player.press(keys)
    player.expect_legible()
  }

  // One game lands, and the other runs out of time.
  for script in [quick, ""] {
    player.app.start(3, 1)
    while player.app.is_playing() {
      player.play_until(script, tenths: player.app.game.now * 10 / units.second + 34)
      player.expect_legible()
    }
  }
}

// What may be found at den/book, and why a landing can't be saved there.
table Den                | reason: Str {
  missing                | "the book's folder is missing"
  bare                   | ""
  empty_file             | ""
  book                   | ""
  shopping_list          | "the book can't be read"
  folder                 | "the book can't be read"
  is_a_file              | "the book can't be read"
  link_to_new_file       | ""
  link_to_missing_folder | "the book's folder is missing"
}

fn arrange(den: Den) {
  io.remove_tree("den")
  if den is not :missing | :is_a_file { io.make_folders("den") }
  match den {
    :missing | :bare => {}
    :empty_file => io.save("den/book", "")
    :book => io.save("den/book", `{"bests":[]}`)
    :shopping_list => io.save("den/book", "buy milk")
    :folder => io.make_folders("den/book")
    :is_a_file => io.save("den", "")
    :link_to_new_file => file_details.make_symlink("other", "den/book")
    :link_to_missing_folder => file_details.make_symlink("attic/book", "den/book")
  }
}

test "at any size, each pause warns just when a save would then fail, and changes no file" (
  dens: [Den; 4],
  columns: Columns,
  rows: Rows,
) {
  var player = Player.at_title(each((60, 16), (columns, rows)))
  player.file = BookFile { path: "den/book" }
  landing = pilot.landing(3, 1)
  for den in dens {
    player.press("\r")
    arrange(den)
    changes = Fs.changes_tried
    warning: Text = if den.reason == "" { "" } else { "A landing won't be saved: {den.reason}." }
    for keys in ["p", "\t", "bb"] {
      player.press(keys)
      expect player.card()[1] == warning
    }

    player.expect_whole_instructions()
    expect Fs.changes_tried == changes
    expect (player.file.record(3, landing) is none) == (warning != "")
  }
}
