// What the keys do, and that the screen doesn't change the game. The tests of what it shows are in
// files of their own, by subject.
import system { FakeDisk, FakeLog }
import ./book_file { shelf }
import ./game { Action }
import ./pilot
import ./player { Player }
import ./scripts { down, keys_for, out_to_the_right, quick }

with Fs, Disk, FileInfo, FileControl = FakeDisk.new(), Log = FakeLog.new()

// ---- Keys

test "Space hooks the next cloud" {
  var player = Player.new()
  player.press(down)
  player.wait(2 * units.second)
  player.press(down)
  player.wait(units.second)
  player.press(" ")
  player.wait(units.second)
  expect player.app.game.last_cloud == 1
}

test "README.md's first game hooks the second cloud, for a quick player or a slow one" {
  (hold, reaction) = (each(0, 5 * units.second), each(0, units.second.ceil_div(3)))
  var player = Player.at_title()
  player.press("\r")
  player.press(down)
  while player.app.game.yoyo.state is :unwinding { player.wait(1) }
  expect player.last_line() == "↓ lets go. Then Space hooks the next cloud."
  player.wait(hold)
  player.press(down)
  while player.last_line().starts_with("Winding in") { player.wait(1) }
  expect player.last_line().starts_with("Wound up!")
  player.wait(reaction)
  player.press(" ")
  player.wait(units.second)
  expect player.app.game.last_cloud == 1 and player.app.game.yoyo.state.is_hooked
}

test "Esc pauses, and no key in play throws the game away" {
  var player = Player.new()
  player.wait(10)
  player.press("rn\r")
  expect (player.app.sky_number, player.app.game.now) == (1, 10) and player.app.is_playing()
  player.session.send_event(:key(:escape, :plain))
  expect player.screen().contains("paused")
}

test "with Caps Lock on, P pauses, R starts again and N is the next sky" {
  var player = Player.new()
  player.wait(10)
  player.press("P")
  expect player.screen().contains("paused")
  player.press("R")
  expect player.app.game.now == 0 and player.app.is_playing()
  player.press("PN")
  expect player.app.sky_number == 2
}

test "each letter does the same in either case, in play, in a pause and at the end" {
  letter = "{Char(u8('a') + u8(each(0..26)))}"
  var lower = Player.new()
  lower.wait(10)
  match each(0..3) {
    0 => {}
    1 => lower.app.pause(shelf())
    else => for _ in 0..150 * units.second { lower.app.tick(lower.file) }
  }

  var upper = Player { app: lower.app, session: ui.Session.new((80, 24)) }
  _ = upper.frame()
  lower.press(letter)
  upper.press(letter.upper_ascii())
  expect upper.app == lower.app and upper.session.has_quit() == lower.session.has_quit()
}

// ---- The clock

test "the clock waits for Enter, and stands still in a pause, as the yo-yo does" {
  var player = Player.at_title()
  player.wait(50)
  expect player.screen().contains("Enter starts") and player.app.game.now == 0
  player.press("\r")
  player.wait(10)
  player.press("p")
  before = copy player.app.game
  player.press(down)
  player.wait(50)
  expect player.screen().contains("paused") and player.app.game == before
  player.press("p")
  player.wait(10)
  expect player.app.game.now == 20
}

test "the clock keeps real time, but a terminal that stalls costs only a tick" {
  var player = Player.new()
  for _ in 0..300 {
    player.session.advance(10ms)
    _ = player.frame()
  }

  expect player.app.game.now == 75 and player.screen().contains("BEDTIME 2:27")
  player.session.advance(5s)
  expect player.screen().contains("BEDTIME 2:27") and player.app.game.now == 76
}

// ---- After an ending

test "at bedtime the game is lost, and r starts the same sky again" {
  var player = Player.new()
  for _ in 0..150 * units.second { player.app.tick(player.file) }
  expect player.screen().contains("BEDTIME 0:00") and player.screen().contains("at cloud 1 of 15")
  player.press("r")
  expect player.app.game == App.new(1).game and player.app.is_playing()
}

test "after a landing, Enter starts the next night, and r repeats that one" {
  var player = Player.in_sky(3)
  _ = player.replay(quick)
  expect player.last_line().starts_with("Enter starts night 2 · ")
  player.press("\r")
  expect player.app.game == App.new(3, 2).game and player.app.is_playing()
  expect player.first_line().starts_with("BEDTIME 2:10")
  expect player.first_line().ends_with("TRICKS 0")
  player.wait(10)
  player.press("p")
  expect player.screen().contains("no. 3, night 2: paused")
  player.press("r")
  expect player.app.game == App.new(3, 2).game and player.app.is_playing()
}

fn expect_enter_ignored(edit player: Player) {
  before = player.screen()
  expect before.contains("Sky 3, night {player.app.night()}") and not before.contains("Enter")
  player.press("\r")
  player.wait(10)
  expect player.screen() == before
}

test "after night 7 or bedtime, Enter does nothing and isn't offered" {
  var caught = Player.in_sky(3, 7), late = Player.in_sky(3, each(1, 7))
  expect caught.first_line().starts_with("BEDTIME 1:15")
  expect caught.land().contains("Caught")
  expect late.replay("").contains("It's bedtime.")
  expect late.app.game.now == (if late.app.night() == 7 { 75 } else { 150 }) * units.second
  expect_enter_ignored(edit caught)
  expect_enter_ignored(edit late)
}

// ---- The screen's size

test "the bottom line's choices are brief only where they wouldn't fit in full" {
  var player = Player.at_cloud(3, 1, cloud: 15)
  expect player.last_line_at(69)
    == "Enter plays · p pauses · r starts again · n is the next sky · q quits"
  expect player.last_line_at(68) == "Enter plays · p pauses · r restarts · n next sky · q quits"
  player.press("\r")
  _ = player.replay("0.2↓ 2.2↓")
  expect player.last_line_at(76).starts_with("Enter starts night 2 · r starts again")
  expect player.last_line_at(75).starts_with("Enter night 2 · r restarts")
}

test "it draws on a screen of any size, at any point in a game" (progress: u8) {
  var player = Player.new()
  moves = pilot.plan(player.app.game)
  player.play_moves(moves[..moves.size * progress / 255])
  for (columns, rows) in [(0, 0), (1, 1), (7, 3), (40, 12), (81, 25), (200, 60)] {
    player.session.resize((columns, rows))
    screen = player.screen()
    expect columns < 40 or screen.contains("BEDTIME")
  }
}

test "a screen of any size draws a wide miss, which goes the same on all of them" {
  size = each((0, 0), (1, 1), (7, 3), (11, 5), (40, 12), (59, 15), (200, 60))
  var player = Player.in_wide_miss(size), unseen = Player.in_wide_miss((80, 24))
  for _ in 0..2 * units.second {
    _ = player.frame()
    player.play_tick(out_to_the_right)
    unseen.play_tick(out_to_the_right)
    expect player.app == unseen.app
  }
}

data Step {
  action: Action,
  ticks: Int where 0 <= it <= 30,
  columns: Int where 0 <= it <= 130,
  rows: Int where 0 <= it <= 45,
}

test "keys give the game that they would with no screen, however it's resized" (
  number: u32,
  steps: [Step; 8],
) {
  var player = Player.in_sky(number), unseen = copy player.app.game
  for step in steps {
    player.session.resize((step.columns, step.rows))
    _ = player.frame()
    player.press(keys_for(step.action))
    player.wait(step.ticks)
    unseen.act(step.action)
    for _ in 0..step.ticks { unseen.advance() }
    expect player.app.game == unseen
  }
}

test "a whole game goes the same on a small screen and a large one" {
  set_time_limit(120s)
  var player = Player.in_sky(2), unseen = copy player.app.game
  player.session.resize(each((20, 6), (60, 16), (130, 45)))
  player.type_moves(pilot.finish(edit unseen, 0))
  expect player.app.game == unseen and unseen.ending == :landed
}
