// A Session runs the view with no terminal.

import ./game { Action }
import ./pilot

const down = "\x1b[B"

type Player { app: App, session: ui.Session }

fn Player.at_title(size: (Int, Int) = (80, 24)) -> Player {
  Player { app: App.new(1), session: ui.Session.new(size) }
}

fn Player.new() -> Player {
  var player = Player.at_title()
  player.press("\r")
  player
}

fn Player.screen(edit self) -> Text {
  edit app = @app
  @session.render((edit provider) => with ui.View = edit provider { show(edit app) }).text()
}

fn Player.press(edit self, keys: Str) {
  @session.send_keys(keys)
  _ = @screen()
}

fn Player.wait(edit self, ticks: Int) {
  for _ in 0..ticks {
    @session.advance(units.tick)
    _ = @screen()
  }
}

test "the gauges show a drop turning string into spin" {
  var player = Player.new()
  expect player.screen().contains("SPIN ··············· SPEED ········ WOUND ■■■■■■■■")
  player.press(down)
  player.wait(2 * units.second)
  expect player.screen().contains("SPIN ■■■■■■■········ SPEED ········ WOUND ········")
}

test "the string shows once it's unwound" {
  var player = Player.new()
  expect player.screen().count("│") == 0
  player.press(down)
  player.wait(2 * units.second)
  expect player.screen().count("│") == 9
}

test "Space hooks the next cloud" {
  var player = Player.new()
  player.press(down)
  player.wait(2 * units.second)
  player.press(down)
  player.wait(units.second)
  player.press(" ")
  player.wait(units.second)
  expect player.app.game.last_cloud == 1
}

test "the clock counts down to bedtime" {
  var player = Player.new()
  expect player.screen().contains("BEDTIME 2:30")
  player.wait(units.second)
  expect player.screen().contains("BEDTIME 2:29")
}

table keys_for(action: Action) -> Str {
  :drop         => down
  :climb        => "\x1b[A"
  :push(:right) => "\x1b[C"
  :push(:left)  => "\x1b[D"
  :throw        => " "
}

test "the clock waits for Enter, and stands still in a pause, as the yo-yo does" {
  var player = Player.at_title()
  player.wait(50)
  expect player.screen().contains("Enter starts") and player.app.game.now == 0
  player.press("\r")
  player.wait(10)
  player.press("p")
  before = copy player.app.game
  player.press(down)
  player.wait(50)
  expect player.screen().contains("paused") and player.app.game == before
  player.press("p")
  player.wait(10)
  expect player.app.game.now == 20
}

test "a whole game, played by its keys, ends in a report of its time and tricks" {
  var player = Player.new(), rehearsal = copy player.app.game
  for move in pilot.finish(edit rehearsal, 6) {
    if move is some(action) { player.press(keys_for(action)) }
    player.wait(1)
  }

  expect player.app.game == rehearsal
  report = player.screen()
  expect rehearsal.now == 1093 and rehearsal.tricks.landed.size == 7
  lines: List<Str> = [
    "Caught, in 0:43.72!",
    "0 tumbles, 0 birds bumped",
    "106 s before bedtime      1060",
    "★ Breakaway ×2             160",
    "★ Pinwheel ×3               90",
    "★ Close Shave ×2           200",
    "Score                     1510",
  ]

  for line in lines { expect report.contains(line) }
  player.press(" \r{down}")
  player.wait(50)
  expect player.screen() == report
  player.press("n")
  expect player.app.sky_number == 2 and player.app.is_playing() and player.app.game.now == 0
}

test "at bedtime the game is lost, and r starts the same sky again" {
  var player = Player.new()
  for _ in 0..game.bedtime { player.app.advance() }
  expect player.screen().contains("BEDTIME 0:00") and player.screen().contains("at cloud 1 of 15")
  player.press("r")
  expect player.app.game == App.new(1).game and player.app.is_playing()
}

test "it draws on a screen of any size, at any point in a game" (progress: u8) {
  var player = Player.new(), rehearsal = copy player.app.game
  moves = pilot.finish(edit rehearsal, 0)
  for move in moves[..moves.size * progress / 255] {
    if move is some(action) { player.app.act(action) }
    player.app.advance()
  }

  for (columns, rows) in [(0, 0), (1, 1), (7, 3), (40, 12), (81, 25), (200, 60)] {
    player.session.resize((columns, rows))
    screen = player.screen()
    expect columns < 40 or screen.contains("BEDTIME")
  }
}
