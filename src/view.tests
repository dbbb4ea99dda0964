// A Session runs the view with no terminal.

const down = "\x1b[B"

type Player { app: App, session: ui.Session }

fn Player.new() -> Player {
  Player { app: App.new(1), session: ui.Session.new((80, 24)) }
}

fn Player.screen(edit self) -> Text {
  edit app = @app
  @session.render((edit provider) => with ui.View = edit provider { show(edit app) }).text()
}

fn Player.press(edit self, keys: Str) {
  @session.send_keys(keys)
  _ = @screen()
}

fn Player.wait(edit self, ticks: Int) {
  for _ in 0..ticks {
    @session.advance(units.tick)
    _ = @screen()
  }
}

test "the gauges show a drop turning string into spin" {
  var player = Player.new()
  expect player.screen().contains("SPIN ··············· SPEED ········ WOUND ■■■■■■■■")
  player.press(down)
  player.wait(2 * units.second)
  expect player.screen().contains("SPIN ■■■■■■■········ SPEED ········ WOUND ········")
}

test "the string shows once it's unwound" {
  var player = Player.new()
  expect player.screen().count("│") == 0
  player.press(down)
  player.wait(2 * units.second)
  expect player.screen().count("│") == 9
}

test "Space hooks the next cloud" {
  var player = Player.new()
  player.press(down)
  player.wait(2 * units.second)
  player.press(down)
  player.wait(units.second)
  player.press(" ")
  player.wait(units.second)
  expect player.app.game.last_cloud == 1
}

test "the clock counts down to bedtime" {
  var player = Player.new()
  expect player.screen().contains("BEDTIME 2:30")
  player.wait(units.second)
  expect player.screen().contains("BEDTIME 2:29")
}
