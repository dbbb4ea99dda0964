// Someone at the keyboard, for tests of what the screen shows and what the keys do. A Session runs
// the view with no terminal. Each file that uses this provides a fake disk, for the book.
import colors { ColorSupport }
import random { Rng }
import extra/term_ui as ui
import extra/tui { Frame }
import ./app { App }
import ./book_file { BookFile, shelf }
import ./careless { Careless }
import ./coach
import ./game { Action }
import ./nights { Night }
import ./pilot
import ./scripts { action_at, keys_for, out_to_the_right }
import ./sight
import ./tricks { Trick }
import ./units
import ./view

pub data Player {
  app: App,
  session: ui.Session,
  palette: ColorSupport = :true_color,
  file: BookFile = shelf(),
}

// The sizes of screen that all of the words have to fit on.
pub type Columns = Int where 60 <= it <= 100
pub type Rows = Int where 16 <= it <= 30

// ---- Starting

// It's at the instructions. `cloud` counts from 1, as the player does.
pub fn Player.at_cloud(
  number: u32,
  night: Night,
  cloud: Int,
  size: (Int, Int) = (80, 24),
) -> Player {
  opened = App.at_instructions(number, night, cloud - 1, shelf())
  var player = Player { app: opened, session: ui.Session.new(size) }
  _ = player.frame()
  player
}

pub fn Player.at_title(size: (Int, Int) = (80, 24)) -> Player { Player.at_cloud(1, 1, 1, size) }

pub fn Player.new() -> Player {
  var player = Player.at_title()
  player.press("\r")
  player
}

pub fn Player.in_sky(number: u32, night: Night = 1) -> Player {
  var player = Player.new()
  player.app.start(number, night)
  player
}

// It's 16.8 s into the game, and the yo-yo is far out to the right.
pub fn Player.in_wide_miss(size: (Int, Int)) -> Player {
  var player = Player.in_sky(3)
  player.session.resize(size)
  for _ in 0..420 { player.play_tick(out_to_the_right) }
  player
}

// ---- Playing

pub fn Player.press(edit self, keys: Str) {
  @session.send_keys(keys)
  _ = @screen()
}

pub fn Player.wait(edit self, ticks: Int) {
  for _ in 0..ticks {
    @session.advance(units.tick)
    _ = @screen()
  }
}

pub fn Player.play_tick(edit self, script: Str) {
  if action_at(script, @app.game.now) is some(action) { @press(keys_for(action)) }
  @app.tick(@file)
}

// Plays until the game's clock shows this many tenths of a second.
pub fn Player.play_until(edit self, script: Str, tenths: Int) {
  while @app.is_playing() and @app.game.now < tenths * units.second / 10 { @play_tick(script) }
}

// Plays to the end, and returns the last screen.
pub fn Player.replay(edit self, script: Str) -> Text {
  while @app.is_playing() { @play_tick(script) }
  @screen()
}

// Makes each move by its key, and draws each tick.
pub fn Player.type_moves(edit self, moves: [Action?]) {
  for move in moves {
    if move is some(action) { @press(keys_for(action)) }
    @wait(1)
  }
}

// This draws nothing, and so is much quicker.
pub fn Player.play_moves(edit self, moves: [Action?]) {
  for move in moves {
    if move is some(action) { @app.act(action) }
    @app.tick(@file)
  }
}

// Lets the pilot play, and returns the last screen.
pub fn Player.land(edit self) -> Text {
  @play_moves(pilot.plan(@app.game))
  @screen()
}

// Plays up to this tick, looking for the yo-yo in every picture. Returns the ticks of any rescue.
pub fn Player.watch(edit self, script: Str, until: Int) -> List<Int> {
  var rescue = List<Int>()
  while @app.game.now < until {
    @play_tick(script)
    sight.expect_in_sight(sight.cells(@frame()), @app.game)
    if @app.game.yoyo.state is :carried { rescue.push(@app.game.now) }
  }

  rescue
}

// Half of the looks are at the smallest screen.
fn any_size(edit rng: Rng) -> (Int, Int) {
  if rng.below(2) == 0 { (60, 16) } else { (rng.between(60, 100), rng.between(16, 30)) }
}

// Plays a game with long waits and wrong keys. It stops to look at each hint that's new, and now
// and then besides, on a screen of 60 by 16 or larger.
pub fn look_at_any_size(number: u32, look: fn(edit Player)) {
  var player = Player.in_sky(number, pilot.any_night(number))
  var rng = random.new(number), seen = Set<Text>()
  var hands = Careless { hint_odds: 3, long_wait_odds: 15 * units.second }
  while player.app.is_playing() {
    hint = coach.hint(player.app.game)
    if not seen.has(hint.text) or rng.below(5 * units.second) == 0 {
      seen.add(hint.text)
      player.session.resize(any_size(edit rng))
      look(edit player)
    }

    for action in hands.choose(hint.action, player.app.game.now, edit rng) {
      player.app.act(action)
    }

    player.app.tick(player.file)
  }
}

// ---- Reading the screen

pub fn Player.frame(edit self) -> Frame {
  (file, palette) = (@file, @palette)
  edit app = @app
  @session.render((edit provider) => with ui.View = edit provider {
    view.show(edit app, file, palette)
  })
}

pub fn Player.screen(edit self) -> Text { @frame().text() }

pub fn Player.first_line(edit self) -> Text {
  screen = @screen()
  (screen.lines().first() else panic("the screen has no rows")).trim()
}

pub fn Player.last_line(edit self) -> Text {
  screen = @screen()
  (screen.lines().last() else panic("the screen has no rows")).trim()
}

pub fn Player.last_line_at(edit self, columns: Int) -> Text {
  @session.resize((columns, 24))
  @last_line()
}

pub fn Player.marker_row(edit self) -> Int? {
  @screen().lines().find_where(line => line.ends_with("●"))
}

pub fn Player.card(edit self) -> List<Text> { sight.card_lines(@frame()) }

// The seven nights on this sky's page, each with single spaces.
pub fn Player.page(edit self) -> List<Text> {
  @press("b")
  rows = @card()[1..8].map(row => sight.with_single_spaces(row))
  @press("b")
  rows
}

// The card that's showing, and any other that it says how to reach.
fn Player.read_cards(edit self) -> Text {
  first = @screen()
  if not first.contains("Tab shows") { return first }
  @press("\t")
  first + @screen()
}

// ---- Checking

pub fn Player.expect_whole_instructions(edit self) {
  before = copy @app.game
  shown = @read_cards()
  expect shown.contains("no. {@app.sky_number}, night {@app.night()}")
  expect shown.contains("b shows the book")
  for key in ["↓      unwind", "↑      spend", "← →    spend", "Space  hook"] {
    expect shown.contains(key)
  }

  for trick in Trick.all {
    expect shown.contains("★ {trick.title.pad_end(15)}{trick.how} ")
  }

  expect @last_line().split_text(" · ").map(choice => "{choice.words().first() else ""}")
    == ["Enter", "p", "r", "n", "q"]
  expect @last_line().ends_with("q quits")
  @wait(2)
  expect @app.game == before
}

pub fn Player.expect_at_rest_under(self, cloud: Int) {
  (toy, perch) = (@app.game.yoyo, @app.game.sky.clouds[cloud - 1])
  expect toy.state == :perched and (toy.x, toy.height) == (perch.x, perch.height)
  expect (toy.spin, toy.fall, toy.glide, toy.unwound) == (0, 0, 0, 0)
}

pub fn Player.expect_fresh_under(edit self, cloud: Int, clock: Str) {
  @expect_at_rest_under(cloud)
  expect @first_line()
    == "BEDTIME {clock}  SPIN ··············· SPEED ········ WOUND ■■■■■■■■  TRICKS 0"
  expect (@app.game.now, @app.game.tumbles, @app.game.birds_bumped.size) == (0, 0, 0)
}

pub fn Player.expect_legible(edit self) {
  sight.expect_legible(sight.on_terminal(@frame(), @palette))
}
