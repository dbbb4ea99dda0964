// That things can be seen, in full color, 256 and 16. machine.tests tries the same with whole
// programs.
import colors { ColorSupport }
import random
import system { FakeDisk, FakeLog }
import extra/tui { Color, Frame }
import ./app { App }
import ./book_file { shelf }
import ./picture { Picture }
import ./pilot
import ./player { Player }
import ./scene { picture_of_yoyo, play_carelessly, screen_of }
import ./scenery
import ./scripts { quick }
import ./sight
import ./sprites
import ./units { second }

with Fs, Disk, FileInfo, FileControl = FakeDisk.new(), Log = FakeLog.new()

const inks_in_play: List<Ink> = sight.yoyo_inks
  + sight.cloud_inks
  + sight.bird_inks
  + copy sprites.rainbow[..]
  + [:string, :skin, :pink_cloud, :lit_cloud, :gust]

fn is_in_play(color: Color) -> Bool { sight.is_one_of(color, inks_in_play) }

fn marks_in(
  state: App,
  size: (Int, Int),
  palette: ColorSupport,
  is_wanted: fn(Color) -> Bool,
) -> List<sight.Mark> {
  var frame = Frame.new(size)
  scene.draw(edit frame, state.game, state.camera, palette)
  sight.marks_of(sight.on_terminal(frame, palette), screen_of(state, size), is_wanted)
}

// What's sent to a terminal for this color.
fn code_for(color: Color, palette: ColorSupport) -> Text {
  tui.format_runs([tui.Run { text: "x", style: tui.Style { color } }], palette)
}

// The colors that a picture's pixels get on a terminal with only 16, apart from the sky's.
fn in_16_colors(picture: Picture) -> List<Color> {
  var frame = Frame.new((picture.columns, picture.rows))
  picture.show(edit frame, :ansi16, _ => [0, 0, 255])
  var shown = List<Color>()
  for line in sight.on_terminal(frame, :ansi16) {
    for cell in line {
      for color in cell.halves() {
        if color != basic_sky { shown.push_unique(color) }
      }
    }
  }

  shown
}

test "at any height and hour, nothing in play has the color of the sky behind it" (number: u32) {
  (night, palette) = (pilot.any_night(number), sight.any_palette())
  var rng = random.new(number)
  for cloud in [0, rng.between(1, 13), 14] {
    var state = App.new(number, night, cloud)
    for _ in 0..rng.below(state.game.sky.bedtime()) { state.tick(shelf()) }
    for _ in 0..6 {
      marks = marks_in(state, (rng.between(60, 100), rng.between(14, 40)), palette, is_in_play)
      expect not marks.is_empty() and marks.all(mark => mark.color != mark.sky)
      for _ in 0..rng.below(2 * second) { play_carelessly(edit state, edit rng) }
    }
  }
}

test "at every hour, the child's hand and face are plain to see, wherever on the screen" {
  palette = sight.any_palette()
  var state = App.new(6, 7, cloud: 14)
  for _ in 0..=state.game.sky.bedtime() + 2 * second by 2 * second {
    for rows in [27, 34, 90] {
      skin = marks_in(state, (80, rows), palette, color => color == Ink.skin.full)
      expect skin.size >= 4 and skin.all(mark => mark.is_plain_to_see())
    }

    for _ in 0..2 * second { state.tick(shelf()) }
  }
}

// The ground is moved from the top of a picture to far below it, so each row gets all of the glow.
test "no shade that the sky takes is the color of anything in play" {
  palette = sight.any_palette()
  picture = Picture.new(1, 40, left: 0, top: 0)
  var shades = Set<Color>()
  for dusk in 0..=scenery.dusk_at(1, bedtime: 1) {
    for ground in -210..=0 {
      for row in 0..picture.rows {
        shades.add(sky_color(scenery.shade(picture, row, ground, dusk), palette))
      }
    }
  }

  var taken = Set<Text>()
  for ink in Ink.all {
    if is_in_play(ink.full) { taken.add(code_for(ink.color(palette), palette)) }
  }

  for shade in shades { expect not taken.has(code_for(shade, palette)) }
}

test "in 16 colors, the house and the rest of the scenery have none of the yo-yo's" {
  toy = picture_of_yoyo(App.new(1).game)
  var behind = Picture.new(80, 22, left: 0, top: 10)
  scenery.draw_heavens(edit behind, dusk: 0)
  scenery.draw_garden(edit behind, ground: -28, child_x: 30, is_lit: each(true, false))
  (yoyo_colors, scenery_colors) = (in_16_colors(toy), in_16_colors(behind))
  expect yoyo_colors.size == 4 and scenery_colors.size >= 4
  expect not scenery_colors.any(color => yoyo_colors.has(color))
}

test "in any colors, the gauges, the hints and every card are light on dark" {
  var player = Player.at_title(each((80, 24), (60, 16)))
  player.palette = sight.any_palette()
  for keys in ["", "\t", "b", "1"] {
    player.press(keys)
    player.expect_legible()
  }

  // One game lands, and the other runs out of time.
  for script in [quick, ""] {
    player.app.start(3, 1)
    while player.app.is_playing() {
      player.play_until(script, tenths: player.app.game.now * 10 / second + 34)
      player.expect_legible()
    }
  }
}
