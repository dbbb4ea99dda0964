// How the view follows the yo-yo.
import random
import system { FakeDisk, FakeLog }
import ./app { App }
import ./pilot
import ./player { Player }
import ./scene { play_carelessly, screen_of }
import ./scripts { out_to_the_left, out_to_the_right, two_close_shaves }
import ./sight
import ./units { pixel, second }

with Fs, Disk, FileInfo, FileControl = FakeDisk.new(), Log = FakeLog.new()

fn is_near_side(state: App) -> Bool { not 8 * pixel < state.game.yoyo.x < 72 * pixel }

// Plays a minute of a careless game, and stops to look at some of its moments, most often near or
// past the sky's sides. Each look has its own size of picture, from that of a 60 by 16 screen up.
fn look_in_on_game(number: u32, look: fn(App, (Int, Int))) {
  var rng = random.new(number), state = App.new(number, pilot.any_night(number))
  for _ in 0..60 * second {
    play_carelessly(edit state, edit rng)
    if rng.below(if is_near_side(state) { 5 } else { 25 }) > 0 { continue }
    extra = rng.between(0, 3)
    look(state, (60 + rng.between(0, 20 * extra), 14 + rng.between(0, 8 * extra)))
  }
}

test "the yo-yo and any rescuing gust are in sight, in any sky and at any size" (number: u32) {
  look_in_on_game(
    number,
    (state, size) => sight.expect_in_sight(screen_of(state, size), state.game),
  )
}

test "around the yo-yo is just what a screen too wide to slide shows there" (number: u32) {
  look_in_on_game(number, (state, (columns, rows)) => {
    if not is_near_side(state) { return }
    (narrow, wide) = (screen_of(state, (columns, rows)), screen_of(state, (200, rows)))
    shift = sight.yoyo_in(wide).left - sight.yoyo_in(narrow).left

    // The list of tricks and the track belong to the screen, and not to the sky.
    for row in 0..rows {
      if 1 <= row <= state.game.tricks.pending.size { continue }
      expect narrow[row][..columns - 1] == wide[row][shift..shift + columns - 1]
    }
  })
}

test "with no miss, the view never moves sideways" {
  var player = Player.in_sky(3)
  while player.app.is_playing() {
    toy = sight.yoyo_in(sight.cells(player.frame()))
    column = (player.app.game.yoyo.x + pixel / 2) / pixel
    expect toy.left == column - 2 or toy.right == column + 2  // A bird may hide one side.
    player.play_tick(two_close_shaves)
  }

  expect player.screen().contains("Caught, in 0:46.88!")
}

test "the yo-yo and its gust stay in sight through a miss out of either side" {
  // The first and last ticks of the rescue, and the cloud that it ends at.
  cases: List<(Str, Int, Int, Int)> = [
    (out_to_the_right, 426, 467, 6),
    (out_to_the_left, 719, 789, 8),
  ]
  (script, begins, ends, cloud) = cases[each(0..2)]
  var player = Player.in_sky(3)
  player.session.resize(each((80, 24), (60, 16), (100, 30)))
  rescue = player.watch(script, until: ends + second)
  expect (rescue.first(), rescue.last()) == (begins, ends)
  expect player.app.game.yoyo.state == :perched and player.app.game.last_cloud == cloud
}

test "the yo-yo stays in sight if the screen shrinks during a wide miss" {
  var player = Player.in_wide_miss((100, 30))
  _ = player.frame()
  player.session.resize((60, 16))
  sight.expect_in_sight(sight.cells(player.frame()), player.app.game)
  _ = player.watch(out_to_the_right, until: 20 * second)
}

test "starting again during a wide miss gives the view of any other start" {
  var player = Player.in_wide_miss((80, 24)), fresh = Player.in_sky(3)
  player.press("p")
  player.press("r")
  expect player.frame().runs() == fresh.frame().runs()
}
