import random { Rng }
import ./app { App }
import ./coach
import ./game { Action }
import ./sight { Cells }
import ./units { second }

fn screen_of(state: App, size: (Int, Int)) -> Cells {
  var frame = Frame.new(size)
  draw(edit frame, state.game, state.camera)
  sight.cells(frame)
}

// Follows the hints, but often takes the wrong arrow, and now and then presses any key.
fn play_carelessly(edit state: App, edit rng: Rng) {
  slips: [Action; 5] = [:drop, :climb, :throw, :push(:left), :push(:right)]
  match coach.hint(state.game).action {
    some(:push(heading)) if rng.below(3) == 0 => state.act(:push(heading.reversed()))
    some(action) => state.act(action)
    none => {}
  }

  if rng.below(4 * second) == 0 { state.act(slips[rng.below(slips.size)]) }
  state.advance()
}

fn is_near_side(state: App) -> Bool { not 8 * pixel < state.game.yoyo.x < 72 * pixel }

// Plays a minute of a careless game, and stops to look at some of its moments, most often near or
// past the sky's sides. Each look has its own size of picture, from that of a 60 by 16 screen up.
fn look_in_on_game(number: u32, look: fn(App, (Int, Int))) {
  var rng = random.new(number), state = App.new(number)
  state.resume()
  for _ in 0..60 * second {
    play_carelessly(edit state, edit rng)
    if rng.below(if is_near_side(state) { 5 } else { 25 }) > 0 { continue }
    extra = rng.between(0, 3)
    look(state, (60 + rng.between(0, 20 * extra), 14 + rng.between(0, 8 * extra)))
  }
}

test "the yo-yo and any rescuing gust are in sight, in any sky and at any size" (number: u32) {
  look_in_on_game(
    number,
    (state, size) => sight.expect_in_sight(screen_of(state, size), state.game),
  )
}

test "around the yo-yo is just what a screen too wide to slide shows there" (number: u32) {
  look_in_on_game(number, (state, (columns, rows)) => {
    if not is_near_side(state) { return }
    (narrow, wide) = (screen_of(state, (columns, rows)), screen_of(state, (200, rows)))
    shift = sight.yoyo_in(wide).left - sight.yoyo_in(narrow).left

    // The list of tricks and the track belong to the screen, and not to the sky. The very tip of a
    // bird that's otherwise off the left edge may be left out.
    for row in 0..rows {
      if 1 <= row <= state.game.tricks.pending.size { continue }
      first = if wide[row][shift].has_bird_color() { 1 } else { 0 }
      expect narrow[row][first..columns - 1] == wide[row][shift + first..shift + columns - 1]
    }
  })
}
