import ./layout
import ./units { second }

// Plays by the hints alone, and takes this many ticks to react to each. A throw can be made early,
// so it isn't delayed.
fn follow_hints(edit descent: Game, reaction: Int) {
  var waited = 0
  while descent.last_cloud < descent.sky.clouds.size - 1 and descent.now < 300 * second {
    action = hint(descent).action
    waited = if action is none { 0 } else { waited + 1 }
    if action is some(next) and (waited > reaction or next is :throw) {
      descent.act(next)
      waited = 0
    }

    descent.advance()
  }
}

test "the hints lead down any sky with no tumble, for a quick player or a slow one" (number: u32) {
  for reaction in [0, 6, 12] {
    var descent = Game.new(layout.new_sky(number))
    follow_hints(edit descent, reaction)
    expect descent.last_cloud == descent.sky.clouds.size - 1 and descent.tumbles == 0
  }
}
