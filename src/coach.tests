import ./layout
import ./pilot
import ./units { second }

test "the hints lead home in any sky with no mishap, for a quick player or a slow one" (
  number: u32,
) {
  for reaction in [0, 6, 12] {
    var descent = Game.new(layout.new_sky(number))
    _ = pilot.finish(edit descent, reaction)
    expect descent.ending == :landed and descent.now <= 90 * second
    expect (descent.tumbles, descent.birds_bumped.size) == (0, 0)
  }
}

type Blunder { action: Action, then_wait: Int where 0 <= it <= 100 }

test "whatever is pressed, wherever it is, there's still a way home" (
  number: u32,
  progress: u8,
  blunders: [Blunder; 12],
) {
  var descent = Game.new(layout.new_sky(number)), rehearsal = copy descent
  moves = pilot.finish(edit rehearsal, 0)
  pilot.play(edit descent, copy moves[..moves.size * progress / 256])
  for blunder in blunders {
    descent.act(blunder.action)
    for _ in 0..blunder.then_wait { descent.advance() }
  }

  _ = pilot.finish(edit descent, 0)
  expect descent.ending == :landed
}
