import ./layout
import ./pilot

test "the hints lead down any sky with no mishap, for a quick player or a slow one" (number: u32) {
  for reaction in [0, 6, 12] {
    var descent = Game.new(layout.new_sky(number))
    _ = pilot.finish(edit descent, reaction)
    expect descent.last_cloud == descent.sky.clouds.size - 1
    expect (descent.tumbles, descent.bumps) == (0, 0)
  }
}
