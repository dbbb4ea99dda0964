// What the program holds between keys: the game, and where the camera is.
import ./game { Game }
import ./layout
import ./units { pixel }

// `camera` is the height at the top of the screen.
pub data App { game: Game, camera: Int }

pub fn App.new(sky_number: u32) -> App {
  descent = Game.new(layout.new_sky(sky_number))
  App { camera: best_camera(descent), game: descent }
}

// On the string, the player needs to see both its cloud and the next one.
fn best_camera(descent: Game) -> Int {
  if descent.yoyo.state.is_hooked { return descent.cloud().height + 7 * pixel }
  descent.yoyo.height + 20 * pixel
}

pub fn App.advance(edit self) {
  @game.advance()
  @camera += (best_camera(@game) - @camera) / 6
}
