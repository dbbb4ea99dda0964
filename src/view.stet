// What the screen shows, and what each key does.
import extra/term_ui as ui
import ./app { App }
import ./coach
import ./gauges
import ./scene
import ./units

// This runs again after every key or timer, so the state changes only inside a handler.
pub fn show(edit app: App) {
  if ui.every("tick", units.tick) { app.advance() }
  if ui.is_pressed(:down, help: "drop") { app.game.act(:drop) }
  if ui.is_pressed(:up, help: "climb") { app.game.act(:climb) }
  if ui.is_pressed(:left, help: "scoot") { app.game.act(:push(:left)) }
  if ui.is_pressed(:right, help: "scoot") { app.game.act(:push(:right)) }
  if ui.is_pressed(:char(' '), help: "hook") { app.game.act(:throw) }
  if ui.is_pressed(:char('q'), help: "quit") { ui.quit() }
  ui.styled_text(gauges.of_game(app.game), wraps: false)
  ui.canvas((edit frame) => scene.draw(edit frame, app.game, app.camera))
  ui.label(coach.hint(app.game).text, align: :center)
  ui.key_help()
}
