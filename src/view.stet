// What the screen shows, and what each key does.
import extra/term_ui as ui
import ./app { App }
import ./gauges
import ./scene
import ./units

// This runs again after every key or timer, so the state changes only inside a handler.
pub fn show(edit app: App) {
  if ui.every("tick", units.tick) {
    app.yoyo.advance()
    app.now += 1
  }

  if ui.is_pressed(:down, help: "drop") { app.yoyo.drop() }
  if ui.is_pressed(:up, help: "climb") { app.yoyo.tug() }
  if ui.is_pressed(:char('q'), help: "quit") { ui.quit() }
  ui.styled_text(gauges.of_yoyo(app.yoyo), wraps: false)
  ui.canvas((edit frame) => scene.draw(edit frame, app.yoyo, app.now))
  ui.key_help()
}
