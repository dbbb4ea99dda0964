// What the screen shows, and what each key does.
import colors { ColorSupport }
import extra/term_ui as ui
import extra/tui { Frame }
import ./app { App }
import ./book_file { BookFile }
import ./book_page
import ./coach
import ./gauges
import ./inks { Ink }
import ./instructions
import ./nights
import ./report
import ./scene
import ./sky
import ./units
import ./wording { Wording }

// This runs again after every key or timer, so the state changes only inside a handler.
pub fn show(edit app: App, file: BookFile, palette: ColorSupport) {
  if app.is_playing() {
    play(edit app, file)
  } else if app.page is none {
    wait_for_choice(edit app, file)
  } else {
    choose_night(edit app)
  }

  if is_typed('q') { ui.quit() }

  plain = Ink.words.on_panel(palette)
  ui.with_size((columns, _) => ui.column(height: :fill, style: plain, () => {
    ui.styled_text(gauges.of_game(app.game, columns, palette), wraps: false, align: :center)
    ui.canvas((edit frame) => {
      scene.draw(edit frame, app.game, app.camera, palette)
      draw_card(edit frame, app, palette)
    })

    ui.label(bottom_line(app).within(columns), align: :center)
  }))
}

// A letter counts in either case, since Caps Lock may be on.
fn is_typed(letter: Char) -> Bool {
  ui.is_pressed(:char(letter)) or ui.is_pressed(:char(letter.upper_ascii()))
}

fn play(edit app: App, file: BookFile) {
  if ui.every("tick", units.tick) { app.tick(file) }
  if ui.is_pressed(:down) { app.act(:drop) }
  if ui.is_pressed(:up) { app.act(:climb) }
  if ui.is_pressed(:left) { app.act(:push(:left)) }
  if ui.is_pressed(:right) { app.act(:push(:right)) }
  if ui.is_pressed(:char(' ')) { app.act(:throw) }
  if is_typed('p') or ui.is_pressed(:escape) { app.pause(file) }
}

// None of these keys is one that's used in play, so a late press can't dismiss the report.
fn wait_for_choice(edit app: App, file: BookFile) {
  if app.next_night() is some(night) and ui.is_pressed(:enter) { app.start(app.sky_number, night) }
  if app.is_paused and (ui.is_pressed(:enter) or is_typed('p')) { app.resume() }
  if ui.is_pressed(:tab) { app.turn_card() }
  if is_typed('b') { app.open_book(file) }
  if is_typed('r') { app.start(app.sky_number, app.night(), app.game.start_cloud) }
  if is_typed('n') {
    next_sky = app.sky_number +% 1
    app.start(next_sky, file.opening_night(next_sky))
  }
}

fn choose_night(edit app: App) {
  if is_typed('b') { app.close_book() }
  for night in 1..=nights.last {
    if ui.is_pressed(:char(Char(u8('0') + u8(night)))) { app.start(app.sky_number, night) }
  }
}

fn draw_card(edit frame: Frame, app: App, palette: ColorSupport) {
  (number, descent) = (app.sky_number, app.game)
  if app.page is some(page) {
    book_page.of_sky(number, page).draw(edit frame, palette)
  } else if descent.ending == :landed {
    away_from_child = if descent.hand_x < sky.width / 2 { 90 } else { 10 }
    report.landing(number, descent, app.news)
      .draw(edit frame, palette, across: away_from_child, down: 10)
  } else if descent.ending == :too_late {
    report.too_late(number, descent).draw(edit frame, palette)
  } else if app.is_paused {
    instructions.for_frame(frame, app.card_side, number, descent, app.trouble)
      .draw(edit frame, palette)
  }
}

fn bottom_line(app: App) -> Wording {
  if app.is_playing() {
    hint = coach.hint(app.game)
    Wording { full: hint.text, brief: hint.brief }
  } else if app.page is not none {
    Wording { full: "1 to 7 start that night · b goes back · q quits" }
  } else if app.game.ending is none {
    // A pause has no room here for b, so the instructions show it.
    Wording {
      full: "Enter plays · p pauses · r starts again · n is the next sky · q quits",
      brief: "Enter plays · p pauses · r restarts · n next sky · q quits",
    }
  } else if app.next_night() is some(night) {
    Wording {
      full: "Enter starts night {night} · r starts again · n is the next sky · b book · q quits",
      brief: "Enter night {night} · r restarts · n next sky · b book · q quits",
    }
  } else {
    Wording { full: "r starts again · n is the next sky · b book · q quits" }
  }
}
