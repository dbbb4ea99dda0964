// What the program holds between keys: the game, whether it's running, and where the camera is.
import ./book { News }
import ./book_file { BookFile, Trouble }
import ./book_page { Page }
import ./game { Action, Game }
import ./instructions { Side }
import ./layout
import ./nights { Night }
import ./units { pixel }

pub type App {
  pub readonly sky_number: u32,
  pub readonly game: Game,
  pub readonly camera: Int,  // the height at the top of the screen
  pub readonly is_paused: Bool = false,
  pub readonly card_side: Side = :keys,   // on a screen that can show only one
  pub readonly trouble: Trouble? = none,  // with the book, as of the last pause
  pub readonly news: News? = none,        // once a landing has been saved
  pub readonly page: Page? = none,        // while the book is open
}
  // The camera lags, but never so far that the yo-yo's rim is above it.
  claim @camera >= @game.yoyo.height + 2 * pixel

  // Only starting afresh changes which sky and night are being played, or from where.
  claim every pub method except [start] {
    @sky_number == old @sky_number
      and identical(@game.sky, old @game.sky)
      and @game.start_cloud == old @game.start_cloud
  }

// The clock is already running.
pub fn App.new(sky_number: u32, night: Night = 1, cloud: Size = 0) -> App {
  claim result.sky_number == sky_number
  claim identical(result.game, Game.new(layout.new_sky(sky_number, night), cloud))

  descent = Game.new(layout.new_sky(sky_number, night), cloud)
  App { sky_number, camera: best_camera(descent), game: descent }
}

// How the program opens. The instructions are a pause before the first tick.
pub fn App.at_instructions(sky_number: u32, night: Night, cloud: Size, file: BookFile) -> App {
  var opened = App.new(sky_number, night, cloud)
  opened.pause(file)
  opened
}

// On the string, the player needs to see both its cloud and the next one.
fn best_camera(descent: Game) -> Int {
  if descent.yoyo.state.is_hooked { return descent.cloud().height + 7 * pixel }
  descent.yoyo.height + 20 * pixel
}

pub fn App.night(self) -> Night { @game.sky.night }

// The night that a landing leads on to.
pub fn App.next_night(self) -> Night? {
  if @game.ending == :landed { Night.of(@night() + 1) } else { none }
}

pub fn App.is_playing(self) -> Bool { not @is_paused and @game.ending is none }

// The book is looked at afresh, so that the instructions can warn of any trouble.
pub fn App.pause(edit self, file: BookFile) {
  (@is_paused, @card_side, @trouble) = (true, :keys, file.trouble())
}

pub fn App.turn_card(edit self) {
  @card_side = if @card_side is :keys { :tricks } else { :keys }
}

pub fn App.open_book(edit self, file: BookFile) {
  records = file.read() catch trouble {
    @page = :no_book(trouble)
    return
  }

  @page = :bests(List.filled_by(nights.last, at => records.best(@sky_number, at + 1)))
}

pub fn App.close_book(edit self) { @page = none }

pub fn App.resume(edit self) { @is_paused = false }

pub fn App.start(edit self, sky_number: u32, night: Night, cloud: Size = 0) {
  claim @sky_number == sky_number
  claim identical(@game, Game.new(layout.new_sky(sky_number, night), cloud))

  self = App.new(sky_number, night, cloud)
}

pub fn App.act(edit self, action: Action) {
  claim if old @is_paused { identical(self, old self) }

  if @is_playing() { @game.act(action) }
}

// One tick of play. A landing is saved before its report is drawn.
pub fn App.tick(edit self, file: BookFile) {
  // The clock counts ticks of play, and a pause costs none.
  claim if not (old @is_paused) and old @game.ending is none {
    @game.now == old @game.now + 1
  } else {
    identical(self, old self)
  }

  // A landing from the first cloud is recorded once, in the tick that it happens, and under this
  // sky's number. No other is.
  spec can_set_record = old @game.ending is none and old @game.start_cloud == 0
  claim BookFile.record.calls.size == if can_set_record and @game.ending == :landed { 1 } else { 0 }
  claim before BookFile.record(_, number, descent) {
    number == old @sky_number and identical(descent.sky, old @game.sky)
  }

  claim never uses files except [BookFile.record]

  if not @is_playing() { return }
  @game.advance()
  @camera += (best_camera(@game) - @camera) / 6
  if @game.ending == :landed and not @game.is_practice() { @news = file.record(@sky_number, @game) }
}
