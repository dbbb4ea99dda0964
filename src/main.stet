// yoyo
//
// Takes over the terminal, and plays Yo-Yo Down the Sky until the player quits.
import cli
import io
import screen_io { ScreenIo }
import settings
import terminal
import extra/term_ui as ui
import ./app { App }
import ./book_file { BookFile }
import ./nights { Night }
import ./view

// Nothing is written but a landing.
claim never uses files except [files.read, App.tick]

// Clouds are counted from the top, as on the bedtime card.
type CloudNumber = Int where 1 <= it <= 15

// Get a yo-yo from the top of the sky to a child's hand before bedtime.
data Options {
  sky: u32 = 1,            // which sky to start in
  night: Night?,           // which night, if not the first that isn't yet won
  cloud: CloudNumber = 1,  // which cloud to start under, for practice
  book: cli.File?,         // the record book, if not .yoyo-book in the home folder
}

Options is cli.Cli {
  sky as "--sky N", night as "--night N", cloud as "--cloud N", book as "--book FILE"
}

// How long the program has to finish after a signal such as SIGTERM.
const time_to_stop = 5s

// Takes over the terminal, runs the view until it ends, and then puts the terminal back.
fn run_on_screen(edit app: App, file: BookFile) -> ui.Ending {
  (ending, received) = terminal.full_screen(time_to_stop, screen => with ScreenIo = screen.io() {
    (options, palette) = (ui.Options { uses_mouse: false }, ScreenIo.palette())
    ui.run(edit app, options, (edit draft, edit provider) => with ui.View = edit provider {
      view.show(edit draft, file, palette)
    })
  })

  // If a signal stopped the program, it exits by that signal once main has returned.
  if received is some(signal) { Signals.exit_with_signal(signal) }
  ending
}

fn book_at_home() -> Path? {
  settings.path("HOME/.yoyo-book") catch _ { none }
}

fn main() -> u8 {
  options = cli.read<Options>("yoyo") catch e { return cli.report(e) }
  file = BookFile { path: options.book?.path() else book_at_home() }
  night = options.night else file.opening_night(options.sky)
  var app = App.at_instructions(options.sky, night, options.cloud - 1, file)
  ending = run_on_screen(edit app, file) catch e {
    return io.report(1, "yoyo: can't use the terminal: {e}")
  }

  match ending {
    :quit => 0
    :interrupted => 130  // as a shell reports Ctrl-C
  }
}
