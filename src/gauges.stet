// The row of gauges above the sky.
import colors { ColorSupport }
import extra/tui { Run, Style }
import ./game { Game }
import ./inks { Ink }
import ./times
import ./units { second }
import ./yoyo { Yoyo, max_fall, max_spin, string_length }

// The columns that the line needs beside its bars, with four digits for the tricks' points.
const columns_of_words = 46

fn filled_cells(value: Int, full: Int, cells: Size) -> Int {
  proved require value >= 0 and full > 0 and cells >= 2

  // A bar is full just when the value is, and empty just when it's 0.
  claim (result == cells) == (value >= full) and (result == 0) == (value == 0)

  if value >= full { cells } else { (value * (cells - 1)).ceil_div(full) }
}

fn gauge(
  title: Str,
  value: Int,
  full: Int,
  cells: Size,
  ink: Ink,
  palette: ColorSupport,
) -> List<Run> {
  proved require value >= 0 and full > 0 and cells >= 2

  (filled, plain) = (filled_cells(value, full, cells), Ink.words.on_panel(palette))
  [
    Run { text: " {title} ", style: plain },
    Run { text: "■".repeat(filled), style: ink.on_panel(palette) },
    Run { text: "·".repeat(cells - filled), style: Style { ..plain, dim: true } },
  ]
}

pub fn of_game(descent: Game, columns: Size, palette: ColorSupport) -> List<Run> {
  (ticks, plain) = (descent.ticks_to_bedtime(), Ink.words.on_panel(palette))
  style = if ticks <= 20 * second {
    Style { ..Ink.alarm.on_panel(palette), bold: true }
  } else {
    plain
  }

  clock = Run { text: "BEDTIME {times.clock_face(ticks)} ", style }
  tricks = Run { text: "  TRICKS {descent.tricks.points()}", style: plain }
  [clock] + of_yoyo(descent.yoyo, columns, palette) + [tricks]
}

// The bars share the room that there is, from 6, 4 and 4 cells at 60 columns up to 15, 8 and 8.
fn of_yoyo(yoyo: Yoyo, columns: Size, palette: ColorSupport) -> List<Run> {
  room = (columns - columns_of_words).clamp(14, 31)
  short = room.ceil_div(4)
  gauge("SPIN", yoyo.spin, max_spin, room - 2 * short, :spin_gauge, palette)
    + gauge("SPEED", yoyo.fall + yoyo.glide, max_fall, short, :speed_gauge, palette)
    + gauge("WOUND", yoyo.wound, string_length, short, :wound_gauge, palette)
}

expect gauge("A", 0, 100, 4, :spin_gauge, :true_color)[1].text == ""
expect gauge("A", 1, 100, 4, :spin_gauge, :true_color)[1].text == "■"
expect gauge("A", 99, 100, 4, :spin_gauge, :true_color)[1].text == "■■■"
expect gauge("A", 250, 100, 4, :spin_gauge, :true_color)[1].text == "■■■■"
