// The row of gauges above the sky.
import extra/tui { Color, Run, Style }
import ./game { Game }
import ./units { second }
import ./yoyo { Yoyo, max_fall, max_spin, string_length }

const panel: Color = :rgb(22, 20, 48)
pub const plain = Style { color: :rgb(214, 210, 236), background: panel }

// The columns that the line needs beside its bars, with four digits for the tricks' points.
const columns_of_words = 46

fn filled_cells(value: Int, full: Int, cells: Size) -> Int {
  proved require value >= 0 and full > 0 and cells >= 2

  // A bar is full just when the value is, and empty just when it's 0.
  claim (result == cells) == (value >= full) and (result == 0) == (value == 0)

  if value >= full { cells } else { (value * (cells - 1)).ceil_div(full) }
}

fn gauge(title: Str, value: Int, full: Int, cells: Size, color: Color) -> List<Run> {
  proved require value >= 0 and full > 0 and cells >= 2

  filled = filled_cells(value, full, cells)
  [
    Run { text: " {title} ", style: plain },
    Run { text: "■".repeat(filled), style: Style { ..plain, color } },
    Run { text: "·".repeat(cells - filled), style: Style { ..plain, dim: true } },
  ]
}

pub fn clock_face(ticks: Int) -> Text {
  seconds = ticks.ceil_div(second)
  "{seconds / 60}:{(seconds % 60).zero_pad(2)}"
}

pub fn of_game(descent: Game, columns: Size) -> List<Run> {
  ticks = descent.ticks_to_bedtime()
  style = if ticks <= 20 * second {
    Style { ..plain, color: :rgb(255, 110, 110), bold: true }
  } else {
    plain
  }

  clock = Run { text: "BEDTIME {clock_face(ticks)} ", style }
  tricks = Run { text: "  TRICKS {descent.tricks.points()}", style: plain }
  [clock] + of_yoyo(descent.yoyo, columns) + [tricks]
}

// The bars share the room that there is, from 6, 4 and 4 cells at 60 columns up to 15, 8 and 8.
fn of_yoyo(yoyo: Yoyo, columns: Size) -> List<Run> {
  room = (columns - columns_of_words).clamp(14, 31)
  short = room.ceil_div(4)
  gauge("SPIN", yoyo.spin, max_spin, room - 2 * short, :rgb(255, 205, 84))
    + gauge("SPEED", yoyo.fall + yoyo.glide, max_fall, short, :rgb(130, 200, 255))
    + gauge("WOUND", yoyo.wound, string_length, short, :rgb(132, 232, 160))
}

expect gauge("A", 0, 100, 4, :red)[1].text == ""
expect gauge("A", 1, 100, 4, :red)[1].text == "■"
expect gauge("A", 99, 100, 4, :red)[1].text == "■■■"
expect gauge("A", 250, 100, 4, :red)[1].text == "■■■■"
