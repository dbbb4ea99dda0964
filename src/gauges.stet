// The row of gauges above the sky.
import extra/tui { Color, Run, Style }
import ./game { Game, bedtime }
import ./units { second }
import ./yoyo { Yoyo, max_fall, max_spin, string_length }

const panel: Color = :rgb(22, 20, 48)
pub const plain = Style { color: :rgb(214, 210, 236), background: panel }

// A bar is full only when the value is, and empty only when it's 0.
fn gauge(title: Str, value: Int, full: Int, cells: Size, color: Color) -> List<Run> {
  filled = if value >= full { cells } else { (value * (cells - 1)).ceil_div(full) }
  [
    Run { text: " {title} ", style: plain },
    Run { text: "■".repeat(filled), style: Style { ..plain, color } },
    Run { text: "·".repeat(cells - filled), style: Style { ..plain, dim: true } },
  ]
}

pub fn of_game(descent: Game) -> List<Run> {
  seconds = (bedtime - descent.now).ceil_div(second)
  style = if seconds <= 20 {
    Style { ..plain, color: :rgb(255, 110, 110), bold: true }
  } else {
    plain
  }

  clock = Run { text: "BEDTIME {seconds / 60}:{(seconds % 60).zero_pad(2)} ", style }
  tricks = Run { text: "  TRICKS {descent.tricks.points()}", style: plain }
  [clock] + of_yoyo(descent.yoyo) + [tricks]
}

fn of_yoyo(yoyo: Yoyo) -> List<Run> {
  gauge("SPIN", yoyo.spin, max_spin, 15, :rgb(255, 205, 84))
    + gauge("SPEED", yoyo.fall + yoyo.glide, max_fall, 8, :rgb(130, 200, 255))
    + gauge("WOUND", yoyo.wound, string_length, 8, :rgb(132, 232, 160))
}

expect gauge("A", 0, 100, 4, :red)[1].text == ""
expect gauge("A", 1, 100, 4, :red)[1].text == "■"
expect gauge("A", 99, 100, 4, :red)[1].text == "■■■"
expect gauge("A", 250, 100, 4, :red)[1].text == "■■■■"
