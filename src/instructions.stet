// The card that shows at the opening, and in a pause.
import extra/tui { Frame }
import ./book_file { Trouble }
import ./card { Card, Line, heading, line }
import ./game { Game }
import ./tricks { Trick }
import ./wording { Form, Wording }

// A screen that has no room for all of the instructions shows them a side at a time.
pub type Side = keys | tricks

const key_help: List<Wording> = [
  Wording {
    full: "↓      unwind, and turn the fall into spin; again to let go",
    brief: "↓      unwind, turning fall into spin; again to let go",
  },
  Wording { full: "↑      spend spin on climbing back" },
  Wording { full: "← →    spend spin on a scoot, or on a leap from the top" },
  Wording {
    full: "Space  hook a new cloud, once spin has wound the string in",
    brief: "Space  hook a new cloud, once the string is wound in",
  },
]

// The brief title has no room for the goal, so that comes here instead.
const about_the_sky = Wording {
  full: "Birds knock you off, pink clouds dissolve, and ~~> is a gust.",
  brief: """
    Get to the child's hand before bedtime. Birds knock you
    off, pink clouds dissolve, and ~~> is a gust.
    """,
}

fn has_begun(descent: Game) -> Bool { descent.now > 0 }

fn title(sky_number: u32, descent: Game) -> Wording {
  name = "YO-YO DOWN THE SKY, no. {sky_number}, night {descent.sky.night}"
  if has_begun(descent) {
    Wording { full: "{name}: paused" }
  } else {
    Wording { full: "{name}: reach the child by bedtime", brief: name }
  }
}

// It takes the blank row under the title, since the smallest screen has no room for a longer title.
fn saving_line(descent: Game, trouble: Trouble?) -> Line {
  if descent.is_practice() {
    return line("Practice from cloud {descent.start_cloud + 1}. A landing won't be saved.")
  }

  line(if trouble is some(found) { "A landing won't be saved: {found.reason}." } else { "" })
}

fn key_lines(form: Form) -> List<Line> {
  keys = key_help.map(key => line(key.in_form(form)))
  keys + [line("")] + about_the_sky.in_form(form).lines().map(text => line(text))
}

fn trick_lines() -> List<Line> {
  Trick.all.map(trick => line("★ {trick.title.pad_end(15)}{trick.how}"))
}

// The whole card if there's room for it in `frame`, and otherwise this side of it.
pub fn for_frame(
  frame: Frame,
  side: Side,
  sky_number: u32,
  descent: Game,
  trouble: Trouble?,
) -> Card {
  (name, warning) = (title(sky_number, descent), saving_line(descent, trouble))
  choices = "Enter {if has_begun(descent) { "goes on" } else { "starts" }} · b shows the book"
  whole = lay_out(name.full, warning, key_lines(:full) + [line("")] + trick_lines(), choices)
  if whole.fits(frame) { return whole }

  (body, other_side) = match side {
    :keys => (key_lines(:brief), "the tricks")
    :tricks => (trick_lines(), "the keys")
  }

  lay_out(name.in_form(:brief), warning, body, "{choices} · Tab shows {other_side}")
}

fn lay_out(name: Str, warning: Line, body: List<Line>, choices: Str) -> Card {
  top: List<Line> = [heading(name), warning]
  Card { lines: top + body + [line(""), heading(choices)] }
}
