// The card that shows at the opening, and in a pause.
import ./book_file { Trouble }
import ./card { Card, Line, heading, line }
import ./game { Game }
import ./nights { Night }
import ./tricks { Trick }

fn game_title(sky_number: u32, night: Night) -> Text {
  "YO-YO DOWN THE SKY, no. {sky_number}, night {night}"
}

fn choices(has_begun: Bool) -> Text {
  (if has_begun { "Enter goes on" } else { "Enter starts" }) + " · b shows the book"
}

fn trick_lines() -> List<Line> {
  Trick.all.map(trick => line("★ {trick.title.pad_end(15)}{trick.how}"))
}

table reason(trouble: Trouble) -> Str {
  :no_home    => "no --book, and no home folder"
  :no_folder  => "the book's folder is missing"
  :unreadable => "the book can't be read"
}

// It takes the blank row under the title, since the smallest screen has no room for a longer title.
fn saving_line(descent: Game, trouble: Trouble?) -> Line {
  if descent.is_practice() {
    return line("Practice from cloud {descent.start_cloud + 1}. A landing won't be saved.")
  }

  line(if trouble is some(found) { "A landing won't be saved: {reason(found)}." } else { "" })
}

pub fn whole(sky_number: u32, descent: Game, trouble: Trouble?) -> Card {
  (night, has_begun) = (descent.sky.night, descent.now > 0)
  state = if has_begun { "paused" } else { "reach the child by bedtime" }
  keys: List<Line> = [
    heading("{game_title(sky_number, night)}: {state}"),
    saving_line(descent, trouble),
    line("↓      unwind, and turn the fall into spin; again to let go"),
    line("↑      spend spin on climbing back"),
    line("← →    spend spin on a scoot, or on a leap from the top"),
    line("Space  hook a new cloud, once spin has wound the string in"),
    line(""),
    line("Birds knock you off, pink clouds dissolve, and ~~> is a gust."),
    line(""),
  ]

  Card { lines: keys + trick_lines() + [line(""), heading(choices(has_begun))] }
}

// A screen that has no room for all of the instructions shows them a side at a time.
pub type Side = keys | tricks

pub fn one_side(side: Side, sky_number: u32, descent: Game, trouble: Trouble?) -> Card {
  (night, has_begun) = (descent.sky.night, descent.now > 0)
  top = heading(game_title(sky_number, night) + if has_begun { ": paused" } else { "" })
  (body, other_side) = match side {
    :keys => (brief_key_lines(), "the tricks")
    :tricks => (trick_lines(), "the keys")
  }

  bottom = heading("{choices(has_begun)} · Tab shows {other_side}")
  Card { lines: [top, saving_line(descent, trouble)] + body + [line(""), bottom] }
}

fn brief_key_lines() -> List<Line> {
  [
    line("↓      unwind, turning fall into spin; again to let go"),
    line("↑      spend spin on climbing back"),
    line("← →    spend spin on a scoot, or on a leap from the top"),
    line("Space  hook a new cloud, once the string is wound in"),
    line(""),
    line("Get to the child's hand before bedtime. Birds knock you"),
    line("off, pink clouds dissolve, and ~~> is a gust."),
  ]
}
