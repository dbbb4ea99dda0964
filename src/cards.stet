// The cards that are laid over the sky: the instructions, and the report at the end.
import extra/tui { Frame, Run, Style }
import ./game { Game }
import ./gauges { plain }
import ./tricks { Trick }
import ./units { second }

const points_per_spare_second = 10
const heading_style = Style { ..plain, color: :rgb(255, 205, 84), bold: true }

fn heading(text: Str) -> Run { Run { text, style: heading_style } }

fn line(text: Str) -> Run { Run { text, style: plain } }

fn game_title(sky_number: u32) -> Text { "YO-YO DOWN THE SKY, no. {sky_number}" }

fn enter_choice(has_begun: Bool) -> Str {
  if has_begun { "Enter goes on" } else { "Enter starts" }
}

fn trick_lines() -> List<Run> {
  Trick.all.map(trick => line("★ {trick.title.pad_end(15)}{trick.how}"))
}

pub fn instructions(sky_number: u32, has_begun: Bool) -> List<Run> {
  state = if has_begun { "paused" } else { "get to the child's hand before bedtime" }
  keys: List<Run> = [
    heading("{game_title(sky_number)}: {state}"),
    line(""),
    line("↓      unwind, and turn the fall into spin; again to let go"),
    line("↑      spend spin on climbing back"),
    line("← →    spend spin on a scoot, or on a leap from the top"),
    line("Space  hook a new cloud, once spin has wound the string in"),
    line(""),
    line("Birds knock you off, pink clouds dissolve, and ~~> is a gust."),
    line(""),
  ]

  keys + trick_lines() + [line(""), heading(enter_choice(has_begun))]
}

// A screen that has no room for all of the instructions shows them a side at a time.
pub type Side = keys | tricks

pub fn side_of_instructions(side: Side, sky_number: u32, has_begun: Bool) -> List<Run> {
  top = heading(game_title(sky_number) + if has_begun { ": paused" } else { "" })
  (body, other_side) = match side {
    :keys => (brief_key_lines(), "the tricks")
    :tricks => (trick_lines(), "the keys")
  }

  bottom = heading("{enter_choice(has_begun)} · Tab shows {other_side}")
  [top, line("")] + body + [line(""), bottom]
}

fn brief_key_lines() -> List<Run> {
  [
    line("↓      unwind, turning fall into spin; again to let go"),
    line("↑      spend spin on climbing back"),
    line("← →    spend spin on a scoot, or on a leap from the top"),
    line("Space  hook a new cloud, once the string is wound in"),
    line(""),
    line("Get to the child's hand before bedtime. Birds knock you"),
    line("off, pink clouds dissolve, and ~~> is a gust."),
  ]
}

fn stopwatch(ticks: Int) -> Text {
  hundredths = ticks * 100 / second
  "{hundredths / 6000}:{(hundredths / 100 % 60).zero_pad(2)}.{(hundredths % 100).zero_pad(2)}"
}

expect stopwatch(0) == "0:00.00" and stopwatch(1499) == "0:59.96" and stopwatch(1501) == "1:00.04"

fn entry(title: Str, points: Int) -> Text { title.pad_end(24) + "{points}".pad_start(6) }

pub fn landing(descent: Game) -> List<Run> {
  spare_seconds = descent.ticks_to_bedtime() / second
  time_points = spare_seconds * points_per_spare_second
  birds = descent.birds_bumped.size.with_noun("bird", "birds")
  var lines: List<Run> = [
    heading("Caught, in {stopwatch(descent.now)}!"),
    line("{descent.tumbles.with_noun("tumble", "tumbles")}, {birds} bumped"),
    line(entry("{spare_seconds} s before bedtime", time_points)),
  ]

  for trick in Trick.all {
    count = descent.tricks.landed.count(landed => landed == trick)
    if count > 0 {
      lines.push(line(entry("★ {trick.title} ×{count}", count * trick.points)))
    }
  }

  if descent.tricks.landed.is_empty() { lines.push(line("No tricks")) }
  lines + [heading(entry("Score", time_points + descent.tricks.points()))]
}

pub fn too_late(descent: Game) -> List<Run> {
  [
    heading("It's bedtime."),
    line("The yo-yo was at cloud {descent.last_cloud + 1} of {descent.sky.clouds.size}."),
    line("The child will look again tomorrow."),
  ]
}

// Whether there's room for a card and its box.
pub fn fits(frame: Frame, lines: [Run]) -> Bool {
  lines.size + 2 <= frame.rows and lines.all(run => run.text.char_count() + 4 <= frame.columns)
}

// Draws a card in a box. `across` and `down` say what percentage of the spare room comes before it.
pub fn draw(edit frame: Frame, lines: [Run], across: Int, down: Int) {
  width = lines.map(run => run.text.char_count()).max() else return
  left = max(frame.columns - width - 4, 0) * across / 100
  top = max(frame.rows - lines.size - 2, 0) * down / 100
  edge = "─".repeat(width + 2)
  frame.put(left, top, "╭{edge}╮", plain)
  for index, run in lines {
    frame.put(left, top + 1 + index, "│{" ".repeat(width + 2)}│", plain)
    frame.put(left + 2, top + 1 + index, run.text, run.style)
  }

  frame.put(left, top + 1 + lines.size, "╰{edge}╯", plain)
}
