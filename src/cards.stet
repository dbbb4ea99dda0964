// The cards that are laid over the sky: the instructions, the report at the end, and a page of the
// record book.
import colors { ColorSupport }
import extra/tui { Frame, Style }
import ./book { News }
import ./book_file { Trouble }
import ./game { Game }
import ./gauges
import ./marks { Marks, Medal }
import ./nights { Night }
import ./tricks { Trick }
import ./units { second }

pub data Line { text: Text, is_heading: Bool }

// The title and the footnote are set into the box, since a full report leaves the smallest screen
// no row to spare.
pub data Card { title: Text = "", lines: List<Line>, footnote: Text = "" }

fn heading(text: Str) -> Line { Line { text, is_heading: true } }

fn line(text: Str) -> Line { Line { text, is_heading: false } }

fn game_title(sky_number: u32, night: Night) -> Text {
  "YO-YO DOWN THE SKY, no. {sky_number}, night {night}"
}

fn end_title(sky_number: u32, night: Night) -> Text { "Sky {sky_number}, night {night}" }

fn choices(has_begun: Bool) -> Text {
  (if has_begun { "Enter goes on" } else { "Enter starts" }) + " · b shows the book"
}

fn trick_lines() -> List<Line> {
  Trick.all.map(trick => line("★ {trick.title.pad_end(15)}{trick.how}"))
}

table reason(trouble: Trouble) -> Str {
  :no_home    => "no --book, and no home folder"
  :no_folder  => "the book's folder is missing"
  :unreadable => "the book can't be read"
}

// It takes the blank row under the title, since the smallest screen has no room for a longer title.
fn saving_line(descent: Game, trouble: Trouble?) -> Line {
  if descent.is_practice() {
    return line("Practice from cloud {descent.start_cloud + 1}. A landing won't be saved.")
  }

  line(if trouble is some(found) { "A landing won't be saved: {reason(found)}." } else { "" })
}

pub fn instructions(sky_number: u32, descent: Game, trouble: Trouble?) -> Card {
  (night, has_begun) = (descent.sky.night, descent.now > 0)
  state = if has_begun { "paused" } else { "reach the child by bedtime" }
  keys: List<Line> = [
    heading("{game_title(sky_number, night)}: {state}"),
    saving_line(descent, trouble),
    line("↓      unwind, and turn the fall into spin; again to let go"),
    line("↑      spend spin on climbing back"),
    line("← →    spend spin on a scoot, or on a leap from the top"),
    line("Space  hook a new cloud, once spin has wound the string in"),
    line(""),
    line("Birds knock you off, pink clouds dissolve, and ~~> is a gust."),
    line(""),
  ]

  Card { lines: keys + trick_lines() + [line(""), heading(choices(has_begun))] }
}

// A screen that has no room for all of the instructions shows them a side at a time.
pub type Side = keys | tricks

pub fn side_of_instructions(side: Side, sky_number: u32, descent: Game, trouble: Trouble?) -> Card {
  (night, has_begun) = (descent.sky.night, descent.now > 0)
  top = heading(game_title(sky_number, night) + if has_begun { ": paused" } else { "" })
  (body, other_side) = match side {
    :keys => (brief_key_lines(), "the tricks")
    :tricks => (trick_lines(), "the keys")
  }

  bottom = heading("{choices(has_begun)} · Tab shows {other_side}")
  Card { lines: [top, saving_line(descent, trouble)] + body + [line(""), bottom] }
}

fn brief_key_lines() -> List<Line> {
  [
    line("↓      unwind, turning fall into spin; again to let go"),
    line("↑      spend spin on climbing back"),
    line("← →    spend spin on a scoot, or on a leap from the top"),
    line("Space  hook a new cloud, once the string is wound in"),
    line(""),
    line("Get to the child's hand before bedtime. Birds knock you"),
    line("off, pink clouds dissolve, and ~~> is a gust."),
  ]
}

fn stopwatch(ticks: Int) -> Text {
  hundredths = ticks * 100 / second
  "{hundredths / 6000}:{(hundredths / 100 % 60).zero_pad(2)}.{(hundredths % 100).zero_pad(2)}"
}

expect stopwatch(0) == "0:00.00" and stopwatch(1499) == "0:59.96" and stopwatch(1501) == "1:00.04"

fn entry(title: Str, value: Str) -> Text { title.pad_end(24) + value.pad_start(6) }

fn new_bests(news: News) -> Text {
  kinds: List<(Bool, Text)> = [(news.time, "time"), (news.score, "score"), (news.medal, "medal")]
  names = kinds.filter_map(((is_new, name)) => if is_new { name } else { none })
  if names.is_empty() { "No new bests" } else { "New best: {names.join(", ")}" }
}

// `news` is none if the landing wasn't saved.
pub fn landing(sky_number: u32, descent: Game, news: News?) -> Card {
  earned = marks.of_landing(descent)
  birds = descent.birds_bumped.size.with_noun("bird", "birds")
  var lines: List<Line> = [
    heading(entry("Caught, in {stopwatch(earned.ticks)}!", earned.medal.title)),
    line("{descent.tumbles.with_noun("tumble", "tumbles")}, {birds} bumped"),
    line(entry("{marks.spare_seconds(descent)} s before bedtime", "{marks.time_points(descent)}")),
  ]

  for trick in Trick.all {
    count = descent.tricks.landed.count(landed => landed == trick)
    if count > 0 {
      lines.push(line(entry("★ {trick.title} ×{count}", "{count * trick.points}")))
    }
  }

  if descent.tricks.landed.is_empty() { lines.push(line("No tricks")) }
  lines.push(heading(entry("Score", "{earned.score}")))
  footnote = match news {
    some(bests) => new_bests(bests)
    none if descent.is_practice() => "From cloud {descent.start_cloud + 1}, so not saved"
    none => "This landing wasn't saved"
  }

  Card { title: end_title(sky_number, descent.sky.night), lines, footnote }
}

pub fn too_late(sky_number: u32, descent: Game) -> Card {
  lines: List<Line> = [
    heading("It's bedtime."),
    line("The yo-yo was at cloud {descent.last_cloud + 1} of {descent.sky.clouds.size}."),
    line("The child will look again tomorrow."),
  ]

  Card { title: end_title(sky_number, descent.sky.night), lines }
}

// One sky's page, with the bests of each night that has been won.
pub type Page = bests(List<Marks?>) | no_book(Trouble)

fn page_row(night: Str, bedtime: Str, bests: Str) -> Text {
  night.pad_end(7) + bedtime.pad_end(10) + bests
}

fn best_columns(time: Str, score: Str, medal: Str) -> Text {
  "{time.pad_end(7)}   {score.pad_start(5)}   {medal}"
}

pub fn book_page(sky_number: u32, page: Page) -> Card {
  var lines: List<Line> = [
    heading(page_row("Night", "Bedtime", best_columns("Time", "Score", "Medal"))),
  ]

  for night in 1..=nights.last {
    bests: Text = match page {
      :bests(all) => if all[night - 1] is some(best) {
        best_columns(stopwatch(best.ticks), "{best.score}", best.medal.title)
      } else {
        "no record"
      }
      :no_book(_) => "?"
    }

    bedtime = gauges.clock_face(nights.terms(night).bedtime)
    lines.push(line(page_row("{night}", bedtime, bests)))
  }

  lines.push(line(""))
  for medal in Medal.all { lines.push(line("{medal.title.pad_end(7)}{medal.how}")) }
  footnote = match page {
    :bests(_) => ""
    :no_book(:no_folder) => "The book's folder is missing"
    :no_book(:no_home | :unreadable) => "The book can't be read"
  }

  Card { title: "Sky {sky_number} in the record book", lines, footnote }
}

// The columns that it takes inside its box.
fn Card.width(self) -> Int {
  widest_line = @lines.map(row => row.text.char_count()).max() else 0
  max(widest_line, max(@title.char_count(), @footnote.char_count()) + 2)
}

// Whether there's room for a card and its box.
pub fn fits(frame: Frame, card: Card) -> Bool {
  card.lines.size + 2 <= frame.rows and card.width() + 4 <= frame.columns
}

fn edge(words: Str, width: Int) -> Text {
  if words.is_empty() { return "─".repeat(width + 2) }
  "─ {words} " + "─".repeat(width - words.char_count() - 1)
}

// Draws a card in a box. `across` and `down` say what percentage of the spare room comes before it.
pub fn draw(edit frame: Frame, card: Card, palette: ColorSupport, across: Int, down: Int) {
  plain = gauges.on_panel(:words, palette)
  bold = Style { ..gauges.on_panel(:gold, palette), bold: true }
  (lines, width) = (card.lines, card.width())
  left = max(frame.columns - width - 4, 0) * across / 100
  top = max(frame.rows - lines.size - 2, 0) * down / 100
  frame.put(left, top, "╭{edge(card.title, width)}╮", plain)
  for index, row in lines {
    frame.put(left, top + 1 + index, "│{" ".repeat(width + 2)}│", plain)
    frame.put(left + 2, top + 1 + index, row.text, if row.is_heading { bold } else { plain })
  }

  frame.put(left, top + 1 + lines.size, "╰{edge(card.footnote, width)}╯", plain)
}
