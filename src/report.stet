// The cards at the end of a game: the report of a landing, and the one for bedtime.
import ./book { News }
import ./card { Card, Line, heading, line }
import ./game { Game }
import ./marks
import ./nights { Night }
import ./times { stopwatch }
import ./tricks { Trick }

fn end_title(sky_number: u32, night: Night) -> Text { "Sky {sky_number}, night {night}" }

fn entry(title: Str, value: Str) -> Text { title.pad_end(24) + value.pad_start(6) }

fn new_bests(news: News) -> Text {
  kinds: List<(Bool, Text)> = [(news.time, "time"), (news.score, "score"), (news.medal, "medal")]
  names = kinds.filter_map(((is_new, name)) => if is_new { name } else { none })
  if names.is_empty() { "No new bests" } else { "New best: {names.join(", ")}" }
}

// `news` is none if the landing wasn't saved.
pub fn landing(sky_number: u32, descent: Game, news: News?) -> Card {
  earned = marks.of_landing(descent)
  birds = descent.birds_bumped.size.with_noun("bird", "birds")
  var lines: List<Line> = [
    heading(entry("Caught, in {stopwatch(earned.ticks)}!", earned.medal.title)),
    line("{descent.tumbles.with_noun("tumble", "tumbles")}, {birds} bumped"),
    line(entry("{marks.spare_seconds(descent)} s before bedtime", "{marks.time_points(descent)}")),
  ]

  for trick in Trick.all {
    count = descent.tricks.counted.count(other => other == trick)
    if count > 0 {
      lines.push(line(entry("★ {trick.title} ×{count}", "{count * trick.points}")))
    }
  }

  if descent.tricks.counted.is_empty() { lines.push(line("No tricks")) }
  lines.push(heading(entry("Score", "{earned.score}")))
  footnote = match news {
    some(bests) => new_bests(bests)
    none if descent.is_practice() => "From cloud {descent.start_cloud + 1}, so not saved"
    none => "This landing wasn't saved"
  }

  Card { title: end_title(sky_number, descent.sky.night), lines, footnote }
}

pub fn too_late(sky_number: u32, descent: Game) -> Card {
  lines: List<Line> = [
    heading("It's bedtime."),
    line("The yo-yo was at cloud {descent.last_cloud + 1} of {descent.sky.clouds.size}."),
    line("The child will look again tomorrow."),
  ]

  Card { title: end_title(sky_number, descent.sky.night), lines }
}
