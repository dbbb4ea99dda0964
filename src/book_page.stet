// The card that shows one sky's page of the record book.
import ./book_file { Trouble }
import ./card { Card, Line, heading, line }
import ./marks { Marks, Medal }
import ./nights
import ./times { clock_face, stopwatch }

// One sky's page, with the bests of each night that has been won.
pub type Page = bests(List<Marks?>) | no_book(Trouble)

fn page_row(night: Str, bedtime: Str, bests: Str) -> Text {
  night.pad_end(7) + bedtime.pad_end(10) + bests
}

fn best_columns(time: Str, score: Str, medal: Str) -> Text {
  "{time.pad_end(7)}   {score.pad_start(5)}   {medal}"
}

pub fn of_sky(sky_number: u32, page: Page) -> Card {
  var lines: List<Line> = [
    heading(page_row("Night", "Bedtime", best_columns("Time", "Score", "Medal"))),
  ]

  for night in 1..=nights.last {
    bests: Text = match page {
      :bests(all) => if all[night - 1] is some(best) {
        best_columns(stopwatch(best.ticks), "{best.score}", best.medal.title)
      } else {
        "no record"
      }
      :no_book(_) => "?"
    }

    bedtime = clock_face(nights.terms(night).bedtime)
    lines.push(line(page_row("{night}", bedtime, bests)))
  }

  lines.push(line(""))
  for medal in Medal.all { lines.push(line("{medal.title.pad_end(7)}{medal.how}")) }
  footnote = match page {
    :bests(_) => ""
    :no_book(trouble) => trouble.footnote
  }

  Card { title: "Sky {sky_number} in the record book", lines, footnote }
}
