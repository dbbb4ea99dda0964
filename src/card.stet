// A box of words that's laid over the sky. What each card says is in a module of its own.
import colors { ColorSupport }
import extra/tui { Frame, Style }
import ./inks { Ink }

pub data Line { text: Text, is_heading: Bool }

// The title and the footnote are set into the box, since a full report leaves the smallest screen
// no row to spare.
pub data Card { title: Text = "", lines: List<Line>, footnote: Text = "" }

pub fn heading(text: Str) -> Line { Line { text, is_heading: true } }

pub fn line(text: Str) -> Line { Line { text, is_heading: false } }

// The columns that it takes inside its box.
fn Card.width(self) -> Int {
  widest_line = @lines.map(row => row.text.char_count()).max() else 0
  max(widest_line, max(@title.char_count(), @footnote.char_count()) + 2)
}

// Whether there's room for it and its box.
pub fn Card.fits(self, frame: Frame) -> Bool {
  @lines.size + 2 <= frame.rows and @width() + 4 <= frame.columns
}

fn edge(words: Str, width: Int) -> Text {
  if words.is_empty() { return "─".repeat(width + 2) }
  "─ {words} " + "─".repeat(width - words.char_count() - 1)
}

// `across` and `down` say what percentage of the spare room comes before it.
pub fn Card.draw(self, edit frame: Frame, palette: ColorSupport, across: Int = 50, down: Int = 50) {
  plain = Ink.words.on_panel(palette)
  bold = Style { ..Ink.heading.on_panel(palette), bold: true }
  width = @width()
  left = max(frame.columns - width - 4, 0) * across / 100
  top = max(frame.rows - @lines.size - 2, 0) * down / 100
  frame.put(left, top, "╭{edge(@title, width)}╮", plain)
  for index, row in @lines {
    frame.put(left, top + 1 + index, "│{" ".repeat(width + 2)}│", plain)
    frame.put(left + 2, top + 1 + index, row.text, if row.is_heading { bold } else { plain })
  }

  frame.put(left, top + 1 + @lines.size, "╰{edge(@footnote, width)}╯", plain)
}
