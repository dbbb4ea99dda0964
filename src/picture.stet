// A window on the sky, drawn with two square pixels in each of the terminal's cells.
import colors { ColorSupport }
import extra/tui { Color, Frame, Style }
import ./inks { Ink, Shade }

// A letter is thinner than a pixel, and takes a whole cell.
data Letter { char: Char, ink: Ink }
data Cell { upper: Ink? = none, lower: Ink? = none, letter: Letter? = none }

// `left` and `top` place its top left pixel in the sky, where heights go upward.
pub type Picture {
  pub readonly columns: Size,
  pub readonly rows: Size,
  pub readonly left: Int,
  pub readonly top: Int,
  cells: List<Cell>,
}

pub fn Picture.new(columns: Size, rows: Size, left: Int, top: Int) -> Picture {
  Picture { columns, rows, left, top, cells: List.filled(columns * rows, Cell {}) }
}

fn Picture.cell_at(self, x: Int, height: Int) -> Int? {
  (column, row) = (x - @left, (@top - height).floor_div(2))
  if 0 <= column < @columns and 0 <= row < @rows { row * @columns + column } else { none }
}

// Whatever falls outside the window is left out, here and below.
pub fn Picture.dot(edit self, x: Int, height: Int, ink: Ink) {
  at = @cell_at(x, height) else return
  is_upper = (@top - height) % 2 == 0
  edit cell = @cells[at]
  if is_upper { cell.upper = ink } else { cell.lower = ink }
  cell.letter = none
}

pub fn Picture.write(edit self, x: Int, height: Int, text: Str, ink: Ink) {
  for offset, char in text.char_list() {
    if @cell_at(x + offset, height) is some(at) { @cells[at].letter = Letter { char, ink } }
  }
}

// Rows of pixels, from the top. One that has no ink is left clear.
pub type Sprite = List<List<Ink?>>

// Draws a sprite from its top left pixel.
pub fn Picture.stamp(edit self, x: Int, height: Int, sprite: Sprite) {
  for down, line in sprite {
    for across, spot in line {
      if spot is some(ink) { @dot(x + across, height - down, ink) }
    }
  }
}

// The backdrop is only ever a background, so that shapes still show on a terminal with no colors.
fn Cell.look(self, palette: ColorSupport, backdrop: Color) -> (Char, Style) {
  halves = (@upper?.color(palette), @lower?.color(palette))
  if @letter is some(letter) {
    background = if halves is (some(upper), some(_)) { upper } else { backdrop }
    return (letter.char, Style { color: letter.ink.color(palette), background })
  }

  match halves {
    (none, none) => (' ', Style { background: backdrop })
    (some(upper), none) => ('▀', Style { color: upper, background: backdrop })
    (none, some(lower)) => ('▄', Style { color: lower, background: backdrop })
    (some(upper), some(lower)) =>
      (if upper == lower { '█' } else { '▀' }, Style { color: upper, background: lower })
  }
}

// `shade_of` gives the sky's shade behind each row.
pub fn Picture.show(self, edit frame: Frame, palette: ColorSupport, shade_of: fn(Int) -> Shade) {
  for row in 0..@rows {
    behind = inks.sky_color(shade_of(row), palette)
    for column in 0..@columns {
      (char, style) = @cells[row * @columns + column].look(palette, behind)
      frame.put(column, row, "{char}", style)
    }
  }
}

test "pixels pair up in cells, and what's outside is left out" {
  var picture = Picture.new(4, 2, left: 10, top: 50), frame = Frame.new((4, 2))
  sprite: Sprite = ["#####", "##.#.", "#.##.", "#...."].map(row => {
    row.char_list().map(char => if char == '#' { Ink.cloud } else { none })
  })

  picture.stamp(9, 51, sprite)
  picture.write(12, 47, "abc", :words)
  picture.show(edit frame, :true_color, _ => [0, 0, 255])
  expect frame.text().lines().map(line => line.trim_end()) == ["▀▄█", "  ab"]
}
