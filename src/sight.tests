// Reads a screen as a player would, knowing only what things look like.
import colors { ColorSupport }
import extra/tui { Color, Frame, Style }
import ./game { Game }
import ./inks { Ink }
import ./units { pixel }

pub data Cell { char: Char, style: Style }
pub type Cells = List<List<Cell>>

pub fn cells(frame: Frame) -> Cells {
  frame.runs().map(runs => {
    runs.flat_map(run => run.text.char_list().map(char => Cell { char, style: run.style }))
  })
}

// Has a test run once for each kind of terminal that has colors.
pub fn any_palette() -> ColorSupport { each(:ansi16, :ansi256, :true_color) }

// What a terminal with these colors makes of a frame.
pub fn on_terminal(frame: Frame, palette: ColorSupport) -> Cells {
  var display = tui.Display.new(tui.Modes { palette })
  var pane = tui.Pane.new(frame.columns, frame.rows, 0)
  _ = pane.push(display.draw(frame).bytes)
  cells(pane.frame(0))
}

// The colors of its upper and lower pixels.
pub fn Cell.halves(self) -> [Color; 2] {
  match @char {
    '█' => [@style.color, @style.color]
    '▀' => [@style.color, @style.background]
    '▄' => [@style.background, @style.color]
    else => [@style.background, @style.background]
  }
}

pub const yoyo_inks: List<Ink> = [:yoyo_rim, :yoyo_body, :yoyo_stripe, :yoyo_axle]
pub const cloud_inks: List<Ink> = [:cloud_top, :cloud, :cloud_shadow]
pub const bird_inks: List<Ink> = [:bird, :bird_belly, :beak]

// Whether it's how one of these inks looks in full color.
pub fn is_one_of(color: Color, wanted: [Ink]) -> Bool { wanted.any(ink => color == ink.full) }

// A belly is left out, since clouds and the yo-yo have its white too.
pub fn is_bird_color(color: Color) -> Bool { is_one_of(color, [:bird, :beak]) }

pub fn Cell.has_bird_color(self) -> Bool { @halves().any(is_bird_color) }

pub fn Cell.has_yoyo_color(self) -> Bool { @halves().any(color => is_one_of(color, yoyo_inks)) }

// The first and last pixels that something covers, from the screen's top left.
pub data Extent { left: Int, right: Int, top: Int, bottom: Int }

// Nothing else has the color of the yo-yo's rim.
pub fn yoyo_in(screen: Cells) -> Extent {
  rim = Ink.yoyo_rim.full
  var across = List<Int>(), down = List<Int>()
  for row, line in screen {
    for column, cell in line {
      for half, color in cell.halves() {
        if color != rim { continue }
        across.push(column)
        down.push(2 * row + half)
      }
    }
  }

  if across.is_empty() { panic("the yo-yo is out of sight") }
  across.sort()
  down.sort()
  Extent {
    left: across[0],
    right: across[across.size - 1],
    top: down[0],
    bottom: down[down.size - 1],
  }
}

fn has_gust_under(screen: Cells, toy: Extent) -> Bool {
  screen[toy.bottom / 2 + 1..].first_items(4).any(line => {
    line[max(toy.left - 4, 0)..].first_items(13).any(cell => cell.char == '^')
  })
}

// The yo-yo is five pixels each way, and all of it shows unless a bird is flying in front.
pub fn expect_in_sight(screen: Cells, descent: Game) {
  toy = yoyo_in(screen)
  expect toy.right < screen[toy.top / 2].size - 1
  birds = descent.sky.birds_within(6 * pixel, descent.yoyo.x, descent.yoyo.height, descent.now)
  if birds.is_empty() {
    expect (toy.right - toy.left + 1, toy.bottom - toy.top + 1) == (5, 5)
  }

  expect has_gust_under(screen, toy) == (descent.yoyo.state is :carried)
}

// A card with its box, and the column and row of its top left corner.
pub data SeenCard { left: Int, top: Int, rows: Cells }

// The card that's showing, if one is. It has to have all four of its sides.
pub fn card_in(screen: Cells) -> SeenCard? {
  (left, top) = try place_of('╭', screen)
  (right, bottom) = place_of('╯', screen) else panic("the card is cut off")
  for line in screen[top + 1..bottom] { expect line[left].char == '│' and line[right].char == '│' }
  SeenCard { left, top, rows: screen[top..=bottom].map(line => copy line[left..=right]) }
}

fn place_of(char: Char, screen: Cells) -> (Int, Int)? {
  for row, line in screen {
    if line.find_where(cell => cell.char == char) is some(column) { return (column, row) }
  }

  none
}

// The lines inside the box of a card that has to be showing.
pub fn card_lines(frame: Frame) -> List<Text> {
  card = card_in(cells(frame)) else panic("there's no card in {frame.text()}")
  card.rows[1..card.rows.size - 1].map(line => {
    line[1..line.size - 1].map(cell => "{cell.char}").join("").trim()
  })
}

pub fn with_single_spaces(line: Str) -> Text { line.words().map(word => "{word}").join(" ") }

// xterm's own values for its first 16 colors.
const xterm_colors: [Int; 16] = [
  0x000000, 0xcd0000, 0x00cd00, 0xcdcd00, 0x0000ee, 0xcd00cd, 0x00cdcd, 0xe5e5e5,
  0x7f7f7f, 0xff0000, 0x00ff00, 0xffff00, 0x5c5cff, 0xff00ff, 0x00ffff, 0xffffff,
]

fn numbered_channels(number: Int) -> [Int; 3] {
  if number >= 232 { return [8 + 10 * (number - 232); 3] }
  if number < 16 {
    rgb = xterm_colors[number]
    return [rgb >> 16, (rgb >> 8) & 255, rgb & 255]
  }

  (levels, at) = ([0, 95, 135, 175, 215, 255], number - 16)
  [levels[at / 36], levels[at / 6 % 6], levels[at % 6]]
}

fn channels(color: Color) -> [Int; 3] {
  named: [Color; 8] = [:black, :red, :green, :yellow, :blue, :magenta, :cyan, :white]
  match color {
    :rgb(red, green, blue) => [red, green, blue]
    :numbered(number) => numbered_channels(number)
    else => numbered_channels(named.find(color) else panic("it's left to the terminal's theme"))
  }
}

fn luminance(color: Color) -> F64 {
  light = channels(color).map(channel => colors.srgb_to_linear(F64(channel) / 255.0))
  0.2126 * light[0] + 0.7152 * light[1] + 0.0722 * light[2]
}

// How many times brighter one color looks than another, as the web's accessibility guidelines have
// it. They ask for 4.5 in text.
pub fn contrast(color: Color, behind: Color) -> F64 {
  (luminance(color) + 0.05) / (luminance(behind) + 0.05)
}

// The top and bottom lines, and any card, are light on dark.
pub fn expect_legible(screen: Cells) {
  var words: Cells = [screen[0], screen[screen.size - 1]]
  if card_in(screen) is some(card) { words.extend(card.rows) }
  for line in words {
    for cell in line {
      if cell.char != ' ' {
        expect contrast(cell.style.color, cell.style.background) >= 4.5
      }
    }
  }
}

// Like `halves`, but a letter counts as both.
fn Cell.marks(self) -> [Color; 2] {
  if @char is ' ' | '█' | '▀' | '▄' { @halves() } else { [@style.color, @style.color] }
}

// A pixel or a letter, as some terminal shows it.
pub data Mark { color: Color, sky: Color }

// A shape needs less contrast than a word does.
pub fn Mark.is_plain_to_see(self) -> Bool {
  max(contrast(@color, @sky), contrast(@sky, @color)) >= 1.8
}

// How some things look on `screen`. They're found by their colors in `full`, which is the same
// moment in full color.
pub fn marks_of(screen: Cells, full: Cells, is_wanted: fn(Color) -> Bool) -> List<Mark> {
  var marks = List<Mark>()
  for row, line in full {
    bare = line.find_where(cell => cell.char == ' ') else continue
    for column, cell in line {
      for half, color in cell.marks() {
        if color == line[bare].style.background or not is_wanted(color) { continue }
        shown = screen[row]
        marks.push(Mark { color: shown[column].marks()[half], sky: shown[bare].style.background })
      }
    }
  }

  marks
}
