// Reads a screen as a player would, knowing only what things look like.
import extra/tui { Color, Frame, Style }
import ./game { Game }
import ./sprites
import ./units { pixel }

pub data Cell { char: Char, style: Style }
pub type Cells = List<List<Cell>>

pub fn cells(frame: Frame) -> Cells {
  frame.runs().map(runs => {
    runs.flat_map(run => run.text.char_list().map(char => Cell { char, style: run.style }))
  })
}

// The colors of its upper and lower pixels.
pub fn Cell.halves(self) -> [Color; 2] {
  match @char {
    '█' => [@style.color, @style.color]
    '▀' => [@style.color, @style.background]
    '▄' => [@style.background, @style.color]
    else => [@style.background, @style.background]
  }
}

// Whether it's one of these colors, named as in the sprites.
fn is_one_of(color: Color, codes: [u8]) -> Bool { codes.any(code => color == sprites.paint(code)) }

pub fn is_bird_color(color: Color) -> Bool { is_one_of(color, "ko") }

pub fn Cell.has_bird_color(self) -> Bool { @halves().any(is_bird_color) }

pub fn Cell.has_yoyo_color(self) -> Bool { @halves().any(color => is_one_of(color, "rRYW")) }

// The first and last pixels that something covers, from the screen's top left.
pub data Extent { left: Int, right: Int, top: Int, bottom: Int }

// Nothing else has the color of the yo-yo's rim.
pub fn yoyo_in(screen: Cells) -> Extent {
  rim = sprites.paint('r')
  var across = List<Int>(), down = List<Int>()
  for row, line in screen {
    for column, cell in line {
      for half, color in cell.halves() {
        if color != rim { continue }
        across.push(column)
        down.push(2 * row + half)
      }
    }
  }

  if across.is_empty() { panic("the yo-yo is out of sight") }
  across.sort()
  down.sort()
  Extent {
    left: across[0],
    right: across[across.size - 1],
    top: down[0],
    bottom: down[down.size - 1],
  }
}

fn has_gust_under(screen: Cells, toy: Extent) -> Bool {
  screen[toy.bottom / 2 + 1..].first_items(4).any(line => {
    line[max(toy.left - 4, 0)..].first_items(13).any(cell => cell.char == '^')
  })
}

// The yo-yo is five pixels each way, and all of it shows unless a bird is flying in front.
pub fn expect_in_sight(screen: Cells, descent: Game) {
  toy = yoyo_in(screen)
  expect toy.right < screen[toy.top / 2].size - 1
  birds = descent.sky.birds_within(6 * pixel, descent.yoyo.x, descent.yoyo.height, descent.now)
  if birds.is_empty() {
    expect (toy.right - toy.left + 1, toy.bottom - toy.top + 1) == (5, 5)
  }

  expect has_gust_under(screen, toy) == (descent.yoyo.state is :carried)
}
