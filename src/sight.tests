// Reads a screen as a player would, knowing only what things look like.
import extra/tui { Color, Frame, Style }
import ./game { Game }
import ./sprites
import ./units { pixel }

pub data Cell { char: Char, style: Style }
pub type Cells = List<List<Cell>>

pub fn cells(frame: Frame) -> Cells {
  frame.runs().map(runs => {
    runs.flat_map(run => run.text.char_list().map(char => Cell { char, style: run.style }))
  })
}

// The colors of its upper and lower pixels.
fn Cell.halves(self) -> [Color; 2] {
  match @char {
    '█' => [@style.color, @style.color]
    '▀' => [@style.color, @style.background]
    '▄' => [@style.background, @style.color]
    else => [@style.background, @style.background]
  }
}

// The first and last pixels that something covers, from the screen's top left.
pub data Extent { left: Int, right: Int, top: Int, bottom: Int }

// Nothing else has the color of the yo-yo's rim.
pub fn find_yoyo(screen: Cells) -> Extent? {
  rim = sprites.paint('r')
  var across = List<Int>(), down = List<Int>()
  for row, line in screen {
    for column, cell in line {
      for half, color in cell.halves() {
        if color != rim { continue }
        across.push(column)
        down.push(2 * row + half)
      }
    }
  }

  Extent {
    left: try across.min(),
    right: try across.max(),
    top: try down.min(),
    bottom: try down.max(),
  }
}

fn has_gust_under(screen: Cells, toy: Extent) -> Bool {
  screen[toy.bottom / 2 + 1..].first_items(4).any(line => {
    line[max(toy.left - 4, 0)..].first_items(13).any(cell => cell.char == '^')
  })
}

// The yo-yo is five pixels each way, and all of it shows unless a bird is flying in front.
pub fn expect_in_sight(screen: Cells, descent: Game) {
  seen = find_yoyo(screen)
  expect seen is not none
  toy = seen else return
  expect toy.right < screen[0].size - 1
  if descent.sky.birds_within(6 * pixel, descent.yoyo.x, descent.yoyo.height, descent.now)
      .is_empty() {
    expect (toy.right - toy.left + 1, toy.bottom - toy.top + 1) == (5, 5)
  }

  expect has_gust_under(screen, toy) == (descent.yoyo.state is :carried)
}
