// Draws the sky and everything in it.
import extra/tui { Color, Frame }
import ./picture { Picture }
import ./units { pixel }
import ./yoyo { Yoyo }

const string_color: Color = :rgb(255, 244, 214)

// The stripe turns through these.
const yoyo_sprites: [[Str; 5]; 4] = [
  [".rYr.", "rRYRr", "rRWRr", "rRYRr", ".rYr."],
  [".rrr.", "rRRYr", "rRWRr", "rYRRr", ".rrr."],
  [".rrr.", "rRRRr", "YYWYY", "rRRRr", ".rrr."],
  [".rrr.", "rYRRr", "rRWRr", "rRRYr", ".rrr."],
]

table paint(code: u8) -> Color? {
  'r'  => :rgb(204, 32, 56)
  'R'  => :rgb(250, 70, 70)
  'Y'  => :rgb(255, 214, 80)
  'W'  => :rgb(255, 255, 255)
  else => none
}

fn pixels(length: Int) -> Int { length.floor_div(pixel) }

pub fn draw(edit frame: Frame, yoyo: Yoyo, now: Int) {
  top = pixels(yoyo.height + yoyo.unwound) + 7
  var picture = Picture.new(frame.columns, frame.rows, pixels(yoyo.x) - frame.columns / 2, top)
  draw_yoyo(edit picture, yoyo, now)
  picture.show(edit frame, _ => :rgb(70, 110, 190))
}

fn draw_yoyo(edit picture: Picture, yoyo: Yoyo, now: Int) {
  (x, height) = (pixels(yoyo.x), pixels(yoyo.height))
  for along in height + 3..pixels(yoyo.height + yoyo.unwound) + 3 {
    picture.write(x, along, "│", string_color)
  }

  turn = if yoyo.spin == 0 { 0 } else if yoyo.spin < 8 * pixel { now / 3 } else { now }
  picture.stamp(x - 2, height + 2, yoyo_sprites[turn % 4], paint)
}
