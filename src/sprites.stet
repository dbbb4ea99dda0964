// The pictures. Each letter is a pixel, whose color is in `paint`.
import extra/tui { Color }

pub table paint(code: u8) -> Color? {
  'r'  => :rgb(204, 32, 56)
  'R'  => :rgb(250, 70, 70)
  'Y'  => :rgb(255, 214, 80)
  'W'  => :rgb(255, 255, 255)
  'c'  => :rgb(238, 234, 250)
  's'  => :rgb(196, 186, 226)
  else => none
}

// The stripe turns through these.
pub const yoyo: [[Str; 5]; 4] = [
  [".rYr.", "rRYRr", "rRWRr", "rRYRr", ".rYr."],
  [".rrr.", "rRRYr", "rRWRr", "rYRRr", ".rrr."],
  [".rrr.", "rRRRr", "YYWYY", "rRRRr", ".rrr."],
  [".rrr.", "rYRRr", "rRWRr", "rRRYr", ".rrr."],
]

pub const cloud: [Str; 5] = [
  "......WWWW.........",
  "..WW.WWccccc.WWW...",
  ".WccWccccccccccccc.",
  "ccccccccccccccccccs",
  ".sssssssssssssssss.",
]

pub const rainbow: [Color; 4] = [
  :rgb(255, 140, 160),
  :rgb(255, 214, 120),
  :rgb(140, 226, 170),
  :rgb(150, 170, 255),
]
