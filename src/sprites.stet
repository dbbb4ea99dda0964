// The pictures. Each letter is a pixel, whose color is in `paint`.
import extra/tui { Color }

pub table paint(code: u8) -> Color? {
  'r'  => :rgb(204, 32, 56)
  'R'  => :rgb(250, 70, 70)
  'Y'  => :rgb(255, 214, 80)
  'W'  => :rgb(255, 255, 255)
  'c'  => :rgb(238, 234, 250)
  's'  => :rgb(196, 186, 226)
  'k'  => :rgb(16, 12, 28)
  'o'  => :rgb(255, 160, 40)
  'f'  => :rgb(232, 176, 132)
  'h'  => :rgb(110, 62, 36)
  'p'  => :rgb(110, 200, 250)
  'm'  => :rgb(250, 240, 200)
  'b'  => :rgb(150, 62, 66)
  'w'  => :rgb(206, 178, 156)
  'g'  => :rgb(52, 132, 88)
  'G'  => :rgb(84, 170, 96)
  else => none
}

// The stripe turns through these.
pub const yoyo: [[Str; 5]; 4] = [
  [".rYr.", "rRYRr", "rRWRr", "rRYRr", ".rYr."],
  [".rrr.", "rRRYr", "rRWRr", "rYRRr", ".rrr."],
  [".rrr.", "rRRRr", "YYWYY", "rRRRr", ".rrr."],
  [".rrr.", "rYRRr", "rRWRr", "rRRYr", ".rrr."],
]

pub const cloud: [Str; 5] = [
  "......WWWW.........",
  "..WW.WWccccc.WWW...",
  ".WccWccccccccccccc.",
  "ccccccccccccccccccs",
  ".sssssssssssssssss.",
]

pub const rainbow: [Color; 4] = [
  :rgb(255, 140, 160),
  :rgb(255, 214, 120),
  :rgb(140, 226, 170),
  :rgb(150, 170, 255),
]

pub const bird_flying_right: [[Str; 4]; 2] = [
  [".kk....", "..kk.k.", "kkkkkko", "..WWW.."],
  [".......", ".....k.", "kkkkkko", ".kkWW.."],
]

pub const bird_flying_left: [[Str; 4]; 2] = [
  ["....kk.", ".k.kk..", "okkkkkk", "..WWW.."],
  [".......", ".k.....", "okkkkkk", "..WWkk."],
]

// The hand is at the top left.
pub const child: [Str; 14] = [
  "fff......",
  ".f..hhh..",
  ".p.hhhhh.",
  ".p.kfkfh.",
  ".p.ffffh.",
  ".pp.fRf..",
  "..pppppp.",
  "...pWpppp",
  "...pppp.p",
  "...pWpp.f",
  "...pppp..",
  "...p..p..",
  "...p..p..",
  "..WW.WW..",
]

pub const moon: [Str; 6] = ["..mmm", ".mm..", "mm...", "mm...", ".mm..", "..mmm"]

pub const tree: [Str; 18] = [
  "....GGG....",
  "..GGGGGgg..",
  ".GGGgGGggg.",
  ".GGGGGgggg.",
  "GGgGGGggRgg",
  "GGGGgGggggg",
  "GGRGGgggggg",
  "GGGGggggGgg",
  ".gGgggRggg.",
  "..ggggggg..",
  "....ghg....",
  "....hh.....",
  "....hh.....",
  "....hh.....",
  "....hh.....",
  "....hh.....",
  "....hh.....",
  "...hhhh....",
]

pub const house: [Str; 23] = [
  "...........bbb...hh......",
  ".........bbbbbbb.hh......",
  ".......bbbbbbbbbbbh......",
  ".....bbbbbbbbbbbbbbb.....",
  "...bbbbbbbbbbbbbbbbbbb...",
  ".bbbbbbbbbbbbbbbbbbbbbbb.",
  "bbbbbbbbbbbbbbbbbbbbbbbbb",
  "..wwwwwwwwwwwwwwwwwwwww..",
  "..wwwYYkYYwwwwwYYkYYwww..",
  "..wwwYYkYYwwwwwYYkYYwww..",
  "..wwwkkkkkwwwwwkkkkkwww..",
  "..wwwYYkYYwwwwwYYkYYwww..",
  "..wwwYYkYYwwwwwYYkYYwww..",
  "..wwwwwwwwwwwwwwwwwwwww..",
  "..wwwwwwwwwwwwwwwwwwwww..",
  "..wwwYYkYYwwwwwhhhhhwww..",
  "..wwwYYkYYwwwwwhhhhhwww..",
  "..wwwkkkkkwwwwwhhhhhwww..",
  "..wwwYYkYYwwwwwhhhhhwww..",
  "..wwwYYkYYwwwwwhohhhwww..",
  "..wwwwwwwwwwwwwhhhhhwww..",
  "..wwwwwwwwwwwwwhhhhhwww..",
  "..wwwwwwwwwwwwwhhhhhwww..",
]
