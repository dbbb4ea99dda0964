// The pictures. Each letter is a pixel, whose ink is in `paint`.
import ./inks { Ink }

pub table paint(code: u8) -> Ink? {
  'r'  => :rim
  'R'  => :red
  'Y'  => :stripe
  'W'  => :white
  'c'  => :cloud
  's'  => :cloud_shadow
  'k'  => :black
  'o'  => :beak
  'f'  => :skin
  'h'  => :brown
  'p'  => :pajamas
  'm'  => :moon
  'b'  => :roof
  'w'  => :wall
  'y'  => :lamplight
  'n'  => :doorknob
  'a'  => :apple
  'g'  => :green
  'G'  => :light_green
  else => none
}

// The stripe turns through these.
pub const yoyo: [[Str; 5]; 4] = [
  [".rYr.", "rRYRr", "rRWRr", "rRYRr", ".rYr."],
  [".rrr.", "rRRYr", "rRWRr", "rYRRr", ".rrr."],
  [".rrr.", "rRRRr", "YYWYY", "rRRRr", ".rrr."],
  [".rrr.", "rYRRr", "rRWRr", "rRRYr", ".rrr."],
]

pub const cloud: [Str; 5] = [
  "......WWWW.........",
  "..WW.WWccccc.WWW...",
  ".WccWccccccccccccc.",
  "ccccccccccccccccccs",
  ".sssssssssssssssss.",
]

pub const rainbow: [Ink; 4] = [:rainbow_red, :rainbow_yellow, :rainbow_green, :rainbow_blue]

pub const bird_flying_right: [[Str; 4]; 2] = [
  [".kk....", "..kk.k.", "kkkkkko", "..WWW.."],
  [".......", ".....k.", "kkkkkko", ".kkWW.."],
]

pub const bird_flying_left: [[Str; 4]; 2] = [
  ["....kk.", ".k.kk..", "okkkkkk", "..WWW.."],
  [".......", ".k.....", "okkkkkk", "..WWkk."],
]

// The hand is at the top left.
pub const child: [Str; 14] = [
  "fff......",
  ".f..hhh..",
  ".p.hhhhh.",
  ".p.kfkfh.",
  ".p.ffffh.",
  ".pp.fRf..",
  "..pppppp.",
  "...pWpppp",
  "...pppp.p",
  "...pWpp.f",
  "...pppp..",
  "...p..p..",
  "...p..p..",
  "..WW.WW..",
]

pub const moon: [Str; 6] = ["..mmm", ".mm..", "mm...", "mm...", ".mm..", "..mmm"]

pub const tree: [Str; 18] = [
  "....GGG....",
  "..GGGGGgg..",
  ".GGGgGGggg.",
  ".GGGGGgggg.",
  "GGgGGGggagg",
  "GGGGgGggggg",
  "GGaGGgggggg",
  "GGGGggggGgg",
  ".gGgggaggg.",
  "..ggggggg..",
  "....ghg....",
  "....hh.....",
  "....hh.....",
  "....hh.....",
  "....hh.....",
  "....hh.....",
  "....hh.....",
  "...hhhh....",
]

pub const house: [Str; 23] = [
  "...........bbb...hh......",
  ".........bbbbbbb.hh......",
  ".......bbbbbbbbbbbh......",
  ".....bbbbbbbbbbbbbbb.....",
  "...bbbbbbbbbbbbbbbbbbb...",
  ".bbbbbbbbbbbbbbbbbbbbbbb.",
  "bbbbbbbbbbbbbbbbbbbbbbbbb",
  "..wwwwwwwwwwwwwwwwwwwww..",
  "..wwwyykyywwwwwyykyywww..",
  "..wwwyykyywwwwwyykyywww..",
  "..wwwkkkkkwwwwwkkkkkwww..",
  "..wwwyykyywwwwwyykyywww..",
  "..wwwyykyywwwwwyykyywww..",
  "..wwwwwwwwwwwwwwwwwwwww..",
  "..wwwwwwwwwwwwwwwwwwwww..",
  "..wwwyykyywwwwwhhhhhwww..",
  "..wwwyykyywwwwwhhhhhwww..",
  "..wwwkkkkkwwwwwhhhhhwww..",
  "..wwwyykyywwwwwhhhhhwww..",
  "..wwwyykyywwwwwhnhhhwww..",
  "..wwwwwwwwwwwwwhhhhhwww..",
  "..wwwwwwwwwwwwwhhhhhwww..",
  "..wwwwwwwwwwwwwhhhhhwww..",
]
