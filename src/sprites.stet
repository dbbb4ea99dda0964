// The pictures. Each is written with a letter for each pixel, and its own legend of what the
// letters mean. They're turned into inks when the program is built, so no other module sees a
// letter.
import ./inks { Ink }
import ./picture { Sprite }

// A dot is a pixel that's left clear.
fn paint(legend: [(Char, Ink)], rows: [Str]) -> Sprite {
  rows.map(row => row.char_list().map(letter => ink_for(letter, legend)))
}

fn ink_for(letter: Char, legend: [(Char, Ink)]) -> Ink? {
  if letter == '.' { return none }
  (legend.first_where(entry => entry.0 == letter) else panic("the legend has no {letter}")).1
}

const yoyo_legend: [(Char, Ink); 4] = [
  ('r', :yoyo_rim),
  ('b', :yoyo_body),
  ('S', :yoyo_stripe),
  ('A', :yoyo_axle),
]

// The stripe turns through these.
pub const yoyo: [Sprite; 4] = [
  paint(yoyo_legend, [".rSr.", "rbSbr", "rbAbr", "rbSbr", ".rSr."]),
  paint(yoyo_legend, [".rrr.", "rbbSr", "rbAbr", "rSbbr", ".rrr."]),
  paint(yoyo_legend, [".rrr.", "rbbbr", "SSASS", "rbbbr", ".rrr."]),
  paint(yoyo_legend, [".rrr.", "rSbbr", "rbAbr", "rbbSr", ".rrr."]),
]

pub const cloud = paint(
  [('t', :cloud_top), ('c', :cloud), ('s', :cloud_shadow)],
  [
    "......tttt.........",
    "..tt.ttccccc.ttt...",
    ".tcctccccccccccccc.",
    "ccccccccccccccccccs",
    ".sssssssssssssssss.",
  ],
)

pub const rainbow: [Ink; 4] = [:rainbow_red, :rainbow_yellow, :rainbow_green, :rainbow_blue]

const bird_legend: [(Char, Ink); 3] = [('b', :bird), ('y', :bird_belly), ('k', :beak)]

pub const bird_flying_right: [Sprite; 2] = [
  paint(bird_legend, [".bb....", "..bb.b.", "bbbbbbk", "..yyy.."]),
  paint(bird_legend, [".......", ".....b.", "bbbbbbk", ".bbyy.."]),
]

pub const bird_flying_left: [Sprite; 2] = [
  paint(bird_legend, ["....bb.", ".b.bb..", "kbbbbbb", "..yyy.."]),
  paint(bird_legend, [".......", ".b.....", "kbbbbbb", "..yybb."]),
]

const child_legend: [(Char, Ink); 7] = [
  ('s', :skin),
  ('h', :hair),
  ('e', :eye),
  ('m', :mouth),
  ('p', :pajamas),
  ('b', :button),
  ('k', :sock),
]

// The hand is at the top left.
pub const child = paint(child_legend, [
  "sss......",
  ".s..hhh..",
  ".p.hhhhh.",
  ".p.esesh.",
  ".p.ssssh.",
  ".pp.sms..",
  "..pppppp.",
  "...pbpppp",
  "...pppp.p",
  "...pbpp.s",
  "...pppp..",
  "...p..p..",
  "...p..p..",
  "..kk.kk..",
])

pub const moon = paint([('m', :moon)], ["..mmm", ".mm..", "mm...", "mm...", ".mm..", "..mmm"])

pub const tree = paint(
  [('L', :sunlit_leaves), ('l', :leaves), ('a', :apple), ('t', :trunk)],
  [
    "....LLL....",
    "..LLLLLll..",
    ".LLLlLLlll.",
    ".LLLLLllll.",
    "LLlLLLllall",
    "LLLLlLlllll",
    "LLaLLllllll",
    "LLLLllllLll",
    ".lLlllalll.",
    "..lllllll..",
    "....ltl....",
    "....tt.....",
    "....tt.....",
    "....tt.....",
    "....tt.....",
    "....tt.....",
    "....tt.....",
    "...tttt....",
  ],
)

pub const lit_house = house(panes: :lit_window)
pub const dark_house = house(panes: :dark_window)

fn house(panes: Ink) -> Sprite {
  legend: [(Char, Ink); 7] = [
    ('r', :roof),
    ('c', :chimney),
    ('w', :wall),
    ('+', :window_frame),
    ('o', panes),
    ('d', :door),
    ('k', :doorknob),
  ]

  paint(legend, [
    "...........rrr...cc......",
    ".........rrrrrrr.cc......",
    ".......rrrrrrrrrrrc......",
    ".....rrrrrrrrrrrrrrr.....",
    "...rrrrrrrrrrrrrrrrrrr...",
    ".rrrrrrrrrrrrrrrrrrrrrrr.",
    "rrrrrrrrrrrrrrrrrrrrrrrrr",
    "..wwwwwwwwwwwwwwwwwwwww..",
    "..wwwoo+oowwwwwoo+oowww..",
    "..wwwoo+oowwwwwoo+oowww..",
    "..www+++++wwwww+++++www..",
    "..wwwoo+oowwwwwoo+oowww..",
    "..wwwoo+oowwwwwoo+oowww..",
    "..wwwwwwwwwwwwwwwwwwwww..",
    "..wwwwwwwwwwwwwwwwwwwww..",
    "..wwwoo+oowwwwwdddddwww..",
    "..wwwoo+oowwwwwdddddwww..",
    "..www+++++wwwwwdddddwww..",
    "..wwwoo+oowwwwwdddddwww..",
    "..wwwoo+oowwwwwdkdddwww..",
    "..wwwwwwwwwwwwwdddddwww..",
    "..wwwwwwwwwwwwwdddddwww..",
    "..wwwwwwwwwwwwwdddddwww..",
  ])
}
