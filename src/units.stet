// The game's measures. They're all whole numbers, so that energy adds up exactly.

// Lengths are in thousandths of a pixel. A pixel is one column wide and half a row tall.
pub const pixel = 1000

// Speed and spin are both kept as energy: the height that they could lift the yo-yo.
pub type Energy = Int where it >= 0

// Time is in ticks.
pub const tick = 40ms
pub const second = 25

pub table Heading | sign: Int | arrow: Str {
  left            | -1        | "←"
  right           | 1         | "→"
}

pub fn Heading.reversed(self) -> Heading {
  if self is :left { :right } else { :left }
}
