// The seven nights of a sky. Each is harder than the one before.
import ./units { second }

pub const last = 7
pub type Night = Int where 1 <= it <= last

// In ticks.
pub table bedtime(night: Night) -> Int {
  1 => 150 * second
  2 => 130 * second
  3 => 115 * second
  4 => 100 * second
  5 => 90 * second
  6 => 80 * second
  7 => 75 * second
}
