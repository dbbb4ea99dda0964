// The seven nights of a sky. Each is harder than the one before.
import ./units { second }

pub const last = 7
pub type Night = Int where 1 <= it <= last

// `bedtime` is in ticks. A flock is a line of birds, and a wisp is a pink cloud.
pub data Terms { bedtime: Int, flocks: Size, wisps: Size }

pub table terms(night: Night) -> Terms {
  1 => Terms { bedtime: 150 * second, flocks: 6, wisps: 4 }
  2 => Terms { bedtime: 130 * second, flocks: 7, wisps: 4 }
  3 => Terms { bedtime: 115 * second, flocks: 8, wisps: 5 }
  4 => Terms { bedtime: 100 * second, flocks: 9, wisps: 5 }
  5 => Terms { bedtime: 90 * second, flocks: 10, wisps: 6 }
  6 => Terms { bedtime: 80 * second, flocks: 11, wisps: 6 }
  7 => Terms { bedtime: 75 * second, flocks: 12, wisps: 7 }
}
