// The seven nights of a sky. Each is harder than the one before.
import ./units { second }

pub const last = 7
pub type Night = Int where 1 <= it <= last

// `bedtime` is in ticks. A flock is a line of birds.
pub data Terms { bedtime: Int, flocks: Size, pink_clouds: Size }

pub table terms(night: Night) -> Terms {
  1 => Terms { bedtime: 150 * second, flocks: 6, pink_clouds: 4 }
  2 => Terms { bedtime: 130 * second, flocks: 7, pink_clouds: 4 }
  3 => Terms { bedtime: 115 * second, flocks: 8, pink_clouds: 5 }
  4 => Terms { bedtime: 100 * second, flocks: 9, pink_clouds: 5 }
  5 => Terms { bedtime: 90 * second, flocks: 10, pink_clouds: 6 }
  6 => Terms { bedtime: 80 * second, flocks: 11, pink_clouds: 6 }
  7 => Terms { bedtime: 75 * second, flocks: 12, pink_clouds: 7 }
}
