// Lays out a sky, as a chain of stages that each lead from one cloud to the next.
import ./sky { Cloud, Sky }
import ./units { pixel }

// The next cloud is far enough below the string's end for the yo-yo to wind up on the way, and too
// far below the perch to reach without unwinding.
const drop_depth = 34 * pixel

pub fn new_sky() -> Sky {
  Sky {
    clouds: List.filled_by(6, stage => Cloud { x: sky.width / 2, height: -stage * drop_depth }),
    ground: -7 * drop_depth,
  }
}
