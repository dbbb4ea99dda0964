// The course: where everything is. Heights start from 0 at the first cloud, and go down.
import ./units { pixel }

pub const width = 80 * pixel
pub const cloud_radius = 9 * pixel

// `height` is where a wound-up yo-yo hangs.
pub data Cloud { x: Int, height: Int }

pub fn Cloud.covers(self, x: Int) -> Bool { (x - @x).abs() <= cloud_radius }

// The clouds are in order, from the top.
pub data Sky { clouds: List<Cloud> } where clouds.size > 0
