// What's only there to look at: the evening sky, and the child's garden.
import ./inks { Shade }
import ./picture { Picture }
import ./sprites

const evening: (Shade, Shade) = ([58, 110, 200], [132, 150, 220])
const night: (Shade, Shade) = ([40, 42, 104], [70, 62, 136])
const sunset_glow: Shade = [255, 166, 120]

// The glow reaches this many pixels above the ground.
const glow_height = 130

fn mix(from: Shade, to: Shade, part: Int, whole: Int) -> Shade {
  var mixed = from
  for at, edit channel in mixed { channel += (to[at] - channel) * part / whole }
  mixed
}

// Night falls in steps, so that the whole screen needn't be sent for each tick.
const dusk_steps = 30

pub fn dusk_at(now: Int, bedtime: Int) -> Int { now * dusk_steps / bedtime }

// The sky is paler toward the bottom of the screen, and glows near the ground.
pub fn shade(picture: Picture, row: Int, ground: Int, dusk: Int) -> Shade {
  top = mix(evening.0, night.0, dusk, dusk_steps)
  bottom = mix(evening.1, night.1, dusk, dusk_steps)
  nearness = (glow_height - (picture.top - 2 * row - ground)).clamp(0, glow_height)
  glow = nearness * nearness * (dusk_steps + 8 - dusk)
  mix(
    mix(top, bottom, row, picture.rows),
    sunset_glow,
    glow,
    glow_height * glow_height * (dusk_steps + 12),
  )
}

// A number below 1000 that looks random, but is always the same for a place.
pub fn speckle(x: Int, y: Int) -> Int {
  mixed = (u32.wrap(x) *% 2654435761) ^ (u32.wrap(y) *% 2246822519)
  Int(((mixed ^ (mixed >> 15)) *% 3266489917) >> 16) % 1000
}

// They're far away, so they go by slowly. More stars come out toward bedtime.
pub fn draw_heavens(edit picture: Picture, dusk: Int) {
  scroll = picture.top.floor_div(8)
  for row in 0..picture.rows {
    for x in picture.left..picture.left + picture.columns {
      brightness = speckle(x, row - scroll)
      if brightness < 3 + dusk {
        picture.write(x, picture.top - 2 * row, if brightness < 2 { "+" } else { "·" }, :star)
      }
    }
  }

  picture.stamp(71, picture.top - 3 - picture.top / 40, sprites.moon)
}

// The house is on the side of the child that has more room. Its lights go out at bedtime.
pub fn draw_garden(edit picture: Picture, ground: Int, child_x: Int, is_lit: Bool) {
  (house_x, tree_x) = if child_x < 40 {
    (child_x + 19, child_x - 22)
  } else {
    (child_x - 38, child_x + 20)
  }

  picture.stamp(tree_x, ground + sprites.tree.size, sprites.tree)
  house = if is_lit { sprites.lit_house } else { sprites.dark_house }
  picture.stamp(house_x, ground + house.size, house)

  for height in picture.top - 2 * picture.rows..=ground {
    for x in picture.left..picture.left + picture.columns {
      is_tip = ground - height < 1 + speckle(x, 0) % 2
      picture.dot(x, height, if is_tip { :grass_tips } else { :grass })
    }
  }
}

test "the sky is darker at bedtime, and redder near the ground" {
  high = Picture.new(80, 22, left: 0, top: 0)
  expect shade(high, 5, -500, dusk_steps).sum() < shade(high, 5, -500, 0).sum()
  expect shade(high, 21, -44, 0)[0] > shade(high, 21, -500, 0)[0]
}
