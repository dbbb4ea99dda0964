// Draws the sky and everything in it.
import colors { ColorSupport }
import extra/tui { Frame }
import ./game { Game, pink_cloud_life }
import ./picture { Picture }
import ./scenery
import ./sky { Flock, Gust, Rainbow }
import ./sprites
import ./units { pixel }
import ./yoyo

// How far the yo-yo's rim is from its axle, in pixels.
const rim = 2

// The columns that are kept between the yo-yo's middle and the sides of the screen.
const side_margin = 6

// The nearest pixel.
fn pixels(length: Int) -> Int { (length + pixel / 2).floor_div(pixel) }

pub fn draw(edit frame: Frame, descent: Game, camera: Int, palette: ColorSupport) {
  proved require camera >= descent.yoyo.height + 2 * pixel

  var picture = window(frame.columns, frame.rows, descent, camera)
  ground = pixels(descent.sky.ground) - rim - 1
  dusk = scenery.dusk_at(descent.now, descent.sky.bedtime())
  scenery.draw_heavens(edit picture, dusk)
  home = pixels(descent.sky.final_cloud().x)
  scenery.draw_garden(edit picture, ground, home, is_lit: descent.ending != :too_late)
  draw_child(edit picture, descent)
  for gust in descent.sky.gusts { draw_gust(edit picture, gust, descent.now) }
  for index in 0..descent.sky.clouds.size { draw_cloud(edit picture, descent, index) }
  for rainbow in descent.sky.rainbows { draw_rainbow(edit picture, rainbow) }
  if descent.yoyo.state is :carried { draw_rescue(edit picture, descent) }
  draw_string(edit picture, descent)
  draw_yoyo(edit picture, descent)
  for flock in descent.sky.flocks { draw_flock(edit picture, flock, descent.now) }
  draw_pending_tricks(edit picture, descent)
  draw_progress(edit picture, descent)
  picture.show(edit frame, palette, row => scenery.shade(picture, row, ground, dusk))
}

// A small screen follows the yo-yo, and a large one shows more all around.
fn window(columns: Size, rows: Size, descent: Game, camera: Int) -> Picture {
  // **Always in sight.** Four columns to each side of the yo-yo's middle, which take in its rim and
  // its gust, are on the screen and clear of the track. Two rows of the gust are above the bottom.
  spec column = pixels(descent.yoyo.x) - result.left
  claim if columns >= 60 { 0 <= column - 4 and column + 4 < columns - 1 }
  claim if rows >= 14 {
    result.top - (pixels(descent.yoyo.height) - rim - 4) < 2 * rows
  }

  // An App's camera is always this high, which keeps the top of the yo-yo on the screen too.
  claim if rows >= 14 and camera >= descent.yoyo.height + 2 * pixel {
    result.top >= pixels(descent.yoyo.height) + rim
  }

  // Away from the sky's sides, a wide screen stays centered, and a narrow one stays inside the sky.
  claim if 6 * pixel < descent.yoyo.x < 74 * pixel {
    if columns >= 80 { result.left == (80 - columns) / 2 } else { 0 <= result.left <= 80 - columns }
  }

  (x, spare_columns) = (pixels(descent.yoyo.x), pixels(sky.width) - columns)
  wanted_left = if spare_columns <= 0 {
    spare_columns / 2
  } else {
    (x - columns / 2).clamp(0, spare_columns)
  }

  // A yo-yo that nears the screen's edge pushes the view along, even out of the sky.
  margin = min(side_margin, columns / 2)
  left = wanted_left.clamp(x + margin - columns, x - margin)

  // It doesn't look far into the ground, and always keeps the yo-yo in sight.
  wanted_top =
    max(pixels(camera) + max(rows - 22, 0) / 2, pixels(descent.sky.ground) - 6 + 2 * rows)
  Picture.new(columns, rows, left, min(wanted_top, pixels(descent.yoyo.height) + rows * 3 / 2))
}

// Sideways, the view goes only the way that the yo-yo does, and never farther.
pub proof fn view_slides(
  columns: Size,
  rows: Size,
  a: Game,
  b: Game,
  camera_a: Int,
  camera_b: Int,
) {
  require a.yoyo.x <= b.yoyo.x

  spec slide = window(columns, rows, b, camera_b).left - window(columns, rows, a, camera_a).left
  claim 0 <= slide <= pixels(b.yoyo.x) - pixels(a.yoyo.x)
}

// A cloud lights up while a throw would hook it. A pink cloud has holes, and gets more as it
// dissolves.
fn draw_cloud(edit picture: Picture, descent: Game, index: Int) {
  cloud = descent.sky.clouds[index]
  can_hook = descent.ending is none and descent.yoyo.state is :loose and descent.yoyo.unwound == 0
  is_lit = can_hook and descent.cloud_in_reach() == index
  life = descent.time_left_in(index) else pink_cloud_life
  percent_left = if cloud.is_pink { (85 * life).ceil_div(pink_cloud_life) } else { 100 }
  left = pixels(cloud.x - sky.cloud_radius)
  top = pixels(cloud.height) + rim + sprites.cloud.size
  for down, line in sprites.cloud {
    for across, spot in line {
      ink = spot else continue
      if scenery.speckle(across, down) % 100 >= percent_left { continue }
      tint = if is_lit { :lit_cloud } else if cloud.is_pink { :pink_cloud } else { ink }
      picture.dot(left + across, top - down, tint)
    }
  }
}

// Streaks blow through the whole of a gust, and nowhere else.
fn draw_gust(edit picture: Picture, gust: Gust, now: Int) {
  streak = if gust.heading is :right { "~~>     " } else { "~~<     " }
  for height in pixels(gust.bottom) + 1..=pixels(gust.top) by 2 {
    for x in pixels(gust.left)..=pixels(gust.right) {
      along = (x * gust.heading.sign - now * 2 / 3 + height * 3 / 2).floor_mod(streak.size)
      if streak[along] != ' ' { picture.write(x, height, streak[along..along + 1], :gust) }
    }
  }
}

fn draw_child(edit picture: Picture, descent: Game) {
  top = pixels(descent.sky.hand_height()) - rim - 1
  picture.stamp(pixels(descent.hand_x) - 1, top, sprites.child)
}

fn draw_rainbow(edit picture: Picture, rainbow: Rainbow) {
  top = pixels(rainbow.height) - rim - 1
  for stripe, ink in sprites.rainbow {
    for x in pixels(rainbow.left)..=pixels(rainbow.right) { picture.dot(x, top - stripe, ink) }
  }
}

fn draw_flock(edit picture: Picture, flock: Flock, now: Int) {
  flaps = if flock.heading is :right { sprites.bird_flying_right } else { sprites.bird_flying_left }
  sprite = flaps[now / 5 % flaps.size]
  half = sprite[0].size / 2

  // A bird that's up to half a pixel farther left still rounds onto the screen.
  first = flock.bird_from((picture.left - half) * pixel - pixel / 2, now)
  for bird in 0..=(picture.columns + 2 * half) * pixel / flock.spacing {
    x = pixels(first + bird * flock.spacing)
    picture.stamp(x - half, pixels(flock.height) + 1, sprite)
  }
}

fn draw_string(edit picture: Picture, descent: Game) {
  (x, bottom) = (pixels(descent.yoyo.x), pixels(descent.yoyo.height) + rim + 1)
  if descent.yoyo.state.is_hooked {
    for height in bottom..=pixels(descent.cloud().height) + rim {
      picture.write(x, height, "│", :string)
    }
  } else if descent.is_throwing() and descent.yoyo.unwound == 0 {
    loop_height = bottom + pixels(yoyo.reach) - rim - 1
    for height in bottom..loop_height { picture.write(x, height, "┊", :string) }
    picture.write(x, loop_height, "o", :string)
  } else {
    for along in 0..pixels(descent.yoyo.unwound) by 2 {
      curl = if (along / 2 + descent.now / 3) % 2 == 0 { "(" } else { ")" }
      picture.write(x, bottom + along, curl, :string)
    }
  }
}

fn draw_yoyo(edit picture: Picture, descent: Game) {
  (spin, now) = (descent.yoyo.spin, descent.now)
  turn = if spin == 0 { 0 } else if spin < 8 * pixel { now / 3 } else { now }
  (left, top) = (pixels(descent.yoyo.x) - rim, pixels(descent.yoyo.height) + rim)
  picture.stamp(left, top, sprites.yoyo[turn % sprites.yoyo.size])
}

fn draw_rescue(edit picture: Picture, descent: Game) {
  (x, height) = (pixels(descent.yoyo.x), pixels(descent.yoyo.height))
  for row, marks in ["^ ^ ^ ^ ^", " ^ ^ ^ ^ ", "  ^ ^ ^  ", "   ^ ^   "] {
    sway = (descent.now / 2 + row) % 2
    picture.write(x - 4 + sway, height - rim - 2 - 2 * row, marks, :gust)
  }
}

// They're listed on the side that's away from the yo-yo.
fn draw_pending_tricks(edit picture: Picture, descent: Game) {
  is_on_left = pixels(descent.yoyo.x) < picture.left + picture.columns / 2
  x = picture.left + if is_on_left { picture.columns - 26 } else { 1 }
  for row, trick in descent.tricks.pending {
    picture.write(x, picture.top - 2 - 2 * row, "★ {trick.title}", :notice)
  }
}

// A track down the right edge shows how far there is to go.
fn draw_progress(edit picture: Picture, descent: Game) {
  (x, last_row) = (picture.left + picture.columns - 1, picture.rows - 1)
  start = descent.sky.clouds[0].height
  marker =
    min((start - descent.yoyo.height) * last_row / (start - descent.sky.hand_height()), last_row)
  for row in 0..picture.rows {
    mark = if row == marker { "●" } else if row == last_row { "⌂" } else { "┆" }
    picture.write(x, picture.top - 2 * row, mark, :notice)
  }
}
