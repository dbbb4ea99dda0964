import random { Rng }
import system { FakeDisk, FakeLog }
import extra/tui { Color }
import ./app { App }
import ./book_file { shelf }
import ./careless { Careless }
import ./coach
import ./game
import ./inks { Ink }
import ./layout
import ./pilot
import ./player { Player }
import ./scripts { down }
import ./sight { Cell, Cells }
import ./sky { Bird, Cloud }
import ./units { Heading, second }

with Fs, Disk, FileInfo, FileControl = FakeDisk.new(), Log = FakeLog.new()

pub fn screen_of(state: App, size: (Int, Int)) -> Cells {
  var frame = Frame.new(size)
  draw(edit frame, state.game, state.camera, :true_color)
  sight.cells(frame)
}

// The yo-yo by itself, under the first cloud.
pub fn picture_of_yoyo(descent: Game) -> Picture {
  var picture = Picture.new(80, 22, left: 0, top: 10)
  draw_yoyo(edit picture, descent)
  picture
}

// Follows the hints, but often takes the wrong arrow, and now and then presses any key.
pub fn play_carelessly(edit state: App, edit rng: Rng) {
  var hands = Careless { wrong_arrow_odds: 3 }
  hinted = coach.hint(state.game).action
  for action in hands.choose(hinted, state.game.now, edit rng) { state.act(action) }
  state.tick(shelf())
}

// The tests below ask the game where a thing is, in the way that the yo-yo finds out, and compare
// that with the screen. Places are in whole pixels of the sky.
data Look { game: Game, screen: Cells, left: Int, top: Int }

fn Look.of(descent: Game, camera: Int, size: (Int, Int)) -> Look {
  var frame = Frame.new(size)
  draw(edit frame, descent, camera, :true_color)
  picture = window(size.0, size.1, descent, camera)
  Look { game: descent, screen: sight.cells(frame), left: picture.left, top: picture.top }
}

fn Look.right(self) -> Int { @left + @screen[0].size - 1 }

fn Look.bottom(self) -> Int { @top - 2 * @screen.size + 1 }

// Looks at moments from all through a careless game, most often as it passes a cloud, and once at
// the whole of its sky.
fn look_all_over(number: u32, check: fn(Look)) {
  var rng = random.new(number), state = App.new(number, pilot.any_night(number))
  moment_for_whole_sky = rng.below(10 * second)
  while state.is_playing() and state.game.now < 90 * second {
    if state.game.now == moment_for_whole_sky {
      whole = Look.of(state.game, state.camera, (84, 340))
      expect whole.top >= 7 and whole.bottom() * pixel <= state.game.sky.ground
      check(whole)
    }

    play_carelessly(edit state, edit rng)
    is_near_cloud = state.game.yoyo.state is :loose and state.game.cloud_in_reach() is not none
    if rng.below(if is_near_cloud { 3 } else { 2 * second }) == 0 {
      check(Look.of(state.game, state.camera, (rng.between(60, 100), rng.between(14, 30))))
    }
  }
}

// The yo-yo, its string, its rescuing gust, the birds, the list of tricks and the track.
fn is_in_front(cell: Cell) -> Bool {
  if cell.style.color is :usual { return false }  // Most cells are bare sky, so this saves time.
  cell.has_yoyo_color()
    or cell.has_bird_color()
    or cell.style.color == Ink.string.full
    or cell.style.color == Ink.notice.full
    or (cell.style.color == Ink.gust.full and cell.char is '^' | ' ')
}

fn Look.wind_at(self, x: Int, height: Int) -> Heading? {
  @game.sky.wind_at(x * pixel, height * pixel)
}

test "every gust is marked all over, with the way that it blows, and calm air isn't" (number: u32) {
  look_all_over(number, look => {
    for row, line in look.screen {
      var since_mark = 0, since_arrow = 0
      for column, cell in line {
        (x, height) = (look.left + column, look.top - 2 * row)
        winds = [look.wind_at(x, height), look.wind_at(x, height - 1)]
        if cell.char == '~' { expect winds != [none, none] }
        if cell.char == '<' { expect winds.has(:left) }
        if cell.char == '>' { expect winds.has(:right) }

        // Along each row of a gust, a streak of three marks comes in every eight columns.
        needs_marks = not winds.has(none) and not is_in_front(cell)
        since_mark = if needs_marks and cell.char is not '~' | '<' | '>' {
          since_mark + 1
        } else {
          0
        }

        since_arrow = if needs_marks and cell.char is not '<' | '>' { since_arrow + 1 } else { 0 }
        expect since_mark <= 5 and since_arrow <= 7
      }
    }
  })
}

fn Look.has(self, x: Int, height: Int) -> Bool {
  @left <= x <= @right() and @bottom() <= height <= @top
}

fn Look.cell(self, x: Int, height: Int) -> Cell { @screen[(@top - height) / 2][x - @left] }

fn Look.color(self, x: Int, height: Int) -> Color { @cell(x, height).halves()[(@top - height) % 2] }

// Whether this place is on the screen, with nothing in front of it.
fn Look.is_clear(self, x: Int, height: Int) -> Bool {
  @has(x, height) and not is_in_front(@cell(x, height))
}

fn Look.each_clear_pixel(self, check: fn(Int, Int, Color)) {
  for height in @bottom()..=@top {
    for x in @left..=@right() {
      if @is_clear(x, height) { check(x, height, @color(x, height)) }
    }
  }
}

test "a rainbow's top is drawn just where there's one to land on" (number: u32) {
  look_all_over(number, look => look.each_clear_pixel((x, height, color) => {
    // The axle of a yo-yo that's resting on this pixel is three pixels above it.
    (course, axle) = (look.game.sky, (height + 3) * pixel)
    is_rainbow = axle > course.ground and course.floor_under(x * pixel, axle) == axle
    expect (color == sprites.rainbow[0].full) == is_rainbow
  }))
}

// Finds out by trying it.
fn cloud_hooked_by_throw(descent: Game) -> Int? {
  var trial = copy descent
  trial.act(:throw)
  trial.advance()
  has_hooked = descent.yoyo.state is :loose and trial.last_cloud != descent.last_cloud
  if has_hooked { trial.last_cloud } else { none }
}

type CloudLook = firm | pink | yellow

// White is left out, since birds and the yo-yo have it too.
fn cloud_look(color: Color) -> CloudLook? {
  if color == Ink.cloud.full or color == Ink.cloud_shadow.full { return :firm }
  if color == Ink.pink_cloud.full {
    :pink
  } else if color == Ink.lit_cloud.full {
    :yellow
  } else {
    none
  }
}

// A cloud is drawn from three to seven pixels above the axle of a yo-yo that's perched there.
fn expect_no_false_clouds(look: Look) {
  (clouds, in_reach) = (look.game.sky.clouds, cloud_hooked_by_throw(look.game))
  look.each_clear_pixel((x, height, color) => {
    seen = cloud_look(color) else return
    index = clouds.find_where(
      cloud => cloud.covers(x * pixel) and 3 <= height - cloud.height / pixel <= 7
    ) else panic("the game has no cloud at {x}, {height}")
    expect look.game.time_left_in(index) != 0
    expect seen
      == if index == in_reach { :yellow } else if clouds[index].is_pink { :pink } else { :firm }
  })
}

// Its widest row spans all that a throw can hook. A pink cloud has holes, but only a few until it's
// hooked.
fn expect_every_cloud(look: Look) {
  for index, cloud in look.game.sky.clouds {
    if look.game.time_left_in(index) is not none { continue }
    var holes = 0
    height = cloud.height / pixel + 4
    for x in look.left..=look.right() {
      if not cloud.covers(x * pixel) or not look.is_clear(x, height) { continue }
      if cloud_look(look.color(x, height)) is none { holes += 1 }
    }

    expect holes <= if cloud.is_pink { 6 } else { 0 }
  }
}

test "each cloud is drawn where it can be hooked, and is yellow just while it would be" (
  number: u32,
) {
  look_all_over(number, look => {
    expect_no_false_clouds(look)
    expect_every_cloud(look)
  })
}

// The yo-yo has just been let go from the top cloud, toward a pink one.
fn drop_toward_pink_cloud(wait: Int = 0) -> Game {
  pink = Cloud { x: 40 * pixel, height: -34 * pixel, is_pink: true }
  clouds: List<Cloud> = [Cloud { x: 40 * pixel, height: 0 }, pink]
  var descent = Game.new(sky.Sky { clouds, ground: -200 * pixel })
  for _ in 0..wait { descent.advance() }
  descent.act(:drop)
  while descent.yoyo.state is not :holding { descent.advance() }
  descent.act(:drop)
  descent
}

fn cloud_pixels(descent: Game, kind: CloudLook) -> Int {
  Look.of(descent, 7 * pixel, (80, 50)).screen.sum(line => {
    line.sum(cell => cell.halves().count(color => cloud_look(color) == kind))
  })
}

test "in each tick of a fall past a cloud, it's yellow only if a throw would hook it" {
  var descent = drop_toward_pink_cloud(), ticks_lit = 0
  while descent.yoyo.state is not :perched {
    is_lit = cloud_pixels(descent, :yellow) > 0
    expect is_lit == (cloud_hooked_by_throw(descent) is not none)
    if is_lit { ticks_lit += 1 }
    descent.advance()
  }

  expect ticks_lit == 7
}

test "a cloud that's in reach when bedtime comes isn't left yellow" {
  var early = drop_toward_pink_cloud()
  while cloud_hooked_by_throw(early) is none { early.advance() }
  var late = drop_toward_pink_cloud(wait: early.ticks_to_bedtime())
  while late.ending is none { late.advance() }
  expect late.yoyo == early.yoyo and cloud_pixels(late, :yellow) == 0
}

test "a pink cloud thins out while it holds the yo-yo, is gone when it drops it, and comes back" {
  var descent = drop_toward_pink_cloud(), counts = List<Int>()
  whole = cloud_pixels(descent, :pink)
  while descent.last_cloud == 0 {
    descent.act(:throw)
    descent.advance()
  }

  while descent.yoyo.state.is_hooked {
    counts.push(cloud_pixels(descent, :pink))
    descent.advance()
  }

  expect counts.reversed().is_sorted() and whole / 3 <= counts[counts.size / 2] <= whole * 2 / 3
  expect cloud_pixels(descent, :pink) == 0
  while descent.yoyo.state is not :perched { descent.advance() }
  expect cloud_pixels(descent, :pink) == whole
}

// The bird that's in this column, if its body is drawn on this row: the one below its middle.
fn Look.bird_at(self, x: Int, height: Int) -> Bird? {
  // A body is seven pixels long, and one that's midway between two columns goes to the right.
  birds = @game.sky.birds_within(3250, x * pixel - 250, (height + 1) * pixel, @game.now)
  birds.first_where(bird => @game.sky.flocks[bird.flock].height == (height + 1) * pixel)
}

test "each bird is drawn where it would hit, and no other is drawn" (number: u32) {
  look_all_over(number, look => {
    for height in look.bottom()..=look.top {
      // The garden has a bird's colors too.
      if height * pixel < look.game.sky.ground + 21 * pixel { continue }
      for x in look.left..=look.right() {
        if look.cell(x, height).style.color == Ink.notice.full { continue }
        is_drawn = sight.is_bird_color(look.color(x, height))
        if look.bird_at(x, height) is not none { expect is_drawn }
        if is_drawn {
          expect [-2, -1, 0, 1].any(up => look.bird_at(x, height + up) is not none)
        }
      }
    }
  })
}

test "the tip of a bird shows at either edge of a picture" {
  // They're at columns -3 and 42, once they're rounded.
  flock = Flock { height: 0, heading: :right, spacing: 45 * pixel, start: -3500 }
  var picture = Picture.new(40, 1, left: 0, top: -1), frame = Frame.new((40, 1))
  draw_flock(edit picture, flock, now: 0)
  picture.show(edit frame, :true_color, _ => [0, 0, 255])
  expect frame.text().trim_end() == "▀{" ".repeat(38)}▀"
}

test "a bird's beak points the way that it flies, all through its flap" {
  (heading, now) = (each(Heading.all), each(0..10))
  start = 20 * pixel - heading.sign * now * pixel / 2
  var picture = Picture.new(40, 1, left: 0, top: -1), frame = Frame.new((40, 1))
  draw_flock(edit picture, Flock { height: 0, heading, spacing: 45 * pixel, start }, now)
  picture.show(edit frame, :true_color, _ => [0, 0, 255])
  beak = sight.cells(frame)[0].find_where(cell => cell.halves()[0] == Ink.beak.full)
  expect beak == 20 + 3 * heading.sign
}

test "the yo-yo is drawn where the game has it, with all of its unwound string" (number: u32) {
  look_all_over(number, look => {
    toy = look.game.yoyo
    (x, height) = ((toy.x + 500).floor_div(pixel), (toy.height + 500).floor_div(pixel))
    birds = look.game.sky.birds_within(6 * pixel, toy.x, toy.height, look.game.now)
    if birds.is_empty() {
      seen = sight.yoyo_in(look.screen)
      expect (look.left + seen.left + 2, look.top - seen.top - 2) == (x, height)
    }

    // Hooked or loose, the string rises from the rim, whose top can share its first cell. Its last
    // pixel may be rounded away.
    for along in 0..toy.unwound / pixel - 1 {
      if not look.has(x, height + 3 + along) { break }
      cell = look.cell(x, height + 3 + along)
      expect cell.style.color == Ink.string.full or cell.has_yoyo_color() or cell.has_bird_color()
    }

    rows_of_string = look.screen.count(line => line.any(cell => cell.char is '│' | '(' | ')'))
    expect rows_of_string <= toy.unwound.ceil_div(2 * pixel) + 1
  })
}

test "the string shows once it's unwound" {
  var player = Player.new()
  expect player.screen().count("│") == 0
  player.press(down)
  player.wait(2 * second)
  expect player.screen().count("│") == 9
}

test "the rescuing gust is drawn for just as long as it carries the yo-yo" {
  var player = Player.new()
  player.press(down)
  player.wait(2 * second)
  player.press(down)
  for _ in 0..5 * second {
    player.wait(1)
    expect player.screen().contains("^ ^") == (player.app.game.yoyo.state is :carried)
  }

  expect player.app.game.tumbles == 1 and player.app.game.yoyo.state == :perched
}

test "the child's hand is drawn where it catches, and follows the yo-yo" {
  aside = each(-30, -9, 0, 4, 30)

  // The yo-yo stays on a cloud that's off to one side of the last.
  clouds: List<Cloud> = [
    Cloud { x: (40 + aside) * pixel, height: 0 },
    Cloud { x: 40 * pixel, height: -13 * pixel },
  ]
  var descent = Game.new(sky.Sky { clouds, ground: -40 * pixel })
  for _ in 0..2 * second { descent.advance() }
  expect descent.hand_x == (40 + aside.clamp(-9, 9)) * pixel

  // The palm is the child's top row, and a yo-yo's axle is three pixels above what it rests on.
  (x, height) = (descent.hand_x / pixel, descent.sky.hand_height() / pixel - 3)
  look = Look.of(descent, 7 * pixel, (80, 30))
  expect look.has(x, height)
  look.each_clear_pixel((column, level, color) => if level >= height {
    expect (color == Ink.skin.full) == (level == height and (column - x).abs() <= 1)
  })
}

test "the thrown loop shows just while a throw could hook, and no higher than it reaches" {
  // There's no other cloud, so the throw stays out for all of its time.
  var descent =
    Game.new(sky.Sky { clouds: [Cloud { x: 40 * pixel, height: 0 }], ground: -200 * pixel })
  descent.act(:drop)
  while descent.yoyo.state is not :holding { descent.advance() }
  descent.act(:drop)

  // The string is wound in by tick 24, halfway through the throw.
  for tick in 0..36 {
    if tick == 18 { descent.act(:throw) }
    look = Look.of(descent, 7 * pixel, (80, 50))
    row = look.screen.find_where(line => line[40].char == 'o')
    expect (row is not none) == (24 <= tick < 30)
    if row is some(at) {
      expect 8 <= look.top - 2 * at - descent.yoyo.height / pixel <= 10
    }

    descent.advance()
  }
}

test "the track's marker goes from the top row to the bottom, in step with the yo-yo" (
  number: u32,
) {
  course = layout.new_sky(number, pilot.any_night(number))
  var marked = List<Int>()
  pilot.watch(Game.new(course), reaction: 0, look: descent => {
    if descent.now % second != 1 and descent.ending is none { return }
    screen = Look.of(descent, descent.yoyo.height + 20 * pixel, (60, 21)).screen
    row = screen.find_where(line => line[59].char == '●') else panic("there's no marker")
    percent_down = 100 * descent.yoyo.height / descent.sky.hand_height()
    expect 5 * row <= percent_down < 5 * row + 5
    marked.push(row)
  })

  expect (marked.first(), marked.last()) == (0, 20)
}

test "a trick that hasn't yet counted is listed away from the yo-yo" {
  (number, cloud, column) = each((u32(1), 1, 2), (u32(3), 15, 55))
  var player = Player.at_cloud(number, 1, cloud)
  player.press("\r")
  player.play_until("0.2↓", tenths: 52)
  third_row = sight.cells(player.frame())[2]
  expect third_row[column - 1..][..9].map(cell => "{cell.char}").join("") == "★ Sleeper"
  expect player.first_line().ends_with("TRICKS 0")
}

// The pixels of the house, on a screen of 40 rows. The yo-yo and any card are higher up.
fn garden_pixels(frame: Frame) -> List<Color> {
  sight.cells(frame)[24..39].flat_map(line => line.flat_map(cell => copy cell.halves()[..]))
}

test "the house's windows are lit until bedtime, and dark then" {
  var player = Player.at_cloud(6, 7, cloud: 15)
  player.session.resize((80, 40))
  player.press("\r")
  player.play_until("", tenths: 748)
  expect player.first_line().starts_with("BEDTIME 0:01")
  before = garden_pixels(player.frame())
  expect player.replay("").contains("It's bedtime.")
  after = garden_pixels(player.frame())

  // Each of three windows has four panes of four pixels.
  expect before.count(color => color == Ink.lit_window.full) == 48
  for at, color in before {
    if color == Ink.lit_window.full { expect after[at] == Ink.dark_window.full }
  }
}
