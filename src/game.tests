import random { Rng }
import ./careless { Careless }
import ./coach
import ./layout
import ./nights { Night }
import ./pilot
import ./report
import ./tricks { Trick }
import ./units { pixel, second }
import ./yoyo { State }

// A cloud at the top, and another that's a plain drop below it.
fn two_clouds() -> Sky {
  clouds: List<Cloud> = [Cloud { x: 0, height: 0 }, Cloud { x: 0, height: -34 * pixel }]
  Sky { clouds, ground: -200 * pixel }
}

fn Game.wait(edit self, ticks: Int) {
  for _ in 0..ticks { @advance() }
}

fn Game.wait_for(edit self, state: State) {
  deadline = @now + 20 * second
  while @yoyo.state != state {
    expect @now < deadline
    @advance()
  }
}

// Returns the game as the yo-yo gets to the string's end.
fn unwound_in(take course: Sky) -> Game {
  var game = Game.new(course)
  game.act(:drop)
  game.wait_for(:holding)
  game
}

// Lets go, and throws once after this many ticks.
fn Game.let_go_and_throw(edit self, delay: Int) {
  @act(:drop)
  @wait(delay)
  @act(:throw)
  @wait(2 * second)
}

test "a throw hooks the next cloud at any time in a window of three quarters of a second" {
  for delay in 0..50 {
    var game = unwound_in(two_clouds())
    game.let_go_and_throw(delay)
    expect (game.last_cloud, game.tumbles) == if 18 <= delay <= 35 { (1, 0) } else { (0, 1) }
  }
}

test "a throw that's pressed before letting go does nothing" {
  var game = unwound_in(two_clouds())
  before = copy game
  game.act(:throw)
  expect game == before
}

test "holding too long leaves no spin to wind up with" {
  var game = unwound_in(two_clouds())
  game.wait(7 * second)
  game.let_go_and_throw(25)
  expect game.last_cloud == 0 and game.tumbles == 1
}

test "a cloud that's off to one side can't be hooked" {
  var course = two_clouds()
  course.clouds[1].x = sky.cloud_radius + 1
  var game = unwound_in(course)
  game.let_go_and_throw(25)
  expect game.last_cloud == 0 and game.tumbles == 1
}

test "after a miss, the gust puts it back as it began, whatever is pressed" (action: Action) {
  var game = unwound_in(two_clouds())
  game.act(:drop)
  game.wait_for(:carried)
  for _ in 0..3 * second {
    if game.yoyo.state is :carried { game.act(action) }
    game.advance()
  }

  expect game.yoyo == Game.new(two_clouds()).yoyo and game.tumbles == 1
}

test "a miss from any cloud of any sky ends on the last firm cloud" (number: u32) {
  // Each layout gets the first night's time, so that no rescue is cut short.
  course = Sky { ..layout.new_sky(number, pilot.any_night(number)), night: 1 }
  var firm = 0, misses = 0
  pilot.watch(Game.new(course), reaction: 0, look: game => {
    if game.last_cloud == misses and game.last_cloud < 14 {
      if not game.cloud().is_pink { firm = game.last_cloud }
      misses += 1

      // It lets go, brakes on any rainbow, and never throws.
      var missed = copy game
      while missed.yoyo.state is not :carried { pilot.play(edit missed, [:drop]) }
      missed.wait_for(:perched)
      cloud = game.sky.clouds[firm]
      expect missed.last_cloud == firm
      expect (missed.yoyo.x, missed.yoyo.height, missed.yoyo.spin) == (cloud.x, cloud.height, 0)
    }
  })

  expect misses == 14
}

// The second cloud is off to the right, below the end of a rainbow.
fn with_rainbow() -> Sky {
  var course = two_clouds()
  course.rainbows = [
    sky.Rainbow { left: -9 * pixel, right: 15 * pixel, height: -16 * pixel, exit: :right },
  ]
  course.clouds[1].x = 25 * pixel
  course
}

test "a scoot off the end of a rainbow reaches a cloud to the side, but not the wrong way" {
  heading = each(Heading.all)
  var game = unwound_in(with_rainbow())
  game.act(:push(heading))
  game.wait_for(:loose)
  game.let_go_and_throw(25)
  expect (game.last_cloud, game.tumbles) == if heading is :right { (1, 0) } else { (0, 1) }
}

test "a yo-yo that runs out of spin on a rainbow is rescued" {
  var game = unwound_in(with_rainbow())
  game.act(:drop)
  game.wait_for(:perched)
  expect game.tumbles == 1
}

test "so is one that reaches the ground" {
  var game = unwound_in(Sky { ..two_clouds(), ground: -20 * pixel })
  game.act(:drop)
  game.wait(second)
  expect game.tumbles == 1
}

// A gust blows to the right across the string's end, toward the second cloud.
fn with_gust() -> Sky {
  var course = two_clouds()
  course.gusts = [
    sky.Gust {
      left: -14 * pixel,
      right: 14 * pixel,
      bottom: -25 * pixel,
      top: -15 * pixel,
      heading: :right,
    },
  ]
  course.clouds[1].x = 21 * pixel
  course
}

test "a gust blows a loose yo-yo across to a cloud" {
  var game = unwound_in(with_gust())
  game.let_go_and_throw(25)
  expect game.last_cloud == 1
}

test "it can climb all the way back only after a gust has spun it up" {
  var calm = unwound_in(two_clouds()), windy = unwound_in(with_gust())
  windy.wait(second)
  calm.act(:climb)
  windy.act(:climb)
  calm.wait(4 * second)
  windy.wait(4 * second)
  expect calm.yoyo.state == :holding and windy.yoyo.state == :perched
}

// A bird gets to the string three seconds after the start.
fn with_bird_at(depth: Int) -> Sky {
  flock = sky.Flock { height: -depth, heading: :left, spacing: 200 * pixel, start: 40 * pixel }
  Sky { ..two_clouds(), flocks: [flock] }
}

test "a bird knocks off a yo-yo that's in its way" {
  var game = unwound_in(with_bird_at(18 * pixel))
  game.wait_for(:loose)
  expect game.now == 3 * second and game.yoyo.spin == 0
  game.let_go_and_throw(25)
  expect (game.birds_bumped.size, game.tumbles, game.last_cloud) == (1, 1, 0)
}

test "a climb dodges a bird, which flies through the string" {
  var dodger = unwound_in(with_bird_at(18 * pixel)), holder = unwound_in(with_bird_at(9 * pixel))
  dodger.wait(10)
  dodger.act(:climb)
  dodger.wait(4 * second)
  holder.wait(4 * second)
  expect dodger.birds_bumped.size == 0 and holder.birds_bumped.size == 0
}

test "a bird that passes a loose yo-yo with no spin hasn't hit it" {
  // These birds are so close together that nothing falls between them.
  flock = sky.Flock { height: -25 * pixel, heading: :left, spacing: 6 * pixel, start: 0 }
  var spinning = unwound_in(Sky { ..two_clouds(), flocks: [flock] }), spent = copy spinning
  spent.wait(11 * second)
  expect spent.yoyo.spin == 0
  spinning.act(:drop)
  spent.act(:drop)
  spinning.wait_for(:perched)
  spent.wait_for(:perched)
  expect not spinning.birds_bumped.is_empty() and spent.birds_bumped.is_empty()
}

test "a pink cloud drops the yo-yo after three seconds, and is back for the next try" {
  var course = two_clouds()
  course.clouds[1].is_pink = true
  var game = Game.new(course)
  for _ in 0..2 {
    game.act(:drop)
    game.wait_for(:holding)
    game.act(:drop)
    game.wait(25)
    game.act(:throw)
    game.wait_for(:unwinding)
    hooked = game.now
    expect game.last_cloud == 1
    game.wait_for(:loose)
    expect game.now - hooked == 3 * second
    game.wait_for(:perched)
    expect game.last_cloud == 0 and game.yoyo.height == 0
  }
}

test "a throw hooks a pink cloud that it has hooked before, but not once that has dissolved" {
  var course = two_clouds()
  course.clouds[1].is_pink = true
  for life in [0, 1, 10] {
    var game = unwound_in(course)
    game.act(:drop)
    while game.yoyo.unwound > 0 or game.cloud_in_reach() is none { game.advance() }
    end = game.now + life
    game.pink_cloud_ends[1] = end
    game.act(:throw)
    game.advance()
    expect game.last_cloud == min(life, 1) and game.pink_cloud_ends.get(1) == end
  }
}

fn last_cloud_only() -> Sky {
  Sky { clouds: [Cloud { x: 0, height: 0 }], ground: -46 * pixel }
}

// A landing with no play behind it, so that any time and any mix of tricks can come up. It's for
// the tests of the words, and is here because only this module can set a game's fields.
pub fn made_up_landing(night: Night, ticks: Size, tumbles: Size, counted: [Trick]) -> Game {
  var game = Game.new(Sky { ..last_cloud_only(), night })
  (game.now, game.tumbles, game.ending) = (ticks, tumbles, :landed)
  for trick in counted {
    game.tricks.note(trick)
    game.tricks.count_pending()
  }

  game
}

test "the child catches a yo-yo that has wound up, and no other" {
  var prompt = unwound_in(last_cloud_only()), spent = copy prompt
  spent.wait(8 * second)
  prompt.act(:drop)
  spent.act(:drop)
  prompt.wait(3 * second)
  spent.wait(3 * second)
  expect prompt.ending == :landed and prompt.now == 72
  expect spent.ending is none and spent.tumbles == 1
}

const seconds_of_night = [150, 130, 115, 100, 90, 80, 75]

test "a catch in the last tick counts, and one tick later is too late, on each night" {
  night = each(1..=7)
  bedtime = seconds_of_night[night - 1] * second
  for (late, ending) in [(0, Ending.landed), (1, Ending.too_late)] {
    var game = Game.new(Sky { ..last_cloud_only(), night })
    game.wait(bedtime - 72 + late)
    game.act(:drop)
    game.wait_for(:holding)
    game.act(:drop)
    game.wait(3 * second)
    expect game.ending == ending and game.now == bedtime
  }
}

test "a plain drop is no trick, a long hold is a Sleeper, and a late hook is a Shooting Star" {
  cases: List<(Int, Int, List<Trick>)> = [
    (0, 25, []),
    (48, 25, []),
    (49, 25, [:sleeper]),
    (0, 35, [:shooting_star]),
  ]
  for (hold, delay, expected) in cases {
    var game = unwound_in(two_clouds())
    game.wait(hold)
    game.let_go_and_throw(delay)
    expect game.last_cloud == 1 and game.tricks.counted == expected
  }
}

test "a tumble loses the tricks since the last cloud" {
  var game = unwound_in(two_clouds())
  game.wait(3 * second)
  expect game.tricks.pending == [:sleeper]
  game.act(:drop)
  game.wait_for(:perched)
  expect game.tricks.pending.is_empty() and game.tricks.counted.is_empty()
}

test "so does a bird" {
  var game = unwound_in(Sky {
    ..two_clouds(),
    flocks: [
      sky.Flock { height: -18 * pixel, heading: :left, spacing: 200 * pixel, start: 100 * pixel },
    ],
  })

  game.wait(3 * second)
  expect game.tricks.pending == [:sleeper]
  game.wait_for(:loose)
  expect game.tricks.pending.is_empty() and game.tumbles == 0
}

test "an arrow that makes no leap is no Breakaway" {
  var perched = Game.new(two_clouds()), falling = unwound_in(two_clouds())
  falling.act(:drop)
  perched.act(:push(:left))
  falling.act(:push(:left))
  expect perched.tricks.pending.is_empty() and falling.tricks.pending.is_empty()
}

test "a Sleeper is one unbroken hold, with spin" {
  var broken = unwound_in(two_clouds()), spent = copy broken
  for _ in 0..2 {
    broken.wait(40)
    broken.act(:climb)
    broken.wait_for(:holding)
  }

  // This one's count starts again once its spin has run out.
  spent.wait(11 * second)
  spent.tricks.lose_pending()
  spent.wait(3 * second)
  expect broken.tricks.pending.is_empty() and spent.tricks.pending.is_empty()
}

test "spinning up, climbing back and leaping are three tricks" {
  var course = with_gust()
  course.clouds[1] = Cloud { x: -20 * pixel, height: -13 * pixel }
  var game = unwound_in(course)
  game.wait(3 * second)
  game.act(:climb)
  game.wait_for(:perched)
  game.act(:push(:left))
  game.let_go_and_throw(20)
  expect game.tricks.counted == [:pinwheel, :gravity_pull, :breakaway]
  expect game.tricks.points() == 190
}

test "a leap's fall is too short for a Shooting Star, even with the last throw that hooks" {
  var course = with_gust()
  course.clouds[1] = Cloud { x: -20 * pixel, height: -13 * pixel }
  var leaping = unwound_in(course), hooking_delays = List<Int>()
  leaping.wait(3 * second)
  leaping.act(:climb)
  leaping.wait_for(:perched)
  leaping.act(:push(:left))
  for delay in 0..2 * second {
    var game = copy leaping
    game.let_go_and_throw(delay)
    if game.last_cloud == 1 { hooking_delays.push(delay) }
    expect not game.tricks.counted.has(:shooting_star)
  }

  expect hooking_delays.last() == 33
}

test "only a long roll is Walk the Dog" {
  for length in [15, 22] {
    var course = with_rainbow()
    course.rainbows[0].right = length * pixel
    course.clouds[1].x = (length + 10) * pixel
    var game = unwound_in(course)
    game.act(:push(:right))
    game.wait_for(:loose)
    game.let_go_and_throw(25)
    expect game.last_cloud == 1 and game.tricks.counted.has(:walk_the_dog) == (length == 22)
  }
}

test "a bird that just misses is a Close Shave, and one that hits isn't" {
  for depth in [13, 14, 15] {
    var game = unwound_in(with_bird_at(depth * pixel))
    game.wait(2 * second)
    expect game.tricks.pending.has(:close_shave) == (depth == 14)
  }
}

test "a pink cloud's last moments are a Last Gasp, and the stage above it pays only once" {
  var course = two_clouds()
  course.clouds[1].is_pink = true
  var game = Game.new(course)
  for _ in 0..2 {
    game.act(:drop)
    game.wait_for(:holding)
    game.let_go_and_throw(35)
    expect game.tricks.pending.is_empty()
    game.wait(second)

    // It held at the string's end for most of the pink cloud's life, which is a Sleeper too.
    expect game.tricks.pending == [:sleeper, :last_gasp] and game.tricks.counted == [:shooting_star]
    game.wait_for(:perched)
  }
}

test "the child's catch counts the last stage's tricks" {
  var game = unwound_in(last_cloud_only())
  game.wait(3 * second)
  game.act(:drop)
  game.wait(2 * second)
  expect game.ending == :landed and game.tricks.counted == [:sleeper]
}

// This says rule 1 without the code's own idea of energy, and over a whole game.
test "no juggling of keys gets it above its cloud, or spins it more than it has dropped" (
  steps: List<(Action, u8)>,
) {
  var game = Game.new(with_rainbow())
  for (action, ticks) in steps {
    game.act(action)
    for _ in 0..ticks % 64 {
      game.advance()
      expect game.yoyo.height <= 0 and game.yoyo.spin <= -game.yoyo.height
    }
  }
}

// The birds seen to hit the yo-yo. Each is known by its height, and by where it was at the start.
type Sightings = Set<(Int, Int)>

// Whether the coming tick, but for the birds, leaves the yo-yo a cloud or some spin to lose.
fn Game.can_be_hit(self) -> Bool {
  if @yoyo.state is :carried { return false }
  var birdless = copy self, toy = @yoyo
  birdless.sky.flocks.clear()
  birdless.advance()
  toy.advance(@floor())  // This shows any spin that a tumble takes in the same tick.
  birdless.yoyo.state.is_hooked or birdless.yoyo.spin > 0 or toy.spin > 0
}

// The birds that an onlooker sees this close to the yo-yo, in the tick that has just been played.
// They follow every bird that can come by before bedtime.
fn Game.birds_seen_within(self, distance: Int) -> Sightings {
  var seen = Sightings()
  for flock in @sky.flocks {
    if (flock.height - @yoyo.height).abs() > distance { continue }
    for place in -80..=80 {
      start = flock.start + place * flock.spacing
      x = start + flock.heading.sign * (@now - 1) * pixel / 2
      if (x - @yoyo.x).abs() <= distance { seen.add((flock.height, start)) }
    }
  }

  seen
}

// Plays one tick, and notes the birds that the onlooker sees hit the yo-yo.
fn Game.advance_watched(edit self, edit hits: Sightings) {
  before = copy self
  @advance()
  touching = @birds_seen_within(3 * pixel)
  if not touching.is_empty() and before.can_be_hit() { hits.add_all(touching) }
}

fn Game.birds_reported(self) -> Int {
  mishaps = report.landing(1, self, none).lines[1].text
  mishaps.words().get(2)?.to_int() else panic("no number of birds is in: {mishaps}")
}

test "the landing reports exactly the birds that an onlooker saw hit the yo-yo" (number: u32) {
  // Each player ignores the birds, dawdles over the hints, and now and then presses any key.
  course = layout.new_sky(number, pilot.any_night(number))
  var rng = random.new(number)
  for hint_odds in [2, 5, 10, 20] {
    var game = Game.new(course), hits = Sightings()
    var hands = Careless { hint_odds, throws_at_once: true }
    while game.ending is none {
      for action in hands.choose(coach.hint(game).action, game.now, edit rng) { game.act(action) }
      game.advance_watched(edit hits)
    }

    expect game.birds_reported() == hits.size
  }
}

// Lets go after just the wait that drops it onto a bird, and plays on until it's been rescued.
fn Game.drop_onto_bird(edit self) {
  @act(:drop)
  @wait_for(:holding)
  for _ in 0..4 * second {
    var trial = copy self, hits = Sightings()
    trial.act(:drop)
    while trial.yoyo.state is not :perched { trial.advance_watched(edit hits) }
    if hits.size == 1 {
      self = trial
      return
    }

    @advance()
  }

  panic("no bird came by")
}

test "two birds of the same line count as two, in any sky" (number: u32) {
  var game = pilot.arrival(layout.new_sky(number), cloud: 3)
  game.drop_onto_bird()
  game.drop_onto_bird()
  _ = pilot.finish(edit game, 0)
  expect game.ending == :landed
    and report.landing(number, game, none).lines[1].text == "2 tumbles, 2 birds bumped"
}

// A long rainbow, with one line of birds that's level with a yo-yo on it, and one that just misses.
fn rainbow_among_birds(edit rng: Rng) -> Sky {
  var course = with_rainbow()
  (course.rainbows[0].left, course.rainbows[0].right) = (-60 * pixel, 60 * pixel)
  for depth in [16, 12] {
    course.flocks.push(sky.Flock {
      height: -depth * pixel,
      heading: if rng.below(2) == 0 { :left } else { :right },
      spacing: rng.between(40, 120) * pixel,
      start: rng.below(120) * pixel,
    })
  }

  course
}

// Plays a tick, and compares it with the same tick without the birds.
fn Game.advance_judging_shaves(edit self, edit touched: Sightings) {
  (is_rescued, can_be_hit) = (@yoyo.state is :carried, @can_be_hit())
  var birdless = copy self
  birdless.sky.flocks.clear()
  birdless.advance()
  @advance()

  touching = if is_rescued { Sightings() } else { @birds_seen_within(3 * pixel) }
  touched.add_all(touching)
  is_near_miss = can_be_hit and @birds_seen_within(4500).any(bird => not touched.has(bird))
  is_earned = birdless.tricks.pending.has(:close_shave) or is_near_miss
  expect @tricks.pending.has(:close_shave)
    == (is_earned and touching.is_empty() and @yoyo.state is not :carried)

  // Short of a hit, a bird changes nothing else.
  if touching.is_empty() or not can_be_hit {
    expect @yoyo == birdless.yoyo and @birds_bumped == birdless.birds_bumped
    expect @tricks.counted == birdless.tricks.counted
    expect @tricks.pending.filter(trick => trick != :close_shave)
      == birdless.tricks.pending.filter(trick => trick != :close_shave)
  }
}

test "any touch spoils a Close Shave, and a bird that has touched earns none" (seed: u32) {
  // Rolling to and fro uses up the spin, and braking gives some back.
  keys: [Action; 3] = [:drop, :push(:left), :push(:right)]
  var rng = random.new(seed)
  for _ in 0..10 {
    var game = Game.new(rainbow_among_birds(edit rng)), touched = Sightings()
    for _ in 0..20 * second {
      if rng.below(10) == 0 { game.act(keys[rng.below(keys.size)]) }
      game.advance_judging_shaves(edit touched)
    }
  }
}

test "it starts under the chosen cloud, or the nearest firm one above a pink one" {
  course = layout.new_sky(6, 7)
  starts = List.filled_by(15, chosen => Game.new(course, chosen).start_cloud + 1)
  expect starts == [1, 2, 2, 2, 2, 6, 6, 8, 9, 9, 9, 9, 13, 14, 15]
}

// A gust or a bird that reached a perch would break this, though the game's claims allow both.
test "wherever it starts, it gains nothing by waiting, or by any key but a drop" (number: u32) {
  keys: [Action; 4] = [:climb, :throw, :push(:left), :push(:right)]
  course = layout.new_sky(number, pilot.any_night(number))
  for chosen in 0..15 {
    var game = Game.new(course, chosen)
    at_rest = Yoyo.perched_at(game.cloud().x, game.cloud().height)
    for now in 0..6 * second {
      pilot.play(edit game, [keys[now % keys.size]])
      expect game.yoyo == at_rest and game.tricks == Tally.new()
    }
  }
}

test "wherever it starts, a miss brings it back there" (number: u32) {
  course = layout.new_sky(number, pilot.any_night(number))
  for chosen in 0..15 {
    start = Game.new(course, chosen)
    var game = copy start

    // It holds until its spin is gone, so that even the child can't catch it.
    game.act(:drop)
    game.wait(12 * second)
    while game.tumbles == 0 { pilot.play(edit game, [:drop]) }
    game.wait_for(:perched)
    expect game.last_cloud == start.last_cloud
    expect (game.yoyo.x, game.yoyo.height, game.yoyo.spin) == (start.yoyo.x, start.yoyo.height, 0)
  }
}
