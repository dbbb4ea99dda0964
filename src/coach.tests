import random
import system { FakeDisk, FakeLog }
import ./careless { Careless }
import ./layout
import ./nights { Night }
import ./pilot
import ./player { Player, look_at_any_size }
import ./scripts {
  down, keys_for, leap_and_miss, to_first_rainbow, to_last_cloud_of_sky_3, to_next_cloud,
}
import ./sky { Sky, Stage }
import ./units { second }

with Fs, Disk, FileInfo, FileControl = FakeDisk.new(), Log = FakeLog.new()

// A sky with its birds taken out, every cloud firm, and the first night's time.
fn clear_sky(number: u32, night: Night) -> Sky {
  var course = Sky { ..layout.new_sky(number, night), night: 1 }
  course.flocks.clear()
  for edit cloud in course.clouds { cloud.is_pink = false }
  course
}

// Plays each of these stages of a clear sky several times, with a long wait and some wrong keys. It
// looks on both sides of each change of hint, and now and then in between.
fn look_at_fumbles(number: u32, stages: [Stage], look: fn(Game)) {
  course = clear_sky(number, pilot.any_night(number))
  var rng = random.new(number), cloud = 0
  pilot.watch(Game.new(course), reaction: 0, look: descent => {
    if descent.last_cloud == cloud { return }
    cloud = descent.last_cloud
    if not stages.has(descent.cloud().stage) { return }
    for hint_odds in [1, 5, 25] {
      var fumbled = copy descent, shown = hint(fumbled)
      var hands = Careless { hint_odds, slip_odds: 2 * second }
      hands.begin_long_wait(fumbled.now, edit rng)
      while not is_stage_over(descent, fumbled) {
        before = copy fumbled
        for action in hands.choose(shown.action, fumbled.now, edit rng) { fumbled.act(action) }
        fumbled.advance()
        next = hint(fumbled)
        if next != shown or rng.below(second) == 0 {
          look(before)
          if fumbled.ending is none { look(fumbled) }
        }

        shown = next
      }
    }
  })
}

fn is_stage_over(start: Game, now: Game) -> Bool {
  now.last_cloud != start.last_cloud or now.tumbles > start.tumbles or now.ending is not none
}

// ---- The way home

test "the hints follow a leap, and then a miss, step by step" {
  hints: List<(Int, Str)> = [
    (10, "The fall is turning into spin."),
    (26, "Hold here, while the gust spins you up."),
    (36, "That's spin enough for a leap. ↑ climbs back first."),
    (44, "Climbing, for as long as the spin lasts."),
    (50, "→ leaps for the next cloud."),
    (56, "Wound up! Space hooks a cloud as you pass it."),
    (78, "Winding in. Get ready with Space…"),
    (96, "Whoops! A kind gust is carrying you back."),
  ]

  var player = Player.at_cloud(6, 7, cloud: 13)
  player.press("\r")
  for (tenths, text) in hints {
    player.play_until(leap_and_miss, tenths)
    expect player.last_line() == text
  }
}

test "the hints lead home on any night with no mishap, for a quick player or a slow one" (
  number: u32,
) {
  course = layout.new_sky(number, each(1..=7))
  for reaction in [0, 6, 12] {
    var descent = Game.new(course)
    _ = pilot.finish(edit descent, reaction)
    expect descent.ending == :landed and descent.now <= 90 * second
    expect (descent.tumbles, descent.birds_bumped.size) == (0, 0)
  }
}

test "from any cloud, the hints lead home with no mishap and ten seconds to spare" (number: u32) {
  course = layout.new_sky(number, pilot.any_night(number))
  for chosen in 0..15 {
    var descent = Game.new(course, chosen)
    _ = pilot.finish(edit descent, reaction: second.ceil_div(3))
    expect descent.ending == :landed and descent.ticks_to_bedtime() >= 10 * second
    expect (descent.tumbles, descent.birds_bumped.size) == (0, 0)
  }
}

type Blunder { action: Action, then_wait: Int where 0 <= it <= 100 }

test "whatever is pressed, wherever it is, there's still a way home" (
  number: u32,
  progress: u8,
  blunders: [Blunder; 12],
) {
  // The blunders can use up a later night, so each layout gets the first night's time.
  course = Sky { ..layout.new_sky(number, pilot.any_night(number)), night: 1 }
  var descent = Game.new(course)
  moves = pilot.plan(descent)
  pilot.play(edit descent, copy moves[..moves.size * progress / 256])
  for blunder in blunders {
    descent.act(blunder.action)
    for _ in 0..blunder.then_wait { descent.advance() }
  }

  _ = pilot.finish(edit descent, 0)
  expect descent.ending == :landed
}

// ---- Scoots

// Whether a scoot gets to the next cloud, if this player takes over after it.
fn scoot_then(descent: Game, heading: Heading, player: fn(Game) -> Action?) -> Bool {
  var trial = copy descent
  pilot.play(edit trial, [:push(heading)])
  while not is_stage_over(descent, trial) { pilot.play(edit trial, [player(trial)]) }
  trial.last_cloud == descent.last_cloud + 1
}

// The way off the rainbow that the yo-yo is on, unless it's already rolling that way.
fn way_to_scoot(descent: Game) -> Heading? {
  toy = descent.yoyo
  rainbow = try descent.sky.rainbows.first_where(rainbow => rainbow.height == toy.height)
  is_on_its_way = toy.glide > 0 and toy.heading == rainbow.exit
  if toy.state is :holding | :rolling and not is_on_its_way { rainbow.exit } else { none }
}

// A player who reads no hints.
fn scoot_regardless(descent: Game) -> Action? {
  if way_to_scoot(descent) is some(heading) { return :push(heading) }
  if descent.yoyo.unwound == 0 { :throw } else { none }
}

test "a scoot is offered just when it would get to the next cloud" (number: u32) {
  look_at_fumbles(number, [:rainbow, :switchback], descent => {
    heading = way_to_scoot(descent) else return
    shown = hint(descent)
    gets_there = scoot_then(descent, heading, now => hint(now).action)
    expect (shown.action == :push(heading)) == gets_there
    expect shown.text.contains(heading.arrow) == gets_there
    if not gets_there {
      expect shown.text.starts_with("Too little spin")
      expect not scoot_then(descent, heading, scoot_regardless)
    }
  })
}

test "a long wait on a rainbow ends the offer of a scoot as soon as it's hopeless" {
  var player = Player.in_sky(1)
  player.play_until(to_first_rainbow, tenths: 172)
  expect player.last_line() == "← scoots along the rainbow, and off its end."
  for tenths in [176, 180, 200] {
    player.play_until(to_first_rainbow, tenths)
    expect player.last_line().starts_with("Too little spin")
    expect not player.last_line().contains("←")
  }
}

test "a scoot that's offered late still gets there, and a later one doesn't" {
  var in_time = Player.in_sky(1), too_late = Player.in_sky(1)
  in_time.play_until("{to_first_rainbow} 17.2← 19.8_", tenths: 210)
  too_late.play_until("{to_first_rainbow} 18.0← 20.6_", tenths: 220)
  expect (in_time.app.game.last_cloud, in_time.app.game.tumbles) == (2, 0)
  expect (too_late.app.game.last_cloud, too_late.app.game.tumbles) == (1, 1)
}

test "a scoot is still offered just before bedtime" {
  var player = Player.in_sky(1)
  player.play_until("145.2↓ 147.0↓ 148.0_", tenths: 1498)
  expect player.last_line() == "← scoots along the rainbow, and off its end."
}

// ---- The last fall

// Leaves the yo-yo alone in its fall from the last cloud, and reads the hint in each tick of it.
// Returns whether it's caught.
fn expect_true_forecast(descent: Game) -> Bool {
  var falling = copy descent, forecasts = List<Text>()
  while not is_stage_over(descent, falling) {
    forecasts.push(hint(falling).text)
    falling.advance()
  }

  is_caught = falling.ending == :landed
  for text in forecasts {
    expect (text == "Nearly home…") == is_caught and text.contains("will miss") != is_caught
  }

  is_caught
}

test "a landing is promised just when it's coming, after any hold or leap" (number: u32) {
  descent = pilot.arrival(clear_sky(number, pilot.any_night(number)), cloud: 14)

  // It goes on down, or climbs back as soon as it has hooked the cloud.
  for opening in [Action.drop, :climb] {
    var hanging = copy descent
    hanging.act(opening)
    for _ in 0..15 * second {
      hanging.advance()
      if hanging.now % 7 != number % 7 { continue }
      is_offered = hint(hanging).text.contains("into the child's hand")
      for action in [Action.drop, :push(:left), :push(:right)] {
        var falling = copy hanging
        falling.act(action)
        if falling.yoyo.state is not :loose { continue }
        is_caught = expect_true_forecast(falling)
        if action is :drop { expect is_offered == is_caught }
      }
    }
  }
}

test "all through a leap away from the child, the hint says that the yo-yo will miss" {
  var player = Player.in_sky(3)
  player.play_until("{to_last_cloud_of_sky_3} 39.4↑", tenths: 400)
  player.press(keys_for(:push(:right)))
  while player.app.game.yoyo.state is not :carried {
    expect player.last_line() == "It will miss the child's hand."
    player.wait(1)
  }

  expect (player.app.game.last_cloud, player.app.game.now) == (14, 1038)
}

test "all through a drop into the child's hand, the hint says that it's nearly home" {
  var player = Player.in_sky(3)
  player.play_until(to_last_cloud_of_sky_3, tenths: 400)
  player.press(down)
  while player.app.is_playing() {
    expect player.last_line() == "Nearly home…"
    player.wait(1)
  }

  expect player.screen().contains("Caught, in 0:41.08!")
}

test "it's nearly home with a bird in the way, until the bird hits" {
  var player = Player.in_sky(3)
  player.play_until("{to_last_cloud_of_sky_3} 41.8↓", tenths: 420)
  expect player.last_line() == "Nearly home…"
  player.wait(second)
  expect player.app.game.birds_bumped.size == 1
  expect player.last_line() == "No spin is left to wind the string in, so it will miss."
}

// ---- Warnings

test "birds, pink clouds and bedtime make no difference to a hint, but for its warning" (
  number: u32,
) {
  night = pilot.any_night(number)
  var descent = Game.new(layout.new_sky(number, night)), clear = Game.new(clear_sky(number, night))
  var late = Game.new(Sky { ..clear.sky, night })
  moves = pilot.plan(descent, reaction: 6)

  // Bedtime comes at a different point of the way in each sky.
  for _ in 0..late.sky.bedtime() - 1 - number % moves.size { late.advance() }
  for move in moves {
    if descent.yoyo != clear.yoyo { break }  // A pink cloud has dropped it.
    expected = hint(clear)
    expect hint(descent).action == expected.action and hint(descent).text.ends_with(expected.text)
    if late.ending is none { expect hint(late) == expected }
    pilot.play(edit descent, [move])
    pilot.play(edit clear, [move])
    pilot.play(edit late, [move])
  }
}

test "one danger alone has its own warning" {
  var pink = Player.at_cloud(1, 2, cloud: 7), firm = Player.at_cloud(3, 1, cloud: 15)
  pink.press("\r")
  pink.play_until(to_next_cloud, tenths: 42)
  expect pink.app.game.last_cloud + 1 == 8 and pink.last_line().starts_with("It's dissolving! ")
  expect not pink.last_line().lower_ascii().contains("bird")
  firm.press("\r")
  expect firm.last_line() == "Mind the birds! ↓ unwinds, and turns the fall into spin."
}

test "a pink cloud with birds warns of both until it's gone, and still offers the scoot" {
  var player = Player.at_cloud(1, 2, cloud: 2), hints = List<Text>()
  player.session.resize(each((80, 24), (60, 16)))
  player.press("\r")
  while player.app.game.last_cloud + 1 != 3 { player.play_tick(to_next_cloud) }
  while player.app.game.yoyo.state.is_hooked {
    expect player.last_line().starts_with("Dissolving! Birds! ")
    if player.app.game.now == 42 * second / 10 { hints.push(player.last_line()) }
    player.play_tick(to_next_cloud)
  }

  expect hints.size == 1 and hints[0].contains("← scoots")
  expect player.app.game.time_left_in(2) == 0 and player.app.game.now * 10 / second == 62
}

test "at any size, a hint warns of just the dangers that there are, and names its key" (
  number: u32,
) {
  look_at_any_size(number, (edit player) => {
    (shown, descent) = (player.last_line().lower_ascii(), player.app.game)
    (course, is_on_cloud) = (descent.sky, descent.yoyo.state.is_hooked)
    goal = course.clouds.get(descent.last_cloud + 1)?.height else course.hand_height()
    has_birds = course.flocks.any(flock => goal < flock.height < descent.cloud().height)
    is_dissolving = descent.time_left_in(descent.last_cloud) is not none
    expect shown.contains("birds!") == (is_on_cloud and has_birds)
    expect shown.contains("dissolving!") == (is_on_cloud and is_dissolving)
    expect shown.contains(match hint(descent).action {
      some(:drop) => "↓"
      some(:climb) => "↑"
      some(:push(heading)) => heading.arrow
      some(:throw) => "space"
      none => ""
    })
  })
}

// ---- Small screens

test "every hint has a form that fits 60 columns, with room for any warning on the string" (
  number: u32,
) {
  look_at_fumbles(number, Stage.all, descent => {
    next = next_move(descent)
    longest_warning = if descent.yoyo.state.is_hooked { warning_of(true, true) } else { "" }
    expect (longest_warning + (next.brief else next.text)).char_count() <= 60
  })
}

test "at 60 by 16, a hint with a warning is whole" {
  var player = Player.in_sky(3)
  player.session.resize((60, 16))
  player.play_until(to_last_cloud_of_sky_3, tenths: 600)
  expect player.last_line() == "Mind the birds! Too little spin to wind up. ↓ lets go."
}

test "at any size, a hint is whole, and has the warning and the keys of its longest form" (
  number: u32,
) {
  look_at_any_size(number, (edit player) => {
    (shown, longest) = (player.last_line(), hint(player.app.game).text)
    expect shown == longest or (shown.ends_with(".") and player.frame().columns < 80)
    for part in ["Mind the birds!", "It's dissolving!", "Too little spin", "↓", "↑", "←", "→"] {
      expect shown.contains(part) == longest.contains(part)
    }
  })
}
