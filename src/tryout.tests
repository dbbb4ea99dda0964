import ./layout
import ./nights { Night }
import ./sky { Cloud, Flock }
import ./units { pixel, tick }

test "a later night's keys win it cleanly, with ten seconds to spare and time to react" (
  number: u32,
) {
  night = each(2..=7)
  course = layout.new_sky(number, night)
  keys = winning_keys(course) else panic("a night that can't be won was kept")
  var descent = Game.new(course), last_press = 0
  for press in keys {
    while descent.now < press.now { descent.advance() }
    expect tick * (press.now - last_press) >= 334ms
    descent.act(press.action)
    last_press = press.now
  }

  while descent.ending is none { descent.advance() }
  expect descent.ending == :landed and descent.tumbles == 0 and descent.birds_bumped.is_empty()
  expect tick * descent.now <= [120s, 105s, 90s, 80s, 70s, 65s][night - 2]
}

// Plain drops, all the way down to the child.
fn ladder(rungs: Size, night: Night) -> Sky {
  var clouds = List.filled_by(rungs, at => Cloud { x: 0, height: -34 * pixel * at })
  clouds.push(Cloud { x: 0, height: -34 * pixel * rungs, stage: :home })
  Sky { clouds, ground: -(34 * rungs + 46) * pixel, night }
}

test "a sky fails if the birds leave no gap" {
  wall = Flock { height: -23 * pixel, heading: :left, spacing: 6 * pixel, start: 0 }
  expect winning_keys(ladder(2, 7)) is not none
  expect winning_keys(Sky { ..ladder(2, 7), flocks: [wall] }) is none
}

test "a sky fails if it takes until the last ten seconds, or past bedtime" {
  // 27 rungs take 64 seconds, and 28 take 66.
  expect winning_keys(ladder(27, 7)) is not none and winning_keys(ladder(28, 7)) is none
  expect winning_keys(ladder(28, 6)) is not none
  expect winning_keys(ladder(40, 7)) is none
}
