const top = 100 * pixel
const ground = 0

fn Yoyo.advance_while(edit self, state: State) {
  while @state == state { @advance(ground) }
}

fn at_strings_end() -> Yoyo {
  var yoyo = Yoyo.perched_at(0, top)
  yoyo.drop()
  yoyo.advance_while(:unwinding)
  yoyo
}

test "a drop turns five sixths of the fall into spin, and holds at the string's end" {
  yoyo = at_strings_end()
  expect yoyo.state == :holding and yoyo.height == top - string_length and yoyo.wound == 0
  expect 15 * pixel <= yoyo.spin <= 15 * pixel + 20
}

test "holding runs the spin down to nothing, and a perch keeps it" {
  var holding = at_strings_end(), perched = Yoyo { x: 0, height: top, spin: 5 * pixel }
  for _ in 0..300 {
    holding.advance(ground)
    perched.advance(ground)
  }

  expect holding.spin == 0 and holding.state == :holding
  expect perched.spin == 5 * pixel
}

test "a climb goes exactly as far as the spin pays for" (spin: Spin) {
  var yoyo = Yoyo { ..at_strings_end(), spin }
  yoyo.tug()
  yoyo.advance_while(:climbing)
  rise = yoyo.height - (top - string_length)
  expect rise == min(spin, string_length) and yoyo.spin == spin - rise
  expect yoyo.state == if spin >= string_length { :perched } else { :unwinding }
}

test "each bounce is lower than the one before" {
  var yoyo = at_strings_end(), peak = top
  for _ in 0..10 {
    yoyo.tug()
    yoyo.advance_while(:climbing)
    expect yoyo.height < peak
    peak = yoyo.height
    yoyo.advance_while(:unwinding)
  }
}

fn let_go_with(spin: Spin) -> Yoyo {
  var yoyo = Yoyo { ..at_strings_end(), spin }
  yoyo.drop()
  yoyo
}

test "it can't hook until its spin has wound it up" {
  var yoyo = let_go_with(15 * pixel), ticks = 0
  while not yoyo.hook(yoyo.height + 2 * pixel) {
    yoyo.advance(ground)
    ticks += 1
  }

  expect ticks == 24 and yoyo.state == :unwinding and yoyo.unwound == 2 * pixel
  expect yoyo.spin == 9 * pixel + yoyo.fall
}

test "it winds up before it tumbles only if it has the spin" (spin: Spin) {
  var yoyo = let_go_with(spin)
  expect yoyo.spin_to_wind() == 6 * pixel
  while not yoyo.is_tumbling() { yoyo.advance(ground) }
  expect yoyo.hook(yoyo.height) == (spin >= 6 * pixel)
}

test "a cloud below it, or out of reach, can't be hooked" {
  var yoyo = Yoyo { x: 0, height: top, state: :loose }
  expect not yoyo.hook(top - 1) and not yoyo.hook(top + reach + 1) and yoyo.hook(top + reach)
}

test "a rescue ends on a perch, wound up and with no spin" {
  var yoyo = let_go_with(15 * pixel)
  yoyo.give_up()
  for _ in 0..30 { yoyo.carry_toward(7 * pixel, top) }
  expect yoyo.hook(top) and yoyo == Yoyo.perched_at(7 * pixel, top)
}

const rainbow = top - 16 * pixel

fn on_rainbow(spin: Spin) -> Yoyo {
  var yoyo = Yoyo.perched_at(0, top)
  yoyo.drop()
  while yoyo.state is :unwinding { yoyo.advance(rainbow) }
  expect yoyo.state == :holding and yoyo.height == rainbow
  Yoyo { ..yoyo, spin }
}

test "a scoot goes the way it's pushed, and farther with more spin" (heading: Heading) {
  var distances = List<Int>()
  for spin in [0, 8 * pixel, 12 * pixel, max_spin] {
    var yoyo = on_rainbow(spin)
    yoyo.push(heading, rainbow)
    while not yoyo.is_stranded() { yoyo.advance(rainbow) }
    distances.push(yoyo.x * heading.sign / pixel)
  }

  expect distances == [0, 27, 45, 171]
}

test "braking gives back half of a scoot's speed" {
  var yoyo = on_rainbow(10 * pixel)
  yoyo.push(:left, rainbow)
  expect (yoyo.spin, yoyo.glide) == (7 * pixel, 3 * pixel)
  yoyo.drop()
  expect (yoyo.spin, yoyo.glide) == (8500, 0)
}

test "a leap needs the spin for it" (spin: Spin) {
  var yoyo = Yoyo { x: 0, height: top, spin }
  yoyo.push(:left, ground)
  expected = if spin >= 6 * pixel { (State.loose, spin - 6 * pixel) } else { (State.perched, spin) }
  expect (yoyo.state, yoyo.spin) == expected
}

test "it has nothing to push against in midair" {
  for before in [at_strings_end(), let_go_with(max_spin)] {
    var after = copy before
    after.push(:left, ground)
    expect after == before
  }
}

test "a gust stops a leap into it, and then blows it back" {
  var yoyo = Yoyo { x: 0, height: top, spin: leap_speed }
  yoyo.push(:left, ground)
  for _ in 0..10 { yoyo.blow(:right) }
  expect yoyo.glide == 0
  for _ in 0..100 { yoyo.blow(:right) }
  expect (yoyo.heading, yoyo.glide, yoyo.spin) == (:right, 8 * pixel, 0)
}
