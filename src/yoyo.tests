const top = 100 * pixel

fn Yoyo.advance_while(edit self, state: State) {
  while @state == state { @advance() }
}

fn at_strings_end() -> Yoyo {
  var yoyo = Yoyo.perched_at(0, top)
  yoyo.drop()
  yoyo.advance_while(:unwinding)
  yoyo
}

test "a drop turns five sixths of the fall into spin, and holds at the string's end" {
  yoyo = at_strings_end()
  expect yoyo.state == :holding and yoyo.height == top - string_length and yoyo.wound == 0
  expect 15 * pixel <= yoyo.spin <= 15 * pixel + 20
}

test "holding runs the spin down to nothing, and a perch keeps it" {
  var holding = at_strings_end(), perched = Yoyo { x: 0, height: top, spin: 5 * pixel }
  for _ in 0..300 {
    holding.advance()
    perched.advance()
  }

  expect holding.spin == 0 and holding.state == :holding
  expect perched.spin == 5 * pixel
}

test "a climb goes exactly as far as the spin pays for" (spin: Spin) {
  var yoyo = Yoyo { ..at_strings_end(), spin }
  yoyo.tug()
  yoyo.advance_while(:climbing)
  rise = yoyo.height - (top - string_length)
  expect rise == min(spin, string_length) and yoyo.spin == spin - rise
  expect yoyo.state == if spin >= string_length { :perched } else { :unwinding }
}

test "each bounce is lower than the one before" {
  var yoyo = at_strings_end(), peak = top
  for _ in 0..10 {
    yoyo.tug()
    yoyo.advance_while(:climbing)
    expect yoyo.height < peak
    peak = yoyo.height
    yoyo.advance_while(:unwinding)
  }
}
