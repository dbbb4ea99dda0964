// Games for tests, written as the keys to press and when.
import ./game { Action }
import ./units

pub table keys_for(action: Action) -> Str {
  :drop         => "\x1b[B"
  :climb        => "\x1b[A"
  :push(:right) => "\x1b[C"
  :push(:left)  => "\x1b[D"
  :throw        => " "
}

table action_for(key: Char) -> Action {
  '↓'  => :drop
  '↑'  => :climb
  '→'  => :push(:right)
  '←'  => :push(:left)
  else => :throw
}

// What `script` presses in this tick. Each of its keys follows its time on the game's clock, in
// seconds, and _ is Space.
pub fn action_at(script: Str, now: Int) -> Action? {
  for word in script.words() {
    var time: Text = word
    key = time.pop() else panic("a word is never empty")
    tenths = time.replace(".", "").to_int() else panic("{word} has no time")
    if tenths * units.second / 10 == now { return action_for(key) }
  }

  none
}

pub const to_last_cloud_of_sky_3 = """
  0.2↓ 2.0↓ 3.0_ 4.0→ 6.4_ 7.6↓ 8.6_ 9.6↓ 10.6_ 10.8↑ 11.0→ 11.8_ 13.0↓ 14.0_ 15.0← 17.2→ 19.2_
  20.4↓ 21.4_ 22.4← 25.8_ 26.8→ 29.2← 31.4_ 31.8↑ 32.0→ 32.8_ 34.0↓ 35.0_ 36.0↓ 37.0_ 38.0↓ 39.0_
  """

// Three runs through night 1 of sky 3.
pub const quick = "{to_last_cloud_of_sky_3} 40.0↓"
pub const clumsy = "{to_last_cloud_of_sky_3} 39.4↑ 40.0→ 43.0↓ 45.8↓"
pub const showy = """
  0.2↓ 4.0↓ 5.4_ 6.0→ 8.4_ 9.6↓ 10.6_ 11.6↓ 12.6_ 12.8↑ 13.0→ 13.8_ 15.0↓ 16.0_ 17.0← 19.2→ 21.2_
  22.4↓ 23.4_ 24.4← 27.8_ 28.8→ 31.2← 33.4_ 33.8↑ 34.0→ 34.8_ 36.0↓ 37.0_ 38.0↓ 39.0_ 40.0↓ 41.0_
  42.4↓
  """
