// Games for tests, written as the keys to press and when.
import ./game { Action }
import ./units

pub const down = "\x1b[B"

pub table keys_for(action: Action) -> Str {
  :drop         => down
  :climb        => "\x1b[A"
  :push(:right) => "\x1b[C"
  :push(:left)  => "\x1b[D"
  :throw        => " "
}

table action_for(key: Char) -> Action {
  '↓'  => :drop
  '↑'  => :climb
  '→'  => :push(:right)
  '←'  => :push(:left)
  else => :throw
}

// What `script` presses in this tick. Each of its keys follows its time on the game's clock, in
// seconds, and _ is Space.
pub fn action_at(script: Str, now: Int) -> Action? {
  for word in script.words() {
    var time: Text = word
    key = time.pop() else panic("a word is never empty")
    tenths = time.replace(".", "").to_int() else panic("{word} has no time")
    if tenths * units.second / 10 == now { return action_for(key) }
  }

  none
}

pub const to_last_cloud_of_sky_3 = """
  0.2↓ 2.0↓ 3.0_ 4.0→ 6.4_ 7.6↓ 8.6_ 9.6↓ 10.6_ 10.8↑ 11.0→ 11.8_ 13.0↓ 14.0_ 15.0← 17.2→ 19.2_
  20.4↓ 21.4_ 22.4← 25.8_ 26.8→ 29.2← 31.4_ 31.8↑ 32.0→ 32.8_ 34.0↓ 35.0_ 36.0↓ 37.0_ 38.0↓ 39.0_
  """

// Three runs through night 1 of sky 3.
pub const quick = "{to_last_cloud_of_sky_3} 40.0↓"
pub const clumsy = "{to_last_cloud_of_sky_3} 39.4↑ 40.0→ 43.0↓ 45.8↓"
pub const showy = """
  0.2↓ 4.0↓ 5.4_ 6.0→ 8.4_ 9.6↓ 10.6_ 11.6↓ 12.6_ 12.8↑ 13.0→ 13.8_ 15.0↓ 16.0_ 17.0← 19.2→ 21.2_
  22.4↓ 23.4_ 24.4← 27.8_ 28.8→ 31.2← 33.4_ 33.8↑ 34.0→ 34.8_ 36.0↓ 37.0_ 38.0↓ 39.0_ 40.0↓ 41.0_
  42.4↓
  """

// Four games in sky 3. In the first two, a bird touches the yo-yo again as it lands on a rainbow.
pub const one_bird = """
  1.0↓ 3.2↓ 4.2_ 5.2→ 7.6_ 8.8↓ 9.8_ 10.8↓ 11.8_ 13.0↑ 14.2→ 15.0_ 17.0↓ 18.0_ 19.0← 21.6→ 24.0_
  26.0↓ 27.0_ 29.2↓ 31.2← 34.0_ 35.2→ 38.0← 40.6_ 41.2↑ 42.2→ 43.0_ 44.6↓ 45.6_ 46.6↓ 47.6_ 48.6↓
  49.6_ 50.6↓
  """

pub const two_birds = """
  0.4↓ 2.6↓ 3.6_ 4.6→ 7.0_ 8.2↓ 9.2_ 10.2↓ 13.8↓ 16.2↓ 17.2_ 17.8↑ 18.6→ 19.4_ 21.2↓ 22.2_ 23.2←
  25.8→ 28.8_ 30.4↓ 31.4_ 34.0↓ 36.0← 38.8_ 40.0→ 43.2← 46.2_ 47.2↑ 49.0→ 49.8_ 51.4↓ 52.4_ 53.4↓
  54.4_ 55.4↓ 56.4_ 57.4↓
  """

// Two more birds fly by the yo-yo as it's being rescued.
pub const two_birds_and_two_in_rescues = """
  0.4↓ 2.8↓ 3.8_ 4.8→ 7.2_ 8.4↓ 9.4_ 10.4↓ 14.4↓ 16.6↓ 17.6_ 18.4↑ 19.4→ 20.2_ 22.0↓ 23.0_ 24.0←
  26.6→ 29.6_ 30.8↓ 31.8_ 32.8← 36.2_ 37.2→ 40.4← 43.4_ 44.8↑ 46.0→ 46.8_ 48.2↓ 49.2_ 50.2↓ 51.2_
  52.2↓ 57.2↓ 59.8↓ 60.8_ 61.8↓ 62.8_ 63.8↓
  """

pub const two_close_shaves = """
  1.0↓ 3.2↓ 4.2_ 5.2→ 7.6_ 8.8↓ 9.8_ 10.8↓ 11.8_ 12.4↑ 13.8→ 14.6_ 16.0↓ 17.0_ 18.0← 20.8→ 23.4_
  24.8↓ 25.8_ 26.8← 30.2_ 31.2→ 33.8← 36.2_ 36.8↑ 37.4→ 38.2_ 39.8↓ 40.8_ 41.8↓ 42.8_ 43.8↓ 44.8_
  45.8↓
  """

// In sky 1, a bird hits the yo-yo on a rainbow, and is still near when braking gives back some
// spin.
pub const hit_and_then_brake = """
  0.2↓ 2.0↓ 3.0_ 4.0← 6.6_ 7.6↓ 8.8_ 9.6↓ 10.6_ 11.0↑ 11.6→ 12.6_ 13.6↓ 14.6_ 15.8← 17.2→ 19.4_
  20.4↓ 21.4_ 22.4← 22.8→ 23.6← 23.8→ 24.2↓ 24.4→ 25.6_ 26.6← 28.4→ 31.0_ 32.0↓ 33.2_ 33.4↑ 33.8←
  34.8_ 35.8↓ 36.8_ 38.2↓ 39.2_ 40.2↓
  """

// In sky 28, a bird flies through the yo-yo at 68.0, as it rolls along a rainbow with no spin.
pub const flown_through = """
  0.4↓ 2.2↓ 3.2_ 4.8→ 7.2_ 7.4_ 8.4↓ 9.4_ 10.8↓ 11.8_ 12.6↑ 13.8→ 14.6_ 14.8_ 15.8↓ 16.8_ 19.6←
  21.8→ 23.8_ 24.0_ 24.4↑ 26.6← 27.4_ 27.6_ 28.8↓ 29.8_ 30.8↓ 31.8_ 32.8← 42.6↓ 46.6↑ 48.2← 49.0_
  49.2_ 51.2↓ 52.2_ 53.8↓ 54.8_ 56.0← 58.2→ 60.6_ 63.2↓ 66.2← 69.2_ 70.2↓ 71.2_ 72.4↓ 76.4↓ 79.0↓
  80.0_ 81.2↓
  """

// Two games in sky 3, which each end with one wrong arrow on a rainbow.
pub const out_to_the_right = """
  0.2↓ 2.0↓ 3.0_ 4.0→ 6.6_ 7.6↓ 8.6_ 9.6↓ 10.6_ 10.8↑ 11.0→ 12.0_ 13.0↓ 14.0_ 15.0→
  """

pub const out_to_the_left = """
  0.2↓ 2.0↓ 3.0_ 4.0→ 6.6_ 7.6↓ 8.6_ 9.6↓ 10.6_ 10.8↑ 11.0→ 12.0_ 13.0↓ 14.0_ 15.0← 17.2→ 19.4_
  20.4↓ 21.4_ 22.4← 26.0_ 26.8←
  """

// In sky 1, this leaves the yo-yo spinning on the first rainbow.
pub const to_first_rainbow = "0.2↓ 2.0↓ 3.0_"

// From cloud 2 or 7 on night 2 of sky 1, this hooks the pink cloud below.
pub const to_next_cloud = "0.2↓ 2.0↓ 3.2_"

// In sky 3, this hooks the first pink cloud.
pub const to_pink_cloud = "0.2↓ 2.0↓ 3.0_ 4.0→ 6.4_ 7.6↓ 8.6_ 9.6↓ 10.6_ 10.8↑ 11.0→ 11.8_"

// From cloud 13 on night 7 of sky 6, this leaps to cloud 14, and then lets go with no throw.
pub const leap_and_miss = "0.2↓ 4.0↑ 5.2→ 6.0_ 7.4↓"
