// Tricks. Each kind counts once between one cloud and the next, and only if the yo-yo gets there
// with no mishap after it.
import ./units { pixel, second }
import ./yoyo { Yoyo, max_spin }

pub table Trick | title: Str      | points: Int | how: Str {
  sleeper       | "Sleeper"       | 50          | "hold for 2 seconds, out of the wind"
  walk_the_dog  | "Walk the Dog"  | 50          | "roll a long way on a rainbow"
  gravity_pull  | "Gravity Pull"  | 80          | "climb all of the string"
  breakaway     | "Breakaway"     | 80          | "leap from the top of the string"
  pinwheel      | "Pinwheel"      | 30          | "fill up with spin in a gust"
  close_shave   | "Close Shave"   | 100         | "just miss a bird"
  last_gasp     | "Last Gasp"     | 100         | "stay till a pink cloud is nearly gone"
  shooting_star | "Shooting Star" | 120         | "hook at the very end of a long fall"
}

const long_hold = 2 * second
const long_roll = 20 * pixel
const fast_catch = 22 * pixel

pub type Tally {
  pub readonly counted: List<Trick> = [],
  pub readonly pending: List<Trick> = [],  // made since the last cloud, and still to count
  ticks_held: Int = 0,
  distance_rolled: Int = 0,
  has_fully_unwound: Bool = false,
}
  // No kind is waiting to count twice.
  claim every trick in @pending { @pending.count(other => other == trick) == 1 }

pub fn Tally.new() -> Tally { Tally {} }

pub fn Tally.points(self) -> Int { @counted.sum(trick => trick.points) }

pub fn Tally.note(edit self, trick: Trick) { @pending.push_unique(trick) }

pub fn Tally.lose(edit self, trick: Trick) { @pending.retain(other => other != trick) }

// Looks for the tricks that show in one tick of the yo-yo's motion.
pub fn Tally.watch(edit self, before: Yoyo, after: Yoyo, is_in_gust: Bool) {
  @ticks_held = if after.state is :holding and after.spin > 0 and not is_in_gust {
    @ticks_held + 1
  } else {
    0
  }

  @distance_rolled = if after.state is :rolling {
    @distance_rolled + (after.x - before.x).abs()
  } else {
    0
  }

  if after.wound == 0 { @has_fully_unwound = true }

  if @ticks_held >= long_hold { @note(:sleeper) }
  if @distance_rolled >= long_roll { @note(:walk_the_dog) }
  if @has_fully_unwound and after.state is :perched { @note(:gravity_pull) }
  if is_in_gust and after.state.is_hooked and after.spin == max_spin { @note(:pinwheel) }
}

// `fall` is the speed that it was falling at, as it hooked a cloud.
pub fn Tally.watch_catch(edit self, fall: Int) {
  if fall >= fast_catch { @note(:shooting_star) }
}

pub fn Tally.count_pending(edit self) {
  claim @counted == old @counted + old @pending and @pending.is_empty()

  self = Tally { counted: @counted + @pending }
}

pub fn Tally.lose_pending(edit self) {
  claim @counted == old @counted and @pending.is_empty()

  self = Tally { counted: @counted }
}

test "each trick is worth what README.md says" {
  expect Trick.all.map(trick => "{trick.title} {trick.points}") == [
    "Sleeper 50",
    "Walk the Dog 50",
    "Gravity Pull 80",
    "Breakaway 80",
    "Pinwheel 30",
    "Close Shave 100",
    "Last Gasp 100",
    "Shooting Star 120",
  ]
}
