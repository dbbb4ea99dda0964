// Tries out a layout before anyone has to play it. Changing how it plays, or what the hints say to
// press, changes which layouts are kept, and so what some saved records stand for.
import ./coach
import ./game { Action, Game }
import ./sky { Sky }
import ./units { second }

const reaction = second.ceil_div(3)
const time_to_spare = 10 * second

// The waits that are tried, in ticks. A bird comes by in a little over four seconds at most.
const longest_wait = 4 * second
const wait_step = 6

pub data Press { now: Int, action: Action }

// Keys that win with no tumble or bump and with time to spare, each of which leaves time to react.
// It's none if following the hints, with waits for the birds, didn't find any.
pub fn winning_keys(course: Sky) -> List<Press>? {
  var descent = Game.new(course), keys = List<Press>()
  while descent.ending is none { keys.append(try clear_stage(edit descent)) }
  if descent.ticks_to_bedtime() >= time_to_spare { keys } else { none }
}

fn clear_stage(edit descent: Game) -> List<Press>? {
  for hover in 0..longest_wait by wait_step {
    for pause in 0..longest_wait by wait_step {
      var trial = copy descent
      keys = attempt(edit trial, hover, pause) else continue
      descent = trial
      return keys
    }
  }

  none
}

// Plays to the next cloud or to the game's end, and returns none at a mishap. To let birds go by,
// it first climbs for `hover` ticks, and waits `pause` ticks more at the string's end.
fn attempt(edit descent: Game, hover: Int, pause: Int) -> List<Press>? {
  (cloud, start) = (descent.last_cloud, descent.now)
  var keys = List<Press>(), wish: Action? = none, wished_at = start
  while descent.last_cloud == cloud and descent.ending is none {
    is_hovering = hover > 0 and descent.now - start < reaction + hover
    next = if is_hovering { :climb } else { coach.hint(descent).action }
    if next != wish { (wish, wished_at) = (next, descent.now) }
    delay = reaction + if descent.yoyo.state is :holding and not is_hovering { pause } else { 0 }
    if wish is some(action) and descent.now - wished_at >= delay {
      descent.act(action)
      keys.push(Press { now: descent.now, action })
      wish = none
    }

    descent.advance()
    if descent.tumbles > 0 or not descent.birds_bumped.is_empty() { return none }
  }

  keys
}
