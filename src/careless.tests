// A player for tests, who follows the hints badly. Each test gives it the habits that it needs.
import random { Rng }
import ./game { Action }
import ./units { second }

const slips: [Action; 5] = [:drop, :climb, :throw, :push(:left), :push(:right)]

// Each of the odds is one in so many, in a tick.
pub data Careless {
  hint_odds: Int = 1,             // of following the hint
  throws_at_once: Bool = false,   // whatever those odds are
  wrong_arrow_odds: Int? = none,  // of going the other way than the hint says
  slip_odds: Int = 4 * second,    // of pressing any key at all
  long_wait_odds: Int? = none,    // of beginning a long wait
  wait_ends: Int = 0,
}

fn happens(odds: Int?, edit rng: Rng) -> Bool { odds is some(count) and rng.below(count) == 0 }

// The wait can be long enough for all of the spin to run down.
pub fn Careless.begin_long_wait(edit self, now: Int, edit rng: Rng) {
  @wait_ends = now + rng.below(18 * second)
}

// What it presses in this tick, in order.
pub fn Careless.choose(edit self, hinted: Action?, now: Int, edit rng: Rng) -> List<Action> {
  var actions = List<Action>()
  if now < @wait_ends { return actions }
  match hinted {
    some(:throw) if @throws_at_once => actions.push(:throw)
    some(:push(heading)) if happens(@wrong_arrow_odds, edit rng) =>
      actions.push(:push(heading.reversed()))
    some(action) => if happens(@hint_odds, edit rng) { actions.push(action) }
    none => {}
  }

  if happens(@slip_odds, edit rng) { actions.push(slips[rng.below(slips.size)]) }
  if happens(@long_wait_odds, edit rng) { @begin_long_wait(now, edit rng) }
  actions
}
