// A player for tests. It follows the hints, and tries out waits until one gets it past the birds.
import ./coach
import ./game { Action, Game }
import ./layout
import ./nights { Night }
import ./sky { Sky }
import ./units { second }

// Has a test run twice: on the first night, and on a later one that goes by the sky's number.
pub fn any_night(number: u32) -> Night { each(1, 2 + Int(number) % 6) }

// What's pressed in each tick.
pub type Moves = List<Action?>

pub fn play(edit descent: Game, moves: Moves) {
  for move in moves {
    if move is some(action) { descent.act(action) }
    descent.advance()
  }
}

// Plays until it's on another cloud, back from a tumble or done. For the first `hover` ticks it
// climbs, and at the string's end it waits `pause` ticks. It takes `reaction` ticks to follow any
// hint but a throw, which can be made early.
fn attempt(edit descent: Game, hover: Int, pause: Int, reaction: Int) -> Moves {
  var moves = Moves(), waited = 0, held = 0
  start = descent.last_cloud
  loop {
    state = descent.yoyo.state
    hinted = coach.hint(descent).action
    waited = if hinted is none { 0 } else { waited + 1 }
    if state is :holding { held += 1 }
    move: Action? = if moves.size < hover {
      :climb
    } else if hinted != :throw and (waited <= reaction or (state is :holding and held <= pause)) {
      none
    } else {
      hinted
    }

    if move is not none { waited = 0 }
    play(edit descent, [move])
    moves.push(move)
    is_back = state is :carried and descent.yoyo.state is :perched
    if descent.last_cloud != start or is_back or descent.ending is not none { return moves }
    if moves.size > 30 * second { panic("the yo-yo is stuck") }
  }
}

// The moves to the next cloud, with no mishap if that can be done.
fn plan_stage(descent: Game, reaction: Int) -> Moves {
  for hover in 0..3 * second by 8 {
    for pause in 0..3 * second by 8 {
      var trial = copy descent
      moves = attempt(edit trial, hover, pause, reaction)
      if trial.tumbles == descent.tumbles and trial.birds_bumped == descent.birds_bumped {
        return moves
      }
    }
  }

  var doomed = copy descent
  attempt(edit doomed, 0, 0, reaction)
}

// Plays to the end, and returns its moves.
pub fn finish(edit descent: Game, reaction: Int) -> Moves {
  var moves = Moves()
  while descent.ending is none {
    stage = plan_stage(descent, reaction)
    play(edit descent, stage)
    moves.append(stage)
  }

  moves
}

// The moves that would finish this game.
pub fn plan(descent: Game, reaction: Int = 0) -> Moves {
  var trial = copy descent
  finish(edit trial, reaction)
}

// Shows `look` each tick of a flight from here to the end.
pub fn watch(start: Game, reaction: Int, look: fn(Game)) {
  var descent = copy start
  for move in plan(start, reaction) {
    play(edit descent, [move])
    look(descent)
  }
}

// The game as the yo-yo hooks this cloud, on its way from the top.
pub fn arrival(take course: Sky, cloud: Int) -> Game {
  var descent = Game.new(course)
  while descent.last_cloud != cloud {
    expect descent.ending is none
    play(edit descent, plan_stage(descent, 0))
  }

  descent
}

pub fn landing(number: u32, night: Night, reaction: Int = 0) -> Game {
  var descent = Game.new(layout.new_sky(number, night))
  _ = finish(edit descent, reaction)
  descent
}
