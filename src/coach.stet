// Tells the player what to do next. It doesn't play for them.
import ./game { Action, Game }
import ./units { Heading }
import ./yoyo

// `brief` says the same in fewer words, if a narrow screen has no room for `text` and a warning.
pub data Hint { text: Text, brief: Text? = none, action: Action? = none }

const out_of_spin = Hint {
  text: "Too little spin to wind up. ↓ lets go, for another try.",
  brief: "Too little spin to wind up. ↓ lets go.",
  action: :drop,
}

const too_late_to_scoot = Hint {
  text: "Too little spin to scoot. ↓ lets go, for another try.",
  brief: "Too little spin to scoot. ↓ lets go.",
  action: :drop,
}

pub fn hint(descent: Game) -> Hint {
  (caution, next) = (warning(descent), next_move(descent))
  Hint { ..next, text: caution + next.text, brief: next.brief.map(brief => caution + brief) }
}

fn warning(descent: Game) -> Str {
  if not descent.yoyo.state.is_hooked { return "" }
  cloud = descent.cloud()
  has_birds = descent.sky.flocks.any(flock => 0 < cloud.height - flock.height < cloud.stage.depth)
  warning_of(cloud.is_pink, has_birds)
}

table warning_of(is_dissolving: Bool, has_birds: Bool) -> Str {
  true  | true  => "Dissolving! Birds! "
  true  | false => "It's dissolving! "
  false | true  => "Mind the birds! "
  false | false => ""
}

fn next_move(descent: Game) -> Hint {
  match descent.yoyo.state {
    :perched => on_perch(descent)
    :unwinding => if is_ready_to_climb(descent) {
      climb_back
    } else {
      Hint { text: "The fall is turning into spin." }
    }
    :holding => at_strings_end(descent)
    :climbing => Hint { text: "Climbing, for as long as the spin lasts." }
    :rolling => on_rainbow(descent)
    :loose => in_midair(descent)
    :carried => Hint { text: "Whoops! A kind gust is carrying you back." }
  }
}

const climb_back = Hint {
  text: "That's spin enough for a leap. ↑ climbs back first.",
  brief: "Spin enough for a leap. ↑ climbs back.",
  action: :climb,
}

fn is_ready_to_climb(descent: Game) -> Bool {
  descent.cloud().stage is :leap and descent.yoyo.spin >= descent.yoyo.unwound + yoyo.leap_speed
}

fn on_perch(descent: Game) -> Hint {
  cloud = descent.cloud()
  if cloud.stage is :leap and descent.yoyo.spin >= yoyo.leap_speed {
    return Hint {
      text: "{cloud.heading.arrow} leaps for the next cloud.",
      action: :push(cloud.heading),
    }
  }

  Hint { text: "↓ unwinds, and turns the fall into spin.", action: :drop }
}

const let_go = Hint {
  text: "↓ lets go. Then Space hooks the next cloud.",
  brief: "↓ lets go. Space hooks the next cloud.",
  action: :drop,
}

fn at_strings_end(descent: Game) -> Hint {
  if is_ready_to_climb(descent) { return climb_back }
  cloud = descent.cloud()
  can_wind = descent.yoyo.spin >= descent.yoyo.spin_to_wind()
  match cloud.stage {
    :drop => if can_wind { let_go } else { out_of_spin }
    :home => if can_wind {
      Hint { text: "↓ lets go, into the child's hand.", action: :drop }
    } else {
      out_of_spin
    }
    :rainbow | :switchback => scoot(descent, cloud.heading)
      else if can_wind { too_late_to_scoot } else { out_of_spin }
    :gust if can_wind => Hint { text: "↓ lets go, and the gust blows you across.", action: :drop }
    :gust | :leap => Hint { text: "Hold here, while the gust spins you up." }
  }
}

// The offer of a scoot, unless it would end in a tumble.
fn scoot(descent: Game, heading: Heading) -> Hint? {
  if not scoot_gets_there(descent, heading) { return none }
  Hint {
    text: "{heading.arrow} scoots along the rainbow, and off its end.",
    brief: "{heading.arrow} scoots off the end of the rainbow.",
    action: :push(heading),
  }
}

// Finds out by scooting, and then following each hint at once. Those hints look ahead too, but only
// on a lower rainbow, since a scoot rolls on until it's off this one or stranded.
fn scoot_gets_there(descent: Game, heading: Heading) -> Bool {
  var trial = descent.rehearsal()
  trial.act(:push(heading))
  loop {
    trial.advance()
    if trial.last_cloud != descent.last_cloud { return true }
    if trial.tumbles > 0 or trial.ending is not none { return false }
    if next_move(trial).action is some(action) { trial.act(action) }
  }
}

fn on_rainbow(descent: Game) -> Hint {
  toy = descent.yoyo
  rainbow = descent.sky.rainbows.first_where(rainbow => rainbow.height == toy.height)
    else panic("a rolling yo-yo is level with a rainbow")
  if toy.glide == 0 or toy.heading != rainbow.exit {
    scoot(descent, rainbow.exit) else Hint { text: "Too little spin to scoot." }
  } else {
    Hint { text: "Rolling. ↓ brakes." }
  }
}

fn in_midair(descent: Game) -> Hint {
  if descent.cloud().stage is :home { return above_child(descent) }
  toy = descent.yoyo
  if toy.unwound == 0 {
    return Hint { text: "Wound up! Space hooks a cloud as you pass it.", action: :throw }
  }

  Hint {
    text: if toy.spin == 0 {
      "No spin is left to wind the string in."
    } else {
      "Winding in. Get ready with Space…"
    },
  }
}

fn above_child(descent: Game) -> Hint {
  if comes_to_hand(descent) { return Hint { text: "Nearly home…" } }
  if descent.yoyo.spin == 0 and descent.yoyo.unwound > 0 {
    return Hint { text: "No spin is left to wind the string in, so it will miss." }
  }

  Hint { text: "It will miss the child's hand." }
}

// Finds out by leaving the yo-yo alone.
fn comes_to_hand(descent: Game) -> Bool {
  var trial = descent.rehearsal()
  while trial.tumbles == 0 and trial.ending is none { trial.advance() }
  trial.ending == :landed
}
