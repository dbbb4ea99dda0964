// Lays out a sky, as a chain of stages that each lead from one cloud to the next.
import random { Rng }
import ./nights { Night }
import ./sky { Cloud, Flock, Gust, Rainbow, Sky, Stage }
import ./tryout
import ./units { Heading, pixel }
import ./yoyo

// Birds fly either level with the end of the drop, where they have to be dodged, or below it, where
// they have to be waited for.
type Birds = clear | level | below

data Plan { stage: Stage, birds: Birds = :clear, is_pink: Bool = false }

// The first night opens with these, to teach one thing at a time.
const lessons: List<Plan> = [
  Plan { stage: :drop },
  Plan { stage: :rainbow },
  Plan { stage: :gust },
  Plan { stage: :drop, birds: :below },
  Plan { stage: :leap },
  Plan { stage: :drop, is_pink: true },
  Plan { stage: :switchback },
]

// These follow, in any order.
const trials: List<Plan> = [
  Plan { stage: :rainbow, birds: :level },
  Plan { stage: :gust, birds: :below },
  Plan { stage: :leap },
  Plan { stage: :drop, birds: :level },
  Plan { stage: :drop, birds: :below, is_pink: true },
  Plan { stage: :gust, is_pink: true },
  Plan { stage: :switchback, is_pink: true },
]

const finale = Plan { stage: :home, birds: :below }

// No cloud's middle is closer than this to the side of the sky.
const margin = 12 * pixel
const rainbow_depth = 16 * pixel

// A scoot off a rainbow carries the yo-yo at least this far before it can hook.
const overshoot = 10 * pixel

// The same number and night always give the same sky.
pub fn new_sky(number: u32, night: Night = 1) -> Sky {
  claim result.night == night
  claim night == 1 or tryout.winning_keys(result) is not none

  var rng = random.new(((night - 1) << 32) + number)
  if night == 1 { return lay_out(first_night(edit rng), night, edit rng) }

  // A later night leaves little time, so it's dealt until it can be won. Most deals can.
  loop {
    course = lay_out(later_night(night, edit rng), night, edit rng)
    if tryout.winning_keys(course) is not none { return course }
  }
}

fn first_night(edit rng: Rng) -> List<Plan> {
  var shuffled = copy trials
  rng.shuffle(edit shuffled)
  lessons + shuffled + [finale]
}

// The first night's stages in any order, with the birds and the pink clouds dealt out afresh.
fn later_night(night: Night, edit rng: Rng) -> List<Plan> {
  var plans = (lessons + trials).map(plan => Plan { stage: plan.stage })
  rng.shuffle(edit plans)
  while has_double_leap(plans) { rng.shuffle(edit plans) }
  plans.push(Plan { stage: finale.stage })

  // A leap is too shallow to have birds of its own.
  (terms, places) = (nights.terms(night), List.filled_by(plans.size, at => at))
  for at in rng.sample(places.filter(at => plans[at].stage is not :leap), terms.flocks) {
    // Birds below a switchback's first rainbow would sweep its second one, against the yo-yo.
    is_level = plans[at].stage is :switchback or rng.below(2) == 0
    plans[at].birds = if is_level { :level } else { :below }
  }

  for at in rng.sample(places[1..], terms.pink_clouds) { plans[at].is_pink = true }
  plans
}

// The second leap could end at a cloud that hides the first one's gust.
fn has_double_leap(plans: [Plan]) -> Bool {
  any at in 1..plans.size { plans[at - 1].stage is :leap and plans[at].stage is :leap }
}

fn lay_out(plans: [Plan], night: Night, edit rng: Rng) -> Sky {
  var parts = Parts {}, x = sky.width / 2, height = 0
  for plan in plans {
    stage = plan.stage
    heading = heading_with_room(x, stage.room, edit rng)
    cloud = Cloud { x, height, stage, heading, is_pink: plan.is_pink }
    x = parts.add_stage(cloud, edit rng)
    parts.add_birds(cloud, plan.birds, edit rng)
    height -= stage.depth
  }

  Parts { clouds, rainbows, gusts, flocks } = take parts
  Sky { clouds, rainbows, gusts, flocks, ground: height - sky.child_reach, night }
}

fn room_toward(x: Int, heading: Heading) -> Int {
  if heading is :left { x - margin } else { sky.width - margin - x }
}

fn heading_with_room(x: Int, room: Int, edit rng: Rng) -> Heading {
  wish: Heading = if rng.below(2) == 0 { :left } else { :right }
  if room_toward(x, wish) >= room { wish } else { wish.reversed() }
}

type Parts {
  clouds: List<Cloud> = [],
  rainbows: List<Rainbow> = [],
  gusts: List<Gust> = [],
  flocks: List<Flock> = [],
}

// Adds a cloud and what's under it, and returns the x of the next cloud.
fn Parts.add_stage(edit self, cloud: Cloud, edit rng: Rng) -> Int {
  @clouds.push(cloud)
  room = cloud.stage.room
  match cloud.stage {
    :drop | :home => cloud.x
    :rainbow => {
      farthest = min(room_toward(cloud.x, cloud.heading), 34 * pixel)
      shift = rng.between(room / pixel, farthest / pixel) * pixel
      @rainbows.push(
        rainbow_under(cloud, -10 * pixel, shift - overshoot, rainbow_depth, cloud.heading)
      )
      ahead(cloud, shift)
    }
    :switchback => {
      back = cloud.heading.reversed()
      @rainbows.push(rainbow_under(cloud, -10 * pixel, 11 * pixel, rainbow_depth, cloud.heading))
      @rainbows.push(rainbow_under(cloud, overshoot, 35 * pixel, 26 * pixel, back))
      cloud.x
    }
    :gust => {
      @gusts.push(gust_under(cloud, 14 * pixel, cloud.heading))
      ahead(cloud, room)
    }
    :leap => {
      // It blows the wrong way, so it's only good for spin.
      @gusts.push(gust_under(cloud, 10 * pixel, cloud.heading.reversed()))
      ahead(cloud, room)
    }
  }
}

// They fly the way that the yo-yo has to go, so that it can roll along between two of them.
fn Parts.add_birds(edit self, cloud: Cloud, birds: Birds, edit rng: Rng) {
  has_rainbow = cloud.stage is :rainbow | :switchback
  (depth, gap) = match birds {
    :clear => return
    :level => (if has_rainbow { rainbow_depth } else { yoyo.string_length }, rng.between(46, 56))
    :below => (23 * pixel, rng.between(28, 36))
  }

  (spacing, start) = (gap * pixel, rng.below(gap) * pixel)
  @flocks.push(Flock { height: cloud.height - depth, heading: cloud.heading, spacing, start })
}

fn ahead(cloud: Cloud, distance: Int) -> Int { cloud.x + cloud.heading.sign * distance }

fn rainbow_under(cloud: Cloud, from: Int, to: Int, depth: Int, exit: Heading) -> Rainbow {
  (near, far) = (ahead(cloud, from), ahead(cloud, to))
  Rainbow { left: min(near, far), right: max(near, far), height: cloud.height - depth, exit }
}

// It takes in the string's end, and the start of the fall from there.
fn gust_under(cloud: Cloud, radius: Int, heading: Heading) -> Gust {
  (bottom, top) = (cloud.height - 25 * pixel, cloud.height - 15 * pixel)
  Gust { left: cloud.x - radius, right: cloud.x + radius, bottom, top, heading }
}
