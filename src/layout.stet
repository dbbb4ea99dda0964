// Lays out a sky, as a chain of stages that each lead from one cloud to the next.
import random { Rng }
import ./sky { Cloud, Gust, Ledge, Sky, Stage }
import ./units { Heading, pixel }

// Every sky opens with these, to teach one thing at a time.
const lessons: List<Stage> = [:drop, :ledge, :gust, :drop, :leap, :drop, :switchback]

// These follow, in any order.
const trials: List<Stage> = [:ledge, :gust, :leap, :drop, :switchback]

// No cloud's middle is closer than this to the side of the sky.
const margin = 12 * pixel
const ledge_depth = 16 * pixel

// A scoot off a ledge carries the yo-yo at least this far before it can hook.
const overshoot = 10 * pixel

// The same number always gives the same sky.
pub fn new_sky(number: u32) -> Sky {
  var rng = random.new(number), shuffled = copy trials
  rng.shuffle(edit shuffled)

  var parts = Parts {}, x = sky.width / 2, height = 0
  for stage in lessons + shuffled + [:drop] {
    cloud = Cloud { x, height, stage, heading: heading_with_room(x, stage.room, edit rng) }
    x = parts.add_stage(cloud, edit rng)
    height -= stage.depth
  }

  Sky { clouds: parts.clouds, ledges: parts.ledges, gusts: parts.gusts, ground: height }
}

fn room_toward(x: Int, heading: Heading) -> Int {
  if heading is :left { x - margin } else { sky.width - margin - x }
}

fn heading_with_room(x: Int, room: Int, edit rng: Rng) -> Heading {
  wish: Heading = if rng.below(2) == 0 { :left } else { :right }
  if room_toward(x, wish) >= room { wish } else { wish.reversed() }
}

type Parts { clouds: List<Cloud> = [], ledges: List<Ledge> = [], gusts: List<Gust> = [] }

// Adds a cloud and what's under it, and returns the x of the next cloud.
fn Parts.add_stage(edit self, cloud: Cloud, edit rng: Rng) -> Int {
  @clouds.push(cloud)
  room = cloud.stage.room
  match cloud.stage {
    :drop => cloud.x
    :ledge => {
      farthest = min(room_toward(cloud.x, cloud.heading), 34 * pixel)
      shift = rng.between(room / pixel, farthest / pixel) * pixel
      @ledges.push(ledge_under(cloud, -10 * pixel, shift - overshoot, ledge_depth, cloud.heading))
      ahead(cloud, shift)
    }
    :switchback => {
      back = cloud.heading.reversed()
      @ledges.push(ledge_under(cloud, -10 * pixel, 11 * pixel, ledge_depth, cloud.heading))
      @ledges.push(ledge_under(cloud, overshoot, 35 * pixel, 26 * pixel, back))
      cloud.x
    }
    :gust => {
      @gusts.push(gust_under(cloud, 14 * pixel, cloud.heading))
      ahead(cloud, room)
    }
    :leap => {
      // It blows the wrong way, so it's only good for spin.
      @gusts.push(gust_under(cloud, 10 * pixel, cloud.heading.reversed()))
      ahead(cloud, room)
    }
  }
}

fn ahead(cloud: Cloud, distance: Int) -> Int { cloud.x + cloud.heading.sign * distance }

fn ledge_under(cloud: Cloud, from: Int, to: Int, depth: Int, exit: Heading) -> Ledge {
  (near, far) = (ahead(cloud, from), ahead(cloud, to))
  Ledge { left: min(near, far), right: max(near, far), height: cloud.height - depth, exit }
}

// It takes in the string's end, and the start of the fall from there.
fn gust_under(cloud: Cloud, radius: Int, heading: Heading) -> Gust {
  (bottom, top) = (cloud.height - 25 * pixel, cloud.height - 15 * pixel)
  Gust { left: cloud.x - radius, right: cloud.x + radius, bottom, top, heading }
}

test "everything is within the sky's width, and the clouds go down" (number: u32) {
  course = new_sky(number)
  for cloud in course.clouds {
    expect sky.cloud_radius <= cloud.x <= sky.width - sky.cloud_radius
  }

  for ledge in course.ledges { expect 0 <= ledge.left < ledge.right < sky.width }
  expect course.clouds.map(cloud => -cloud.height).is_sorted()
}

test "a number always gives the same sky, and the next gives another" {
  expect new_sky(1) == new_sky(1) and new_sky(1) != new_sky(2)
}
