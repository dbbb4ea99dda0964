// The course: where everything is. Heights start from 0 at the first cloud, and go down.
import ./nights { Night }
import ./units { Heading, pixel }

pub const width = 80 * pixel
pub const cloud_radius = 9 * pixel

// The way from a cloud to the next one. `depth` is how far below that is: far enough for the yo-yo
// to wind up on the way, and close enough that it doesn't tumble. `room` is how much sky the stage
// needs to one side.
pub table Stage | depth: Int | room: Int {
  drop          | 34 * pixel | 0           // straight down
  rainbow       | 32 * pixel | 22 * pixel  // along a rainbow, and off its end
  switchback    | 42 * pixel | 24 * pixel  // along one rainbow, and back along another
  gust          | 34 * pixel | 21 * pixel  // blown across from the string's end
  leap          | 13 * pixel | 20 * pixel  // sideways from the perch
  home          | 32 * pixel | 0           // down to the child
}

// `height` is where a wound-up yo-yo hangs, and `heading` is the way that its stage sets off. A
// pink cloud dissolves soon after it's hooked.
pub data Cloud {
  x: Int,
  height: Int,
  stage: Stage = :drop,
  heading: Heading = :right,
  is_pink: Bool = false,
}

pub fn Cloud.covers(self, x: Int) -> Bool { (x - @x).abs() <= cloud_radius }

// What SPEC.md calls a ledge. `height` is where a yo-yo's axle is as it rolls, and `exit` is the
// end that leads on.
pub data Rainbow { left: Int, right: Int, height: Int, exit: Heading }

pub data Gust { left: Int, right: Int, bottom: Int, top: Int, heading: Heading }

// How far a bird flies in a tick.
const bird_pace = pixel / 2

// An endless line of birds, evenly spaced. One of them starts at `start`.
pub data Flock { height: Int, heading: Heading, spacing: Int, start: Int } where spacing > 0

// One bird, for the whole of a descent. `flock` is an index into the sky's flocks. `place` is 0 for
// the bird that starts at `start`, and counts up to the right.
pub data Bird { flock: Int, place: Int }

// The x of the bird in place 0.
fn Flock.x_at(self, now: Int) -> Int { @start + @heading.sign * bird_pace * now }

// The x of the first bird that's at `x` or to its right.
pub fn Flock.bird_from(self, x: Int, now: Int) -> Int { x + (@x_at(now) - x).floor_mod(@spacing) }

// The clouds are in order, from the top. The first is firm, so a rescue always has somewhere to go.
pub data Sky {
  clouds: List<Cloud>,
  rainbows: List<Rainbow> = [],
  gusts: List<Gust> = [],
  flocks: List<Flock> = [],
  ground: Int,
  night: Night = 1,
} where clouds.size > 0 and not clouds[0].is_pink

// The child stands on the ground below the last cloud, and holds a hand this far up.
pub const child_reach = 14 * pixel

pub fn Sky.bedtime(self) -> Int { nights.terms(@night).bedtime }

pub fn Sky.final_cloud(self) -> Cloud { @clouds[@clouds.size - 1] }

pub fn Sky.hand_height(self) -> Int { @ground + child_reach }

// Whether the ground or a rainbow is at just this place.
pub spec fn Sky.has_floor_at(self, x: Int, height: Int) -> Bool {
  height == @ground or any rainbow in @rainbows {
    rainbow.left <= x <= rainbow.right and rainbow.height == height
  }
}

// The height of the first thing that a fall from here would land on.
pub fn Sky.floor_under(self, x: Int, height: Int) -> Int {
  claim @has_floor_at(x, result) and result >= @ground
  claim every rainbow in @rainbows {
    if rainbow.left <= x <= rainbow.right { not result < rainbow.height <= height }
  }

  var floor = @ground
  for rainbow in @rainbows {
    if rainbow.left <= x <= rainbow.right and floor < rainbow.height <= height {
      floor = rainbow.height
    }
  }

  floor
}

pub fn Sky.wind_at(self, x: Int, height: Int) -> Heading? {
  @gusts.first_where(
    gust => gust.left <= x <= gust.right and gust.bottom <= height <= gust.top
  )?.heading
}

// Whether a bird's middle is this close to a place, both across and up or down.
pub spec fn Sky.is_near(self, bird: Bird, distance: Int, x: Int, height: Int, now: Int) -> Bool {
  flock = @flocks.get(bird.flock) else return false
  flown = if flock.heading is :right { 500 * now } else { -500 * now }
  bird_x = flock.start + bird.place * flock.spacing + flown
  (bird_x - x).abs() <= distance and (flock.height - height).abs() <= distance
}

pub fn Sky.birds_within(self, distance: Int, x: Int, height: Int, now: Int) -> List<Bird> {
  claim every bird: Bird { result.has(bird) == @is_near(bird, distance, x, height, now) }

  var birds = List<Bird>()
  for index, flock in @flocks {
    invariant every bird: Bird {
      birds.has(bird) == (bird.flock < index and @is_near(bird, distance, x, height, now))
    }

    if (flock.height - height).abs() > distance { continue }
    along = x - flock.x_at(now)
    first = (along - distance).ceil_div(flock.spacing)
    last = (along + distance).floor_div(flock.spacing)

    // Rounding inward leaves just the places that are near enough.
    prove every place: Int {
      (first <= place) == (along - distance <= place * flock.spacing)
    }

    prove every place: Int {
      (place <= last) == (place * flock.spacing <= along + distance)
    }

    spec earlier = birds
    for place in first..last + 1 {
      invariant every bird: Bird {
        birds.has(bird)
          == (earlier.has(bird) or (bird.flock == index and first <= bird.place < place))
      }

      birds.push(Bird { flock: index, place })
    }
  }

  birds
}

test "the floor is the highest rainbow that's underneath, in whatever order they're listed" {
  rainbows = [-20, -10, -30].map(height => Rainbow { left: 0, right: 5, height, exit: :left })
  course = Sky { clouds: [Cloud { x: 0, height: 0 }], rainbows, ground: -99 }
  expect course.floor_under(0, 0) == -10 and course.floor_under(5, -10) == -10
  expect course.floor_under(5, -11) == -20 and course.floor_under(6, 0) == -99
}
