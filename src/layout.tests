import codec
import sha256
import ./game { Game }
import ./pilot

test "everything is within the sky's width, and the clouds go down" (number: u32, night: Night) {
  course = new_sky(number, night)
  for cloud in course.clouds {
    expect sky.cloud_radius <= cloud.x <= sky.width - sky.cloud_radius
  }

  for rainbow in course.rainbows { expect 0 <= rainbow.left < rainbow.right < sky.width }
  expect course.clouds.map(cloud => -cloud.height).is_sorted()
}

test "a number always gives the same sky, and the next gives another" {
  expect new_sky(1) == new_sky(1) and new_sky(1) != new_sky(2)
}

test "every first night has 15 clouds, and opens with the same seven lessons" (number: u32) {
  clouds = new_sky(number).clouds
  opening: List<Stage> = [:drop, :rainbow, :gust, :drop, :leap, :drop, :switchback]
  expect clouds.size == 15 and clouds[..7].map(cloud => cloud.stage) == opening
  expect clouds[14].stage == :home and not clouds[14].is_pink
}

fn stages(course: Sky) -> List<Stage> { course.clouds.map(cloud => cloud.stage) }

test "each night has the first one's stages, and its own count of birds and pink clouds" (
  number: u32,
  night: Night,
) {
  course = new_sky(number, night)
  expect course.night == night and course.flocks.size == [6, 7, 8, 9, 10, 11, 12][night - 1]
  expect course.clouds.count(cloud => cloud.is_pink) == [4, 4, 5, 5, 6, 6, 7][night - 1]
  expect not course.clouds[0].is_pink and course.final_cloud().stage == :home
  expect stages(course).sorted_by(stage => Int(stage))
    == stages(new_sky(1)).sorted_by(stage => Int(stage))
}

test "each sky and night has its own layout, and a later night can open with any stage" {
  var layouts = Set<List<Cloud>>(), openings = Set<Stage>()
  for number in 0..10 {
    for night in 1..=7 {
      course = new_sky(u32(number), night)
      layouts.add(course.clouds)
      openings.add(course.clouds[0].stage)
    }
  }

  expect layouts.size == 70 and openings.size == 5 and not openings.has(:home)
}

test "each line of birds crosses the yo-yo's way in a stage of its own" (
  number: u32,
  night: Night,
) {
  course = new_sky(number, night)
  var crossings = Set<(Int, Int)>()
  pilot.watch(Game.new(course), reaction: 0, look: descent => {
    for index, flock in course.flocks {
      if (flock.height - descent.yoyo.height).abs() <= pixel {
        crossings.add((descent.last_cloud, index))
      }
    }
  })

  // No stage and no line is in two crossings, and no line is left out.
  expect crossings.size == course.flocks.size
  expect Set.of(crossings.map(crossing => crossing.0)).size == course.flocks.size
  expect Set.of(crossings.map(crossing => crossing.1)).size == course.flocks.size
}

fn expect_gusts_uncovered(course: Sky) {
  for cloud in course.clouds {
    // A cloud is drawn from 3 to 7 pixels above where the yo-yo hangs.
    for gust in course.gusts {
      is_level = cloud.height + 3 * pixel <= gust.top and gust.bottom <= cloud.height + 7 * pixel
      is_beside = cloud.x + 9 * pixel < gust.left or gust.right < cloud.x - 9 * pixel
      expect is_beside or not is_level
    }
  }
}

test "no cloud covers a gust" (number: u32, night: Night) {
  expect_gusts_uncovered(new_sky(number, night))
}

test "no cloud covers a gust in a sky that was once dealt two leaps in a row" {
  expect_gusts_uncovered(new_sky(1421163981, 5))
}

// All of a layout, with no name of a field or a case in it, so that renaming one changes nothing.
fn in_numbers(course: Sky) -> Text {
  clouds = course.clouds.map(
    cloud => (cloud.x, cloud.height, Int(cloud.stage), cloud.heading.sign, cloud.is_pink)
  )
  rainbows =
    course.rainbows.map(rainbow => (rainbow.left, rainbow.right, rainbow.height, rainbow.exit.sign))
  gusts =
    course.gusts.map(gust => (gust.left, gust.right, gust.bottom, gust.top, gust.heading.sign))
  flocks =
    course.flocks.map(flock => (flock.height, flock.heading.sign, flock.spacing, flock.start))
  "{clouds} {rainbows} {gusts} {flocks} {course.ground}"
}

// Saved records stand for these layouts, so they have to stay as they are.
test "the layouts don't change" {
  fingerprints = List.filled_by(7, index => {
    var described = ""
    for number in 0..30 { described.add(in_numbers(new_sky(u32(number), index + 1))) }
    codec.hex(sha256.sha256(described)[..4])
  })

  expect fingerprints.join(" ") == "366fdcb9 562b30df b6cbd7f2 7973c952 0b5ba490 a3555fb5 24a0c7d3"
}
