// The top line: the clock, the three gauges and the points.
import system { FakeDisk, FakeLog }
import ./app { App }
import ./game { made_up_landing }
import ./pilot
import ./player { Player, look_at_any_size }
import ./scripts { down, to_pink_cloud }
import ./sight
import ./tricks { Trick }
import ./units { pixel, second }

with Fs, Disk, FileInfo, FileControl = FakeDisk.new(), Log = FakeLog.new()

test "the clock counts down to bedtime" {
  var player = Player.new()
  expect player.screen().contains("BEDTIME 2:30")
  player.wait(second - 1)
  expect player.screen().contains("BEDTIME 2:30")
  player.wait(1)
  expect player.screen().contains("BEDTIME 2:29")
}

test "the clock goes by the night's bedtime" {
  var player = Player.in_sky(1, night: 7)
  expect player.first_line().starts_with("BEDTIME 1:15 ")
}

test "the clock has the other words' color at 0:21, and is red from 0:20" {
  var player = Player.at_cloud(6, 7, cloud: 15)
  player.session.resize((80, 40))
  player.press("\r")
  for (tenths, time, is_red) in [(548, "0:21", false), (550, "0:20", true), (748, "0:01", true)] {
    player.play_until("", tenths)
    expect player.first_line().starts_with("BEDTIME {time}")
    line = sight.cells(player.frame())[0]
    (colon, word) =
      (line.first_where(cell => cell.char == ':'), line.first_where(cell => cell.char == 'K'))
    expect colon?.style.color == if is_red { Ink.alarm.full } else { word?.style.color }
  }
}

test "the gauges show a drop turning string into spin" {
  var player = Player.new()
  expect player.screen().contains("SPIN ··············· SPEED ········ WOUND ■■■■■■■■")
  player.press(down)
  player.wait(2 * second)
  expect player.screen().contains("SPIN ■■■■■■■········ SPEED ········ WOUND ········")
}

test "the gauges show speed both down and sideways, and the tricks that have counted" {
  pilot.watch(App.new(1).game, reaction: 6, look: descent => {
    toy = descent.yoyo
    shown = of_game(descent, 80, :true_color).map(run => run.text).join("")
    expect shown.contains("SPEED ■") == (toy.fall > 0 or toy.glide > 0)
    expect shown.contains("SPIN ■") == (toy.spin > 0)
    expect shown.contains("WOUND ■■■■■■■■") == (toy.unwound == 0)
    expect shown.ends_with("TRICKS {descent.tricks.counted.sum(trick => trick.points)}")
  })
}

test "the top line gives 50 for a Sleeper, 120 for a Shooting Star and 100 for a Last Gasp" {
  // The sky, the keys, when to look, the last trick that has counted, and the points.
  cases: List<(u32, Text, Int, Trick, Int)> = [
    (1, "0.2↓ 4.0↓ 5.0_", 56, :sleeper, 50),
    (1, "0.2↓ 2.0↓ 3.4_", 40, :shooting_star, 120),
    (3, to_pink_cloud, 124, :breakaway, 210),
    (3, "{to_pink_cloud} 14.6↓ 15.6_", 162, :last_gasp, 310),
  ]

  (number, script, tenths, trick, points) = cases[each(0..4)]
  var player = Player.in_sky(number)
  player.play_until(script, tenths)
  expect player.app.game.tricks.counted.last() == trick
  expect player.first_line().ends_with("TRICKS {points}")
}

test "at 60 by 16, a string that's partly wound looks so, and the points show" {
  var player = Player.new()
  player.session.resize((60, 16))
  player.play_until("0.2↓", tenths: 10)
  expect player.first_line() == "BEDTIME 2:29  SPIN ■····· SPEED ■··· WOUND ■■■·  TRICKS 0"
}

test "the top line fits at every width from 60, with the most points that a sky can give" {
  game = made_up_landing(1, 0, 0, Trick.all.flat_map(trick => List.filled(15, trick)))
  for columns in 60..=100 {
    expect of_game(game, columns, :true_color).sum(run => run.text.char_count()) <= columns
  }
}

fn expect_true_gauge(cells: Str, is_empty: Bool, is_full: Bool) {
  expect cells.char_count() >= 4 and cells.char_list().all(cell => cell is '■' | '·')
  expect cells.contains("■") != is_empty and cells.contains("·") != is_full
}

test "at any size, the top line is whole, and no gauge misleads" (number: u32) {
  look_at_any_size(number, (edit player) => {
    (line, descent) = (player.first_line(), player.app.game)
    (words, toy) = (line.words().list(), descent.yoyo)
    ["BEDTIME", clock, "SPIN", spin, "SPEED", speed, "WOUND", wound, "TRICKS", points] =
      words else panic("the top line isn't whole: {line}")
    seconds = [150, 130, 115, 100, 90, 80, 75][descent.sky.night - 1] - descent.now / second
    expect clock == "{seconds / 60}:{(seconds % 60).zero_pad(2)}"
    expect_true_gauge(spin, toy.spin == 0, toy.spin == 30 * pixel)
    expect_true_gauge(speed, toy.fall + toy.glide == 0, toy.fall + toy.glide >= 28 * pixel)
    expect_true_gauge(wound, toy.wound == 0, toy.unwound == 0)
    expect points == "{descent.tricks.points()}"
  })
}
