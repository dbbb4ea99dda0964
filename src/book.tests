import ./pilot

test "each best is kept separately, a first landing sets all three, and a tie isn't new" {
  var book = Book.new()
  (quick, slow) = (pilot.landing(3, 1, reaction: 0), pilot.landing(3, 1, reaction: 12))
  expect book.record(3, slow) == News { time: true, score: true, medal: true }
  expect book.record(3, slow) == News { time: false, score: false, medal: false }
  expect book.best(3, 1) == marks.of_landing(slow)

  book.bests[SkyAndNight { sky_number: 3, night: 1 }] = Marks {
    ticks: 3000,
    score: 9000,
    medal: :gold,
  }

  expect book.record(3, quick) == News { time: true, score: false, medal: false }
  expect book.best(3, 1) == Marks { ticks: quick.now, score: 9000, medal: :gold }
  expect book.best(3, 2) is none and book.best(4, 1) is none
}

test "a sky opens on its first night that isn't won, or on night 7 if all are" {
  var book = Book.new()
  for (won, opening) in [(3, 1), (1, 2), (2, 4), (7, 4), (4, 5), (5, 6), (6, 7)] {
    _ = book.record(3, pilot.landing(3, won))
    expect book.opening_night(3) == opening and book.opening_night(4) == 1
  }
}
