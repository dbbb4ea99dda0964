// The record book: the best time, score and medal of each sky and night that has been won.
import json { Json }
import ./game { Game }
import ./marks { Marks }
import ./nights { Night }

pub data SkyAndNight { sky_number: u32, night: Night }

// `bests` has no default, so that other JSON isn't taken for an empty book.
pub type Book { pub readonly bests: Map<SkyAndNight, Marks> }
  // **No record is lost or made worse.**
  claim every pub method { keeps_records(old self, self) }

pub Book is Json { is_saved = true }

spec fn is_as_good(a: Marks, b: Marks) -> Bool {
  a.ticks <= b.ticks and a.score >= b.score and Int(a.medal) >= Int(b.medal)
}

pub spec fn keeps_records(before: Book, after: Book) -> Bool {
  every key, had in before.bests { after.bests.get(key) is some(has) and is_as_good(has, had) }
}

// Which of a landing's marks are new bests.
pub data News { time: Bool, score: Bool, medal: Bool }

pub fn Book.new() -> Book { Book { bests: Map() } }

pub fn Book.best(self, sky_number: u32, night: Night) -> Marks? {
  @bests.get(SkyAndNight { sky_number, night })
}

// The first night that isn't yet won, or the last if they all are.
pub fn Book.opening_night(self, sky_number: u32) -> Night {
  claim every night: Night {
    if night < result { @best(sky_number, night) is not none }
  }

  claim result == 7 or @best(sky_number, result) is none

  for night in 1..nights.last {
    if @best(sky_number, night) is none { return night }
  }

  nights.last
}

pub fn Book.record(edit self, sky_number: u32, descent: Game) -> News {
  // A shorter descent would replace the bests of a whole one.
  proved require descent.ending == :landed and descent.start_cloud == 0

  // **Only real landings.** Each best is the one that it had or this landing's, and no other sky or
  // night changes.
  spec here = SkyAndNight { sky_number, night: descent.sky.night }
  spec landing = marks.of_landing(descent)
  claim every other: SkyAndNight {
    other == here or @bests.get(other) == (old @bests).get(other)
  }

  claim @bests.get(here) == match (old @bests).get(here) {
    none => landing
    some(had) => Marks {
      ticks: if result.time { landing.ticks } else { had.ticks },
      score: if result.score { landing.score } else { had.score },
      medal: if result.medal { landing.medal } else { had.medal },
    }
  }

  // A first landing sets all three, and a tie isn't new.
  claim match (old @bests).get(here) {
    none => result.time and result.score and result.medal
    some(had) => result.time == (landing.ticks < had.ticks)
      and result.score == (landing.score > had.score)
      and result.medal == (Int(landing.medal) > Int(had.medal))
  }

  (key, earned) = (SkyAndNight { sky_number, night: descent.sky.night }, marks.of_landing(descent))
  edit best = @bests.get(key) else {
    @bests[key] = earned
    return News { time: true, score: true, medal: true }
  }

  news = News {
    time: earned.ticks < best.ticks,
    score: earned.score > best.score,
    medal: earned.medal.rank > best.medal.rank,
  }

  if news.time { best.ticks = earned.ticks }
  if news.score { best.score = earned.score }
  if news.medal { best.medal = earned.medal }
  news
}
