// What a landing earns: a time, a score and a medal.
import ./game { Game }
import ./tricks { Trick }
import ./units { second }

const points_per_spare_second = 10
const tricks_for_gold = 6

pub table Medal | title: Str | rank: Int | how: Str {
  bronze        | "Bronze"   | 1         | "any landing"
  silver        | "Silver"   | 2         | "a landing with no tumble and no bird bumped"
  gold          | "Gold"     | 3         | "silver, with six or more different tricks"
}

// No night is longer than the first.
pub type Ticks = Int where 0 <= it <= 150 * second

pub data Marks { ticks: Ticks, score: Size, medal: Medal }

pub fn spare_seconds(descent: Game) -> Int { descent.ticks_to_bedtime() / second }

pub fn time_points(descent: Game) -> Int { spare_seconds(descent) * points_per_spare_second }

pub fn of_landing(descent: Game) -> Marks {
  spec is_clean = descent.tumbles == 0 and descent.birds_bumped.size == 0
  spec kinds = Trick.all.count(kind => descent.tricks.counted.has(kind))
  claim (result.medal == :bronze) == not is_clean
  claim (result.medal == :gold) == (is_clean and kinds >= 6)
  claim result.ticks == descent.now
  claim result.score == (descent.sky.bedtime() - descent.now) / 25 * 10 + descent.tricks.points()

  score = time_points(descent) + descent.tricks.points()
  Marks { ticks: descent.now, score, medal: medal_for(descent) }
}

fn medal_for(descent: Game) -> Medal {
  if descent.tumbles > 0 or not descent.birds_bumped.is_empty() { return :bronze }
  kinds = Trick.all.count(kind => descent.tricks.counted.has(kind))
  if kinds >= tricks_for_gold { :gold } else { :silver }
}
