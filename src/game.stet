// One descent: the yo-yo in its sky, and what each of the player's actions does there.
part rules

import ./sky { Bird, Cloud, Sky }
import ./tricks { Tally, Trick }
import ./units { Heading, pixel, second }
import ./yoyo { Yoyo, energy, is_paid_for, motion }

// A throw stays out for this many ticks, so that pressing a little early still hooks.
const throw_time = 12

// A bird touches the yo-yo if their middles are this close.
const bird_radius = 3 * pixel
const close_shave_radius = 9 * pixel / 2

// How long a pink cloud lasts once it's hooked.
pub const pink_cloud_life = 3 * second

// Being on a pink cloud with no more than this left of it is a Last Gasp.
const last_gasp_time = 3 * second / 5

// The yo-yo never falls this far in a tick, so it can't slip through the hand.
const hand_size = 3 * pixel

// How far the child walks in a tick.
const child_pace = 2 * pixel / 5

pub type Ending = landed | too_late
pub type Action = drop | climb | throw | push(Heading)

pub type Game {
  pub readonly sky: Sky,
  pub readonly yoyo: Yoyo,
  pub readonly now: Size = 0,
  pub readonly start_cloud: Size = 0,
  pub readonly last_cloud: Size = 0,  // the one that it hooked most recently
  pub readonly tumbles: Size = 0,
  pub readonly birds_bumped: Set<Bird> = Set(),
  pub readonly tricks: Tally = Tally.new(),
  pub readonly hand_x: Int,
  pub readonly ending: Ending? = none,
  throw_ends: Int = 0,
  last_firm_cloud: Size = 0,
  lowest_cloud: Size = 0,
  birds_touched: Set<Bird> = Set(),        // whether or not the touch was a hit
  pink_cloud_ends: Map<Int, Int> = Map(),  // when each pink cloud that it has hooked is gone
}
  // Play never goes on past bedtime, and is never called off before it.
  claim @now <= @sky.bedtime()
  claim if @ending is none { @now < @sky.bedtime() }
  claim if @ending == :too_late { @now == @sky.bedtime() }

  // The child's hand stays under the last cloud.
  claim (@hand_x - @sky.clouds[@sky.clouds.size - 1].x).abs() <= 9 * pixel

  // A hooked yo-yo hangs right under its cloud, by just its unwound string.
  claim @last_cloud < @sky.clouds.size
  claim if @yoyo.state.is_hooked { hangs_from(@yoyo, @sky.clouds[@last_cloud]) }

  // Only a pink cloud dissolves, and it holds the yo-yo no longer than it lasts.
  claim every index, _ in @pink_cloud_ends {
    0 <= index < @sky.clouds.size and @sky.clouds[index].is_pink
  }
  claim if @yoyo.state.is_hooked and @sky.clouds[@last_cloud].is_pink {
    @pink_cloud_ends.get(@last_cloud) is some(end) and @now <= end
  }

  // A rescue goes to a firm cloud, and the yo-yo has no speed or spin on the way.
  claim @last_firm_cloud < @sky.clouds.size and not @sky.clouds[@last_firm_cloud].is_pink
  claim if not @sky.clouds[@last_cloud].is_pink { @last_firm_cloud == @last_cloud }
  claim if @yoyo.state is :carried { motion(@yoyo) == 0 }

  // Every hit is a touch.
  claim every bird: Bird {
    if @birds_bumped.has(bird) { @birds_touched.has(bird) }
  }

  // These hold for each key and each tick, and for any other way to change a game that's added.
  // They're spelled out in rules.stet.
  claim every pub method { identical(@sky, old @sky) }
  claim every pub method { @start_cloud == old @start_cloud }
  claim every pub method { nothing_is_free(old self, self) }
  claim every pub method { moves_by_its_speed(old self, self) }
  claim every pub method { winds_up_first(old self, self) }
  claim every pub method { hooks_fairly(old self, self) }
  claim every pub method { keeps_pink_clouds_time(old self, self) }
  claim every pub method { remembers_firm_cloud(old self, self) }
  claim every pub method { rescues_only_misses(old self, self) }
  claim every pub method { rescues_only_back(old self, self) }
  claim every pub method { counts_only_hits(old self, self) }
  claim every pub method { remembers_touches(old self, self) }
  claim every pub method { counts_tricks_fairly(old self, self) }
  claim every pub method { keeps_counted_tricks(old self, self) }
  claim every pub method { shaves_only_by_missing(old self, self) }
  claim every pub method { lands_truly(old self, self) }

pub fn Game.new(take course: Sky, chosen_cloud: Size = 0) -> Game {
  require chosen_cloud < course.clouds.size

  // It starts under the chosen cloud, or the nearest firm one above it.
  claim result.start_cloud <= chosen_cloud and not result.sky.clouds[result.start_cloud].is_pink
  claim every index in result.start_cloud + 1..=chosen_cloud { result.sky.clouds[index].is_pink }

  // It's wound up and at rest there, with all of its time and nothing counted.
  claim identical(result.sky, old course) and result.now == 0 and result.tricks.counted.is_empty()
  claim result.birds_bumped.is_empty() and result.tumbles == 0
  claim result.last_cloud == result.start_cloud and result.lowest_cloud == result.start_cloud
  claim rests_on(result.yoyo, result.sky.clouds[result.start_cloud])

  start = course.clouds[..=chosen_cloud].find_last_where(cloud => not cloud.is_pink)
    else panic("the first cloud is firm")
  perch = course.clouds[start]
  Game {
    yoyo: Yoyo.perched_at(perch.x, perch.height),
    start_cloud: start,
    last_cloud: start,
    last_firm_cloud: start,
    lowest_cloud: start,
    hand_x: course.final_cloud().x,
    sky: course,
  }
}

// A game for looking ahead in. It has the yo-yo and the child just as they are, but no birds, no
// cloud that dissolves, and all of its time.
pub fn Game.rehearsal(self) -> Game {
  clouds = @sky.clouds.map(cloud => Cloud { ..cloud, is_pink: false })
  Game {
    sky: Sky { clouds, rainbows: @sky.rainbows, gusts: @sky.gusts, ground: @sky.ground },
    yoyo: @yoyo,
    last_cloud: @last_cloud,
    hand_x: @hand_x,
    throw_ends: @throw_ends - @now,
    last_firm_cloud: @last_cloud,
  }
}

// Whether it skipped the top of the sky.
pub fn Game.is_practice(self) -> Bool { @start_cloud > 0 }

pub fn Game.cloud(self) -> Cloud { @sky.clouds[@last_cloud] }

pub fn Game.ticks_to_bedtime(self) -> Int { @sky.bedtime() - @now }

pub fn Game.floor(self) -> Int { @sky.floor_under(@yoyo.x, @yoyo.height) }

// The ticks until a cloud is gone, if it has begun to dissolve.
pub fn Game.time_left_in(self, cloud: Int) -> Int? {
  max((try @pink_cloud_ends.get(cloud)) - @now, 0)
}

pub fn Game.is_throwing(self) -> Bool { @yoyo.state is :loose and @now < @throw_ends }

pub fn Game.act(edit self, action: Action) {
  // No key adds energy, moves the yo-yo or hooks it.
  claim is_paid_for(old @yoyo, @yoyo)
  claim @yoyo.x == old @yoyo.x and @yoyo.height == old @yoyo.height
  claim if @yoyo.state.is_hooked {
    (old @yoyo).state.is_hooked and @last_cloud == old @last_cloud
  }

  claim @now == old @now and @ending == old @ending

  if @ending is not none { return }
  match action {
    :drop => @yoyo.drop()
    :climb => @yoyo.tug()
    :push(heading) => {
      was_perched = @yoyo.state is :perched
      @yoyo.push(heading, @floor())
      if was_perched and @yoyo.state is :loose { @tricks.note(:breakaway) }
    }
    :throw => if @yoyo.state is :loose { @throw_ends = @now + throw_time }
  }
}

// Moves the game on by one tick.
pub fn Game.advance(edit self) {
  spec is_in_play = old @ending is none
  claim if is_in_play and (old @yoyo).state is :carried { rescue_goes_on(old self, self) }
  claim if is_in_play and (old @yoyo).state is not :carried {
    nothing_is_passed_over(old self, self)
  }

  claim keeps_its_cloud(old self, self)

  // The camera can keep up with this.
  claim @yoyo.height - old @yoyo.height <= if (old @yoyo).state is :carried { 1100 } else { pixel }

  // The game is won just when the wound-up yo-yo comes to the hand in time.
  claim if is_in_play {
    @now == old @now + 1 and (@ending == :landed) == is_at_hand(self)
  }

  if @ending is not none { return }
  if @yoyo.state is :carried { @carry_back() } else { @move_yoyo() }
  @move_child()
  is_caught = @is_caught()
  @now += 1
  if is_caught {
    @tricks.count_pending()
    @ending = :landed
  } else if @now == @sky.bedtime() {
    @ending = :too_late
  }
}

fn Game.move_yoyo(edit self) {
  proved require @yoyo.state is not :carried

  // These spare the proof of `advance` from looking in here.
  claim nothing_is_free(old self, self) and moves_by_its_speed(old self, self)
  claim hooks_fairly(old self, self) and keeps_its_cloud(old self, self)
  claim keeps_pink_clouds_time(old self, self) and remembers_firm_cloud(old self, self)
  claim rescues_only_misses(old self, self) and nothing_is_passed_over(old self, self)
  claim counts_only_hits(old self, self) and counts_tricks_fairly(old self, self)
  claim keeps_counted_tricks(old self, self) and shaves_only_by_missing(old self, self)
  claim remembers_touches(old self, self)
  claim @yoyo.height - old @yoyo.height <= pixel

  wind = @sky.wind_at(@yoyo.x, @yoyo.height)
  if @is_throwing() { @try_hook() }
  before = @yoyo
  @yoyo.advance(@floor())
  if wind is some(heading) { @yoyo.blow(heading) }
  @tricks.watch(before, @yoyo, is_in_gust: wind is not none)
  @dissolve_cloud()
  @meet_birds()
  if @yoyo.is_tumbling() or @yoyo.is_stranded() or @yoyo.height == @sky.ground { @begin_rescue() }
}

fn Game.begin_rescue(edit self) {
  proved require has_missed(@sky, @yoyo)

  @yoyo.give_up()
  @tumbles += 1
  @tricks.lose_pending()
  @pink_cloud_ends.clear()  // They form again, or the way down would be gone.
}

// The child keeps under the yo-yo, but doesn't stray from the last cloud.
fn Game.move_child(edit self) {
  home = @sky.final_cloud().x
  goal = @yoyo.x.clamp(home - sky.cloud_radius, home + sky.cloud_radius)
  @hand_x += (goal - @hand_x).clamp(-child_pace, child_pace)
}

fn Game.is_caught(self) -> Bool {
  is_level = 0 <= @sky.hand_height() - @yoyo.height <= hand_size
  @yoyo.state is :loose
    and @yoyo.unwound == 0
    and is_level
    and (@yoyo.x - @hand_x).abs() <= hand_size
}

// The cloud that a throw would reach from here, if the yo-yo were wound up.
pub fn Game.cloud_in_reach(self) -> Int? {
  claim match result {
    some(index) => is_in_reach(self, index)
    none => every index in 0..@sky.clouds.size { not is_in_reach(self, index) }
  }

  for index, cloud in @sky.clouds {
    is_overhead = cloud.covers(@yoyo.x) and 0 <= cloud.height - @yoyo.height <= yoyo.reach
    if is_overhead and index != @last_cloud and @time_left_in(index) != 0 { return index }
  }

  none
}

fn Game.try_hook(edit self) {
  index = @cloud_in_reach() else return
  cloud = @sky.clouds[index]
  fall = @yoyo.fall
  if not @yoyo.hook(cloud.height) { return }
  (@last_cloud, @throw_ends) = (index, 0)

  // A stage that's played again earns nothing more.
  @tricks.watch_catch(fall)
  if index > @lowest_cloud { @tricks.count_pending() } else { @tricks.lose_pending() }
  @lowest_cloud = max(@lowest_cloud, index)

  if not cloud.is_pink {
    @last_firm_cloud = index
  } else if not @pink_cloud_ends.has(index) {
    @pink_cloud_ends[index] = @now + pink_cloud_life
  }
}

fn Game.dissolve_cloud(edit self) {
  life = @time_left_in(@last_cloud) else return
  if life <= last_gasp_time and @yoyo.state.is_hooked { @tricks.note(:last_gasp) }
  if life == 0 { @yoyo.let_go() }
}

// A bird flies through a yo-yo that has nothing to lose, and spoils only a Close Shave. A knocked
// one gains spin if it lands on a rainbow, so the same bird can hit it again.
fn Game.meet_birds(edit self) {
  // Each bird that hits is counted, and no other.
  spec can_be_hit = (old @yoyo).state.is_hooked or old @yoyo.spin > 0
  claim every bird: Bird {
    @birds_bumped.has(bird)
      == ((old @birds_bumped).has(bird) or (can_be_hit and touches(bird, self, self)))
  }

  // Any hit loses the tricks that haven't counted, even from a bird that has hit before.
  claim every bird: Bird {
    if can_be_hit and touches(bird, self, self) { @tricks.pending.is_empty() }
  }

  // A touch that's no hit leaves the other tricks waiting.
  claim every trick: Trick {
    if not can_be_hit and trick is not :close_shave {
      @tricks.pending.has(trick) == (old @tricks).pending.has(trick)
    }
  }

  has_something_to_lose = @yoyo.state.is_hooked or @yoyo.spin > 0
  touching = @sky.birds_within(bird_radius, @yoyo.x, @yoyo.height, @now)
  @birds_touched.extend(touching)
  if touching.is_empty() {
    if has_something_to_lose and @is_near_untouched_bird() { @tricks.note(:close_shave) }
  } else if has_something_to_lose {
    @yoyo.knock()
    @birds_bumped.extend(touching)
    @tricks.lose_pending()
  } else {
    @tricks.lose(:close_shave)
  }
}

fn Game.is_near_untouched_bird(self) -> Bool {
  passing = @sky.birds_within(close_shave_radius, @yoyo.x, @yoyo.height, @now)
  passing.any(bird => not @birds_touched.has(bird))
}

fn Game.carry_back(edit self) {
  cloud = @sky.clouds[@last_firm_cloud]
  has_arrived = @yoyo.x == cloud.x and @yoyo.height == cloud.height
  if has_arrived and @yoyo.hook(cloud.height) {
    @last_cloud = @last_firm_cloud
  } else {
    @yoyo.carry_toward(cloud.x, cloud.height)
  }
}
