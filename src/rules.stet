// The words that the game's claims are written in. They take their numbers from the rules, and
// don't call the game's own helpers, so that a slip in one of those can't hide here too.
part of game

spec fn is_in_gust(course: Sky, toy: Yoyo) -> Bool {
  any gust in course.gusts {
    gust.left <= toy.x <= gust.right and gust.bottom <= toy.height <= gust.top
  }
}

// **Nothing comes for free.**
spec fn nothing_is_free(before: Game, after: Game) -> Bool {
  (was, now) = (before.yoyo, after.yoyo)
  if was.state is :carried {
    // The rescuing gust lifts the yo-yo, but gives it no speed or spin, so a miss never pays.
    motion(now) <= motion(was)
  } else if is_in_gust(before.sky, was) {
    // A gust gives only so much, and never lifts the yo-yo farther than its spin can pay for.
    energy(now) <= energy(was) + yoyo.gust_push and now.height - was.height <= was.spin
  } else {
    is_paid_for(was, now)
  }
}

// Outside a rescue, it goes sideways only with speed that way, and never falls through a floor.
spec fn moves_by_its_speed(before: Game, after: Game) -> Bool {
  (was, now) = (before.yoyo, after.yoyo)
  if was.state is not :carried {
    (now.x == was.x or (was.glide > 0 and (now.x > was.x) == (was.heading is :right)))
      and now.height >= min(was.height, before.sky.ground)
      and every rainbow in before.sky.rainbows {
        if rainbow.left <= was.x <= rainbow.right { not now.height < rainbow.height <= was.height }
      }
  }
}

spec fn is_under(toy: Yoyo, cloud: Cloud) -> Bool {
  cloud.x - 9 * pixel <= toy.x <= cloud.x + 9 * pixel
}

spec fn hangs_from(toy: Yoyo, cloud: Cloud) -> Bool {
  is_under(toy, cloud) and toy.height + toy.unwound == cloud.height
}

spec fn has_dissolved(descent: Game, index: Int) -> Bool {
  descent.pink_cloud_ends.get(index) is some(end) and end <= descent.now
}

// The cloud is just overhead, is still there, and isn't the one that the yo-yo last left.
spec fn is_in_reach(descent: Game, index: Int) -> Bool {
  descent.sky.clouds.get(index) is some(cloud)
    and is_under(descent.yoyo, cloud)
    and 0 <= cloud.height - descent.yoyo.height <= 9 * pixel
    and not has_dissolved(descent, index)
    and index != descent.last_cloud
}

// It's loose and wound up, and a throw is out.
spec fn is_ready_to_hook(descent: Game) -> Bool {
  descent.yoyo.state is :loose and descent.yoyo.unwound == 0 and descent.now < descent.throw_ends
}

spec fn takes_hold(before: Game, after: Game) -> Bool {
  after.last_cloud != before.last_cloud
    or (after.yoyo.state.is_hooked and not before.yoyo.state.is_hooked)
}

// **Wound up first,** even at the end of a rescue.
spec fn winds_up_first(before: Game, after: Game) -> Bool {
  if takes_hold(before, after) { before.yoyo.unwound == 0 }
}

// Outside a rescue, only a throw takes hold of a cloud, and only of one that's in reach.
spec fn hooks_fairly(before: Game, after: Game) -> Bool {
  if takes_hold(before, after) and before.yoyo.state is not :carried {
    is_ready_to_hook(before) and is_in_reach(before, after.last_cloud)
  }
}

spec fn begins_rescue(before: Game, after: Game) -> Bool {
  after.yoyo.state is :carried and before.yoyo.state is not :carried
}

// A pink cloud ends three seconds after it's first hooked. Only a miss changes that, and forms them
// all again.
spec fn keeps_pink_clouds_time(before: Game, after: Game) -> Bool {
  every index, cloud in after.sky.clouds {
    end = after.pink_cloud_ends.get(index)
    if begins_rescue(before, after) {
      end is none
    } else if cloud.is_pink
        and index == after.last_cloud
        and takes_hold(before, after)
        and not before.pink_cloud_ends.has(index) {
      end is some(tick) and tick == before.now + 3 * second
    } else {
      end == before.pink_cloud_ends.get(index)
    }
  }
}

// A miss is a free fall of 14 rows, running out of speed and spin on a rainbow, or reaching the
// ground.
spec fn has_missed(course: Sky, toy: Yoyo) -> Bool {
  (toy.state is :loose and toy.fall > 28 * pixel)
    or (toy.state is :rolling and toy.glide == 0 and toy.spin == 0)
    or toy.height == course.ground
}

// The same, as a player sees it. A rescue takes the yo-yo's motion as it begins, so this goes by
// what the yo-yo had a tick before. On a rainbow that's almost nothing, unless a bird has taken it.
spec fn was_beyond_saving(before: Game, after: Game) -> Bool {
  (was, now) = (before.yoyo, after.yoyo)
  is_on_rainbow = not was.state.is_hooked and before.sky.has_floor_at(was.x, was.height)
  was.fall + (was.height - now.height) > 28 * pixel
    or (is_on_rainbow and (motion(was) < 2 * pixel or meets_bird(before, after)))
    or now.height == before.sky.ground
}

// Only a miss begins a rescue, and each rescue counts as one tumble.
spec fn rescues_only_misses(before: Game, after: Game) -> Bool {
  if begins_rescue(before, after) {
    was_beyond_saving(before, after) and after.tumbles == before.tumbles + 1
  } else {
    after.tumbles == before.tumbles
  }
}

// The last firm cloud is the last one hooked that isn't a pink cloud.
spec fn remembers_firm_cloud(before: Game, after: Game) -> Bool {
  is_on_pink_cloud = after.sky.clouds[after.last_cloud].is_pink
  after.last_firm_cloud == if is_on_pink_cloud { before.last_firm_cloud } else { after.last_cloud }
}

spec fn rests_on(toy: Yoyo, cloud: Cloud) -> Bool {
  toy.state is :perched and toy.x == cloud.x and toy.height == cloud.height and motion(toy) == 0
}

spec fn is_between(place: Int, from: Int, to: Int) -> Bool {
  min(from, to) <= place <= max(from, to)
}

// A rescue only ever moves the yo-yo toward its last firm cloud, and ends nowhere else.
spec fn rescues_only_back(before: Game, after: Game) -> Bool {
  cloud = before.sky.clouds[before.last_firm_cloud]
  if before.yoyo.state is :carried {
    is_between(after.yoyo.x, before.yoyo.x, cloud.x)
      and is_between(after.yoyo.height, before.yoyo.height, cloud.height)
      and if after.yoyo.state is :carried {
        after.last_cloud == before.last_cloud
      } else {
        after.last_cloud == before.last_firm_cloud and rests_on(after.yoyo, cloud)
      }
  }
}

// The most that a rescue still has to do: sideways, up or down, or in winding the string.
spec fn way_back(descent: Game) -> Int {
  (toy, cloud) = (descent.yoyo, descent.sky.clouds[descent.last_firm_cloud])
  max(max((cloud.x - toy.x).abs(), (cloud.height - toy.height).abs()), toy.unwound)
}

// A rescue never stalls. In each tick it ends, or does half a pixel more, or all that's left.
spec fn rescue_goes_on(before: Game, after: Game) -> Bool {
  if after.yoyo.state is :carried {
    way_back(after) < way_back(before) and way_back(after) <= max(way_back(before) - pixel / 2, 0)
  }
}

// In each tick the yo-yo moves, and meets the birds before they do.
spec fn touches(bird: Bird, before: Game, after: Game) -> Bool {
  before.sky.is_near(bird, 3 * pixel, after.yoyo.x, after.yoyo.height, before.now)
}

spec fn meets_bird(before: Game, after: Game) -> Bool {
  any bird: Bird {
    after.birds_bumped.has(bird) and touches(bird, before, after)
  }
}

// In a tick of flight, each throw, bird and miss has its effect.
spec fn nothing_is_passed_over(before: Game, after: Game) -> Bool {
  throw_hooks = every index in 0..before.sky.clouds.size {
    if is_ready_to_hook(before) and is_in_reach(before, index) {
      after.last_cloud != before.last_cloud
    }
  }

  birds_knock = every bird: Bird {
    if touches(bird, before, after) { not after.yoyo.state.is_hooked and after.yoyo.spin == 0 }
  }

  // A touch is remembered, and spoils a Close Shave, even when it isn't a hit.
  birds_spoil_shave = every bird: Bird {
    if touches(bird, before, after) {
      after.birds_touched.has(bird) and not after.tricks.pending.has(:close_shave)
    }
  }

  miss_is_rescued = after.yoyo.state is :carried or not has_missed(after.sky, after.yoyo)
  throw_hooks and birds_knock and birds_spoil_shave and miss_is_rescued
}

// Unless the player lets go, only a bird, a pink cloud's end or the ground takes the yo-yo off a
// cloud.
spec fn keeps_its_cloud(before: Game, after: Game) -> Bool {
  if before.yoyo.state.is_hooked and not after.yoyo.state.is_hooked {
    meets_bird(before, after)
      or has_dissolved(before, before.last_cloud)
      or after.yoyo.height == before.sky.ground
  }
}

// No bird is forgotten, and one is counted only if it touches a yo-yo that isn't being rescued.
spec fn counts_only_hits(before: Game, after: Game) -> Bool {
  every bird: Bird {
    if before.birds_bumped.has(bird) {
      after.birds_bumped.has(bird)
    } else if after.birds_bumped.has(bird) {
      before.yoyo.state is not :carried and touches(bird, before, after)
    } else {
      true
    }
  }
}

// No touch is forgotten or made up, and there's none in a rescue.
spec fn remembers_touches(before: Game, after: Game) -> Bool {
  every bird: Bird {
    if before.birds_touched.has(bird) {
      after.birds_touched.has(bird)
    } else if after.birds_touched.has(bird) {
      before.yoyo.state is not :carried and touches(bird, before, after)
    } else {
      true
    }
  }
}

// Tricks count only when the yo-yo first gets this far down, or lands. A miss, or a bird's first
// hit, loses those that haven't counted yet.
spec fn counts_tricks_fairly(before: Game, after: Game) -> Bool {
  is_new_cloud = takes_hold(before, after)
    and before.yoyo.state is not :carried
    and after.last_cloud > before.lowest_cloud
  has_mishap = begins_rescue(before, after) or after.birds_bumped != before.birds_bumped
  after.lowest_cloud == (if is_new_cloud { after.last_cloud } else { before.lowest_cloud })
    and (is_new_cloud or after.ending == :landed or after.tricks.counted == before.tricks.counted)
    and (not has_mishap or after.tricks.pending.is_empty())
}

// A Close Shave takes a bird that's near, and that has never touched the yo-yo. If any bird touches
// it later, `nothing_is_passed_over` loses the trick.
spec fn shaves_only_by_missing(before: Game, after: Game) -> Bool {
  if after.tricks.pending.has(:close_shave) and not before.tricks.pending.has(:close_shave) {
    any bird: Bird {
      before.sky.is_near(bird, 4500, after.yoyo.x, after.yoyo.height, before.now)
        and not after.birds_touched.has(bird)
    }
  }
}

// A trick that has counted is never taken away.
spec fn keeps_counted_tricks(before: Game, after: Game) -> Bool {
  every at, trick in before.tricks.counted { after.tricks.counted.get(at) == trick }
}

spec fn is_at_hand(descent: Game) -> Bool {
  hand = descent.sky.ground + 14 * pixel
  descent.yoyo.state is :loose
    and descent.yoyo.wound == yoyo.string_length
    and hand - 3 * pixel <= descent.yoyo.height <= hand
    and descent.hand_x - 3 * pixel <= descent.yoyo.x <= descent.hand_x + 3 * pixel
}

// **A true landing.** It comes only at the child's hand, and after either ending nothing changes.
spec fn lands_truly(before: Game, after: Game) -> Bool {
  if before.ending is none {
    after.ending != :landed or is_at_hand(after)
  } else {
    identical(after, before)
  }
}
