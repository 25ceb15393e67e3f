// Shows that searching the list of tracks finds what course_rules asks for.
part of course

spec fn is_true_track(track: Track, now: Situation) -> Bool {
  track.along == rules.along(now, track.leg) and track.across == rules.across(now, track.leg)
}

// Where a leg comes in the order that they're listed in.
spec fn step_of(leg: Leg) -> Int {
  if leg.tack is :present { leg.angle } else { 361 - leg.angle }
}

spec fn lists_every_leg(tracks: [Track], conditions: Conditions) -> Bool {
  (every track in tracks {
    rules.can_sail(conditions, track.leg) and is_true_track(track, conditions.situation)
  })
    and (every i in 1..tracks.size { step_of(tracks[i - 1].leg) < step_of(tracks[i].leg) })
    and every leg: Leg {
      if rules.can_sail(conditions, leg) {
        any track in tracks { track.leg == leg }
      }
    }
}

spec fn are_opposite(one: Track, other: Track) -> Bool {
  one.across < 0 < other.across or other.across < 0 < one.across
}

spec fn average_along(one: Track, other: Track) -> Int {
  opaque
  (one_time, other_time) = (other.across.abs(), one.across.abs())
  if other_time == 0 { return one.along }
  (one.along * one_time + other.along * other_time) / (one_time + other_time)
}

spec fn is_straight_among(tracks: [Track], course: Course) -> Bool {
  course.made_good >= least_progress and any one in tracks {
    any other in tracks {
      course.route == :straight(one.leg)
        and rules.is_one_heading(one.leg, other.leg)
        and (are_opposite(one, other) or (one == other and one.across == 0))
        and one.across.abs() <= other.across.abs()
        and course.made_good == average_along(one, other)
    }
  }
}

spec fn no_straight_beats(tracks: [Track], speed: Int) -> Bool {
  (every track in tracks {
    if track.across == 0 { track.along <= speed }
  })
    and every i in 1..tracks.size {
      (one, next) = (tracks[i - 1], tracks[i])
      if one.leg.tack == next.leg.tack
          and step_of(next.leg) == step_of(one.leg) + 1
          and are_opposite(one, next) {
        average_along(one, next) <= speed
      }
    }
}

spec fn is_pair_among(tracks: [Track], pair: Pair) -> Bool {
  tracks.has(pair.left)
    and tracks.has(pair.right)
    and pair.left.across < 0 < pair.right.across
    and pair.made_good == average_along(pair.left, pair.right)
    and pair.made_good >= least_progress
}

spec fn no_pair_beats(lefts: [Track], rights: [Track], speed: Int) -> Bool {
  every left in lefts {
    every right in rights {
      if left.across < 0 < right.across { average_along(left, right) <= speed }
    }
  }
}

spec fn sails_in_turn(course: Course, first: Track, second: Track) -> Bool {
  course.route is :zigzag(legs)
    and legs.first == first.leg
    and legs.second == second.leg
    and rules.is_share(legs.share, first.across, second.across)
}

proof fn averages_agree(now: Situation, one: Track, other: Track) {
  require is_true_track(one, now), is_true_track(other, now)
  claim average_along(one, other) == rules.made_good(now, one.leg, other.leg)
  claim if one.across == 0 { average_along(one, other) == one.along }
  claim if are_opposite(one, other) {
    average_along(one, other) == rules.made_good(now, other.leg, one.leg)
  }
}

proof fn steps_rise(tracks: [Track], i: Int, j: Int) {
  require every k in 1..tracks.size { step_of(tracks[k - 1].leg) < step_of(tracks[k].leg) }
  require 0 <= i <= j < tracks.size
  claim step_of(tracks[j].leg) - step_of(tracks[i].leg) >= j - i
}

// Any way to the mark is one that a search has tried.
proof fn was_tried(
  conditions: Conditions,
  tracks: [Track],
  straight: Int,
  pair: Int,
  a: Leg,
  b: Leg,
) {
  require lists_every_leg(tracks, conditions), rules.reaches_mark(conditions, a, b)
  require no_straight_beats(tracks, straight), no_pair_beats(tracks, tracks, pair)
  claim rules.made_good(conditions.situation, a, b)
    <= if rules.is_one_heading(a, b) { straight } else { pair }

  if tracks.find_where(track => track.leg == a) is some(i)
      and tracks.find_where(track => track.leg == b) is some(j) {
    averages_agree(conditions.situation, tracks[i], tracks[j])
    averages_agree(conditions.situation, tracks[j], tracks[i])

    // Legs that are a degree apart are side by side in the list.
    steps_rise(tracks, min(i, j), max(i, j))
    prove if rules.is_one_heading(a, b) { (i - j).abs() <= 1 }
  }
}

proof fn straight_reaches(conditions: Conditions, tracks: [Track], course: Course) {
  require lists_every_leg(tracks, conditions), is_straight_among(tracks, course)
  claim course.route is :straight(leg) and rules.is_straight(conditions, leg, course.made_good)

  prove every one in tracks {
    every other in tracks {
      average_along(one, other) == rules.made_good(conditions.situation, one.leg, other.leg)
    }
  }
}

// What the two searches found is as fast as any way to the mark of its kind, and is one itself.
proof fn searches_are_complete(
  conditions: Conditions,
  tracks: [Track],
  straight: Course?,
  pair: Pair?,
) {
  require lists_every_leg(tracks, conditions)
  require no_straight_beats(tracks, straight?.made_good else no_progress)
  require no_pair_beats(tracks, tracks, pair?.made_good else no_progress)
  require if straight is some(course) { is_straight_among(tracks, course) }
  require if pair is some(found) { is_pair_among(tracks, found) }
  claim every a: Leg, b: Leg {
    if rules.reaches_mark(conditions, a, b) {
      fastest = if rules.is_one_heading(a, b) { straight?.made_good } else { pair?.made_good }
      fastest is some(speed) and rules.made_good(conditions.situation, a, b) <= speed
    }
  } by {
    was_tried(
      conditions,
      tracks,
      straight?.made_good else no_progress,
      pair?.made_good else no_progress,
      a,
      b,
    )
  }

  claim if straight is some(course) {
    course.route is :straight(leg) and rules.is_straight(conditions, leg, course.made_good)
  }

  claim if pair is some(found) {
    rules.is_zigzag(conditions, found.left.leg, found.right.leg, found.made_good)
      and rules.is_zigzag(conditions, found.right.leg, found.left.leg, found.made_good)
  }

  if straight is some(course) { straight_reaches(conditions, tracks, course) }
  if pair is some(found) {
    averages_agree(conditions.situation, found.left, found.right)
  }
}
