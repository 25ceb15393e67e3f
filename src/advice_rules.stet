// The terms that the claims on the advice are stated in.
part of advice

spec fn is_clear_of_shift(heading: Bearing, boat: Boat, outlook: Outlook) -> Bool {
  eye = outlook.shifted_to else return true
  separation(heading, eye) > boat.no_go_degrees
}

// `compass.speeds_hold_on_the_compass` shows that these are the conditions in the outlook.
spec fn conditions_under(sails: Combination, boat: Boat, tack: Side, now: Situation) -> Conditions {
  Conditions {
    present_tack: if tack is :port { sails.port } else { sails.starboard },
    other_tack: if tack is :port { sails.starboard } else { sails.port },
    situation: now,
    no_go: boat.no_go_degrees,
  }
}

// The plan has the course's legs, and its speed to the nearest hundredth of a knot.
spec fn follows(plan: Plan, best: Course, tack: Side) -> Bool {
  (plan.made_good.units * 10_000 - best.made_good).abs() <= 5000
    and match (plan.route, best.route) {
      (:straight(x), :straight(y)) | (:unreachable(x), :unreachable(y)) => is_leg(x, y, tack)
      (:zigzag(x), :zigzag(y)) =>
        is_leg(x.first, y.first, tack) and is_leg(x.second, y.second, tack) and x.share == y.share
      else => false
    }
}

spec fn are_best_courses(courses: [Course?], boat: Boat, tack: Side, now: Situation) -> Bool {
  courses.size == boat.combinations.size and every i, sails in boat.combinations {
    conditions = conditions_under(sails, boat, tack, now)
    course_rules.is_best(conditions, boat.zigzag_gain_percent, courses[i])
  }
}

// What the sails are chosen from. `best_courses`, `adrift` and `soonest_unchanged` have claims of
// their own.
spec fn options_for(boat: Boat, locker: Locker, outlook: Outlook) -> Options {
  (tack, now) = (outlook.wind.angle.side, situation(outlook))
  distance = outlook.mark.distance else boat.usual_leg_miles
  Options {
    combinations: boat.combinations,
    courses: best_courses(boat, tack, now),
    adrift: course.adrift(now),
    soonest: soonest_unchanged(boat, locker, tack, now, outlook.gust, distance),
    locker,
    wind: outlook.gust,
    distance,
  }
}

// It's for safe sails, and says that a change is needed unless safe sails are known to be up.
spec fn is_safe_plan(plan: Plan, boat: Boat, locker: Locker, outlook: Outlook) -> Bool {
  (any sails in boat.combinations {
    may_fly(sails, locker, outlook.gust) and can_steer(plan, sails, boat, outlook)
  })
    and (plan.change is :needed(_) or any up, sails in boat.combinations {
      choice_rules.is_up(boat.combinations, locker, up) and may_fly(sails, locker, outlook.gust)
    })
}

// The crew never change safe sails and zigzag, if any course would do as well with no change.
spec fn only_changes_to_zigzag_if_sooner(
  plan: Plan,
  options: Options,
  boat: Boat,
  outlook: Outlook,
) -> Bool {
  if plan.change is not :pays(_) or plan.route is not :zigzag(_) { return true }
  tack = outlook.wind.angle.side
  any up, present in boat.combinations {
    choice_rules.is_up(boat.combinations, options.locker, up) and any i, new in boat.combinations {
      new.name == plan.combination
        and options.courses.get(i) is some(some(best))
        and follows(plan, best, tack)
        and takes_longer(
          conditions_under(present, boat, tack, situation(outlook)),
          options.distance,
          choice_rules.seconds_to_mark(best, options.distance)
            + choice_rules.seconds_to_change(present, new),
        )
    }
  }
}

// A mark is only called unreachable if no safe sails reach it, on any one or two headings.
spec fn only_gives_up_if_out_of_reach(
  plan: Plan,
  boat: Boat,
  locker: Locker,
  outlook: Outlook,
) -> Bool {
  (tack, now) = (outlook.wind.angle.side, situation(outlook))
  plan.route is not :unreachable(_) or every sails in boat.combinations {
    if may_fly(sails, locker, outlook.gust) {
      course_rules.is_out_of_reach(conditions_under(sails, boat, tack, now))
    }
  }
}

// No safe sails can move her, or she has safe sails up that can't.
spec fn is_unable_to_sail(boat: Boat, locker: Locker, outlook: Outlook) -> Bool {
  (every sails in boat.combinations {
    not (may_fly(sails, locker, outlook.gust) and can_move(sails, boat, outlook))
  })
    or any sails in boat.combinations {
      locker.hoisted == sails.name
        and may_fly(sails, locker, outlook.gust)
        and not can_move(sails, boat, outlook)
    }
}

// The plan is the best course under the best sails, and says rightly whether to change to them.
spec fn is_right_plan(plan: Plan, options: Options, tack: Side) -> Bool {
  any index: Size {
    options.combinations.get(index) is some(sails)
      and sails.name == plan.combination
      and may_fly(sails, options.locker, options.wind)
      and options.courses.get(index) is some(some(best))
      and follows(plan, best, tack)
      and choice_rules.is_right(options, Choice { index, course: best, change: plan.change })
  }
}

// The plan is to carry on under these sails, on the best course that they have.
spec fn is_unchanged_plan(plan: Plan, sails: Combination, boat: Boat, outlook: Outlook) -> Bool {
  tack = outlook.wind.angle.side
  conditions = conditions_under(sails, boat, tack, situation(outlook))
  plan.combination == sails.name and plan.change is :no and any best: Course {
    course_rules.is_best(conditions, boat.zigzag_gain_percent, best) and follows(plan, best, tack)
  }
}

// The plan names these sails. Each leg has their table's speed, at the angle that its heading makes
// with the wind, and is outside each no-go zone. She isn't told to gybe for nothing.
spec fn can_steer(plan: Plan, sails: Combination, boat: Boat, outlook: Outlook) -> Bool {
  plan.combination == sails.name
    and not gybes_for_nothing(plan, sails, outlook.wind)
    and every leg in course.legs_of(plan.route) {
      sails.polar(leg.angle.side).speed(leg.angle.degrees, outlook.wind.speed) == leg.target
        and feels_wind_at(leg.heading, leg.angle, outlook.wind.direction)
        and separation(leg.heading, outlook.wind.direction) > boat.no_go_degrees
        and is_clear_of_shift(leg.heading, boat, outlook)
    }
}

// It's straight downwind on the other gybe, though these sails are as fast there on the present
// one.
spec fn gybes_for_nothing(plan: Plan, sails: Combination, true_wind: TrueWind) -> Bool {
  plan.route is :straight(leg)
    and leg.angle.degrees == 180
    and leg.angle.side != true_wind.angle.side
    and sails.polar(true_wind.angle.side).speed(180, true_wind.speed) is some(present)
    and present >= leg.target
}

// The sails' tables have some speed in this wind, at some angle that's outside each no-go zone.
spec fn can_move(sails: Combination, boat: Boat, outlook: Outlook) -> Bool {
  opaque
  any angle: WindAngle {
    heading = (outlook.wind.direction - angle.side.sign * angle.degrees).floor_mod(360)
    angle.degrees > boat.no_go_degrees
      and is_clear_of_shift(heading, boat, outlook)
      and sails.polar(angle.side).speed(angle.degrees, outlook.wind.speed) is some(speed)
      and speed > 0
  }
}

// Whole seconds to the mark, on legs that reach it.
spec fn seconds_on(now: Situation, a: Leg, b: Leg, distance: Miles) -> Int {
  speed = course_rules.made_good(now, a, b)
  if speed > 0 { distance.units * 36_000_000 / speed } else { 0 }
}

// On any one or two headings, the mark is more than this many seconds away.
spec fn takes_longer(conditions: Conditions, distance: Miles, seconds: Int) -> Bool {
  opaque
  every a: Leg, b: Leg {
    if course_rules.reaches_mark(conditions, a, b) {
      seconds_on(conditions.situation, a, b, distance) > seconds
    }
  }
}

// It's the fewest seconds that any one or two headings take, or none if none reach the mark.
spec fn is_soonest(conditions: Conditions, distance: Miles, found: Int?) -> Bool {
  seconds = found else return course_rules.is_out_of_reach(conditions)
  not course_rules.is_out_of_reach(conditions)
    and takes_longer(conditions, distance, seconds - 1)
    and not takes_longer(conditions, distance, seconds)
}
