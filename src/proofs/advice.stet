// Carries what's proved of a course, in offsets from the wind, over to the display's own terms.
part of advice

// The search keeps out of the second zone by offsets, which is to keep out of it on the compass.
proof fn shift_is_on_the_compass(sails: Combination, boat: Boat, outlook: Outlook, leg: Leg) {
  spec conditions = conditions_under(sails, boat, outlook.wind.angle.side, situation(outlook))
  claim course_rules.is_clear_of_shift(conditions, leg)
    == is_clear_of_shift(steering(leg, outlook.wind).heading, boat, outlook)
}

proof fn route_is_clear_of_shift(sails: Combination, boat: Boat, outlook: Outlook, best: Course) {
  spec conditions = conditions_under(sails, boat, outlook.wind.angle.side, situation(outlook))

  require course_rules.is_best(conditions, boat.zigzag_gain_percent, best)

  claim every leg in course.legs_of(on_compass(best.route, outlook.wind)) {
    is_clear_of_shift(leg.heading, boat, outlook)
  }

  match best.route {
    :straight(leg) | :unreachable(leg) => shift_is_on_the_compass(sails, boat, outlook, leg)
    :zigzag(legs) => {
      shift_is_on_the_compass(sails, boat, outlook, legs.first)
      shift_is_on_the_compass(sails, boat, outlook, legs.second)
    }
  }
}

proof fn what_a_course_shows(
  sails: Combination,
  boat: Boat,
  outlook: Outlook,
  now: Situation,
  found: Course?,
) {
  spec true_wind = outlook.wind
  spec tack = true_wind.angle.side
  spec conditions = conditions_under(sails, boat, tack, now)

  require now == situation(outlook)
  require course_rules.is_best(conditions, boat.zigzag_gain_percent, found)

  claim (found is not none) == can_move(sails, boat, outlook)
  claim (found is some(best) and choice_rules.reaches_mark(best))
    or course_rules.is_out_of_reach(conditions)

  if found is some(best) {
    leg = course.legs_of(best.route)[0]
    angle = steering(leg, true_wind).angle
    shift_is_on_the_compass(sails, boat, outlook, leg)
    prove course_rules.can_sail(conditions, leg)
    prove sails.polar(angle.side).speed(angle.degrees, true_wind.speed) == leg.target
  } else {
    prove every angle: WindAngle {
      if sails.polar(angle.side).speed(angle.degrees, true_wind.speed) is some(target) {
        not course_rules.can_sail(conditions, Leg {
          tack: if angle.side == tack { :present } else { :other },
          angle: angle.degrees,
          target,
        })
      }
    }
  }
}

// Sails have a course just if they can move her, and it reaches the mark if any of theirs could.
proof fn what_the_courses_show(boat: Boat, outlook: Outlook, courses: [Course?]) {
  spec tack = outlook.wind.angle.side
  spec now = situation(outlook)

  require are_best_courses(courses, boat, tack, now)

  claim every i, sails in boat.combinations {
    (courses[i] is not none) == can_move(sails, boat, outlook)
      and (courses[i] is some(best) and choice_rules.reaches_mark(best)
        or course_rules.is_out_of_reach(conditions_under(sails, boat, tack, now)))
  } by {
    what_a_course_shows(sails, boat, outlook, now, courses[i])
  }
}

// `options.soonest` is that of the safe sails that are up, if there are any.
spec fn has_true_soonest(options: Options, boat: Boat, tack: Side, now: Situation) -> Bool {
  every up, sails in options.combinations {
    if choice_rules.is_up(options.combinations, options.locker, up)
        and may_fly(sails, options.locker, options.wind) {
      is_soonest(conditions_under(sails, boat, tack, now), options.distance, options.soonest)
    }
  }
}

// The plan for the right choice of sails keeps the rules that `best_outcome` claims.
proof fn what_a_choice_shows(options: Options, chosen: Choice, boat: Boat, outlook: Outlook) {
  spec tack = outlook.wind.angle.side
  spec now = situation(outlook)

  require options.combinations == boat.combinations, options.wind == outlook.gust
  require are_best_courses(options.courses, boat, tack, now)
  require has_true_soonest(options, boat, tack, now)
  require options.soonest is none or any up, present in options.combinations {
    choice_rules.is_up(options.combinations, options.locker, up)
      and may_fly(present, options.locker, options.wind)
  }

  require choice_rules.is_right(options, chosen), chosen.index < boat.combinations.size
  require options.courses[chosen.index] == chosen.course

  spec sails = boat.combinations[chosen.index]
  spec plan = plan_for(sails, chosen.course, chosen.change, outlook.wind)
  claim can_steer(plan, sails, boat, outlook) by {
    route_is_clear_of_shift(sails, boat, outlook, chosen.course)
  }

  claim only_changes_to_zigzag_if_sooner(plan, options, boat, outlook) by {
    zigzag_change_is_sooner(options, chosen, boat, tack, now)
  }

  claim only_gives_up_if_out_of_reach(plan, boat, options.locker, outlook) by {
    what_the_courses_show(boat, outlook, options.courses)

    // If any safe sails reach the mark, so do those that were chosen.
    prove every i, others in boat.combinations {
      if may_fly(others, options.locker, outlook.gust) and options.courses[i] is some(other) {
        choice_rules.reaches_mark(chosen.course) or not choice_rules.reaches_mark(other)
      }
    }
  }
}

// With no margin, the best course is the one that takes the fewest seconds.
proof fn fastest_is_soonest(conditions: Conditions, fastest: Course?, distance: Miles) {
  require course_rules.is_best(conditions, 0, fastest)
  claim if fastest is some(best) and choice_rules.reaches_mark(best) {
    is_soonest(conditions, distance, choice_rules.seconds_to_mark(best, distance))
  } else {
    is_soonest(conditions, distance, none)
  }
}

// A change that beats the soonest course under the present sails beats them all.
proof fn zigzag_change_is_sooner(
  options: Options,
  chosen: Choice,
  boat: Boat,
  tack: Side,
  now: Situation,
) {
  require choice_rules.is_right(options, chosen), chosen.index < options.combinations.size
  require has_true_soonest(options, boat, tack, now)

  claim if chosen.change is :pays(_) and chosen.course.route is :zigzag(_) {
    any up, present in options.combinations {
      sailing = choice_rules.seconds_to_mark(chosen.course, options.distance)
      delay = choice_rules.seconds_to_change(present, options.combinations[chosen.index])
      choice_rules.is_up(options.combinations, options.locker, up)
        and takes_longer(
          conditions_under(present, boat, tack, now),
          options.distance,
          sailing + delay,
        )
    }
  }
}

// Once the whole sails are on the list of damage, safe sails have no damaged cloth at any reef.
proof fn whole_sails_cover_damage(boat: Boat, locker: Locker, gust: TrueKnots) {
  claim if locker.with_whole_sails(boat) returns reported {
    every combination in boat.combinations {
      if may_fly(combination, reported, gust) {
        may_fly(combination, locker, gust) and every sail in combination.sails {
          every damaged in boat.sails {
            not (locker.damaged.has(damaged.name) and is_one_cloth(damaged, sail))
          }
        }
      }
    }
  }
}
