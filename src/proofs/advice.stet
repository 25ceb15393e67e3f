// Carries what's proved of a course, in offsets from the wind, over to the display's own terms.
part of advice

// The search keeps out of the second zone by offsets, which is to keep out of it on the compass.
proof fn shift_is_on_the_compass(sails: Combination, boat: Boat, outlook: Outlook, leg: Leg) {
  spec conditions = conditions_under(sails, boat, outlook.wind.angle.side, situation(outlook))
  claim course_rules.is_clear_of_shift(conditions, leg)
    == is_clear_of_shift(steering(leg, outlook.wind).heading, boat, outlook)
}

proof fn route_is_clear_of_shift(sails: Combination, boat: Boat, outlook: Outlook, best: Course) {
  spec conditions = conditions_under(sails, boat, outlook.wind.angle.side, situation(outlook))

  require course_rules.is_best(conditions, boat.zigzag_gain_percent, best)

  claim every leg in course.legs_of(on_compass(best.route, outlook.wind)) {
    is_clear_of_shift(leg.heading, boat, outlook)
  }

  match best.route {
    :straight(leg) | :unreachable(leg) => shift_is_on_the_compass(sails, boat, outlook, leg)
    :zigzag(legs) => {
      shift_is_on_the_compass(sails, boat, outlook, legs.first)
      shift_is_on_the_compass(sails, boat, outlook, legs.second)
    }
  }
}

proof fn what_a_course_shows(
  sails: Combination,
  boat: Boat,
  outlook: Outlook,
  now: Situation,
  found: Course?,
) {
  spec true_wind = outlook.wind
  spec tack = true_wind.angle.side
  spec conditions = conditions_under(sails, boat, tack, now)

  require now == situation(outlook)
  require course_rules.is_best(conditions, boat.zigzag_gain_percent, found)

  claim (found is not none) == can_move(sails, boat, outlook)
  claim (found is some(best) and choice_rules.reaches_mark(best))
    or course_rules.is_out_of_reach(conditions)

  if found is some(best) {
    leg = course.legs_of(best.route)[0]
    angle = steering(leg, true_wind).angle
    shift_is_on_the_compass(sails, boat, outlook, leg)
    prove course_rules.can_sail(conditions, leg)
    prove sails.polar(angle.side).speed(angle.degrees, true_wind.speed) == leg.target
  } else {
    prove every angle: WindAngle {
      if sails.polar(angle.side).speed(angle.degrees, true_wind.speed) is some(target) {
        not course_rules.can_sail(conditions, Leg {
          tack: if angle.side == tack { :present } else { :other },
          angle: angle.degrees,
          target,
        })
      }
    }
  }
}

// With no margin, the best course is the one that takes the fewest seconds.
proof fn fastest_is_soonest(conditions: Conditions, fastest: Course?, distance: Miles) {
  require course_rules.is_best(conditions, 0, fastest)
  claim if fastest is some(best) and choice_rules.reaches_mark(best) {
    is_soonest(conditions, distance, choice_rules.seconds_to_mark(best, distance))
  } else {
    is_soonest(conditions, distance, none)
  }
}

// A change that beats the soonest course under the present sails beats them all.
proof fn zigzag_change_is_sooner(
  options: Options,
  chosen: Choice,
  boat: Boat,
  tack: Side,
  now: Situation,
) {
  require choice_rules.is_right(options, chosen), chosen.index < options.combinations.size
  require every up, sails in options.combinations {
    if choice_rules.is_up(options.combinations, options.locker, up)
        and may_fly(sails, options.locker, options.wind) {
      is_soonest(conditions_under(sails, boat, tack, now), options.distance, options.soonest)
    }
  }

  claim if chosen.change is :pays(_) and chosen.course.route is :zigzag(_) {
    any up, present in options.combinations {
      sailing = choice_rules.seconds_to_mark(chosen.course, options.distance)
      delay = choice_rules.seconds_to_change(present, options.combinations[chosen.index])
      choice_rules.is_up(options.combinations, options.locker, up)
        and takes_longer(
          conditions_under(present, boat, tack, now),
          options.distance,
          sailing + delay,
        )
    }
  }
}

// Once the whole sails are on the list of damage, safe sails have no damaged cloth at any reef.
proof fn whole_sails_cover_damage(boat: Boat, locker: Locker, gust: TrueKnots) {
  claim if locker.with_whole_sails(boat) returns reported {
    every combination in boat.combinations {
      if may_fly(combination, reported, gust) {
        may_fly(combination, locker, gust) and every sail in combination.sails {
          every damaged in boat.sails {
            not (locker.damaged.has(damaged.name) and is_one_cloth(damaged, sail))
          }
        }
      }
    }
  }
}
