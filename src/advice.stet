// Turns a display's readings into advice. This is the only place where port and starboard matter.
import ./boat { Boat, Combination, Name }
import ./choice { Change, Choice }
import ./choice_rules { Options, may_fly }
import ./course { Course, Leg, Offset, Route, Situation, Zigzag }
import ./course_rules { Conditions, cosine, sine }
import ./locker { Locker }
import ./units { Bearing, Knots, Miles, Side, Speed, WindAngle }
import ./wind { TrueWind }

pub data Reading {
  apparent_angle: WindAngle,
  apparent_speed: Knots,
  boat_speed: Knots,  // through the water
  heading: Bearing,
  set: Bearing,  // where the current flows to
  drift: Knots,  // the current's speed
  mark: Bearing,
  distance: Miles? = none,
}

// `angle` is the true wind angle on that heading, and `target` the speed through the water.
pub data Steering { heading: Bearing, angle: WindAngle, target: Knots }

// `made_good` is the speed over the ground toward the mark.
pub data Plan { combination: Name, change: Change, route: Route<Steering>, made_good: Speed }

// With `becalmed`, there are safe sails, but none of them would move the boat. Or those that are
// up won't, and no change would repay its time.
pub type Outcome = sail(Plan) | no_safe_sails | becalmed

pub data Advice { wind: TrueWind, outcome: Outcome }

// The angle between two directions, the short way around.
spec fn separation(a: Int, b: Int) -> Int { min((a - b).abs(), 360 - (a - b).abs()) }

// On this heading, wind from the given direction comes over that side at that angle.
spec fn feels_wind_at(heading: Bearing, angle: WindAngle, direction: Bearing) -> Bool {
  clockwise = if angle.side is :starboard { angle.degrees } else { -angle.degrees }
  (heading + clockwise).floor_mod(360) == direction
}

// `speeds_hold_on_the_compass` shows that these are the conditions that the display described.
spec fn conditions_under(sails: Combination, boat: Boat, tack: Side, now: Situation) -> Conditions {
  Conditions {
    present_tack: if tack is :port { sails.port } else { sails.starboard },
    other_tack: if tack is :port { sails.starboard } else { sails.port },
    situation: now,
    no_go: boat.no_go_degrees,
  }
}

spec fn is_leg(advised: Steering, leg: Leg, tack: Side) -> Bool {
  advised.angle.degrees == leg.angle
    and (advised.angle.side == tack) == (leg.tack is :present)
    and advised.target == leg.target
}

// The plan has the course's legs, and its speed to the nearest hundredth of a knot.
spec fn follows(plan: Plan, best: Course, tack: Side) -> Bool {
  (plan.made_good.units * 10_000 - best.made_good).abs() <= 5000
    and match (plan.route, best.route) {
      (:straight(x), :straight(y)) | (:unreachable(x), :unreachable(y)) => is_leg(x, y, tack)
      (:zigzag(x), :zigzag(y)) =>
        is_leg(x.first, y.first, tack) and is_leg(x.second, y.second, tack) and x.share == y.share
      else => false
    }
}

spec fn is_right_plan(plan: Plan, options: Options, tack: Side) -> Bool {
  any index: Size {
    options.combinations.get(index) is some(sails)
      and sails.name == plan.combination
      and may_fly(sails, options.locker, options.wind)
      and options.courses.get(index) is some(some(best))
      and follows(plan, best, tack)
      and choice_rules.is_right(options, Choice { index, course: best, change: plan.change })
  }
}

// The sails' tables have some speed in this wind, at some angle that's outside the no-go zone.
spec fn can_move(sails: Combination, boat: Boat, true_wind: TrueWind) -> Bool {
  opaque
  any angle: WindAngle {
    angle.degrees > boat.no_go_degrees
      and sails.polar(angle.side).speed(angle.degrees, true_wind.speed) is some(speed)
      and speed > 0
  }
}

pub fn advise(boat: Boat, locker: Locker, reading: Reading) -> Advice {
  // No sail that's advised is damaged or beyond its limit, and each target is what the table for
  // those sails gives at the advised angle.
  claim if result.outcome is :sail(plan) {
    any combination in boat.combinations {
      combination.name == plan.combination
        and may_fly(combination, locker, result.wind.speed)
        and every leg in course.legs_of(plan.route) {
          combination.polar(leg.angle.side).speed(leg.angle.degrees, result.wind.speed)
            == leg.target
        }
    }
  }

  // No heading that's advised is in the no-go zone.
  claim if result.outcome is :sail(plan) {
    every leg in course.legs_of(plan.route) {
      separation(leg.heading, result.wind.direction) > boat.no_go_degrees
    }
  }

  claim (result.outcome is :no_safe_sails) == every combination in boat.combinations {
    not may_fly(combination, locker, result.wind.speed)
  }

  // Steering a heading that's advised puts the wind at the angle that's given with it, just as the
  // present heading has it at the present angle.
  claim feels_wind_at(reading.heading, result.wind.angle, result.wind.direction)
  claim if result.outcome is :sail(plan) {
    every leg in course.legs_of(plan.route) {
      feels_wind_at(leg.heading, leg.angle, result.wind.direction)
    }
  }

  spec tack = reading.apparent_angle.side
  claim result.wind == reading.true_wind() and result.wind.angle.side == tack

  // The plan is the best course under the best sails, and says rightly whether to change to them.
  // `best_courses` and `adrift` have claims of their own.
  claim {
    now = situation(reading, result.wind)
    options = Options {
      combinations: boat.combinations,
      courses: best_courses(boat, tack, now),
      adrift: course.adrift(now),
      locker,
      wind: result.wind.speed,
      distance: reading.distance else boat.usual_leg_miles,
    }

    match result.outcome {
      :sail(plan) => is_right_plan(plan, options, tack)
      :becalmed | :no_safe_sails => choice_rules.is_becalmed(options)
    }
  }

  // A boat that can sail is given a course, unless she has safe sails up that can't move her.
  claim result.outcome is :sail(_)
    or (every sails in boat.combinations {
      not (may_fly(sails, locker, result.wind.speed) and can_move(sails, boat, result.wind))
    })
    or any sails in boat.combinations {
      locker.hoisted == sails.name
        and may_fly(sails, locker, result.wind.speed)
        and not can_move(sails, boat, result.wind)
    }

  // A mark is only called unreachable if no safe sails reach it, on any one or two headings.
  claim if result.outcome is :sail(plan) and plan.route is :unreachable(_) {
    every sails in boat.combinations {
      if may_fly(sails, locker, result.wind.speed) {
        course_rules.is_out_of_reach(
          conditions_under(sails, boat, tack, situation(reading, result.wind))
        )
      }
    }
  }

  true_wind = reading.true_wind()
  now = situation(reading, true_wind)
  courses = best_courses(boat, true_wind.angle.side, now)
  prove every i, sails in boat.combinations {
    (courses[i] is not none) == can_move(sails, boat, true_wind)
      and (courses[i] is some(best) and choice_rules.reaches_mark(best)
        or course_rules.is_out_of_reach(conditions_under(sails, boat, tack, now)))
  } by {
    what_a_course_shows(sails, boat, true_wind, now, courses[i])
  }

  distance = reading.distance else boat.usual_leg_miles
  found = choice.choose(boat.combinations, courses, course.adrift(now), locker, now.wind, distance)
  outcome: Outcome = if found is some(chosen) {
    :sail(Plan {
      combination: boat.combinations[chosen.index].name,
      change: chosen.change,
      route: on_compass(chosen.course.route, true_wind),
      made_good: Speed.units((chosen.course.made_good + course.scale / 2).floor_div(course.scale)),
    })
  } else if boat.combinations.all(
    sails => choice.hazard(sails, locker, true_wind.speed) is not none
  ) {
    :no_safe_sails
  } else {
    :becalmed
  }

  Advice { wind: true_wind, outcome }
}

fn Reading.true_wind(self) -> TrueWind {
  wind.true_wind(@apparent_angle, @apparent_speed, @boat_speed, @heading)
}

fn situation(reading: Reading, true_wind: TrueWind) -> Situation {
  Situation {
    wind: true_wind.speed,
    heading: true_wind.angle.degrees,
    mark: offset_of(reading.mark, true_wind),
    set: offset_of(reading.set, true_wind),
    drift: reading.drift,
  }
}

// On starboard tack, the bow lies anticlockwise of the wind.
fn offset_of(direction: Bearing, true_wind: TrueWind) -> Offset {
  units.bearing(true_wind.angle.side.sign * (true_wind.direction - direction))
}

fn best_courses(boat: Boat, tack: Side, now: Situation) -> List<Course?> {
  claim result.size == boat.combinations.size
  claim every i, sails in boat.combinations {
    course_rules.is_best(
      conditions_under(sails, boat, tack, now),
      boat.zigzag_gain_percent,
      result[i],
    )
  }

  boat.combinations.map(
    sails => course.best_course(
      sails.polar(tack),
      sails.polar(tack.opposite()),
      now,
      boat.no_go_degrees,
      boat.zigzag_gain_percent,
    )
  )
}

fn on_compass(route: Route<Leg>, true_wind: TrueWind) -> Route<Steering> {
  match route {
    :straight(leg) => :straight(steering(leg, true_wind))
    :unreachable(leg) => :unreachable(steering(leg, true_wind))
    :zigzag(legs) => :zigzag(Zigzag {
      first: steering(legs.first, true_wind),
      second: steering(legs.second, true_wind),
      share: legs.share,
    })
  }
}

fn steering(leg: Leg, true_wind: TrueWind) -> Steering {
  claim separation(result.heading, true_wind.direction) == leg.angle
  claim feels_wind_at(result.heading, result.angle, true_wind.direction)
  claim is_leg(result, leg, true_wind.angle.side)

  tack = true_wind.angle.side
  side = if leg.tack is :present { tack } else { tack.opposite() }
  Steering {
    heading: units.bearing(true_wind.direction - tack.sign * leg.offset()),
    angle: WindAngle { degrees: leg.angle, side },
    target: leg.target,
  }
}

// The search goes by offsets from the wind. The speeds that it judges a leg by are the ones that
// its compass heading makes with the display's current, along the display's bearing and across it.
pub proof fn speeds_hold_on_the_compass(
  reading: Reading,
  true_wind: TrueWind,
  leg: Leg,
  advised: Steering,
) {
  require is_leg(advised, leg, true_wind.angle.side)
  require feels_wind_at(advised.heading, advised.angle, true_wind.direction)

  spec now = situation(reading, true_wind)
  spec bow = advised.heading - reading.mark
  spec current = reading.set - reading.mark
  claim now.wind == true_wind.speed
  claim course_rules.along(now, leg)
    == advised.target.units * cosine(bow) + reading.drift.units * cosine(current)
  claim course_rules.across(now, leg) * -true_wind.angle.side.sign
    == advised.target.units * sine(bow) + reading.drift.units * sine(current)

  turns_alike(course_rules.degrees_off_line(now, leg), bow, true_wind.angle.side)
  turns_alike(now.set - now.mark, current, true_wind.angle.side)
}

const are_sines_symmetric: Bool = List
  .filled_by(360, degrees => degrees)
  .all(
    degrees => course.sines[(360 - degrees) % 360] == -course.sines[degrees]
      and course.sines[(450 - degrees) % 360] == course.sines[(degrees + 90) % 360]
  )

// Offsets run with the compass on port tack, and against it on starboard.
proof fn turns_alike(offset: Int, degrees: Int, tack: Side) {
  require (if tack is :port { offset - degrees } else { offset + degrees }).floor_mod(360) == 0
  claim cosine(offset) == cosine(degrees)
  claim sine(offset) == if tack is :port { sine(degrees) } else { -sine(degrees) }

  prove are_sines_symmetric
}

proof fn what_a_course_shows(
  sails: Combination,
  boat: Boat,
  true_wind: TrueWind,
  now: Situation,
  found: Course?,
) {
  spec tack = true_wind.angle.side
  spec conditions = conditions_under(sails, boat, tack, now)

  require now.wind == true_wind.speed
  require course_rules.is_best(conditions, boat.zigzag_gain_percent, found)

  claim (found is not none) == can_move(sails, boat, true_wind)
  claim (found is some(best) and choice_rules.reaches_mark(best))
    or course_rules.is_out_of_reach(conditions)

  if found is some(best) {
    leg = course.legs_of(best.route)[0]
    angle = steering(leg, true_wind).angle
    prove course_rules.can_sail(conditions, leg)
    prove sails.polar(angle.side).speed(angle.degrees, true_wind.speed) == leg.target
  } else {
    prove every angle: WindAngle {
      if sails.polar(angle.side).speed(angle.degrees, true_wind.speed) is some(target) {
        not course_rules.can_sail(conditions, Leg {
          tack: if angle.side == tack { :present } else { :other },
          angle: angle.degrees,
          target,
        })
      }
    }
  }
}

// Two directions are mirror images in a line if they add up to twice its bearing, which is `axis`.
spec fn reflects(a: Bearing, b: Bearing, axis: Int) -> Bool { (a + b).floor_mod(360) == axis }

spec fn angles_mirror(a: WindAngle, b: WindAngle) -> Bool {
  a.degrees == b.degrees and a.side != b.side
}

spec fn readings_mirror(a: Reading, b: Reading, axis: Int) -> Bool {
  angles_mirror(a.apparent_angle, b.apparent_angle)
    and reflects(a.heading, b.heading, axis)
    and reflects(a.set, b.set, axis)
    and reflects(a.mark, b.mark, axis)
    and a.apparent_speed == b.apparent_speed
    and a.boat_speed == b.boat_speed
    and a.drift == b.drift
    and a.distance == b.distance
}

spec fn winds_mirror(a: TrueWind, b: TrueWind, axis: Int) -> Bool {
  a.speed == b.speed
    and angles_mirror(a.angle, b.angle)
    and reflects(a.direction, b.direction, axis)
}

spec fn steerings_mirror(a: Steering, b: Steering, axis: Int) -> Bool {
  a.target == b.target and angles_mirror(a.angle, b.angle) and reflects(a.heading, b.heading, axis)
}

spec fn routes_mirror(a: Route<Steering>, b: Route<Steering>, axis: Int) -> Bool {
  match (a, b) {
    (:straight(x), :straight(y)) | (:unreachable(x), :unreachable(y)) =>
      steerings_mirror(x, y, axis)
    (:zigzag(x), :zigzag(y)) => x.share == y.share
      and steerings_mirror(x.first, y.first, axis)
      and steerings_mirror(x.second, y.second, axis)
    else => false
  }
}

spec fn outcomes_mirror(a: Outcome, b: Outcome, axis: Int) -> Bool {
  match (a, b) {
    (:sail(x), :sail(y)) => routes_mirror(x.route, y.route, axis)
      and x.combination == y.combination
      and x.change == y.change
      and x.made_good == y.made_good
    else => a == b
  }
}

// With symmetric tables, mirrored readings get mirrored angles, and the same sails and speeds.
pub proof fn advice_mirrors(boat: Boat, locker: Locker, a: Reading, b: Reading, axis: Bearing) {
  require every combination in boat.combinations { combination.port == combination.starboard }
  require readings_mirror(a, b, axis)
  claim if advise(boat, locker, a) returns x and advise(boat, locker, b) returns y {
    winds_mirror(x.wind, y.wind, axis) and outcomes_mirror(x.outcome, y.outcome, axis)
  }

  if advise(boat, locker, a) returns x and advise(boat, locker, b) returns y {
    // Seen from the tack that the boat is on, the two readings are the same situation.
    same_situation(a, b, axis)
    now = situation(a, x.wind)

    // The tables are symmetric, so it has the same courses on either tack.
    same_courses(boat, now)

    // Whichever is chosen, it's put back on the compass in mirrored ways.
    prove every route: Route<Leg> {
      routes_mirror(on_compass(route, x.wind), on_compass(route, y.wind), axis)
    } by {
      route_mirrors(route, x.wind, y.wind, axis)
    }
  }
}

proof fn same_situation(a: Reading, b: Reading, axis: Bearing) {
  require readings_mirror(a, b, axis)
  claim if a.true_wind() returns x and b.true_wind() returns y {
    winds_mirror(x, y, axis) and situation(a, x) == situation(b, y)
  }
}

proof fn same_courses(boat: Boat, now: Situation) {
  require every combination in boat.combinations { combination.port == combination.starboard }
  claim if best_courses(boat, :port, now) returns x
      and best_courses(boat, :starboard, now) returns y {
    x == y
  }
}

proof fn route_mirrors(route: Route<Leg>, a: TrueWind, b: TrueWind, axis: Bearing) {
  require winds_mirror(a, b, axis)
  claim routes_mirror(on_compass(route, a), on_compass(route, b), axis)
}
