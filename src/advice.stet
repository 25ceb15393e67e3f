// Turns a display's readings into advice. This is the only place where port and starboard matter.
import ./boat { Boat, Name }
import ./choice { Change }
import ./course { Course, Leg, Offset, Route, Situation, Zigzag }
import ./locker { Locker }
import ./units { Bearing, Knots, Miles, Side, Speed, WindAngle }
import ./wind { TrueWind }

pub data Reading {
  apparent_angle: WindAngle,
  apparent_speed: Knots,
  boat_speed: Knots,  // through the water
  heading: Bearing,
  set: Bearing,  // where the current flows to
  drift: Knots,  // the current's speed
  mark: Bearing,
  distance: Miles? = none,
}

// `angle` is the true wind angle on that heading, and `target` the speed through the water.
pub data Steering { heading: Bearing, angle: WindAngle, target: Knots }

// `made_good` is the speed over the ground toward the mark.
pub data Plan { combination: Name, change: Change, route: Route<Steering>, made_good: Speed }

// With `becalmed`, there are safe sails, but none of them would move the boat.
pub type Outcome = sail(Plan) | no_safe_sails | becalmed

pub data Advice { wind: TrueWind, outcome: Outcome }

// The angle between two directions, the short way around.
spec fn separation(a: Int, b: Int) -> Int { min((a - b).abs(), 360 - (a - b).abs()) }

spec fn steers_clear(route: Route<Steering>, wind_direction: Int, no_go: Int) -> Bool {
  match route {
    :straight(leg) | :unreachable(leg) => separation(leg.heading, wind_direction) > no_go
    :zigzag(legs) => separation(legs.first.heading, wind_direction) > no_go
      and separation(legs.second.heading, wind_direction) > no_go
  }
}

pub fn advise(boat: Boat, locker: Locker, reading: Reading) -> Advice {
  // No sail that's advised is damaged or beyond its limit.
  claim if result.outcome is :sail(plan) {
    any combination in boat.combinations {
      combination.name == plan.combination
        and choice.may_fly(combination, locker, result.wind.speed)
    }
  }

  // No heading that's advised is in the no-go zone.
  claim if result.outcome is :sail(plan) {
    steers_clear(plan.route, result.wind.direction, boat.no_go_degrees)
  }

  claim (result.outcome is :no_safe_sails) == every combination in boat.combinations {
    not choice.may_fly(combination, locker, result.wind.speed)
  }

  true_wind = wind.true_wind(
    reading.apparent_angle, reading.apparent_speed, reading.boat_speed, reading.heading,
  )
  courses = best_courses(boat, true_wind.angle.side, situation(reading, true_wind))
  distance = reading.distance else boat.usual_leg_miles
  outcome: Outcome = if choice.choose(boat.combinations, courses, locker, true_wind.speed, distance)
      is some(chosen) {
    :sail(Plan {
      combination: boat.combinations[chosen.index].name,
      change: chosen.change,
      route: on_compass(chosen.course.route, true_wind),
      made_good: Speed.units((chosen.course.made_good + course.scale / 2).floor_div(course.scale)),
    })
  } else if boat.combinations.all(
    sails => choice.hazard(sails, locker, true_wind.speed) is not none
  ) {
    :no_safe_sails
  } else {
    :becalmed
  }

  Advice { wind: true_wind, outcome }
}

fn situation(reading: Reading, true_wind: TrueWind) -> Situation {
  Situation {
    wind: true_wind.speed,
    heading: true_wind.angle.degrees,
    mark: offset_of(reading.mark, true_wind),
    set: offset_of(reading.set, true_wind),
    drift: reading.drift,
  }
}

// On starboard tack, the bow lies anticlockwise of the wind.
fn offset_of(direction: Bearing, true_wind: TrueWind) -> Offset {
  units.bearing(true_wind.angle.side.sign * (true_wind.direction - direction))
}

fn best_courses(boat: Boat, tack: Side, now: Situation) -> List<Course?> {
  boat.combinations.map(
    sails => course.best_course(
      sails.polar(tack),
      sails.polar(tack.opposite()),
      now,
      boat.no_go_degrees,
      boat.zigzag_gain_percent,
    )
  )
}

fn on_compass(route: Route<Leg>, true_wind: TrueWind) -> Route<Steering> {
  match route {
    :straight(leg) => :straight(steering(leg, true_wind))
    :unreachable(leg) => :unreachable(steering(leg, true_wind))
    :zigzag(legs) => :zigzag(Zigzag {
      first: steering(legs.first, true_wind),
      second: steering(legs.second, true_wind),
      share: legs.share,
    })
  }
}

fn steering(leg: Leg, true_wind: TrueWind) -> Steering {
  tack = true_wind.angle.side
  side = if leg.offset <= 180 { tack } else { tack.opposite() }
  Steering {
    heading: units.bearing(true_wind.direction - tack.sign * leg.offset),
    angle: WindAngle { degrees: course.angle_at(leg.offset), side },
    target: leg.target,
  }
}
