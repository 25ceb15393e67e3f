// Converts between the compass and the search's offsets from the wind. Port and starboard matter
// here, and not to the search.
part proofs/compass

import ./angle_rules { angles_mirror, feels_wind_at, reflects, separation, winds_mirror }
import ./course { Leg, Offset, Route, Situation, Zigzag }
import ./course_rules { cosine, sine }
import ./outlook { Outlook, outlooks_mirror }
import ./units { Bearing, Knots, Side, WindAngle }
import ./wind { TrueWind }

// `angle` is the true wind angle on that heading, and `target` the speed through the water.
pub data Steering { heading: Bearing, angle: WindAngle, target: Knots }

pub fn situation(outlook: Outlook) -> Situation {
  true_wind = outlook.wind
  Situation {
    wind: true_wind.speed,
    heading: true_wind.angle.degrees,
    mark: offset_of(outlook.mark.bearing, true_wind),
    set: offset_of(outlook.set, true_wind),
    drift: outlook.drift,
    shifted_to: if outlook.shifted_to is some(eye) { offset_of(eye, true_wind) } else { none },
  }
}

// On starboard tack, the bow lies anticlockwise of the wind.
fn offset_of(direction: Bearing, true_wind: TrueWind) -> Offset {
  units.bearing(true_wind.angle.side.sign * (true_wind.direction - direction))
}

pub fn on_compass(route: Route<Leg>, true_wind: TrueWind) -> Route<Steering> {
  match route {
    :straight(leg) => :straight(steering(leg, true_wind))
    :unreachable(leg) => :unreachable(steering(leg, true_wind))
    :zigzag(legs) => :zigzag(Zigzag {
      first: steering(legs.first, true_wind),
      second: steering(legs.second, true_wind),
      share: legs.share,
    })
  }
}

pub fn steering(leg: Leg, true_wind: TrueWind) -> Steering {
  claim separation(result.heading, true_wind.direction) == leg.angle
  claim feels_wind_at(result.heading, result.angle, true_wind.direction)
  claim is_leg(result, leg, true_wind.angle.side)

  tack = true_wind.angle.side
  side = if leg.tack is :present { tack } else { tack.opposite() }
  Steering {
    heading: units.bearing(true_wind.direction - tack.sign * leg.offset()),
    angle: WindAngle { degrees: leg.angle, side },
    target: leg.target,
  }
}

pub spec fn is_leg(advised: Steering, leg: Leg, tack: Side) -> Bool {
  advised.angle.degrees == leg.angle
    and (advised.angle.side == tack) == (leg.tack is :present)
    and advised.target == leg.target
}
