// Averages a run of true winds.
part proofs/mean_wind_mirror

import ./angle_rules { feels_wind_at, reflects, winds_mirror }
import ./boat { max_window_seconds }
import ./units { Bearing, Side, Speed, WindAngle }
import ./wind { TrueKnots, TrueWind }

// In hundredths of a knot, the least that doesn't round to 0.00. It's a hair under a half, or the
// floats' own error could round an exact half down.
const least_average = 0.4999999

// A wind as it's seen from the latest one. `shift` is the degrees further aft that it comes from.
data Puff { speed: TrueKnots, shift: Bearing }

// The last of the winds is the latest, and `heading` is the boat's at that time.
pub fn of(winds: [TrueWind], heading: Bearing) -> TrueWind {
  require 1 <= winds.size <= max_window_seconds
  claim is_mean_speed(result.speed, winds)
  claim feels_wind_at(heading, result.angle, result.direction)
  claim if result.angle.degrees is 0 | 180 { result.angle.side == winds[winds.size - 1].angle.side }

  latest = winds[winds.size - 1]
  tack = latest.angle.side
  direction = units.bearing(latest.direction + tack.sign * mean_shift(puffs_of(winds, latest)))
  TrueWind { speed: mean_speed(winds), angle: angle_from(heading, direction, tack), direction }
}

// It's their plain mean to a hundredth, with a half rounded up.
spec fn is_mean_speed(speed: TrueKnots, winds: [TrueWind]) -> Bool {
  excess = speed.units * winds.size - winds.sum(each_wind => each_wind.speed.units)
  -winds.size < 2 * excess <= winds.size
}

fn mean_speed(winds: [TrueWind]) -> TrueKnots {
  require 1 <= winds.size <= max_window_seconds
  claim is_mean_speed(result, winds)

  total = winds.sum(each_wind => each_wind.speed.units)
  Speed.units((2 * total + winds.size) / (2 * winds.size))
}

fn puffs_of(winds: [TrueWind], latest: TrueWind) -> List<Puff> {
  winds.map(each_wind => Puff {
    speed: each_wind.speed,
    shift: units.bearing(latest.angle.side.sign * (each_wind.direction - latest.direction)),
  })
}

// Averages the puffs as vectors, and returns 0 if they cancel. This doesn't know which side the
// wind is on, so it can't round a half differently in a mirror image.
fn mean_shift(puffs: [Puff]) -> Int {
  var along = 0.0, across = 0.0
  for puff in puffs {
    radians = F64(puff.shift).to_radians()
    along += F64(puff.speed.units) * radians.cos()
    across += F64(puff.speed.units) * radians.sin()
  }

  if along.hypot(across) / F64(puffs.size) < least_average { return 0 }
  across.atan2(along).to_degrees().round().to_int(-180, 180)
    else panic("atan2 gives at most half a turn")
}

// Dead ahead or astern, the wind counts as being over `tack`.
fn angle_from(heading: Bearing, direction: Bearing, tack: Side) -> WindAngle {
  degrees = units.bearing(tack.sign * (direction - heading))
  if degrees <= 180 {
    WindAngle { degrees, side: tack }
  } else {
    WindAngle { degrees: 360 - degrees, side: tack.opposite() }
  }
}
