// Derives the true wind from the wind that's felt on deck.
import ./units { Angle, Bearing, Knots, Speed, WindAngle }

// The apparent wind and the boat's speed may add up.
pub type TrueKnots = Speed where 0 <= it <= 400

// The wind over the water, which is what performance tables are measured against. The current
// carries the boat and the water alike, so it plays no part here.
pub data TrueWind { speed: TrueKnots, angle: WindAngle, direction: Bearing }

// The result is rounded to the nearest degree, and the nearest hundredth of a knot.
pub fn true_wind(
  apparent_angle: WindAngle,
  apparent_speed: Knots,
  boat_speed: Knots,
  heading: Bearing,
) -> TrueWind {
  (speed, degrees) = without_headwind(apparent_angle.degrees, apparent_speed, boat_speed)
  side = apparent_angle.side
  direction = units.bearing(heading + side.sign * degrees)
  TrueWind { speed, angle: WindAngle { degrees, side }, direction }
}

// Takes away the wind of the boat's own motion. This doesn't know which side the wind is on, so it
// can't round one side differently from the other.
fn without_headwind(angle: Angle, speed: Knots, boat_speed: Knots) -> (TrueKnots, Angle) {
  radians = F64(angle).to_radians()
  ahead = F64(speed.units) * radians.cos() - F64(boat_speed.units)
  abeam = F64(speed.units) * radians.sin()
  hundredths = ahead.hypot(abeam).round().to_int(0, 40_000)
    else panic("a side of a triangle is no longer than the other two")
  degrees = abeam.atan2(ahead).to_degrees().round().to_int(-180, 180)
    else panic("atan2 gives at most half a turn")
  (Speed.units(hundredths), degrees.abs())
}
