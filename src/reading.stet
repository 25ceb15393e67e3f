// What the instruments show at one moment. A display sends it in TARGET, and they do in FEED.
import ./units { Bearing, Knots, WindAngle }
import ./wind { TrueWind }

pub data Reading {
  apparent_angle: WindAngle,
  apparent_speed: Knots,
  boat_speed: Knots,  // through the water
  heading: Bearing,
  set: Bearing,  // where the current flows to
  drift: Knots,  // the current's speed
}

pub fn Reading.true_wind(self) -> TrueWind {
  wind.true_wind(@apparent_angle, @apparent_speed, @boat_speed, @heading)
}
