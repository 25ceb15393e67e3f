// The terms that claims use for angles and their mirror images.
import ./units { Bearing, WindAngle }
import ./wind { TrueWind }

// The angle between two directions, the short way around.
pub spec fn separation(a: Int, b: Int) -> Int { min((a - b).abs(), 360 - (a - b).abs()) }

// On this heading, wind from the given direction comes over that side at that angle.
pub spec fn feels_wind_at(heading: Bearing, angle: WindAngle, direction: Bearing) -> Bool {
  clockwise = if angle.side is :starboard { angle.degrees } else { -angle.degrees }
  (heading + clockwise).floor_mod(360) == direction
}

// Two directions are mirror images in a line if they add up to twice its bearing, which is `axis`.
pub spec fn reflects(a: Bearing, b: Bearing, axis: Int) -> Bool { (a + b).floor_mod(360) == axis }

pub spec fn angles_mirror(a: WindAngle, b: WindAngle) -> Bool {
  a.degrees == b.degrees and a.side != b.side
}

pub spec fn winds_mirror(a: TrueWind, b: TrueWind, axis: Int) -> Bool {
  a.speed == b.speed
    and angles_mirror(a.angle, b.angle)
    and reflects(a.direction, b.direction, axis)
}
