// The quantities that the other modules share. Angles are whole degrees and speeds are exact
// hundredths of a knot, so that a mirror image never rounds differently from its original.

pub type Speed = Decimal(2)

// What an instrument or a table may give. No yacht and no wind at sea comes near the limit.
pub type Knots = Speed where 0 <= it <= 200

// Nautical miles. The limit is once around the world.
pub type Distance = Decimal(2)
pub type Miles = Distance where 0 <= it <= 21_600

// Degrees clockwise from north.
pub type Bearing = Int where 0 <= it < 360

// Degrees from the bow, on either side.
pub type Angle = Int where 0 <= it <= 180

// `sign` is positive for clockwise.
pub table Side | letter: Str | sign: Int {
  port         | "P"         | -1
  starboard    | "S"         | 1
}

pub fn Side.opposite(self) -> Side {
  if self is :port { :starboard } else { :port }
}

// Where the wind comes from, as seen on board. Even dead ahead or astern it names a side, which
// says what tack the boat counts as being on.
pub data WindAngle { degrees: Angle, side: Side }

pub fn bearing(degrees: Int) -> Bearing { degrees.floor_mod(360) }

expect bearing(360) == 0 and bearing(-1) == 359
