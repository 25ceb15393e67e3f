// The boat is heading north, and each wind is given by its direction and speed.
fn mean_of(winds: [(Bearing, TrueKnots)]) -> TrueWind {
  felt = winds.map(((direction, speed)) => {
    side: Side = if direction <= 180 { :starboard } else { :port }
    TrueWind {
      speed,
      angle: WindAngle { degrees: min(direction, 360 - direction), side },
      direction,
    }
  })

  of(felt, 0)
}

test "the mean wind's speed is the plain mean, whatever the directions, with a half rounded up" {
  expect mean_of([(0, 10), (180, 14.01)]).speed == 12.01
  expect mean_of([(0, 10), (0, 10), (0, 10.01)]).speed == 10
  expect mean_of([(0, 400), (0, 400)]).speed == 400
}

test "directions average across north, and a stronger wind counts for more" {
  expect mean_of([(350, 10), (10, 10)]).direction == 0
  expect mean_of([(270, 17.32), (0, 10)]).direction == 300
}

test "the mean wind may be on the other side from the latest" {
  expect mean_of([(330, 10), (10, 10)]).angle == WindAngle { degrees: 10, side: :port }
  expect mean_of([(150, 10), (190, 10)]).angle == WindAngle { degrees: 170, side: :starboard }
}

test "dead ahead or astern, the mean wind is on the latest wind's side" {
  expect mean_of([(350, 10), (10, 10)]).angle == WindAngle { degrees: 0, side: :starboard }
  expect mean_of([(10, 10), (350, 10)]).angle == WindAngle { degrees: 0, side: :port }
  expect mean_of([(190, 10), (170, 10)]).angle == WindAngle { degrees: 180, side: :starboard }
  expect mean_of([(170, 10), (190, 10)]).angle == WindAngle { degrees: 180, side: :port }
}

test "winds that average 0.00 knots as vectors take the latest direction" {
  expect mean_of([(10, 400), (130, 400), (250, 400)]).direction == 250
  expect mean_of([(10, 0), (70, 0)]).direction == 70
  expect mean_of([(10, 5.01), (190, 5), (70, 0)]).direction == 70
}

test "an average of exactly half a hundredth has a direction of its own" {
  for direction in 0..360 {
    expect mean_of([(direction, 0.01), (70, 0)]).direction == direction
    expect mean_of([(direction, 400), ((direction + 180) % 360, 399.99)]).direction == direction
  }
}

test "half a degree is rounded the opposite way in a mirror image" {
  for direction in 1..179 {
    one = mean_of([(direction, 10), (direction + 1, 10)])
    other = mean_of([(360 - direction, 10), (359 - direction, 10)])
    expect one.direction - direction is 0 | 1 and other.direction == 360 - one.direction
  }
}

// This works on the compass, and takes no arctangent.
test "the mean wind's direction is right to the nearest degree" (
  earlier: List<(Bearing, TrueKnots)>,
  latest: (Bearing, TrueKnots),
) {
  winds = earlier + [latest]
  mean = F64(mean_of(winds).direction)
  if pull(winds, 0.0).hypot(pull(winds, 90.0)) < 0.004999999 {
    expect mean == F64(latest.0)
  } else {
    expect pull(winds, mean + 0.500001) < 0.0 < pull(winds, mean - 0.500001)
  }
}

// The winds' average part at right angles to a direction, which is positive if it's clockwise.
fn pull(winds: [(Bearing, TrueKnots)], degrees: F64) -> F64 {
  var total = 0.0
  for (direction, speed) in winds {
    total += F64(speed) * (F64(direction) - degrees).to_radians().sin()
  }

  total / F64(winds.size)
}
