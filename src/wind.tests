fn starboard(degrees: Angle) -> WindAngle { WindAngle { degrees, side: :starboard } }

test "the boat's own motion is taken out of the wind" {
  // The apparent wind is the long side of a right triangle.
  wind = true_wind(starboard(60), 12, 6, 10)
  expect wind == TrueWind { speed: 10.39, angle: starboard(90), direction: 100 }
}

test "wind over the port side lies anticlockwise of the heading" {
  expect true_wind(WindAngle { degrees: 60, side: :port }, 12, 6, 10).direction == 280
}

test "dead ahead and dead astern, the speeds just add up" {
  expect true_wind(starboard(0), 15, 5, 0)
    == TrueWind { speed: 10, angle: starboard(0), direction: 0 }
  expect true_wind(starboard(180), 200, 200, 0).speed == 400
}

test "a boat that feels no wind is running as fast as it blows" {
  wind = true_wind(starboard(each(0, 90, 180)), 0, 5, 0)
  expect wind == TrueWind { speed: 5, angle: starboard(180), direction: 180 }
}

test "a boat at rest feels the true wind" (angle: WindAngle, speed: Knots) {
  wind = true_wind(angle, speed, 0, 0)
  expect wind.speed == speed
  expect speed == 0 or wind.angle == angle
}

test "the true wind is never ahead of the apparent wind" (
  angle: WindAngle,
  speed: Knots,
  boat: Knots,
) {
  wind = true_wind(angle, speed, boat, 0)
  expect wind.speed == 0 or wind.angle.degrees >= angle.degrees
}

// Checks the triangle of winds by the laws of cosines and sines, which the code doesn't use.
fn expect_triangle_closes(degrees: Angle, speed: Knots, boat: Knots) {
  wind = true_wind(starboard(degrees), speed, boat, 0)
  (felt, own, apparent) = (F64(speed), F64(boat), F64(degrees).to_radians())
  exact = ((felt - own).powi(2) + 2.0 * felt * own * (1.0 - apparent.cos())).sqrt()
  expect (F64(wind.speed) - exact).abs() <= 0.005001

  // This is 0 at the exact angle, so it changes sign within half a degree of the rounded one.
  errors = [-0.500001, 0.500001].map(half => {
    radians = (F64(wind.angle.degrees) + half).to_radians()
    felt * (radians - apparent).sin() - own * radians.sin()
  })

  expect exact == 0.0 or errors[0] < 0.0 < errors[1]
}

test "the true wind is right to the nearest degree and hundredth" (
  degrees: Angle,
  speed: Knots,
  boat: Knots,
) {
  expect_triangle_closes(degrees, speed, boat)
}

// `without_headwind` works in floats, so like `mean_wind.mean_shift`, it isn't proved not to panic.
test "the true wind is right at every angle, for the least and the greatest speeds" {
  extremes: [Knots; 4] = [0, 0.01, 199.99, 200]
  (speed, boat) = (extremes[each(0..4)], extremes[each(0..4)])
  for degrees in 0..=180 { expect_triangle_closes(degrees, speed, boat) }
}
