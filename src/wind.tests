fn starboard(degrees: Angle) -> WindAngle { WindAngle { degrees, side: :starboard } }

test "the boat's own motion is taken out of the wind" {
  // The apparent wind is the long side of a right triangle.
  wind = true_wind(starboard(60), 12, 6, 10)
  expect wind == TrueWind { speed: 10.39, angle: starboard(90), direction: 100 }
}

test "wind over the port side lies anticlockwise of the heading" {
  expect true_wind(WindAngle { degrees: 60, side: :port }, 12, 6, 10).direction == 280
}

test "dead ahead and dead astern, the speeds just add up" {
  expect true_wind(starboard(0), 15, 5, 0)
    == TrueWind { speed: 10, angle: starboard(0), direction: 0 }
  expect true_wind(starboard(180), 200, 200, 0).speed == 400
}

test "a boat that feels no wind is running as fast as it blows" {
  wind = true_wind(starboard(each(0, 90, 180)), 0, 5, 0)
  expect wind == TrueWind { speed: 5, angle: starboard(180), direction: 180 }
}

test "a boat at rest feels the true wind" (angle: WindAngle, speed: Knots) {
  wind = true_wind(angle, speed, 0, 0)
  expect wind.speed == speed
  expect speed == 0 or wind.angle == angle
}

test "the true wind is never ahead of the apparent wind" (
  angle: WindAngle,
  speed: Knots,
  boat: Knots,
) {
  wind = true_wind(angle, speed, boat, 0)
  expect wind.speed == 0 or wind.angle.degrees >= angle.degrees
}
