// A performance table, which sailors call a polar, and how to read between its measurements.
import json { Json }
import ./units { Angle, Knots, Speed }
import ./wind { TrueKnots }

// The boat's speeds at one true wind angle, with one for each of the table's winds.
pub data Row { angle: Angle, speeds: List<Knots> }

pub data Polar { winds: List<Knots>, rows: List<Row> }
  where winds.size > 0 and rows.size > 0, "needs at least one wind and one row",
    winds[0] > 0, "its winds must be above 0",
    every i in 1..winds.size { winds[i - 1] < winds[i] }, "its winds must rise",
    every i in 1..rows.size { rows[i - 1].angle < rows[i].angle }, "its angles must rise",
    every row in rows { row.speeds.size == winds.size }, "each row needs a speed for each wind"

pub Polar is Json

// Says whether a speed is, to the nearest hundredth, what the straight line between two points has
// at `at`. Each point is a wind or an angle, and then a speed.
spec fn is_on_line(speed: Knots, at: Int, from: (Int, Knots), to: (Int, Knots)) -> Bool {
  width = to.0 - from.0
  exact = from.1.units * (to.0 - at) + to.1.units * (at - from.0)
  min(from.1, to.1) <= speed <= max(from.1, to.1)
    and -width <= 2 * (speed.units * width - exact) <= width
}

// Says whether a speed lies on the line between a row's measurements on each side of the wind.
spec fn fits_row(speed: Knots, winds: [Knots], speeds: [Knots], wind: TrueKnots) -> Bool {
  speeds.size == winds.size
    and winds.size > 0
    and (wind >= winds[0] or is_on_line(speed, wind.units, (0, 0), (winds[0].units, speeds[0])))
    and (wind < winds[winds.size - 1] or speed == speeds[winds.size - 1])
    and every i in 1..winds.size {
      if winds[i - 1] <= wind < winds[i] {
        is_on_line(
          speed,
          wind.units,
          (winds[i - 1].units, speeds[i - 1]),
          (winds[i].units, speeds[i]),
        )
      }
    }
}

// Returns none at an angle outside the rows, where these sails don't draw.
pub fn Polar.speed(self, angle: Angle, wind: TrueKnots) -> Knots? {
  // It's never faster than something that was measured.
  claim if result is some(speed) {
    any row in @rows {
      any measured in row.speeds { speed <= measured }
    }
  }

  // It's between the slowest and the fastest of the four measurements around it.
  claim every i in 1..@rows.size {
    every j in 1..@winds.size {
      if @rows[i - 1].angle <= angle <= @rows[i].angle and @winds[j - 1] <= wind <= @winds[j] {
        (a, b) = (@rows[i - 1].speeds[j - 1], @rows[i - 1].speeds[j])
        (c, d) = (@rows[i].speeds[j - 1], @rows[i].speeds[j])
        result is some(speed) and min(min(a, b), min(c, d)) <= speed <= max(max(a, b), max(c, d))
      }
    }
  }

  // Every angle from the first row to the last has one.
  claim (result is not none) == (@rows[0].angle <= angle <= @rows[@rows.size - 1].angle)

  // At an angle that was measured, it's that row's speed in this wind.
  claim every row in @rows {
    if row.angle == angle {
      result is some(speed) and fits_row(speed, @winds, row.speeds, wind)
    }
  }

  // At any other, it lies on the line between the speeds of the rows on each side.
  claim every i in 1..@rows.size {
    (closer, wider) = (@rows[i - 1], @rows[i])
    if closer.angle < angle < wider.angle {
      from = speed_in_row(@winds, closer.speeds, wind)
      to = speed_in_row(@winds, wider.speeds, wind)
      result is some(speed) and is_on_line(speed, angle, (closer.angle, from), (wider.angle, to))
    }
  }

  at = try @rows.find_where(row => row.angle >= angle)
  wider = @rows[at]
  prove every i in at + 1..@rows.size { @rows[i].angle > wider.angle }
  if wider.angle == angle { return speed_in_row(@winds, wider.speeds, wind) }
  if at == 0 { return none }
  closer = @rows[at - 1]
  between(
    speed_in_row(@winds, closer.speeds, wind),
    speed_in_row(@winds, wider.speeds, wind),
    angle - closer.angle,
    wider.angle - closer.angle,
  )
}

// Below the first wind, the speed falls away to nothing in a calm. Above the last it stays level,
// since a hull doesn't go on gaining speed.
fn speed_in_row(winds: [Knots], speeds: [Knots], wind: TrueKnots) -> Knots {
  require winds.size > 0 and speeds.size == winds.size
  proved require every i in 1..winds.size { winds[i - 1] < winds[i] }
  claim any measured in speeds { result <= measured }
  claim fits_row(result, winds, speeds, wind)
  claim every i in 1..winds.size {
    if winds[i - 1] <= wind <= winds[i] {
      min(speeds[i - 1], speeds[i]) <= result <= max(speeds[i - 1], speeds[i])
    }
  }

  at = winds.find_where(column => column > wind) else return speeds[speeds.size - 1]
  if at == 0 { return between(0, speeds[0], wind.units, winds[0].units) }
  lighter = winds[at - 1]
  between(speeds[at - 1], speeds[at], (wind - lighter).units, (winds[at] - lighter).units)
}

// Returns the speed that's `part` out of `whole` of the way from one to the other, to the nearest
// hundredth.
fn between(from: Knots, to: Knots, part: Int, whole: Int) -> Knots {
  require 0 <= part < whole <= 20_000
  claim min(from, to) <= result <= max(from, to)
  claim if part == 0 { result == from }
  claim is_on_line(result, part, (0, from), (whole, to))

  Speed.units((from.units * (whole - part) + to.units * part + whole / 2) / whole)
}
