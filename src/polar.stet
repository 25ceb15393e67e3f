// A performance table, which sailors call a polar, and how to read between its measurements.
import json { Json }
import ./units { Angle, Knots, Speed }
import ./wind { TrueKnots }

// The boat's speeds at one true wind angle, with one for each of the table's winds.
pub data Row { angle: Angle, speeds: List<Knots> }

pub data Polar { winds: List<Knots>, rows: List<Row> }
  where winds.size > 0 and rows.size > 0, "needs at least one wind and one row",
    winds[0] > 0, "its winds must be above 0",
    every i in 1..winds.size { winds[i - 1] < winds[i] }, "its winds must rise",
    every i in 1..rows.size { rows[i - 1].angle < rows[i].angle }, "its angles must rise",
    every row in rows { row.speeds.size == winds.size }, "each row needs a speed for each wind"

pub Polar is Json

// Returns none at an angle outside the rows, where these sails don't draw.
pub fn Polar.speed(self, angle: Angle, wind: TrueKnots) -> Knots? {
  // It's never faster than something that was measured.
  claim if result is some(speed) {
    any row in @rows {
      any measured in row.speeds { speed <= measured }
    }
  }

  at = try @rows.find_where(row => row.angle >= angle)
  wider = @rows[at]
  if wider.angle == angle { return speed_in_row(@winds, wider.speeds, wind) }
  if at == 0 { return none }
  closer = @rows[at - 1]
  between(
    speed_in_row(@winds, closer.speeds, wind),
    speed_in_row(@winds, wider.speeds, wind),
    angle - closer.angle,
    wider.angle - closer.angle,
  )
}

// Below the first wind, the speed falls away to nothing in a calm. Above the last it stays level,
// since a hull doesn't go on gaining speed.
fn speed_in_row(winds: [Knots], speeds: [Knots], wind: TrueKnots) -> Knots {
  require winds.size > 0 and speeds.size == winds.size
  claim any measured in speeds { result <= measured }

  at = winds.find_where(column => column > wind) else return speeds[speeds.size - 1]
  if at == 0 { return between(0, speeds[0], wind.units, winds[0].units) }
  lighter = winds[at - 1]
  between(speeds[at - 1], speeds[at], (wind - lighter).units, (winds[at] - lighter).units)
}

// Returns the speed that's `part` out of `whole` of the way from one to the other, to the nearest
// hundredth.
fn between(from: Knots, to: Knots, part: Int, whole: Int) -> Knots {
  require 0 <= part < whole <= 20_000
  claim min(from, to) <= result <= max(from, to)
  claim if part == 0 { result == from }

  Speed.units((from.units * (whole - part) + to.units * part + whole / 2) / whole)
}
