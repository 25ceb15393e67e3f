// The wind, the current and the mark, on the compass.
import ./angle_rules { reflects, winds_mirror }
import ./units { Bearing, Knots, Miles }
import ./wind { TrueKnots, TrueWind }

// Without a distance, the mark is taken to be the boat's usual leg away.
pub data Mark { bearing: Bearing, distance: Miles? }

// What advice is worked out from, whether that's one reading or many samples.
pub data Outlook {
  wind: TrueWind,        // Tables, angles and savings go by this,
  gust: TrueKnots,       // and the sails' limits by this.
  shifted_to: Bearing?,  // The no-go zone of a wind from here is ruled out too.
  set: Bearing,
  drift: Knots,
  mark: Mark,
}

pub spec fn marks_mirror(a: Mark, b: Mark, axis: Int) -> Bool {
  reflects(a.bearing, b.bearing, axis) and a.distance == b.distance
}

pub spec fn outlooks_mirror(a: Outlook, b: Outlook, axis: Int) -> Bool {
  winds_mirror(a.wind, b.wind, axis)
    and reflects(a.set, b.set, axis)
    and marks_mirror(a.mark, b.mark, axis)
    and a.gust == b.gust
    and a.drift == b.drift
    and match (a.shifted_to, b.shifted_to) {
      (some(x), some(y)) => reflects(x, y, axis)
      else => a.shifted_to == b.shifted_to
    }
}
