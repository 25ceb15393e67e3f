// Says what the right course is, without saying how to find it. Only claims use this. It shares
// nothing with the search but the tables of speeds and sines, and mustn't.
import ./course { Course, Leg, Situation, Zigzag, sines }
import ./polar { Polar }

// All that a course under one combination of sails depends on.
pub data Conditions { present_tack: Polar, other_tack: Polar, situation: Situation, no_go: Int }

// The leg is outside each no-go zone, and has the speed that its table gives, which moves the boat.
pub spec fn can_sail(conditions: Conditions, leg: Leg) -> Bool {
  polar = if leg.tack is :present { conditions.present_tack } else { conditions.other_tack }
  leg.angle > conditions.no_go
    and is_clear_of_shift(conditions, leg)
    and leg.target > 0
    and polar.speed(leg.angle, conditions.situation.wind) == leg.target
}

pub spec fn is_clear_of_shift(conditions: Conditions, leg: Leg) -> Bool {
  eye = conditions.situation.shifted_to else return true
  around = ((if leg.tack is :present { leg.angle } else { -leg.angle }) - eye).floor_mod(360)
  conditions.no_go < around < 360 - conditions.no_go
}

pub spec fn sine(degrees: Int) -> Int { sines[degrees.floor_mod(360)] }

pub spec fn cosine(degrees: Int) -> Int { sine(degrees + 90) }

pub spec fn degrees_off_line(now: Situation, leg: Leg) -> Int {
  (if leg.tack is :present { leg.angle } else { -leg.angle }) - now.mark
}

// A leg's speed over the ground toward the mark, in millionths of a knot.
pub spec fn along(now: Situation, leg: Leg) -> Int {
  opaque
  leg.target.units * cosine(degrees_off_line(now, leg))
    + now.drift.units * cosine(now.set - now.mark)
}

// The same, at right angles to the line to the mark.
pub spec fn across(now: Situation, leg: Leg) -> Int {
  opaque
  leg.target.units * sine(degrees_off_line(now, leg)) + now.drift.units * sine(now.set - now.mark)
}

// Either it's one leg that stays on the line, or two that carry the boat to opposite sides of it.
pub spec fn holds_line(now: Situation, a: Leg, b: Leg) -> Bool {
  (a == b and across(now, a) == 0)
    or across(now, a) < 0 < across(now, b)
    or across(now, b) < 0 < across(now, a)
}

// The average speed toward the mark, when the time is split so that the sideways motions cancel.
pub spec fn made_good(now: Situation, a: Leg, b: Leg) -> Int {
  opaque
  (time_on_a, time_on_b) = (across(now, b).abs(), across(now, a).abs())
  if time_on_b == 0 { return along(now, a) }
  (along(now, a) * time_on_a + along(now, b) * time_on_b) / (time_on_a + time_on_b)
}

// Sailing the legs in turn holds the line, and gains at least a hundredth of a knot along it.
pub spec fn reaches_mark(conditions: Conditions, a: Leg, b: Leg) -> Bool {
  can_sail(conditions, a)
    and can_sail(conditions, b)
    and holds_line(conditions.situation, a, b)
    and made_good(conditions.situation, a, b) >= 10_000
}

pub spec fn is_out_of_reach(conditions: Conditions) -> Bool {
  opaque
  every a: Leg, b: Leg { not reaches_mark(conditions, a, b) }
}

// Two whole degrees that are side by side stand for the heading between them.
pub spec fn is_one_heading(a: Leg, b: Leg) -> Bool {
  a.tack == b.tack and (a.angle - b.angle).abs() <= 1
}

// The leg is the whole degree that's nearest to a heading which reaches the mark at this speed.
pub spec fn is_straight(conditions: Conditions, leg: Leg, speed: Int) -> Bool {
  now = conditions.situation
  any beside: Leg {
    is_one_heading(leg, beside)
      and reaches_mark(conditions, leg, beside)
      and across(now, leg).abs() <= across(now, beside).abs()
      and made_good(now, leg, beside) == speed
  }
}

// She steers the nearest leg, or else runs dead downwind on the present gybe and loses no speed.
spec fn stands_in_for(leg: Leg, nearest: Leg) -> Bool {
  leg == nearest
    or (leg.tack is :present
      and leg.angle == 180
      and nearest.angle == 180
      and leg.target >= nearest.target)
}

spec fn is_needless_gybe(conditions: Conditions, leg: Leg) -> Bool {
  present = conditions.present_tack.speed(180, conditions.situation.wind) else return false
  leg.tack is :other and leg.angle == 180 and leg.target <= present
}

pub spec fn is_zigzag(conditions: Conditions, first: Leg, second: Leg, speed: Int) -> Bool {
  reaches_mark(conditions, first, second)
    and made_good(conditions.situation, first, second) == speed
}

// The first leg's percentage of the time, rounded up, is what cancels the second's sideways motion.
pub spec fn is_share(percent: Int, first_across: Int, second_across: Int) -> Bool {
  opaque
  total = first_across.abs() + second_across.abs()
  (percent - 1) * total < 100 * second_across.abs() <= percent * total
}

// It's the fastest straight course, and no zigzag beats it by more than `margin` percent.
spec fn is_best_straight(conditions: Conditions, margin: Int, leg: Leg, speed: Int) -> Bool {
  can_sail(conditions, leg)
    and not is_needless_gybe(conditions, leg)
    and (any nearest: Leg {
      is_straight(conditions, nearest, speed) and stands_in_for(leg, nearest)
    })
    and every a: Leg, b: Leg {
      if reaches_mark(conditions, a, b) {
        other = made_good(conditions.situation, a, b)
        if is_one_heading(a, b) { other <= speed } else { other * 100 <= speed * (100 + margin) }
      }
    }
}

// It's the fastest zigzag, and beats every straight course by more than `margin` percent.
spec fn is_best_zigzag(conditions: Conditions, margin: Int, legs: Zigzag<Leg>, speed: Int) -> Bool {
  now = conditions.situation
  is_zigzag(conditions, legs.first, legs.second, speed)
    and is_share(legs.share, across(now, legs.first), across(now, legs.second))
    and every a: Leg, b: Leg {
      if reaches_mark(conditions, a, b) {
        other = made_good(now, a, b)
        if is_one_heading(a, b) { other * (100 + margin) < speed * 100 } else { other <= speed }
      }
    }
}

// Nothing reaches the mark, and no leg gains more toward it than this one.
spec fn is_best_unreachable(conditions: Conditions, leg: Leg, speed: Int) -> Bool {
  can_sail(conditions, leg)
    and along(conditions.situation, leg) == speed
    and is_out_of_reach(conditions)
    and every other: Leg {
      if can_sail(conditions, other) { along(conditions.situation, other) <= speed }
    }
}

// There's no course only if there's no leg that she can sail.
pub spec fn is_best(conditions: Conditions, margin: Int, found: Course?) -> Bool {
  opaque
  best = found else return every leg: Leg { not can_sail(conditions, leg) }
  match best.route {
    :straight(leg) => is_best_straight(conditions, margin, leg, best.made_good)
    :zigzag(legs) => is_best_zigzag(conditions, margin, legs, best.made_good)
    :unreachable(leg) => is_best_unreachable(conditions, leg, best.made_good)
  }
}

// With no speed of her own, she reaches the mark only if the current runs along the line to it.
pub spec fn is_adrift(now: Situation, drifting: Course) -> Bool {
  toward = now.drift.units * cosine(now.set - now.mark)
  gets_there = toward >= 10_000 and now.drift.units * sine(now.set - now.mark) == 0
  drifting.made_good == toward and match drifting.route {
    :straight(leg) => gets_there and leg.target == 0
    :unreachable(leg) => not gets_there and leg.target == 0
    :zigzag(_) => false
  }
}
