// Finds the fastest way to the mark under one combination of sails.
//
// Nothing here knows port from starboard. Directions are offsets from the true wind, measured
// toward the tack that the boat is on, so a situation and its mirror image are the same problem.
part proofs/course

import ./boat { NoGoDegrees, Percent }
import ./course_rules as rules { Conditions }
import ./polar { Polar }
import ./units { Angle, Knots }
import ./wind { TrueKnots }

// Up to 180 is the present tack, and beyond that is the other one.
pub type Offset = Int where 0 <= it < 360

pub data Situation {
  wind: TrueKnots,
  heading: Offset,
  mark: Offset,
  set: Offset,
  drift: Knots,
  shifted_to: Offset? = none,  // the middle of a second no-go zone
}

// The side that the wind is on now, or the opposite one.
pub type Tack = present | other

// A true wind angle to steer, and the speed through the water that the tack's table gives for it.
// Dead downwind is one offset but two legs, since the tables may differ there.
pub data Leg { tack: Tack, angle: Angle, target: Knots }

// `share` is the part of the time that's spent on `first`.
pub data Zigzag<L> { first: L, second: L, share: Percent }

// A mark is unreachable if no mix of headings both holds the line to it and gains on it, as in a
// strong current. The leg is then the one that makes the most progress, or loses the least.
pub type Route<L> = straight(L) | zigzag(Zigzag<L>) | unreachable(L)

// Millionths of a knot. The boat and the current may each add 200 knots.
pub type GroundSpeed = Int where -400_000_000 <= it <= 400_000_000

// `made_good` is the speed over the ground toward the mark.
pub data Course { route: Route<Leg>, made_good: GroundSpeed }
  where route is :unreachable(_) or made_good > 0

// A sine is scaled by this, which turns hundredths of a knot into millionths.
pub const scale = 10_000

// A course has to make good a hundredth of a knot to count as reaching the mark.
const least_progress = scale

// The highest speed that doesn't count. A search only takes a course that beats its best so far, so
// it starts from this, and then takes one of exactly `least_progress`.
const no_progress = least_progress - 1

pub type Sine = Int where -scale <= it <= scale

pub const sines: List<Sine> = List.filled_by(360, degrees => {
  (F64(degrees).to_radians().sin() * F64(scale)).round().to_int(-scale, scale)
    else panic("a sine is at most 1")
})

// A leg's velocity over the ground, along the line to the mark and across it.
data Track { leg: Leg, along: GroundSpeed, across: GroundSpeed }

// Two tracks on opposite sides of the line, sailed in turn so that the boat stays on it.
data Pair { left: Track, right: Track, made_good: GroundSpeed }

pub fn Leg.offset(self) -> Offset {
  if @tack is :present { @angle } else { (360 - @angle) % 360 }
}

pub spec fn legs_of<L>(route: Route<L>) -> List<L> {
  match route {
    :straight(leg) | :unreachable(leg) => [leg]
    :zigzag(legs) => [legs.first, legs.second]
  }
}

// Returns none if the sails wouldn't move the boat on any heading, as in a calm.
pub fn best_course(
  present_tack: Polar,
  other_tack: Polar,
  situation: Situation,
  no_go: NoGoDegrees,
  zigzag_gain: Percent,
) -> Course? {
  spec conditions = Conditions { present_tack, other_tack, situation, no_go }
  claim rules.is_best(conditions, zigzag_gain, result)
  claim if result is some(course) {
    every leg in legs_of(course.route) { rules.can_sail(conditions, leg) }
  }

  tracks = sailable_tracks(present_tack, other_tack, situation, no_go)
  furthest = try tracks.max_by(track => track.along)
  straight = best_straight(tracks)
  fastest_pair = best_pair(tracks)
  proof searches_are_complete(conditions, tracks, straight, fastest_pair)
  to_beat = straight?.made_good else 0
  if fastest_pair is some(pair) and pair.made_good * 100 > to_beat * (100 + zigzag_gain) {
    prove is_true_track(pair.left, situation) and is_true_track(pair.right, situation)
    return zigzag(pair, situation.heading)
  }

  if straight is some(course) {
    return without_needless_gybe(course, present_tack, situation.wind)
  }

  Course { route: :unreachable(furthest.leg), made_good: furthest.along }
}

// A heading that's a fraction of a degree onto the other gybe is steered as dead downwind, which
// she can do on the present one. The speed made good is still that of the exact heading.
fn without_needless_gybe(course: Course, present_tack: Polar, wind: TrueKnots) -> Course {
  if course.route is :straight(leg)
      and leg.tack is :other
      and leg.angle == 180
      and present_tack.speed(180, wind) is some(target)
      and target >= leg.target {
    return Course { ..course, route: :straight(Leg { tack: :present, angle: 180, target }) }
  }

  course
}

// Returns what the current alone does, to a boat whose sails won't move her. Its leg only stands
// for having no speed, and isn't one to steer.
pub fn adrift(situation: Situation) -> Course {
  claim rules.is_adrift(situation, result)

  track = over_ground(Leg { tack: :present, angle: 180, target: 0 }, situation)
  best_straight([track]) else Course { route: :unreachable(track.leg), made_good: track.along }
}

// Lists every whole degree that the boat can sail, in order around the compass. Dead downwind comes
// twice, once on each tack.
fn sailable_tracks(
  present_tack: Polar,
  other_tack: Polar,
  situation: Situation,
  no_go: NoGoDegrees,
) -> List<Track> {
  spec conditions = Conditions { present_tack, other_tack, situation, no_go }
  claim lists_every_leg(result, conditions)

  var tracks = List<Track>()
  for step in no_go + 1..361 - no_go {
    invariant every leg: Leg {
      if rules.can_sail(conditions, leg) and step_of(leg) < step {
        any track in tracks { track.leg == leg }
      }
    }

    tack: Tack = if step <= 180 { :present } else { :other }
    angle = min(step, 361 - step)
    polar = if tack is :present { present_tack } else { other_tack }
    target = polar.speed(angle, situation.wind) else continue
    leg = Leg { tack, angle, target }
    if situation.shifted_to is some(eye) and turn_to(leg, eye) <= no_go { continue }
    if target > 0 { tracks.push(over_ground(leg, situation)) }
  }

  tracks
}

fn over_ground(leg: Leg, situation: Situation) -> Track {
  claim result.leg == leg and is_true_track(result, situation)

  (boat_along, boat_across) = components(leg.target, leg.offset() - situation.mark)
  (current_along, current_across) = components(situation.drift, situation.set - situation.mark)
  Track { leg, along: boat_along + current_along, across: boat_across + current_across }
}

fn components(speed: Knots, degrees: Int) -> (Int, Int) {
  (speed.units * sines[(degrees + 90).floor_mod(360)], speed.units * sines[degrees.floor_mod(360)])
}

// Finds the fastest single heading that holds the line to the mark, if any gains on it. That
// heading usually falls between two whole degrees, and then the nearer one is steered.
fn best_straight(tracks: [Track]) -> Course? {
  claim if result is some(course) { is_straight_among(tracks, course) }
  claim no_straight_beats(tracks, result?.made_good else no_progress)

  var best: Course? = none
  for at, track in tracks {
    (leg, made_good) = if track.across == 0 {
      (track.leg, track.along)
    } else {
      straight_between(track, tracks.get(at + 1) else continue) else continue
    }

    if made_good > (best?.made_good else no_progress) {
      best = Course { route: :straight(leg), made_good }
    }
  }

  best
}

// Returns the leg to steer and the speed made good, if the tracks are a degree apart on one tack
// and the line to the mark runs between them.
fn straight_between(track: Track, next: Track) -> (Leg, GroundSpeed)? {
  if next.leg.tack != track.leg.tack or (next.leg.angle - track.leg.angle).abs() != 1 {
    return none
  }

  if track.across.sign() * next.across.sign() != -1 { return none }
  nearer = if track.across.abs() <= next.across.abs() { track } else { next }
  (nearer.leg, made_good_in_turn(track, next))
}

// Finds the fastest two headings to sail in turn, if any gain on the mark. A third never helps.
fn best_pair(tracks: [Track]) -> Pair? {
  claim if result is some(pair) { is_pair_among(tracks, pair) }
  claim no_pair_beats(tracks, tracks, result?.made_good else no_progress)

  rights = tracks.filter(track => track.across > 0)
  var best: Pair? = none, to_beat = no_progress
  for done, left in tracks {
    if left.across >= 0 { continue }
    for tried, right in rights {
      invariant to_beat == (best?.made_good else no_progress)

      // No pair with an earlier left track is faster.
      invariant no_pair_beats(tracks[..done], rights, to_beat)

      // No pair that this left track has made so far is faster, either.
      invariant every i in 0..tried { average_along(left, rights[i]) <= to_beat }

      made_good = made_good_in_turn(left, right)
      if made_good > to_beat {
        best = Pair { left, right, made_good }
        to_beat = made_good
      }
    }
  }

  best
}

// The tracks lie on opposite sides of the line. To stay on it, the boat spends time on each in
// proportion to how fast the other one carries her off it.
fn made_good_in_turn(one: Track, other: Track) -> GroundSpeed {
  proved require are_opposite(one, other)
  claim result == average_along(one, other) and result == average_along(other, one)

  (one_time, other_time) = (other.across.abs(), one.across.abs())
  (one.along * one_time + other.along * other_time) / (one_time + other_time)
}

// Begins with the leg that takes the smaller turn, so that nobody tacks sooner than they need to.
fn zigzag(pair: Pair, heading: Offset) -> Course {
  claim sails_in_turn(result, pair.left, pair.right) or sails_in_turn(result, pair.right, pair.left)
  claim result.made_good == pair.made_good

  (first, second) = if turn_cost(pair.left.leg, heading) <= turn_cost(pair.right.leg, heading) {
    (pair.left, pair.right)
  } else {
    (pair.right, pair.left)
  }

  share = (100 * second.across.abs()).ceil_div(first.across.abs() + second.across.abs())
  route = Route<Leg>.zigzag(Zigzag { first: first.leg, second: second.leg, share })
  Course { route, made_good: pair.made_good }
}

// Of two equal turns, the one that stays on the present tack costs less.
fn turn_cost(leg: Leg, heading: Offset) -> (Angle, Bool, Offset) {
  (turn_to(leg, heading), leg.tack is :other, leg.offset())
}

fn turn_to(leg: Leg, from: Offset) -> Angle {
  turn = (leg.offset() - from).abs()
  min(turn, 360 - turn)
}
