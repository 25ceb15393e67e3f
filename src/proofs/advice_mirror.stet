// Shows that mirrored outlooks get mirrored advice, which the rules for both verbs rest on.
part of advice

pub spec fn marks_mirror(a: Mark, b: Mark, axis: Int) -> Bool {
  reflects(a.bearing, b.bearing, axis) and a.distance == b.distance
}

spec fn outlooks_mirror(a: Outlook, b: Outlook, axis: Int) -> Bool {
  winds_mirror(a.wind, b.wind, axis)
    and reflects(a.set, b.set, axis)
    and marks_mirror(a.mark, b.mark, axis)
    and a.gust == b.gust
    and a.drift == b.drift
    and match (a.shifted_to, b.shifted_to) {
      (some(x), some(y)) => reflects(x, y, axis)
      else => a.shifted_to == b.shifted_to
    }
}

spec fn steerings_mirror(a: Steering, b: Steering, axis: Int) -> Bool {
  a.target == b.target and angles_mirror(a.angle, b.angle) and reflects(a.heading, b.heading, axis)
}

spec fn routes_mirror(a: Route<Steering>, b: Route<Steering>, axis: Int) -> Bool {
  match (a, b) {
    (:straight(x), :straight(y)) | (:unreachable(x), :unreachable(y)) =>
      steerings_mirror(x, y, axis)
    (:zigzag(x), :zigzag(y)) => x.share == y.share
      and steerings_mirror(x.first, y.first, axis)
      and steerings_mirror(x.second, y.second, axis)
    else => false
  }
}

pub spec fn outcomes_mirror(a: Outcome, b: Outcome, axis: Int) -> Bool {
  match (a, b) {
    (:sail(x), :sail(y)) => routes_mirror(x.route, y.route, axis)
      and x.combination == y.combination
      and x.change == y.change
      and x.better == y.better
      and x.made_good == y.made_good
    else => a == b
  }
}

pub proof fn outcome_mirrors(
  boat: Boat,
  locker: Locker,
  a: Outlook,
  b: Outlook,
  keep: Bool,
  axis: Bearing,
) {
  require every combination in boat.combinations { combination.port == combination.starboard }
  require outlooks_mirror(a, b, axis)
  claim if outcome_for(boat, locker, a, keep) returns x
      and outcome_for(boat, locker, b, keep) returns y {
    outcomes_mirror(x, y, axis)
  }

  // Seen from the tack that the boat is on, the two outlooks are the same situation.
  same_situation(a, b, axis)

  // The tables are symmetric, so it has the same courses on either tack.
  same_courses(boat, situation(a))

  // Whichever is chosen, it's put back on the compass in mirrored ways.
  prove every route: Route<Leg> {
    routes_mirror(on_compass(route, a.wind), on_compass(route, b.wind), axis)
  } by {
    route_mirrors(route, a.wind, b.wind, axis)
  }
}

proof fn same_situation(a: Outlook, b: Outlook, axis: Bearing) {
  require outlooks_mirror(a, b, axis)
  claim situation(a) == situation(b)
}

proof fn same_courses(boat: Boat, now: Situation) {
  require every combination in boat.combinations { combination.port == combination.starboard }
  claim if best_courses(boat, :port, now) returns x
      and best_courses(boat, :starboard, now) returns y {
    x == y
  }
}

proof fn route_mirrors(route: Route<Leg>, a: TrueWind, b: TrueWind, axis: Bearing) {
  require winds_mirror(a, b, axis)
  claim routes_mirror(on_compass(route, a), on_compass(route, b), axis)
}
