// Shows that mirrored outlooks get mirrored advice, which the rules for both verbs rest on.
part of advice

pub spec fn outcomes_mirror(a: Outcome, b: Outcome, axis: Int) -> Bool {
  match (a, b) {
    (:sail(x), :sail(y)) => compass.routes_mirror(x.route, y.route, axis)
      and x.combination == y.combination
      and x.change == y.change
      and x.better == y.better
      and x.made_good == y.made_good
    else => a == b
  }
}

pub proof fn outcome_mirrors(
  boat: Boat,
  locker: Locker,
  a: Outlook,
  b: Outlook,
  keep: Bool,
  axis: Bearing,
) {
  require every combination in boat.combinations { combination.port == combination.starboard }
  require outlooks_mirror(a, b, axis)
  claim if outcome_for(boat, locker, a, keep) returns x
      and outcome_for(boat, locker, b, keep) returns y {
    outcomes_mirror(x, y, axis)
  }

  // Seen from the tack that the boat is on, the two outlooks are the same situation.
  compass.same_situation(a, b, axis)

  // The tables are symmetric, so it has the same courses on either tack.
  same_courses(boat, situation(a))

  // Whichever is chosen, it's put back on the compass in mirrored ways.
  prove every route: Route<Leg> {
    compass.routes_mirror(on_compass(route, a.wind), on_compass(route, b.wind), axis)
  } by {
    compass.route_mirrors(route, a.wind, b.wind, axis)
  }
}

proof fn same_courses(boat: Boat, now: Situation) {
  require every combination in boat.combinations { combination.port == combination.starboard }
  claim if best_courses(boat, :port, now) returns x
      and best_courses(boat, :starboard, now) returns y {
    x == y
  }
}
