// States and proves the rule about mirrored readings.
part of target

spec fn readings_mirror(a: Reading, b: Reading, axis: Int) -> Bool {
  angles_mirror(a.apparent_angle, b.apparent_angle)
    and reflects(a.heading, b.heading, axis)
    and reflects(a.set, b.set, axis)
    and a.apparent_speed == b.apparent_speed
    and a.boat_speed == b.boat_speed
    and a.drift == b.drift
}

// With symmetric tables, mirrored readings get mirrored angles, and the same sails and speeds.
pub proof fn advice_mirrors(
  boat: Boat,
  locker: Locker,
  a: Reading,
  b: Reading,
  a_mark: Mark,
  b_mark: Mark,
  keep: Bool,
  axis: Bearing,
) {
  require every combination in boat.combinations { combination.port == combination.starboard }
  require readings_mirror(a, b, axis), marks_mirror(a_mark, b_mark, axis)
  claim if advise(boat, locker, a, a_mark, keep) returns x
      and advise(boat, locker, b, b_mark, keep) returns y {
    winds_mirror(x.wind, y.wind, axis) and advice.outcomes_mirror(x.outcome, y.outcome, axis)
  }

  if outlook_of(a, a_mark) returns x and outlook_of(b, b_mark) returns y {
    advice.outcome_mirrors(boat, locker, x, y, keep, axis)
  }
}
