// States and proves the rule about mirrored samples.
part of steady

// `true_wind_mirrors` shows that mirrored instruments give such samples.
spec fn samples_mirror(a: [Sample], b: [Sample], axis: Int) -> Bool {
  a.size == b.size and every i in 0..a.size {
    a[i].time == b[i].time
      and winds_mirror(a[i].wind, b[i].wind, axis)
      and reflects(a[i].heading, b[i].heading, axis)
      and reflects(a[i].set, b[i].set, axis)
      and a[i].drift == b[i].drift
  }
}

// With symmetric tables, mirrored samples and marks get mirrored angles, and the same sails and
// speeds.
pub proof fn advice_mirrors(
  boat: Boat,
  locker: Locker,
  a: RecentWind,
  b: RecentWind,
  a_mark: Mark,
  b_mark: Mark,
  keep: Bool,
  axis: Bearing,
) {
  require every combination in boat.combinations { combination.port == combination.starboard }
  require samples_mirror(a.samples, b.samples, axis), identical(a.late_gusts, b.late_gusts)
  require a.mean_from == b.mean_from
  require marks_mirror(a_mark, b_mark, axis)
  claim if advise(boat, locker, a, a_mark, keep) returns x
      and advise(boat, locker, b, b_mark, keep) returns y {
    winds_mirror(x.wind, y.wind, axis)
      and advice.outcomes_mirror(x.outcome, y.outcome, axis)
      and x.gust == y.gust
      and x.history == y.history
  }

  if outlook_of(a, boat.mean_seconds, a_mark) returns x
      and outlook_of(b, boat.mean_seconds, b_mark) returns y {
    window_mirrors(a.samples, b.samples, a.mean_from, boat.mean_seconds, a.latest().time, axis)
    mean_wind.mean_mirrors(
      winds_in_mean(a, boat.mean_seconds),
      winds_in_mean(b, boat.mean_seconds),
      a.latest().heading,
      b.latest().heading,
      axis,
    )
    advice.outcome_mirrors(boat, locker, x, y, keep, axis)
  }
}

pub proof fn true_wind_mirrors(
  angle: WindAngle,
  speed: Knots,
  boat_speed: Knots,
  a: Bearing,
  b: Bearing,
  axis: Bearing,
) {
  require reflects(a, b, axis)

  spec mirrored = WindAngle { ..angle, side: angle.side.opposite() }
  claim if wind.true_wind(angle, speed, boat_speed, a) returns x
      and wind.true_wind(mirrored, speed, boat_speed, b) returns y {
    winds_mirror(x, y, axis)
  }
}

proof fn window_mirrors(
  a: [Sample],
  b: [Sample],
  from: SampleTime,
  seconds: WindowSeconds,
  latest: SampleTime,
  axis: Bearing,
) {
  require samples_mirror(a, b, axis)
  claim mean_wind.runs_mirror(
    a
      .filter(sample => sample.time >= from and is_within(sample.time, seconds, latest))
      .map(sample => sample.wind),
    b
      .filter(sample => sample.time >= from and is_within(sample.time, seconds, latest))
      .map(sample => sample.wind),
    axis,
  )

  if a.size > 0 {
    window_mirrors(a[..a.size - 1], b[..b.size - 1], from, seconds, latest, axis)
  }
}
