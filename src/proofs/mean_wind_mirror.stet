// Shows that mirrored winds have a mirrored mean.
part of mean_wind

pub spec fn runs_mirror(a: [TrueWind], b: [TrueWind], axis: Int) -> Bool {
  a.size == b.size and every i in 0..a.size { winds_mirror(a[i], b[i], axis) }
}

pub proof fn mean_mirrors(
  a: [TrueWind],
  b: [TrueWind],
  a_heading: Bearing,
  b_heading: Bearing,
  axis: Bearing,
) {
  require 1 <= a.size <= max_window_seconds, runs_mirror(a, b, axis)
  require reflects(a_heading, b_heading, axis)
  claim if of(a, a_heading) returns x and of(b, b_heading) returns y { winds_mirror(x, y, axis) }

  // The floats are given the very same numbers, so it doesn't matter how they round.
  prove if puffs_of(a, a[a.size - 1]) returns x and puffs_of(b, b[b.size - 1]) returns y { x == y }
}
