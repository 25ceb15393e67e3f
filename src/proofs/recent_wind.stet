// Shows that a window holds no more samples or late gusts than it has seconds.
part of recent_wind

proof fn span_covers_count(samples: [Sample], at: Int) {
  require are_in_order(samples), 0 <= at < samples.size
  claim samples[at].time - samples[0].time >= at

  if at > 0 { span_covers_count(samples, at - 1) }
}

pub proof fn gusts_are_few(recent: RecentWind, seconds: WindowSeconds) {
  require recent.has_gusts_within(seconds)
  claim recent.late_gusts.size <= seconds

  end = recent.latest().time + 1
  pigeonhole_in_range(recent.late_gusts.keys(), time => time, end - seconds, end)
}
