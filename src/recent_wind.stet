// The instruments' samples, for as long as they're in the gust window.
part proofs/recent_wind

import ./boat { WindowSeconds, max_window_seconds }
import ./reading { Reading }
import ./units { Bearing, Knots }
import ./wind { TrueKnots, TrueWind }

// Whole seconds on the instruments' clock, which has nothing to do with the server's.
pub type SampleTime = Int where 0 <= it <= 9_999_999_999

pub data Sample { time: SampleTime, wind: TrueWind, heading: Bearing, set: Bearing, drift: Knots }

pub fn Sample.new(time: SampleTime, reading: Reading) -> Sample {
  Sample {
    time,
    wind: reading.true_wind(),
    heading: reading.heading,
    set: reading.set,
    drift: reading.drift,
  }
}

// What the steady wind is worked out from.
pub type RecentWind {
  pub readonly samples: List<Sample>,
  pub readonly late_gusts: Map<SampleTime, TrueKnots>,  // the highest late wind for each second
  pub readonly mean_from: SampleTime,                   // Earlier samples don't count in the mean.
}
  claim 1 <= @samples.size <= max_window_seconds and are_in_order(@samples)
  claim @samples.last() is some(latest) and @mean_from <= latest.time

spec fn are_in_order(samples: [Sample]) -> Bool {
  every i in 0..samples.size {
    every j in 0..i { samples[j].time < samples[i].time }
  }
}

pub spec fn RecentWind.has_gusts_within(self, seconds: WindowSeconds) -> Bool {
  every time, _ in @late_gusts {
    @samples.last() is some(latest) and latest.time - seconds < time <= latest.time
  }
}

// Says whether the time is recent enough for a window of this many seconds, which ends at `latest`.
pub fn is_within(time: SampleTime, seconds: WindowSeconds, latest: SampleTime) -> Bool {
  latest - time < seconds
}

pub fn RecentWind.new(first: Sample) -> RecentWind {
  RecentWind { samples: [first], late_gusts: Map(), mean_from: first.time }
}

pub fn RecentWind.latest(self) -> Sample {
  claim @samples.last() == result

  @samples[@samples.size - 1]
}

// Makes the sample the latest, and forgets what that pushes out of the gust window.
pub fn RecentWind.advance(edit self, sample: Sample, gust_seconds: WindowSeconds) {
  require sample.time > @latest().time
  claim @samples.size <= gust_seconds

  @samples.retain(earlier => is_within(earlier.time, gust_seconds, sample.time))
  @late_gusts.retain((time, _) => is_within(time, gust_seconds, sample.time))
  @samples.push(sample)
  proof span_covers_count(@samples, @samples.size - 1)
}

pub fn RecentWind.add_late_gust(edit self, sample: Sample) {
  @late_gusts[sample.time] = max(sample.wind.speed, @late_gusts.get(sample.time) else 0)
}

pub fn RecentWind.start_mean_afresh(edit self) { @mean_from = @latest().time }
