// Keeps the instruments' samples for as long as they're in the gust window. A restart forgets them.
import ./boat { WindowSeconds, max_window_seconds }
import ./units { Bearing, Knots }
import ./wind { TrueWind }

// The feed is live for this long after a sample is accepted.
const live_for = 10s

// Whole seconds on the instruments' clock, which has nothing to do with the server's.
pub type SampleTime = Int where 0 <= it <= 9_999_999_999

pub data Sample { time: SampleTime, wind: TrueWind, heading: Bearing, set: Bearing, drift: Knots }

// There's at most one for each second, and the latest comes last.
pub type Samples = List<Sample> where 1 <= it.size <= max_window_seconds

pub type FeedRefusal = old_sample | no_wind

pub shared port Feed = GustWindow { accept, live_samples }

// `accepted_at` is when the last of the samples was accepted, by the server's clock.
pub type GustWindow { samples: List<Sample>, accepted_at: MonotonicTime }
  claim are_in_order(@samples) and @samples.size <= max_window_seconds

spec fn are_in_order(samples: [Sample]) -> Bool {
  every i in 0..samples.size {
    every j in 0..i { samples[j].time < samples[i].time }
  }
}

pub fn GustWindow.new() -> GustWindow {
  GustWindow { samples: [], accepted_at: MonotonicTime.distant_past() }
}

fn GustWindow.is_live(self, now: MonotonicTime) -> Bool {
  claim result == (@samples.size > 0 and now - @accepted_at <= 10s)

  not @samples.is_empty() and now - @accepted_at <= live_for
}

fn GustWindow.live_samples(self, now: MonotonicTime) -> Samples? {
  claim (result is not none) == @is_live(now)
  claim if result is some(samples) { samples == @samples }

  if @is_live(now) { @samples } else { none }
}

fn GustWindow.accept(edit self, sample: Sample, seconds: WindowSeconds, now: MonotonicTime)
    fails FeedRefusal {
  // A panic here would end the server.
  claim never panics

  // While the feed is live, no wind that belongs in the gust window is turned away.
  spec was_live = (old self).is_live(now)
  claim fails
    == ((old @samples).last() is some(latest)
      and if was_live { sample.time <= latest.time - seconds } else { sample.time == latest.time })
  claim if fails { self == old self } else { @samples.last() == sample and @accepted_at == now }

  // No gust is forgotten before its time, unless the instruments' clock has gone back.
  claim if succeeds {
    was_reset = (old @samples).last() is some(latest) and sample.time < latest.time
    every other: Sample {
      @samples.has(other)
        == (other == sample
          or ((old @samples).has(other) and not was_reset and other.time > sample.time - seconds))
    }
  }

  // So memory doesn't grow through a long race.
  claim if succeeds { @samples.size <= seconds }

  if @samples.last()?.time is some(latest) and sample.time <= latest {
    if sample.time == latest or @is_live(now) { fail :old_sample }
    @samples.clear()
  }

  @samples.retain(earlier => earlier.is_within(seconds, sample))
  @samples.push(sample)
  @accepted_at = now
  proof span_covers_count(@samples, @samples.size - 1)
}

pub fn Sample.is_within(self, seconds: WindowSeconds, latest: Sample) -> Bool {
  latest.time - @time < seconds
}

proof fn span_covers_count(samples: [Sample], at: Int) {
  require are_in_order(samples), 0 <= at < samples.size
  claim samples[at].time - samples[0].time >= at

  if at > 0 { span_covers_count(samples, at - 1) }
}
