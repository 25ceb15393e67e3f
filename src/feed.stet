// Keeps the instruments' samples for as long as they're in the gust window. A restart forgets them.
import ./boat { WindowSeconds, max_window_seconds }
import ./units { Bearing, Knots }
import ./wind { TrueKnots, TrueWind }

// The feed is live for this long after the latest sample was accepted.
const live_for = 10s

// Whole seconds on the instruments' clock, which has nothing to do with the server's.
pub type SampleTime = Int where 0 <= it <= 9_999_999_999

pub data Sample { time: SampleTime, wind: TrueWind, heading: Bearing, set: Bearing, drift: Knots }

// There's at most one for each second, and the latest comes last.
pub type Samples = List<Sample> where 1 <= it.size <= max_window_seconds

// A *late* sample is one that arrives while the feed is live, with a time that isn't new. All
// that's kept of those is the highest wind for each second.
pub type LateGusts = Map<SampleTime, TrueKnots>

// What the steady wind is worked out from. Samples from before `mean_from` don't count in the mean.
pub data RecentWind { samples: Samples, late_gusts: LateGusts, mean_from: SampleTime }
  where mean_from <= samples[samples.size - 1].time

pub type FeedRefusal = old_sample | no_wind

pub shared port Feed = GustWindow { accept, live_wind }

// `accepted_at` is when the last of `samples` was accepted, by the server's clock.
pub type GustWindow {
  samples: List<Sample>,
  late_gusts: LateGusts,
  mean_from: SampleTime,
  accepted_at: MonotonicTime,
}
  claim are_in_order(@samples) and @samples.size <= max_window_seconds
  claim @mean_from <= (@samples.last()?.time else 0)

spec fn are_in_order(samples: [Sample]) -> Bool {
  every i in 0..samples.size {
    every j in 0..i { samples[j].time < samples[i].time }
  }
}

spec fn GustWindow.has_gusts_within(self, seconds: WindowSeconds) -> Bool {
  every time, _ in @late_gusts {
    @samples.last() is some(latest) and latest.time - seconds < time <= latest.time
  }
}

pub fn GustWindow.new() -> GustWindow {
  claim every seconds: WindowSeconds { result.has_gusts_within(seconds) }

  GustWindow {
    samples: [],
    late_gusts: Map(),
    mean_from: 0,
    accepted_at: MonotonicTime.distant_past(),
  }
}

fn GustWindow.is_live(self, now: MonotonicTime) -> Bool {
  claim result == (@samples.size > 0 and now - @accepted_at <= 10s)

  not @samples.is_empty() and now - @accepted_at <= live_for
}

fn GustWindow.live_wind(self, now: MonotonicTime) -> RecentWind? {
  claim (result is not none) == @is_live(now)
  claim if result is some(recent) {
    recent.samples == @samples
      and recent.late_gusts == @late_gusts
      and recent.mean_from == @mean_from
  }

  if not @is_live(now) { return none }
  RecentWind { samples: @samples, late_gusts: @late_gusts, mean_from: @mean_from }
}

fn GustWindow.accept(
  edit self,
  sample: Sample,
  mean_seconds: WindowSeconds,
  gust_seconds: WindowSeconds,
  now: MonotonicTime,
) fails FeedRefusal {
  // A panic here would end the server.
  claim never panics

  // While the feed is live, no wind that belongs in the gust window is turned away.
  spec was_live = (old self).is_live(now)
  claim fails
    == ((old @samples).last() is some(latest)
      and if was_live {
        sample.time <= latest.time - gust_seconds
      } else {
        sample.time == latest.time
      })

  claim if fails { self == old self }

  // A late sample changes nothing but the gusts, and any other becomes the latest.
  spec is_behind = (old @samples).last() is some(latest) and sample.time <= latest.time
  spec is_late = is_behind and was_live
  spec is_reset = is_behind and not was_live
  claim if is_late {
    @samples == old @samples and @accepted_at == old @accepted_at
  }

  claim if succeeds and not is_late { @samples.last() == sample and @accepted_at == now }

  // No gust is forgotten before its time, unless the instruments' clock has gone back.
  claim if succeeds and not is_late {
    every other: Sample {
      @samples.has(other)
        == (other == sample
          or ((old @samples).has(other)
            and not is_reset
            and other.time > sample.time - gust_seconds))
    }
  }

  // Nor is a late one, and a lull in the same second doesn't hide it.
  claim if succeeds {
    every time: SampleTime {
      known = (old @late_gusts).get(time)
      if is_reset or (not is_late and time <= sample.time - gust_seconds) {
        not @late_gusts.has(time)
      } else if is_late and time == sample.time {
        @late_gusts.get(time) == max(sample.wind.speed, known else 0)
      } else {
        @late_gusts.get(time) == known
      }
    }
  }

  // The instruments' clock may have stood still or restarted in an outage, so the server's says
  // whether the wind from before it is too old for the mean.
  spec was_long_outage = not was_live and now - old @accepted_at > 1s * mean_seconds
  claim if succeeds {
    @mean_from == if is_reset or was_long_outage { sample.time } else { old @mean_from }
  }

  // So memory doesn't grow through a long race, however many samples share a second.
  claim if succeeds and not is_late { @samples.size <= gust_seconds }
  claim if (old self).has_gusts_within(gust_seconds) {
    @has_gusts_within(gust_seconds) and @late_gusts.size <= gust_seconds
  } by {
    gusts_are_few(self, gust_seconds)
  }

  is_live = @is_live(now)
  if @samples.last() is some(latest) and sample.time <= latest.time {
    if is_live {
      if not sample.is_within(gust_seconds, latest) { fail :old_sample }
      @late_gusts[sample.time] = max(sample.wind.speed, @late_gusts.get(sample.time) else 0)
      return
    }

    if sample.time == latest.time { fail :old_sample }
    @samples.clear()
    @late_gusts.clear()
    @mean_from = sample.time
  }

  if not is_live and now - @accepted_at > 1s * mean_seconds { @mean_from = sample.time }
  @samples.retain(earlier => earlier.is_within(gust_seconds, sample))
  @late_gusts.retain((time, _) => sample.time - time < gust_seconds)
  @samples.push(sample)
  @accepted_at = now
  proof span_covers_count(@samples, @samples.size - 1)
}

pub fn Sample.is_within(self, seconds: WindowSeconds, latest: Sample) -> Bool {
  latest.time - @time < seconds
}

proof fn span_covers_count(samples: [Sample], at: Int) {
  require are_in_order(samples), 0 <= at < samples.size
  claim samples[at].time - samples[0].time >= at

  if at > 0 { span_covers_count(samples, at - 1) }
}

proof fn gusts_are_few(window: GustWindow, seconds: WindowSeconds) {
  require window.has_gusts_within(seconds)
  claim window.late_gusts.size <= seconds

  end = (window.samples.last()?.time else 0) + 1
  pigeonhole_in_range(window.late_gusts.keys(), time => time, end - seconds, end)
}
