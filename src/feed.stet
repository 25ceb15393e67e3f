// Decides what each of the instruments' samples does to the recent wind, and whether the feed is
// live. A restart forgets it all.
import ./boat { WindowSeconds }
import ./recent_wind { RecentWind, Sample, SampleTime, is_within }
import ./wind { TrueKnots }

// The feed is live for this long after the latest sample was accepted, and then it has lapsed.
const live_for = 10s

pub type FeedRefusal = old_sample | no_wind

// How a sample stands to the latest one.
type SampleKind =
  | next          // Its time is new.
  | after_outage  // Its time is new, but the wind from before it is too stale for the mean.
  | late          // Its time isn't new, but the feed is live and it's in the gust window.
  | reset         // The feed has lapsed, and the instruments' clock has gone back.
  | old           // Its time isn't new, and it's neither late nor a reset.

pub shared port Feed = FeedState { accept, live_wind }

// `recent` is none until the first sample. `accepted_at` is when the latest was accepted, by the
// server's clock.
pub type FeedState { recent: RecentWind?, accepted_at: MonotonicTime }

pub fn FeedState.new() -> FeedState {
  claim result.recent is none

  FeedState { recent: none, accepted_at: MonotonicTime.distant_past() }
}

// `silence` is the time since the latest sample was accepted.
fn is_live_after(silence: Duration) -> Bool { silence <= live_for }

fn FeedState.live_wind(self, now: MonotonicTime) -> RecentWind? {
  claim (result is not none) == @is_live(now)
  claim result is none or result == @recent

  if is_live_after(now - @accepted_at) { @recent } else { none }
}

fn kind_of(
  time: SampleTime,
  latest: SampleTime,
  silence: Duration,
  mean_seconds: WindowSeconds,
  gust_seconds: WindowSeconds,
) -> SampleKind {
  if time > latest {
    if is_live_after(silence) or silence <= 1s * mean_seconds { :next } else { :after_outage }
  } else if is_live_after(silence) {
    if is_within(time, gust_seconds, latest) { :late } else { :old }
  } else {
    if time < latest { :reset } else { :old }
  }
}

fn FeedState.accept(
  edit self,
  sample: Sample,
  mean_seconds: WindowSeconds,
  gust_seconds: WindowSeconds,
  now: MonotonicTime,
) fails FeedRefusal {
  // A panic here would end the server.
  claim never panics

  // While the feed is live, no wind that belongs in the gust window is turned away. These claims
  // check `kind_of`, so they mustn't use it.
  spec was_live = (old self).is_live(now)
  spec earlier = (old self).samples()
  claim fails
    == (earlier.last() is some(latest)
      and if was_live {
        sample.time <= latest.time - gust_seconds
      } else {
        sample.time == latest.time
      })

  claim if fails { self == old self }

  // A late sample changes nothing but the gusts, and any other becomes the latest.
  spec is_behind = earlier.last() is some(latest) and sample.time <= latest.time
  spec is_late = is_behind and was_live
  spec is_reset = is_behind and not was_live
  claim if is_late { @samples() == earlier and @accepted_at == old @accepted_at }
  claim if succeeds and not is_late { @samples().last() == sample and @accepted_at == now }

  // No gust is forgotten before its time, unless the instruments' clock has gone back.
  claim if succeeds and not is_late {
    every other: Sample {
      @samples().has(other)
        == (other == sample
          or (earlier.has(other) and not is_reset and other.time > sample.time - gust_seconds))
    }
  }

  // Nor is a late one, and a lull in the same second doesn't hide it.
  claim if succeeds {
    every time: SampleTime {
      known = (old self).late_gust(time)
      if is_reset or (not is_late and time <= sample.time - gust_seconds) {
        @late_gust(time) is none
      } else if is_late and time == sample.time {
        @late_gust(time) == max(sample.wind.speed, known else 0)
      } else {
        @late_gust(time) == known
      }
    }
  }

  // The instruments' clock may have stood still or restarted in an outage, so the server's says
  // whether the wind from before it is too old for the mean.
  spec was_long_outage = not was_live and now - old @accepted_at > 1s * mean_seconds
  claim if succeeds {
    if earlier.is_empty() or is_reset or was_long_outage {
      @recent?.mean_from == sample.time
    } else {
      @recent?.mean_from == (old @recent)?.mean_from
    }
  }

  // So memory doesn't grow through a long race, however many samples share a second.
  claim if succeeds and not is_late { @samples().size <= gust_seconds }
  claim if (old @recent) is not some(before) or before.has_gusts_within(gust_seconds) {
    @recent is some(after)
      and after.has_gusts_within(gust_seconds)
      and after.late_gusts.size <= gust_seconds
  } by {
    if @recent is some(after) { recent_wind.gusts_are_few(after, gust_seconds) }
  }

  if edit @recent is some(recent) {
    silence = now - @accepted_at
    match kind_of(sample.time, recent.latest().time, silence, mean_seconds, gust_seconds) {
      :next => recent.advance(sample, gust_seconds)
      :after_outage => {
        recent.advance(sample, gust_seconds)
        recent.start_mean_afresh()
      }
      :late => {
        recent.add_late_gust(sample)
        return  // It doesn't keep the feed live.
      }
      :reset => recent = RecentWind(sample)
      :old => fail :old_sample
    }
  } else {
    @recent = RecentWind(sample)
  }

  @accepted_at = now
}

spec fn FeedState.is_live(self, now: MonotonicTime) -> Bool {
  @recent is not none and now - @accepted_at <= 10s
}

spec fn FeedState.samples(self) -> [Sample] {
  if @recent is some(recent) { recent.samples } else { [] }
}

spec fn FeedState.late_gust(self, time: SampleTime) -> TrueKnots? {
  (try @recent).late_gusts.get(time)
}
