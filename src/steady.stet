// Turns the samples in the gust window into the advice that every display shares.
part proofs/steady_mirror

import ./advice { Outcome }
import ./angle_rules { reflects, separation, winds_mirror }
import ./boat { Boat, WindowSeconds }
import ./choice_rules { may_fly }
import ./course
import ./locker { Locker }
import ./mean_wind
import ./outlook { Mark, Outlook, marks_mirror }
import ./recent_wind { RecentWind, Sample, SampleTime, is_within }
import ./units { Bearing, Knots, WindAngle }
import ./wind { TrueKnots, TrueWind }

// `wind` is the mean, and `history` is the seconds from the oldest sample to the latest.
pub data SteadyAdvice { wind: TrueWind, gust: TrueKnots, history: Int, outcome: Outcome }

pub fn advise(
  boat: Boat,
  locker: Locker,
  recent: RecentWind,
  mark: Mark,
  keep: Bool,
) -> SteadyAdvice uses nothing {
  claim never panics except [mean_wind.mean_shift]

  // No sail that's advised is damaged, or beyond its limit in the wind of any sample, late or not.
  claim if result.outcome is :sail(plan) {
    any sails in boat.combinations {
      sails.name == plan.combination
        and (every sample in recent.samples { may_fly(sails, locker, sample.wind.speed) })
        and every _, speed in recent.late_gusts { may_fly(sails, locker, speed) }
    }
  }

  // No heading that's advised is in the no-go zone of the mean wind or of the latest.
  spec latest = recent.latest()
  claim if result.outcome is :sail(plan) {
    every leg in course.legs_of(plan.route) {
      separation(leg.heading, result.wind.direction) > boat.no_go_degrees
        and (latest.wind.speed == 0
          or separation(leg.heading, latest.wind.direction) > boat.no_go_degrees)
    }
  }

  claim result.wind == mean_wind.of(
    recent.samples
      .filter(
        sample => sample.time >= recent.mean_from and sample.time > latest.time - boat.mean_seconds
      )
      .map(sample => sample.wind),
    latest.heading,
  )

  claim (any sample in recent.samples { sample.wind.speed == result.gust })
    or any _, speed in recent.late_gusts { speed == result.gust }
  claim every sample in recent.samples { sample.wind.speed <= result.gust }
  claim every _, speed in recent.late_gusts { speed <= result.gust }
  claim result.history == latest.time - recent.samples[0].time

  // So all of `outcome_for`'s claims hold of it.
  claim result.outcome == advice.outcome_for(
    boat,
    locker,
    Outlook {
      wind: result.wind,
      gust: result.gust,
      shifted_to: if latest.wind.speed == 0 { none } else { latest.wind.direction },
      set: latest.set,
      drift: latest.drift,
      mark,
    },
    keep,
  )

  outlook = outlook_of(recent, boat.mean_seconds, mark)
  SteadyAdvice {
    wind: outlook.wind,
    gust: outlook.gust,
    history: recent.latest().time - recent.samples[0].time,
    outcome: advice.outcome_for(boat, locker, outlook, keep),
  }
}

fn outlook_of(recent: RecentWind, mean_seconds: WindowSeconds, mark: Mark) -> Outlook {
  latest = recent.latest()
  Outlook {
    wind: mean_wind.of(winds_in_mean(recent, mean_seconds), latest.heading),
    gust: highest_wind(recent),
    shifted_to: if latest.wind.speed > 0 { latest.wind.direction } else { none },
    set: latest.set,
    drift: latest.drift,
    mark,
  }
}

fn winds_in_mean(recent: RecentWind, seconds: WindowSeconds) -> List<TrueWind> {
  (from, latest) = (recent.mean_from, recent.latest().time)
  recent.samples
    .filter(sample => sample.time >= from and is_within(sample.time, seconds, latest))
    .map(sample => sample.wind)
}

fn highest_wind(recent: RecentWind) -> TrueKnots {
  speeds = recent.samples.map(sample => sample.wind.speed) + recent.late_gusts.values()
  speeds.max() else panic("there's at least one sample")
}
