// Turns the one reading that a display sends with TARGET into its advice.
part proofs/target_mirror

import ./advice { Outcome }
import ./angle_rules { angles_mirror, feels_wind_at, reflects, winds_mirror }
import ./boat { Boat }
import ./locker { Locker }
import ./outlook { Mark, Outlook, marks_mirror }
import ./reading { Reading }
import ./units { Bearing }
import ./wind { TrueWind }

pub data TargetAdvice { wind: TrueWind, outcome: Outcome }

pub fn advise(
  boat: Boat,
  locker: Locker,
  reading: Reading,
  mark: Mark,
  keep: Bool = false,
) -> TargetAdvice uses nothing {
  claim never panics except [wind.without_headwind]
  claim result.wind == reading.true_wind() and result.wind.angle.side == reading.apparent_angle.side
  claim feels_wind_at(reading.heading, result.wind.angle, result.wind.direction)

  // So all of `outcome_for`'s claims hold of it, with no gust and no second no-go zone.
  claim result.outcome == advice.outcome_for(
    boat,
    locker,
    Outlook {
      wind: result.wind,
      gust: result.wind.speed,
      shifted_to: none,
      set: reading.set,
      drift: reading.drift,
      mark,
    },
    keep,
  )

  outlook = outlook_of(reading, mark)
  TargetAdvice { wind: outlook.wind, outcome: advice.outcome_for(boat, locker, outlook, keep) }
}

fn outlook_of(reading: Reading, mark: Mark) -> Outlook {
  true_wind = reading.true_wind()
  Outlook {
    wind: true_wind,
    gust: true_wind.speed,
    shifted_to: none,
    set: reading.set,
    drift: reading.drift,
    mark,
  }
}
