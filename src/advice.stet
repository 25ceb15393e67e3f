// The advice that TARGET and STEADY share: which sails to fly, and what to steer under them.
part advice_rules, proofs/advice, proofs/advice_mirror

import ./angle_rules { feels_wind_at, separation }
import ./boat { Boat, Combination, Name, Percent, is_one_cloth }
import ./choice { Change, Choice }
import ./choice_rules { Options, may_fly }
import ./compass { Steering, is_leg, on_compass, situation, steering }
import ./course { Course, Leg, Route, Situation }
import ./course_rules { Conditions }
import ./locker { Locker }
import ./outlook { Outlook, outlooks_mirror }
import ./units { Bearing, Miles, Side, Speed, WindAngle }
import ./wind { TrueKnots, TrueWind }

// A change that would pay, but is being put off. `saves` is the seconds that `:pays` would have.
pub data Better { combination: Name, saves: Int? }

pub data Plan {
  combination: Name,
  change: Change,
  route: Route<Steering>,
  made_good: Speed,  // over the ground toward the mark
  better: Better? = none,
}

// With `becalmed`, there are safe sails, but none of them would move the boat. Or those that are
// up won't, and no change would repay its time.
pub type Outcome = sail(Plan) | no_safe_sails | becalmed

// With `keep`, a change that only pays is put off. One that's needed never is, since the sails that
// are up are then unsafe or unknown.
pub fn outcome_for(boat: Boat, locker: Locker, outlook: Outlook, keep: Bool) -> Outcome
    uses nothing {
  // The other claims say nothing of a call that panics.
  claim never panics

  // No sail that's advised is damaged or beyond its limit in a gust, and each target is what the
  // table for those sails gives at the advised angle.
  claim if result is :sail(plan) {
    any combination in boat.combinations {
      combination.name == plan.combination
        and may_fly(combination, locker, outlook.gust)
        and every leg in course.legs_of(plan.route) {
          combination.polar(leg.angle.side).speed(leg.angle.degrees, outlook.wind.speed)
            == leg.target
        }
    }
  }

  // Nor is any of it cloth that's damaged, whichever of its reefs the list of damage names.
  claim if result is :sail(plan) {
    any combination in boat.combinations {
      combination.name == plan.combination and every sail in combination.sails {
        every damaged in boat.sails {
          not (locker.damaged.has(damaged.name) and is_one_cloth(damaged, sail))
        }
      }
    }
  }

  // No heading that's advised is in either no-go zone.
  claim if result is :sail(plan) {
    every leg in course.legs_of(plan.route) {
      separation(leg.heading, outlook.wind.direction) > boat.no_go_degrees
        and is_clear_of_shift(leg.heading, boat, outlook)
    }
  }

  spec reported = locker.with_whole_sails(boat)
  claim (result is :no_safe_sails)
    == every combination in boat.combinations { not may_fly(combination, reported, outlook.gust) }

  // Steering a heading that's advised puts the wind at the angle that's given with it.
  claim if result is :sail(plan) {
    every leg in course.legs_of(plan.route) {
      feels_wind_at(leg.heading, leg.angle, outlook.wind.direction)
    }
  }

  // A straight course dead downwind never has her gybe for a target that's no higher.
  claim if result is :sail(plan) {
    any sails in boat.combinations {
      sails.name == plan.combination and not gybes_for_nothing(plan, sails, outlook.wind)
    }
  }

  // Without `keep`, she's advised the best sails. With it, the only other answer is one that puts
  // off a change which pays, and says just what that change would have been.
  spec usual = best_outcome(boat, reported, outlook)
  claim if result is :sail(plan) and plan.better is some(better) {
    keep
      and plan.change is :no
      and locker.hoisted == plan.combination
      and usual is :sail(advised)
      and advised.combination == better.combination
      and advised.change == :pays(better.saves)
  } else {
    result == usual
  }

  // Safe sails that can move her are always kept on request, and get their own best course.
  // No others are.
  claim every up, sails in boat.combinations {
    if keep and choice_rules.is_up(boat.combinations, locker, up) {
      if may_fly(sails, reported, outlook.gust) and can_move(sails, boat, outlook) {
        result is :sail(plan)
          and is_unchanged_plan(plan, sails, boat, outlook)
          and (plan.better is not none) == (usual is :sail(advised) and advised.change is :pays(_))
      } else {
        result == usual
      }
    }
  }

  proof whole_sails_cover_damage(boat, locker, outlook.gust)
  best = best_outcome(boat, locker.with_whole_sails(boat), outlook)
  if keep
      and best is :sail(advised)
      and advised.change is :pays(saves)
      and plan_unchanged(boat, locker, outlook) is some(kept) {
    return :sail(Plan { ..kept, better: Better { combination: advised.combination, saves } })
  }

  best
}

// Returns none if nobody has said what's up, or if those sails can't move her. They may be unsafe.
fn plan_unchanged(boat: Boat, locker: Locker, outlook: Outlook) -> Plan? {
  claim never panics
  claim (result is not none) == any up, sails in boat.combinations {
    choice_rules.is_up(boat.combinations, locker, up) and can_move(sails, boat, outlook)
  }

  claim every up, sails in boat.combinations {
    if choice_rules.is_up(boat.combinations, locker, up) and result is some(plan) {
      is_unchanged_plan(plan, sails, boat, outlook) and can_steer(plan, sails, boat, outlook)
    }
  }

  present = boat.combinations[try choice.hoisted_index(boat.combinations, locker)]
  (tack, now) = (outlook.wind.angle.side, situation(outlook))
  found = course_under(present, boat, tack, now, boat.zigzag_gain_percent)
  proof what_a_course_shows(present, boat, outlook, now, found)
  best = try found
  proof route_is_clear_of_shift(present, boat, outlook, best)
  plan_for(present, best, :no, outlook.wind)
}

// Advises the best sails, whether or not they're up. `locker` is from `with_whole_sails`.
fn best_outcome(boat: Boat, locker: Locker, outlook: Outlook) -> Outcome uses nothing {
  claim never panics
  claim (result is :no_safe_sails)
    == every sails in boat.combinations { not may_fly(sails, locker, outlook.gust) }

  spec options = options_for(boat, locker, outlook)
  claim if result is :sail(plan) {
    plan.better is none
      and is_safe_plan(plan, boat, locker, outlook)
      and is_right_plan(plan, options, outlook.wind.angle.side)
      and only_changes_to_zigzag_if_sooner(plan, options, boat, outlook)
      and only_gives_up_if_out_of_reach(plan, boat, locker, outlook)
  } else {
    choice_rules.is_becalmed(options) and is_unable_to_sail(boat, locker, outlook)
  }

  (tack, now) = (outlook.wind.angle.side, situation(outlook))
  distance = outlook.mark.distance else boat.usual_leg_miles
  courses = best_courses(boat, tack, now)
  adrift = course.adrift(now)
  soonest = soonest_unchanged(boat, locker, tack, now, outlook.gust, distance)
  found = choice.choose(boat.combinations, courses, adrift, soonest, locker, outlook.gust, distance)
  proof what_the_courses_show(boat, outlook, courses)
  if found is some(chosen) {
    proof what_a_choice_shows(options, chosen, boat, outlook)
    :sail(plan_for(boat.combinations[chosen.index], chosen.course, chosen.change, outlook.wind))
  } else if boat.combinations.all(sails => choice.hazard(sails, locker, outlook.gust) is not none) {
    :no_safe_sails
  } else {
    :becalmed
  }
}

fn best_courses(boat: Boat, tack: Side, now: Situation) -> List<Course?> {
  claim are_best_courses(result, boat, tack, now)

  boat.combinations.map(sails => course_under(sails, boat, tack, now, boat.zigzag_gain_percent))
}

// Returns the fewest seconds to the mark under the sails that are up, however slight a zigzag's
// gain. Returns none if no safe sails are known to be up, or if they can't reach it.
fn soonest_unchanged(
  boat: Boat,
  locker: Locker,
  tack: Side,
  now: Situation,
  gust: TrueKnots,
  distance: Miles,
) -> Int? {
  claim every up, sails in boat.combinations {
    if choice_rules.is_up(boat.combinations, locker, up) and may_fly(sails, locker, gust) {
      is_soonest(conditions_under(sails, boat, tack, now), distance, result)
    }
  }

  claim result is none or any up, sails in boat.combinations {
    choice_rules.is_up(boat.combinations, locker, up) and may_fly(sails, locker, gust)
  }

  present = boat.combinations[try choice.hoisted_index(boat.combinations, locker)]
  if choice.hazard(present, locker, gust) is not none { return none }
  fastest = course_under(present, boat, tack, now, zigzag_gain: 0)
  proof fastest_is_soonest(conditions_under(present, boat, tack, now), fastest, distance)
  choice.sailing_seconds(try fastest, distance)
}

fn course_under(
  sails: Combination,
  boat: Boat,
  tack: Side,
  now: Situation,
  zigzag_gain: Percent,
) -> Course? {
  course.best_course(
    sails.polar(tack),
    sails.polar(tack.opposite()),
    now,
    boat.no_go_degrees,
    zigzag_gain,
  )
}

fn plan_for(sails: Combination, sailed: Course, change: Change, true_wind: TrueWind) -> Plan {
  Plan {
    combination: sails.name,
    change,
    route: on_compass(sailed.route, true_wind),
    made_good: Speed.units((sailed.made_good + course.scale / 2).floor_div(course.scale)),
  }
}
