// Says what the right sails are, and what the crew should be told about changing to them. Only
// claims use this. It shares no helper with the code that chooses, and mustn't.
import ./boat { Combination }
import ./choice { Change, Choice }
import ./course { Course }
import ./locker { Locker }
import ./units { Miles }
import ./wind { TrueKnots }

// `courses` has the best one under each combination, and `adrift` is what the current alone does.
// `soonest` is the fewest seconds to the mark with no change, if safe sails are up and can reach
// it.
pub data Options {
  combinations: [Combination],
  courses: [Course?],
  adrift: Course,
  soonest: Int?,
  locker: Locker,
  wind: TrueKnots,
  distance: Miles,
}

pub spec fn has_damage(combination: Combination, locker: Locker) -> Bool {
  any sail in combination.sails {
    any name in locker.damaged { name == sail.name or sail.reef_of == name }
  }
}

pub spec fn may_fly(combination: Combination, locker: Locker, wind: TrueKnots) -> Bool {
  not has_damage(combination, locker) and every sail in combination.sails { wind <= sail.max_wind }
}

// A boat file can't use a name twice, but if a list does, the first one counts.
pub spec fn is_up(combinations: [Combination], locker: Locker, index: Int) -> Bool {
  0 <= index < combinations.size
    and locker.hoisted == combinations[index].name
    and every earlier in 0..index { locker.hoisted != combinations[earlier].name }
}

pub spec fn seconds_to_change(from: Combination, to: Combination) -> Int {
  opaque
  lowered = from.sails.filter(sail => not to.sails.has(sail))
  raised = to.sails.filter(sail => not from.sails.has(sail))
  lowered.sum(sail => Int(sail.change_seconds)) + raised.sum(sail => Int(sail.change_seconds))
}

pub spec fn reaches_mark(sailed: Course) -> Bool { sailed.route is not :unreachable(_) }

// Whole seconds, rounded down. A hundredth of a mile at a millionth of a knot takes 10,000 hours.
pub spec fn seconds_to_mark(sailed: Course, distance: Miles) -> Int {
  opaque
  if reaches_mark(sailed) { distance.units * 36_000_000 / sailed.made_good } else { 0 }
}

// An hour's progress toward a mark that can't be reached. A change loses all that she would have
// sailed through the water in that time.
pub spec fn ground_in_an_hour(sailed: Course, delay: Int) -> Int {
  opaque
  :unreachable(leg) = sailed.route else return 0
  3600 * sailed.made_good - delay * leg.target.units * 10_000
}

// Says whether one course after its delay does better than another after its own.
pub spec fn beats(
  one: Course,
  delay: Int,
  other: Course,
  other_delay: Int,
  distance: Miles,
) -> Bool {
  match (reaches_mark(one), reaches_mark(other)) {
    (true, true) =>
      seconds_to_mark(one, distance) + delay < seconds_to_mark(other, distance) + other_delay
    (true, false) => true
    (false, true) => false
    (false, false) => ground_in_an_hour(one, delay) > ground_in_an_hour(other, other_delay)
  }
}

// It's a zigzag that gets there no sooner than the sails that are up could.
pub spec fn is_needless(soonest: Int?, sailed: Course, delay: Int, distance: Miles) -> Bool {
  sailed.route is :zigzag(_)
    and soonest is some(seconds)
    and seconds_to_mark(sailed, distance) + delay >= seconds
}

// No change from `up` to safe sails beats the course, which is sailed after `delay`, unless that
// change is needless.
pub spec fn is_unbeaten(options: Options, up: Combination?, sailed: Course, delay: Int) -> Bool {
  every i, sails in options.combinations {
    if may_fly(sails, options.locker, options.wind)
        and i < options.courses.size
        and options.courses[i] is some(other) {
      other_delay = if up is some(from) { seconds_to_change(from, sails) } else { 0 }
      is_needless(options.soonest, other, other_delay, options.distance)
        or not beats(other, other_delay, sailed, delay, options.distance)
    }
  }
}

// Of the changes from `up` that do as well as this one, none has a faster course.
pub spec fn is_fastest_of_equals(
  options: Options,
  up: Combination?,
  sailed: Course,
  delay: Int,
) -> Bool {
  every i, sails in options.combinations {
    if may_fly(sails, options.locker, options.wind)
        and i < options.courses.size
        and options.courses[i] is some(other) {
      other_delay = if up is some(from) { seconds_to_change(from, sails) } else { 0 }
      other.made_good <= sailed.made_good
        or is_needless(options.soonest, other, other_delay, options.distance)
        or beats(sailed, delay, other, other_delay, options.distance)
    }
  }
}

// The change is said to pay, it does, and any saving that's given is the exact one.
spec fn repays(change: Change, present: Course, new: Course, delay: Int, distance: Miles) -> Bool {
  change is :pays(saved) and beats(new, delay, present, 0, distance) and match saved {
    some(seconds) => reaches_mark(present)
      and seconds == seconds_to_mark(present, distance) - seconds_to_mark(new, distance) - delay
    none => not reaches_mark(present)
  }
}

// What the crew should be told, when the combination at position `up` is flying.
pub spec fn is_right_from(options: Options, up: Int, chosen: Choice) -> Bool {
  from = options.combinations.get(up) else return false
  to = options.combinations.get(chosen.index) else return false
  present = options.courses.get(up) else return false
  delay = seconds_to_change(from, to)
  is_unbeaten(options, from, chosen.course, delay)
    and (chosen.index == up or is_fastest_of_equals(options, from, chosen.course, delay))
    and if has_damage(from, options.locker) {
      chosen.change == :needed(:damaged)
    } else if not may_fly(from, options.locker, options.wind) {
      chosen.change == :needed(:over_limit)
    } else if chosen.index == up {
      chosen.change is :no
    } else {
      repays(chosen.change, present else options.adrift, chosen.course, delay, options.distance)
        and not is_needless(options.soonest, chosen.course, delay, options.distance)
    }
}

pub spec fn is_right(options: Options, chosen: Choice) -> Bool {
  opaque
  if every sails in options.combinations { options.locker.hoisted != sails.name } {
    return chosen.change == :needed(:unknown)
      and is_unbeaten(options, none, chosen.course, 0)
      and is_fastest_of_equals(options, none, chosen.course, 0)
  }

  any up in 0..options.combinations.size {
    is_up(options.combinations, options.locker, up) and is_right_from(options, up, chosen)
  }
}

// No safe sails have a course. Or those that are up have none, and no change beats drifting.
pub spec fn is_becalmed(options: Options) -> Bool {
  options.courses.size == options.combinations.size
    and ((every i, sails in options.combinations {
      options.courses[i] is none or not may_fly(sails, options.locker, options.wind)
    })
      or any up, sails in options.combinations {
        is_up(options.combinations, options.locker, up)
          and may_fly(sails, options.locker, options.wind)
          and options.courses[up] is none
          and is_unbeaten(options, sails, options.adrift, 0)
      })
}

// Rounding to whole seconds never makes a change seem to pay. By exact arithmetic, the boat sails
// the distance sooner with the new sails, though she loses all of the delay.
pub proof fn saving_is_real(present: Course, new: Course, delay: Int, distance: Miles) {
  require reaches_mark(present), delay >= 0, beats(new, delay, present, 0, distance)

  spec length = distance.units * 36_000_000
  claim reaches_mark(new) and new.made_good > present.made_good

  // This is `length / new + delay < length / present`, multiplied through by both speeds.
  claim (length + delay * new.made_good) * present.made_good < length * new.made_good

  (before, after) = (seconds_to_mark(present, distance), seconds_to_mark(new, distance))
  prove before * present.made_good <= length < (after + 1) * new.made_good
}
