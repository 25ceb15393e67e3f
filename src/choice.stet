// Chooses the combination of sails, given the best course under each.
import ./boat { Combination }
import ./course { Course }
import ./locker { Locker }
import ./units { Miles }
import ./wind { TrueKnots }

// Where no sails reach the mark, as in a foul tide, a change has this long to repay its time.
const payback_seconds = 3600

// Why the boat can't carry on as she is. With `unknown`, the crew haven't said what's up.
pub type Reason = damaged | over_limit | unknown

// `pays` has the seconds that are saved. It has none if the present sails can't reach the mark.
pub type Change = keep | pays(Int?) | needed(Reason)

// `index` is the combination's position in the boat's list.
pub data Choice { index: Size, course: Course, change: Change }

// `sailing` is the seconds to the mark, if it can be reached, and `delay` is those for the change.
data Candidate { index: Size, course: Course, sailing: Int?, delay: Int, is_change: Bool }

pub spec fn may_fly(combination: Combination, locker: Locker, wind: TrueKnots) -> Bool {
  every sail in combination.sails {
    wind <= sail.max_wind
      and every name in locker.damaged { name != sail.name and sail.reef_of != name }
  }
}

// Returns what forbids flying the combination, if anything does.
pub fn hazard(combination: Combination, locker: Locker, wind: TrueKnots) -> Reason? {
  claim (result is none) == may_fly(combination, locker, wind)

  if combination.sails.any(sail => locker.is_damaged(sail)) { return :damaged }
  if combination.sails.any(sail => wind > sail.max_wind) { return :over_limit }
  none
}

// Chooses the safe combination that gets to the mark soonest. `courses` has one for each
// combination. Returns none if no safe combination has a course, or if the safe sails that are up
// leave her `adrift` and no change would do better.
pub fn choose(
  combinations: [Combination],
  courses: [Course?],
  adrift: Course,
  locker: Locker,
  wind: TrueKnots,
  distance: Miles,
) -> Choice? {
  require courses.size == combinations.size
  claim if result is some(choice) {
    choice.index < combinations.size
      and may_fly(combinations[choice.index], locker, wind)
      and courses[choice.index] == choice.course
  }

  claim if result is none {
    (hoisted_index(combinations, locker) is some(up)
        and may_fly(combinations[up], locker, wind)
        and courses[up] is none)
      or every i in 0..combinations.size {
        courses[i] is none or not may_fly(combinations[i], locker, wind)
      }
  }

  // A change that's said to pay saves just the time that it says, and that's more than nothing.
  claim if result is some(choice) and choice.change is :pays(some(saved)) {
    saved > 0
      and hoisted_index(combinations, locker) is some(up)
      and sailing_seconds(courses[up] else adrift, distance) is some(before)
      and sailing_seconds(choice.course, distance) is some(after)
      and saved == before - after - change_seconds(combinations[up], combinations[choice.index])
  }

  // One that pays with no time to show for it either reaches a mark that the present sails can't,
  // or gains more ground than they do, counting the change.
  claim if result is some(choice)
      and choice.change is :pays(none)
      and hoisted_index(combinations, locker) is some(up) {
    present = courses[up] else adrift
    present.route is :unreachable(_)
      and (choice.course.route is not :unreachable(_)
        or ground_gained(present, 0) < ground_gained(
          choice.course,
          change_seconds(combinations[up], combinations[choice.index]),
        ))
  }

  // A change is called needed just when no safe sails are known to be up.
  claim if result is some(choice) {
    (choice.change is not :needed(_))
      == (hoisted_index(combinations, locker) is some(up)
        and may_fly(combinations[up], locker, wind))
  }

  // Safe sails that reach the mark are either kept, or changed for a saving.
  claim if hoisted_index(combinations, locker) is some(up)
      and may_fly(combinations[up], locker, wind)
      and courses[up] is some(present)
      and present.route is not :unreachable(_) {
    result is some(choice)
      and (if choice.index == up {
        choice.change is :keep
      } else {
        choice.change is :pays(some(_))
      })
  }

  // They're kept only if no other safe sails would save time.
  claim if result is some(choice)
      and choice.change is :keep
      and sailing_seconds(choice.course, distance) is some(before) {
    every i in 0..combinations.size {
      if may_fly(combinations[i], locker, wind)
          and courses[i] is some(other)
          and sailing_seconds(other, distance) is some(after) {
        before <= after + change_seconds(combinations[choice.index], combinations[i])
      }
    }
  }

  hoisted = hoisted_index(combinations, locker)
  candidates = safe_candidates(combinations, courses, adrift, locker, wind, distance, hoisted)
  best = try candidates.min_by(rank)
  if courses[best.index] is none { return none }
  change: Change = if hoisted is not some(up) {
    :needed(:unknown)
  } else if hazard(combinations[up], locker, wind) is some(reason) {
    :needed(reason)
  } else if best.is_change {
    :pays(seconds_saved(courses[up] else adrift, distance, best))
  } else {
    :keep
  }

  Choice { index: best.index, course: best.course, change }
}

fn safe_candidates(
  combinations: [Combination],
  courses: [Course?],
  adrift: Course,
  locker: Locker,
  wind: TrueKnots,
  distance: Miles,
  hoisted: Int?,
) -> List<Candidate> {
  require courses.size == combinations.size
  claim every each in result {
    each.index < combinations.size
      and may_fly(combinations[each.index], locker, wind)
      and (courses[each.index] is not none or hoisted == each.index)
      and (courses[each.index] else adrift) == each.course
      and each.is_change == (hoisted != each.index)
      and each.sailing == sailing_seconds(each.course, distance)
      and each.delay == delay_for(combinations, hoisted, each.index)
  }

  claim every i in 0..combinations.size {
    if (courses[i] is not none or hoisted == i) and may_fly(combinations[i], locker, wind) {
      any each in result { each.index == i }
    }
  }

  var candidates = List<Candidate>()
  for index, combination in combinations {
    if hazard(combination, locker, wind) is not none { continue }
    if courses[index] is none and hoisted != index { continue }
    course = courses[index] else adrift
    sailing = sailing_seconds(course, distance)
    delay = delay_for(combinations, hoisted, index)
    candidates.push(Candidate { index, course, sailing, delay, is_change: hoisted != index })
  }

  candidates
}

// If nobody has said what's up, there's no telling what a change would cost, so it isn't counted.
fn delay_for(combinations: [Combination], hoisted: Int?, index: Int) -> Int {
  if hoisted is some(up) { change_seconds(combinations[up], combinations[index]) } else { 0 }
}

fn hoisted_index(combinations: [Combination], locker: Locker) -> Int? {
  combinations.find_where(combination => locker.hoisted == combination.name)
}

// Lower is better. Where nothing reaches the mark, the most ground gained wins. The sails that are
// up win any tie.
fn rank(candidate: Candidate) -> (Bool, Int, Bool) {
  sailing = candidate.sailing
    else return (true, -ground_gained(candidate.course, candidate.delay), candidate.is_change)

  (false, sailing + candidate.delay, candidate.is_change)
}

// Returns the progress toward the mark in the payback time, less what the boat would have sailed
// during the delay. It's in millionths of a knot times seconds.
fn ground_gained(chosen: Course, delay: Int) -> Int {
  :unreachable(leg) = chosen.route else panic("a course that reaches the mark is judged by time")
  chosen.made_good * payback_seconds - leg.target.units * course.scale * delay
}

fn seconds_saved(present: Course, distance: Miles, best: Candidate) -> Int? {
  (try sailing_seconds(present, distance)) - (try best.sailing) - best.delay
}

// Returns none if the course doesn't reach the mark.
fn sailing_seconds(chosen: Course, distance: Miles) -> Int? {
  if chosen.route is :unreachable(_) { return none }
  distance.units * course.scale * 3600 / chosen.made_good
}

// Each sail that comes down or goes up costs its own time. One that stays up costs nothing.
fn change_seconds(from: Combination, to: Combination) -> Int {
  claim if from == to { result == 0 }

  seconds_for_sails_only_in(from, to) + seconds_for_sails_only_in(to, from)
}

fn seconds_for_sails_only_in(one: Combination, other: Combination) -> Int {
  one.sails.sum(sail => if other.sails.has(sail) { 0 } else { Int(sail.change_seconds) })
}
