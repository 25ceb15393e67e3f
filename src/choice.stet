// Chooses the combination of sails, given the best course under each.
import ./boat { Combination }
import ./course { Course }
import ./locker { Locker }
import ./units { Miles }
import ./wind { TrueKnots }

// Why the boat can't carry on as she is. With `unknown`, the crew haven't said what's up.
pub type Reason = damaged | over_limit | unknown

// `pays` has the seconds that are saved. It has none if the present sails can't reach the mark.
pub type Change = keep | pays(Int?) | needed(Reason)

// `index` is the combination's position in the boat's list.
pub data Choice { index: Size, course: Course, change: Change }

// `seconds` is the time to the mark, including the change. It's none if the mark is unreachable.
data Candidate { index: Size, course: Course, seconds: Int?, is_change: Bool }

pub spec fn may_fly(combination: Combination, locker: Locker, wind: TrueKnots) -> Bool {
  every sail in combination.sails {
    wind <= sail.max_wind
      and every name in locker.damaged { name != sail.name and sail.reef_of != name }
  }
}

// Returns what forbids flying the combination, if anything does.
pub fn hazard(combination: Combination, locker: Locker, wind: TrueKnots) -> Reason? {
  claim (result is none) == may_fly(combination, locker, wind)

  if combination.sails.any(sail => locker.is_damaged(sail)) { return :damaged }
  if combination.sails.any(sail => wind > sail.max_wind) { return :over_limit }
  none
}

// Chooses the safe combination that gets to the mark soonest. `courses` has one for each
// combination. Returns none if no safe combination has a course.
pub fn choose(
  combinations: [Combination],
  courses: [Course?],
  locker: Locker,
  wind: TrueKnots,
  distance: Miles,
) -> Choice? {
  require courses.size == combinations.size
  claim if result is some(choice) {
    choice.index < combinations.size
      and may_fly(combinations[choice.index], locker, wind)
      and courses[choice.index] == choice.course
  }

  claim if result is none {
    every i in 0..combinations.size {
      courses[i] is none or not may_fly(combinations[i], locker, wind)
    }
  }

  hoisted = combinations.find_where(combination => locker.hoisted == combination.name)
  var candidates = List<Candidate>()
  for index, combination in combinations {
    if hazard(combination, locker, wind) is not none { continue }
    course = courses[index] else continue
    delay = if hoisted is some(up) { change_seconds(combinations[up], combination) } else { 0 }
    seconds = sailing_seconds(course, distance).map(sailing => sailing + delay)
    candidates.push(Candidate { index, course, seconds, is_change: hoisted != index })
  }

  best = try candidates.min_by(rank)
  change: Change = if hoisted is not some(up) {
    :needed(:unknown)
  } else if hazard(combinations[up], locker, wind) is some(reason) {
    :needed(reason)
  } else if best.is_change {
    :pays(seconds_saved(courses[up], distance, best))
  } else {
    :keep
  }

  Choice { index: best.index, course: best.course, change }
}

// Lower is better. Where nothing reaches the mark, the most progress wins. The sails that are up
// win any tie.
fn rank(candidate: Candidate) -> (Bool, Int, Bool) {
  (
    candidate.seconds is none,
    candidate.seconds else -candidate.course.made_good,
    candidate.is_change,
  )
}

fn seconds_saved(present: Course?, distance: Miles, best: Candidate) -> Int? {
  (try sailing_seconds(try present, distance)) - (try best.seconds)
}

// Returns none if the course doesn't reach the mark.
fn sailing_seconds(chosen: Course, distance: Miles) -> Int? {
  if chosen.route is :unreachable(_) { return none }
  distance.units * course.scale * 3600 / chosen.made_good
}

// Each sail that comes down or goes up costs its own time. One that stays up costs nothing.
fn change_seconds(from: Combination, to: Combination) -> Int {
  seconds_for_sails_only_in(from, to) + seconds_for_sails_only_in(to, from)
}

fn seconds_for_sails_only_in(one: Combination, other: Combination) -> Int {
  one.sails.sum(sail => if other.sails.has(sail) { 0 } else { Int(sail.change_seconds) })
}
