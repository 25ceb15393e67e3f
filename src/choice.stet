// Chooses the combination of sails, given the best course under each.
import ./boat { Combination }
import ./choice_rules as rules { Options, may_fly }
import ./course { Course }
import ./locker { Locker }
import ./units { Miles }
import ./wind { TrueKnots }

// Where no sails reach the mark, as in a foul tide, a change has this long to repay its time.
const payback_seconds = 3600

// Why the boat can't carry on as she is. With `unknown`, the crew haven't said what's up.
pub type Reason = damaged | over_limit | unknown

// `pays` has the seconds that are saved. It has none if the present sails can't reach the mark.
pub type Change = no | pays(Int?) | needed(Reason)

// `index` is the combination's position in the boat's list.
pub data Choice { index: Size, course: Course, change: Change }

// `sailing` is the seconds to the mark, if it can be reached, and `delay` is those for the change.
data Candidate { index: Size, course: Course, sailing: Int?, delay: Int, is_change: Bool }

// Returns what forbids flying the combination, if anything does.
pub fn hazard(combination: Combination, locker: Locker, wind: TrueKnots) -> Reason? {
  claim (result is none) == may_fly(combination, locker, wind)
  claim (result == :damaged) == rules.has_damage(combination, locker)
  claim result != :unknown

  if combination.sails.any(sail => locker.is_damaged(sail)) { return :damaged }
  if combination.sails.any(sail => wind > sail.max_wind) { return :over_limit }
  none
}

// Chooses the safe combination that gets to the mark soonest. `courses` has one for each
// combination. Returns none if no safe combination has a course, or if the safe sails that are up
// leave her `adrift` and no change would do better.
//
// `soonest` is the fewest seconds to the mark with no change, if safe sails are up and can reach
// it. It may be by a zigzag that gains too little to be their course. Other sails that zigzag have
// to beat it, or they'd be credited with what the zigzag gains.
pub fn choose(
  combinations: [Combination],
  courses: [Course?],
  adrift: Course,
  soonest: Int?,
  locker: Locker,
  wind: TrueKnots,
  distance: Miles,
) -> Choice? {
  require courses.size == combinations.size
  proved require soonest is none or any up, sails in combinations {
    rules.is_up(combinations, locker, up) and may_fly(sails, locker, wind)
  }

  claim if result is some(choice) {
    choice.index < combinations.size
      and may_fly(combinations[choice.index], locker, wind)
      and courses[choice.index] == choice.course
  }

  spec options = Options { combinations, courses, adrift, soonest, locker, wind, distance }
  claim if result is some(choice) {
    rules.is_right(options, choice)
  } else {
    rules.is_becalmed(options)
  }

  hoisted = hoisted_index(combinations, locker)
  candidates =
    safe_candidates(combinations, courses, adrift, soonest, locker, wind, distance, hoisted)
  best = try candidates.min_by(rank)

  // Ranking first means that nothing beats it, and that a change beats keeping the sails.
  prove every each in candidates {
    not rules.beats(each.course, each.delay, best.course, best.delay, distance)
      and (each.is_change
        or not best.is_change
        or rules.beats(best.course, best.delay, each.course, each.delay, distance))
  }

  prove if hoisted is some(up) {
    rules.is_unbeaten(options, combinations[up], best.course, best.delay)
  } else {
    rules.is_unbeaten(options, none, best.course, 0)
  }

  if courses[best.index] is none { return none }
  change: Change = if hoisted is not some(up) {
    :needed(:unknown)
  } else if hazard(combinations[up], locker, wind) is some(reason) {
    :needed(reason)
  } else if best.is_change {
    :pays(seconds_saved(courses[up] else adrift, distance, best))
  } else {
    :no
  }

  chosen = Choice { index: best.index, course: best.course, change }
  prove if hoisted is some(up) { rules.is_right_from(options, up, chosen) }
  chosen
}

fn safe_candidates(
  combinations: [Combination],
  courses: [Course?],
  adrift: Course,
  soonest: Int?,
  locker: Locker,
  wind: TrueKnots,
  distance: Miles,
  hoisted: Int?,
) -> List<Candidate> {
  require courses.size == combinations.size
  require if hoisted is some(up) { 0 <= up < combinations.size }
  claim every each in result {
    each.index < combinations.size
      and may_fly(combinations[each.index], locker, wind)
      and (courses[each.index] is not none or hoisted == each.index)
      and (courses[each.index] else adrift) == each.course
      and each.is_change == (hoisted != each.index)
      and is_timed(each.course, distance, each.sailing)
      and not (each.is_change and rules.is_needless(soonest, each.course, each.delay, distance))
      and each.delay
        == if hoisted is some(up) {
          rules.seconds_to_change(combinations[up], combinations[each.index])
        } else {
          0
        }
  }

  claim every i in 0..combinations.size {
    if (courses[i] is not none or hoisted == i) and may_fly(combinations[i], locker, wind) {
      delay = if hoisted is some(up) {
        rules.seconds_to_change(combinations[up], combinations[i])
      } else {
        0
      }

      (hoisted != i
          and courses[i] is some(sailed)
          and rules.is_needless(soonest, sailed, delay, distance))
        or any each in result { each.index == i }
    }
  }

  var candidates = List<Candidate>()
  for index, combination in combinations {
    if hazard(combination, locker, wind) is not none { continue }
    if courses[index] is none and hoisted != index { continue }
    course = courses[index] else adrift
    sailing = sailing_seconds(course, distance)
    delay = delay_for(combinations, hoisted, index)
    candidate = Candidate { index, course, sailing, delay, is_change: hoisted != index }
    if not candidate.is_needless_change(soonest) { candidates.push(candidate) }
  }

  candidates
}

fn Candidate.is_needless_change(self, soonest: Int?) -> Bool {
  (some(sailing), some(unchanged)) = (@sailing, soonest) else return false
  @is_change and @course.route is :zigzag(_) and sailing + @delay >= unchanged
}

// If nobody has said what's up, there's no telling what a change would cost, so it isn't counted.
fn delay_for(combinations: [Combination], hoisted: Int?, index: Int) -> Int {
  if hoisted is some(up) { change_seconds(combinations[up], combinations[index]) } else { 0 }
}

pub fn hoisted_index(combinations: [Combination], locker: Locker) -> Int? {
  claim if result is some(up) {
    rules.is_up(combinations, locker, up)
  } else {
    every sails in combinations { locker.hoisted != sails.name }
  }

  combinations.find_where(combination => locker.hoisted == combination.name)
}

// Lower is better. Where nothing reaches the mark, the most ground gained wins. The sails that are
// up win any tie, and otherwise the faster ones do.
fn rank(candidate: Candidate) -> (Bool, Int, Bool, Int) {
  slowness = -candidate.course.made_good
  sailing = candidate.sailing
    else return (
      true,
      -ground_gained(candidate.course, candidate.delay),
      candidate.is_change,
      slowness,
    )

  (false, sailing + candidate.delay, candidate.is_change, slowness)
}

// Returns the progress toward the mark in the payback time, less what the boat would have sailed
// during the delay. It's in millionths of a knot times seconds.
fn ground_gained(chosen: Course, delay: Int) -> Int {
  claim result == rules.ground_in_an_hour(chosen, delay)

  :unreachable(leg) = chosen.route else panic("a course that reaches the mark is judged by time")
  chosen.made_good * payback_seconds - leg.target.units * course.scale * delay
}

fn seconds_saved(present: Course, distance: Miles, best: Candidate) -> Int? {
  (try sailing_seconds(present, distance)) - (try best.sailing) - best.delay
}

spec fn is_timed(sailed: Course, distance: Miles, sailing: Int?) -> Bool {
  seconds = sailing else return not rules.reaches_mark(sailed)
  rules.reaches_mark(sailed) and seconds == rules.seconds_to_mark(sailed, distance)
}

// Returns none if the course doesn't reach the mark.
pub fn sailing_seconds(chosen: Course, distance: Miles) -> Int? {
  claim is_timed(chosen, distance, result)

  if chosen.route is :unreachable(_) { return none }
  distance.units * course.scale * 3600 / chosen.made_good
}

// Each sail that comes down or goes up costs its own time. One that stays up costs nothing.
fn change_seconds(from: Combination, to: Combination) -> Int {
  claim result == rules.seconds_to_change(from, to)
  claim if from == to { result == 0 }

  seconds_for_sails_only_in(from, to) + seconds_for_sails_only_in(to, from)
}

fn seconds_for_sails_only_in(one: Combination, other: Combination) -> Int {
  one.sails.sum(sail => if other.sails.has(sail) { 0 } else { Int(sail.change_seconds) })
}
