import ./boat { Name, Sail }
import ./course { Leg }
import ./polar { Polar, Row }
import ./units { Knots }

const mainsail = Sail { name: "main", max_wind: 25, change_seconds: 500 }
const reef = Sail { name: "reef", reef_of: "main", max_wind: 40, change_seconds: 500 }
const jib = Sail { name: "jib", max_wind: 40, change_seconds: 40 }
const kite = Sail { name: "kite", max_wind: 20, change_seconds: 80 }

// The choice goes by the courses that it's given, so the tables play no part.
fn combination(name: Name, sails: [Sail]) -> Combination {
  polar = Polar { winds: [10], rows: [Row { angle: 90, speeds: [5] }] }
  Combination { name, sails, starboard: polar, port: polar }
}

// A speed of 0 or less stands for a mark that's unreachable.
fn course_at(knots: Int) -> Course? {
  leg = Leg { tack: :present, angle: 90, target: 5 }
  Course {
    route: if knots > 0 { :straight(leg) } else { :unreachable(leg) },
    made_good: knots * 1_000_000,
  }
}

const still = Course {
  route: :unreachable(Leg { tack: :present, angle: 180, target: 0 }),
  made_good: 0,
}

fn chosen(
  locker: Locker,
  knots: [Int] = [4, 5, 6],
  wind: Knots = 10,
  miles: Miles = 10,
) -> (Text, Change)? {
  combinations = [
    combination("reefed", [reef, jib]),
    combination("plain", [mainsail, jib]),
    combination("kite", [mainsail, kite]),
  ]
  choice = try choose(combinations, knots.map(course_at), still, none, locker, wind, miles)
  (combinations[choice.index].name, choice.change)
}

test "a change is advised only if it saves more than it costs" {
  // The kite gains 120 seconds a mile, and swapping the jib for it costs 120.
  plain = Locker { hoisted: "plain" }
  expect chosen(plain, miles: 10) == ("kite", :pays(1080))
  expect chosen(plain, miles: 1.01) == ("kite", :pays(1))
  expect chosen(plain, miles: each(0, 0.99, 1)) == ("plain", :no)
}

test "the sails that are up win a tie, even when the change is free" {
  twins = [combination("a", [jib]), combination("b", [jib])]
  choice = choose(twins, [course_at(5), course_at(5)], still, none, Locker { hoisted: "b" }, 10, 10)
  expect choice?.index == 1 and choice?.change == :no
}

test "on a short leg, a quick change beats a faster one that takes longer" {
  torn_kite = Locker { hoisted: "kite", damaged: ["kite"] }
  expect chosen(torn_kite, [6, 5, 7], miles: 1) == ("plain", :needed(:damaged))
  expect chosen(torn_kite, [6, 5, 7], miles: 100) == ("reefed", :needed(:damaged))
}

test "a sail may be flown at its limit, and has to come down just above it" {
  expect chosen(Locker { hoisted: "kite" }, wind: 20) == ("kite", :no)
  expect chosen(Locker { hoisted: "kite" }, wind: 20.01, miles: 0)
    == ("plain", :needed(:over_limit))
  expect chosen(Locker { hoisted: "kite" }, wind: 40.01) is none
}

test "a damaged sail is damaged at every reef" {
  expect chosen(Locker { hoisted: "reefed", damaged: ["main"] }) is none
}

test "if nothing is known to be up, the fastest sails are advised" {
  locker = Locker { hoisted: each(none, some("sold")) }
  expect chosen(locker, miles: 0.1) == ("kite", :needed(:unknown))
}

test "if nothing is known to be up, the fastest sails win a tie in whole seconds to a near mark" {
  expect chosen(Locker {}, miles: 0) == ("kite", :needed(:unknown))
  expect chosen(Locker {}, [10, 11, 12], miles: 0.01) == ("kite", :needed(:unknown))
}

test "against a current, any sails that reach the mark pay, or else those that lose the least" {
  expect chosen(Locker { hoisted: "plain" }, [-2, -1, 1], miles: 0.1) == ("kite", :pays(none))
  expect chosen(Locker { hoisted: "plain" }, [-3, -2, -1]) == ("kite", :pays(none))
  expect chosen(Locker { hoisted: "plain" }, [-1, -1, -1]) == ("plain", :no)
}

test "where no sails reach the mark, a change has to win back its ground within the hour" {
  // Reefing takes 1000 seconds, in which she'd have sailed 1.39 miles at her 5 knots.
  plain = Locker { hoisted: "plain" }
  expect chosen(plain, [-2, -3, -4]) == ("plain", :no)
  expect chosen(plain, [-1, -3, -4]) == ("reefed", :pays(none))
}
