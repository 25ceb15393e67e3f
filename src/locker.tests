import ./boat { Combination }
import ./polar { Polar, Row }

const mainsail = Sail { name: "main", max_wind: 25, change_seconds: 30 }
const reef = Sail { name: "reef", reef_of: "main", max_wind: 40, change_seconds: 30 }

fn catboat() -> Boat {
  polar = Polar { winds: [10], rows: [Row { angle: 90, speeds: [5] }] }
  Boat {
    no_go_degrees: 40,
    zigzag_gain_percent: 1,
    usual_leg_miles: 1,
    mean_seconds: 60,
    gust_seconds: 600,
    sails: [mainsail, reef],
    combinations: [Combination { name: "full", sails: [mainsail], starboard: polar, port: polar }],
  }
}

fn after(reports: [Report], take locker: Locker = Locker {}) -> Locker {
  for report in reports { locker.apply(catboat(), report) }
  locker
}

test "damage and repair go by the cloth, whichever reef is named" {
  damaged = after([:damage(each("main", "reef"))])
  expect damaged.damaged == ["main"] and damaged.is_damaged(mainsail) and damaged.is_damaged(reef)
  expect after([:repair(each("main", "reef"), 1)], damaged) == Locker { revision: 2 }
}

test "a late repair doesn't undo newer damage, even to a sail that was already on the list" {
  expect after([
    :damage("main"),
    :repair("main", 1),
    :damage("main"),
    :repair("main", 1),
  ]) fails :stale(3)
  expect after([:damage("main"), :damage("main"), :repair("main", 1)]) fails :stale(2)
}

test "a hoist is recorded once, even of a damaged sail" {
  expect after([:damage("main"), :hoist("full", 1)]).hoisted == "full"
  expect after([:hoist("full", 0), :hoist("full", 0)]) fails :stale(1)
}

test "a name that the boat doesn't have is refused" {
  expect after([each(Report.damage("jib"), Report.repair("jib", 0))]) fails :unknown_sail
  expect after([:hoist("main", 0)]) fails :unknown_combination
}

test "damage from before the boat file changed can still be repaired" {
  expect after([:repair("sold", 0)], Locker { damaged: ["sold"] }).damaged.is_empty()
  expect Locker { damaged: ["reef"] }.is_damaged(reef)
  expect after([:repair("reef", 0)], Locker { damaged: ["reef"] }).damaged.is_empty()
}

test "a sail that's on the list under two names takes a repair for each" {
  twice = Locker { damaged: ["reef", "main"] }
  name: Name = each("main", "reef")
  expect after([:repair(name, 0)], twice).with_whole_sails(catboat()).is_damaged(mainsail)
  expect after([:repair(name, 0), :repair(name, 1)], twice).damaged.is_empty()
}
