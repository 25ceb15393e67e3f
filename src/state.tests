// The server never breaks the saved state's rules, so only these would notice one being weakened.

const damaged = Locker { revision: 5, hoisted: "storm", damaged: ["main", "jib"] }

fn is_allowed(after: Locker) -> Bool {
  var tx = saved_state.fake_tx("", Moment.epoch())
  saved_state.run_rules(State { locker: damaged }, State { locker: after }, edit tx)
  tx.broken_rule is none
}

test "each change takes the next revision" {
  expect is_allowed(damaged) and is_allowed(Locker { ..damaged, revision: 6, hoisted: "genoa" })
  expect not is_allowed(Locker { ..damaged, revision: each(0, 4, 5, 7), hoisted: "genoa" })
  expect not is_allowed(Locker { ..damaged, damaged: ["main"] })
}

test "damage is only cleared by a single repair" {
  next = Locker { ..damaged, revision: 6 }
  expect is_allowed(Locker { ..next, damaged: ["jib"] })
  expect is_allowed(Locker { ..next, damaged: ["main", "jib", "genoa"] })
  expect not is_allowed(Locker { ..next, damaged: [] })
  expect not is_allowed(Locker { ..next, damaged: ["jib", "genoa"] })
  expect not is_allowed(Locker { ..next, damaged: ["jib"], hoisted: "genoa" })
}
