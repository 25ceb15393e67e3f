import random
import ./boat { Combination, Sail }
import ./outlook { Mark }
import ./polar { Polar, Row }
import ./reading { Reading }
import ./target { advise }
import ./units { Knots }

type Breeze = Knots where 4 <= it <= 30
type Slow = Knots where it <= 3

// Her tables have speeds all the way to the wind, so only the no-go zone keeps her out of it.
fn dinghy(port_speed: Knots = 6) -> Boat {
  sails: List<Sail> = [Sail { name: "main", max_wind: 60, change_seconds: 0 }]
  combination = Combination { name: "main", sails, starboard: level(6), port: level(port_speed) }
  Boat {
    no_go_degrees: 40,
    zigzag_gain_percent: 1,
    usual_leg_miles: 1,
    mean_seconds: 60,
    gust_seconds: 600,
    sails,
    combinations: [combination],
  }
}

fn level(speed: Knots) -> Polar {
  Polar {
    winds: [0.01],
    rows: [Row { angle: 0, speeds: [speed] }, Row { angle: 180, speeds: [speed] }],
  }
}

const due_north = Mark { bearing: 0, distance: none }

fn at_rest(degrees: units.Angle, side: Side) -> Reading {
  Reading {
    apparent_angle: WindAngle { degrees, side },
    apparent_speed: 10,
    boat_speed: 0,
    heading: 0,
    set: 0,
    drift: 0,
  }
}

fn legs_for(boat: Boat, reading: Reading, mark: Mark = due_north) -> List<Steering> {
  :sail(plan) = advise(boat, Locker {}, reading, mark).outcome else return []
  match plan.route {
    :straight(leg) | :unreachable(leg) => [leg]
    :zigzag(legs) => [legs.first, legs.second]
  }
}

fn headings_for(reading: Reading, mark: Mark = due_north) -> List<Bearing> {
  legs_for(dinghy(), reading, mark).map(leg => leg.heading)
}

test "head to wind under the mark, the boat stays on the tack that the display names" {
  expect headings_for(at_rest(0, :starboard)) == [319, 41]
  expect headings_for(at_rest(0, :port)) == [41, 319]
}

test "the port table is for wind over the port side, whichever tack the boat is on now" {
  // Either way, the wind is from the east, so a mark in the south is a reach on port tack.
  reading = each(at_rest(90, :starboard), Reading { ..at_rest(90, :port), heading: 180 })
  expect legs_for(dinghy(port_speed: 5), reading, Mark { bearing: 180, distance: none })
    == [Steering { heading: 180, angle: WindAngle { degrees: 90, side: :port }, target: 5 }]
}

// The claims go by the rounded wind that's reported. This works it out afresh, on the compass.
test "no heading is in the no-go zone of the unrounded wind" (reading: Reading, mark: Mark) {
  angle = reading.apparent_angle
  felt = F64(reading.heading + angle.side.sign * angle.degrees).to_radians()
  bow = F64(reading.heading).to_radians()
  north = F64(reading.apparent_speed) * felt.cos() - F64(reading.boat_speed) * bow.cos()
  east = F64(reading.apparent_speed) * felt.sin() - F64(reading.boat_speed) * bow.sin()
  for heading in headings_for(reading, mark) {
    expect (F64(heading).to_radians() - east.atan2(north)).cos() < (40.0).to_radians().cos()
  }
}

test "following the advice takes the boat to the mark" (
  reading: Reading,
  mark: Mark,
  wind: Breeze,
  drift: Slow,
) {
  now = Reading { ..reading, apparent_speed: wind, boat_speed: 2, drift }
  :sail(plan) =
    advise(dinghy(port_speed: 5), Locker {}, now, mark).outcome else panic("she can sail")
  parts: List<(Steering, F64)> = match plan.route {
    :straight(leg) => [(leg, 1.0)]
    :zigzag(legs) => [
      (legs.first, F64(legs.share) / 100.0),
      (legs.second, F64(100 - legs.share) / 100.0),
    ]
    :unreachable(_) => panic("she's faster than the current")
  }

  current = F64(now.set - mark.bearing).to_radians()
  var along = F64(drift) * current.cos(), across = F64(drift) * current.sin()
  for (leg, share) in parts {
    along += share * F64(leg.target) * F64(leg.heading - mark.bearing).to_radians().cos()
    across += share * F64(leg.target) * F64(leg.heading - mark.bearing).to_radians().sin()
  }

  // A share is rounded by up to 1%, of two velocities that differ by at most 12 knots.
  expect across.abs() < 0.13 and (along - F64(plan.made_good)).abs() < 0.13
}

test "dead downwind, the boat gybes to the faster table and sails straight" {
  running = at_rest(180, each(:starboard, :port))
  expect legs_for(dinghy(port_speed: 7), running)
    == [Steering { heading: 0, angle: WindAngle { degrees: 180, side: :port }, target: 7 }]
}

test "dead downwind with equal tables, she stays on the gybe that she's on" {
  side: Side = each(:starboard, :port)
  running = Reading { ..at_rest(180, side), set: 180, drift: each(0, 9) }
  expect legs_for(dinghy(), running).map(leg => leg.angle) == [WindAngle { degrees: 180, side }]
}

test "a straight course doesn't borrow speed from the other gybe's table" {
  // The current calls for a heading that's a fraction of a degree off dead downwind.
  running = Reading { ..at_rest(180, :starboard), set: each(90, 270), drift: 0.04 }
  boat = Boat { ..dinghy(port_speed: 7), zigzag_gain_percent: 50 }
  :sail(plan) = advise(boat, Locker {}, running, due_north).outcome else panic("she can sail")
  expect plan.route is :straight(leg) and plan.made_good == leg.target
}

// She has a trysail up, which won't move her, and it takes half an hour to set the main instead.
fn outcome_under_trysail(
  main_polar: Polar,
  reading: Reading,
  distance: Miles? = none,
  keep: Bool = false,
) -> Outcome {
  trysail = Sail { name: "trysail", max_wind: 60, change_seconds: 1800 }
  var boat = dinghy()
  boat.combinations[0] = Combination {
    ..boat.combinations[0],
    starboard: main_polar,
    port: main_polar,
  }

  boat.sails.push(trysail)
  boat.combinations.push(Combination {
    name: "storm",
    sails: [trysail],
    starboard: level(0),
    port: level(0),
  })

  advise(boat, Locker { hoisted: "storm" }, reading, Mark { ..due_north, distance }, keep).outcome
}

test "safe sails that won't move the boat are changed for any that repay it" {
  reach = Reading { ..at_rest(90, :starboard), set: 180, drift: each(0, 7) }
  expect outcome_under_trysail(level(6), reach) is :sail(plan)
    and plan.combination == "main"
    and plan.change == :pays(none)
}

test "safe sails that won't move her aren't changed for ones that carry her away from the mark" {
  downwind_only = Polar { winds: [1], rows: [Row { angle: 150, speeds: [6] }] }
  expect outcome_under_trysail(downwind_only, at_rest(0, :starboard)) == :becalmed
}

test "safe sails that won't move her aren't changed if the tide gets her there first" {
  // Half a mile takes 900 seconds adrift. Four take 7200, or 1800 after the change.
  fair_tide = Reading { ..at_rest(90, :starboard), set: 0, drift: 2 }
  expect outcome_under_trysail(level(6), fair_tide, distance: 0.5) == :becalmed
  expect outcome_under_trysail(level(6), fair_tide, distance: 4) is :sail(plan)
    and plan.change == :pays(3600)
}

test "asking to keep sails that won't move her makes no difference" {
  fair_tide = Reading { ..at_rest(90, :starboard), set: 0, drift: 2 }
  distance: Miles = each(0.5, 4)
  expect outcome_under_trysail(level(6), fair_tide, distance, keep: true)
    == outcome_under_trysail(level(6), fair_tide, distance)
}

// Her main is up, and runs square at 5 knots. Zigzagging under it would make good 5.2, which is
// within her margin. It takes a minute to set the kite instead.
fn plan_for_a_run(kite_row: Row, damaged: [Name] = [], keep: Bool = false) -> Plan {
  main_polar = Polar {
    winds: [1],
    rows: [
      Row { angle: 120, speeds: [10.4] },
      Row { angle: 121, speeds: [5] },
      Row { angle: 180, speeds: [5] },
    ],
  }

  kite_polar = Polar { winds: [1], rows: [kite_row] }
  kite = Sail { name: "kite", max_wind: 60, change_seconds: 60 }
  boat = Boat {
    ..dinghy(),
    zigzag_gain_percent: 5,
    usual_leg_miles: 20,
    sails: dinghy().sails + [kite],
    combinations: [
      Combination { ..dinghy().combinations[0], starboard: main_polar, port: main_polar },
      Combination { name: "kite", sails: [kite], starboard: kite_polar, port: kite_polar },
    ],
  }

  given =
    advise(boat, Locker { hoisted: "main", damaged }, at_rest(180, :starboard), due_north, keep)
  :sail(plan) = given.outcome else panic("she can sail")
  plan
}

test "safe sails aren't changed for ones that zigzag no better" {
  // At 120 degrees, she makes good half her speed.
  plan = plan_for_a_run(Row { angle: 120, speeds: [each(10.2, 10.4, 10.44)] })
  expect plan.combination == "main" and plan.change == :no and plan.route is :straight(_)
}

test "safe sails are changed for a zigzag that repays it, or a straight course that beats theirs" {
  // Running square takes 14400 seconds.
  expect plan_for_a_run(Row { angle: 120, speeds: [10.46] }).change == :pays(14_400 - 13_766 - 60)
  expect plan_for_a_run(Row { angle: 180, speeds: [5.1] }).change == :pays(14_400 - 14_117 - 60)
}

test "torn sails are changed, however well they'd zigzag" {
  plan = plan_for_a_run(Row { angle: 120, speeds: [10.2] }, damaged: ["main"])
  expect plan.combination == "kite" and plan.change == :needed(:damaged)
}

test "sails that are kept get their own course, with the usual margin for a zigzag" {
  run = Steering { heading: 0, angle: WindAngle { degrees: 180, side: :starboard }, target: 5 }
  expect plan_for_a_run(Row { angle: 120, speeds: [10.46] }, keep: true) == Plan {
    combination: "main",
    change: :no,
    route: :straight(run),
    made_good: 5,
    better: Better { combination: "kite", saves: 14_400 - 13_766 - 60 },
  }
}

test "torn sails aren't kept" {
  plan = plan_for_a_run(Row { angle: 120, speeds: [10.46] }, damaged: ["main"], keep: true)
  expect plan.combination == "kite" and plan.change == :needed(:damaged) and plan.better is none
}

fn outlook_at_rest(degrees: units.Angle, side: Side) -> Outlook {
  wind = at_rest(degrees, side).true_wind()
  Outlook { wind, gust: wind.speed, shifted_to: none, set: 0, drift: 0, mark: due_north }
}

test "a sail's limit goes by the gust, and its speed by the wind" {
  var boat = dinghy()
  boat.combinations[0].starboard = Polar { winds: [20], rows: [Row { angle: 90, speeds: [8] }] }
  reach = outlook_at_rest(90, :starboard)
  expect outcome_for(boat, Locker {}, Outlook { ..reach, gust: 60 }, keep: false) is :sail(plan)
    and plan.made_good == 4
  expect outcome_for(boat, Locker {}, Outlook { ..reach, gust: 60.01 }, keep: false)
    == :no_safe_sails
}

test "a shifted wind's no-go zone is on the compass, whichever tack the boat is on" {
  beat = Outlook { ..outlook_at_rest(0, each(:starboard, :port)), shifted_to: 10 }
  expect outcome_for(dinghy(), Locker {}, beat, keep: false) is :sail(plan)
    and plan.route is :zigzag(legs)
    and [legs.first.heading, legs.second.heading].sorted() == [51, 319]
}

// A plain model of the route, which works on the compass and knows nothing of offsets or the
// present tack. It has sines to four places, as the server does, so the two have to agree exactly.
type Verdict = straight | straight_by_margin | zigzag | unreachable | becalmed

data Velocity { angle: WindAngle, along: Int, across: Int }

fn split_along_line(speed: Knots, degrees: Int) -> (Int, Int) {
  radians = F64(degrees).to_radians()
  parts =
    [radians.cos(), radians.sin()].map(x => (x * 1e4).round().to_int() else panic("it's small"))
  (speed.units * parts[0], speed.units * parts[1])
}

fn model_velocities(
  boat: Boat,
  reading: Reading,
  mark: Bearing,
  true_wind: TrueWind,
) -> List<Velocity> {
  current = split_along_line(reading.drift, reading.set - mark)
  var velocities = List<Velocity>()
  for heading in 0..360 {
    for side in Side.all {
      clockwise = true_wind.direction - heading
      degrees = (if side is :starboard { clockwise } else { -clockwise }).floor_mod(360)
      if not (boat.no_go_degrees < degrees <= 180) { continue }
      speed = boat.combinations[0].polar(side).speed(degrees, true_wind.speed) else continue
      if speed == 0 { continue }
      own = split_along_line(speed, heading - mark)
      angle = WindAngle { degrees, side }
      velocities.push(Velocity { angle, along: own.0 + current.0, across: own.1 + current.1 })
    }
  }

  velocities
}

// Also returns the speed made good, in millionths of a knot.
fn model_verdict(velocities: [Velocity], margin: Int) -> (Verdict, Int) {
  furthest = velocities.map(velocity => velocity.along).max() else return (:becalmed, 0)
  var straight = 0, fastest = 0
  for a in velocities {
    if a.across == 0 { straight = max(straight, a.along) }
    if a.across >= 0 { continue }
    for b in velocities {
      if b.across <= 0 { continue }
      speed = (a.along * b.across - b.along * a.across) / (b.across - a.across)
      fastest = max(fastest, speed)
      if a.angle.side == b.angle.side and (a.angle.degrees - b.angle.degrees).abs() == 1 {
        straight = max(straight, speed)
      }
    }
  }

  if max(straight, fastest) < 10_000 { return (:unreachable, furthest) }
  if straight < 10_000 or fastest * 100 > straight * (100 + margin) { return (:zigzag, fastest) }
  (if fastest > straight { :straight_by_margin } else { :straight }, straight)
}

// It may have hollows, dead spots or a single row, and need not reach dead downwind.
fn odd_polar(edit rng: random.Rng) -> Polar {
  var rows = List<Row>(), angle = rng.below(90)
  for _ in 0..=rng.below(7) {
    rows.push(Row { angle, speeds: [Speed.units(max(rng.below(1500) - 300, 0))] })
    if angle == 180 { break }
    angle = min(angle + 1 + rng.below(90), 180)
  }

  Polar { winds: [10], rows }
}

// Returns the model's verdict.
fn expect_model_agrees(edit rng: random.Rng) -> Verdict {
  var boat = Boat {
    ..dinghy(),
    no_go_degrees: rng.below(90),
    zigzag_gain_percent: rng.below(4) * 10,
  }

  boat.combinations[0].port = odd_polar(edit rng)
  boat.combinations[0].starboard = odd_polar(edit rng)
  felt = at_rest(rng.below(13) * 15, Side.all[rng.below(2)])
  mark = Mark { bearing: rng.below(24) * 15, distance: none }
  reading = Reading {
    ..felt,
    heading: rng.below(24) * 15,
    set: rng.below(360),
    drift: Speed.units(rng.below(3) * rng.below(600)),
  }

  given = advise(boat, Locker {}, reading, mark)
  (verdict, speed) = model_verdict(
    model_velocities(boat, reading, mark.bearing, given.wind),
    boat.zigzag_gain_percent,
  )
  expect (given.outcome is :becalmed) == (verdict is :becalmed)
  if given.outcome is :sail(plan) {
    expect plan.made_good.units == (speed + 5000).floor_div(10_000)
    expect match plan.route {
      :straight(_) => verdict is :straight | :straight_by_margin
      :zigzag(_) => verdict is :zigzag
      :unreachable(_) => verdict is :unreachable
    }
  }

  verdict
}

test "the route is the model's, with uneven tables, a margin and any current" (seed: u32) {
  var rng = random.new(seed)
  _ = expect_model_agrees(edit rng)
}

test "the comparison with the model meets every kind of route" {
  var rng = random.new(1), seen = List<Verdict>()
  for _ in 0..200 { seen.push_unique(expect_model_agrees(edit rng)) }
  expect Verdict.all.all(verdict => seen.has(verdict))
}

test "sails that are kept get the course that they would if she had no others" (
  seed: u32,
  reading: Reading,
  mark: Mark,
  drift: Slow,
) {
  var rng = random.new(seed), boat = dinghy()
  boat.combinations[0].port = odd_polar(edit rng)
  boat.combinations[0].starboard = odd_polar(edit rng)
  now = Reading { ..reading, apparent_speed: 10, boat_speed: 2, drift }
  alone = advise(boat, Locker { hoisted: "main" }, now, mark).outcome

  foils = Combination { name: "foils", sails: boat.sails, starboard: level(20), port: level(20) }
  boat.combinations.insert(0, foils)
  kept = advise(boat, Locker { hoisted: "main" }, now, mark, keep: true).outcome
  if alone is :sail(expected) {
    expect kept is :sail(plan) and Plan { ..plan, better: none } == expected
  } else {
    expect kept == advise(boat, Locker { hoisted: "main" }, now, mark).outcome
  }
}
