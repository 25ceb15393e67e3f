import ./polar { Row }

// A table with the same speeds in any wind of 10 knots or more.
fn polar_of(points: [(Angle, Knots)]) -> Polar {
  Polar { winds: [10], rows: points.map(((angle, speed)) => Row { angle, speeds: [speed] }) }
}

// Six knots at every angle from 45 degrees.
fn round_polar() -> Polar { polar_of([(45, 6), (180, 6)]) }

fn toward(mark: Offset) -> Situation { Situation { wind: 10, heading: 90, mark, set: 0, drift: 0 } }

fn solve(polar: Polar, situation: Situation, no_go: NoGoDegrees = 35, gain: Percent = 1) -> Course {
  best_course(polar, polar, situation, no_go, gain) else panic("the boat can sail")
}

fn offsets(course: Course) -> List<Int> {
  match course.route {
    :straight(leg) | :unreachable(leg) => [leg.offset()]
    :zigzag(legs) => [legs.first.offset(), legs.second.offset()]
  }
}

test "on a reach in still water, the boat points at the mark" {
  offset = each(45, 90, 180, 181, 315)
  course = solve(round_polar(), toward(offset))
  tack: Tack = if offset <= 180 { :present } else { :other }
  leg = Leg { tack, angle: min(offset, 360 - offset), target: 6 }
  expect course == Course { route: :straight(leg), made_good: 6_000_000 }
}

test "a mark to windward takes two tacks, beginning with the present one" {
  course = solve(round_polar(), Situation { ..toward(0), heading: each(0, 45, 180) })
  expect offsets(course) == [45, 315] and course.made_good == 600 * 7071
  expect course.route is :zigzag(Zigzag { share: 50, .. })
}

test "more time goes on the tack that points nearer the mark" {
  // The legs lie 25 and 65 degrees off the line, and sin 65 / (sin 25 + sin 65) is 0.682.
  expect solve(round_polar(), toward(20)).route is :zigzag(Zigzag { share: 69, .. })
  expect solve(round_polar(), toward(340)).route is :zigzag(Zigzag { share: 32, .. })
}

test "the no-go zone holds even where the table has speeds, and includes its edge" {
  polar = polar_of([(0, 6), (180, 6)])
  expect offsets(solve(polar, toward(each(0, 40, 320)), no_go: 40)) == [41, 319]
}

test "a wind that has shifted rules out a second zone, edges and all" {
  polar = polar_of([(0, 6), (180, 6)])
  expect offsets(solve(polar, Situation { ..toward(0), shifted_to: 10 })) == [46, 324]
  expect offsets(solve(polar, Situation { ..toward(0), shifted_to: 350 })) == [36, 314]
  expect offsets(solve(polar, Situation { ..toward(180), shifted_to: 180 })) == [144, 216]
}

test "a straight course doesn't pass through a second zone, however narrow" {
  situation = Situation { ..toward(100), shifted_to: 100 }
  expect offsets(solve(round_polar(), situation, no_go: 0)) == [99, 101]
}

test "there's no course if the second zone takes every heading that's left" {
  polar = polar_of([(145, 6), (180, 6)])
  expect best_course(polar, polar, Situation { ..toward(180), shifted_to: 180 }, 35, 1) is none
}

test "downwind, a zigzag is advised only if it gains more than the margin" {
  // At 120 degrees, 10.2 knots makes good 5.1, which is 2% more than running square.
  polar = polar_of([(120, 10.2), (121, 5), (180, 5)])
  expect offsets(solve(polar, toward(180), gain: 1)) == [120, 240]
  expect offsets(solve(polar, toward(180), gain: 2)) == [180]
}

test "the boat points up into a cross current" {
  // Three knots across takes sin 30 of her six.
  course = solve(round_polar(), Situation { ..toward(120), set: 210, drift: 3 })
  expect course == Course {
    route: :straight(Leg { tack: :present, angle: 90, target: 6 }),
    made_good: 600 * 8660,
  }

  // One knot takes 9.6 degrees.
  expect offsets(solve(round_polar(), Situation { ..toward(120), set: 210, drift: 1 })) == [110]
}

test "a current can lift the boat to a mark that she couldn't otherwise lay" {
  expect solve(round_polar(), toward(30)).route is :zigzag(_)
  expect offsets(solve(round_polar(), Situation { ..toward(30), set: 300, drift: 3 })) == [60]
}

test "a current that's faster than the boat makes the mark unreachable" {
  foul = solve(round_polar(), Situation { ..toward(90), set: 270, drift: 7 })
  expect foul == Course {
    route: :unreachable(Leg { tack: :present, angle: 90, target: 6 }),
    made_good: -1_000_000,
  }

  across = solve(round_polar(), Situation { ..toward(90), set: 180, drift: 7 })
  expect across.route is :unreachable(_)
}

test "each tack is sailed by its own table" {
  course = best_course(round_polar(), polar_of([(50, 5), (180, 5)]), toward(0), 35, 1)
  expect course?.route is some(:zigzag(legs))
    and legs.first == Leg { tack: :present, angle: 45, target: 6 }
    and legs.second == Leg { tack: :other, angle: 50, target: 5 }
}

test "there's no course in a calm" {
  expect best_course(round_polar(), round_polar(), Situation { ..toward(90), wind: 0 }, 35, 1)
    is none
}

// The claims go by this table too, so it's checked without the library's sine.
test "the sines are those of a point that's turned a degree at a time" {
  (cos_1, sin_1) = (0.9998476951563913, 0.01745240643728351)
  var x = 10_000.0, y = 0.0
  for degrees in 0..360 {
    expect (F64(sines[degrees]) - y).abs() <= 0.5
    (x, y) = (x * cos_1 - y * sin_1, x * sin_1 + y * cos_1)
  }
}

type Modest = Knots where it <= 15

// By duality, the best speed along a line is the least, over all slopes, of the furthest that any
// heading reaches along that slope. This shares neither the search nor the sines with the code.
fn best_speed_by_duality(
  present: Polar,
  other: Polar,
  situation: Situation,
  rounded: fn(F64) -> F64,
) -> F64 {
  var velocities = List<(F64, F64)>()
  current = F64(situation.set - situation.mark).to_radians()
  for offset in -180..=180 {
    if offset.abs() <= 35 { continue }
    polar = if offset > 0 { present } else { other }
    speed = F64(polar.speed(offset.abs(), situation.wind) else continue)
    radians = F64(offset - situation.mark).to_radians()
    velocities.push(
      (
        speed * rounded(radians.cos()) + F64(situation.drift) * rounded(current.cos()),
        speed * rounded(radians.sin()) + F64(situation.drift) * rounded(current.sin()),
      )
    )
  }

  var low = -1000.0, high = 1000.0
  for _ in 0..60 {
    (a, b) = (low + (high - low) / 3.0, high - (high - low) / 3.0)
    if reach(velocities, a) < reach(velocities, b) { high = b } else { low = a }
  }

  reach(velocities, low)
}

fn reach(velocities: [(F64, F64)], slope: F64) -> F64 {
  var furthest = -F64.infinity()
  for (along, across) in velocities { furthest = max(furthest, along + slope * across) }
  furthest
}

fn brisk_polar(speeds: [Modest; 4]) -> Polar {
  polar_of([(40, speeds[0] + 3), (70, speeds[1] + 3), (130, speeds[2] + 3), (180, speeds[3] + 3)])
}

test "the course is as fast as any mix of headings" (
  speeds: [Modest; 4],
  mark: Offset,
  set: Offset,
  tenths: u8,
) {
  polar = brisk_polar(speeds)
  situation = Situation { ..toward(mark), set, drift: units.Speed.units(Int(tenths) % 20 * 10) }
  found = F64(solve(polar, situation, gain: 0).made_good) / 1e6
  expect (found - best_speed_by_duality(polar, polar, situation, sine => sine)).abs() < 0.005
}

// A jump in speed at the gybe magnifies the rounding of the sines. So here the other method has
// them to four places too, and has to agree far more closely.
fn expect_fastest(present: Polar, other: Polar, situation: Situation) {
  found = best_course(present, other, situation, 35, 0) else panic("the boat can sail")
  best = best_speed_by_duality(present, other, situation, sine => (sine * 1e4).round() / 1e4)
  expect (F64(found.made_good) / 1e6 - best).abs() < 0.00001
}

test "the course is as fast as any mix of headings, with a table for each tack" (
  speeds: [Modest; 4],
  other_speeds: [Modest; 4],
  mark: Offset,
  set: Offset,
  tenths: u8,
) {
  situation = Situation { ..toward(mark), set, drift: units.Speed.units(Int(tenths) % 20 * 10) }
  expect_fastest(brisk_polar(speeds), brisk_polar(other_speeds), situation)
}

test "the course is as fast as any mix of headings, where a gybe loses fifteen knots" {
  situation = Situation { ..toward(181), set: 180, drift: 0.3 }
  expect_fastest(brisk_polar([0, 0, 0, 14.92]), brisk_polar([0, 0, 0, 0]), situation)
}
