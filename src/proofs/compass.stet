// Shows that the conversion keeps a leg's speeds, and treats a mirror image as it does the
// original.
part of compass

// The search goes by offsets from the wind. The speeds that it judges a leg by are the ones that
// its compass heading makes with the display's current, along the display's bearing and across it.
pub proof fn speeds_hold_on_the_compass(outlook: Outlook, leg: Leg, advised: Steering) {
  spec true_wind = outlook.wind

  require is_leg(advised, leg, true_wind.angle.side)
  require feels_wind_at(advised.heading, advised.angle, true_wind.direction)

  spec now = situation(outlook)
  spec bow = advised.heading - outlook.mark.bearing
  spec current = outlook.set - outlook.mark.bearing
  claim now.wind == true_wind.speed
  claim course_rules.along(now, leg)
    == advised.target.units * cosine(bow) + outlook.drift.units * cosine(current)
  claim course_rules.across(now, leg) * -true_wind.angle.side.sign
    == advised.target.units * sine(bow) + outlook.drift.units * sine(current)

  turns_alike(course_rules.degrees_off_line(now, leg), bow, true_wind.angle.side)
  turns_alike(now.set - now.mark, current, true_wind.angle.side)
}

// The build works this out, since a proof can't run through a whole table.
const are_sines_symmetric: Bool = List
  .filled_by(360, degrees => degrees)
  .all(
    degrees => course.sines[(360 - degrees) % 360] == -course.sines[degrees]
      and course.sines[(450 - degrees) % 360] == course.sines[(degrees + 90) % 360]
  )

// Offsets run with the compass on port tack, and against it on starboard.
proof fn turns_alike(offset: Int, degrees: Int, tack: Side) {
  require (if tack is :port { offset - degrees } else { offset + degrees }).floor_mod(360) == 0
  claim cosine(offset) == cosine(degrees)
  claim sine(offset) == if tack is :port { sine(degrees) } else { -sine(degrees) }

  prove are_sines_symmetric
}

spec fn steerings_mirror(a: Steering, b: Steering, axis: Int) -> Bool {
  a.target == b.target and angles_mirror(a.angle, b.angle) and reflects(a.heading, b.heading, axis)
}

pub spec fn routes_mirror(a: Route<Steering>, b: Route<Steering>, axis: Int) -> Bool {
  match (a, b) {
    (:straight(x), :straight(y)) | (:unreachable(x), :unreachable(y)) =>
      steerings_mirror(x, y, axis)
    (:zigzag(x), :zigzag(y)) => x.share == y.share
      and steerings_mirror(x.first, y.first, axis)
      and steerings_mirror(x.second, y.second, axis)
    else => false
  }
}

pub proof fn same_situation(a: Outlook, b: Outlook, axis: Bearing) {
  require outlooks_mirror(a, b, axis)
  claim situation(a) == situation(b)
}

pub proof fn route_mirrors(route: Route<Leg>, a: TrueWind, b: TrueWind, axis: Bearing) {
  require winds_mirror(a, b, axis)
  claim routes_mirror(on_compass(route, a), on_compass(route, b), axis)
}
