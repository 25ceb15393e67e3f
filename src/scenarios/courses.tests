// The course that a display is given: a reach, a beat, a dead run, or no way to the mark.
import server/scenarios
import ./helpers {
  ask, ask_at_rest, ask_steady, crew, feed_wind, field, mirrored, sloop, with_hoisted, with_server,
}

with scenarios

test "on a reach, a display is told the true wind and the table's speed" {
  with_server(() => {
    // The genoa has 7.7 knots in 10 of wind and 8.4 in 14, and the spinnaker has 7.7 and 8.25.
    expect ask("TARGET 1 awa=60S aws=12 bsp=6 hdg=350 set=0 drift=0 brg=350\r\n")
      == "OK 1 rev=0 twa=90S tws=10.39 twd=080 course=straight steer=350 angle=90S target=7.77 "
        + "made_good=7.77 sails=genoa change=needed reason=unknown\n"
  })
}

test "a beat is sailed at the best angle on both tacks" {
  with_server(() => {
    expect ask_at_rest("45P", "10", "set=0 drift=0 brg=315")
      == "OK 1 rev=0 twa=45P tws=10.00 twd=315 course=zigzag steer=357 angle=42P target=6.40 share=50 "
        + "next_steer=273 next_angle=42S next_target=6.40 made_good=4.76 sails=genoa "
        + "change=needed reason=unknown\n"
  })
}

test "a display is told when there's no way to the mark" {
  with_server(() => {
    expect ask_at_rest("90S", "0", "set=0 drift=0 brg=0").ends_with(" course=becalmed\n")
    expect ask_at_rest("90S", "65.01", "set=0 drift=0 brg=0").ends_with(" course=no_safe_sails\n")
    expect ask_at_rest("100S", "6", "set=180 drift=7 brg=0")
      .contains(" course=unreachable steer=000 angle=100S target=6.40 made_good=-0.60 ")
  })
}

test "for an unreachable mark, only progress along the line counts, however far off she's carried" {
  with_hoisted("genoa", () => {
    reply = ask("TARGET 1 awa=90S aws=3 bsp=0 hdg=270 set=180 drift=3.5 brg=270 dist=10")
    expect reply.contains(" course=unreachable steer=260 ") and field(reply, "made_good") == "3.15"
  })
}

// Running on starboard in 40 knots, the current calls for a third of a degree onto port.
const gale_run = "awa=180S aws=32 bsp=8 hdg=180 set=270 drift=0.05"

test "dead downwind, a slight current doesn't call for a gybe" {
  request = "TARGET 1 {gale_run} brg=180"
  course = "course=straight steer=180 angle=180S target=8.20 made_good=8.21 sails=storm change=no"
  with_hoisted("storm", () => {
    expect ask(request) == "OK 1 rev=1 twa=180S tws=40.00 twd=000 {course}\n"
    expect ask(mirrored(request)) == mirrored(ask(request))
    expect crew("FEED", "t=0 {gale_run}") == "OK 1 t=0\n"
    expect ask_steady("brg=180 keep=yes")
      == "twa=180S tws=40.00 twd=000 gust=40.00 history=0 {course}"
    expect ask(request.replace("drift=0.05", "drift=0.1"))
      .contains(" steer=179 angle=179P target=8.22 made_good=8.21 ")
  })
}

test "dead downwind, she only gybes to a table with a higher target" {
  (port_speed, course) = each(
    ("8.19", "angle=180S target=8.20 made_good=8.20"),
    ("8.24", "angle=180P target=8.24 made_good=8.25"),
  )
  storm = `"name": "storm", "port_polar": {"winds": [10, 25, 40, 60], "rows": [`
    + `{"angle": 48, "speeds": [2.8, 5.0, 5.6, 4.5]},`
    + `{"angle": 60, "speeds": [3.6, 6.0, 6.8, 5.8]},`
    + `{"angle": 90, "speeds": [4.2, 7.0, 8.3, 8.0]},`
    + `{"angle": 135, "speeds": [3.5, 6.8, 9.0, 10.0]},`
    + `{"angle": 180, "speeds": [2.7, 5.9, SPEED, 9.5]}]},`
  file = sloop.replace(`"name": "storm",`, storm.replace("SPEED", port_speed))
  with_hoisted("storm", file, () => {
    expect ask("TARGET 1 {gale_run} brg=180").contains(" course=straight steer=180 {course} ")
  })
}

test "dead downwind, STEADY stays on the mean wind's gybe, and not the latest sample's" {
  with_hoisted("storm", () => {
    feed_wind(0, "170S", "40", 184)
    expect crew("FEED", "t=1 awa=178P aws=40 bsp=0 hdg=184 set=270 drift=0.05") == "OK 1 t=1\n"
    expect ask_steady("brg=180")
      == "twa=176S tws=40.00 twd=000 gust=40.00 history=1 course=straight steer=180 angle=180S "
        + "target=8.20 made_good=8.21 sails=storm change=no"
  })
}
