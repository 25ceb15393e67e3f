// Which samples FEED accepts, and what a silence, a reset or an outage does.
import server/scenarios { wait }
import ./helpers {
  ask, ask_steady, crew, feed_wind, field, restart_with, sample, sloop, with_hoisted,
}
import ./situations { beam_reach }

with scenarios

test "a sample needs the token, good fields and a recent time, and doesn't move the revision" {
  with_hoisted("genoa", () => {
    feed_wind(700, "90S", "30", 270)
    later = sample(701, "90S", "10", 270)
    expect ask("FEED 1 {later}") == "ERROR 1 missing_field field=token\n"
    expect ask("FEED 1 token=barley {later}") == "ERROR 1 wrong_token\n"
    expect crew("FEED", "{later} brg=0") == "ERROR 1 unknown_field\n"
    expect crew("FEED", "t=101") == "ERROR 1 missing_field field=awa\n"
    expect crew("FEED", sample(-1, "90S", "10", 270)) == "ERROR 1 bad_value field=t\n"
    expect crew("FEED", sample(100, "90S", "201", 270)) == "ERROR 1 bad_value field=aws\n"
    expect crew("FEED", sample(100, "90S", "10", 270)) == "ERROR 1 old_sample\n"
    expect crew("FEED", later) == "OK 1 t=701\n"
    expect crew("STATUS") == "OK 1 rev=1 hoisted=genoa damaged=\n"
  })
}

test "there's no steady wind until a sample is fed, or after a restart" {
  with_hoisted("genoa", () => {
    expect ask("STEADY 1 brg=240 dist=12") == "ERROR 1 no_wind\n"
    expect ask("STEADY 1 dist=12") == "ERROR 1 missing_field field=brg\n"
    expect ask("FEED 2 token=sesame t=100 awa=77S aws=9 bsp=7 hdg=240 set=90 drift=0.5")
      == "OK 2 t=100\n"
    expect ask("STEADY 1 brg=240 dist=12")
      == "OK 1 rev=1 twa=120S tws=10.08 twd=000 gust=10.08 history=0 course=straight steer=242 "
        + "angle=118S target=7.93 made_good=7.49 sails=spinnaker change=pays saves=539\n"
    expect ask_steady("brg=240") == ask_steady("brg=240 dist=10")
    _ = restart_with(sloop)
    expect ask("STEADY 1 brg=240 dist=12") == "ERROR 1 no_wind\n"
  })
}

test "a feed that falls silent gives no wind, and may then begin again at an earlier time" {
  (first, earlier) = (sample(100, "90S", "30", 270), sample(5, "90S", "10", 270))
  with_hoisted("genoa", () => {
    expect crew("FEED", first) == "OK 1 t=100\n"
    expect crew("FEED", first) == "OK 1 t=100\n"
    expect crew("FEED", earlier) == "OK 1 t=5\n"
    expect ask("FEED 1 token=barley {sample(101, "90S", "10", 270)}") == "ERROR 1 wrong_token\n"
    wait(11s)
    expect ask_steady("brg=270 dist=1") == "ERROR 1 no_wind"
    expect crew("FEED", first) == "ERROR 1 old_sample\n"
    expect crew("FEED", earlier) == "OK 1 t=5\n"
    expect ask_steady("brg=270 dist=1") == beam_reach(history: 0)
  })
}

test "one time far in the future shuts out good samples for ten seconds" {
  with_hoisted("genoa", () => {
    feed_wind(9_999_999_999, "90S", "30", 270)
    wait(9s)
    expect crew("FEED", sample(109, "90S", "10", 270)) == "ERROR 1 old_sample\n"
    expect field(ask_steady("brg=270 dist=1"), "tws") == "30.00"
    wait(1.1s)
    feed_wind(110, "90S", "10", 270)
    expect ask_steady("brg=270 dist=1") == beam_reach(history: 0)
  })
}

// The wind goes from north to south while the instruments are off, and their clock hardly moves.
fn with_shift_in_outage(length: Duration, scenario: fn()) {
  with_hoisted("genoa", () => {
    for time in 5..=40 { feed_wind(time, "90P", "10", 90) }
    wait(length)
    feed_wind(45, "90S", "16", 90)
    scenario()
  })
}

test "the mean starts afresh after an outage that's longer than its window" {
  wind = "twa=90S tws=16.00 twd=180 gust=16.00"
  course = "course=straight steer=090 angle=90S target=8.57 made_good=8.57 sails=genoa change=no"
  with_shift_in_outage(70s, () => {
    expect ask_steady("brg=90") == "{wind} history=40 {course}"
    feed_wind(46, "90S", "16", 90)
    expect ask_steady("brg=90") == "{wind} history=41 {course}"
  })
}

test "after an outage that's shorter than its window, the mean goes by the instruments' clock" {
  with_shift_in_outage(11s, () => {
    expect ask_steady("brg=90")
      == "twa=90P tws=10.16 twd=000 gust=16.00 history=40 course=straight steer=090 angle=90P "
        + "target=7.73 made_good=7.73 sails=genoa change=no"
  })
}
