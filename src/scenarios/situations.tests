// The sample boat's situations that many scenarios use, and the advice that they get.
import ./helpers { ask_steady, crew, sample }

// A broad reach, where the spinnaker makes 7.9 knots, the genoa 7.1 and the jib 6.6.
pub const broad_reach = "TARGET 1 awa=120S aws=10 bsp=0 hdg=0 set=0 drift=0 brg=0"

// Over these twelve miles, the spinnaker repays a change from the genoa.
pub const reach = "TARGET 1 awa=77S aws=9 bsp=7 hdg=240 set=90 drift=0.5 brg=240 dist=12"
pub const reach_course = "twa=120S tws=10.08 twd=000 course=straight steer=242 angle=118S"
pub const stay_with_genoa = "{reach_course} target=7.16 made_good=6.72 sails=genoa change=no"

pub const change_to_spinnaker =
  "{reach_course} target=7.93 made_good=7.49 sails=spinnaker change=pays saves=539"

// The steady advice in 10 knots from the north, for a mark that's a mile to the west.
pub fn beam_reach(history: Int) -> Text {
  "twa=90S tws=10.00 twd=000 gust=10.00 history={history} course=straight steer=270 angle=90S "
    + "target=7.70 made_good=7.70 sails=genoa change=no"
}

// On the run, a northerly wind is 140 degrees off the bow, and the mark is 20 miles dead ahead.
pub fn run_sample(time: Int, knots: Str) -> Text { sample(time, "140S", knots, 220) }

pub fn feed_run(time: Int, knots: Str) {
  expect crew("FEED", run_sample(time, knots)) == "OK 1 t={time}\n"
}

pub fn ask_run(fields: Str = "") -> Text { ask_steady("brg=220 dist=20 {fields}") }

// Leaves 20 knots on the run, and a gust of 26 in the last second that the usual window holds.
pub fn feed_old_gust() {
  feed_run(0, "26")
  feed_run(599, "20")
}

pub const jib_for_gusts = "twa=140S tws=20.00 twd=000 gust=26.00 history=599 course=straight "
  + "steer=220 angle=140S target=8.60 made_good=8.60 sails=jib"

pub fn reef_for_gusts(history: Int) -> Text {
  "twa=140S tws=20.00 twd=000 gust=30.00 history={history} course=straight steer=220 angle=140S "
    + "target=8.20 made_good=8.20 sails=reefed change=needed reason=over_limit"
}

pub fn spinnaker_after_gusts(history: Int) -> Text {
  "twa=140S tws=20.00 twd=000 gust=20.00 history={history} course=straight steer=220 angle=140S "
    + "target=10.50 made_good=10.50 sails=spinnaker change=pays saves=1395"
}
