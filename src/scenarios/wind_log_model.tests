// Compares the steady advice with a plain log of the wind. The log shares no code with the server,
// and mustn't.
import random
import server/scenarios { power_loss, start, wait }
import ./helpers { ask_steady, crew, degrees_in, field, sample, with_hoisted }

with scenarios

// How far a sample's time is from the latest. These add up to each window's edges.
table Tick          | seconds: Int {
  window_back       | -600
  short_window_back | -599
  short_minute_back | -59
  back              | -1
  stuck             | 0
  second            | 1
  short_minute      | 59
  nine_minutes      | 540
}

type Blow = Int where 0 <= it <= 70
type Point = Int where 0 <= it < 360

// The feed lapses in a `silence`, or in two of a `pause`. An `outage` is just under a minute, and
// with a `pause` it's just over.
type Weather = blow(Tick, knots: Blow, from: Point) | pause | silence | outage | power_cut
type Watch = List<Weather> where it.size <= 20

data Entry { time: Int, knots: Int, from: Int }

// Between them, `in_order` and `late` have every sample that got OK since the last reset, however
// old. `unbroken` has those in order since the last break of over a minute, and `quiet` is how long
// it's been since the last of them.
data WindLog {
  in_order: List<Entry> = [],
  late: List<Entry> = [],
  unbroken: List<Entry> = [],
  quiet: Duration = 0s,
}

fn WindLog.is_live(self) -> Bool { not @in_order.is_empty() and @quiet <= 10s }

// Returns the reply that's due to the sample.
fn WindLog.enter(edit self, entry: Entry) -> Text {
  if @in_order.last()?.time is some(latest) and entry.time <= latest {
    if @is_live() {
      if latest - entry.time >= 600 { return "ERROR 1 old_sample\n" }
      @late.push(entry)
      return "OK 1 t={entry.time}\n"
    }

    if entry.time == latest { return "ERROR 1 old_sample\n" }
    self = WindLog {}
  }

  if @quiet > 1m { @unbroken.clear() }
  @unbroken.push(entry)
  @in_order.push(entry)
  @quiet = 0s
  "OK 1 t={entry.time}\n"
}

fn WindLog.wait_out(edit self, length: Duration) {
  wait(length)
  @quiet += length
}

fn expect_follows_log(reply: Str, log: WindLog) {
  latest = log.in_order[log.in_order.size - 1]
  minute = log.unbroken.filter(entry => latest.time - entry.time < 60)
  window = log.in_order.filter(entry => latest.time - entry.time < 600)
  gusts = window + log.late.filter(entry => latest.time - entry.time < 600)
  gust = gusts.map(entry => entry.knots).max() else panic("the latest is in the window")
  mean = (F64(minute.sum(entry => entry.knots * 100)) / F64(minute.size)).round() / 100.0
  expect field(reply, "tws") == mean.to_fixed(2) and field(reply, "gust") == "{gust}.00"
  expect field(reply, "history") == "{latest.time - window[0].time}"
  if minute.size == 1 { expect degrees_in(field(reply, "twd")) == latest.from }
  expect reply.contains(" sails=") == (mean > 0.0 and gust <= 65)
  for (sails, limit) in [("genoa", 18), ("spinnaker", 24), ("jib", 28), ("reefed", 35)] {
    expect field(reply, "sails") != sails or gust <= limit
  }

  for name in ["steer", "next_steer"] {
    heading = field(reply, name).to_int() else continue
    expect 35 < (heading - degrees_in(field(reply, "twd"))).abs() < 325
    expect latest.knots == 0 or 35 < (heading - latest.from).abs() < 325
  }
}

fn expect_watch_follows_log(watch: [Weather]) {
  with_hoisted("genoa", () => {
    var log = WindLog {}
    for weather in watch {
      match weather {
        :blow(tick, knots, from) => {
          time = (log.in_order.last()?.time else 1_000_000) + tick.seconds
          expect crew("FEED", sample(time, "0S", "{knots}", from))
            == log.enter(Entry { time, knots, from })
        }
        :pause => log.wait_out(5.5s)
        :silence => log.wait_out(11s)
        :outage => log.wait_out(55s)
        :power_cut => {
          power_loss()
          _ = start([])
          log = WindLog {}
        }
      }

      for reply in [ask_steady("brg=0"), ask_steady("brg=0 keep=yes")] {
        if log.is_live() {
          expect_follows_log(reply, log)
        } else {
          expect reply == "ERROR 1 no_wind"
        }
      }
    }
  })
}

test "the steady advice follows a plain log of the wind, through silences and resets" (
  watch: Watch,
) {
  expect_watch_follows_log(watch)
}

// A generated watch is short, and seldom keeps the feed live while a gust leaves the window.
test "the steady advice follows the log through a long watch of samples in any order" (seed: u32) {
  var rng = random.new(seed), watch = List<Weather>()
  for _ in 0..40 {
    watch.push(:blow(Tick.all[rng.below(Tick.all.size)], rng.below(40), rng.below(360)))
    if rng.below(3) == 0 { watch.push(:pause) }
    if rng.below(6) == 0 { watch.push(:outage) }
  }

  expect_watch_follows_log(watch)
}
