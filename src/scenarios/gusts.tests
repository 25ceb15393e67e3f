// How long a gust counts against the sails' limits, including one that arrives late.
import tasks
import server/scenarios { set_disk_fault, wait }
import ./helpers { ask, ask_steady, crew, field, sample, sloop_with, with_hoisted }
import ./situations {
  ask_run, feed_old_gust, feed_run, jib_for_gusts, reef_for_gusts, run_sample,
  spinnaker_after_gusts,
}

with scenarios

test "a gust keeps the spinnaker out of the advice until it leaves the window" {
  with_hoisted("jib", () => {
    feed_old_gust()
    expect ask_run() == "{jib_for_gusts} change=no"
    feed_run(600, "20")
    expect ask_run() == spinnaker_after_gusts(history: 1)
  })
}

test "a gust brings sails down, but not for a display that sends its own readings" {
  with_hoisted("spinnaker", () => {
    feed_old_gust()
    expect ask_run() == "{jib_for_gusts} change=needed reason=over_limit"
    expect ask("TARGET 1 awa=140S aws=20 bsp=0 hdg=220 set=0 drift=0 brg=220 dist=20")
      .ends_with(" sails=spinnaker change=no\n")
    feed_run(600, "66")
    expect ask_run() == "twa=140S tws=43.00 twd=000 gust=66.00 history=1 course=no_safe_sails"
  })
}

test "windows of one second hold just the latest sample" {
  with_hoisted("jib", sloop_with(`"mean_seconds": 1, "gust_seconds": 1`), () => {
    feed_old_gust()
    expect ask_run() == spinnaker_after_gusts(history: 0)
  })
}

test "a gust counts though it shares its second with other samples" {
  with_hoisted("jib", () => {
    for (time, knots) in [(100, "20"), (100, "30"), (100, "10"), (101, "20")] {
      feed_run(time, knots)
    }

    expect ask_run() == reef_for_gusts(history: 1)
  })
}

test "a gust that arrives late counts until its own time leaves the window" {
  with_hoisted("jib", () => {
    for (time, knots) in [(100, "20"), (102, "20"), (101, "30")] { feed_run(time, knots) }
    expect ask_run() == reef_for_gusts(history: 2)
    feed_run(700, "20")
    expect ask_run() == reef_for_gusts(history: 598)
    feed_run(701, "20")
    expect ask_run() == spinnaker_after_gusts(history: 599)
    expect crew("FEED", run_sample(101, "30")) == "ERROR 1 old_sample\n"
    expect ask_run() == spinnaker_after_gusts(history: 599)
    feed_run(102, "30")
    expect ask_run() == reef_for_gusts(history: 599)
  })
}

test "a late sample changes only the gust, which outlasts a lapse but not a reset" {
  with_hoisted("jib", () => {
    feed_run(100, "20")
    wait(6s)
    expect crew("FEED", "t=99 awa=10P aws=30 bsp=0 hdg=230 set=90 drift=2") == "OK 1 t=99\n"
    expect ask_run() == reef_for_gusts(history: 0)
    wait(5s)
    expect ask_run() == "ERROR 1 no_wind"
    expect crew("FEED", run_sample(100, "40")) == "ERROR 1 old_sample\n"
    feed_run(101, "20")
    expect ask_run() == reef_for_gusts(history: 1)
    wait(11s)
    feed_run(100, "20")
    expect ask_run() == spinnaker_after_gusts(history: 0)
  })
}

test "of the instruments that send the same second at once, one sets the mean and all the gust" {
  with_hoisted("genoa", () => {
    replies = simulate(
      only: [],
      () => tasks.map(
        ["10", "30", "14"],
        knots => crew("FEED", sample(7, "90S", knots, 0), "mast{knots}"),
      ),
    )
    expect replies == List.filled(3, "OK 1 t=7\n")
    reply = ask_steady("brg=0")
    expect field(reply, "tws") is "10.00" | "30.00" | "14.00" and field(reply, "gust") == "30.00"
  })
}

test "sails are kept in a late gust that's at their limit, but not in one that's just over it" {
  with_hoisted("spinnaker", () => {
    feed_run(100, "20")
    feed_run(99, "24")
    expect ask_run("keep=yes")
      == "twa=140S tws=20.00 twd=000 gust=24.00 history=0 course=straight steer=220 angle=140S "
        + "target=10.50 made_good=10.50 sails=spinnaker change=no"
    feed_run(98, "24.01")
    expect ask_run("keep=yes")
      == "twa=140S tws=20.00 twd=000 gust=24.01 history=0 course=straight steer=220 angle=140S "
        + "target=8.60 made_good=8.60 sails=jib change=needed reason=over_limit"
  })
}

test "a late gust outlasts an outage that starts the mean afresh" {
  with_hoisted("jib", () => {
    feed_run(100, "10")
    feed_run(100, "30")
    wait(61s)
    feed_run(101, "20")
    expect ask_run("keep=yes") == reef_for_gusts(history: 1)
  })
}

test "a late gust counts while the disk is failing, and its reply lists the unsaved sails" {
  with_hoisted("storm", () => {
    feed_run(100, "20")
    set_disk_fault(:full)
    expect crew("DAMAGE", "sail=trysail") == "ERROR 1 not_saved\n"
    expect crew("FEED", run_sample(99, "40")) == "OK 1 t=99 unsaved=trysail\n"
    expect ask_run("keep=yes")
      == "twa=140S tws=20.00 twd=000 gust=40.00 history=0 course=no_safe_sails unsaved=trysail"
  })
}
