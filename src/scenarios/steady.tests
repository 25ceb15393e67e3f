// The mean wind that STEADY goes by, and how displays share it.
import tasks
import server/scenarios { move_clock, wait }
import ./helpers { ask_at_rest, ask_steady, crew, feed_wind, field, sample, with_hoisted }
import ./situations { beam_reach }

with scenarios

test "the wind is the mean of the last minute" {
  with_hoisted("genoa", () => {
    feed_wind(0, "80S", "10", 270)
    feed_wind(59, "100S", "14.01", 270)
    expect ask_steady("brg=270 dist=1")
      == "twa=92S tws=12.01 twd=002 gust=14.01 history=59 course=straight steer=270 angle=92S "
        + "target=8.02 made_good=8.02 sails=genoa change=no"
    feed_wind(60, "100S", "14", 270)
    expect ask_steady("brg=270 dist=1")
      == "twa=100S tws=14.01 twd=010 gust=14.01 history=60 course=straight steer=270 angle=100S "
        + "target=8.33 made_good=8.33 sails=genoa change=no"
  })
}

test "winds that cancel take the latest direction" {
  with_hoisted("genoa", () => {
    feed_wind(0, "90P", "10", 270)
    feed_wind(1, "90S", "10", 270)
    expect ask_steady("brg=270 dist=1") == beam_reach(history: 1)
  })
}

test "a header rules out headings that the mean wind would allow" {
  with_hoisted("genoa", () => {
    for time in 0..4 { feed_wind(time, "42S", "12", 318) }
    feed_wind(4, "32S", "12", 318)
    expect ask_steady("brg=358 dist=5")
      == "twa=40S tws=12.00 twd=358 gust=12.00 history=4 course=zigzag steer=314 angle=44S "
        + "target=6.83 share=49 next_steer=040 next_angle=42P next_target=6.70 made_good=4.95 "
        + "sails=genoa change=no"
  })
}

test "a latest sample that's calm rules out no headings, but the least breath does" {
  with_hoisted("genoa", () => {
    feed_wind(0, "90S", "18", 270)
    feed_wind(1, "0S", "0", 270)
    expect ask_steady("brg=270").contains(" course=straight steer=270 ")
    feed_wind(2, "0S", "0.01", 270)
    expect ask_steady("brg=270").contains(" course=zigzag ")
  })
}

test "displays share one steady wind until the feed falls silent, whatever happens to the date" {
  jump = each(1h, -1h)
  with_hoisted("genoa", () => {
    feed_wind(600, "90S", "10", 270)
    move_clock(jump)
    for _ in 0..3 {
      wait(3s)
      _ = ask_at_rest("90S", "50", "set=0 drift=0 brg=0")
      expect crew("FEED", sample(0, "90S", "50", 270)) == "ERROR 1 old_sample\n"
      feed_wind(600, "60P", "5", 90)
      expect tasks.map_index(4, i => ask_steady("brg=270 dist=1", "display{i}"))
        == List.filled(4, beam_reach(history: 0))
    }

    wait(1s)
    expect ask_steady("brg=270 dist=1") == "ERROR 1 no_wind"
  })
}

test "displays that ask as a sample arrives get the advice from before it or after it" {
  with_hoisted("genoa", () => {
    feed_wind(0, "90S", "10", 270)
    before = ask_steady("brg=270")
    (replies, _) = simulate(
      only: [],
      () => tasks.all(
        () => tasks.map_index(3, i => ask_steady("brg=270", "display{i}")),
        () => crew("FEED", sample(1, "60P", "30", 90)),
      ),
    )
    after = ask_steady("brg=270")
    expect field(after, "gust") == "30.00"
      and replies.all(reply => reply == before or reply == after)
  })
}
