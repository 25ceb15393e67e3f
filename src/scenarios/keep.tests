// Putting off a sail change with `keep=yes`.
import tasks
import server/scenarios { set_disk_fault }
import ./helpers { ask, ask_at_rest, crew, sloop, with_hoisted, with_server }
import ./situations {
  ask_run, broad_reach, change_to_spinnaker, feed_old_gust, feed_run, jib_for_gusts, reach,
  reach_course, stay_with_genoa,
}

with scenarios

test "a display that keeps the sails gets their target, and is told what a change would save" {
  with_hoisted("genoa", () => {
    expect ask("{reach} keep=yes") == "OK 1 rev=1 {stay_with_genoa} better=spinnaker saves=539\n"
    expect ask("{reach} keep=no") == "OK 1 rev=1 {change_to_spinnaker}\n"
    expect ask(reach) == "OK 1 rev=1 {change_to_spinnaker}\n"
  })
}

test "keep names no better sails if no change would pay" {
  with_hoisted("genoa", () => {
    expect ask(reach.replace("dist=12", "dist=1 keep=yes")) == "OK 1 rev=1 {stay_with_genoa}\n"
  })
}

test "the sails can be kept in the steady wind" {
  with_hoisted("jib", () => {
    feed_run(0, "20")
    expect ask_run("keep=yes")
      == "twa=140S tws=20.00 twd=000 gust=20.00 history=0 course=straight steer=220 angle=140S "
        + "target=8.60 made_good=8.60 sails=jib change=no better=spinnaker saves=1395"
  })
}

test "both legs of a zigzag are for the sails that are kept" {
  with_hoisted("jib", () => {
    expect ask("TARGET 1 awa=42S aws=10 bsp=0 hdg=318 set=0 drift=0 brg=0 dist=10 keep=yes")
      == "OK 1 rev=1 twa=42S tws=10.00 twd=000 course=zigzag steer=318 angle=42S target=5.90 "
        + "share=50 next_steer=042 next_angle=42P next_target=5.90 made_good=4.38 sails=jib "
        + "change=no better=genoa saves=552\n"
  })
}

test "a mark is unreachable under the sails that are kept, though others would reach it" {
  with_hoisted("spinnaker", () => {
    expect ask("TARGET 1 awa=90S aws=10 bsp=0 hdg=270 set=180 drift=2 brg=358 dist=10 keep=yes")
      == "OK 1 rev=1 twa=90S tws=10.00 twd=000 course=unreachable steer=280 angle=80S target=7.40 "
        + "made_good=-0.46 sails=spinnaker change=no better=genoa\n"
  })
}

test "there's nothing to keep until the crew say what's up" {
  with_server(() => {
    expect ask("{reach} keep=yes")
      == "OK 1 rev=0 {reach_course} target=7.93 made_good=7.49 sails=spinnaker "
        + "change=needed reason=unknown\n"
  })
}

test "sails that can't move her aren't kept" {
  var limp = copy sloop
  for speeds in [
    "5.8, 7.4, 7.8, 7.9, 7.9",
    "6.4, 8.0, 8.7, 9.3, 9.6",
    "6.1, 7.9, 8.9, 10.4, 11.4",
    "5.2, 7.4, 8.5, 10.5, 12.2",
    "3.8, 6.0, 7.6, 9.3, 10.8",
    "3.2, 5.2, 6.9, 8.5, 9.7",
  ] {
    limp = limp.replace(speeds, "0, 0, 0, 0, 0")
  }

  with_hoisted("spinnaker", limp, () => {
    expect ask("{reach} keep=yes")
      == "OK 1 rev=1 {reach_course} target=7.16 made_good=6.72 sails=genoa change=pays\n"
  })
}

test "damaged sails aren't kept, whether or not their damage is saved" {
  is_saved = each(true, false)
  with_hoisted("genoa", () => {
    if not is_saved { set_disk_fault(:full) }
    _ = crew("DAMAGE", "sail=reefed-main")
    reply = ask("{reach} keep=yes")
    expect reply.contains(" sails=storm change=needed reason=damaged") and reply == ask(reach)
  })
}

test "sails that are over their limit aren't kept, even if that's only in a gust" {
  with_hoisted("spinnaker", () => {
    feed_old_gust()
    expect ask_run("keep=yes") == "{jib_for_gusts} change=needed reason=over_limit"
    expect ask_at_rest("140S", "24.01", "set=0 drift=0 brg=0 keep=yes")
      .ends_with(" sails=jib change=needed reason=over_limit\n")
    expect ask_at_rest("140S", "65.01", "set=0 drift=0 brg=0 keep=yes")
      .ends_with(" course=no_safe_sails\n")
  })
}

test "unsaved damage isn't among the better sails, and is still listed last" {
  with_hoisted("jib", () => {
    set_disk_fault(:full)
    _ = crew("DAMAGE", "sail=spinnaker")

    // Ten miles take 5454 seconds or 5070, and the change takes 90.
    expect ask("{broad_reach} keep=yes")
      .ends_with(" sails=jib change=no better=genoa saves=294 unsaved=spinnaker\n")
  })
}

test "displays that ask at once each get their own choice of keep" {
  with_hoisted("genoa", () => {
    requests: List<Text> = ["{reach} keep=yes", reach, "{reach} keep=yes", "{reach} keep=no"]
    kept = "OK 1 rev=1 {stay_with_genoa} better=spinnaker saves=539\n"
    changed = "OK 1 rev=1 {change_to_spinnaker}\n"
    expect tasks.map_index(4, i => ask(requests[i], "display{i}")) == [kept, changed, kept, changed]
  })
}
