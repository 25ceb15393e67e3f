// These tests run the real main on a simulated network and clock.
import random
import tasks
import server/scenarios { checkpoint, send_sigterm, set_disk_fault, start }
import ./scenarios/helpers {
  arguments, ask, ask_at_rest, ask_steady, crew, degrees_in, field, mirrored, restart_with, sloop,
  sloop_with, with_hoisted, with_server,
}
import ./scenarios/situations {
  ask_run, broad_reach, feed_old_gust, feed_run, jib_for_gusts, keep_genoa, reach, reach_course,
  set_kite,
}

with scenarios

test "on a reach, a display is told the true wind and the table's speed" {
  with_server(() => {
    // The genoa has 7.7 knots in 10 of wind and 8.4 in 14, and the spinnaker has 7.7 and 8.25.
    expect ask("TARGET 1 awa=60S aws=12 bsp=6 hdg=350 set=0 drift=0 brg=350\r\n")
      == "OK 1 rev=0 twa=90S tws=10.39 twd=080 course=straight steer=350 angle=90S target=7.77 "
        + "made_good=7.77 sails=genoa change=needed reason=unknown\n"
  })
}

test "a beat is sailed at the best angle on both tacks" {
  with_server(() => {
    expect ask_at_rest("45P", "10", "set=0 drift=0 brg=315")
      == "OK 1 rev=0 twa=45P tws=10.00 twd=315 course=zigzag steer=357 angle=42P target=6.40 share=50 "
        + "next_steer=273 next_angle=42S next_target=6.40 made_good=4.76 sails=genoa "
        + "change=needed reason=unknown\n"
  })
}

test "a display is told when there's no way to the mark" {
  with_server(() => {
    expect ask_at_rest("90S", "0", "set=0 drift=0 brg=0").ends_with(" course=becalmed\n")
    expect ask_at_rest("90S", "65.01", "set=0 drift=0 brg=0").ends_with(" course=no_safe_sails\n")
    expect ask_at_rest("100S", "6", "set=180 drift=7 brg=0")
      .contains(" course=unreachable steer=000 angle=100S target=6.40 made_good=-0.60 ")
  })
}

test "for an unreachable mark, only progress along the line counts, however far off she's carried" {
  with_hoisted("genoa", () => {
    reply = ask("TARGET 1 awa=90S aws=3 bsp=0 hdg=270 set=180 drift=3.5 brg=270 dist=10")
    expect reply.contains(" course=unreachable steer=260 ") and field(reply, "made_good") == "3.15"
  })
}

test "a bad request is told what's wrong" {
  with_server(() => {
    expect ask("TARGET a awa=60S aws=12") == "ERROR a missing_field field=bsp\n"
    expect ask("TARGET b awa=60") == "ERROR b bad_value field=awa\n"
    expect ask("TARGET c awa") == "ERROR c bad_value field=awa\n"
    expect ask("TARGET d aws=1 aws=2") == "ERROR d repeated_field field=aws\n"
    expect ask_at_rest("0S", "9", "set=0 drift=0 brg=0 dist=far")
      == "ERROR 1 bad_value field=dist\n"
    expect ask("TARGET e depth=4") == "ERROR e unknown_field\n"
  })
}

test "a datagram that isn't a request gets no reply" {
  with_server(() => {
    for text in [
      "TARGET",
      "ERROR 1 unknown_field",
      "OK 1",
      "TARGET a=b",
      "TARGET {"1".repeat(17)}",
    ] {
      expect ask(text) == ""
    }

    expect ask([0xff, 0, 1]) == ""
    expect ask("TARGET 1".pad_end(513)) == ""
    expect ask("TARGET 1".pad_end(512)) == "ERROR 1 missing_field field=awa\n"
  })
}

test "the server stops promptly when it's told to" {
  with_server(() => {
    since = checkpoint()
    send_sigterm()
    expect since.exit_codes() == [0] and checkpoint().at - since.at < 1000
  })
}

test "the server won't start with a boat file that's missing or wrong" {
  file: (Str, [u8]) = each(("other.json", sloop), ("boat.json", sloop[..100]))
  scenarios.run(main, autostart: false, settings: arguments, files: [file], () => {
    since = checkpoint()
    _ = start([])
    expect since.exit_codes() == [2]
  })
}

test "the server won't start with a window that's out of range, or a mean that outlasts the gusts" {
  (fields, complaint) = each(
    (`"mean_seconds": 0`, "mean_seconds"),
    (`"mean_seconds": 1.5`, "mean_seconds"),
    (`"gust_seconds": 3601`, "gust_seconds"),
    (`"gust_seconds": 59`, "mean_seconds (60) may not be more than gust_seconds (59)"),
  )
  with_server(sloop_with(fields), autostart: false, () => {
    since = checkpoint()
    _ = start([])
    expect since.exit_codes() == [2] and since.was_logged(complaint)
  })
}

test "the server won't start with a token that the crew couldn't send" {
  token = each("", "open sesame", "a".repeat(257))
  with_server(autostart: false, () => {
    since = checkpoint()
    _ = start(["CREW_TOKEN={token}"])
    expect since.exit_codes() == [2]
    longest = "a=".repeat(128)
    _ = start(["CREW_TOKEN={longest}"])
    expect ask("DAMAGE 1 token={longest} sail=jib") == "OK 1 rev=1 hoisted= damaged=jib\n"
  })
}

test "a change is judged over the distance that's sent, or else the usual leg" {
  with_hoisted("genoa", () => {
    // Ten miles take 5070 seconds or 4556, and the change takes 120.
    expect ask(broad_reach).ends_with(" sails=spinnaker change=pays saves=394\n")
    expect ask("{broad_reach} dist=2").ends_with(" made_good=7.10 sails=genoa change=no\n")
  })
}

test "a change isn't credited with what a zigzag would gain under the sails that are up" {
  running = "TARGET 1 awa=178S aws=7 bsp=0 hdg=0 set=322 drift=3 brg=335"
  with_hoisted("genoa", () => {
    // Zigzagging, two miles take 1084 seconds under the genoa, or 967 and 120 for the spinnaker.
    expect ask("{running} dist=2").ends_with(" sails=genoa change=no\n")
    expect ask("{running} dist=2.1").contains(" sails=spinnaker change=pays ")
  })
}

test "the limit goes by the true wind, and not by what's felt running before it" {
  with_hoisted("spinnaker", () => {
    running = "TARGET 1 awa=180P bsp=10 hdg=0 set=0 drift=0 brg=0"
    expect ask("{running} aws=14").ends_with(" sails=spinnaker change=no\n")
    expect ask("{running} aws=14.01").ends_with(" sails=jib change=needed reason=over_limit\n")
  })
}

test "a report that's wrong, or lacks the token, changes nothing" {
  with_server(() => {
    for text in [
      "STATUS 1",
      "DAMAGE 1 sail=jib",
      "REPAIR 1 sail=jib rev=0",
      "HOIST 1 sails=jib rev=0",
    ] {
      expect ask(text) == "ERROR 1 missing_field field=token\n"
      expect ask("{text} token=barley") == "ERROR 1 wrong_token\n"
      expect ask("{text} token=") == "ERROR 1 wrong_token\n"
    }

    expect crew("DAMAGE", "sail=mizzen") == "ERROR 1 unknown_sail\n"
    expect crew("DAMAGE", "sail=a,b") == "ERROR 1 bad_value field=sail\n"
    expect crew("HOIST", "sails=main rev=0") == "ERROR 1 unknown_combination\n"
    expect crew("HOIST", "sails=jib rev=-1") == "ERROR 1 bad_value field=rev\n"
    expect crew("STATUS") == "OK 1 rev=0 hoisted= damaged=\n"
  })
}

test "a stranger gets the same replies whatever the token is, however close the guess" {
  token = each("sesame", "sesamo", "a-token-of-another-length")
  with_server(autostart: false, () => {
    _ = start(["CREW_TOKEN={token}"])
    for guess in ["s", "sesam", "sesame1", "Sesame", "esame"] {
      for text in [
        "STATUS 1",
        "DAMAGE 1",
        "DAMAGE 1 sail=mizzen",
        "REPAIR 1 sail=jib rev=9",
        "HOIST 1 sails=jib rev=0",
      ] {
        expect ask("{text} token={guess}") == "ERROR 1 wrong_token\n"
      }
    }

    expect ask("STATUS 1") == "ERROR 1 missing_field field=token\n"
    expect ask("STATUS 1 token=sesame token=sesamo") == "ERROR 1 repeated_field field=token\n"
    expect ask_at_rest("90S", "0", "set=0 drift=0 brg=0")
      == "OK 1 rev=0 twa=0S tws=0.00 twd=000 course=becalmed\n"
  })
}

// Readings from all around the compass, in anything from a calm to a hurricane.
fn varied_requests() -> List<Text> {
  var rng = random.new(1), requests = List<Text>()
  for angle in [0, 1, 25, 60, 90, 135, 179, 180] {
    for knots in [0, 5, 12, 18, 24, 28, 35, 38, 50, 70] {
      boat = "bsp={rng.below(3) * 5} hdg={rng.below(360)}"
      current = "set={rng.below(360)} drift={rng.below(3) * 2}"
      requests.push("TARGET 1 awa={angle}S aws={knots} {boat} {current} brg={rng.below(360)}")
    }
  }

  requests
}

// The claims stop short of the datagrams, so this and the next two tests go by their text alone.
test "a mirrored request gets the mirrored reply" {
  with_hoisted("jib", () => {
    for request in varied_requests().flat_map(plain => [plain, "{plain} keep=yes"]) {
      reply = ask(request)
      expect reply.starts_with("OK ") and ask(mirrored(request)) == mirrored(reply)
    }
  })
}

test "no reply names a torn or overpowered sail, or a heading in the no-go zone" {
  // With the jib torn, these are left, each with the limit of its weakest sail.
  limits = Map<Text, F64>.of_pairs([("genoa", 18.0), ("spinnaker", 24.0), ("storm", 65.0)])
  with_hoisted("jib", () => {
    _ = crew("DAMAGE", "sail=jib")
    for request in varied_requests().flat_map(plain => [plain, "{plain} keep=yes"]) {
      reply = ask(request)
      wind = field(reply, "tws").to_float() else panic("every answer has the true wind")
      expect reply.contains(" sails=") == (0.0 < wind <= 65.0)
      if not reply.contains(" sails=") { continue }
      expect limits.get(field(reply, "sails")) is some(limit) and wind <= limit
      for name in ["steer", "next_steer"] {
        if name == "next_steer" and field(reply, "course") != "zigzag" { continue }
        expect 35 < (degrees_in(field(reply, name)) - degrees_in(field(reply, "twd"))).abs() < 325
      }
    }
  })
}

test "keep only alters a reply that says a change pays, and then passes that advice on" {
  hoisted = each("genoa", "jib", "spinnaker", "reefed", "storm")
  with_hoisted(hoisted, () => {
    var put_off = 0
    for request in varied_requests() {
      (kept, usual) = (ask("{request} keep=yes"), ask(request))
      if field(usual, "change") == "pays" {
        expect field(kept, "sails") == hoisted and field(kept, "change") == "no"
        expect field(kept, "better") == field(usual, "sails")
        expect field(kept, "saves") == field(usual, "saves")
        put_off += 1
      } else {
        expect kept == usual
      }
    }

    expect put_off > 0
  })
}

// Like the same test of TARGET, this and the next go by the text alone.
test "mirrored samples and marks get the mirrored replies" {
  var rng = random.new(1), requests = List<Text>(), replies = List<Text>()
  for time in 0..40 {
    // Few speeds and headings, and two samples to a mean, make for many halves of a degree.
    angle = "{[0, 1, 45, 90, 179, 180][rng.below(6)]}{["P", "S"][rng.below(2)]}"
    felt = "awa={angle} aws={[0, 12, 12, 12, 20][rng.below(5)]} bsp=0 hdg={rng.below(3)}"
    requests.push(
      "FEED 1 token=sesame t={time * 30} {felt} set={rng.below(360)} drift={rng.below(3)}"
    )
    mark = rng.below(360)
    requests.append(["STEADY 1 brg={mark}", "STEADY 1 brg={mark} keep=yes"])
  }

  with_hoisted("genoa", () => {
    for request in requests { replies.push(ask(request)) }
    _ = restart_with(sloop)
    for at, request in requests {
      expect replies[at].starts_with("OK ") and ask(mirrored(request)) == mirrored(replies[at])
    }
  })
}

test "a display that keeps the sails gets their target, and is told what a change would save" {
  with_hoisted("genoa", () => {
    expect ask("{reach} keep=yes") == "OK 1 rev=1 {keep_genoa} better=spinnaker saves=539\n"
    expect ask("{reach} keep=no") == "OK 1 rev=1 {set_kite}\n"
    expect ask(reach) == "OK 1 rev=1 {set_kite}\n"
  })
}

test "no sails are better if no change would pay" {
  with_hoisted("genoa", () => {
    expect ask(reach.replace("dist=12", "dist=1 keep=yes")) == "OK 1 rev=1 {keep_genoa}\n"
  })
}

test "the sails can be kept in the steady wind" {
  with_hoisted("jib", () => {
    feed_run(0, "20")
    expect ask_run("keep=yes")
      == "twa=140S tws=20.00 twd=000 gust=20.00 history=0 course=straight steer=220 angle=140S "
        + "target=8.60 made_good=8.60 sails=jib change=no better=spinnaker saves=1395"
  })
}

test "both legs of a zigzag are for the sails that are kept" {
  with_hoisted("jib", () => {
    expect ask("TARGET 1 awa=42S aws=10 bsp=0 hdg=318 set=0 drift=0 brg=0 dist=10 keep=yes")
      == "OK 1 rev=1 twa=42S tws=10.00 twd=000 course=zigzag steer=318 angle=42S target=5.90 "
        + "share=50 next_steer=042 next_angle=42P next_target=5.90 made_good=4.38 sails=jib "
        + "change=no better=genoa saves=552\n"
  })
}

test "a mark is unreachable under the sails that are kept, though others would reach it" {
  with_hoisted("spinnaker", () => {
    expect ask("TARGET 1 awa=90S aws=10 bsp=0 hdg=270 set=180 drift=2 brg=358 dist=10 keep=yes")
      == "OK 1 rev=1 twa=90S tws=10.00 twd=000 course=unreachable steer=280 angle=80S target=7.40 "
        + "made_good=-0.46 sails=spinnaker change=no better=genoa\n"
  })
}

test "there's nothing to keep until the crew say what's up" {
  with_server(() => {
    expect ask("{reach} keep=yes")
      == "OK 1 rev=0 {reach_course} target=7.93 made_good=7.49 sails=spinnaker "
        + "change=needed reason=unknown\n"
  })
}

test "sails that can't move her aren't kept" {
  var limp = copy sloop
  for speeds in [
    "5.8, 7.4, 7.8, 7.9, 7.9",
    "6.4, 8.0, 8.7, 9.3, 9.6",
    "6.1, 7.9, 8.9, 10.4, 11.4",
    "5.2, 7.4, 8.5, 10.5, 12.2",
    "3.8, 6.0, 7.6, 9.3, 10.8",
    "3.2, 5.2, 6.9, 8.5, 9.7",
  ] {
    limp = limp.replace(speeds, "0, 0, 0, 0, 0")
  }

  with_hoisted("spinnaker", limp, () => {
    expect ask("{reach} keep=yes")
      == "OK 1 rev=1 {reach_course} target=7.16 made_good=6.72 sails=genoa change=pays\n"
  })
}

test "nor are torn sails, whether or not their damage is saved" {
  is_saved = each(true, false)
  with_hoisted("genoa", () => {
    if not is_saved { set_disk_fault(:full) }
    _ = crew("DAMAGE", "sail=reefed-main")
    reply = ask("{reach} keep=yes")
    expect reply.contains(" sails=storm change=needed reason=damaged") and reply == ask(reach)
  })
}

test "nor are sails that are over their limit, if only in a gust" {
  with_hoisted("spinnaker", () => {
    feed_old_gust()
    expect ask_run("keep=yes") == "{jib_for_gusts} change=needed reason=over_limit"
    expect ask_at_rest("140S", "24.01", "set=0 drift=0 brg=0 keep=yes")
      .ends_with(" sails=jib change=needed reason=over_limit\n")
    expect ask_at_rest("140S", "65.01", "set=0 drift=0 brg=0 keep=yes")
      .ends_with(" course=no_safe_sails\n")
  })
}

test "unsaved damage isn't among the better sails, and is still listed last" {
  with_hoisted("jib", () => {
    set_disk_fault(:full)
    _ = crew("DAMAGE", "sail=spinnaker")

    // Ten miles take 5454 seconds or 5070, and the change takes 90.
    expect ask("{broad_reach} keep=yes")
      .ends_with(" sails=jib change=no better=genoa saves=294 unsaved=spinnaker\n")
  })
}

test "a wrong keep is reported after any other wrong field, and before the lack of wind" {
  with_hoisted("genoa", () => {
    for wrong in ["keep=maybe", "keep=YES", "keep=", "keep"] {
      expect ask("STEADY 1 brg=240 {wrong}") == "ERROR 1 bad_value field=keep\n"
      expect ask("STEADY 2 {wrong} brg=361") == "ERROR 2 bad_value field=brg\n"
      expect ask("{reach} {wrong}") == "ERROR 1 bad_value field=keep\n"
      expect ask("{broad_reach} {wrong} dist=far") == "ERROR 1 bad_value field=dist\n"
      expect ask("TARGET 1 {wrong}") == "ERROR 1 missing_field field=awa\n"
    }

    expect ask("STEADY 3 brg=240 keep=yes") == "ERROR 3 no_wind\n"
    expect ask("STATUS 4 token=sesame keep=yes") == "ERROR 4 unknown_field\n"
    expect ask("STEADY 5 brg=240 keep=no keep=no") == "ERROR 5 repeated_field field=keep\n"
  })
}

test "displays that ask at once each get their own choice of keep" {
  with_hoisted("genoa", () => {
    requests: List<Text> = ["{reach} keep=yes", reach, "{reach} keep=yes", "{reach} keep=no"]
    kept = "OK 1 rev=1 {keep_genoa} better=spinnaker saves=539\n"
    changed = "OK 1 rev=1 {set_kite}\n"
    expect tasks.map_index(4, i => ask(requests[i], "display{i}")) == [kept, changed, kept, changed]
  })
}

// Running on starboard in 40 knots, the current calls for a third of a degree onto port.
const gale_run = "awa=180S aws=32 bsp=8 hdg=180 set=270 drift=0.05"

test "dead downwind, a slight current doesn't call for a gybe" {
  request = "TARGET 1 {gale_run} brg=180"
  course = "course=straight steer=180 angle=180S target=8.20 made_good=8.21 sails=storm change=no"
  with_hoisted("storm", () => {
    expect ask(request) == "OK 1 rev=1 twa=180S tws=40.00 twd=000 {course}\n"
    expect ask(mirrored(request)) == mirrored(ask(request))
    expect crew("FEED", "t=0 {gale_run}") == "OK 1 t=0\n"
    expect ask_steady("brg=180 keep=yes")
      == "twa=180S tws=40.00 twd=000 gust=40.00 history=0 {course}"
    expect ask(request.replace("drift=0.05", "drift=0.1"))
      .contains(" steer=179 angle=179P target=8.22 made_good=8.21 ")
  })
}

test "dead downwind, she only gybes to a table with a higher target" {
  (port_speed, course) = each(
    ("8.19", "angle=180S target=8.20 made_good=8.20"),
    ("8.24", "angle=180P target=8.24 made_good=8.25"),
  )
  storm = `"name": "storm", "port_polar": {"winds": [10, 25, 40, 60], "rows": [`
    + `{"angle": 48, "speeds": [2.8, 5.0, 5.6, 4.5]},`
    + `{"angle": 60, "speeds": [3.6, 6.0, 6.8, 5.8]},`
    + `{"angle": 90, "speeds": [4.2, 7.0, 8.3, 8.0]},`
    + `{"angle": 135, "speeds": [3.5, 6.8, 9.0, 10.0]},`
    + `{"angle": 180, "speeds": [2.7, 5.9, SPEED, 9.5]}]},`
  file = sloop.replace(`"name": "storm",`, storm.replace("SPEED", port_speed))
  with_hoisted("storm", file, () => {
    expect ask("TARGET 1 {gale_run} brg=180").contains(" course=straight steer=180 {course} ")
  })
}
