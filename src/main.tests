// These tests run the real main on a simulated network and clock.
import random
import server/scenarios { checkpoint, send_sigterm, start }
import ./scenarios/helpers {
  arguments, ask, ask_at_rest, crew, degrees_in, field, mirrored, restart_with, sloop, sloop_with,
  with_hoisted, with_server,
}
import ./scenarios/situations { broad_reach, reach }

with scenarios

test "a bad request is told what's wrong" {
  with_server(() => {
    expect ask("TARGET a awa=60S aws=12") == "ERROR a missing_field field=bsp\n"
    expect ask("TARGET b awa=60") == "ERROR b bad_value field=awa\n"
    expect ask("TARGET c awa") == "ERROR c bad_value field=awa\n"
    expect ask("TARGET d aws=1 aws=2") == "ERROR d repeated_field field=aws\n"
    expect ask_at_rest("0S", "9", "set=0 drift=0 brg=0 dist=far")
      == "ERROR 1 bad_value field=dist\n"
    expect ask("TARGET e depth=4") == "ERROR e unknown_field\n"
  })
}

test "a datagram that isn't a request gets no reply" {
  with_server(() => {
    for text in [
      "TARGET",
      "ERROR 1 unknown_field",
      "OK 1",
      "TARGET a=b",
      "TARGET {"1".repeat(17)}",
    ] {
      expect ask(text) == ""
    }

    expect ask([0xff, 0, 1]) == ""
    expect ask("TARGET 1".pad_end(513)) == ""
    expect ask("TARGET 1".pad_end(512)) == "ERROR 1 missing_field field=awa\n"
  })
}

test "the server stops promptly when it's told to" {
  with_server(() => {
    since = checkpoint()
    send_sigterm()
    expect since.exit_codes() == [0] and checkpoint().at - since.at < 1000
  })
}

test "the server won't start with a boat file that's missing or wrong" {
  file: (Str, [u8]) = each(("other.json", sloop), ("boat.json", sloop[..100]))
  scenarios.run(main, autostart: false, settings: arguments, files: [file], () => {
    since = checkpoint()
    _ = start([])
    expect since.exit_codes() == [2]
  })
}

test "the server won't start with a window that's out of range, or a mean that outlasts the gusts" {
  (fields, complaint) = each(
    (`"mean_seconds": 0`, "mean_seconds"),
    (`"mean_seconds": 1.5`, "mean_seconds"),
    (`"gust_seconds": 3601`, "gust_seconds"),
    (`"gust_seconds": 59`, "mean_seconds (60) may not be more than gust_seconds (59)"),
  )
  with_server(sloop_with(fields), autostart: false, () => {
    since = checkpoint()
    _ = start([])
    expect since.exit_codes() == [2] and since.was_logged(complaint)
  })
}

test "the server won't start with a token that the crew couldn't send" {
  token = each("", "open sesame", "a".repeat(257))
  with_server(autostart: false, () => {
    since = checkpoint()
    _ = start(["CREW_TOKEN={token}"])
    expect since.exit_codes() == [2]
    longest = "a=".repeat(128)
    _ = start(["CREW_TOKEN={longest}"])
    expect ask("DAMAGE 1 token={longest} sail=jib") == "OK 1 rev=1 hoisted= damaged=jib\n"
  })
}

test "a report that's wrong, or lacks the token, changes nothing" {
  with_server(() => {
    for text in [
      "STATUS 1",
      "DAMAGE 1 sail=jib",
      "REPAIR 1 sail=jib rev=0",
      "HOIST 1 sails=jib rev=0",
    ] {
      expect ask(text) == "ERROR 1 missing_field field=token\n"
      expect ask("{text} token=barley") == "ERROR 1 wrong_token\n"
      expect ask("{text} token=") == "ERROR 1 wrong_token\n"
    }

    expect crew("DAMAGE", "sail=mizzen") == "ERROR 1 unknown_sail\n"
    expect crew("DAMAGE", "sail=a,b") == "ERROR 1 bad_value field=sail\n"
    expect crew("HOIST", "sails=main rev=0") == "ERROR 1 unknown_combination\n"
    expect crew("HOIST", "sails=jib rev=-1") == "ERROR 1 bad_value field=rev\n"
    expect crew("STATUS") == "OK 1 rev=0 hoisted= damaged=\n"
  })
}

test "a stranger gets the same replies whatever the token is, however close the guess" {
  token = each("sesame", "sesamo", "a-token-of-another-length")
  with_server(autostart: false, () => {
    _ = start(["CREW_TOKEN={token}"])
    for guess in ["s", "sesam", "sesame1", "Sesame", "esame"] {
      for text in [
        "STATUS 1",
        "DAMAGE 1",
        "DAMAGE 1 sail=mizzen",
        "REPAIR 1 sail=jib rev=9",
        "HOIST 1 sails=jib rev=0",
      ] {
        expect ask("{text} token={guess}") == "ERROR 1 wrong_token\n"
      }
    }

    expect ask("STATUS 1") == "ERROR 1 missing_field field=token\n"
    expect ask("STATUS 1 token=sesame token=sesamo") == "ERROR 1 repeated_field field=token\n"
    expect ask_at_rest("90S", "0", "set=0 drift=0 brg=0")
      == "OK 1 rev=0 twa=0S tws=0.00 twd=000 course=becalmed\n"
  })
}

// Readings from all around the compass, in anything from a calm to a hurricane.
fn varied_requests() -> List<Text> {
  var rng = random.new(1), requests = List<Text>()
  for angle in [0, 1, 25, 60, 90, 135, 179, 180] {
    for knots in [0, 5, 12, 18, 24, 28, 35, 38, 50, 70] {
      boat = "bsp={rng.below(3) * 5} hdg={rng.below(360)}"
      current = "set={rng.below(360)} drift={rng.below(3) * 2}"
      requests.push("TARGET 1 awa={angle}S aws={knots} {boat} {current} brg={rng.below(360)}")
    }
  }

  requests
}

// The claims stop short of the datagrams, so this and the next two tests go by their text alone.
test "a mirrored request gets the mirrored reply" {
  with_hoisted("jib", () => {
    for request in varied_requests().flat_map(plain => [plain, "{plain} keep=yes"]) {
      reply = ask(request)
      expect reply.starts_with("OK ") and ask(mirrored(request)) == mirrored(reply)
    }
  })
}

test "no reply names a torn or overpowered sail, or a heading in the no-go zone" {
  // With the jib torn, these are left, each with the limit of its weakest sail.
  limits = Map<Text, F64>.of_pairs([("genoa", 18.0), ("spinnaker", 24.0), ("storm", 65.0)])
  with_hoisted("jib", () => {
    _ = crew("DAMAGE", "sail=jib")
    for request in varied_requests().flat_map(plain => [plain, "{plain} keep=yes"]) {
      reply = ask(request)
      wind = field(reply, "tws").to_float() else panic("every answer has the true wind")
      expect reply.contains(" sails=") == (0.0 < wind <= 65.0)
      if not reply.contains(" sails=") { continue }
      expect limits.get(field(reply, "sails")) is some(limit) and wind <= limit
      for name in ["steer", "next_steer"] {
        if name == "next_steer" and field(reply, "course") != "zigzag" { continue }
        expect 35 < (degrees_in(field(reply, name)) - degrees_in(field(reply, "twd"))).abs() < 325
      }
    }
  })
}

test "keep only alters a reply that says a change pays, and then passes that advice on" {
  hoisted = each("genoa", "jib", "spinnaker", "reefed", "storm")
  with_hoisted(hoisted, () => {
    var put_off = 0
    for request in varied_requests() {
      (kept, usual) = (ask("{request} keep=yes"), ask(request))
      if field(usual, "change") == "pays" {
        expect field(kept, "sails") == hoisted and field(kept, "change") == "no"
        expect field(kept, "better") == field(usual, "sails")
        expect field(kept, "saves") == field(usual, "saves")
        put_off += 1
      } else {
        expect kept == usual
      }
    }

    expect put_off > 0
  })
}

// Like the same test of TARGET, this and the next go by the text alone.
test "mirrored samples and marks get the mirrored replies" {
  var rng = random.new(1), requests = List<Text>(), replies = List<Text>()
  for time in 0..40 {
    // Few speeds and headings, and two samples to a mean, make for many halves of a degree.
    angle = "{[0, 1, 45, 90, 179, 180][rng.below(6)]}{["P", "S"][rng.below(2)]}"
    felt = "awa={angle} aws={[0, 12, 12, 12, 20][rng.below(5)]} bsp=0 hdg={rng.below(3)}"
    requests.push(
      "FEED 1 token=sesame t={time * 30} {felt} set={rng.below(360)} drift={rng.below(3)}"
    )
    mark = rng.below(360)
    requests.append(["STEADY 1 brg={mark}", "STEADY 1 brg={mark} keep=yes"])
  }

  with_hoisted("genoa", () => {
    for request in requests { replies.push(ask(request)) }
    _ = restart_with(sloop)
    for at, request in requests {
      expect replies[at].starts_with("OK ") and ask(mirrored(request)) == mirrored(replies[at])
    }
  })
}

test "a wrong keep is reported after any other wrong field, and before the lack of wind" {
  with_hoisted("genoa", () => {
    for wrong in ["keep=maybe", "keep=YES", "keep=", "keep"] {
      expect ask("STEADY 1 brg=240 {wrong}") == "ERROR 1 bad_value field=keep\n"
      expect ask("STEADY 2 {wrong} brg=361") == "ERROR 2 bad_value field=brg\n"
      expect ask("{reach} {wrong}") == "ERROR 1 bad_value field=keep\n"
      expect ask("{broad_reach} {wrong} dist=far") == "ERROR 1 bad_value field=dist\n"
      expect ask("TARGET 1 {wrong}") == "ERROR 1 missing_field field=awa\n"
    }

    expect ask("STEADY 3 brg=240 keep=yes") == "ERROR 3 no_wind\n"
    expect ask("STATUS 4 token=sesame keep=yes") == "ERROR 4 unknown_field\n"
    expect ask("STEADY 5 brg=240 keep=no keep=no") == "ERROR 5 repeated_field field=keep\n"
  })
}
