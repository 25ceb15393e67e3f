// These tests run the real main on a simulated network and clock.
import server/scenarios { checkpoint, send_sigterm, udp_connect_to, write_bytes }

with scenarios

const sloop: [u8] = embed "../boats/sloop.json"
const arguments: [Str] = ["--listen", "127.0.0.1:8090", "--boat", "boat.json"]

fn with_server(scenario: fn()) {
  scenarios.run(main, settings: arguments, files: [("boat.json", sloop)], scenario)
}

// Sends one datagram from the named display, and returns the reply, or "" if there's none.
fn ask(datagram: [u8], display: Str = "helm") -> Text {
  udp_connect_to(display, 8090)
  write_bytes(display, datagram, 1s).bytes().utf8_lossy()
}

// Each of these has the boat at rest and heading north, so she feels the true wind.
fn ask_at_rest(angle: Str, knots: Str, rest: Str) -> Text {
  ask("TARGET 1 awa={angle} aws={knots} bsp=0 hdg=0 {rest}")
}

test "on a reach, a display is told the true wind and the table's speed" {
  with_server(() => {
    // The genoa has 7.7 knots in 10 of wind and 8.4 in 14, and the spinnaker has 7.7 and 8.25.
    expect ask("TARGET 1 awa=60S aws=12 bsp=6 hdg=350 set=0 drift=0 brg=350\r\n")
      == "OK 1 twa=90S tws=10.39 twd=080 course=straight steer=350 angle=90S target=7.77 "
        + "made_good=7.77 sails=genoa change=needed reason=unknown\n"
  })
}

test "a beat is sailed at the best angle on both tacks" {
  with_server(() => {
    expect ask_at_rest("45P", "10", "set=0 drift=0 brg=315")
      == "OK 1 twa=45P tws=10.00 twd=315 course=zigzag steer=357 angle=42P target=6.40 share=50 "
        + "next_steer=273 next_angle=42S next_target=6.40 made_good=4.76 sails=genoa "
        + "change=needed reason=unknown\n"
  })
}

test "a display is told when there's no way to the mark" {
  with_server(() => {
    expect ask_at_rest("90S", "0", "set=0 drift=0 brg=0").ends_with(" course=becalmed\n")
    expect ask_at_rest("90S", "65.01", "set=0 drift=0 brg=0").ends_with(" course=no_safe_sails\n")
    expect ask_at_rest("100S", "6", "set=180 drift=7 brg=0")
      .contains(" course=unreachable steer=000 angle=100S target=6.40 made_good=-0.60 ")
  })
}

test "a bad request is told what's wrong" {
  with_server(() => {
    expect ask("TARGET a awa=60S aws=12") == "ERROR a missing_field field=bsp\n"
    expect ask("TARGET b awa=60") == "ERROR b bad_value field=awa\n"
    expect ask("TARGET c awa") == "ERROR c bad_value field=awa\n"
    expect ask("TARGET d aws=1 aws=2") == "ERROR d repeated_field field=aws\n"
    expect ask_at_rest("0S", "9", "set=0 drift=0 brg=0 dist=far")
      == "ERROR 1 bad_value field=dist\n"
    expect ask("TARGET e depth=4") == "ERROR e unknown_field\n"
  })
}

test "a datagram that isn't a request gets no reply" {
  with_server(() => {
    for text in [
      "TARGET",
      "ERROR 1 unknown_field",
      "OK 1",
      "TARGET a=b",
      "TARGET {"1".repeat(17)}",
    ] {
      expect ask(text) == ""
    }

    expect ask([0xff, 0, 1]) == ""
    expect ask("TARGET 1".pad_end(513)) == ""
    expect ask("TARGET 1".pad_end(512)) == "ERROR 1 missing_field field=awa\n"
  })
}

test "the server stops promptly when it's told to" {
  with_server(() => {
    since = checkpoint()
    send_sigterm()
    expect since.exit_codes() == [0] and checkpoint().at - since.at < 1000
  })
}

test "the server won't start with a boat file that's missing or wrong" {
  file: (Str, [u8]) = each(("other.json", sloop), ("boat.json", sloop[..100]))
  scenarios.run(main, autostart: false, settings: arguments, files: [file], () => {
    since = checkpoint()
    _ = scenarios.start([])
    expect since.exit_codes() == [2]
  })
}
