// These tests run the real main on a simulated network and clock.
import server/scenarios { checkpoint, send_sigterm, udp_connect_to, write_bytes }

with scenarios

const sloop: [u8] = embed "../boats/sloop.json"
const arguments: [Str] = ["--listen", "127.0.0.1:8090", "--boat", "boat.json"]

fn with_server(scenario: fn()) {
  scenarios.run(main, settings: arguments, files: [("boat.json", sloop)], scenario)
}

// Sends one datagram from the named display, and returns the reply, or "" if there's none.
fn ask(datagram: [u8], display: Str = "helm") -> Text {
  udp_connect_to(display, 8090)
  write_bytes(display, datagram, 1s).bytes().utf8_lossy()
}

test "a display is told the true wind" {
  with_server(() => {
    expect ask("TARGET 1 awa=60S aws=12 bsp=6 hdg=350\r\n") == "OK 1 twa=90S tws=10.39 twd=080\n"
  })
}

test "a bad request is told what's wrong" {
  with_server(() => {
    expect ask("TARGET a awa=60S aws=12") == "ERROR a missing_field field=bsp\n"
    expect ask("TARGET b awa=60") == "ERROR b bad_value field=awa\n"
    expect ask("TARGET c awa") == "ERROR c bad_value field=awa\n"
    expect ask("TARGET d aws=1 aws=2") == "ERROR d repeated_field field=aws\n"
    expect ask("TARGET e depth=4") == "ERROR e unknown_field\n"
  })
}

test "a datagram that isn't a request gets no reply" {
  with_server(() => {
    for text in [
      "TARGET",
      "ERROR 1 unknown_field",
      "OK 1",
      "TARGET a=b",
      "TARGET {"1".repeat(17)}",
    ] {
      expect ask(text) == ""
    }

    expect ask([0xff, 0, 1]) == ""
    expect ask("TARGET 1".pad_end(513)) == ""
    expect ask("TARGET 1".pad_end(512)) == "ERROR 1 missing_field field=awa\n"
  })
}

test "the server stops promptly when it's told to" {
  with_server(() => {
    since = checkpoint()
    send_sigterm()
    expect since.exit_codes() == [0] and checkpoint().at - since.at < 1000
  })
}

test "the server won't start with a boat file that's missing or wrong" {
  file: (Str, [u8]) = each(("other.json", sloop), ("boat.json", sloop[..100]))
  scenarios.run(main, autostart: false, settings: arguments, files: [file], () => {
    since = checkpoint()
    _ = scenarios.start([])
    expect since.exit_codes() == [2]
  })
}
