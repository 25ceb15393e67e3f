// What the scenarios share. Each runs the real main on a simulated network, disk and clock.
import server/scenarios { checkpoint, send_sigterm, start, udp_connect_to, write_bytes, write_file }
import ../main

pub const sloop: [u8] = embed "../../boats/sloop.json"

pub const arguments: [Str] = [
  "--listen", "127.0.0.1:8090", "--boat", "boat.json", "CREW_TOKEN=sesame",
]

pub fn sloop_with(fields: Str) -> List<u8> { concat(["\{{fields},", sloop[1..]]) }

pub fn with_server(boat_file: [u8] = sloop, autostart: Bool = true, scenario: fn()) {
  scenarios.run(
    main.main,
    autostart: autostart,
    settings: arguments,
    files: [("boat.json", boat_file)],
    scenario,
  )
}

// The scenario begins with one confirmed hoist, so `rev` is 1.
pub fn with_hoisted(sails: Str, boat_file: [u8] = sloop, scenario: fn()) {
  with_server(boat_file, () => {
    expect crew("HOIST", "sails={sails} rev=0") == "OK 1 rev=1 hoisted={sails} damaged=\n"
    scenario()
  })
}

// Returns a checkpoint from just before the new start.
pub fn restart_with(boat_file: [u8]) -> scenarios.Checkpoint {
  send_sigterm()
  write_file("boat.json", boat_file)
  since = checkpoint()
  _ = start([])
  since
}

// The reefed main tears while the boat file lists it as a sail of its own. The navigator then puts
// the file right, and restarts the server.
pub fn with_reef_linked_after_damage(scenario: fn()) {
  unlinked = sloop.replace(`"reef_of": "main",`, "")
  with_server(unlinked, () => {
    expect crew("DAMAGE", "sail=reefed-main") == "OK 1 rev=1 hoisted= damaged=reefed-main\n"
    _ = restart_with(sloop)
    scenario()
  })
}

// Sends one datagram from the named display, and returns the reply, or "" if there's none.
pub fn ask(datagram: [u8], display: Str = "helm") -> Text {
  udp_connect_to(display, 8090)
  write_bytes(display, datagram, 1s).bytes().utf8_lossy()
}

// Sends a request with the crew's token.
pub fn crew(verb: Str, fields: Str = "", display: Str = "navigator") -> Text {
  ask("{verb} 1 token=sesame {fields}", display)
}

// Sends a TARGET with the boat at rest and heading north, so she feels the true wind.
pub fn ask_at_rest(angle: Str, knots: Str, rest: Str) -> Text {
  ask("TARGET 1 awa={angle} aws={knots} bsp=0 hdg=0 {rest}")
}

// Returns the advice from after the revision, which has to be 1.
pub fn ask_steady(mark: Str, display: Str = "helm") -> Text {
  ask("STEADY 1 {mark}", display).trim_prefix("OK 1 rev=1 ").trim_suffix("\n")
}

// The boat is at rest in still water, so the true wind is the one that she feels.
pub fn sample(time: Int, angle: Str, knots: Str, heading: Int) -> Text {
  "t={time} awa={angle} aws={knots} bsp=0 hdg={heading} set=0 drift=0"
}

pub fn feed_wind(time: Int, angle: Str, knots: Str, heading: Int) {
  expect crew("FEED", sample(time, angle, knots, heading)) == "OK 1 t={time}\n"
}

// Returns a field of a reply, or "" if it has none of that name.
pub fn field(reply: Str, name: Str) -> Text {
  for word in reply.words() {
    if word.strip_prefix("{name}=") is some(value) { return value }
  }

  ""
}

pub fn degrees_in(text: Str) -> Int { text.to_int() else panic("a bearing is in whole degrees") }

// Reflects a request or a reply in the line from north to south.
pub fn mirrored(line: Str) -> Text {
  line.words().map(word => mirrored_word(word)).join(" ") + "\n"
}

fn mirrored_word(word: Str) -> Text {
  (name, some(value)) = word.cut('=') else return word
  match name {
    "awa" | "twa" | "angle" | "next_angle" => if value.ends_with("P") {
      word.replace("P", "S")
    } else {
      word.replace("S", "P")
    }
    "hdg" | "set" | "brg" | "twd" | "steer" | "next_steer" =>
      "{name}={((360 - degrees_in(value)) % 360).zero_pad(3)}"
    else => word
  }
}
