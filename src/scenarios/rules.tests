// The rules that must always hold, on varied requests. The claims stop short of the datagrams, so
// these go by their text alone.
import random
import server/scenarios
import ./helpers { ask, crew, degrees_in, field, mirrored, restart_with, sloop, with_hoisted }

with scenarios

// Readings from all around the compass, in anything from a calm to a hurricane.
fn varied_requests() -> List<Text> {
  var rng = random.new(1), requests = List<Text>()
  for angle in [0, 1, 25, 60, 90, 135, 179, 180] {
    for knots in [0, 5, 12, 18, 24, 28, 35, 38, 50, 70] {
      boat = "bsp={rng.below(3) * 5} hdg={rng.below(360)}"
      current = "set={rng.below(360)} drift={rng.below(3) * 2}"
      requests.push("TARGET 1 awa={angle}S aws={knots} {boat} {current} brg={rng.below(360)}")
    }
  }

  requests
}

test "no reply names a torn or overpowered sail, or a heading in the no-go zone" {
  // With the jib torn, these are left, each with the limit of its weakest sail.
  limits = Map<Text, F64>.of_pairs([("genoa", 18.0), ("spinnaker", 24.0), ("storm", 65.0)])
  with_hoisted("jib", () => {
    _ = crew("DAMAGE", "sail=jib")
    for request in varied_requests().flat_map(plain => [plain, "{plain} keep=yes"]) {
      reply = ask(request)
      wind = field(reply, "tws").to_float() else panic("every answer has the true wind")
      expect reply.contains(" sails=") == (0.0 < wind <= 65.0)
      if not reply.contains(" sails=") { continue }
      expect limits.get(field(reply, "sails")) is some(limit) and wind <= limit
      for name in ["steer", "next_steer"] {
        if name == "next_steer" and field(reply, "course") != "zigzag" { continue }
        expect 35 < (degrees_in(field(reply, name)) - degrees_in(field(reply, "twd"))).abs() < 325
      }
    }
  })
}

test "keep only alters a reply that says a change pays, and then passes that advice on" {
  hoisted = each("genoa", "jib", "spinnaker", "reefed", "storm")
  with_hoisted(hoisted, () => {
    var put_off = 0
    for request in varied_requests() {
      (kept, usual) = (ask("{request} keep=yes"), ask(request))
      if field(usual, "change") == "pays" {
        expect field(kept, "sails") == hoisted and field(kept, "change") == "no"
        expect field(kept, "better") == field(usual, "sails")
        expect field(kept, "saves") == field(usual, "saves")
        put_off += 1
      } else {
        expect kept == usual
      }
    }

    expect put_off > 0
  })
}

test "a mirrored request gets the mirrored reply" {
  with_hoisted("jib", () => {
    for request in varied_requests().flat_map(plain => [plain, "{plain} keep=yes"]) {
      reply = ask(request)
      expect reply.starts_with("OK ") and ask(mirrored(request)) == mirrored(reply)
    }
  })
}

test "mirrored samples and marks get the mirrored replies" {
  var rng = random.new(1), requests = List<Text>(), replies = List<Text>()
  for time in 0..40 {
    // Few speeds and headings, and two samples to a mean, make for many halves of a degree.
    angle = "{[0, 1, 45, 90, 179, 180][rng.below(6)]}{["P", "S"][rng.below(2)]}"
    felt = "awa={angle} aws={[0, 12, 12, 12, 20][rng.below(5)]} bsp=0 hdg={rng.below(3)}"
    requests.push(
      "FEED 1 token=sesame t={time * 30} {felt} set={rng.below(360)} drift={rng.below(3)}"
    )
    mark = rng.below(360)
    requests.append(["STEADY 1 brg={mark}", "STEADY 1 brg={mark} keep=yes"])
  }

  with_hoisted("genoa", () => {
    for request in requests { replies.push(ask(request)) }
    _ = restart_with(sloop)
    for at, request in requests {
      expect replies[at].starts_with("OK ") and ask(mirrored(request)) == mirrored(replies[at])
    }
  })
}
