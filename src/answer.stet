// Works out the reply to one datagram.
import ./reply
import ./request { Fields, Request }
import ./wind

// Returns none if there should be no reply.
pub fn answer(datagram: [u8]) -> Text? {
  asked = try request.parse(datagram)
  body = run(asked) catch e { return "ERROR {asked.id} {reply.invalid(e)}\n" }
  "OK {asked.id} {body}\n"
}

fn run(asked: Request) -> Text {
  fields = asked.fields()
  match asked.verb {
    :target => target(fields)
  }
}

fn target(fields: Fields) -> Text {
  reply.wind_fields(
    wind.true_wind(
      fields.get("awa", request.parse_wind_angle),
      fields.get("aws", request.parse_knots),
      fields.get("bsp", request.parse_knots),
      fields.get("hdg", request.parse_bearing),
    )
  )
}
