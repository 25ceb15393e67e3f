// Works out the reply to one datagram.
import ./advice
import ./boat { Boat }
import ./locker { Locker }
import ./reply
import ./request { Request }

// Returns none if there should be no reply.
pub fn answer(boat: Boat, datagram: [u8]) -> Text? {
  asked = try request.parse(datagram)
  body = run(boat, asked) catch e { return "ERROR {asked.id} {reply.invalid(e)}\n" }
  "OK {asked.id} {body}\n"
}

fn run(boat: Boat, asked: Request) -> Text {
  fields = asked.fields()
  match asked.verb {
    :target => reply.advice_fields(advice.advise(boat, Locker {}, fields.reading()))
  }
}
