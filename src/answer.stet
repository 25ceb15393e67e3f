// Works out the reply to one datagram.
import error
import sha256
import ./advice
import ./boat { Boat }
import ./locker { Refusal, Report }
import ./reply
import ./request { Fields, Invalid, Request }
import ./state

// What the server was started with.
pub data Setup { boat: Boat, token_hash: [u8; 32] }

data WrongToken {}

// Returns none if there should be no reply.
pub fn answer(setup: Setup, datagram: [u8]) -> Text? {
  asked = try request.parse(datagram)
  body = run(setup, asked) catch e {
    problem: Text = match e {
      Invalid(invalid) => reply.invalid(invalid)
      Refusal(refusal) => reply.refusal(refusal)
      WrongToken(_) => "wrong_token"
      error.Error(cause) => {
        Log.line("a report couldn't be saved: {cause}")
        if cause.had_no_effect() { "not_saved" } else { "maybe_saved" }
      }
    }

    return "ERROR {asked.id} {problem}\n"
  }

  "OK {asked.id} {body}\n"
}

fn run(setup: Setup, asked: Request) -> Text {
  // Nothing is recorded without the crew's token.
  claim before state.record(_, _) { is_crew(setup, _) returned true }

  fields = asked.fields()
  if asked.verb.is_for_crew and not is_crew(setup, fields.token()) { fail WrongToken {} }
  report: Report = match asked.verb {
    :target => return target(setup.boat, fields)
    :status => return reply.locker_fields(state.saved_locker())
    :damage => :damage(fields.name("sail"))
    :repair => :repair(fields.name("sail"), fields.revision())
    :hoist => :hoist(fields.name("sails"), fields.revision())
  }

  reply.locker_fields(state.record(setup.boat, report))
}

fn is_crew(setup: Setup, token: Str) -> Bool {
  sha256.constant_time_eq(sha256.sha256(token), setup.token_hash)
}

fn target(boat: Boat, fields: Fields) -> Text {
  locker = state.saved_locker()
  "rev={locker.revision} {reply.advice_fields(advice.advise(boat, locker, fields.reading()))}"
}
