// Decides what a request asks for, and whether its sender may. Nothing else can read the token.
import sha256
import ./locker { Report }
import ./outlook { Mark }
import ./reading { Reading }
import ./recent_wind { SampleTime }
import ./request { Invalid, Request }

pub type CrewToken { hash: [u8; 32] }

// `keep` asks for the course under the sails that are up.
pub type Command =
  | target(reading: Reading, mark: Mark, keep: Bool)
  | steady(mark: Mark, keep: Bool)
  | feed(time: SampleTime, reading: Reading)
  | status
  | report(Report)

pub data WrongToken {}

pub fn CrewToken.new(text: Str) -> CrewToken { CrewToken { hash: sha256.sha256(text) } }

fn CrewToken.matches(self, text: Str) -> Bool {
  claim result == (sha256.sha256(text) == @hash)

  sha256.constant_time_eq(sha256.sha256(text), @hash)
}

spec fn carries(asked: Request, token: CrewToken) -> Bool {
  asked.fields() returns fields
    and fields.token() returns text
    and sha256.sha256(text) == token.hash
}

pub fn permit(token: CrewToken, asked: Request) -> Command fails Invalid | WrongToken {
  claim if succeeds {
    result is :target(_, _, _) | :steady(_, _) or carries(asked, token)
  }

  claim if fails WrongToken(_) {
    asked.verb is not :target | :steady and not carries(asked, token)
  }

  // It's what the sender asked for, so a repair has the revision that they saw.
  claim if succeeds {
    sent = asked.fields()
    match result {
      :target(reading, mark, keep) => asked.verb is :target
        and sent.reading() == reading
        and sent.mark() == mark
        and sent.keep() == keep
      :steady(mark, keep) => asked.verb is :steady and sent.mark() == mark and sent.keep() == keep
      :feed(time, reading) =>
        asked.verb is :feed and sent.time() == time and sent.reading() == reading
      :status => asked.verb is :status
      :report(:damage(sail)) => asked.verb is :damage and sent.name(:sail) == sail
      :report(:repair(sail, seen)) =>
        asked.verb is :repair and sent.name(:sail) == sail and sent.revision() == seen
      :report(:hoist(sails, seen)) =>
        asked.verb is :hoist and sent.name(:sails) == sails and sent.revision() == seen
    }
  }

  fields = asked.fields()
  if asked.verb.is_for_crew and not token.matches(fields.token()) { fail WrongToken {} }

  // The first field that fails is the one that the reply names, so their order matters.
  match asked.verb {
    :target => :target(fields.reading(), fields.mark(), fields.keep())
    :steady => :steady(fields.mark(), fields.keep())
    :feed => :feed(fields.time(), fields.reading())
    :status => :status
    :damage => :report(:damage(fields.name(:sail)))
    :repair => :report(:repair(fields.name(:sail), fields.revision()))
    :hoist => :report(:hoist(fields.name(:sails), fields.revision()))
  }
}

type Decision = permitted(Command) | invalid(Invalid) | refused(WrongToken)

fn decision(token: CrewToken, asked: Request) -> Decision {
  :permitted(permit(token, asked) catch e {
    return match e {
      Invalid(problem) => :invalid(problem)
      WrongToken(refusal) => :refused(refusal)
    }
  })
}

// A request without the token fares the same whatever the token is. Nothing has to call this.
pub fn keeps_token_secret(one: CrewToken, other: CrewToken, asked: Request) -> ProofOnly<Bool>
    fails nothing {
  claim result

  (with_one, with_other) = (decision(one, asked), decision(other, asked))
  proof_only(carries(asked, one) or carries(asked, other) or identical(with_one, with_other))
}
