// Works out the reply to one datagram.
import error
import ./boat { Boat }
import ./command { CrewToken, WrongToken }
import ./feed { Feed, FeedRefusal }
import ./locker { Locker, Refusal }
import ./recent_wind { Sample }
import ./reply
import ./request { Invalid, Request }
import ./state
import ./steady
import ./target
import ./unsaved { Unsaved, save_or_remember }

// What the server was started with.
pub data Setup { boat: Boat, token: CrewToken }

// Returns none if there should be no reply.
pub fn answer(setup: Setup, datagram: [u8]) -> Text? {
  // Every request gets a reply, which is OK just if it was carried out.
  claim match request.parse(datagram) {
    none => result is none
    some(parsed) => result is some(line)
      and ((run failed and line.starts_with("ERROR ")) or any run(given, ran) returned body {
        given == setup and ran == parsed and line == reply.ok(parsed.id, body)
      })
  }

  asked = try request.parse(datagram)
  body = run(setup, asked) catch e {
    problem: Text = match e {
      Invalid(invalid) => reply.invalid(invalid)
      Refusal(refusal) => reply.refusal(refusal)
      FeedRefusal(refusal) => refusal.name
      WrongToken(_) => "wrong_token"
      error.Error(cause) => {
        Log.line("a report couldn't be saved: {cause}")
        if cause.had_no_effect() { "not_saved" } else { "maybe_saved" }
      }
    }

    return "ERROR {asked.id} {problem}\n"
  }

  reply.ok(asked.id, body)
}

fn run(setup: Setup, asked: Request) -> Text {
  // Nothing is recorded but what the crew reported, with their token.
  claim before state.record(boat, report) {
    boat == setup.boat and command.permit(setup.token, asked) returned :report(report)
  }

  claim before save_or_remember(boat, report) {
    boat == setup.boat and command.permit(setup.token, asked) returned :report(report)
  }

  // Nor is any sample taken without it.
  claim before Feed.accept(sample, mean_seconds, gust_seconds, _) {
    last command.permit(setup.token, asked) returned :feed(time, reading)
      and sample == Sample(time, reading)
      and mean_seconds == setup.boat.mean_seconds
      and gust_seconds == setup.boat.gust_seconds
  }

  // Advice depends only on the boat, the request, and the saved reports, unsaved sails and recent
  // wind when it's asked for. A report or a sample is only confirmed once it's recorded. Every
  // reply shows every unsaved sail.
  claim if succeeds {
    any Unsaved.names() returned unsaved {
      match command.permit(setup.token, asked) {
        :target(reading, mark, keep) => any state.saved_locker() returned saved {
          given = target.advise(setup.boat, saved.with_unsaved(unsaved), reading, mark, keep)
          result == reply.target_fields(saved.revision, given, unsaved)
        }
        :steady(mark, keep) => any Feed.live_wind(_) returned live {
          live is some(recent) and any state.saved_locker() returned saved {
            given = steady.advise(setup.boat, saved.with_unsaved(unsaved), recent, mark, keep)
            result == reply.steady_fields(saved.revision, given, unsaved)
          }
        }
        :feed(time, reading) => any Feed.accept(sample, _, _, _) returned _ {
          sample == Sample(time, reading) and result == reply.sample_fields(time, unsaved)
        }
        :status => any state.saved_locker() returned saved {
          result == reply.locker_fields(saved, unsaved)
        }
        :report(_) => any state.record(_, _) returned saved {
          result == reply.locker_fields(saved, unsaved)
        }
      }
    }
  }

  // The store is only reached by way of the function that remembers damage if it fails.
  claim never uses state.record except [save_or_remember]

  // A display with good readings is never refused.
  claim if command.permit(setup.token, asked) returns :target(_, _, _) { succeeds }

  // One that asks for the steady wind is refused just when the feed isn't live.
  claim if command.permit(setup.token, asked) returns :steady(_, _) {
    fails == Feed.live_wind(_) returned none
  }

  match command.permit(setup.token, asked) {
    :target(reading, mark, keep) => {
      (saved, unsaved) = (state.saved_locker(), Unsaved.names())
      given = target.advise(setup.boat, saved.with_unsaved(unsaved), reading, mark, keep)
      reply.target_fields(saved.revision, given, unsaved)
    }
    :steady(mark, keep) => {
      recent = Feed.live_wind(Clock.monotonic()) else fail FeedRefusal.no_wind
      (saved, unsaved) = (state.saved_locker(), Unsaved.names())
      given = steady.advise(setup.boat, saved.with_unsaved(unsaved), recent, mark, keep)
      reply.steady_fields(saved.revision, given, unsaved)
    }
    :feed(time, reading) => {
      sample = Sample(time, reading)
      Feed.accept(sample, setup.boat.mean_seconds, setup.boat.gust_seconds, Clock.monotonic())
      reply.sample_fields(time, Unsaved.names())
    }
    :status => reply.locker_fields(state.saved_locker(), Unsaved.names())
    :report(report) => {
      saved = save_or_remember(setup.boat, report)
      reply.locker_fields(saved, Unsaved.names())
    }
  }
}
