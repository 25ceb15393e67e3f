// What's saved on disk, so that a restart doesn't forget a damaged sail.
import server/rules
import server/saved_state
import server/store
import ./boat { Boat, has_whole_sails }
import ./locker { Locker, Report }

pub type State { locker: Locker = Locker {} }
pub State is store.Tables

pub State is saved_state.Stored {
  // These are checked at every change, and proved of every change that the program can make.
  fn rules(before: State, after: State, edit tx: saved_state.Tx) {
    (was, now) = (before.locker, after.locker)

    // Otherwise a late repair could name a revision that no longer means what its sender saw.
    is_counted = now == was or i128(now.revision) == i128(was.revision) + 1
    kept_count = tx.keeps_rule("each change takes the next revision", is_counted)
    proved require kept_count

    kept_damage =
      tx.keeps_rule("damage is only cleared by a single repair", clears_at_most_a_repair(was, now))
    proved require kept_damage
  }
}

// If a sail comes off the list, it's the only one, and the change reports nothing else.
fn clears_at_most_a_repair(was: Locker, now: Locker) -> Bool {
  repaired = was.damaged.first_where(damaged => not now.damaged.has(damaged)) else return true
  was.damaged.all(damaged => damaged == repaired or now.damaged.has(damaged))
    and now.damaged.all(damaged => was.damaged.has(damaged))
    and now.hoisted == was.hoisted
}

pub const database = saved_state.Database<State>.new()

pub fn saved_locker() -> Locker {
  claim any saved_state.Database<State>.state(_) returned saved { result == saved.locker }

  database.state().locker
}

// Returns the new locker once it's on disk.
pub fn record(boat: Boat, report: Report) -> Locker {
  claim if succeeds {
    any saved_state.Database<State>.change<Locker>(_, _) returned saved { result == saved }
  }

  database.change(rules.no_caller(), (state, tx) => {
    claim locker.keeps_damage((old state).locker, state.locker, boat, report)
    claim locker.invents_no_damage((old state).locker, state.locker, boat, report)
    claim if has_whole_sails(boat) and locker.names_only_sails_of((old state).locker, boat) {
      locker.names_only_sails_of(state.locker, boat)
    }

    claim if succeeds {
      result == state.locker and match report {
        :damage(name) => locker.records_damage(result, boat, name)
        :repair(name, _) => not result.damaged.has(name)
        :hoist(name, _) => result.hoisted == name
      }
    }

    tx.allow_when_full()  // A full disk shouldn't leave a damaged sail in the advice.
    state.locker.apply(boat, report)
    state.locker
  })
}
