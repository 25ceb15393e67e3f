// What's saved on disk, so that a restart doesn't forget a damaged sail.
import server/rules
import server/saved_state
import server/store
import ./boat { Boat }
import ./locker { Locker, Report }

pub type State { locker: Locker = Locker {} }
pub State is store.Tables

pub State is saved_state.Stored {
  // The one change that's ever made is `Locker.apply`, which has the rules as claims.
  fn rules(_before: State, _after: State, edit _tx: saved_state.Tx) {}
}

pub const database = saved_state.Database<State>.new()

pub fn saved_locker() -> Locker { database.state().locker }

// Returns the new locker once it's on disk.
pub fn record(boat: Boat, report: Report) -> Locker {
  database.change(rules.no_caller(), (state, tx) => {
    tx.allow_when_full()  // A full disk shouldn't leave a torn sail in the advice.
    state.locker.apply(boat, report)
    state.locker
  })
}
