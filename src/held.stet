// Holds a torn sail out of the advice when the disk won't take its report. A restart forgets it.
import ./boat { Boat, Name }
import ./locker { Locker, Refusal, Report }
import ./state

pub shared port Held = HeldSails { sails, hold, release }

// Each is named by its cloth, in the order reported. A sail stays here even once it's saved, until
// its repair is sent, so one is only *unsaved* while the saved list lacks it.
pub data HeldSails { cloths: List<Name> = [] }

fn HeldSails.sails(self) -> List<Name> { @cloths }

fn HeldSails.hold(edit self, cloth: Name) { @cloths.push_unique(cloth) }

fn HeldSails.release(edit self, cloth: Name) { @cloths.retain(other => other != cloth) }

// Returns the held sails that aren't on the saved list, at any reef.
pub fn unsaved(boat: Boat, saved: Locker, held: [Name]) -> List<Name> {
  held.filter(cloth => not saved.lists_cloth(boat, cloth))
}

// Saves the report, and returns the new locker. If damage can't be saved, its sail is held.
pub fn record_or_hold(boat: Boat, report: Report) -> Locker {
  match report {
    :damage(name) => {
      // A broken store fails without reading the report, so an unknown sail is refused here.
      cloth = locker.cloth_of(boat, name)
      state.record(boat, report) catch e {
        Held.hold(cloth)
        fail e
      }
    }
    :repair(name, _) => {
      if boat.sail(name) is some(sail) { begin_repair(boat, sail.cloth()) }
      state.record(boat, report)
    }
    :hoist(_, _) => state.record(boat, report)
  }
}

// The sail is released before its repair is saved, while the saved list still keeps it out of the
// advice. Releasing it afterward could lose damage that was reported meanwhile.
fn begin_repair(boat: Boat, cloth: Name) {
  if state.saved_locker().lists_cloth(boat, cloth) {
    Held.release(cloth)
  } else if Held.sails().has(cloth) {
    fail Refusal.unsaved_damage
  }
}
