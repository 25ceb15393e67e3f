// Holds a torn sail out of the advice when the disk won't take its report. A restart forgets it.
import error
import ./boat { Boat, Name }
import ./locker { Locker, Refusal, Report }
import ./state

pub shared port Held = HeldSails { sails, hold, release }

// Each is named by its cloth, in the order reported. A sail stays here even once it's saved, until
// its repair is sent, so one is only *unsaved* while the saved list lacks it.
pub data HeldSails { cloths: List<Name> = [] }

fn HeldSails.sails(self) -> List<Name> {
  claim result == @cloths

  @cloths
}

fn HeldSails.hold(edit self, cloth: Name) {
  claim @cloths == if (old @cloths).has(cloth) { old @cloths } else { old @cloths + [cloth] }

  @cloths.push_unique(cloth)
}

fn HeldSails.release(edit self, cloth: Name) {
  claim every name: Name {
    @cloths.has(name) == ((old @cloths).has(name) and name != cloth)
  }

  @cloths.retain(other => other != cloth)
}

spec fn is_saved(boat: Boat, saved: Locker, cloth: Name) -> Bool {
  saved.damaged.has(cloth)
    or any reef in boat.sails { saved.damaged.has(reef.name) and reef.reef_of == cloth }
}

// The name is that of the cloth, or of one of its reefs.
spec fn is_of_cloth(boat: Boat, name: Name, cloth: Name) -> Bool {
  boat.sail(name) is some(sail) and (sail.reef_of else name) == cloth
}

// Returns the held sails that aren't on the saved list, at any reef.
pub fn unsaved(boat: Boat, saved: Locker, held: [Name]) -> List<Name> {
  claim every name: Name {
    result.has(name) == (held.has(name) and not is_saved(boat, saved, name))
  }

  held.filter(cloth => not saved.lists_cloth(boat, cloth))
}

// Saves the report, and returns the new locker. If damage can't be saved, its sail is held.
pub fn record_or_hold(boat: Boat, report: Report) -> Locker {
  // A sail is held just when the store has failed to take a report of its damage.
  claim if report is :damage(name) and fails error.Error(_) {
    any Held.hold(cloth) returned _ { is_of_cloth(boat, name, cloth) }
  }

  claim before Held.hold(cloth) {
    report is :damage(name) and is_of_cloth(boat, name, cloth) and state.record failed
  }

  // It's only let go by its own repair, and while the saved list keeps it out of the advice.
  claim before Held.release(cloth) {
    report is :repair(name, _)
      and is_of_cloth(boat, name, cloth)
      and state.record never called
      and last state.saved_locker() returned saved
      and is_saved(boat, saved, cloth)
  }

  // A repair of a sail that's unsaved never reaches the store.
  claim before state.record(_, _) {
    if report is :repair(name, _) and boat.sail(name) is some(sail) {
      cloth = sail.reef_of else name
      Held.release(cloth) called or (last Held.sails() returned held and not held.has(cloth))
    }
  }

  match report {
    :damage(name) => {
      // A broken store fails without reading the report, so an unknown sail is refused here.
      cloth = locker.cloth_of(boat, name)
      state.record(boat, report) catch e {
        Held.hold(cloth)
        fail e
      }
    }
    :repair(name, _) => {
      if boat.sail(name) is some(sail) { begin_repair(boat, sail.cloth()) }
      state.record(boat, report)
    }
    :hoist(_, _) => state.record(boat, report)
  }
}

// The sail is released before its repair is saved, while the saved list still keeps it out of the
// advice. Releasing it afterward could lose damage that was reported meanwhile.
fn begin_repair(boat: Boat, cloth: Name) {
  if state.saved_locker().lists_cloth(boat, cloth) {
    Held.release(cloth)
  } else if Held.sails().has(cloth) {
    fail Refusal.unsaved_damage
  }
}
