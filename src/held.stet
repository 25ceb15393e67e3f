// Holds a torn sail out of the advice when the disk won't take its report. A restart forgets it.
import error
import ./boat { Boat, Name }
import ./locker { Locker, Refusal, Report }
import ./state

pub shared port Held = HeldSails { sails, next_turn, hold, release }

// Reports of damage are numbered as they arrive, since they needn't be answered in that order.
pub type Turn = Int

// `cloths` has the unsaved sails in the order reported, each with its latest report that failed.
// The saved list has no say in this: after a repair that may have been saved, the disk can differ.
pub data HeldSails { cloths: Map<Name, Turn> = Map(), last_turn: Turn = 0 }

fn HeldSails.sails(self) -> List<Name> {
  claim result == @cloths.keys()

  @cloths.keys()
}

fn HeldSails.next_turn(edit self) -> Turn {
  claim result > old @last_turn and @last_turn == result and identical(@cloths, old @cloths)

  @last_turn += 1
  @last_turn
}

fn HeldSails.hold(edit self, cloth: Name, turn: Turn) {
  spec before = old @cloths
  claim @cloths.keys() == if before.has(cloth) { before.keys() } else { before.keys() + [cloth] }
  claim every name: Name {
    if name == cloth {
      @cloths.get(name) == max(turn, before.get(name) else turn)
    } else {
      @cloths.get(name) == before.get(name)
    }
  }

  claim @last_turn == old @last_turn

  edit failed = @cloths.get_or_insert(cloth, turn)
  failed = max(failed, turn)
}

// A report that's confirmed only makes up for those that came before it.
fn HeldSails.release(edit self, cloth: Name, turn: Turn) {
  claim every name: Name {
    known = (old @cloths).get(name)
    if name == cloth and known is some(failed) and failed < turn {
      not @cloths.has(name)
    } else {
      @cloths.get(name) == known
    }
  }

  claim @last_turn == old @last_turn

  @cloths.retain((other, failed) => other != cloth or failed >= turn)
}

// The name is that of the cloth, or of one of its reefs.
spec fn is_of_cloth(boat: Boat, name: Name, cloth: Name) -> Bool {
  boat.sail(name) is some(sail) and (sail.reef_of else name) == cloth
}

// Saves the report, and returns the new locker. If damage can't be saved, its sail is held.
pub fn record_or_hold(boat: Boat, report: Report) -> Locker {
  // A sail is held just when the store has failed to take a report of its damage.
  claim if report is :damage(name) and fails error.Error(_) {
    any Held.hold(cloth, _) returned _ { is_of_cloth(boat, name, cloth) }
  }

  claim before Held.hold(cloth, turn) {
    report is :damage(name)
      and is_of_cloth(boat, name, cloth)
      and state.record failed
      and Held.next_turn() returned turn
  }

  // It's let go just when the store has confirmed one.
  claim if report is :damage(name) and succeeds {
    any Held.release(cloth, _) returned _ { is_of_cloth(boat, name, cloth) }
  }

  claim before Held.release(cloth, turn) {
    report is :damage(name)
      and is_of_cloth(boat, name, cloth)
      and state.record returned _
      and Held.next_turn() returned turn
  }

  // A report takes its turn before it waits for the disk.
  claim before Held.next_turn() { state.record never called }

  // A repair of a sail that's unsaved never reaches the store.
  claim before state.record(_, _) {
    if report is :repair(name, _) and boat.sail(name) is some(sail) {
      last Held.sails() returned held and not held.has(sail.reef_of else name)
    }
  }

  match report {
    :damage(name) => {
      // A broken store fails without reading the report, so an unknown sail is refused here.
      cloth = locker.cloth_of(boat, name)
      turn = Held.next_turn()
      saved = state.record(boat, report) catch e {
        Held.hold(cloth, turn)
        fail e
      }

      Held.release(cloth, turn)
      saved
    }
    :repair(name, _) => {
      if boat.sail(name) is some(sail) and Held.sails().has(sail.cloth()) {
        fail Refusal.unsaved_damage
      }

      state.record(boat, report)
    }
    :hoist(_, _) => state.record(boat, report)
  }
}
