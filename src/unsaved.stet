// Remembers the sails whose damage the disk wouldn't take, so that they stay out of the advice. A
// restart forgets them.
import error
import ./boat { Boat, Name }
import ./locker { Locker, Refusal, Report }
import ./state

pub shared port Unsaved = UnsavedSails { names, next_number, add, remove }

// Reports of damage are numbered as they arrive, since they needn't be answered in that order.
pub type ReportNumber = Int

// `unsaved` has whole sails' names in the order reported, each with its latest report that failed.
// The saved list has no say in this: after a repair that may have been saved, the disk can differ.
pub data UnsavedSails { unsaved: Map<Name, ReportNumber> = Map(), last_number: ReportNumber = 0 }

fn UnsavedSails.names(self) -> List<Name> {
  claim result == @unsaved.keys()

  @unsaved.keys()
}

fn UnsavedSails.next_number(edit self) -> ReportNumber {
  claim result > old @last_number and @last_number == result and identical(@unsaved, old @unsaved)

  @last_number += 1
  @last_number
}

fn UnsavedSails.add(edit self, cloth: Name, number: ReportNumber) {
  spec before = old @unsaved
  claim @unsaved.keys() == if before.has(cloth) { before.keys() } else { before.keys() + [cloth] }
  claim every name: Name {
    if name == cloth {
      @unsaved.get(name) == max(number, before.get(name) else number)
    } else {
      @unsaved.get(name) == before.get(name)
    }
  }

  claim @last_number == old @last_number

  edit failed = @unsaved.get_or_insert(cloth, number)
  failed = max(failed, number)
}

// A report that's confirmed only makes up for those that came before it.
fn UnsavedSails.remove(edit self, cloth: Name, number: ReportNumber) {
  claim every name: Name {
    known = (old @unsaved).get(name)
    if name == cloth and known is some(failed) and failed < number {
      not @unsaved.has(name)
    } else {
      @unsaved.get(name) == known
    }
  }

  claim @last_number == old @last_number

  @unsaved.retain((other, failed) => other != cloth or failed >= number)
}

// The name is that of the cloth, or of one of its reefs.
spec fn is_of_cloth(boat: Boat, name: Name, cloth: Name) -> Bool {
  boat.sail(name) is some(sail) and (sail.reef_of else name) == cloth
}

// Saves the report, and returns the new locker. If damage can't be saved, its sail is unsaved.
pub fn save_or_remember(boat: Boat, report: Report) -> Locker {
  // A sail becomes unsaved just when the store has failed to take a report of its damage.
  claim if report is :damage(name) and fails error.Error(_) {
    any Unsaved.add(cloth, _) returned _ { is_of_cloth(boat, name, cloth) }
  }

  claim before Unsaved.add(cloth, number) {
    report is :damage(name)
      and is_of_cloth(boat, name, cloth)
      and state.record failed
      and Unsaved.next_number() returned number
  }

  // It's taken off that list just when the store has confirmed one.
  claim if report is :damage(name) and succeeds {
    any Unsaved.remove(cloth, _) returned _ { is_of_cloth(boat, name, cloth) }
  }

  claim before Unsaved.remove(cloth, number) {
    report is :damage(name)
      and is_of_cloth(boat, name, cloth)
      and state.record returned _
      and Unsaved.next_number() returned number
  }

  // A report takes its number before it waits for the disk.
  claim before Unsaved.next_number() { state.record never called }

  // A repair of a sail that's unsaved never reaches the store.
  claim before state.record(_, _) {
    if report is :repair(name, _) and boat.sail(name) is some(sail) {
      last Unsaved.names() returned unsaved and not unsaved.has(sail.reef_of else name)
    }
  }

  match report {
    :damage(name) => {
      // A broken store fails without reading the report, so an unknown sail is refused here.
      cloth = locker.cloth_of(boat, name)
      number = Unsaved.next_number()
      saved = state.record(boat, report) catch e {
        Unsaved.add(cloth, number)
        fail e
      }

      Unsaved.remove(cloth, number)
      saved
    }
    :repair(name, _) => {
      if boat.sail(name) is some(sail) and Unsaved.names().has(sail.cloth()) {
        fail Refusal.unsaved_damage
      }

      state.record(boat, report)
    }
    :hoist(_, _) => state.record(boat, report)
  }
}
