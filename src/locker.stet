// What the crew have told the server about the sails, and the rules for changing that.
import ./boat { Boat, Name, Sail, has_sail, is_one_cloth }

pub data Locker {
  revision: Int = 0,      // how many reports have been accepted
  hoisted: Name? = none,  // the combination that's up
  damaged: List<Name> = [],
}

// A datagram can arrive late or twice, and an old repair mustn't undo newer damage. So a repair or
// a hoist names the revision that its sender saw. Damage doesn't, since it's always safe to
// believe.
pub type Report =
  | damage(sail: Name)
  | repair(sail: Name, seen: Int)
  | hoist(combination: Name, seen: Int)

// `stale` has the present revision.
pub type Refusal = unknown_sail | unknown_combination | stale(Int) | unsaved_damage

pub fn Locker.is_damaged(self, sail: Sail) -> Bool {
  @damaged.has(sail.name) or @damaged.has(sail.cloth())
}

// The list names a reef if the boat file only linked it to its sail after the report. This adds
// that sail, so that the damage counts at every reef.
pub fn Locker.with_whole_sails(self, boat: Boat) -> Locker {
  claim result.hoisted == @hoisted
  claim every name: Name {
    result.damaged.has(name)
      == (@damaged.has(name)
        or any reef in boat.sails { @damaged.has(reef.name) and reef.reef_of == name })
  }

  Locker { ..self, damaged: @damaged + @listed_sails(boat).map(sail => sail.cloth()) }
}

// Returns the locker that the advice goes by, in which unsaved sails count as damaged.
pub fn Locker.with_unsaved(self, unsaved: [Name]) -> Locker {
  claim result.hoisted == @hoisted
  claim every name: Name {
    result.damaged.has(name) == (@damaged.has(name) or unsaved.has(name))
  }

  Locker { ..self, damaged: @damaged + unsaved }
}

fn Locker.listed_sails(self, boat: Boat) -> List<Sail> {
  boat.sails.filter(sail => @damaged.has(sail.name))
}

// Only a repair of that sail, from someone who has seen every earlier report, clears damage.
pub spec fn keeps_damage(before: Locker, after: Locker, boat: Boat, report: Report) -> Bool {
  every damaged in before.damaged {
    after.damaged.has(damaged)
      or (report is :repair(name, seen)
        and seen == before.revision
        and (name == damaged or are_one_sail(boat, name, damaged)))
  }
}

spec fn are_one_sail(boat: Boat, name: Name, damaged: Name) -> Bool {
  any sail in boat.sails {
    sail.name == name
      and (sail.reef_of == damaged
        or any reef in boat.sails { reef.name == damaged and is_one_cloth(reef, sail) })
  }
}

// A sail only goes on the list by a report that it's damaged.
pub spec fn invents_no_damage(before: Locker, after: Locker, boat: Boat, report: Report) -> Bool {
  every damaged in after.damaged {
    before.damaged.has(damaged)
      or (report is :damage(name)
        and any sail in boat.sails { sail.name == name and (sail.reef_of else name) == damaged })
  }
}

// A report of damage has put the sail on the list, under the name that all of its reefs share.
pub spec fn records_damage(after: Locker, boat: Boat, name: Name) -> Bool {
  any sail in boat.sails {
    sail.name == name and after.damaged.has(sail.reef_of else name)
  }
}

// Each name on the list is one of the boat's sails, so the advice can't overlook any of them.
pub spec fn names_only_sails_of(locker: Locker, boat: Boat) -> Bool {
  every damaged in locker.damaged { has_sail(boat, damaged) }
}

// Returns the names on the list that the boat has no sail of.
pub fn Locker.unknown_damage(self, boat: Boat) -> List<Name> {
  claim every name: Name {
    result.has(name) == (@damaged.has(name) and not has_sail(boat, name))
  }

  @damaged.filter(name => boat.sail(name) is none)
}

pub fn Locker.apply(edit self, boat: Boat, report: Report) fails Refusal {
  claim if fails { self == old self } else { @revision == old @revision + 1 }

  // Damage to any of the boat's sails is accepted and recorded.
  claim if report is :damage(name) and any sail in boat.sails { sail.name == name } {
    succeeds and records_damage(self, boat, name)
  }

  claim keeps_damage(old self, self, boat, report)
  claim invents_no_damage(old self, self, boat, report)

  // A repair or a hoist that names the latest revision is accepted and recorded too.
  claim if report is :repair(name, seen) and seen == old @revision and (old @damaged).has(name) {
    succeeds and not @damaged.has(name)
  }

  // A repair clears a name of that sail, even if the list has it at another reef.
  claim if report is :repair(name, seen)
      and seen == old @revision
      and boat.sail(name) is some(mended) {
    if any damaged in boat.sails {
      (old @damaged).has(damaged.name) and is_one_cloth(damaged, mended)
    } {
      succeeds and any damaged in old @damaged { not @damaged.has(damaged) }
    }
  }

  claim if report is :hoist(name, seen) {
    succeeds == (seen == old @revision and any sails in boat.combinations { sails.name == name })
      and (fails or @hoisted == name)
  } else {
    @hoisted == old @hoisted
  }

  match report {
    :damage(name) => @damaged.push_unique(cloth_of(boat, name))
    :repair(name, seen) => {
      repaired = @listed_name(boat, name)
      if seen != @revision { fail :stale(@revision) }
      @damaged.retain(damaged => repaired != damaged)
    }
    :hoist(name, seen) => {
      if not boat.combinations.any(combination => combination.name == name) {
        fail :unknown_combination
      }

      if seen != @revision { fail :stale(@revision) }
      @hoisted = name
    }
  }

  @revision += 1
}

// Returns the name that the sail is on the list under, if it's there at all.
fn Locker.listed_name(self, boat: Boat, name: Name) -> Name? fails Refusal {
  if @damaged.has(name) { return name }
  cloth = cloth_of(boat, name)
  @listed_sails(boat).first_where(sail => sail.cloth() == cloth)?.name
}

pub fn cloth_of(boat: Boat, name: Name) -> Name fails Refusal {
  (boat.sail(name) else fail :unknown_sail).cloth()
}
