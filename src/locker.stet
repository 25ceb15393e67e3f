// What the crew have told the server about the sails.
import ./boat { Name, Sail }

pub data Locker {
  hoisted: Name? = none,  // the combination that's up
  damaged: List<Name> = [],
}

pub fn Locker.is_damaged(self, sail: Sail) -> Bool {
  @damaged.has(sail.name) or @damaged.has(sail.cloth())
}
