// The yacht: her sails, the combinations that she flies them in, and how fast each one is.
import ./polar { Polar }
import ./units { Knots, Miles, Side }

// This keeps a reply within one Ethernet frame, unless it lists unsaved sails.
pub const max_sails = 48

// Names go into replies, so they're short and can't hold a space, a comma or an equals sign.
pub type Name = Text where is_name(it), "must be 1 to 24 letters, digits or hyphens"

pub type NoGoDegrees = Int where 0 <= it < 90
pub type Percent = Int where 0 <= it <= 100
pub type ChangeSeconds = Int where 0 <= it <= 86_400

pub const max_window_seconds = 3600

pub type WindowSeconds = Int where 1 <= it <= max_window_seconds

// A reefed sail has a wind limit of its own, and so counts as another sail.
pub data Sail {
  name: Name,
  reef_of: Name? = none,          // the sail that this is a reef of
  max_wind: Knots,                // the most true wind that it may be flown in
  change_seconds: ChangeSeconds,  // the time that's lost in setting it, or in taking it down
}

pub data Combination { name: Name, sails: List<Sail>, starboard: Polar, port: Polar }
  where sails.size <= max_sails

pub data Boat {
  no_go_degrees: NoGoDegrees,    // She can't sail this close to the true wind, or any closer.
  zigzag_gain_percent: Percent,  // A zigzag has to beat sailing straight by more than this.
  usual_leg_miles: Miles,        // how far the mark is taken to be, if a display doesn't say
  mean_seconds: WindowSeconds,   // how long the wind that's fed is averaged over
  gust_seconds: WindowSeconds,   // how long a gust is remembered
  sails: List<Sail>,
  combinations: List<Combination>,
}

fn is_name(text: Str) -> Bool {
  1 <= text.size <= 24 and text.bytes.all(c => c.is_letter() or c.is_digit() or c == '-')
}

// Returns the name that damage is recorded under. A torn sail is torn at every reef.
pub fn Sail.cloth(self) -> Name { @reef_of else @name }

// They're the same sail, at the same reef or at different ones.
pub spec fn is_one_cloth(a: Sail, b: Sail) -> Bool {
  (a.reef_of else a.name) == (b.reef_of else b.name)
}

pub spec fn has_sail(boat: Boat, name: Name) -> Bool {
  any sail in boat.sails { sail.name == name }
}

// Each reef is a reef of a sail that she has.
pub spec fn has_whole_sails(boat: Boat) -> Bool {
  every reef in boat.sails {
    if reef.reef_of is some(whole) { has_sail(boat, whole) }
  }
}

// Returns the table for wind over the given side.
pub fn Combination.polar(self, side: Side) -> read Polar {
  if side is :port { @port } else { @starboard }
}

pub fn Boat.sail(self, name: Name) -> Sail? { @sails.first_where(sail => sail.name == name) }
