// Reads the navigator's description of the boat, and refuses one that doesn't hold together.
import json { Json }
import settings
import ./boat {
  Boat, Combination, Name, NoGoDegrees, Percent, Sail, WindowSeconds, has_whole_sails, max_sails,
}
import ./polar { Polar }
import ./units { Miles }

// This keeps the work for a reply to about 15 ms.
const max_combinations = 128

data BoatFile {
  no_go_degrees: NoGoDegrees,
  zigzag_gain_percent: Percent = 1,
  usual_leg_miles: Miles,
  mean_seconds: WindowSeconds = 60,
  gust_seconds: WindowSeconds = 600,
  sails: List<Sail>,
  combinations: List<CombinationEntry>,
}

// Without `port_polar`, `polar` serves for both tacks.
data CombinationEntry { name: Name, sails: List<Name>, polar: Polar, port_polar: Polar? }

BoatFile is Json

pub type Mistake =
  | too_many_sails
  | wrong_number_of_combinations
  | repeated_name(Name)
  | unknown_sail(Name)
  | bad_reef(Name)
  | bad_sail_list(Name)
  | mean_outlasts_gusts(mean: Int, gust: Int)

pub Mistake is Shown {
  fn text(self) -> LogLine {
    match self {
      :too_many_sails => "a boat may have at most {max_sails} sails"
      :wrong_number_of_combinations => "a boat needs 1 to {max_combinations} combinations"
      :repeated_name(name) => "the name {name} is used twice"
      :unknown_sail(name) => "there's no sail called {name}"
      :bad_reef(name) => "{name} has to be a reef of a sail that isn't itself a reef"
      :bad_sail_list(name) => "the combination {name} needs at least one sail, and none twice"
      :mean_outlasts_gusts(mean, gust) =>
        "mean_seconds ({mean}) may not be more than gust_seconds ({gust})"
    }
  }
}

pub fn load(file: Path) -> Boat { resolve(settings.json_file<BoatFile>(file)) }

// It has each sail that the entry names, just as the inventory has it, and the entry's tables.
spec fn is_as_written(made: Combination, entry: CombinationEntry, inventory: [Sail]) -> Bool {
  made.name == entry.name
    and made.starboard == entry.polar
    and made.port == (entry.port_polar else entry.polar)
    and made.sails.size == entry.sails.size
    and every i, sail in made.sails { sail.name == entry.sails[i] and inventory.has(sail) }
}

fn resolve(file: BoatFile) -> Boat fails Mistake {
  // The claims about the advice go by the Boat, so it has to be the one that the file describes.
  claim if succeeds {
    result.no_go_degrees == file.no_go_degrees
      and result.zigzag_gain_percent == file.zigzag_gain_percent
      and result.usual_leg_miles == file.usual_leg_miles
      and result.mean_seconds == file.mean_seconds
      and result.gust_seconds == file.gust_seconds
      and result.sails == file.sails
      and result.combinations.size == file.combinations.size
      and every i, entry in file.combinations {
        is_as_written(result.combinations[i], entry, file.sails)
      }
  }

  // A reply only names the sails, so a safe combination can't share its name with another.
  claim if succeeds {
    every i, one in result.combinations {
      every j in 0..i { result.combinations[j].name != one.name }
    }
  }

  // Damage goes by name, so it would miss a sail that shared one, or a reef of a reef.
  claim if succeeds {
    every i, one in result.sails {
      every j, other in result.sails {
        (i == j or one.name != other.name) and (one.reef_of != other.name or other.reef_of is none)
      }
    }
  }

  // Damage to a reef is saved under its sail's name, which the next start has to find.
  claim if succeeds { has_whole_sails(result) }

  // Only the gust window's samples are kept, so the mean's have to be among them.
  claim if succeeds { result.mean_seconds <= result.gust_seconds }

  if file.mean_seconds > file.gust_seconds {
    fail :mean_outlasts_gusts(file.mean_seconds, file.gust_seconds)
  }

  if file.sails.size > max_sails { fail :too_many_sails }
  if not (1 <= file.combinations.size <= max_combinations) { fail :wrong_number_of_combinations }
  if first_repeat(file.sails.map(sail => sail.name)) is some(name) { fail :repeated_name(name) }
  if first_repeat(file.combinations.map(entry => entry.name)) is some(name) {
    fail :repeated_name(name)
  }

  for sail in file.sails {
    if sail.reef_of is some(whole) and find_sail(file.sails, whole).reef_of is not none {
      fail :bad_reef(sail.name)
    }
  }

  Boat {
    no_go_degrees: file.no_go_degrees,
    zigzag_gain_percent: file.zigzag_gain_percent,
    usual_leg_miles: file.usual_leg_miles,
    mean_seconds: file.mean_seconds,
    gust_seconds: file.gust_seconds,
    sails: file.sails,
    combinations: file.combinations.map(entry => resolve_combination(entry, file.sails)),
  }
}

fn resolve_combination(entry: CombinationEntry, inventory: [Sail]) -> Combination fails Mistake {
  claim if succeeds { is_as_written(result, entry, inventory) }

  sails = entry.sails.map(name => find_sail(inventory, name))
  if sails.is_empty() or first_repeat(sails.map(sail => sail.cloth())) is not none {
    fail :bad_sail_list(entry.name)
  }

  port = entry.port_polar else entry.polar
  Combination { name: entry.name, sails, starboard: entry.polar, port }
}

fn find_sail(inventory: [Sail], name: Name) -> Sail fails Mistake {
  inventory.first_where(sail => sail.name == name) else fail :unknown_sail(name)
}

fn first_repeat(names: [Name]) -> Name? {
  claim if result is none {
    every i, name in names {
      every j in 0..i { names[j] != name }
    }
  }

  for at, name in names {
    if names[..at].has(name) { return name }
  }

  none
}
