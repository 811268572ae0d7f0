// What the team enters: its sets, its sessions and its race plans.
import json { Json }

// A share of a set's usable tread. A new set has 0% wear, and one with 100% is worn out.
pub type Percent = Decimal(3)
pub type Wear = Percent where 0 <= it <= 100

// Every lap wears a set a little, so a set is new exactly when it has no wear.
pub type WearRate = Percent where 0 < it <= 100

// Even at the smallest wear rate, a set is worn out after this many laps.
const longest_life = 100_000

pub type Laps = Int where 1 <= it <= longest_life
pub type LapsDone = Int where 0 <= it <= longest_life
pub type Rank = Int where it >= 1
pub type SetCount = Int where it >= 0

pub type Name = Text where is_name(it), "must be one line of printable text, and not blank"

fn is_name(text: Str) -> Bool {
  not text.is_blank() and not text.char_list().any(char => char.is_unsafe_to_print())
}

pub data Request {
  compounds: List<Compound>,
  sets: List<TireSet>,
  sessions: List<Session> = [],  // In the order that they happen. The race follows the last.
  race_plans: List<RacePlan> = [],
}

pub Request is Json

pub data Compound { name: Name, lap_limit: Laps, wear_per_lap: WearRate }

pub data TireSet {
  name: Name,
  compound: Name,
  lap_limit: Laps? = none,  // The compound's, unless it's given.
  laps_done: LapsDone = 0,
  wear: Wear? = none,  // What `laps_done` costs at the compound's rate, unless it's given.
}

pub data Session {
  name: Name,
  runs: List<Run> = [],             // In the order that they're driven.
  hand_backs: List<HandBack> = [],  // These are due when the session ends.
}

pub data Run {
  name: Name,
  rank: Rank,  // 1 matters most.
  required: Bool = false,
  compound: Name,
  laps: Laps,
  new: Bool = false,
  max_start_wear: Wear = 100,
  wear_per_lap: WearRate? = none,  // The compound's, unless it's given.
}

pub data HandBack {
  count: SetCount,
  compounds: List<Name>? = none,  // Any compound, unless they're given.
}

// `protected` has no default, since a plan that was left unprotected by mistake could lose its
// sets.
pub data RacePlan { name: Name, protected: Bool, stints: List<Stint> }

pub data Stint {
  compound: Name,
  laps: Laps,
  new: Bool = false,
  max_start_wear: Wear = 100,
  wear_per_lap: WearRate? = none,
}

// Reads a request from JSON. An unknown field is an error, so a misspelled limit isn't ignored.
pub fn Request.from_json(source: [u8]) -> Request { json.decode_strict<Request>(source) }
