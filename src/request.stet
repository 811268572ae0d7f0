// What the team enters: its sets, its sessions and its race plans.
import json { Json }

// A share of a set's usable tread. A new set has 0% wear, and one with 100% is worn out.
pub type Percent = Decimal(3)
pub type Wear = Percent where 0 <= it <= 100

// Every lap wears a set a little, so a set is new exactly when it has no wear.
pub type WearRate = Percent where 0 < it <= 100

// Even at the smallest wear rate, a set is worn out after this many laps.
const longest_life = 100_000

pub type Laps = Int where 1 <= it <= longest_life
pub type LapsDone = Int where 0 <= it <= longest_life
pub type Rank = Int where it >= 1
pub type SetCount = Int where it >= 0

pub type Name = Line
  where not it.starts_with(" ") and not it.ends_with(" "), "can't begin or end with a space"

type Line = Text where is_line(it), "must be one line of printable text, and not blank"

fn is_line(text: Str) -> Bool {
  not text.is_blank() and not text.char_list().any(char => char.is_unsafe_to_print())
}

pub data Request {
  compounds: List<Compound>,
  sets: List<TireSet>,
  sessions: List<Session> = [],  // In the order that they happen. The race follows the last.
  race_plans: List<RacePlan> = [],
}

pub Request is Json

pub data Compound { name: Name, lap_limit: Laps, wear_per_lap: WearRate }

pub data TireSet {
  name: Name,
  compound: Name,
  lap_limit: Laps? = none,  // The compound's, unless it's given.
  laps_done: LapsDone = 0,
  wear: Wear? = none,  // What `laps_done` costs at the compound's rate, unless it's given.
}

pub data Session {
  name: Name,
  runs: List<Run> = [],             // In the order that they're driven.
  hand_backs: List<HandBack> = [],  // These are due when the session ends.
}

pub data Run {
  name: Name,
  rank: Rank,  // 1 matters most.
  required: Bool = false,
  compound: Name,
  set: Name? = none,  // Any set of the compound, unless it's given.
  laps: Laps,
  new: Bool = false,
  max_start_wear: Wear = 100,
  wear_per_lap: WearRate? = none,  // The compound's, unless it's given.
  fallbacks: List<Fallback> = [],  // Best first.
}

// What a run would settle for. It inherits none of the run's demands.
pub data Fallback {
  compound: Name,
  set: Name? = none,
  laps: Laps,
  new: Bool = false,
  max_start_wear: Wear = 100,
  wear_per_lap: WearRate? = none,
  rank: Rank? = none,  // That of the choice before, unless it's given. It can't be better.
}

pub data HandBack {
  count: SetCount,
  compounds: List<Name>? = none,  // Any compound, unless they're given.
}

// `protected` has no default, since a plan that was left unprotected by mistake could lose its
// sets.
pub data RacePlan { name: Name, protected: Bool, stints: List<Stint> }

pub data Stint {
  compound: Name,
  laps: Laps,
  new: Bool = false,
  max_start_wear: Wear = 100,
  wear_per_lap: WearRate? = none,
}

// Reads a request from JSON. An unknown field is an error, so a misspelled limit isn't ignored.
pub fn Request.from_json(source: [u8]) -> Request fails json.Error {
  json.decode_strict<Request>(source)
}

// The rest of this file says what a request means, for the prover. Wear is in thousandths of a
// percent.

// What a run or a stint asks of a set, and the laps and wear that it adds.
pub spec data Ask { compound: Text, max_start_wear: Int, laps: Int, wear: Int }

internal spec fn Run.ask(self, compounds: [Compound]) -> Ask {
  Ask {
    compound: @compound,
    max_start_wear: if @new { 0 } else { @max_start_wear.units },
    laps: @laps,
    wear: rate_of(compounds, @compound, @wear_per_lap) * @laps,
  }
}

internal spec fn Fallback.ask(self, compounds: [Compound]) -> Ask {
  Ask {
    compound: @compound,
    max_start_wear: if @new { 0 } else { @max_start_wear.units },
    laps: @laps,
    wear: rate_of(compounds, @compound, @wear_per_lap) * @laps,
  }
}

// Choice 0 is the run as it was entered, and choice 1 is its first fallback.
internal spec fn Run.ask_of(self, compounds: [Compound], choice: Int) -> Ask {
  require 0 <= choice <= @fallbacks.size

  if choice == 0 { @ask(compounds) } else { @fallbacks[choice - 1].ask(compounds) }
}

internal spec fn Run.set_of(self, choice: Int) -> Name? {
  require 0 <= choice <= @fallbacks.size

  if choice == 0 { @set } else { @fallbacks[choice - 1].set }
}

internal spec fn Run.rank_of(self, choice: Int) -> Int {
  require 0 <= choice <= @fallbacks.size

  if choice == 0 { return @rank }
  if @fallbacks[choice - 1].rank is some(own) { own } else { @rank_of(choice - 1) }
}

internal spec fn Stint.ask(self, compounds: [Compound]) -> Ask {
  Ask {
    compound: @compound,
    max_start_wear: if @new { 0 } else { @max_start_wear.units },
    laps: @laps,
    wear: rate_of(compounds, @compound, @wear_per_lap) * @laps,
  }
}

pub spec fn TireSet.limit(self, compounds: [Compound]) -> Int {
  if @lap_limit is some(own) { return own }
  at = position_of(compounds, @compound) else return 0
  compounds[at].lap_limit
}

pub spec fn TireSet.wear_on_arrival(self, compounds: [Compound]) -> Int {
  if @wear is some(own) { own.units } else { rate_of(compounds, @compound, none) * @laps_done }
}

pub spec fn HandBack.takes(self, compound: Name) -> Bool {
  @compounds is not some(names) or names.has(compound)
}

spec fn rate_of(compounds: [Compound], compound: Name, own_rate: WearRate?) -> Int {
  if own_rate is some(own) { return own.units }
  at = position_of(compounds, compound) else return 0
  compounds[at].wear_per_lap.units
}

pub spec fn position_of(compounds: [Compound], name: Str) -> Int? {
  compounds.find_where(compound => compound.name == name)
}

pub spec fn is_listed(compounds: [Compound], name: Str) -> Bool {
  position_of(compounds, name) is not none
}

pub spec fn are_distinct(names: [Name]) -> Bool {
  every at in 0..names.size {
    every earlier in 0..at { names[earlier] != names[at] }
  }
}

pub spec fn Request.is_valid(self) -> Bool {
  are_distinct(@compounds.map(compound => compound.name))
    and are_distinct(@sets.map(set => set.name))
    and are_distinct(@sessions.map(session => session.name))
    and are_distinct(@race_plans.map(plan => plan.name))
    and every set in @sets { set.is_valid(@compounds) }
    and every session in @sessions { session.is_valid(@compounds, @sets) }
    and every plan in @race_plans { plan.is_valid(@compounds) }
}

pub spec fn TireSet.is_valid(self, compounds: [Compound]) -> Bool {
  is_listed(compounds, @compound)
    and @laps_done <= @limit(compounds)
    and @wear_on_arrival(compounds) <= 100_000
    and (@laps_done == 0 or @wear_on_arrival(compounds) > 0)
}

pub spec fn Session.is_valid(self, compounds: [Compound], sets: [TireSet]) -> Bool {
  are_distinct(@runs.map(run => run.name))
    and every run in @runs { run.is_valid(compounds, sets) }
    and every due in @hand_backs { due.is_valid(compounds) }
}

pub spec fn Run.is_valid(self, compounds: [Compound], sets: [TireSet]) -> Bool {
  is_listed(compounds, @compound)
    and may_name(sets, @set, @compound)
    and every at, fallback in @fallbacks {
      is_listed(compounds, fallback.compound)
        and may_name(sets, fallback.set, fallback.compound)
        and @rank_of(at) <= @rank_of(at + 1)
    }
}

// A choice names no set, or else one of the team's that's of its compound.
pub spec fn may_name(sets: [TireSet], named: Name?, compound: Str) -> Bool {
  name = named else return true
  sets.find_where(set => set.name == name) is some(at) and sets[at].compound == compound
}

pub spec fn HandBack.is_valid(self, compounds: [Compound]) -> Bool {
  @compounds is not some(names) or every name in names { is_listed(compounds, name) }
}

pub spec fn RacePlan.is_valid(self, compounds: [Compound]) -> Bool {
  @stints.size > 0 and every stint in @stints { is_listed(compounds, stint.compound) }
}
