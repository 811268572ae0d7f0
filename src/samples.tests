// Short ways to write requests in tests.
import ./allocation { Drive }
import ./request {
  Compound, Fallback, HandBack, Laps, Name, RacePlan, Rank, Request, Run, Session, SetCount, Stint,
  TireSet,
}

// Each set's name starts with S for soft, H for hard, or U for a soft one that has done 5 laps.
pub fn sample_request(
  sets: Str,
  take sessions: List<Session>,
  take race_plans: List<RacePlan> = [],
) -> Request {
  Request {
    compounds: [
      Compound { name: "soft", lap_limit: 20, wear_per_lap: 4 },
      Compound { name: "hard", lap_limit: 40, wear_per_lap: 2 },
    ],
    sets: sets.words().map(name => TireSet {
      name,
      compound: if name.starts_with("H") { "hard" } else { "soft" },
      laps_done: if name.starts_with("U") { 5 } else { 0 },
    }),
    sessions,
    race_plans,
  }
}

const grand_prix_json: [u8] = embed "../examples/grand_prix.json"

pub fn grand_prix() -> Request { Request.from_json(grand_prix_json) }

// A weekend that has one session, and no hand-backs or plans.
pub fn practice(sets: Str, take runs: List<Run>) -> Request {
  sample_request(sets, [session("FP1", runs)])
}

pub fn session(name: Str, take runs: List<Run>, hand_back: SetCount = 0) -> Session {
  Session {
    name,
    runs,
    hand_backs: if hand_back > 0 { [HandBack { count: hand_back }] } else { [] },
  }
}

pub fn soft_run(
  name: Str,
  rank: Rank,
  laps: Laps,
  new: Bool = false,
  required: Bool = false,
  take set: Name? = none,
) -> Run {
  Run { name, rank, required, compound: "soft", set, laps, new }
}

pub fn fallback(compound: Str, laps: Laps, rank: Rank? = none) -> Fallback {
  Fallback { compound, laps, rank }
}

pub fn falling_back(take run: Run, take fallbacks: List<Fallback>) -> Run {
  Run { ..run, fallbacks }
}

pub fn stint(compound: Str, laps: Laps, new: Bool = false) -> Stint {
  Stint { compound, laps, new }
}

pub fn race_plan(name: Str, take stints: List<Stint>, protected: Bool = true) -> RacePlan {
  RacePlan { name, protected, stints }
}

// Drives each run's first choice on the given set, or drops the run for none.
pub fn first_choices(sets: [Size?]) -> List<Drive?> {
  sets.map(given => given.map(set => Drive { choice: 0, set }))
}
