// A request that has been checked, with its defaults filled in and its runs in one timeline.
import ./request { Laps, LapsDone, Percent, Rank, Request, SetCount, Wear }

pub const worn_out: Percent = 100

// Sets, runs, hand-backs and plans are known elsewhere by their positions in these lists.
pub data Weekend {
  compounds: List<Text>,
  sets: List<TireSet>,
  sessions: List<Text>,
  runs: List<Run>,  // In the order that they're driven.
  hand_backs: List<HandBack>,
  plans: List<RacePlan>,
}

pub data TireSet { name: Text, compound: Size, lap_limit: Laps, laps_done: LapsDone, wear: Wear }
  where laps_done <= lap_limit

// What a run or a stint asks of a set, and the laps and wear that it adds.
pub data Need { compound: Size, max_start_wear: Wear, laps: Laps, wear: AddedWear }
pub type AddedWear = Percent where 0 < it <= 10_000_000

pub data Run { name: Text, session: Size, rank: Rank, is_required: Bool, need: Need }
pub data HandBack { after_session: Size, count: SetCount, compounds: List<Size> }
pub data RacePlan { name: Text, is_protected: Bool, stints: List<Need> }

// A mistake in a request.
pub type Invalid =
  | repeated_name(kind: Text, name: Text)
  | unknown_compound(name: Text)
  | already_over_limit(set: Text)
  | laps_without_wear(set: Text)
  | no_stints(plan: Text)

pub Invalid is Shown {
  fn text(self) -> Text {
    match self {
      :repeated_name(kind, name) => "more than one {kind} is named \"{name}\""
      :unknown_compound(name) => "no compound is named \"{name}\""
      :already_over_limit(set) => "set \"{set}\" is already past its lap limit or 100% wear"
      :laps_without_wear(set) => "set \"{set}\" has done laps, so its wear can't be 0"
      :no_stints(plan) => "race plan \"{plan}\" has no stints"
    }
  }
}

pub fn Weekend.of(entered: Request) -> Weekend {
  compounds = entered.compounds
  check_unique("compound", compounds.map(compound => compound.name))
  check_unique("set", entered.sets.map(set => set.name))
  check_unique("session", entered.sessions.map(session => session.name))
  check_unique("race plan", entered.race_plans.map(plan => plan.name))

  var runs = List<Run>(), hand_backs = List<HandBack>()
  for at, session in entered.sessions {
    check_unique("run of {session.name}", session.runs.map(run => run.name))
    for run in session.runs { runs.push(run_of(compounds, run, at)) }
    for due in session.hand_backs { hand_backs.push(hand_back_of(compounds, due, at)) }
  }

  Weekend {
    compounds: compounds.map(compound => compound.name),
    sets: entered.sets.map(set => set_of(compounds, set)),
    sessions: entered.sessions.map(session => session.name),
    runs,
    hand_backs,
    plans: entered.race_plans.map(plan => plan_of(compounds, plan)),
  }
}

fn check_unique(kind: Str, names: [request.Name]) {
  var seen = Set<Text>()
  for name in names {
    if not seen.add(name) { fail Invalid.repeated_name(kind, name) }
  }
}

fn find_compound(compounds: [request.Compound], name: Str) -> Size {
  compounds.find_where(compound => compound.name == name) else fail Invalid.unknown_compound(name)
}

fn set_of(compounds: [request.Compound], set: request.TireSet) -> TireSet {
  compound = find_compound(compounds, set.compound)
  lap_limit = set.lap_limit else compounds[compound].lap_limit
  wear: Percent = set.wear else (compounds[compound].wear_per_lap * set.laps_done)
  if set.laps_done > lap_limit or wear > worn_out { fail Invalid.already_over_limit(set.name) }
  if set.laps_done > 0 and wear == 0 { fail Invalid.laps_without_wear(set.name) }

  TireSet { name: set.name, compound, lap_limit, laps_done: set.laps_done, wear }
}

fn need_of(compounds: [request.Compound], stint: request.Stint) -> Need {
  compound = find_compound(compounds, stint.compound)
  rate = stint.wear_per_lap else compounds[compound].wear_per_lap
  Need {
    compound,
    max_start_wear: if stint.new { 0 } else { stint.max_start_wear },
    laps: stint.laps,
    wear: rate * stint.laps,
  }
}

fn run_of(compounds: [request.Compound], run: request.Run, session: Size) -> Run {
  stint = request.Stint {
    compound: run.compound,
    laps: run.laps,
    new: run.new,
    max_start_wear: run.max_start_wear,
    wear_per_lap: run.wear_per_lap,
  }

  need = need_of(compounds, stint)
  Run { name: run.name, session, rank: run.rank, is_required: run.required, need }
}

fn hand_back_of(compounds: [request.Compound], due: request.HandBack, session: Size) -> HandBack {
  names = due.compounds else compounds.map(compound => compound.name)
  HandBack {
    after_session: session,
    count: due.count,
    compounds: names.map(name => find_compound(compounds, name)),
  }
}

fn plan_of(compounds: [request.Compound], plan: request.RacePlan) -> RacePlan {
  if plan.stints.is_empty() { fail Invalid.no_stints(plan.name) }
  stints = plan.stints.map(stint => need_of(compounds, stint))
  RacePlan { name: plan.name, is_protected: plan.protected, stints }
}
