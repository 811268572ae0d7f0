// A request that has been checked, with its defaults filled in and its runs in one timeline.
import ./request {
  Ask, Laps, LapsDone, Name, Percent, Rank, Request, SetCount, Wear, WearRate, are_distinct,
  is_listed, position_of,
}

pub const worn_out: Percent = 100

// Sets, runs, hand-backs and plans are known elsewhere by their positions in these lists.
pub data Weekend {
  compounds: List<Text>,
  sets: List<TireSet>,
  sessions: List<Text>,
  runs: List<Run>,  // In the order that they're driven.
  hand_backs: List<HandBack>,
  plans: List<RacePlan>,
}

pub data TireSet {
  id: Size,  // Its position among the weekend's sets.
  name: Text,
  compound: Size,
  lap_limit: Laps,
  laps_done: LapsDone,
  wear: Wear,
} where laps_done <= lap_limit

// What a run or a stint asks of a set, and the laps and wear that it adds.
pub data Need {
  compound: Size,
  set: Size? = none,  // The only set that will do, if a run's choice names one.
  max_start_wear: Wear,
  laps: Laps,
  wear: AddedWear,
}

pub type AddedWear = Percent where 0 < it <= 10_000_000

pub data Run { name: Text, session: Size, is_required: Bool, choices: List<Choice> }
  where choices.size > 0

// One way to drive a run. Choice 0 is the run as it was entered.
pub data Choice { rank: Rank, need: Need }

pub data HandBack { after_session: Size, count: SetCount, compounds: List<Size> }
pub data RacePlan { name: Text, is_protected: Bool, stints: List<Need> }

// A mistake in a request.
pub type Invalid =
  | repeated_name(kind: Text, name: Text)
  | unknown_compound(name: Text)
  | already_over_limit(set: Text)
  | laps_without_wear(set: Text)
  | no_stints(plan: Text)
  | rank_improves(session: Text, run: Text, fallback: Size)
  | unknown_set(session: Text, run: Text, set: Text)
  | set_of_other_compound(session: Text, run: Text, set: Text)

pub Invalid is Shown {
  fn text(self) -> Text {
    match self {
      :repeated_name(kind, name) => "more than one {kind} is named \"{name}\""
      :unknown_compound(name) => "no compound is named \"{name}\""
      :already_over_limit(set) => "set \"{set}\" is already past its lap limit or 100% wear"
      :laps_without_wear(set) => "set \"{set}\" has done laps, so its wear can't be 0"
      :no_stints(plan) => "race plan \"{plan}\" has no stints"
      :rank_improves(session, run, fallback) => "fallback {fallback} of run \"{run}\" of {session} has a better rank than the choice before it"
      :unknown_set(session, run, set) =>
        "run \"{run}\" of {session} names set \"{set}\", which isn't one of the team's"
      :set_of_other_compound(session, run, set) =>
        "run \"{run}\" of {session} names set \"{set}\", which is of another compound"
    }
  }
}

pub fn Weekend.of(entered: Request) -> Weekend {
  claim succeeds == entered.is_valid()
  claim if succeeds { result.is_as_entered(entered) }

  compounds = entered.compounds
  check_unique("compound", compounds.map(compound => compound.name))
  check_unique("set", entered.sets.map(set => set.name))
  check_unique("session", entered.sessions.map(session => session.name))
  check_unique("race plan", entered.race_plans.map(plan => plan.name))

  var runs = List<Run>(), hand_backs = List<HandBack>()
  for at, session in entered.sessions {
    // The sessions that are done had no mistake.
    invariant every done in 0..at { entered.sessions[done].is_valid(compounds, entered.sets) }

    // The runs so far are those of the sessions that are done.
    invariant has_runs_of(runs, entered, at)

    // Like the runs, the hand-backs so far are those of the sessions that are done.
    invariant has_hand_backs_of(hand_backs, entered, at)

    // A mistake in one run is a mistake in the request.
    prove if entered.is_valid() {
      every run in session.runs { run.is_valid(compounds, entered.sets) }
    }

    check_unique("run of {session.name}", session.runs.map(run => run.name))
    runs += session.runs.map(run => run_of(compounds, entered.sets, run, at, session.name))
    hand_backs += session.hand_backs.map(due => hand_back_of(compounds, due, at))
  }

  Weekend {
    compounds: compounds.map(compound => compound.name),
    sets: List.filled_by(entered.sets.size, id => set_of(compounds, entered.sets[id], id)),
    sessions: entered.sessions.map(session => session.name),
    runs,
    hand_backs,
    plans: entered.race_plans.map(plan => plan_of(compounds, plan)),
  }
}

fn check_unique(kind: Str, names: [Name]) {
  claim succeeds == are_distinct(names)

  var seen = Set<Text>()
  for name in names {
    if not seen.add(name) { fail Invalid.repeated_name(kind, name) }
  }
}

fn find_compound(compounds: [request.Compound], name: Str) -> Size {
  claim succeeds == is_listed(compounds, name)
  claim if succeeds { position_of(compounds, name) is some(at) and at == result }

  compounds.find_where(compound => compound.name == name) else fail Invalid.unknown_compound(name)
}

fn set_of(compounds: [request.Compound], set: request.TireSet, id: Size) -> TireSet {
  claim succeeds == set.is_valid(compounds)
  claim if succeeds { result.is_as_entered(compounds, set, id) }

  compound = find_compound(compounds, set.compound)
  lap_limit = set.lap_limit else compounds[compound].lap_limit
  wear: Percent = set.wear else (compounds[compound].wear_per_lap * set.laps_done)
  if set.laps_done > lap_limit or wear > worn_out { fail Invalid.already_over_limit(set.name) }
  if set.laps_done > 0 and wear == 0 { fail Invalid.laps_without_wear(set.name) }

  TireSet { id, name: set.name, compound, lap_limit, laps_done: set.laps_done, wear }
}

// What a choice or a stint says about laps and wear, as it was entered.
type Terms { laps: Laps, new: Bool, max_start_wear: Wear, wear_per_lap: WearRate? }

fn need_of(compounds: [request.Compound], compound: Size, set: Size?, terms: Terms) -> Need {
  require compound < compounds.size

  rate = terms.wear_per_lap else compounds[compound].wear_per_lap
  Need {
    compound,
    set,
    max_start_wear: if terms.new { 0 } else { terms.max_start_wear },
    laps: terms.laps,
    wear: rate * terms.laps,
  }
}

// Finds the set that one of a run's choices names, if it names any.
fn find_set(sets: [request.TireSet], named: Name?, compound: Str, session: Str, run: Str) -> Size? {
  claim succeeds == request.may_name(sets, named, compound)
  claim if succeeds { is_set_named(sets, result, named) }

  name = try named
  at = sets.find_where(set => set.name == name) else fail Invalid.unknown_set(session, run, name)
  if sets[at].compound != compound { fail Invalid.set_of_other_compound(session, run, name) }
  at
}

fn run_of(
  compounds: [request.Compound],
  sets: [request.TireSet],
  run: request.Run,
  session: Size,
  session_name: Str,
) -> Run {
  claim succeeds == run.is_valid(compounds, sets)
  claim if succeeds { result.is_as_entered(compounds, sets, run, session) }

  var choices = List<Choice>(), rank = run.rank
  for at in 0..=run.fallbacks.size {
    invariant choices.size == at
    invariant rank == run.rank_of(max(at - 1, 0))
    invariant every done, choice in choices { choice.is_as_entered(compounds, sets, run, done) }

    // The choices that are done had no mistake.
    invariant at == 0 or request.may_name(sets, run.set, run.compound)
    invariant every done in 0..at - 1 {
      request.may_name(sets, run.fallbacks[done].set, run.fallbacks[done].compound)
    }

    entered = entered_choice(run, at)
    if entered.rank is some(own) {
      if own < rank { fail Invalid.rank_improves(session_name, run.name, at) }
      rank = own
    }

    compound = find_compound(compounds, entered.compound)
    set = find_set(sets, entered.set, entered.compound, session_name, run.name)
    choices.push(Choice { rank, need: need_of(compounds, compound, set, entered.terms) })
  }

  Run { name: run.name, session, is_required: run.required, choices }
}

// The request has a run's first choice among the run's own fields, and the rest as its fallbacks.
type EnteredChoice { rank: Rank?, compound: Name, set: Name?, terms: Terms }

fn entered_choice(run: request.Run, at: Size) -> EnteredChoice {
  require at <= run.fallbacks.size

  if at == 0 {
    request.Run { rank, compound, set, laps, new, max_start_wear, wear_per_lap, .. } = run
    EnteredChoice { rank, compound, set, terms: Terms { laps, new, max_start_wear, wear_per_lap } }
  } else {
    request.Fallback { rank, compound, set, laps, new, max_start_wear, wear_per_lap } =
      run.fallbacks[at - 1]
    EnteredChoice { rank, compound, set, terms: Terms { laps, new, max_start_wear, wear_per_lap } }
  }
}

fn hand_back_of(compounds: [request.Compound], due: request.HandBack, session: Size) -> HandBack {
  claim succeeds == due.is_valid(compounds)
  claim if succeeds and are_distinct(compounds.map(compound => compound.name)) {
    result.is_as_entered(compounds, due, session)
  }

  names = due.compounds else compounds.map(compound => compound.name)
  HandBack {
    after_session: session,
    count: due.count,
    compounds: names.map(name => find_compound(compounds, name)),
  }
}

fn plan_of(compounds: [request.Compound], plan: request.RacePlan) -> RacePlan {
  claim succeeds == plan.is_valid(compounds)
  claim if succeeds { result.is_as_entered(compounds, plan) }

  if plan.stints.is_empty() { fail Invalid.no_stints(plan.name) }
  stints = plan.stints.map(stint => stint_of(compounds, stint))
  RacePlan { name: plan.name, is_protected: plan.protected, stints }
}

fn stint_of(compounds: [request.Compound], stint: request.Stint) -> Need {
  claim succeeds == is_listed(compounds, stint.compound)
  claim if succeeds {
    result.is_as_entered(compounds, stint.ask(compounds)) and result.set is none
  }

  request.Stint { compound, laps, new, max_start_wear, wear_per_lap } = stint
  terms = Terms { laps, new, max_start_wear, wear_per_lap }
  need_of(compounds, find_compound(compounds, compound), none, terms)
}

// The rest of this file says, for the prover, that a weekend has all that was entered, in the same
// order, and nothing else.

pub spec fn Weekend.is_as_entered(self, entered: Request) -> Bool {
  compounds = entered.compounds
  @compounds.size == compounds.size
    and @sets.size == entered.sets.size
    and @sessions.size == entered.sessions.size
    and @plans.size == entered.race_plans.size
    and every at, name in @compounds { name == compounds[at].name }
    and every at, set in @sets { set.is_as_entered(compounds, entered.sets[at], at) }
    and every at, name in @sessions { name == entered.sessions[at].name }
    and every at, plan in @plans { plan.is_as_entered(compounds, entered.race_plans[at]) }
    and has_runs_of(@runs, entered, entered.sessions.size)
    and has_hand_backs_of(@hand_backs, entered, entered.sessions.size)
}

pub spec fn has_runs_of(runs: [Run], entered: Request, session_count: Int) -> Bool {
  require 0 <= session_count <= entered.sessions.size

  runs.size == runs_before(entered, session_count) and every session in 0..session_count {
    every at, run in entered.sessions[session].runs {
      runs.get(runs_before(entered, session) + at) is some(kept)
        and kept.is_as_entered(entered.compounds, entered.sets, run, session)
    }
  }
}

pub spec fn has_hand_backs_of(
  hand_backs: [HandBack],
  entered: Request,
  session_count: Int,
) -> Bool {
  require 0 <= session_count <= entered.sessions.size

  hand_backs.size == hand_backs_before(entered, session_count)
    and every session in 0..session_count {
      every at, due in entered.sessions[session].hand_backs {
        hand_backs.get(hand_backs_before(entered, session) + at) is some(kept)
          and kept.is_as_entered(entered.compounds, due, session)
      }
    }
}

pub spec fn runs_before(entered: Request, session: Int) -> Int {
  require 0 <= session <= entered.sessions.size
  claim result >= 0

  if session == 0 { return 0 }
  runs_before(entered, session - 1) + entered.sessions[session - 1].runs.size
}

pub spec fn hand_backs_before(entered: Request, session: Int) -> Int {
  require 0 <= session <= entered.sessions.size
  claim result >= 0

  if session == 0 { return 0 }
  hand_backs_before(entered, session - 1) + entered.sessions[session - 1].hand_backs.size
}

pub spec fn TireSet.is_as_entered(
  self,
  compounds: [request.Compound],
  set: request.TireSet,
  at: Int,
) -> Bool {
  @id == at
    and @name == set.name
    and is_named(compounds, @compound, set.compound)
    and @lap_limit == set.limit(compounds)
    and @laps_done == set.laps_done
    and @wear.units == set.wear_on_arrival(compounds)
}

pub spec fn Need.is_as_entered(self, compounds: [request.Compound], ask: Ask) -> Bool {
  is_named(compounds, @compound, ask.compound)
    and @max_start_wear.units == ask.max_start_wear
    and @laps == ask.laps
    and @wear.units == ask.wear
}

pub spec fn Run.is_as_entered(
  self,
  compounds: [request.Compound],
  sets: [request.TireSet],
  run: request.Run,
  session: Int,
) -> Bool {
  @name == run.name
    and @session == session
    and @is_required == run.required
    and @choices.size == run.fallbacks.size + 1
    and every at, choice in @choices { choice.is_as_entered(compounds, sets, run, at) }
}

pub spec fn Choice.is_as_entered(
  self,
  compounds: [request.Compound],
  sets: [request.TireSet],
  run: request.Run,
  at: Int,
) -> Bool {
  0 <= at <= run.fallbacks.size
    and @rank == run.rank_of(at)
    and @need.is_as_entered(compounds, run.ask_of(compounds, at))
    and is_set_named(sets, @need.set, run.set_of(at))
}

pub spec fn HandBack.is_as_entered(
  self,
  compounds: [request.Compound],
  due: request.HandBack,
  session: Int,
) -> Bool {
  @after_session == session
    and @count == due.count
    and every at, compound in compounds { @compounds.has(at) == due.takes(compound.name) }
}

pub spec fn RacePlan.is_as_entered(
  self,
  compounds: [request.Compound],
  plan: request.RacePlan,
) -> Bool {
  @name == plan.name
    and @is_protected == plan.protected
    and @stints.size == plan.stints.size
    and every at, need in @stints {
      need.is_as_entered(compounds, plan.stints[at].ask(compounds)) and need.set is none
    }
}

spec fn is_named(compounds: [request.Compound], at: Int, name: Str) -> Bool {
  0 <= at < compounds.size and compounds[at].name == name
}

spec fn is_set_named(sets: [request.TireSet], id: Size?, named: Name?) -> Bool {
  at = id else return named is none
  at < sets.size and named == sets[at].name
}
