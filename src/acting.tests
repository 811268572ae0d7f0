// Drives a report's weekend from the request as it was entered, with none of the library's code.
import ./allocation { Condition }
import ./report { DroppedRun, Outing, Report, SetHistory }
import ./request { Compound, HandBack, Percent, RacePlan, Request, Run, Session, Stint }

// A set at some point of the weekend.
pub data Tire { name: Text, compound: Text, lap_limit: Int, laps: Int, wear: Percent }

fn Tire.condition(self) -> Condition { Condition { laps: @laps, wear: @wear } }

// The wear that each run and each plan's stints begin with, or none for those that have no tires.
pub data Ending { run_wear: List<Percent?>, plan_wear: List<List<Percent>?> }

fn compound_of(entered: Request, name: Str) -> Compound {
  entered.compounds.first_where(compound => compound.name == name) else panic("it's listed")
}

pub fn arrivals(entered: Request) -> List<Tire> {
  entered.sets.map(set => {
    compound = compound_of(entered, set.compound)
    Tire {
      name: set.name,
      compound: set.compound,
      lap_limit: set.lap_limit else compound.lap_limit,
      laps: set.laps_done,
      wear: set.wear else (compound.wear_per_lap * set.laps_done),
    }
  })
}

pub fn as_stint(run: Run) -> Stint {
  Stint {
    compound: run.compound,
    laps: run.laps,
    new: run.new,
    max_start_wear: run.max_start_wear,
    wear_per_lap: run.wear_per_lap,
  }
}

// Returns the set after the laps, or none if it doesn't suit them.
pub fn drive(entered: Request, tire: Tire, wanted: Stint) -> Tire? {
  rate = wanted.wear_per_lap else compound_of(entered, wanted.compound).wear_per_lap
  driven = Tire { ..tire, laps: tire.laps + wanted.laps, wear: tire.wear + rate * wanted.laps }
  if tire.compound != wanted.compound { return none }
  if tire.wear > wanted.max_start_wear or (wanted.new and tire.wear != 0) { return none }
  if driven.laps > tire.lap_limit or driven.wear > 100 { return none }
  driven
}

pub fn takes(due: HandBack, compound: Str) -> Bool {
  due.compounds is not some(names) or names.has(compound)
}

// Acts out the report's choices, and expects each to be allowed. It writes down what happens, and
// expects the report to say exactly that.
pub fn act_out(entered: Request, shown: Report) -> Ending {
  var acting = Acting.new(entered, shown)
  var run_wear = List<Percent?>()
  for session in entered.sessions {
    for run in session.runs { run_wear.push(acting.drive_run(session, run)) }
    for due in session.hand_backs { acting.hand_back(session, due) }
  }

  for plan in entered.race_plans { acting.race(plan) }
  expect shown == acting.log

  plan_wear =
    shown.race_plans.map(plan => plan.stints.map(stints => stints.map(stint => stint.start.wear)))
  Ending { run_wear, plan_wear }
}

// `held` has the sets that the team still has, by name.
type Acting { entered: read Request, shown: read Report, held: Map<Text, Tire>, log: Report }

fn Acting.new(entered: Request, shown: Report) -> Acting {
  sets = arrivals(entered).map(tire => SetHistory {
    name: tire.name,
    compound: tire.compound,
    lap_limit: tire.lap_limit,
    outings: [],
    handed_back_after: none,
    end: tire.condition(),
  })

  is_exhaustive = shown.is_exhaustive
  log = Report { sets, hand_backs: [], race_plans: [], dropped: [], is_exhaustive }
  Acting { entered, shown, held: Map.of(arrivals(entered), tire => (tire.name, tire)), log }
}

fn Acting.history(self, name: Str) -> edit SetHistory {
  @log.sets.first_where(set => set.name == name) else panic("{name} was entered")
}

// Returns the wear that the run began with, or none if it was dropped.
fn Acting.drive_run(edit self, session: Session, run: Run) -> Percent? {
  for dropped in @shown.dropped {
    if dropped.session != session.name or dropped.run != run.name { continue }
    expect not run.required
    @log.dropped.push(DroppedRun { ..dropped, rank: run.rank })
    return none
  }

  set = @shown.sets.first_where(
    set => set.outings.any(outing => outing.session == session.name and outing.run == run.name)
  ) else panic("{run.name} is neither driven nor dropped")
  tire = @held.swap_remove(set.name) else panic("{set.name} runs after it was handed back")
  driven = drive(@entered, tire, as_stint(run)) else panic("{set.name} doesn't suit {run.name}")
  @held[set.name] = driven

  edit history = @history(set.name)
  history.end = driven.condition()
  history.outings.push(Outing {
    session: session.name,
    run: run.name,
    start: tire.condition(),
    end: history.end,
  })

  tire.wear
}

fn Acting.hand_back(edit self, session: Session, due: HandBack) {
  sets = @shown.hand_backs[@log.hand_backs.size].sets
  expect sets.size == due.count
  for name in sets {
    tire = @held.swap_remove(name) else panic("{name} is handed back twice")
    expect takes(due, tire.compound)
    @history(name).handed_back_after = session.name
  }

  @log.hand_backs.push(report.HandBack { after_session: session.name, sets })
}

fn Acting.race(edit self, plan: RacePlan) {
  var raced = report.RacePlan { name: plan.name, is_protected: plan.protected, stints: none }
  if @shown.race_plans[@log.race_plans.size].stints is some(stints) {
    expect Set.of(stints.map(stint => stint.set)).size == plan.stints.size
    raced.stints = List.filled_by(stints.size, at => @stint(stints[at].set, plan.stints[at]))
  }

  expect raced.stints is not none or not plan.protected
  @log.race_plans.push(raced)
}

fn Acting.stint(self, set: Str, wanted: Stint) -> report.Stint {
  tire = @held.get(set) else panic("{set} races after it was handed back")
  driven = drive(@entered, tire, wanted) else panic("{set} doesn't suit its stint")
  report.Stint { set, start: tire.condition(), end: driven.condition() }
}
