// Drives a report's weekend from the request as it was entered, with none of the library's code.
import ./allocation { Condition }
import ./planner { Refusal }
import ./report { DroppedRun, FallbackRun, Outing, Report, SetHistory, TriedChoice }
import ./request { Compound, HandBack, Percent, RacePlan, Request, Run, Session, Stint }

// A set at some point of the weekend.
pub data Tire { name: Text, compound: Text, lap_limit: Int, laps: Int, wear: Percent }

fn Tire.condition(self) -> Condition { Condition { laps: @laps, wear: @wear } }

// The choice that a run got, and the wear that it began with.
pub data Start { choice: Size, wear: Percent }

// How each run starts, and the wear that each plan's stints begin with, or none for those that have
// no tires.
pub data Ending { starts: List<Start?>, plan_wear: List<List<Percent>?> }

fn compound_of(entered: Request, name: Str) -> Compound {
  entered.compounds.first_where(compound => compound.name == name) else panic("it's listed")
}

pub fn arrivals(entered: Request) -> List<Tire> {
  entered.sets.map(set => {
    compound = compound_of(entered, set.compound)
    Tire {
      name: set.name,
      compound: set.compound,
      lap_limit: set.lap_limit else compound.lap_limit,
      laps: set.laps_done,
      wear: set.wear else (compound.wear_per_lap * set.laps_done),
    }
  })
}

pub data Choice { rank: Int, wanted: Stint, set: Text? }

pub fn choices_of(run: Run) -> List<Choice> {
  first = Stint {
    compound: run.compound,
    laps: run.laps,
    new: run.new,
    max_start_wear: run.max_start_wear,
    wear_per_lap: run.wear_per_lap,
  }

  var choices: List<Choice> = [Choice { rank: run.rank, wanted: first, set: run.set }]
  var rank: Int = run.rank
  for fallback in run.fallbacks {
    if fallback.rank is some(own) { rank = own }
    wanted = Stint {
      compound: fallback.compound,
      laps: fallback.laps,
      new: fallback.new,
      max_start_wear: fallback.max_start_wear,
      wear_per_lap: fallback.wear_per_lap,
    }

    choices.push(Choice { rank, wanted, set: fallback.set })
  }

  choices
}

// A choice of the run that's at `at` among all of the weekend's.
pub data Bid {
  at: Size,
  session: Size,
  run: Run,
  choice: Size,
  rank: Int,
  wanted: Stint,
  set: Text?,
}

// Lists every choice in the order of their turns.
pub fn bids_of(entered: Request) -> List<Bid> {
  var bids = List<Bid>(), at: Size = 0
  for session, held in entered.sessions {
    for run in held.runs {
      for choice, Choice { rank, wanted, set } in choices_of(run) {
        bids.push(Bid { at, session, run, choice, rank, wanted, set })
      }

      at += 1
    }
  }

  bids.sorted_by(bid => (bid.rank, bid.at, bid.choice))
}

// Lists the reasons that the report gives for the run's refused choices.
pub fn reasons_given(shown: Report, session: Str, run: Str) -> List<Refusal> {
  if shown.fallbacks.first_where(each => each.session == session and each.run == run)
      is some(missed) {
    return missed.tried.filter_map(each => if each.result is :refused(reason) {
      some(reason)
    } else {
      none
    })
  }

  shown.dropped.filter(each => each.session == session and each.run == run).map(each => each.reason)
}

// Returns the set after the laps, or none if it doesn't suit them, or isn't the one named.
pub fn drive(entered: Request, tire: Tire, wanted: Stint, named: Text? = none) -> Tire? {
  if named is some(name) and name != tire.name { return none }
  rate = wanted.wear_per_lap else compound_of(entered, wanted.compound).wear_per_lap
  driven = Tire { ..tire, laps: tire.laps + wanted.laps, wear: tire.wear + rate * wanted.laps }
  if tire.compound != wanted.compound { return none }
  if tire.wear > wanted.max_start_wear or (wanted.new and tire.wear != 0) { return none }
  if driven.laps > tire.lap_limit or driven.wear > 100 { return none }
  driven
}

pub fn takes(due: HandBack, compound: Str) -> Bool {
  due.compounds is not some(names) or names.has(compound)
}

// Acts out the report's choices, and expects each to be allowed. It writes down what happens, and
// expects the report to say exactly that.
pub fn act_out(entered: Request, shown: Report) -> Ending {
  var acting = Acting.new(entered, shown)
  var starts = List<Start?>()
  for session in entered.sessions {
    for run in session.runs { starts.push(acting.drive_run(session, run)) }
    for due in session.hand_backs { acting.hand_back(session, due) }
  }

  for plan in entered.race_plans { acting.race(plan) }
  expect shown == acting.log

  plan_wear =
    shown.race_plans.map(plan => plan.stints.map(stints => stints.map(stint => stint.start.wear)))
  Ending { starts, plan_wear }
}

// `held` has the sets that the team still has, by name.
type Acting { entered: read Request, shown: read Report, held: Map<Text, Tire>, log: Report }

fn Acting.new(entered: Request, shown: Report) -> Acting {
  sets = arrivals(entered).map(tire => SetHistory {
    name: tire.name,
    compound: tire.compound,
    lap_limit: tire.lap_limit,
    outings: [],
    handed_back_after: none,
    end: tire.condition(),
  })

  is_exhaustive = shown.is_exhaustive
  log = Report { sets, hand_backs: [], race_plans: [], dropped: [], is_exhaustive }
  Acting { entered, shown, held: Map.of(arrivals(entered), tire => (tire.name, tire)), log }
}

fn Acting.history(self, name: Str) -> edit SetHistory {
  @log.sets.first_where(set => set.name == name) else panic("{name} was entered")
}

// The run gets the choice after those that the report refuses. Returns none if that leaves none.
fn Acting.drive_run(edit self, session: Session, run: Run) -> Start? {
  choices = choices_of(run)
  reasons = reasons_given(@shown, session.name, run.name)
  var tried = List.filled_by(reasons.size, at => TriedChoice {
    rank: choices[at].rank,
    result: :refused(reasons[at]),
  })

  var start: Start? = none
  if choices.get(reasons.size) is some(granted) {
    tire = @drive_choice(session, run, reasons.size)
    tried.push(TriedChoice { rank: granted.rank, result: :driven(tire.name) })
    start = Start { choice: reasons.size, wear: tire.wear }
  } else {
    expect not run.required
    @log.dropped.push(DroppedRun {
      session: session.name,
      run: run.name,
      rank: run.rank,
      reason: reasons[0],
    })
  }

  if tried.size > 1 {
    @log.fallbacks.push(FallbackRun { session: session.name, run: run.name, tried })
  }

  start
}

// Returns the run's set as it was at the start.
fn Acting.drive_choice(edit self, session: Session, run: Run, choice: Size) -> Tire {
  set = @shown.sets.first_where(
    set => set.outings.any(outing => outing.session == session.name and outing.run == run.name)
  ) else panic("{run.name} is neither driven nor dropped")
  tire = @held.swap_remove(set.name) else panic("{set.name} runs after it was handed back")
  asked = choices_of(run)[choice]
  driven =
    drive(@entered, tire, asked.wanted, asked.set) else panic("{set.name} doesn't suit {run.name}")
  @held[set.name] = driven

  edit history = @history(set.name)
  history.end = driven.condition()
  history.outings.push(Outing {
    session: session.name,
    run: run.name,
    choice,
    start: tire.condition(),
    end: history.end,
  })

  tire
}

fn Acting.hand_back(edit self, session: Session, due: HandBack) {
  sets = @shown.hand_backs[@log.hand_backs.size].sets
  expect sets.size == due.count
  for name in sets {
    tire = @held.swap_remove(name) else panic("{name} is handed back twice")
    expect takes(due, tire.compound)
    @history(name).handed_back_after = session.name
  }

  @log.hand_backs.push(report.HandBack { after_session: session.name, sets })
}

fn Acting.race(edit self, plan: RacePlan) {
  var raced = report.RacePlan { name: plan.name, is_protected: plan.protected, stints: none }
  given = @shown.race_plans[@log.race_plans.size]
  if given.stints is some(stints) {
    expect Set.of(stints.map(stint => stint.set)).size == plan.stints.size
    raced.stints = List.filled_by(stints.size, at => @stint(stints[at].set, plan.stints[at]))
  } else if not @shown.is_exhaustive {
    raced.search_gave_up = given.search_gave_up
  }

  expect raced.stints is not none or not plan.protected
  @log.race_plans.push(raced)
}

fn Acting.stint(self, set: Str, wanted: Stint) -> report.Stint {
  tire = @held.get(set) else panic("{set} races after it was handed back")
  driven = drive(@entered, tire, wanted) else panic("{set} doesn't suit its stint")
  report.Stint { set, start: tire.condition(), end: driven.condition() }
}

// Lists each outing's set and run, and the wear that it starts with.
pub fn outing_starts(shown: Report) -> List<(Text, Text, Percent)> {
  shown.sets.flat_map(set => set.outings.map(outing => (set.name, outing.run, outing.start.wear)))
}
