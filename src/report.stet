// An allocation as the team reads it: by name, and set by set.
import ./allocation { Allocation, Condition, laps_after, wear_after }
import ./planner { Outcome, Refusal }
import ./weekend { Need }

pub data Report {
  sets: List<SetHistory>,
  hand_backs: List<HandBack>,
  race_plans: List<RacePlan>,
  fallbacks: List<FallbackRun> = [],  // In driving order.
  dropped: List<DroppedRun>,          // In the order that they'd have been driven.
  // False if the search gave up on any question. The rules still hold, but a better allocation may
  // exist.
  is_exhaustive: Bool,
}

pub data SetHistory {
  name: Text,
  compound: Text,
  lap_limit: Int,
  outings: List<Outing>,
  handed_back_after: Text?,  // A session, or none if the team keeps the set.
  end: Condition,            // As it's handed back, or as the race starts.
}

// `choice` is 0 for the run as it was entered, 1 for its first fallback, and so on.
pub data Outing { session: Text, run: Text, choice: Size = 0, start: Condition, end: Condition }
pub data HandBack { after_session: Text, sets: List<Text> }

// `stints` is none if the plan got no tires, which only happens to one that isn't protected. Then
// it can't have any beside what outranks it, unless `search_gave_up` before it found some.
pub data RacePlan {
  name: Text,
  is_protected: Bool,
  stints: List<Stint>?,
  search_gave_up: Bool = false,
}

pub data Stint { set: Text, start: Condition, end: Condition }

// A run that has fallbacks and missed its first choice. `tried` starts with that choice, and goes
// on to the one that was driven, or to the last.
pub data FallbackRun { session: Text, run: Text, tried: List<TriedChoice> }
pub data TriedChoice { rank: Int, result: ChoiceResult }
pub type ChoiceResult = driven(set: Text) | refused(reason: Refusal)

// A run whose every choice was refused, with the rank and the reason of its first.
pub data DroppedRun { session: Text, run: Text, rank: Int, reason: Refusal }

pub fn of(outcome: Outcome) -> Report {
  claim result.shows(outcome)

  made = outcome.allocation
  Report {
    sets: List.filled_by(made.weekend.sets.size, set => history(made, set)),
    hand_backs: List.filled_by(made.weekend.hand_backs.size, at => hand_back(made, at)),
    race_plans: List.filled_by(made.weekend.plans.size, plan => race_plan(outcome, plan)),
    fallbacks: fallback_runs(outcome),
    dropped: dropped_runs(outcome),
    is_exhaustive: outcome.is_exhaustive,
  }
}

fn history(made: Allocation, set: Size) -> SetHistory {
  claim result.shows(made, set)

  whole = made.weekend
  var outings = List<Outing>()
  for at, run in whole.runs {
    spec done = positions_of(set, run_sets(made), at)

    invariant outings.size == done.size

    // The outings so far are those of the set's runs that are done.
    invariant every each, outing in outings { outing.shows(made, set, done[each]) }

    drive = made.assignment.drives[at] else continue
    if drive.set != set { continue }
    outings.push(Outing {
      session: whole.sessions[run.session],
      run: run.name,
      choice: drive.choice,
      start: made.condition_before(set, at),
      end: made.condition_before(set, at + 1),
    })
  }

  SetHistory {
    name: whole.sets[set].name,
    compound: whole.compounds[whole.sets[set].compound],
    lap_limit: whole.sets[set].lap_limit,
    outings,
    handed_back_after: made.assignment.handed_back_at[set].map(
      at => session_of_hand_back(made, at)
    ),
    end: made.condition_before(set, whole.runs.size),
  }
}

fn session_of_hand_back(made: Allocation, at: Size) -> Text {
  made.weekend.sessions[made.weekend.hand_backs[at].after_session]
}

fn hand_back(made: Allocation, at: Size) -> HandBack {
  claim result.shows(made, at)

  var sets = List<Text>()
  for set, given in made.assignment.handed_back_at {
    spec done = positions_of(at, made.assignment.handed_back_at, set)

    invariant sets.size == done.size
    invariant every each, name in sets { name == made.weekend.sets[done[each]].name }

    if given == at { sets.push(made.weekend.sets[set].name) }
  }

  HandBack { after_session: session_of_hand_back(made, at), sets }
}

fn race_plan(outcome: Outcome, at: Size) -> RacePlan {
  claim result.shows(outcome, at)

  made = outcome.allocation
  plan = made.weekend.plans[at]
  stints = made.assignment.stint_sets[at].map(
    sets => List.filled_by(sets.size, each => stint(made, sets[each], plan.stints[each]))
  )
  search_gave_up = outcome.undecided_plans.has(at)
  RacePlan { name: plan.name, is_protected: plan.is_protected, stints, search_gave_up }
}

fn stint(made: Allocation, set: Size, need: Need) -> Stint {
  claim result.shows(made, set, need)

  start = made.condition_before(set, made.weekend.runs.size)
  Stint { set: made.weekend.sets[set].name, start, end: start.after(need) }
}

fn fallback_runs(outcome: Outcome) -> List<FallbackRun> {
  claim shows_fallbacks(result, outcome)

  whole = outcome.allocation.weekend
  var missed = List<FallbackRun>()
  for at, run in whole.runs {
    spec done = positions_of(true, first_misses(outcome.allocation), at)

    invariant missed.size == done.size

    // The entries so far are those of the runs that are done.
    invariant every each, shown in missed { shown.shows(outcome, done[each]) }

    if run.choices.size == 1 or outcome.refusals[at].is_empty() { continue }
    missed.push(FallbackRun {
      session: whole.sessions[run.session],
      run: run.name,
      tried: tried_choices(outcome, at),
    })
  }

  missed
}

fn tried_choices(outcome: Outcome, at: Size) -> List<TriedChoice> {
  claim shows_tries(result, outcome, at)

  whole = outcome.allocation.weekend
  choices = whole.runs[at].choices
  var tried = List.filled_by(outcome.refusals[at].size, choice => TriedChoice {
    rank: choices[choice].rank,
    result: :refused(outcome.refusals[at][choice]),
  })

  if outcome.allocation.assignment.drives[at] is some(drive) {
    tried.push(TriedChoice {
      rank: choices[drive.choice].rank,
      result: :driven(whole.sets[drive.set].name),
    })
  }

  tried
}

fn dropped_runs(outcome: Outcome) -> List<DroppedRun> {
  claim shows_drops(result, outcome)

  whole = outcome.allocation.weekend
  var dropped = List<DroppedRun>()
  for at, run in whole.runs {
    spec done = positions_of(none, run_sets(outcome.allocation), at)

    invariant dropped.size == done.size

    invariant every each, shown in dropped { shown.shows(outcome, done[each]) }

    if outcome.allocation.assignment.drives[at] is not none { continue }
    dropped.push(DroppedRun {
      session: whole.sessions[run.session],
      run: run.name,
      rank: run.choices[0].rank,
      reason: outcome.refusals[at][0],
    })
  }

  dropped
}

// The rest of this file says, for the prover, that a report shows all of an allocation and nothing
// else.

internal spec fn Report.shows(self, outcome: Outcome) -> Bool {
  made = outcome.allocation
  @sets.size == made.weekend.sets.size
    and @hand_backs.size == made.weekend.hand_backs.size
    and @race_plans.size == made.weekend.plans.size
    and every at, set in @sets { set.shows(made, at) }
    and every at, due in @hand_backs { due.shows(made, at) }
    and every at, plan in @race_plans { plan.shows(outcome, at) }
    and shows_fallbacks(@fallbacks, outcome)
    and shows_drops(@dropped, outcome)
    and @is_exhaustive == outcome.is_exhaustive
}

internal spec fn SetHistory.shows(self, made: Allocation, at: Size) -> Bool {
  whole = made.weekend
  set = whole.sets.get(at) else return false
  runs = positions_of(at, run_sets(made), whole.runs.size)
  @name == set.name
    and whole.compounds.get(set.compound) == @compound
    and @lap_limit == set.lap_limit
    and @outings.size == runs.size
    and every each, outing in @outings { outing.shows(made, at, runs[each]) }
    and is_condition(@end, made, at, whole.runs.size)
    and (@handed_back_after is none) == (made.assignment.handed_back_at[at] is none)
    and if made.assignment.handed_back_at[at] is some(due) {
      @handed_back_after == whole.sessions.get(whole.hand_backs[due].after_session)
    }
}

internal spec fn Outing.shows(self, made: Allocation, set: Int, at: Int) -> Bool {
  run = made.weekend.runs.get(at) else return false
  made.weekend.sessions.get(run.session) == @session
    and @run == run.name
    and made.assignment.drives[at]?.choice == @choice
    and is_condition(@start, made, set, at)
    and is_condition(@end, made, set, at + 1)
}

internal spec fn HandBack.shows(self, made: Allocation, at: Size) -> Bool {
  due = made.weekend.hand_backs.get(at) else return false
  sets = positions_of(at, made.assignment.handed_back_at, made.weekend.sets.size)
  made.weekend.sessions.get(due.after_session) == @after_session
    and @sets.size == sets.size
    and every each, name in @sets { name == made.weekend.sets[sets[each]].name }
}

internal spec fn RacePlan.shows(self, outcome: Outcome, at: Size) -> Bool {
  made = outcome.allocation
  plan = made.weekend.plans.get(at) else return false
  if @name != plan.name or @is_protected != plan.is_protected { return false }
  if @search_gave_up != outcome.undecided_plans.has(at) { return false }
  sets = made.assignment.stint_sets[at] else return @stints is none
  @stints is some(stints)
    and stints.size == sets.size
    and every each, shown in stints { shown.shows(made, sets[each], plan.stints[each]) }
}

internal spec fn Stint.shows(self, made: Allocation, set: Int, need: Need) -> Bool {
  is_condition(@start, made, set, made.weekend.runs.size)
    and @set == made.weekend.sets[set].name
    and @end.laps == @start.laps + need.laps
    and @end.wear.units == @start.wear.units + need.wear.units
}

pub spec fn shows_fallbacks(missed: [FallbackRun], outcome: Outcome) -> Bool {
  made = outcome.allocation
  runs = positions_of(true, first_misses(made), made.weekend.runs.size)
  missed.size == runs.size and every each, run in missed { run.shows(outcome, runs[each]) }
}

internal spec fn FallbackRun.shows(self, outcome: Outcome, at: Int) -> Bool {
  run = outcome.allocation.weekend.runs.get(at) else return false
  outcome.allocation.weekend.sessions.get(run.session) == @session
    and @run == run.name
    and shows_tries(@tried, outcome, at)
}

pub spec fn shows_tries(tried: [TriedChoice], outcome: Outcome, at: Int) -> Bool {
  whole = outcome.allocation.weekend
  run = whole.runs.get(at) else return false
  given = outcome.allocation.assignment.drives[at]
  tried.size == (if given is some(drive) { drive.choice + 1 } else { run.choices.size })
    and every choice, shown in tried {
      shown.rank == run.choices[choice].rank and match shown.result {
        :driven(set) =>
          given is some(drive) and drive.choice == choice and set == whole.sets[drive.set].name
        :refused(reason) => outcome.refusals[at].get(choice) == reason
      }
    }
}

pub spec fn shows_drops(dropped: [DroppedRun], outcome: Outcome) -> Bool {
  made = outcome.allocation
  runs = positions_of(none, run_sets(made), made.weekend.runs.size)
  dropped.size == runs.size and every each, run in dropped { run.shows(outcome, runs[each]) }
}

internal spec fn DroppedRun.shows(self, outcome: Outcome, at: Int) -> Bool {
  run = outcome.allocation.weekend.runs.get(at) else return false
  outcome.allocation.weekend.sessions.get(run.session) == @session
    and @run == run.name
    and @rank == run.choices[0].rank
    and outcome.refusals[at].first() == @reason
}

pub spec fn is_condition(shown: Condition, made: Allocation, set: Int, run_count: Int) -> Bool {
  0 <= set < made.weekend.sets.size
    and 0 <= run_count <= made.weekend.runs.size
    and shown.laps == laps_after(made.weekend, made.assignment.drives, set, run_count)
    and shown.wear.units == wear_after(made.weekend, made.assignment.drives, set, run_count)
}

// Each run's set, or none if the run is dropped.
pub spec fn run_sets(made: Allocation) -> [Size?] {
  made.assignment.drives.map(drive => drive?.set)
}

// For each run, whether it has fallbacks and missed its first choice.
pub spec fn first_misses(made: Allocation) -> [Bool] {
  range_list(0, made.weekend.runs.size)
    .map(at => made.weekend.runs[at].choices.size > 1 and made.assignment.drives[at]?.choice != 0)
}

// Lists where `wanted` is among the first `count` entries, in order.
pub spec fn positions_of<T: Equal>(wanted: T, entries: [T], count: Int) -> [Int] {
  require 0 <= count <= entries.size
  claim every at in result { 0 <= at < count and entries[at] == wanted }
  claim every at in 0..count { entries[at] != wanted or result.has(at) }
  claim every later in 0..result.size {
    every each in 0..later { result[each] < result[later] }
  }

  if count == 0 { return [] }
  earlier = positions_of(wanted, entries, count - 1)
  if entries[count - 1] == wanted { earlier + [count - 1] } else { earlier }
}
