// An allocation as the team reads it: by name, and set by set.
import ./allocation { Allocation, Condition }
import ./planner { Outcome, Refusal }
import ./weekend { Need }

pub data Report {
  sets: List<SetHistory>,
  hand_backs: List<HandBack>,
  race_plans: List<RacePlan>,
  dropped: List<DroppedRun>,  // In the order that they'd have been driven.
  // False if the search gave up on any question. The rules still hold, but a better allocation may
  // exist.
  is_exhaustive: Bool,
}

pub data SetHistory {
  name: Text,
  compound: Text,
  lap_limit: Int,
  outings: List<Outing>,
  handed_back_after: Text?,  // A session, or none if the team keeps the set.
  end: Condition,            // As it's handed back, or as the race starts.
}

pub data Outing { session: Text, run: Text, start: Condition, end: Condition }
pub data HandBack { after_session: Text, sets: List<Text> }

// `stints` is none if the plan has no tires, which only happens to one that isn't protected.
pub data RacePlan { name: Text, is_protected: Bool, stints: List<Stint>? }
pub data Stint { set: Text, start: Condition, end: Condition }
pub data DroppedRun { session: Text, run: Text, rank: Int, reason: Refusal }

pub fn Report.of(outcome: Outcome) -> Report {
  made = outcome.allocation
  Report {
    sets: List.filled_by(made.weekend.sets.size, set => history(made, set)),
    hand_backs: List.filled_by(made.weekend.hand_backs.size, at => hand_back(made, at)),
    race_plans: List.filled_by(made.weekend.plans.size, plan => race_plan(made, plan)),
    dropped: dropped_runs(outcome),
    is_exhaustive: outcome.is_exhaustive,
  }
}

fn history(made: Allocation, set: Size) -> SetHistory {
  whole = made.weekend
  var outings = List<Outing>()
  for at, run in whole.runs {
    if made.assignment.run_sets[at] != set { continue }
    outings.push(Outing {
      session: whole.sessions[run.session],
      run: run.name,
      start: made.condition_before(set, at),
      end: made.condition_before(set, at + 1),
    })
  }

  SetHistory {
    name: whole.sets[set].name,
    compound: whole.compounds[whole.sets[set].compound],
    lap_limit: whole.sets[set].lap_limit,
    outings,
    handed_back_after: made.assignment.handed_back_at[set].map(
      at => session_of_hand_back(made, at)
    ),
    end: made.condition_before(set, whole.runs.size),
  }
}

fn session_of_hand_back(made: Allocation, at: Size) -> Text {
  made.weekend.sessions[made.weekend.hand_backs[at].after_session]
}

fn hand_back(made: Allocation, at: Size) -> HandBack {
  var sets = List<Text>()
  for set, given in made.assignment.handed_back_at {
    if given == at { sets.push(made.weekend.sets[set].name) }
  }

  HandBack { after_session: session_of_hand_back(made, at), sets }
}

fn race_plan(made: Allocation, at: Size) -> RacePlan {
  plan = made.weekend.plans[at]
  stints = made.assignment.stint_sets[at].map(
    sets => List.filled_by(sets.size, each => stint(made, sets[each], plan.stints[each]))
  )
  RacePlan { name: plan.name, is_protected: plan.is_protected, stints }
}

fn stint(made: Allocation, set: Size, need: Need) -> Stint {
  start = made.condition_before(set, made.weekend.runs.size)
  Stint { set: made.weekend.sets[set].name, start, end: start.after(need) }
}

fn dropped_runs(outcome: Outcome) -> List<DroppedRun> {
  whole = outcome.allocation.weekend
  var dropped = List<DroppedRun>()
  for at, run in whole.runs {
    reason = outcome.refusals[at] else continue
    dropped.push(DroppedRun {
      session: whole.sessions[run.session],
      run: run.name,
      rank: run.rank,
      reason,
    })
  }

  dropped
}
