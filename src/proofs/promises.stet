// Why the promises follow from the claims on Weekend, Allocation and Report.
part of promises

proof fn names_differ(entered: Request, whole: Weekend) {
  require entered.is_valid(), whole.is_as_entered(entered)
  claim every a, one in whole.sets {
    every b, other in whole.sets { a == b or one.name != other.name }
  }

  claim every a, one in entered.sessions {
    every b, other in entered.sessions { a == b or one.name != other.name }
  }
}

pub proof fn keeps_surrendered_sets_out(entered: Request, outcome: Outcome, shown: Report) {
  require is_faithful(entered, outcome, shown)
  claim surrendered_sets_never_run(entered, shown)

  names_differ(entered, outcome.allocation.weekend)
}

pub proof fn keeps_hand_backs(entered: Request, outcome: Outcome, shown: Report) {
  require is_faithful(entered, outcome, shown)
  claim hand_backs_are_exact(entered, shown)
  claim no_set_goes_back_twice(shown)

  made = outcome.allocation
  names_differ(entered, made.weekend)
  prove every at, given in shown.hand_backs {
    given.sets.size == made.weekend.hand_backs[at].count
  } by {
    counts_positions(at, made.assignment.handed_back_at, made.weekend.sets.size)
  }
}

proof fn counts_positions(wanted: Size, entries: [Size?], count: Int) {
  require 0 <= count <= entries.size
  claim positions_of(wanted, entries, count).size
    == entries[..count].count(given => given == wanted)
}

pub proof fn keeps_histories(entered: Request, outcome: Outcome, shown: Report) {
  require is_faithful(entered, outcome, shown)
  claim histories_are_unbroken(entered, shown)
  claim no_set_is_overused(shown)

  made = outcome.allocation
  prove every at, history in shown.sets { is_history_of(entered, history, entered.sets[at]) } by {
    rests_between_outings(made, at, made.weekend.runs.size)
  }

  prove every at, set in shown.sets { is_within_limits(set, set.end) } by {
    allocation.no_set_is_overused(made, at, made.weekend.runs.size)
  }
}

spec fn is_unchanged(made: Allocation, set: Size, from: Int, to: Int) -> Bool {
  whole = made.weekend
  drives = made.assignment.drives
  set < whole.sets.size
    and 0 <= from <= to <= whole.runs.size
    and laps_after(whole, drives, set, from) == laps_after(whole, drives, set, to)
    and wear_after(whole, drives, set, from) == wear_after(whole, drives, set, to)
}

// A set doesn't change before its first run, or between one of its runs and the next.
proof fn rests_between_outings(made: Allocation, set: Size, count: Int) {
  require set < made.weekend.sets.size, 0 <= count <= made.weekend.runs.size

  spec runs = positions_of(set, report.run_sets(made), count)
  claim is_unchanged(made, set, 0, runs.get(0) else count)
  claim every at, run in runs {
    is_unchanged(made, set, run + 1, runs.get(at + 1) else count)
  }

  if count > 0 { rests_between_outings(made, set, count - 1) }
}

pub proof fn keeps_plans(entered: Request, outcome: Outcome, shown: Report) {
  require is_faithful(entered, outcome, shown)
  claim plans_have_tires(entered, shown)
}

// Tests that the weekend's run is the one at its place in its session.
spec fn has_source(entered: Request, whole: Weekend, at: Int) -> Bool {
  run = whole.runs.get(at) else return false
  session = entered.sessions.get(run.session) else return false
  source = session.runs.get(at - runs_before(entered, run.session)) else return false
  run.is_as_entered(entered.compounds, entered.sets, source, run.session)
}

proof fn finds_source(entered: Request, whole: Weekend, at: Int, session_count: Int) {
  require whole.is_as_entered(entered), 0 <= session_count <= entered.sessions.size
  require 0 <= at < runs_before(entered, session_count)
  claim has_source(entered, whole, at)

  last = session_count - 1
  if at < runs_before(entered, last) { finds_source(entered, whole, at, last) }
}

proof fn runs_have_sources(entered: Request, whole: Weekend) {
  require whole.is_as_entered(entered)
  claim every at in 0..whole.runs.size { has_source(entered, whole, at) } by {
    finds_source(entered, whole, at, entered.sessions.size)
  }
}

pub proof fn keeps_outings(entered: Request, outcome: Outcome, shown: Report) {
  require is_faithful(entered, outcome, shown)
  claim outings_are_as_asked(entered, shown)
  claim named_sets_are_used(entered, shown)

  made = outcome.allocation
  prove every set, history in shown.sets {
    every each, outing in history.outings {
      was_asked_for(entered, history, outing) and names_no_other_set(entered, history.name, outing)
    }
  } by {
    at = positions_of(set, report.run_sets(made), made.weekend.runs.size)[each]
    keeps_outing(entered, made, history, outing, set, at)
  }
}

proof fn keeps_outing(
  entered: Request,
  made: Allocation,
  history: SetHistory,
  outing: report.Outing,
  set: Size,
  at: Int,
) {
  require made.weekend.is_as_entered(entered),
    entered.is_valid(),
    history.shows(made, set),
    outing.shows(made, set, at)
  require made.assignment.drives[at]?.set == set
  claim was_asked_for(entered, history, outing)
  claim names_no_other_set(entered, history.name, outing)

  finds_source(entered, made.weekend, at, entered.sessions.size)
}

// A session's name and a run's name pick out one run.
proof fn run_names_differ(entered: Request, whole: Weekend) {
  require entered.is_valid(), whole.is_as_entered(entered)
  claim every a, one in whole.runs {
    every b, other in whole.runs {
      a == b
        or one.name != other.name
        or whole.sessions.get(one.session) != whole.sessions.get(other.session)
    }
  }

  runs_have_sources(entered, whole)
}

proof fn shows_run(entered: Request, outcome: Outcome, shown: Report, at: Int, session: Text) {
  spec whole = outcome.allocation.weekend
  spec run_sets = report.run_sets(outcome.allocation)

  require is_faithful(entered, outcome, shown), 0 <= at < whole.runs.size
  require whole.sessions.get(whole.runs[at].session) == session

  claim is_driven(shown, session, whole.runs[at].name) == (run_sets[at] is not none)
  claim is_dropped(shown, session, whole.runs[at].name) == (run_sets[at] is none)

  run_names_differ(entered, whole)
  if positions_of(run_sets[at], run_sets, whole.runs.size).find(at) is some(slot) {
    if run_sets[at] is some(set) {
      prove shown.sets[set].outings[slot].shows(outcome.allocation, set, at)
    } else {
      // A run with no set has the same place among the dropped ones.
      prove shown.dropped[slot].shows(outcome, at)
    }
  }
}

pub proof fn keeps_runs(entered: Request, outcome: Outcome, shown: Report) {
  require is_faithful(entered, outcome, shown)
  claim no_run_is_lost(entered, shown)

  prove every at, session in entered.sessions {
    every each, run in session.runs { is_accounted_for(shown, session.name, run) }
  } by {
    shows_run(entered, outcome, shown, runs_before(entered, at) + each, session.name)
  }
}

pub proof fn keeps_runs_single(entered: Request, outcome: Outcome, shown: Report) {
  require is_faithful(entered, outcome, shown)
  claim no_run_is_driven_twice(shown)

  run_names_differ(entered, outcome.allocation.weekend)
}

proof fn shows_fallback(
  outcome: Outcome,
  shown: Report,
  outing: report.Outing,
  set: Size,
  at: Int,
) {
  spec made = outcome.allocation

  require shown.shows(outcome), outing.shows(made, set, at), made.assignment.drives[at]?.set == set

  claim outing.choice == 0
    or any missed in shown.fallbacks { leads_to(missed, outing, made.weekend.sets[set].name) }

  prove report.first_misses(made)[at]
    == (outing.choice != 0 and made.weekend.runs[at].choices.size > 1)
}

pub proof fn keeps_fallbacks(outcome: Outcome, shown: Report) {
  require shown.shows(outcome)
  claim no_fallback_is_silent(shown)

  made = outcome.allocation
  prove every set, history in shown.sets {
    every each, outing in history.outings {
      outing.choice == 0 or any missed in shown.fallbacks { leads_to(missed, outing, history.name) }
    }
  } by {
    at = positions_of(set, report.run_sets(made), made.weekend.runs.size)[each]
    shows_fallback(outcome, shown, outing, set, at)
  }
}
