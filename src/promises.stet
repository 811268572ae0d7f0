// What `tires.allocate` promises, for the prover.
part proofs/promises

import ./allocation { Allocation, Condition, laps_after, wear_after }
import ./planner { Outcome }
import ./report { Report, SetHistory, positions_of }
import ./request { Ask, Request }
import ./weekend { Weekend, hand_backs_before, runs_before }

// The report shows a checked allocation of the weekend that was entered.
pub spec fn is_faithful(entered: Request, outcome: Outcome, shown: Report) -> Bool {
  entered.is_valid() and outcome.allocation.weekend.is_as_entered(entered) and shown.shows(outcome)
}

// The others follow from that. They read only the request and the report, and match things by name
// as the team would, so no slip in the steps between can change them.

// A set that's in a hand-back is in no later session, and no race plan.
pub spec fn surrendered_sets_never_run(entered: Request, shown: Report) -> Bool {
  every due in shown.hand_backs {
    every name in due.sets {
      not is_raced(shown, name) and not runs_after(entered, shown, name, due.after_session)
    }
  }
}

spec fn is_raced(shown: Report, name: Text) -> Bool {
  any plan in shown.race_plans {
    plan.stints is some(stints) and any stint in stints { stint.set == name }
  }
}

spec fn runs_after(entered: Request, shown: Report, name: Text, session: Text) -> Bool {
  any set in shown.sets {
    set.name == name and any outing in set.outings { is_later(entered, outing.session, session) }
  }
}

spec fn is_later(entered: Request, late: Text, early: Text) -> Bool {
  any at, session in entered.sessions {
    session.name == late and any before in 0..at { entered.sessions[before].name == early }
  }
}

// Each hand-back has its count of the team's sets, of compounds that it takes.
pub spec fn hand_backs_are_exact(entered: Request, shown: Report) -> Bool {
  shown.hand_backs.size == hand_backs_before(entered, entered.sessions.size)
    and every at, session in entered.sessions {
      every each, due in session.hand_backs {
        shown.hand_backs.get(hand_backs_before(entered, at) + each) is some(given)
          and given.after_session == session.name
          and meets(entered, given, due)
      }
    }
}

spec fn meets(entered: Request, given: report.HandBack, due: request.HandBack) -> Bool {
  given.sets.size == due.count and every name in given.sets {
    any set in entered.sets { set.name == name and due.takes(set.compound) }
  }
}

// No count is made up by naming a set twice, in one hand-back or in two.
pub spec fn no_set_goes_back_twice(shown: Report) -> Bool {
  every at, due in shown.hand_backs {
    every other_at, other in shown.hand_backs {
      every slot, name in due.sets {
        every other_slot, other_name in other.sets {
          name != other_name or (at == other_at and slot == other_slot)
        }
      }
    }
  }
}

// The report has the team's sets, with the compounds and limits that were entered. Each starts as
// it arrived, and its laps and wear carry on from one outing to the next.
pub spec fn histories_are_unbroken(entered: Request, shown: Report) -> Bool {
  shown.sets.size == entered.sets.size
    and every at, history in shown.sets { is_history_of(entered, history, entered.sets[at]) }
}

spec fn is_history_of(entered: Request, history: SetHistory, set: request.TireSet) -> Bool {
  history.name == set.name
    and history.compound == set.compound
    and history.lap_limit == set.limit(entered.compounds)
    and after_outings(history, 0).laps == set.laps_done
    and after_outings(history, 0).wear.units == set.wear_on_arrival(entered.compounds)
    and every at, outing in history.outings { outing.end == after_outings(history, at + 1) }
}

spec fn after_outings(history: SetHistory, count: Int) -> Condition {
  if history.outings.get(count) is some(next) { next.start } else { history.end }
}

// Each outing is the choice that it says, of a run that was entered, on a set that suits it.
pub spec fn outings_are_as_asked(entered: Request, shown: Report) -> Bool {
  every set in shown.sets {
    every outing in set.outings { was_asked_for(entered, set, outing) }
  }
}

spec fn was_asked_for(entered: Request, set: SetHistory, outing: report.Outing) -> Bool {
  any session in entered.sessions {
    session.name == outing.session and any run in session.runs {
      run.name == outing.run
        and outing.choice <= run.fallbacks.size
        and suits(set, outing.start, outing.end, run.ask_of(entered.compounds, outing.choice))
    }
  }
}

spec fn suits(set: SetHistory, start: Condition, end: Condition, ask: Ask) -> Bool {
  set.compound == ask.compound
    and start.wear.units <= ask.max_start_wear
    and end.laps == start.laps + ask.laps
    and end.wear.units == start.wear.units + ask.wear
    and is_within_limits(set, end)
}

spec fn is_within_limits(set: SetHistory, condition: Condition) -> Bool {
  condition.laps <= set.lap_limit and condition.wear <= 100
}

// A choice that names a set is never driven on another.
pub spec fn named_sets_are_used(entered: Request, shown: Report) -> Bool {
  every set in shown.sets {
    every outing in set.outings { names_no_other_set(entered, set.name, outing) }
  }
}

spec fn names_no_other_set(entered: Request, set: Text, outing: report.Outing) -> Bool {
  every session in entered.sessions {
    every run in session.runs {
      if session.name == outing.session and run.name == outing.run {
        outing.choice <= run.fallbacks.size
          and (run.set_of(outing.choice) is not some(named) or named == set)
      }
    }
  }
}

// `suits` covers each outing and stint, and this covers the sets that never run too.
pub spec fn no_set_is_overused(shown: Report) -> Bool {
  every set in shown.sets { is_within_limits(set, set.end) }
}

// Every protected plan has tires. A plan that has them has a different set for each stint, which
// suits it in the state that the sessions leave it in.
pub spec fn plans_have_tires(entered: Request, shown: Report) -> Bool {
  shown.race_plans.size == entered.race_plans.size and every at, plan in entered.race_plans {
    is_plan_served(entered, shown, plan, shown.race_plans[at])
  }
}

spec fn is_plan_served(
  entered: Request,
  shown: Report,
  plan: request.RacePlan,
  given: report.RacePlan,
) -> Bool {
  if given.name != plan.name or given.is_protected != plan.protected { return false }
  stints = given.stints else return not plan.protected
  stints.size == plan.stints.size and every at, stint in stints {
    can_race(shown, stint, plan.stints[at].ask(entered.compounds))
      and every earlier in 0..at { stints[earlier].set != stint.set }
  }
}

spec fn can_race(shown: Report, stint: report.Stint, ask: Ask) -> Bool {
  any set in shown.sets {
    set.name == stint.set and stint.start == set.end and suits(set, stint.start, stint.end, ask)
  }
}

// Each run that was entered is either driven or listed as dropped, and a required one is driven.
pub spec fn no_run_is_lost(entered: Request, shown: Report) -> Bool {
  every session in entered.sessions {
    every run in session.runs { is_accounted_for(shown, session.name, run) }
  }
}

spec fn is_accounted_for(shown: Report, session: Text, run: request.Run) -> Bool {
  is_driven(shown, session, run.name) != is_dropped(shown, session, run.name)
    and if run.required { is_driven(shown, session, run.name) }
}

spec fn is_driven(shown: Report, session: Text, run: Text) -> Bool {
  any set in shown.sets {
    any outing in set.outings { outing.session == session and outing.run == run }
  }
}

spec fn is_dropped(shown: Report, session: Text, run: Text) -> Bool {
  any dropped in shown.dropped { dropped.session == session and dropped.run == run }
}

// No run is driven twice, on one set or on two, by the same choice or by another.
pub spec fn no_run_is_driven_twice(shown: Report) -> Bool {
  every at, set in shown.sets {
    every other_at, other_set in shown.sets {
      every slot, outing in set.outings {
        every other_slot, other in other_set.outings {
          outing.session != other.session
            or outing.run != other.run
            or (at == other_at and slot == other_slot)
        }
      }
    }
  }
}

// A run that's driven on a fallback is listed among the fallbacks, with each earlier choice
// refused.
pub spec fn no_fallback_is_silent(shown: Report) -> Bool {
  every set in shown.sets {
    every outing in set.outings {
      outing.choice == 0 or any missed in shown.fallbacks { leads_to(missed, outing, set.name) }
    }
  }
}

spec fn leads_to(missed: report.FallbackRun, outing: report.Outing, set: Text) -> Bool {
  missed.session == outing.session
    and missed.run == outing.run
    and missed.tried.size == outing.choice + 1
    and missed.tried[outing.choice].result == :driven(set)
    and every earlier in 0..outing.choice { missed.tried[earlier].result is :refused(_) }
}
