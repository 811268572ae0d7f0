// The library's entry point. It divides a car's tire sets among a weekend's runs and race plans.
import ./planner
import ./promises
import ./report { Report }
import ./request { Request }
import ./weekend { Weekend }

pub const default_max_dead_ends = 100_000

// Fails with `weekend.Invalid` for a mistake in the request, and with `planner.Impossible` if the
// hand-backs, the protected plans and the required runs can't all be met.
//
// The search asks a few questions for each run and stint, and gives up on one after
// `max_dead_ends`. If that was about something that can't be dropped, this fails with
// `planner.Undecided`. Otherwise the report's `is_exhaustive` is false.
pub fn allocate(entered: Request, max_dead_ends: Size = default_max_dead_ends) -> Report {
  claim (fails weekend.Invalid) == not entered.is_valid()
  claim if succeeds {
    any checked: planner.Outcome { promises.is_faithful(entered, checked, result) }
  }

  claim if succeeds { promises.surrendered_sets_never_run(entered, result) }
  claim if succeeds { promises.hand_backs_are_exact(entered, result) }
  claim if succeeds { promises.no_set_goes_back_twice(result) }
  claim if succeeds { promises.histories_are_unbroken(entered, result) }
  claim if succeeds { promises.outings_are_as_asked(entered, result) }
  claim if succeeds { promises.no_set_is_overused(result) }
  claim if succeeds { promises.plans_have_tires(entered, result) }
  claim if succeeds { promises.no_run_is_lost(entered, result) }

  outcome = planner.allocate(Weekend.of(entered), max_dead_ends)
  shown = Report.of(outcome)
  proof promises.keeps_surrendered_sets_out(entered, outcome, shown)
  proof promises.keeps_hand_backs(entered, outcome, shown)
  proof promises.keeps_histories(entered, outcome, shown)
  proof promises.keeps_outings(entered, outcome, shown)
  proof promises.keeps_plans(entered, outcome, shown)
  proof promises.keeps_runs(entered, outcome, shown)
  shown
}
