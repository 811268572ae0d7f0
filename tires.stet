// The library's entry point. It divides a car's tire sets among a weekend's runs and race plans.
pub module

import ./src/allocation
import ./src/planner
import ./src/promises
import ./src/report
import ./src/request
import ./src/weekend { Weekend }

// What the team enters. `Request.from_json` reads it from JSON.
pub type Request = request.Request
pub type Compound = request.Compound
pub type TireSet = request.TireSet
pub type Session = request.Session
pub type Run = request.Run
pub type Fallback = request.Fallback
pub type HandBack = request.HandBack
pub type RacePlan = request.RacePlan
pub type Stint = request.Stint

pub type Name = request.Name
pub type Laps = request.Laps
pub type LapsDone = request.LapsDone
pub type Rank = request.Rank
pub type SetCount = request.SetCount
pub type Percent = request.Percent
pub type Wear = request.Wear
pub type WearRate = request.WearRate

// What it gets back.
pub type Report = report.Report
pub type SetHistory = report.SetHistory
pub type Outing = report.Outing
pub type Condition = allocation.Condition
pub type HandedBack = report.HandBack
pub type PlanTires = report.RacePlan
pub type StintTires = report.Stint
pub type FallbackRun = report.FallbackRun
pub type TriedChoice = report.TriedChoice
pub type ChoiceResult = report.ChoiceResult
pub type DroppedRun = report.DroppedRun
pub type Refusal = planner.Refusal

// Why it may get nothing.
pub type Invalid = weekend.Invalid
pub type Impossible = planner.Impossible
pub type Undecided = planner.Undecided

pub const default_max_dead_ends = 100_000

// Fails with `Invalid` for a mistake in the request, and with `Impossible` if the hand-backs, the
// protected plans and the required runs can't all be met.
//
// The planner asks a few questions for each run and stint. It has two ways to search, each of which
// may meet `max_dead_ends` on every question, so a question can cost twice that before it's given
// up. If that one was about something that can't be dropped, this fails with `Undecided`. Otherwise
// the report's `is_exhaustive` is false.
pub fn allocate(entered: Request, max_dead_ends: Size = default_max_dead_ends) -> Report
    fails Invalid | Impossible | Undecided {
  claim (fails Invalid) == not entered.is_valid()
  claim if succeeds {
    any checked: planner.Outcome { promises.is_faithful(entered, checked, result) }
  }

  claim if succeeds { promises.surrendered_sets_never_run(entered, result) }
  claim if succeeds { promises.hand_backs_are_exact(entered, result) }
  claim if succeeds { promises.no_set_goes_back_twice(result) }
  claim if succeeds { promises.histories_are_unbroken(entered, result) }
  claim if succeeds { promises.outings_are_as_asked(entered, result) }
  claim if succeeds { promises.named_sets_are_used(entered, result) }
  claim if succeeds { promises.no_set_is_overused(result) }
  claim if succeeds { promises.plans_have_tires(entered, result) }
  claim if succeeds { promises.no_run_is_lost(entered, result) }
  claim if succeeds { promises.no_run_is_driven_twice(result) }
  claim if succeeds { promises.no_fallback_is_silent(result) }

  outcome = planner.allocate(Weekend.of(entered), max_dead_ends)
  shown = report.of(outcome)
  proof promises.keeps_surrendered_sets_out(entered, outcome, shown)
  proof promises.keeps_hand_backs(entered, outcome, shown)
  proof promises.keeps_histories(entered, outcome, shown)
  proof promises.keeps_outings(entered, outcome, shown)
  proof promises.keeps_plans(entered, outcome, shown)
  proof promises.keeps_runs(entered, outcome, shown)
  proof promises.keeps_runs_single(entered, outcome, shown)
  proof promises.keeps_fallbacks(outcome, shown)
  shown
}
