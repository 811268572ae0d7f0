// The library's entry point. It divides a car's tire sets among a weekend's runs and race plans.
import ./planner
import ./report { Report }
import ./request { Request }
import ./weekend { Weekend }

pub const default_max_dead_ends = 100_000

// Fails with `weekend.Invalid` for a mistake in the request, and with `planner.Impossible` if the
// hand-backs, the protected plans and the required runs can't all be met.
//
// The search asks a few questions for each run and stint, and gives up on one after
// `max_dead_ends`. If that was about something that can't be dropped, this fails with
// `planner.Undecided`. Otherwise the report's `is_exhaustive` is false.
pub fn allocate(entered: Request, max_dead_ends: Size = default_max_dead_ends) -> Report {
  Report.of(planner.allocate(Weekend.of(entered), max_dead_ends))
}
