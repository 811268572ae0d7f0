// The rules that every allocation obeys. The search only proposes an Assignment, and nothing is
// reported unless `Allocation.of` accepts it.
import ./request { Percent }
import ./weekend { Need, Run, TireSet, Weekend, worn_out }

// A set's laps and wear at one point of the weekend.
pub data Condition { laps: Int, wear: Percent }

internal fn Condition.on_arrival(set: TireSet) -> Condition {
  Condition { laps: set.laps_done, wear: set.wear }
}

internal fn Condition.after(self, need: Need) -> Condition {
  Condition { laps: @laps + need.laps, wear: @wear + need.wear }
}

pub fn can_do(set: TireSet, condition: Condition, need: Need) -> Bool {
  end = condition.after(need)
  set.compound == need.compound
    and (need.set is none or need.set == set.id)
    and condition.wear <= need.max_start_wear
    and end.laps <= set.lap_limit
    and end.wear <= worn_out
}

// Which of its choices a run gets, and on which set.
pub data Drive { choice: Size, set: Size }

pub data Assignment {
  drives: List<Drive?>,           // For each run, or none if the run is dropped.
  stint_sets: List<List<Size>?>,  // Each plan's sets by stint, or none if it can't be raced.
  handed_back_at: List<Size?>,    // Each set's hand-back, or none if the team keeps it.
}

// Returns the set's condition after the weekend's first `run_count` runs.
pub fn condition_after(
  weekend: Weekend,
  drives: [Drive?],
  set: Size,
  run_count: Size,
) -> Condition {
  require set < weekend.sets.size, run_count <= weekend.runs.size, run_count <= drives.size
  claim result.laps == laps_after(weekend, drives, set, run_count)
  claim result.wear.units == wear_after(weekend, drives, set, run_count)

  var condition = Condition.on_arrival(weekend.sets[set])
  for run in 0..run_count {
    if drives[run] is some(drive) and drive.set == set {
      condition = condition.after(weekend.runs[run].choices[drive.choice].need)
    }
  }

  condition
}

pub type Allocation { pub readonly weekend: Weekend, pub readonly assignment: Assignment }
  claim obeys_rules(@weekend, @assignment)

// Returns none if the assignment breaks a rule.
pub fn Allocation.of(take weekend: Weekend, take assignment: Assignment) -> Allocation? {
  claim (result is not none) == obeys_rules(old weekend, old assignment)
  claim if result is some(made) {
    made.weekend == old weekend and made.assignment == old assignment
  }

  if not (is_well_formed(weekend, assignment)
      and check_hand_backs(weekend, assignment)
      and check_runs(weekend, assignment)
      and check_plans(weekend, assignment)) {
    return none
  }

  Allocation { weekend, assignment }
}

// Returns the set's condition as the run starts. The race starts at `weekend.runs.size`.
pub fn Allocation.condition_before(self, set: Size, run: Size) -> Condition {
  require set < @weekend.sets.size, run <= @weekend.runs.size
  claim result.laps == laps_after(@weekend, @assignment.drives, set, run)
  claim result.wear.units == wear_after(@weekend, @assignment.drives, set, run)

  condition_after(@weekend, @assignment.drives, set, run)
}

// Tests that there's one entry for everything, and that each refers to something that exists.
fn is_well_formed(weekend: Weekend, assignment: Assignment) -> Bool {
  assignment.drives.size == weekend.runs.size
    and assignment.stint_sets.size == weekend.plans.size
    and assignment.handed_back_at.size == weekend.sets.size
    and every run, given in assignment.drives {
      given is not some(drive)
        or (drive.choice < weekend.runs[run].choices.size and drive.set < weekend.sets.size)
    }
    and assignment.handed_back_at.all(at => at is not some(due) or due < weekend.hand_backs.size)
    and every plan, given in assignment.stint_sets {
      given is not some(sets)
        or (sets.size == weekend.plans[plan].stints.size
          and sets.all(set => set < weekend.sets.size))
    }
}

fn check_hand_backs(weekend: Weekend, assignment: Assignment) -> Bool {
  require is_well_formed(weekend, assignment)
  claim result == hand_backs_are_exact(weekend, assignment)

  for at, due in weekend.hand_backs {
    if assignment.handed_back_at.count(given => given == at) != due.count { return false }
  }

  for set, given in assignment.handed_back_at {
    at = given else continue
    if not weekend.hand_backs[at].compounds.has(weekend.sets[set].compound) { return false }
  }

  true
}

fn check_runs(weekend: Weekend, assignment: Assignment) -> Bool {
  require is_well_formed(weekend, assignment)
  claim result == every run in 0..weekend.runs.size { run_is_served(weekend, assignment, run) }

  for at, run in weekend.runs {
    if assignment.drives[at] is some(Drive { choice, set }) {
      start = condition_after(weekend, assignment.drives, set, at)
      if not can_do(weekend.sets[set], start, run.choices[choice].need) { return false }
      if assignment.handed_back_at[set] is some(due)
          and weekend.hand_backs[due].after_session < run.session {
        return false
      }
    } else if run.is_required {
      return false
    }
  }

  true
}

fn check_plans(weekend: Weekend, assignment: Assignment) -> Bool {
  require is_well_formed(weekend, assignment)
  claim result == every plan in 0..weekend.plans.size { plan_is_served(weekend, assignment, plan) }

  for at, plan in weekend.plans {
    if assignment.stint_sets[at] is some(sets) {
      for stint, set in sets {
        if assignment.handed_back_at[set] is not none or sets[..stint].has(set) { return false }
        start = condition_after(weekend, assignment.drives, set, weekend.runs.size)
        if not can_do(weekend.sets[set], start, plan.stints[stint]) { return false }
      }
    } else if plan.is_protected {
      return false
    }
  }

  true
}

// The rest of this file states the rules for the prover. It doesn't use Condition or `can_do`, so
// that a slip in those can't change the rules too.

spec fn obeys_rules(weekend: Weekend, assignment: Assignment) -> Bool {
  is_well_formed(weekend, assignment)
    and hand_backs_are_exact(weekend, assignment)
    and every run in 0..weekend.runs.size { run_is_served(weekend, assignment, run) }
    and every plan in 0..weekend.plans.size { plan_is_served(weekend, assignment, plan) }
}

spec fn hand_backs_are_exact(weekend: Weekend, assignment: Assignment) -> Bool {
  require is_well_formed(weekend, assignment)

  every at, due in weekend.hand_backs {
    assignment.handed_back_at.count(given => given == at) == due.count
  }
    and every set, given in assignment.handed_back_at {
      if given is some(at) {
        weekend.hand_backs[at].compounds.has(weekend.sets[set].compound)
      }
    }
}

spec fn run_is_served(weekend: Weekend, assignment: Assignment, at: Int) -> Bool {
  require is_well_formed(weekend, assignment), 0 <= at < weekend.runs.size

  run = weekend.runs[at]
  drive = assignment.drives[at] else return not run.is_required
  is_suitable(weekend, assignment.drives, drive.set, at, run.choices[drive.choice].need)
    and if assignment.handed_back_at[drive.set] is some(due) {
      run.session <= weekend.hand_backs[due].after_session
    }
}

spec fn plan_is_served(weekend: Weekend, assignment: Assignment, at: Int) -> Bool {
  require is_well_formed(weekend, assignment), 0 <= at < weekend.plans.size

  plan = weekend.plans[at]
  sets = assignment.stint_sets[at] else return not plan.is_protected
  every stint, set in sets {
    assignment.handed_back_at[set] is none
      and every earlier in 0..stint { sets[earlier] != set }
      and is_suitable(weekend, assignment.drives, set, weekend.runs.size, plan.stints[stint])
  }
}

spec fn is_suitable(
  weekend: Weekend,
  drives: [Drive?],
  set: Int,
  run_count: Int,
  need: Need,
) -> Bool {
  require 0 <= set < weekend.sets.size,
    0 <= run_count <= weekend.runs.size,
    run_count <= drives.size

  laps = laps_after(weekend, drives, set, run_count)
  wear = wear_after(weekend, drives, set, run_count)
  weekend.sets[set].compound == need.compound
    and (need.set is not some(named) or named == weekend.sets[set].id)
    and wear <= need.max_start_wear.units
    and laps + need.laps <= weekend.sets[set].lap_limit
    and wear + need.wear.units <= 100_000
}

// What the run puts on the set, or none if it isn't driven there.
spec fn need_on(set: Int, run: Run, given: Drive?) -> Need? {
  drive = try given
  if drive.set != set { return none }
  run.choices.get(drive.choice)?.need
}

pub spec fn laps_after(weekend: Weekend, drives: [Drive?], set: Int, run_count: Int) -> Int {
  require 0 <= set < weekend.sets.size,
    0 <= run_count <= weekend.runs.size,
    run_count <= drives.size

  if run_count == 0 { return weekend.sets[set].laps_done }
  last = run_count - 1
  added = if need_on(set, weekend.runs[last], drives[last]) is some(need) { need.laps } else { 0 }
  laps_after(weekend, drives, set, last) + added
}

// This is in thousandths of a percent.
pub spec fn wear_after(weekend: Weekend, drives: [Drive?], set: Int, run_count: Int) -> Int {
  require 0 <= set < weekend.sets.size,
    0 <= run_count <= weekend.runs.size,
    run_count <= drives.size

  if run_count == 0 { return weekend.sets[set].wear.units }
  last = run_count - 1
  added = if need_on(set, weekend.runs[last], drives[last]) is some(need) {
    need.wear.units
  } else {
    0
  }

  wear_after(weekend, drives, set, last) + added
}

// The rules above look at one run at a time. This says that no set is over its limits at any point,
// including the sets that never run.
pub proof fn no_set_is_overused(allocation: Allocation, set: Size, run_count: Size) {
  spec weekend = allocation.weekend
  spec drives = allocation.assignment.drives

  require set < weekend.sets.size, run_count <= weekend.runs.size

  claim laps_after(weekend, drives, set, run_count) <= weekend.sets[set].lap_limit
  claim wear_after(weekend, drives, set, run_count) <= 100_000

  if run_count > 0 { no_set_is_overused(allocation, set, run_count - 1) }
}
