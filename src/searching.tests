import ./job_samples { need, new_sets, runs }
import ./request { Percent }

// Returns how many dead ends the main budget and filling's were charged for packing the jobs.
fn charges(sets: [TireSet], jobs: [Job], take budgets: Budgets) -> (Int, Int) {
  before = copy budgets
  _ = pack(sets, jobs, [], edit budgets)
  (
    before.main.dead_ends - budgets.main.dead_ends,
    before.filling.dead_ends - budgets.filling.dead_ends,
  )
}

fn packing_cost(sets: [TireSet], jobs: [Job]) -> Int {
  var budget = Budget { dead_ends: 100_000 }
  _ = packing.pack(sets, jobs, [], edit budget)
  100_000 - budget.dead_ends
}

// Six sets that differ, and a plan of seven stints, which packing tries on them in every order.
fn too_long_a_plan() -> (List<TireSet>, List<Job>) {
  var sets = new_sets(6)
  for edit set in sets { set.lap_limit += set.id }
  (sets, List.filled_by(7, at => Job.stint(0, at, need(1 + at))))
}

test "a packing that the trial settles costs its own dead ends, and filling nothing" {
  (sets, jobs) = (new_sets(2), runs([9, 9, 6, 6, 5, 5]))
  expect 0 < packing_cost(sets, jobs) < few_dead_ends
  expect charges(sets, jobs, Budgets.new(1000)) == (packing_cost(sets, jobs), 0)
}

test "filling is tried only if the main budget is more than the trial, which is then charged" {
  (sets, jobs) = too_long_a_plan()
  expect charges(sets, jobs, Budgets.new(100)) fails GaveUp {}
  expect charges(sets, jobs, Budgets.new(101)) == (100, 0)
}

test "if filling gives up too, packing starts again, and the trial isn't charged" {
  // Each stint leaves its set the laps for one run, and there's one run too many.
  var sets = new_sets(6)
  for edit set in sets { set.wear = Percent.units(set.id) }
  jobs = runs([6, 6, 6, 6, 6, 6, 6]) + List.filled_by(6, at => Job.stint(0, at, need(9 + at / 2)))
  budgets = Budgets { ..Budgets.new(100_000), filling: Budget { dead_ends: 0 } }
  expect packing_cost(sets, jobs) > few_dead_ends
  expect charges(sets, jobs, budgets) == (packing_cost(sets, jobs), 0)
}
