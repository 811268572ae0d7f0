import ./budget { GaveUp }
import ./job_samples { need, new_sets, runs }
import ./request { Laps }

test "filling doesn't try every way to race the plans that are in nobody's way" {
  // Beside the first plan, each set has 17 laps for the runs, and no mix of them adds up to that.
  var jobs = runs([9, 9, 6, 6, 4])
  jobs.push(:stint(0, 0, need(3)))
  jobs.push(:stint(0, 1, need(3)))
  for plan in 1..20 {
    jobs += [Job.stint(plan, 0, need(1, 76)), Job.stint(plan, 1, need(2))]
  }

  var budget = Budget { dead_ends: 200 }
  expect pack(new_sets(2), jobs, [], edit budget) is none
}

test "filling gives up sooner on many runs" {
  sets = new_sets(20)
  var budget = Budget { dead_ends: 1000 }
  tight = List.filled_by(18, at => Laps([9, 6, 5][at % 3]))
  expect pack(sets[..6], runs(tight), [], edit budget) is not none
  expect pack(sets[..12], runs(tight + tight), [], edit budget) fails GaveUp {}
}
