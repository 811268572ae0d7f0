import ./budget { GaveUp }
import ./job_samples { need, new_sets, runs }

fn packs(set_count: Size, jobs: [Job], due_times: [Size] = [], dead_ends: Size = 1000) -> Bool {
  var budget = Budget { dead_ends }
  pack(new_sets(set_count), jobs, due_times, edit budget) is not none
}

test "runs are packed even where the first fit leads nowhere" {
  expect packs(2, runs([9, 9, 6, 6, 5, 5]))
  expect not packs(2, runs([9, 9, 6, 6, 6, 4]))
}

test "a set's runs are driven in time order, so only its first can find it new" {
  expect packs(1, [:run(1, need(3)), :run(0, need(3, 0))])
  expect not packs(1, [:run(0, need(3)), :run(1, need(3, 0))])
}

test "two plans may count on one set, but two stints of one plan may not" {
  expect packs(1, [:stint(0, 0, need(20)), :stint(1, 0, need(20))])
  expect not packs(1, [:stint(0, 0, need(2)), :stint(0, 1, need(2))])
}

test "a set may run until it's handed back, and goes back only once" {
  expect packs(1, [:run(0, need(3))], due_times: [1])
  expect not packs(1, [:run(1, need(3))], due_times: [1])
  expect not packs(1, [:stint(0, 0, need(3))], due_times: [1])
  expect not packs(2, [:run(2, need(3))], due_times: [1, 2])
}

test "identical sets aren't tried in every order" {
  expect not packs(12, runs(List.filled(13, 11)), dead_ends: 12)
}

test "a search that runs out of budget doesn't answer no" {
  expect packs(2, runs([9, 9, 6, 6, 5, 5]), dead_ends: 0) fails GaveUp {}
}

test "runs that are too many, or can't add up to fill the sets, are refused without a search" {
  expect not packs(8, runs(List.filled_by(17, at => 7 + at % 3)), dead_ends: 0)
  expect not packs(3, runs([6, 6, 6, 6, 6, 6, 9, 6, 6]), dead_ends: 0)
}

// Each of eight sets is scrubbed by name, and then this many runs want one that has done no more.
fn scrubs_and_pushes(count: Size) -> List<Job> {
  List.filled_by(8, set => Job.run(set, Need { ..need(1), set }))
    + List.filled_by(count, at => Job.run(8 + at, need(3, 4)))
}

test "runs that need a set each aren't tried on the named sets in every order" {
  expect packs(8, scrubs_and_pushes(8), dead_ends: 0)
  expect not packs(8, scrubs_and_pushes(9), dead_ends: 0)
  expect packs(8, scrubs_and_pushes(6), due_times: [8, 8], dead_ends: 0)
  expect not packs(8, scrubs_and_pushes(7), due_times: [8, 8], dead_ends: 0)
}

fn are_alike(a: Job, b: Job, others: [Job] = [], due_times: [Size] = []) -> Bool {
  sets = new_sets(1)
  jobs = [a, b] + others
  Search.new(sets, jobs, due_times).jobs_are_alike(0, 1)
}

test "equal runs are alike, unless a picky run or a hand-back comes between them" {
  first = Job.run(0, need(5))
  last = Job.run(2, need(5))
  expect are_alike(first, last, [:run(1, need(3))], due_times: [3])
  expect not are_alike(first, last, [:run(1, need(3, 0))])
  expect not are_alike(first, last, due_times: [2])
  expect not are_alike(:run(0, need(5, 0)), :run(1, need(5, 0)))
}

test "equal stints are alike only within one plan" {
  (plan, other_plan) = (Size(each(0..3)), Size(each(0..3)))
  first = Job.stint(plan, 0, need(5))
  expect are_alike(first, :stint(other_plan, 1, need(5))) == (plan == other_plan)
  expect not are_alike(first, :stint(other_plan, 1, need(6)))
}
