import random
import ./budget { GaveUp }
import ./filling
import ./job_samples { need, new_sets, random_need, runs }
import ./request { Laps }

fn packs(set_count: Size, jobs: [Job], due_times: [Size] = [], dead_ends: Size = 1000) -> Bool {
  var budget = Budget { dead_ends }
  pack(new_sets(set_count), jobs, due_times, edit budget) is not none
}

test "runs are packed even where the first fit leads nowhere" {
  expect packs(2, runs([9, 9, 6, 6, 5, 5]))
  expect not packs(2, runs([9, 9, 6, 6, 6, 4]))
}

test "a set's runs are driven in time order, so only its first can find it new" {
  expect packs(1, [:run(1, need(3)), :run(0, need(3, 0))])
  expect not packs(1, [:run(0, need(3)), :run(1, need(3, 0))])
}

test "two plans may count on one set, but two stints of one plan may not" {
  expect packs(1, [:stint(0, 0, need(20)), :stint(1, 0, need(20))])
  expect not packs(1, [:stint(0, 0, need(2)), :stint(0, 1, need(2))])
}

test "a set may run until it's handed back, and goes back only once" {
  expect packs(1, [:run(0, need(3))], due_times: [1])
  expect not packs(1, [:run(1, need(3))], due_times: [1])
  expect not packs(1, [:stint(0, 0, need(3))], due_times: [1])
  expect not packs(2, [:run(2, need(3))], due_times: [1, 2])
}

test "identical sets aren't tried in every order" {
  expect not packs(12, runs(List.filled(13, 11)), dead_ends: 12)
}

test "a search that runs out of budget doesn't answer no" {
  expect packs(2, runs([9, 9, 6, 6, 5, 5]), dead_ends: 0) fails GaveUp {}
}

test "runs that are too many, or can't add up to fill the sets, are refused without a search" {
  expect not packs(8, runs(List.filled_by(17, at => 7 + at % 3)), dead_ends: 0)
  expect not packs(3, runs([6, 6, 6, 6, 6, 6, 9, 6, 6]), dead_ends: 0)
}

// Each of eight sets is scrubbed by name, and then this many runs want one that has done no more.
fn scrubs_and_pushes(count: Size) -> List<Job> {
  List.filled_by(8, set => Job.run(set, Need { ..need(1), set }))
    + List.filled_by(count, at => Job.run(8 + at, need(3, 4)))
}

test "runs that need a set each aren't tried on the named sets in every order" {
  expect packs(8, scrubs_and_pushes(8), dead_ends: 0)
  expect not packs(8, scrubs_and_pushes(9), dead_ends: 0)
  expect packs(8, scrubs_and_pushes(6), due_times: [8, 8], dead_ends: 0)
  expect not packs(8, scrubs_and_pushes(7), due_times: [8, 8], dead_ends: 0)
}

// Tries every set for every hand-back.
fn hands_back_plainly(loads: [Load], due_times: [Size]) -> Bool {
  due = due_times.first() else return true
  for at, load in loads {
    if load.all(job => job is :run(time, _) and time < due)
        and hands_back_plainly(loads[..at] + loads[at + 1..], due_times[1..]) {
      return true
    }
  }

  false
}

// Tries every set for every job, with none of the search's shortcuts.
fn packs_plainly(sets: [TireSet], edit loads: List<Load>, jobs: [Job], due_times: [Size]) -> Bool {
  job = jobs.first() else return hands_back_plainly(loads, due_times)
  for at, set in sets {
    if loads[at].any(other => clash(job, other)) { continue }
    loads[at].push(job)
    if can_carry(set, loads[at]) and packs_plainly(sets, edit loads, jobs[1..], due_times) {
      return true
    }

    _ = loads[at].pop()
  }

  false
}

// Expects that the loads have each job once, can be carried, and leave enough sets to hand back.
fn check_loads(loads: [Load], sets: [TireSet], jobs: [Job], due_times: [Size]) {
  placed = loads.flat_map(load => load)
  expect placed.size == jobs.size and jobs.all(job => placed.has(job))
  for at, load in loads {
    expect load.map(job => time_of(job)).is_sorted() and can_carry(sets[at], load)
    expect every slot, job in load { not load[..slot].any(other => clash(job, other)) }
  }

  expect hands_back_plainly(loads, due_times)
}

fn check_filling(sets: [TireSet], jobs: [Job], due_times: [Size], expected: Bool) {
  var budget = Budget { dead_ends: 1_000_000 }
  found = filling.pack(sets, jobs, due_times, edit budget)
  expect (found is not none) == expected
  if found is some(loads) { check_loads(loads, sets, jobs, due_times) }
}

// Tries both searches, and returns whether the jobs could be packed.
fn compare_with_plain(sets: [TireSet], jobs: [Job], due_times: [Size] = []) -> Bool {
  var budget = Budget { dead_ends: 1_000_000 }, loads = List.filled(sets.size, Load())
  expected = packs_plainly(sets, edit loads, jobs, due_times)
  expect (pack(sets, jobs, due_times, edit budget) is not none) == expected
  check_filling(sets, jobs, due_times, expected)
  expected
}

test "the shortcuts never change the answer on tight packings" {
  set_time_limit(120s)
  var rng = random.new(1), packed = 0
  for _ in 0..2000 {
    var sets = new_sets(3)
    for edit set in sets {
      if rng.chance(0.2) { set.lap_limit = rng.between(15, 25) }
      if rng.chance(0.2) { set.wear = 20 }
    }

    run_count = rng.between(6, 9)
    var jobs = List.filled_by(run_count, time => Job.run(time, random_need(:long, edit rng)))
    for at in 0..rng.between(0, 3) {
      jobs.push(:stint(rng.below(2), at, random_need(:long, edit rng)))
    }

    due_times = List.filled_by(rng.between(0, 2), _ => Size(rng.between(2, run_count)))

    if compare_with_plain(sets, jobs, due_times.sorted()) { packed += 1 }
  }

  expect 500 <= packed <= 1500
}

test "nor do they when some runs name their sets" {
  set_time_limit(120s)
  var rng = random.new(3), packed = 0
  for _ in 0..2000 {
    var jobs = List.filled_by(rng.between(4, 8), time => {
      var wanted = random_need(:long, edit rng)
      if rng.chance(0.3) { wanted.set = rng.below(3) }
      Job.run(time, wanted)
    })

    due_times = List.filled_by(rng.between(0, 2), _ => Size(rng.between(2, jobs.size)))
    for at in 0..rng.between(0, 3) {
      jobs.push(:stint(rng.below(2), at, random_need(:long, edit rng)))
    }

    if compare_with_plain(new_sets(3), jobs, due_times.sorted()) { packed += 1 }
  }

  expect 500 <= packed <= 1500
}

// The lap limits lie on both sides of 63, where a Room changes how it counts.
test "nor do they when several plans have equal stints, on sets that last longer" {
  set_time_limit(120s)
  needs = [20, 21, 22, 42].map(laps => Need { ..need(Laps(laps)), wear: 1 })
  var rng = random.new(2), packed = 0
  for _ in 0..1000 {
    var sets = new_sets(3)
    for edit set in sets { set.lap_limit = rng.between(60, 66) }

    var jobs = List.filled_by(rng.between(2, 4), time => Job.run(time, needs[rng.below(4)]))
    for at in 0..rng.between(3, 6) {
      jobs.push(:stint(rng.below(3), at, needs[rng.between(2, 3)]))
    }

    if compare_with_plain(sets, jobs) { packed += 1 }
  }

  expect 250 <= packed <= 750
}

test "filling doesn't try every way to race the plans that are in nobody's way" {
  // Beside the first plan, each set has 17 laps for the runs, and no mix of them adds up to that.
  var jobs = runs([9, 9, 6, 6, 4])
  jobs.push(:stint(0, 0, need(3)))
  jobs.push(:stint(0, 1, need(3)))
  for plan in 1..20 {
    jobs += [Job.stint(plan, 0, need(1, 76)), Job.stint(plan, 1, need(2))]
  }

  var budget = Budget { dead_ends: 200 }
  expect filling.pack(new_sets(2), jobs, [], edit budget) is none
}

test "filling gives up sooner on many runs" {
  sets = new_sets(20)
  var budget = Budget { dead_ends: 1000 }
  tight = List.filled_by(18, at => Laps([9, 6, 5][at % 3]))
  expect filling.pack(sets[..6], runs(tight), [], edit budget) is not none
  expect filling.pack(sets[..12], runs(tight + tight), [], edit budget) fails GaveUp {}
}

// These are too large for the plain search.
test "the two searches agree on six sets that differ, with one or two long plans" {
  set_time_limit(120s)
  var rng = random.new(4), packed = 0
  for _ in 0..600 {
    var sets = new_sets(6)
    for edit set in sets {
      if rng.chance(0.5) { set.lap_limit = rng.between(14, 22) }
      if rng.chance(0.4) { set.wear = request.Percent.units(4000 * rng.between(1, 5)) }
    }

    var jobs =
      List.filled_by(rng.between(8, 11), time => Job.run(time, random_need(:long, edit rng)))
    due_times = List.filled_by(rng.between(0, 2), _ => Size(rng.between(1, jobs.size))).sorted()
    for plan in 0..rng.between(1, 2) {
      for at in 0..rng.between(3, 5) { jobs.push(:stint(plan, at, random_need(:long, edit rng))) }
    }

    var budget = Budget { dead_ends: 1_000_000 }
    expected = pack(sets, jobs, due_times, edit budget) is not none
    check_filling(sets, jobs, due_times, expected)
    if expected { packed += 1 }
  }

  expect 150 <= packed <= 450
}

test "equal runs are alike, unless a picky run or a hand-back comes between them" {
  first = Job.run(0, need(5))
  last = Job.run(2, need(5))
  expect are_alike(first, last, [first, :run(1, need(3)), last], [3])
  expect not are_alike(first, last, [first, :run(1, need(3, 0)), last], [])
  expect not are_alike(first, last, [first, last], [2])
  expect not are_alike(:run(0, need(5, 0)), :run(1, need(5, 0)), [], [])
}

test "equal stints are alike only within one plan" {
  (plan, other_plan) = (Size(each(0..3)), Size(each(0..3)))
  first = Job.stint(plan, 0, need(5))
  expect are_alike(first, :stint(other_plan, 1, need(5)), [], []) == (plan == other_plan)
  expect not are_alike(first, :stint(other_plan, 1, need(6)), [], [])
}
