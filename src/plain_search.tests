// Compares packing.stet and filling.stet with a search that has no shortcuts. It has its own rules
// for what a set can carry. Don't replace them with those of duties.stet, which it's here to check.
import random
import ./allocation { Condition, can_do }
import ./budget { Budget }
import ./filling
import ./job_samples { need, new_sets, random_need }
import ./jobs { Job, Load }
import ./packing
import ./request { Laps }
import ./weekend { Need, TireSet }

// The race comes after every run and hand-back.
fn time_of(job: Job) -> Int {
  if job is :run(time, _) { time } else { Int.max_value() }
}

fn are_of_one_plan(a: Job, b: Job) -> Bool {
  a is :stint(plan, _, _) and b is :stint(other_plan, _, _) and plan == other_plan
}

// Only one plan is raced, so a stint leaves the set as it was for the stints of other plans.
fn can_carry(set: TireSet, load: [Job]) -> Bool {
  var condition = Condition.on_arrival(set)
  for job in load {
    match job {
      :run(_, wanted) => {
        if not can_do(set, condition, wanted) { return false }
        condition = condition.after(wanted)
      }
      :stint(_, _, wanted) => if not can_do(set, condition, wanted) { return false }
    }
  }

  true
}

// Tries every set for every hand-back.
fn hands_back_plainly(loads: [Load], due_times: [Size]) -> Bool {
  due = due_times.first() else return true
  for at, load in loads {
    if load.all(job => job is :run(time, _) and time < due)
        and hands_back_plainly(loads[..at] + loads[at + 1..], due_times[1..]) {
      return true
    }
  }

  false
}

// Tries every set for every job, with none of the search's shortcuts.
fn packs_plainly(sets: [TireSet], edit loads: List<Load>, jobs: [Job], due_times: [Size]) -> Bool {
  job = jobs.first() else return hands_back_plainly(loads, due_times)
  for at, set in sets {
    if loads[at].any(other => are_of_one_plan(job, other)) { continue }
    loads[at].push(job)
    if can_carry(set, loads[at]) and packs_plainly(sets, edit loads, jobs[1..], due_times) {
      return true
    }

    _ = loads[at].pop()
  }

  false
}

// Expects that the loads have each job once, can be carried, and leave enough sets to hand back.
fn check_loads(loads: [Load], sets: [TireSet], jobs: [Job], due_times: [Size]) {
  placed = loads.flat_map(load => load)
  expect placed.size == jobs.size and jobs.all(job => placed.has(job))
  for at, load in loads {
    expect load.map(job => time_of(job)).is_sorted() and can_carry(sets[at], load)
    expect every slot, job in load { not load[..slot].any(other => are_of_one_plan(job, other)) }
  }

  expect hands_back_plainly(loads, due_times)
}

fn check_filling(sets: [TireSet], jobs: [Job], due_times: [Size], expected: Bool) {
  var budget = Budget { dead_ends: 1_000_000 }
  found = filling.pack(sets, jobs, due_times, edit budget)
  expect (found is not none) == expected
  if found is some(loads) { check_loads(loads, sets, jobs, due_times) }
}

// Tries both searches, and returns whether the jobs could be packed.
fn compare_with_plain(sets: [TireSet], jobs: [Job], due_times: [Size] = []) -> Bool {
  var budget = Budget { dead_ends: 1_000_000 }, loads = List.filled(sets.size, Load())
  expected = packs_plainly(sets, edit loads, jobs, due_times)
  expect (packing.pack(sets, jobs, due_times, edit budget) is not none) == expected
  check_filling(sets, jobs, due_times, expected)
  expected
}

test "both searches agree with the plain one on tight packings" {
  set_time_limit(120s)
  var rng = random.new(1), packed = 0
  for _ in 0..2000 {
    var sets = new_sets(3)
    for edit set in sets {
      if rng.chance(0.2) { set.lap_limit = rng.between(15, 25) }
      if rng.chance(0.2) { set.wear = 20 }
    }

    run_count = rng.between(6, 9)
    var jobs = List.filled_by(run_count, time => Job.run(time, random_need(:long, edit rng)))
    for at in 0..rng.between(0, 3) {
      jobs.push(:stint(rng.below(2), at, random_need(:long, edit rng)))
    }

    due_times = List.filled_by(rng.between(0, 2), _ => Size(rng.between(2, run_count)))

    if compare_with_plain(sets, jobs, due_times.sorted()) { packed += 1 }
  }

  expect 500 <= packed <= 1500
}

test "both searches agree with the plain one when some runs name their sets" {
  set_time_limit(120s)
  var rng = random.new(3), packed = 0
  for _ in 0..2000 {
    var jobs = List.filled_by(rng.between(4, 8), time => {
      var wanted = random_need(:long, edit rng)
      if rng.chance(0.3) { wanted.set = rng.below(3) }
      Job.run(time, wanted)
    })

    due_times = List.filled_by(rng.between(0, 2), _ => Size(rng.between(2, jobs.size)))
    for at in 0..rng.between(0, 3) {
      jobs.push(:stint(rng.below(2), at, random_need(:long, edit rng)))
    }

    if compare_with_plain(new_sets(3), jobs, due_times.sorted()) { packed += 1 }
  }

  expect 500 <= packed <= 1500
}

// The lap limits lie on both sides of 63, where packing's Room changes how it counts.
test "both searches agree with the plain one on equal stints and sets that last longer" {
  set_time_limit(120s)
  needs = [20, 21, 22, 42].map(laps => Need { ..need(Laps(laps)), wear: 1 })
  var rng = random.new(2), packed = 0
  for _ in 0..1000 {
    var sets = new_sets(3)
    for edit set in sets { set.lap_limit = rng.between(60, 66) }

    var jobs = List.filled_by(rng.between(2, 4), time => Job.run(time, needs[rng.below(4)]))
    for at in 0..rng.between(3, 6) {
      jobs.push(:stint(rng.below(3), at, needs[rng.between(2, 3)]))
    }

    if compare_with_plain(sets, jobs) { packed += 1 }
  }

  expect 250 <= packed <= 750
}

// These are too large for the plain search.
test "the two searches agree on six sets that differ, with one or two long plans" {
  set_time_limit(120s)
  var rng = random.new(4), packed = 0
  for _ in 0..600 {
    var sets = new_sets(6)
    for edit set in sets {
      if rng.chance(0.5) { set.lap_limit = rng.between(14, 22) }
      if rng.chance(0.4) { set.wear = request.Percent.units(4000 * rng.between(1, 5)) }
    }

    var jobs =
      List.filled_by(rng.between(8, 11), time => Job.run(time, random_need(:long, edit rng)))
    due_times = List.filled_by(rng.between(0, 2), _ => Size(rng.between(1, jobs.size))).sorted()
    for plan in 0..rng.between(1, 2) {
      for at in 0..rng.between(3, 5) { jobs.push(:stint(plan, at, random_need(:long, edit rng))) }
    }

    var budget = Budget { dead_ends: 1_000_000 }
    expected = packing.pack(sets, jobs, due_times, edit budget) is not none
    check_filling(sets, jobs, due_times, expected)
    if expected { packed += 1 }
  }

  expect 150 <= packed <= 450
}
