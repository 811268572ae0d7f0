import random
import ./job_samples { need, random_need }

const new_set = Tread { id: 0, laps_left: 20, wear: 0 }

// Returns the load, or none if the set can't carry it.
fn load_of(tread: Tread, duties: [Duty]) -> List<Duty>? {
  var load = List<Duty>()
  for duty in duties {
    if not tread.can_add(load, duty) { return none }
    load = with_added(load, duty)
  }

  load
}

fn fit_one_set(jobs: [Job], due_times: [Size] = []) -> Bool {
  load_of(new_set, list(jobs, due_times)) is not none
}

test "a set does its runs in time order, and then a stint of each plan" {
  expect fit_one_set([:run(1, need(3)), :run(0, need(3, 0))])
  expect not fit_one_set([:run(0, need(3)), :run(1, need(3, 0))])
  expect fit_one_set([:run(0, need(3)), :stint(0, 0, need(17)), :stint(1, 0, need(17))])
  expect not fit_one_set([:run(0, need(3)), :stint(0, 0, need(18))])
  expect not fit_one_set([:stint(0, 0, need(2)), :stint(0, 1, need(2))])
}

test "a hand-back is a set's last duty" {
  expect fit_one_set([:run(0, need(3))], [1])
  expect not fit_one_set([:run(1, need(3))], [1])
  expect not fit_one_set([:stint(0, 0, need(3))], [1])
  expect not fit_one_set([], [1, 1])
}

test "a set has the least left after its runs and the hardest stint, by laps and by wear" {
  gentle = Need { ..need(10), wear: 5 }
  load = of_jobs([:run(0, need(3)), :stint(0, 0, gentle), :stint(1, 0, need(4))])
  expect new_set.least_after(load) == Tread { id: 0, laps_left: 7, wear: 28_000 }
  expect new_set.least_after([]) == new_set
}

test "a duty that can stand in for another does so in every load" {
  set_time_limit(120s)
  var rng = random.new(1), trades = 0
  for _ in 0..400 {
    var jobs = List.filled_by(5, time => {
      Job.run(time, Need {
        ..random_need(:varied, edit rng),
        set: if rng.chance(0.1) { 1 } else { none },
      })
    })

    for at in 0..2 {
      jobs.push(:stint(rng.below(2), at, random_need(:varied, edit rng)))
    }

    duties = list(jobs, List.filled_by(2, _ => Size(rng.between(0, 5))))
    could_share = sharing(duties, [new_set])

    var loads: List<List<Duty>> = [[]]
    for duty in duties {
      loads += loads.filter_map(load => load_of(new_set, load + [duty]))
    }

    for at, hard in duties {
      for easy in duties.filter(easy => can_stand_in(easy, hard, duties, could_share[at])) {
        for load in loads.filter(load => load.has(hard) and not load.has(easy)) {
          expect new_set.can_add(load.filter(duty => duty != hard), easy)
          trades += 1
        }
      }
    }
  }

  expect trades >= 5000
}
