// Compares the library with a model that tries every way to give out the sets of a small weekend.
// The model reads the request as it was entered, and calls none of the library's code.
import ./acting { Ending, Tire, act_out, arrivals, as_stint, drive, takes }
import ./drawing { Shape, SmallShape, random_request }
import ./planner
import ./request { HandBack, Percent, Request, Run, Stint }
import ./tires

// One way through the sessions: the sets that are left, and the wear that each run began with.
type Way { tires: List<Tire>, run_wear: List<Percent?> }

fn ways_on_from_run(entered: Request, way: Way, run: Run) -> List<Way> {
  var ways: List<Way> = [Way { tires: way.tires, run_wear: way.run_wear + [none] }]
  for at, tire in way.tires {
    var next = Way { tires: way.tires, run_wear: way.run_wear + [some(tire.wear)] }
    next.tires[at] = drive(entered, tire, as_stint(run)) else continue
    ways.push(next)
  }

  ways
}

fn ways_to_give_one_back(way: Way, due: HandBack) -> List<Way> {
  way.tires
    .filter(tire => takes(due, tire.compound))
    .map(gone => Way { tires: way.tires.filter(tire => tire != gone), run_wear: way.run_wear })
}

// Lists the stints' wear at their starts, for each way to race them.
fn ways_to_race(entered: Request, left: [Tire], stints: [Stint]) -> List<List<Percent>> {
  first = stints.first() else return [[]]
  var ways = List<List<Percent>>()
  for tire in left {
    if drive(entered, tire, first) is none { continue }
    for rest in ways_to_race(entered, left.filter(other => other != tire), stints[1..]) {
      ways.push([tire.wear] + rest)
    }
  }

  ways
}

// Lists each way through the sessions, with the freshest start that it leaves for each plan.
fn all_endings(entered: Request) -> List<Ending> {
  var ways: List<Way> = [Way { tires: arrivals(entered), run_wear: [] }]
  for session in entered.sessions {
    for run in session.runs {
      ways = ways.flat_map(way => ways_on_from_run(entered, way, run))
    }

    for due in session.hand_backs {
      // The Set merges the ways that give the same sets back in different orders.
      for _ in 0..due.count {
        ways = Set.of(ways.flat_map(way => ways_to_give_one_back(way, due))).keys()
      }
    }
  }

  ways.map(way => Ending {
    run_wear: way.run_wear,
    plan_wear: entered.race_plans.map(plan => ways_to_race(entered, way.tires, plan.stints).min()),
  })
}

fn keep_least<K: Ordered + Equal + Copy>(edit endings: List<Ending>, key: fn(Ending) -> K) {
  least = endings.map(ending => key(ending)).min() else panic("an ending is left")
  endings = endings.filter(ending => key(ending) == least)
}

// Narrows the endings by each priority in turn. Returns none if the weekend is impossible.
fn best_ending(entered: Request) -> Ending? {
  runs = entered.sessions.flat_map(session => session.runs)
  var endings = all_endings(entered)
  for at, plan in entered.race_plans {
    if plan.protected { endings.retain(ending => ending.plan_wear[at] is not none) }
  }

  for at, run in runs {
    if run.required { endings.retain(ending => ending.run_wear[at] is not none) }
  }

  if endings.is_empty() { return none }

  order = List.filled_by(runs.size, at => (not runs[at].required, runs[at].rank, at)).sorted()
  for (_, _, at) in order {
    keep_least(edit endings, ending => ending.run_wear[at] is none)
  }

  for at, plan in entered.race_plans {
    if plan.protected {
      keep_least(edit endings, ending => ending.plan_wear[at] else [])
    }
  }

  for (_, _, at) in order {
    keep_least(edit endings, ending => ending.run_wear[at] else 0)
  }

  for at in 0..entered.race_plans.size {
    keep_least(edit endings, ending => (ending.plan_wear[at] is none, ending.plan_wear[at] else []))
  }

  endings[0]
}

// Returns whether the weekend was possible.
fn compare_with_model(entered: Request) -> Bool {
  best = best_ending(entered) else {
    expect tires.allocate(entered) fails planner.Impossible(_)
    return false
  }

  shown = tires.allocate(entered)
  expect shown.is_exhaustive
  expect act_out(entered, shown) == best
  true
}

test "any small weekend gets the model's best allocation" (shape: SmallShape, seed: u64) {
  _ = compare_with_model(random_request(shape, seed))
}

test "a fixed sample of weekends, possible and impossible, agrees with the model" {
  set_time_limit(120s)
  shape = each(Shape.crowded, Shape.varied)
  var possible = 0
  for seed in 0..1000 {
    if compare_with_model(random_request(shape, u64(seed))) { possible += 1 }
  }

  expect 300 <= possible <= 900
}
