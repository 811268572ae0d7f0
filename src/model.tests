// Compares the library with a model that tries every way to give out the sets of a small weekend.
// The model reads the request as it was entered, and calls none of the library's code.
import random
import ./planner
import ./report { Report }
import ./request {
  Compound, HandBack, Laps, LapsDone, Percent, RacePlan, Rank, Request, Run, Session, SetCount,
  Stint, TireSet, Wear, WearRate,
}
import ./tires

// A set at some point of the weekend.
type Tire { name: Text, compound: Text, laps_left: Int, wear: Percent }

// One way through the sessions: the sets that are left, and the wear that each run began with.
type Way { tires: List<Tire>, run_wear: List<Percent?> }

// One way through the sessions, with the freshest start that it leaves for each plan's stints.
type Ending { run_wear: List<Percent?>, plan_wear: List<List<List<Percent>>> }

fn compound_of(entered: Request, name: Str) -> Compound {
  entered.compounds.first_where(compound => compound.name == name) else panic("it's listed")
}

fn arrivals(entered: Request) -> List<Tire> {
  entered.sets.map(set => {
    compound = compound_of(entered, set.compound)
    Tire {
      name: set.name,
      compound: set.compound,
      laps_left: (set.lap_limit else compound.lap_limit) - set.laps_done,
      wear: set.wear else (compound.wear_per_lap * set.laps_done),
    }
  })
}

fn as_stint(run: Run) -> Stint {
  Stint {
    compound: run.compound,
    laps: run.laps,
    new: run.new,
    max_start_wear: run.max_start_wear,
    wear_per_lap: run.wear_per_lap,
  }
}

// Returns the set after the laps, or none if it doesn't suit them.
fn drive(entered: Request, tire: Tire, wanted: Stint) -> Tire? {
  rate = wanted.wear_per_lap else compound_of(entered, wanted.compound).wear_per_lap
  driven = Tire {
    ..tire,
    laps_left: tire.laps_left - wanted.laps,
    wear: tire.wear + rate * wanted.laps,
  }

  if tire.compound != wanted.compound or (wanted.new and tire.wear != 0) { return none }
  if tire.wear > wanted.max_start_wear or driven.laps_left < 0 or driven.wear > 100 { return none }
  driven
}

fn ways_on_from_run(entered: Request, way: Way, run: Run) -> List<Way> {
  var ways: List<Way> = [Way { tires: way.tires, run_wear: way.run_wear + [none] }]
  for at, tire in way.tires {
    var next = Way { tires: way.tires, run_wear: way.run_wear + [some(tire.wear)] }
    next.tires[at] = drive(entered, tire, as_stint(run)) else continue
    ways.push(next)
  }

  ways
}

fn ways_to_give_one_back(way: Way, due: HandBack) -> List<Way> {
  way.tires
    .filter(tire => due.compounds is not some(names) or names.has(tire.compound))
    .map(gone => Way { tires: way.tires.filter(tire => tire != gone), run_wear: way.run_wear })
}

// Lists the stints' wear at their starts, for each way to race them.
fn ways_to_race(entered: Request, left: [Tire], stints: [Stint]) -> List<List<Percent>> {
  first = stints.first() else return [[]]
  var ways = List<List<Percent>>()
  for tire in left {
    if drive(entered, tire, first) is none { continue }
    for rest in ways_to_race(entered, left.filter(other => other != tire), stints[1..]) {
      ways.push([tire.wear] + rest)
    }
  }

  ways
}

fn all_endings(entered: Request) -> List<Ending> {
  var ways: List<Way> = [Way { tires: arrivals(entered), run_wear: [] }]
  for session in entered.sessions {
    for run in session.runs {
      ways = ways.flat_map(way => ways_on_from_run(entered, way, run))
    }

    for due in session.hand_backs {
      for _ in 0..due.count { ways = ways.flat_map(way => ways_to_give_one_back(way, due)) }
    }
  }

  ways.map(way => Ending {
    run_wear: way.run_wear,
    plan_wear: entered.race_plans.map(
      plan => ways_to_race(entered, way.tires, plan.stints).sorted().first_items(1)
    ),
  })
}

fn keep_least<K: Ordered + Equal + Copy>(edit endings: List<Ending>, key: fn(Ending) -> K) {
  least = endings.map(ending => key(ending)).min() else panic("an ending is left")
  endings = endings.filter(ending => key(ending) == least)
}

// Narrows the endings by each priority in turn. Returns none if the weekend is impossible.
fn best_ending(entered: Request) -> Ending? {
  runs = entered.sessions.flat_map(session => session.runs)
  var endings = all_endings(entered)
  for at, plan in entered.race_plans {
    if plan.protected {
      endings.retain(ending => not ending.plan_wear[at].is_empty())
    }
  }

  for at, run in runs {
    if run.required { endings.retain(ending => ending.run_wear[at] is not none) }
  }

  if endings.is_empty() { return none }

  order = List.filled_by(runs.size, at => (not runs[at].required, runs[at].rank, at)).sorted()
  for (_, _, at) in order {
    keep_least(edit endings, ending => ending.run_wear[at] is none)
  }

  for at, plan in entered.race_plans {
    if plan.protected { keep_least(edit endings, ending => ending.plan_wear[at]) }
  }

  for (_, _, at) in order {
    keep_least(edit endings, ending => ending.run_wear[at] else 0)
  }

  for at in 0..entered.race_plans.size {
    keep_least(edit endings, ending => (ending.plan_wear[at].is_empty(), ending.plan_wear[at]))
  }

  endings[0]
}

// Acts out the report, expecting every step to be allowed and every figure to be right.
fn act_out(entered: Request, shown: Report) -> Ending {
  var left = Map.of(arrivals(entered), tire => (tire.name, tire))
  var run_wear = List<Percent?>(), hand_back_count = 0
  for session in entered.sessions {
    for run in session.runs {
      users = shown.sets.filter(set => set.outings.any(outing => outing.run == run.name))
      expect users.size + shown.dropped.count(dropped => dropped.run == run.name) == 1
      run_wear.push(none)
      set = users.first() else continue
      tire = left.get(set.name) else panic("{set.name} runs after it was handed back")
      driven = drive(entered, tire, as_stint(run)) else panic("{set.name} doesn't suit {run.name}")
      outing = set.outings.first_where(outing => outing.run == run.name) else panic("it's there")
      expect (outing.session, outing.start.wear, outing.end.wear)
        == (session.name, tire.wear, driven.wear)
      expect outing.end.laps == set.lap_limit - driven.laps_left
      run_wear[run_wear.size - 1] = tire.wear
      left[set.name] = driven
    }

    for due in session.hand_backs {
      given = shown.hand_backs[hand_back_count]
      hand_back_count += 1
      expect given.after_session == session.name and given.sets.size == due.count
      for name in given.sets {
        tire = left.swap_remove(name) else panic("{name} is handed back twice")
        expect due.compounds is not some(names) or names.has(tire.compound)
        expect shown.sets.any(set => set.name == name and set.handed_back_after == session.name)
      }
    }
  }

  expect shown.sets.all(set => left.has(set.name) == (set.handed_back_after is none))

  var plan_wear = List<List<List<Percent>>>()
  for at, plan in entered.race_plans {
    plan_wear.push([])
    stints = shown.race_plans[at].stints else continue
    expect Set.of(stints.map(stint => stint.set)).size == plan.stints.size
    for each, stint in stints {
      tire = left.get(stint.set) else panic("{stint.set} races after it was handed back")
      driven = drive(entered, tire, plan.stints[each]) else panic("{stint.set} doesn't suit it")
      expect (stint.start.wear, stint.end.wear) == (tire.wear, driven.wear)
    }

    plan_wear[at].push(stints.map(stint => stint.start.wear))
  }

  Ending { run_wear, plan_wear }
}

fn random_compound(edit rng: random.Rng) -> Text {
  if rng.chance(0.7) { "soft" } else { "hard" }
}

fn random_stint(edit rng: random.Rng) -> Stint {
  var stint = Stint {
    compound: random_compound(edit rng),
    laps: rng.between(1, 5),
    new: rng.chance(0.2),
  }

  if rng.chance(0.3) {
    stint.max_start_wear = Percent.units(10_000 * rng.between(0, 5))
  }

  if rng.chance(0.3) { stint.wear_per_lap = Percent.units(5000 * rng.between(1, 5)) }
  stint
}

fn random_set(edit rng: random.Rng, name: Str) -> TireSet {
  var set = TireSet { name, compound: random_compound(edit rng) }
  if rng.chance(0.2) { set.lap_limit = Laps(rng.between(3, 12)) }
  if rng.chance(0.2) { set.laps_done = rng.between(1, 3) }
  if rng.chance(0.1) { set.wear = Percent.units(10_000 * rng.between(1, 10)) }
  set
}

fn random_session(edit rng: random.Rng, name: Str) -> Session {
  var session = Session { name }
  for at in 0..rng.between(0, 3) {
    wanted = random_stint(edit rng)
    session.runs.push(Run {
      name: "{name} run {at}",
      rank: rng.between(1, 4),
      required: rng.chance(0.07),
      compound: wanted.compound,
      laps: wanted.laps,
      new: wanted.new,
      max_start_wear: wanted.max_start_wear,
      wear_per_lap: wanted.wear_per_lap,
    })
  }

  while session.hand_backs.size < 2 and rng.chance(0.35) {
    var due = HandBack { count: if rng.chance(0.7) { 1 } else { rng.between(0, 2) } }
    if rng.chance(0.3) { due.compounds = [random_compound(edit rng)] }
    session.hand_backs.push(due)
  }

  session
}

fn random_request(seed: u64) -> Request {
  var rng = random.new(seed)
  var entered = Request {
    compounds: [
      Compound { name: "soft", lap_limit: 8, wear_per_lap: 10 },
      Compound { name: "hard", lap_limit: 10, wear_per_lap: 5 },
    ],
    sets: [],
  }

  for at in 0..rng.between(2, 5) { entered.sets.push(random_set(edit rng, "set {at}")) }
  for at in 0..3 {
    entered.sessions.push(random_session(edit rng, "session {at}"))
  }

  for at in 0..rng.between(0, 3) {
    var plan = RacePlan { name: "plan {at}", protected: rng.chance(0.5), stints: [] }
    for _ in 0..rng.between(1, 2) { plan.stints.push(random_stint(edit rng)) }
    entered.race_plans.push(plan)
  }

  entered
}

// Returns whether the weekend was possible.
fn compare_with_model(entered: Request) -> Bool {
  best = best_ending(entered) else {
    expect tires.allocate(entered) fails planner.Impossible(_)
    return false
  }

  shown = tires.allocate(entered)
  expect shown.is_exhaustive
  expect act_out(entered, shown) == best
  true
}

test "any small weekend gets the model's best allocation" (seed: u64) {
  _ = compare_with_model(random_request(seed))
}

test "a fixed sample of weekends, possible and impossible, agrees with the model" {
  set_time_limit(120s)
  var possible = 0
  for seed in 0..1000 {
    if compare_with_model(random_request(u64(seed))) { possible += 1 }
  }

  expect 300 <= possible <= 900
}
