// Draws weekends for tests. A seed always gives the same one.
import random
import ./request {
  Compound, HandBack, Laps, Percent, RacePlan, Request, Run, Session, Stint, TireSet,
}

fn random_compound(edit rng: random.Rng) -> Text {
  if rng.chance(0.7) { "soft" } else { "hard" }
}

fn random_stint(edit rng: random.Rng) -> Stint {
  var stint = Stint {
    compound: random_compound(edit rng),
    laps: rng.between(1, 5),
    new: rng.chance(0.2),
  }

  if rng.chance(0.3) {
    stint.max_start_wear = Percent.units(10_000 * rng.between(0, 5))
  }

  if rng.chance(0.3) { stint.wear_per_lap = Percent.units(5000 * rng.between(1, 5)) }
  stint
}

fn random_set(edit rng: random.Rng, name: Str) -> TireSet {
  var set = TireSet { name, compound: random_compound(edit rng) }
  if rng.chance(0.2) { set.lap_limit = Laps(rng.between(3, 12)) }
  if rng.chance(0.2) { set.laps_done = rng.between(1, 3) }
  if rng.chance(0.1) { set.wear = Percent.units(10_000 * rng.between(1, 10)) }
  set
}

fn random_session(edit rng: random.Rng, name: Str) -> Session {
  var session = Session { name }
  for at in 0..rng.between(0, 3) {
    wanted = random_stint(edit rng)
    session.runs.push(Run {
      name: "run {at}",
      rank: rng.between(1, 4),
      required: rng.chance(0.07),
      compound: wanted.compound,
      laps: wanted.laps,
      new: wanted.new,
      max_start_wear: wanted.max_start_wear,
      wear_per_lap: wanted.wear_per_lap,
    })
  }

  while session.hand_backs.size < 2 and rng.chance(0.35) {
    var due = HandBack { count: if rng.chance(0.7) { 1 } else { rng.between(0, 2) } }
    if rng.chance(0.3) { due.compounds = [random_compound(edit rng)] }
    session.hand_backs.push(due)
  }

  session
}

pub fn random_request(seed: u64) -> Request {
  var rng = random.new(seed)
  var entered = Request {
    compounds: [
      Compound { name: "soft", lap_limit: 8, wear_per_lap: 10 },
      Compound { name: "hard", lap_limit: 10, wear_per_lap: 5 },
    ],
    sets: [],
  }

  for at in 0..rng.between(2, 5) { entered.sets.push(random_set(edit rng, "set {at}")) }
  for at in 0..3 {
    entered.sessions.push(random_session(edit rng, "session {at}"))
  }

  for at in 0..rng.between(0, 3) {
    var plan = RacePlan { name: "plan {at}", protected: rng.chance(0.5), stints: [] }
    for _ in 0..rng.between(1, 2) { plan.stints.push(random_stint(edit rng)) }
    entered.race_plans.push(plan)
  }

  entered
}
