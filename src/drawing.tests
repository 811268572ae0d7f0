// Draws weekends for tests. A shape and a seed always give the same one.
import random
import ./request {
  Compound, Fallback, HandBack, Laps, Name, Percent, RacePlan, Request, Run, Session, Stint,
  TireSet,
}

// A crowded weekend has many runs for each set, and a varied one has many ways to share its
// hand-backs among the compounds. A real one is too large for the model.
pub table Shape | sets: (Int, Int) | sessions: Int | runs: (Int, Int) | most_stints: Int
    | lap_scale: Int {
  crowded | (2, 5)   | 3 | (0, 3) | 2 | 1
  varied  | (5, 8)   | 3 | (0, 2) | 2 | 1
  real    | (13, 20) | 4 | (3, 7) | 3 | 4
}

pub type SmallShape = Shape where it is not :real

pub fn random_request(shape: Shape, seed: u64) -> Request {
  var rng = random.new(seed)
  compounds =
    all_compounds(shape).first_items(if shape is :crowded { 2 } else { rng.between(3, 5) })
  var draw = Draw { shape, rng, compounds: compounds.map(compound => compound.name) }
  sets = List.filled_by(draw.count(shape.sets), at => draw.set("set {at}"))
  sessions = List.filled_by(shape.sessions, at => draw.session("session {at}"))
  race_plans = List.filled_by(draw.count((0, 3)), at => draw.plan("plan {at}"))
  Request { compounds, sets, sessions, race_plans }
}

// A light weekend is easy to do by hand: it has six runs, and 12 to 24 sets. But most of those
// differ in wear, and the hand-backs take most of them, or a few more than there are.
pub fn light_request(compound_count: Size, session_count: Size, seed: u64) -> Request {
  compounds = all_compounds(:real).first_items(compound_count)
  var draw = Draw {
    shape: :real,
    rng: random.new(seed),
    compounds: compounds.map(compound => compound.name),
  }

  sets = List.filled_by(draw.count((12, 24)), at => TireSet {
    name: "set {at}",
    compound: draw.compound(),
    laps_done: draw.count((0, 12)),
  })

  var sessions = List.filled_by(session_count, at => Session {
    name: "session {at}",
    hand_backs: [HandBack { ..draw.hand_back(), count: 0 }],
  })

  for at in 0..6 {
    sessions[draw.rng.below(session_count)].runs.push(draw.run("run {at}"))
  }

  for _ in 0..sets.size + draw.count((-8, 1)) {
    sessions[draw.rng.below(session_count)].hand_backs[0].count += 1
  }

  race_plans = List.filled_by(draw.count((0, 2)), at => draw.plan("plan {at}"))
  Request { compounds, sets, sessions, race_plans }
}

// An endurance weekend has a few runs, and 14 to 20 sets of one compound, most of which differ in
// wear. Each plan takes nearly all that the hand-backs leave, or one more.
pub fn endurance_request(plan_count: Size, seed: u64) -> Request {
  var rng = random.new(seed)
  sets = List.filled_by(rng.between(14, 20), at => TireSet {
    name: "set {at}",
    compound: "slick",
    laps_done: max(0, rng.between(-4, 10)),
  })

  var sessions = List.filled_by(3, at => Session {
    name: "session {at}",
    hand_backs: [HandBack { count: rng.between(0, 2 - at) }],
  })

  for at in 0..rng.between(2, 7) {
    is_push = rng.chance(0.35)
    sessions[if is_push { 2 } else { rng.below(2) }].runs.push(Run {
      name: "run {at}",
      rank: rng.between(1, 4),
      required: rng.chance(0.15),
      compound: "slick",
      laps: if is_push { 3 } else { rng.between(5, 18) },
      new: is_push,
    })
  }

  kept = sets.size - sessions.sum(session => session.hand_backs[0].count)
  race_plans = List.filled_by(plan_count, at => RacePlan {
    name: "plan {at}",
    protected: at == 0 or rng.chance(0.5),
    stints: List.filled_by(kept + rng.between(-2, 1), _ => Stint {
      compound: "slick",
      laps: rng.between(24, 35),
    }),
  })

  compounds: List<Compound> = [Compound { name: "slick", lap_limit: 45, wear_per_lap: 2 }]
  Request { compounds, sets, sessions, race_plans }
}

// Gives each run a number of fallbacks from the range, and makes some more of the runs required.
pub fn with_fallbacks(
  take entered: Request,
  shape: Shape,
  counts: (Int, Int),
  required_share: F64,
  seed: u64,
) -> Request {
  var draw = Draw {
    shape,
    rng: random.new(~seed),
    compounds: entered.compounds.map(compound => compound.name),
  }

  for edit session in entered.sessions {
    for edit run in session.runs {
      if draw.rng.chance(required_share) { run.required = true }
      run.fallbacks = draw.fallbacks(run, draw.count(counts))
    }
  }

  entered
}

// Has about this share of the choices name a set of their compound.
pub fn with_named_sets(take entered: Request, share: F64, seed: u64) -> Request {
  var rng = random.new(seed +% 0x5e75)
  for edit session in entered.sessions {
    for edit run in session.runs {
      run.set = named_set(entered.sets, run.compound, share, edit rng)
      for edit each in run.fallbacks {
        each.set = named_set(entered.sets, each.compound, share, edit rng)
      }
    }
  }

  entered
}

// Gives each set a lap limit that's within four laps of its compound's.
pub fn with_own_limits(take entered: Request, seed: u64) -> Request {
  var rng = random.new(seed +% 0x11a1)
  limits = Map.of(entered.compounds, compound => (compound.name, compound.lap_limit))
  for edit set in entered.sets { set.lap_limit = limits[set.compound] + rng.between(-4, 4) }
  entered
}

// Has four sets in five arrive with a lap done and 1% to 4% wear. Those will do in place of new
// ones.
pub fn with_scrubbed_sets(take entered: Request, seed: u64) -> Request {
  var rng = random.new(seed +% 0x5c2b)
  for edit set in entered.sets {
    if not rng.chance(0.8) { continue }
    set.laps_done = 1
    set.wear = Percent.units(100 * rng.between(10, 40))
  }

  for edit session in entered.sessions {
    for edit run in session.runs {
      if run.new { run = Run { ..run, new: false, max_start_wear: 5 } }
    }
  }

  for edit plan in entered.race_plans {
    for edit stint in plan.stints {
      if stint.new { stint = Stint { ..stint, new: false, max_start_wear: 5 } }
    }
  }

  entered
}

fn named_set(sets: [TireSet], compound: Str, share: F64, edit rng: random.Rng) -> Name? {
  if not rng.chance(share) { return none }
  rng.choice(sets.filter(set => set.compound == compound))?.name
}

fn all_compounds(shape: Shape) -> List<Compound> {
  [("soft", 8, 10), ("hard", 10, 5), ("medium", 9, 8), ("intermediate", 7, 15), ("wet", 6, 12)].map(
    ((name, lap_limit, rate)) => Compound {
      name,
      lap_limit: lap_limit * shape.lap_scale,
      wear_per_lap: Percent.units(1000 * rate / shape.lap_scale),
    }
  )
}

type Draw { shape: Shape, rng: random.Rng, compounds: List<Name> }

fn Draw.count(edit self, range: (Int, Int)) -> Int { @rng.between(range.0, range.1) }

fn Draw.laps(edit self, least: Int, most: Int) -> Laps {
  @rng.between(least, most * @shape.lap_scale)
}

fn Draw.compound(edit self) -> Name {
  if @shape is :crowded {
    return if @rng.chance(0.7) { "soft" } else { "hard" }
  }

  @compounds[@rng.below(@compounds.size)]
}

fn Draw.stint(edit self) -> Stint {
  var stint = Stint { compound: @compound(), laps: @laps(1, 5), new: @rng.chance(0.2) }
  if @rng.chance(0.3) {
    stint.max_start_wear = Percent.units(10_000 * @rng.between(0, 5))
  }

  if @rng.chance(0.3) {
    stint.wear_per_lap = Percent.units(5000 * @rng.between(1, 5) / @shape.lap_scale)
  }

  stint
}

fn Draw.set(edit self, name: Str) -> TireSet {
  var set = TireSet { name, compound: @compound() }
  if @rng.chance(0.2) { set.lap_limit = @laps(3 * @shape.lap_scale, 12) }
  if @rng.chance(0.2) { set.laps_done = @laps(1, 3) }
  if @rng.chance(0.1) { set.wear = Percent.units(10_000 * @rng.between(1, 10)) }
  set
}

fn Draw.run(edit self, name: Str) -> Run {
  wanted = @stint()
  Run {
    name,
    rank: @rng.between(1, 4),
    required: @rng.chance(0.07),
    compound: wanted.compound,
    laps: wanted.laps,
    new: wanted.new,
    max_start_wear: wanted.max_start_wear,
    wear_per_lap: wanted.wear_per_lap,
  }
}

// About half are the run with as many laps or fewer, and the rest have nothing to do with it.
fn Draw.fallbacks(edit self, run: Run, count: Size) -> List<Fallback> {
  var fallbacks = List<Fallback>(), rank = run.rank
  for _ in 0..count {
    Stint { compound, laps, new, max_start_wear, wear_per_lap } = @stint()
    var fallback = Fallback { compound, laps, new, max_start_wear, wear_per_lap }
    if @rng.chance(0.5) {
      fallback.compound = run.compound
      fallback.laps = @count((1, run.laps))
    }

    if @rng.chance(0.5) {
      rank += @count((0, 2))
      fallback.rank = rank
    }

    fallbacks.push(fallback)
  }

  fallbacks
}

fn Draw.hand_back(edit self) -> HandBack {
  var due = HandBack { count: if @rng.chance(0.7) { 1 } else { @rng.between(0, 2) } }
  if @shape is :real { due.count += 1 }
  if @shape is :crowded {
    if @rng.chance(0.3) { due.compounds = [@compound()] }
  } else if @rng.chance(0.6) {
    due.compounds = List.filled_by(@count((2, 5)), _ => @compound())  // A name may be repeated.
  }

  due
}

fn Draw.session(edit self, name: Str) -> Session {
  var session = Session { name, runs: List.filled_by(@count(@shape.runs), at => @run("run {at}")) }
  if @shape is not :crowded { session.hand_backs.push(@hand_back()) }
  while session.hand_backs.size < 2 and @rng.chance(0.35) { session.hand_backs.push(@hand_back()) }
  session
}

fn Draw.plan(edit self, name: Str) -> RacePlan {
  protected = @rng.chance(0.5)
  RacePlan {
    name,
    protected,
    stints: List.filled_by(@count((1, @shape.most_stints)), _ => @stint()),
  }
}
