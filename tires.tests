import codec
import sha256
import ./src/acting { act_out, reasons_given }
import ./src/drawing {
  endurance_request, light_request, random_request, with_fallbacks, with_named_sets,
  with_own_limits, with_scrubbed_sets,
}
import ./src/printing
import ./src/samples {
  fallback, falling_back, practice, race_plan, sample_request, session, soft_run, stint,
}

test "the report has each set's weekend, the hand-backs, the plans and the dropped runs" {
  entered = sample_request(
    "S1 H1",
    [
      session("FP1", [soft_run("long", 2, 12)], hand_back: 1),
      session("Q", [soft_run("push", 1, 3)]),
    ],
    [race_plan("A", [stint("soft", 10)]), race_plan("B", [stint("hard", 10)], protected: false)],
  )
  new = Condition { laps: 0, wear: 0 }
  used = Condition { laps: 3, wear: 12 }
  expect allocate(entered) == Report {
    sets: [
      SetHistory {
        name: "S1",
        compound: "soft",
        lap_limit: 20,
        outings: [Outing { session: "Q", run: "push", start: new, end: used }],
        handed_back_after: none,
        end: used,
      },
      SetHistory {
        name: "H1",
        compound: "hard",
        lap_limit: 40,
        outings: [],
        handed_back_after: "FP1",
        end: new,
      },
    ],
    hand_backs: [HandedBack { after_session: "FP1", sets: ["H1"] }],
    race_plans: [
      PlanTires {
        name: "A",
        is_protected: true,
        stints: [StintTires { set: "S1", start: used, end: Condition { laps: 13, wear: 52 } }],
      },
      PlanTires { name: "B", is_protected: false, stints: none },
    ],
    dropped: [DroppedRun { session: "FP1", run: "long", rank: 2, reason: :would_break_plan("A") }],
    is_exhaustive: true,
  }
}

test "a weekend with nothing in it has an empty report" {
  expect allocate(Request { compounds: [], sets: [] })
    == Report { sets: [], hand_backs: [], race_plans: [], dropped: [], is_exhaustive: true }
}

// Run A of the session tried these choices, each with its rank.
fn a_tried(session: Str, choices: [(Int, ChoiceResult)]) -> FallbackRun {
  FallbackRun {
    session,
    run: "A",
    tried: choices.map(((rank, result)) => TriedChoice { rank, result }),
  }
}

test "the report has a run's choices as far as the one that it got" {
  fallbacks = [fallback("hard", 12), fallback("soft", 5), fallback("soft", 2)]
  shown = allocate(
    sample_request(
      "S1 H1",
      [session("FP1", [falling_back(soft_run("A", 1, 12), fallbacks)])],
      [race_plan("main", [stint("soft", 15), stint("hard", 30)])],
    )
  )
  refused: ChoiceResult = :refused(:would_break_plan("main"))
  expect shown.fallbacks == [a_tried("FP1", [(1, refused), (1, refused), (1, :driven("S1"))])]
  expect shown.sets[0].outings.map(outing => outing.choice) == [2]

  stints = shown.race_plans[0].stints else panic("the plan is protected")
  expect stints.map(each => (each.set, each.start.wear)) == [("S1", 20), ("H1", 0)]
}

test "each choice is shown with its own rank, and a dropped run with its first one's" {
  a = falling_back(soft_run("A", 1, 5), [fallback("hard", 30, 3)])
  b = Run { name: "B", rank: 2, compound: "hard", laps: 30 }
  shown = allocate(practice("H1", [a, b]))
  expect shown.fallbacks
    == [a_tried("FP1", [(1, :refused(:no_suitable_set)), (3, :refused(:outranked))])]
  expect shown.dropped
    == [DroppedRun { session: "FP1", run: "A", rank: 1, reason: :no_suitable_set }]
}

test "the fallbacks leave out a run that got its first choice, or has no other" {
  a = falling_back(soft_run("A", 1, 15), [fallback("hard", 15)])
  shown = allocate(practice("S1 H1", [a, soft_run("B", 2, 15)]))
  expect shown.fallbacks == []
  expect shown.dropped == [DroppedRun { session: "FP1", run: "B", rank: 2, reason: :outranked }]
}

test "a fallback can't have a set that has to go back" {
  a = falling_back(soft_run("A", 1, 21), [fallback("hard", 21)])
  owing = Session { name: "FP1", hand_backs: [HandBack { count: 1, compounds: ["hard"] }] }
  shown = allocate(sample_request("S1 H1", [owing, session("FP2", [a])]))
  expect shown.hand_backs == [HandedBack { after_session: "FP1", sets: ["H1"] }]
  expect shown.fallbacks
    == [a_tried("FP2", [(1, :refused(:no_suitable_set)), (1, :refused(:would_break_hand_back))])]
  expect shown.dropped
    == [DroppedRun { session: "FP2", run: "A", rank: 1, reason: :no_suitable_set }]
}

test "a report of a real size can be acted out, however soon the search gives up" {
  set_time_limit(120s)
  max_dead_ends: Size = each(10, 50, 2000)
  has_fallbacks = each(false, true)

  // A small limit leaves most weekends undecided, so it takes more draws to get as many reports.
  var reported = 0
  for seed in 0..1000 {
    var entered = random_request(:real, u64(seed))
    if has_fallbacks {
      entered = with_fallbacks(entered, :real, (0, 3), 0.1, u64(seed))
    }

    shown = allocate(entered, max_dead_ends) catch e {
      expect e is not Invalid(_)
      continue
    }

    _ = act_out(entered, shown)
    reported += 1
    if reported == 40 { break }
  }

  expect reported == 40
}

// Returns whether the weekend has an allocation.
fn check_is_decided(entered: Request) -> Bool {
  shown = allocate(entered) catch Impossible(why) {
    expect why is not :required_run(_, _, :unexplained)
    return false
  }

  _ = act_out(entered, shown)
  expect shown.is_exhaustive
  true
}

test "the search never gives up on a light weekend" {
  set_time_limit(120s)
  (compound_count, session_count): (Size, Size) = each((1, 4), (2, 4), (3, 16), (5, 4), (5, 16))
  is_possible = List.filled_by(
    100,
    seed => check_is_decided(light_request(compound_count, session_count, u64(seed))),
  )
  expect 25 <= is_possible.count(each => each) <= 75
}

test "nor on these weekends of a real size, whose hand-backs are hard to share out" {
  seed: u64 = each(649, 964, 1744, 1817, 2158, 2552, 2565, 2593, 2686, 2739)
  _ = check_is_decided(random_request(:real, seed))
}

const grand_prix: [u8] = embed "examples/grand_prix.json"

test "nor on a grand prix with two fallbacks on every run, and all of qualifying required" {
  set_time_limit(120s)
  var entered = Request.from_json(grand_prix)
  for edit run in entered.sessions[3].runs { run.required = true }
  is_possible = List.filled_by(
    300,
    seed => check_is_decided(with_fallbacks(entered, :real, (2, 2), 0.0, u64(seed))),
  )
  expect is_possible.count(each => each) >= 250
}

test "nor on a grand prix whose choices name sets, with or without fallbacks" {
  set_time_limit(120s)
  (share, most_fallbacks) = (each(0.2, 0.7), each(0, 2))
  entered = Request.from_json(grand_prix)
  for seed in 0..100 {
    drawn = with_fallbacks(entered, :real, (0, most_fallbacks), 0.0, u64(seed))
    expect check_is_decided(with_named_sets(drawn, share, u64(seed)))
  }
}

test "nor on a grand prix whose sets differ in lap limit or wear" {
  set_time_limit(120s)
  (has_own_limits, is_scrubbed) = each((true, false), (false, true), (true, true))
  example = Request.from_json(grand_prix)
  for at in 0..60 {
    seed = u64(at)
    var entered = with_fallbacks(example, :real, (0, at % 3), 0.0, seed)
    if at % 5 == 0 { entered = with_named_sets(entered, 0.1, seed) }
    if has_own_limits { entered = with_own_limits(entered, seed) }
    if is_scrubbed { entered = with_scrubbed_sets(entered, seed) }
    expect check_is_decided(entered)
  }
}

test "nor on a weekend with a few runs and one or two long plans" {
  set_time_limit(120s)
  (plan_count, count): (Size, Size) = each((1, 100), (2, 40))
  is_possible = List.filled_by(count, at => {
    entered = endurance_request(plan_count, u64(at))
    check_is_decided(if at % 2 == 0 { entered } else { with_own_limits(entered, u64(at)) })
  })

  expect count / 2 <= is_possible.count(each => each) <= count * 9 / 10
}

test "nor when each of eight sets is named, and nine runs before that want a new one" {
  pushes = List.filled_by(9, at => soft_run("push {at}", 2, 3, new: true))
  named = List.filled_by(8, at => soft_run("run {at}", 1, 2, set: "S{at + 1}"))
  entered = practice("S1 S2 S3 S4 S5 S6 S7 S8", pushes + named)
  expect check_is_decided(entered)
  expect allocate(entered).dropped
    == [DroppedRun { session: "FP1", run: "push 8", rank: 2, reason: :outranked }]
}

// Lists each outing's set and run, and the wear that it starts with.
fn starts(shown: Report) -> List<(Text, Text, Percent)> {
  shown.sets.flat_map(set => set.outings.map(outing => (set.name, outing.run, outing.start.wear)))
}

test "a run is driven on the set that it names, though another is fresher" {
  shown = allocate(practice("S1 U1", [soft_run("A", 1, 3, set: "U1")]))
  start = Condition { laps: 5, wear: 20 }
  end = Condition { laps: 8, wear: 32 }
  expect shown.sets.map(set => set.outings)
    == [[], [Outing { session: "FP1", run: "A", start, end }]]
  expect starts(allocate(practice("S1 U1", [soft_run("A", 1, 3)]))) == [("S1", "A", 0)]
}

test "a run that could use either set leaves the one that a lower rank names" {
  a = soft_run("A", 1, 3, new: true)
  expect starts(allocate(practice("S1 S2", [a, soft_run("B", 2, 3, new: true, set: "S1")])))
    == [("S1", "B", 0), ("S2", "A", 0)]
  expect starts(allocate(practice("S1 S2", [a, soft_run("B", 2, 3, new: true, set: "S2")])))
    == [("S1", "A", 0), ("S2", "B", 0)]
}

test "two runs may name one set, but only the first finds it new" {
  var runs: List<Run> = [soft_run("A", 1, 3, set: "S2"), soft_run("B", 2, 3, set: "S2")]
  expect starts(allocate(practice("S1 S2", runs))) == [("S2", "A", 0), ("S2", "B", 12)]

  for edit run in runs { run.new = true }
  expect allocate(practice("S1 S2", runs)).dropped
    == [DroppedRun { session: "FP1", run: "B", rank: 2, reason: :outranked }]

  runs[1].fallbacks = [Fallback { compound: "soft", laps: 3, new: true }]
  shown = allocate(practice("S1 S2", runs))
  expect starts(shown) == [("S1", "B", 0), ("S2", "A", 0)]
  expect shown.sets[0].outings[0].choice == 1
}

test "naming a set doesn't take it from a better rank that has no other" {
  runs = [soft_run("A", 2, 3, new: true, set: "S1"), soft_run("B", 1, 3, new: true)]
  shown = allocate(practice("S1 U1", runs))
  expect starts(shown) == [("S1", "B", 0)]
  expect shown.dropped == [DroppedRun { session: "FP1", run: "A", rank: 2, reason: :outranked }]
}

test "a named set is shared like any other, and its freshness goes by rank" {
  expect starts(allocate(practice("S1 U1", [soft_run("A", 1, 3, set: "S1"), soft_run("B", 2, 3)])))
    == [("S1", "A", 0), ("S1", "B", 12)]
  expect starts(allocate(practice("S1 U1", [soft_run("A", 2, 3), soft_run("B", 1, 3, set: "S1")])))
    == [("S1", "B", 0), ("U1", "A", 20)]
}

test "a hand-back and a protected plan leave a named set if they can, and else they come first" {
  runs = [soft_run("A", 1, 3, set: each("S1", "S2"))]
  owed = [session("FP1", [], hand_back: 1), session("FP2", runs)]
  expect allocate(sample_request("S1 S2", owed)).dropped == []

  plans = [race_plan("P", [stint("soft", 5, new: true)])]
  expect allocate(sample_request("S1 S2", [session("FP1", runs)], plans)).dropped == []
  expect allocate(sample_request("S1 S2", owed, plans)).dropped
    == [DroppedRun { session: "FP2", run: "A", rank: 1, reason: :would_break_plan("P") }]
}

test "naming a set for one run of the grand prix changes nobody's wear, and drops no other run" {
  var entered = Request.from_json(grand_prix)
  before = allocate(entered)
  ending = act_out(entered, before)

  entered.sessions[0].runs[3].set = "S1"
  shown = allocate(entered)
  expect shown.sets[0].outings[0] == Outing {
    session: "FP1",
    run: "soft push",
    start: Condition { laps: 0, wear: 0 },
    end: Condition { laps: 4, wear: 20 },
  }

  expect act_out(entered, shown) == ending
  expect shown.dropped == before.dropped and shown.dropped.size == 2
}

// The grand prix example, with these lap limits for its softs.
fn with_soft_limits(limits: [Laps]) -> Request {
  var entered = Request.from_json(grand_prix)
  for at, limit in limits { entered.sets[at].lap_limit = limit }
  entered
}

fn safety_car_row(shown: Report) -> Text {
  text = printing.format(shown)
  row = text.lines().first_where(line => line.starts_with("late safety car"))
    else panic("it's listed")
  row.trim_prefix("late safety car").trim()
}

test "a plan that has tires never reads no tires, however soon the search gives up" {
  set_time_limit(120s)
  entered = with_soft_limits([22, 22, 22, 23, 24, 25, 26, 27])
  var rows = Set<Text>()
  for max_dead_ends in List.filled_by(120, limit => limit) + [200, 500, 1000, 5000] {
    row = safety_car_row(allocate(entered, max_dead_ends) catch Undecided(_) { continue })
    expect row == "search gave up" or row.starts_with("possible")
    _ = rows.add(row)
  }

  expect rows.has("search gave up")
}

// Expects the best answer, in which the grand prix drops just the two runs that it always has.
fn check_usual_drops(entered: Request) -> Report {
  shown = allocate(entered)
  _ = act_out(entered, shown)
  expect shown.is_exhaustive
  reason: Refusal = :would_break_plan("two-stop")
  expect shown.dropped.map(run => (run.run, run.reason))
    == [("hard long run", reason), ("Q3 banker", reason)]
  shown
}

fn start_wear(shown: Report, run: Str) -> Percent? {
  starts(shown).first_where(start => start.1 == run).map(start => start.2)
}

fn safety_car_soft(shown: Report) -> (Text, Percent) {
  stints = shown.race_plans[2].stints else panic("the plan has no tires")
  (stints[2].set, stints[2].start.wear)
}

test "softs that last longer cost the grand prix no run, and change nobody's wear" {
  example = Request.from_json(grand_prix)
  var entered = with_soft_limits([22, 23, 24, 25, 26, 27, 28, 29])
  expect act_out(entered, check_usual_drops(entered)) == act_out(example, allocate(example))

  for edit held in entered.sessions {
    for edit run in held.runs { run.required = run.name is not "hard long run" | "Q3 banker" }
  }

  // Eight required runs now take all of the new softs, so "Q3 banker" is simply outranked.
  expect check_is_decided(entered)
  expect allocate(entered).dropped.map(run => (run.run, run.reason))
    == [("hard long run", :would_break_plan("two-stop")), ("Q3 banker", :outranked)]
}

test "nor do three more softs, each with one more run in qualifying" {
  var entered = with_soft_limits([22, 23, 24, 25, 26, 27, 28, 29])
  q3 = copy entered.sessions[3].runs[4]
  for at in 0..3 {
    entered.sets.insert(8 + at, TireSet { name: "S{9 + at}", compound: "soft", lap_limit: 30 + at })
    entered.sessions[3].runs.push(Run { ..q3, name: "Q{4 + at}" })
  }

  shown = check_usual_drops(entered)
  expect ["Q4", "Q5", "Q6"].all(run => start_wear(shown, run) == 0)
  expect safety_car_soft(shown).1 == 15
}

test "nor do softs that were scrubbed, and differ a little in wear" {
  var entered = Request.from_json(grand_prix)
  for at in 0..8 {
    entered.sets[at].laps_done = 1
    entered.sets[at].wear = Percent.units(2000 + 100 * at)
  }

  for edit held in entered.sessions {
    for edit run in held.runs {
      if run.new { run = Run { ..run, new: false, max_start_wear: 5 } }
    }
  }

  shown = check_usual_drops(entered)
  runs: List<Text> = ["Q1", "Q2", "Q3", "Q2 banker", "second quali sim", "warm-up"]
  expect runs.map(run => start_wear(shown, run)) == [2, 2.1, 2.2, 2.3, 2.7, 22.7]
  expect safety_car_soft(shown) == ("S1", 17)
}

test "nor do they cost it a plan, unless that can't have tires" {
  var entered = with_soft_limits([22, 22, 22, 23, 24, 25, 26, 27])
  expect safety_car_soft(check_usual_drops(entered)).1 == 15

  entered.race_plans[2].stints[2].laps = 30
  expect safety_car_row(check_usual_drops(entered)) == "no tires"
}

// A weekend of one compound, whose sets arrive with these laps done, and one protected plan.
fn endurance(
  take slick: Compound,
  laps_done: [LapsDone],
  take sessions: List<Session>,
  stints: [Laps],
) -> Request {
  sets = List.filled_by(laps_done.size, at => TireSet {
    name: "T{at + 1}",
    compound: slick.name,
    laps_done: laps_done[at],
  })

  race_plans: List<RacePlan> = [race_plan("A", stints.map(laps => stint(slick.name, laps)))]
  Request { compounds: [slick], sets, sessions, race_plans }
}

test "a plan of 13 stints gets its tires beside three runs" {
  pushes = ["Q1", "Q2"].map(name => soft_run(name, 1, 3, new: true, required: true))
  long_run = soft_run("long run", 2, 12, required: each(true, false))
  entered = endurance(
    Compound { name: "soft", lap_limit: 45, wear_per_lap: 2 },
    [0, 0, 0, 0, 0, 2, 5, 6, 7, 8, 9, 1, 3, 4, 10],
    [session("FP1", [], hand_back: 2), session("FP2", [long_run]), session("Q", pushes)],
    [34, 31, 33, 32, 31, 31, 30, 34, 30, 29, 28, 27, 26],
  )

  shown = allocate(entered)
  expect shown.is_exhaustive
  expect shown.hand_backs == [HandedBack { after_session: "FP1", sets: ["T11", "T15"] }]
  expect shown.sets[8].outings.map(outing => (outing.run, outing.start.laps, outing.end.laps))
    == [("long run", 7, 19)]
  expect act_out(entered, shown).plan_wear == [[0, 0, 0, 2, 4, 6, 6, 6, 8, 10, 12, 16, 38]]
}

test "a plan of 12 stints is impossible on 11 sets" {
  entered = endurance(
    Compound { name: "soft", lap_limit: 60, wear_per_lap: 1 },
    List.filled_by(12, at => LapsDone(at)),
    [session("FP1", [], hand_back: 1)],
    List.filled_by(12, at => Laps(20 + at)),
  )
  expect allocate(entered) fails Impossible.protected_plan("A")
}

// Lists a weekend's choices, reasons and starting wears, or its error, and none of its sets.
fn decisions(entered: Request) -> Text {
  shown = allocate(entered) catch Impossible(why) { return "{why}" }
  expect shown.is_exhaustive
  reasons = entered.sessions.flat_map(
    held => held.runs.flat_map(run => reasons_given(shown, held.name, run.name))
  )
  "{act_out(entered, shown)} {reasons}"
}

// The digest is of an earlier program's answers, and its search gave up on none of these.
test "a weekend that was settled keeps its choices, reasons, starting wears and errors" {
  set_time_limit(120s)
  var answers = ""
  for seed in 0..400 {
    drawn = random_request(if seed % 4 == 0 { :real } else { :crowded }, u64(seed))
    entered = with_fallbacks(drawn, :crowded, (0, seed % 3), 0.0, u64(seed))
    answers += decisions(
      if seed < 200 { entered } else { with_named_sets(entered, 0.3, u64(seed)) }
    )
  }

  expect codec.hex(sha256.sha256(answers))
    == "188660ec37711c9e59d2977c93af291f0613f4c8bb457688ac07b6898abca35e"
}
