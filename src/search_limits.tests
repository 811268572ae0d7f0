// Where the search must not give up, and what the library still owes where it does.
import ./acting { act_out, outing_starts }
import ./drawing {
  endurance_request, light_request, random_request, with_fallbacks, with_named_sets,
  with_own_limits, with_scrubbed_sets,
}
import ./printing
import ./samples { grand_prix, practice, race_plan, session, soft_run, stint }
import /tires {
  Compound, DroppedRun, HandedBack, Impossible, Invalid, Laps, LapsDone, Percent, RacePlan, Refusal,
  Report, Request, Run, Session, TireSet, Undecided, allocate,
}

// Returns whether the weekend has an allocation.
fn check_is_decided(entered: Request) -> Bool {
  shown = allocate(entered) catch Impossible(why) {
    expect why is not :required_run(_, _, :unexplained)
    return false
  }

  _ = act_out(entered, shown)
  expect shown.is_exhaustive
  true
}

// The grand prix example, with these lap limits for its softs.
fn with_soft_limits(limits: [Laps]) -> Request {
  var entered = grand_prix()
  for at, limit in limits { entered.sets[at].lap_limit = limit }
  entered
}

fn safety_car_row(shown: Report) -> Text {
  text = printing.format(shown)
  row = text.lines().first_where(line => line.starts_with("late safety car"))
    else panic("it's listed")
  row.trim_prefix("late safety car").trim()
}

// Weekends that are settled at the default limit.

test "the search never gives up on a light weekend" {
  set_time_limit(120s)
  (compound_count, session_count): (Size, Size) = each((1, 4), (2, 4), (3, 16), (5, 4), (5, 16))
  is_possible = List.filled_by(
    100,
    seed => check_is_decided(light_request(compound_count, session_count, u64(seed))),
  )
  expect 25 <= is_possible.count(each => each) <= 75
}

test "the search never gives up on ten weekends whose hand-backs are hard to share out" {
  seed: u64 = each(649, 964, 1744, 1817, 2158, 2552, 2565, 2593, 2686, 2739)
  _ = check_is_decided(random_request(:real, seed))
}

test "the search never gives up on a grand prix with fallbacks and required qualifying" {
  set_time_limit(120s)
  var entered = grand_prix()
  for edit run in entered.sessions[3].runs { run.required = true }
  is_possible = List.filled_by(
    300,
    seed => check_is_decided(with_fallbacks(entered, :real, (2, 2), 0.0, u64(seed))),
  )
  expect is_possible.count(each => each) >= 250
}

test "the search never gives up on a grand prix whose choices name sets" {
  set_time_limit(120s)
  (share, most_fallbacks) = (each(0.2, 0.7), each(0, 2))
  entered = grand_prix()
  for seed in 0..100 {
    drawn = with_fallbacks(entered, :real, (0, most_fallbacks), 0.0, u64(seed))
    expect check_is_decided(with_named_sets(drawn, share, u64(seed)))
  }
}

test "the search never gives up on a grand prix whose sets differ in lap limit or wear" {
  set_time_limit(120s)
  (has_own_limits, is_scrubbed) = each((true, false), (false, true), (true, true))
  example = grand_prix()
  for at in 0..60 {
    seed = u64(at)
    var entered = with_fallbacks(example, :real, (0, at % 3), 0.0, seed)
    if at % 5 == 0 { entered = with_named_sets(entered, 0.1, seed) }
    if has_own_limits { entered = with_own_limits(entered, seed) }
    if is_scrubbed { entered = with_scrubbed_sets(entered, seed) }
    expect check_is_decided(entered)
  }
}

test "the search never gives up on a few runs beside one or two long plans" {
  set_time_limit(120s)
  (plan_count, count): (Size, Size) = each((1, 100), (2, 40))
  is_possible = List.filled_by(count, at => {
    entered = endurance_request(plan_count, u64(at))
    check_is_decided(if at % 2 == 0 { entered } else { with_own_limits(entered, u64(at)) })
  })

  expect count / 2 <= is_possible.count(each => each) <= count * 9 / 10
}

test "the search never gives up on eight named sets, after nine runs that want a new one" {
  pushes = List.filled_by(9, at => soft_run("push {at}", 2, 3, new: true))
  named = List.filled_by(8, at => soft_run("run {at}", 1, 2, set: "S{at + 1}"))
  entered = practice("S1 S2 S3 S4 S5 S6 S7 S8", pushes + named)
  expect check_is_decided(entered)
  expect allocate(entered).dropped
    == [DroppedRun { session: "FP1", run: "push 8", rank: 2, reason: :outranked }]
}

// The grand prix example, on softs that differ.

// Expects the best answer, in which the grand prix drops just the two runs that it always has.
fn check_usual_drops(entered: Request) -> Report {
  shown = allocate(entered)
  _ = act_out(entered, shown)
  expect shown.is_exhaustive
  reason: Refusal = :would_break_plan("two-stop")
  expect shown.dropped.map(run => (run.run, run.reason))
    == [("hard long run", reason), ("Q3 banker", reason)]
  shown
}

fn start_wear(shown: Report, run: Str) -> Percent? {
  outing_starts(shown).first_where(start => start.1 == run).map(start => start.2)
}

fn safety_car_soft(shown: Report) -> (Text, Percent) {
  stints = shown.race_plans[2].stints else panic("the plan has no tires")
  (stints[2].set, stints[2].start.wear)
}

test "softs that last longer cost the grand prix no run, and change nobody's wear" {
  example = grand_prix()
  var entered = with_soft_limits([22, 23, 24, 25, 26, 27, 28, 29])
  expect act_out(entered, check_usual_drops(entered)) == act_out(example, allocate(example))

  for edit held in entered.sessions {
    for edit run in held.runs { run.required = run.name is not "hard long run" | "Q3 banker" }
  }

  // Eight required runs now take all of the new softs, so "Q3 banker" is simply outranked.
  expect check_is_decided(entered)
  expect allocate(entered).dropped.map(run => (run.run, run.reason))
    == [("hard long run", :would_break_plan("two-stop")), ("Q3 banker", :outranked)]
}

test "eleven softs that differ in lap limit cost a grand prix with more qualifying no run" {
  var entered = with_soft_limits([22, 23, 24, 25, 26, 27, 28, 29])
  q3 = copy entered.sessions[3].runs[4]
  for at in 0..3 {
    entered.sets.insert(8 + at, TireSet { name: "S{9 + at}", compound: "soft", lap_limit: 30 + at })
    entered.sessions[3].runs.push(Run { ..q3, name: "Q{4 + at}" })
  }

  shown = check_usual_drops(entered)
  expect ["Q4", "Q5", "Q6"].all(run => start_wear(shown, run) == 0)
  expect safety_car_soft(shown).1 == 15
}

test "scrubbed softs that differ a little in wear cost the grand prix no run" {
  var entered = grand_prix()
  for at in 0..8 {
    entered.sets[at].laps_done = 1
    entered.sets[at].wear = Percent.units(2000 + 100 * at)
  }

  for edit held in entered.sessions {
    for edit run in held.runs {
      if run.new { run = Run { ..run, new: false, max_start_wear: 5 } }
    }
  }

  shown = check_usual_drops(entered)
  runs: List<Text> = ["Q1", "Q2", "Q3", "Q2 banker", "second quali sim", "warm-up"]
  expect runs.map(run => start_wear(shown, run)) == [2, 2.1, 2.2, 2.3, 2.7, 22.7]
  expect safety_car_soft(shown) == ("S1", 17)
}

test "softs that differ in lap limit cost the grand prix no plan that can have tires" {
  var entered = with_soft_limits([22, 22, 22, 23, 24, 25, 26, 27])
  expect safety_car_soft(check_usual_drops(entered)).1 == 15

  entered.race_plans[2].stints[2].laps = 30
  expect safety_car_row(check_usual_drops(entered)) == "no tires"
}

// Long race plans.

// A weekend of one compound, whose sets arrive with these laps done, and one protected plan.
fn endurance(
  take slick: Compound,
  laps_done: [LapsDone],
  take sessions: List<Session>,
  stints: [Laps],
) -> Request {
  sets = List.filled_by(laps_done.size, at => TireSet {
    name: "T{at + 1}",
    compound: slick.name,
    laps_done: laps_done[at],
  })

  race_plans: List<RacePlan> = [race_plan("A", stints.map(laps => stint(slick.name, laps)))]
  Request { compounds: [slick], sets, sessions, race_plans }
}

test "a plan of 13 stints gets its tires beside three runs" {
  pushes = ["Q1", "Q2"].map(name => soft_run(name, 1, 3, new: true, required: true))
  long_run = soft_run("long run", 2, 12, required: each(true, false))
  entered = endurance(
    Compound { name: "soft", lap_limit: 45, wear_per_lap: 2 },
    [0, 0, 0, 0, 0, 2, 5, 6, 7, 8, 9, 1, 3, 4, 10],
    [session("FP1", [], hand_back: 2), session("FP2", [long_run]), session("Q", pushes)],
    [34, 31, 33, 32, 31, 31, 30, 34, 30, 29, 28, 27, 26],
  )

  shown = allocate(entered)
  expect shown.is_exhaustive
  expect shown.hand_backs == [HandedBack { after_session: "FP1", sets: ["T11", "T15"] }]
  expect shown.sets[8].outings.map(outing => (outing.run, outing.start.laps, outing.end.laps))
    == [("long run", 7, 19)]
  expect act_out(entered, shown).plan_wear == [[0, 0, 0, 2, 4, 6, 6, 6, 8, 10, 12, 16, 38]]
}

test "a plan of 12 stints is impossible on 11 sets" {
  entered = endurance(
    Compound { name: "soft", lap_limit: 60, wear_per_lap: 1 },
    List.filled_by(12, at => LapsDone(at)),
    [session("FP1", [], hand_back: 1)],
    List.filled_by(12, at => Laps(20 + at)),
  )
  expect allocate(entered) fails Impossible.protected_plan("A")
}

// Limits that are low enough for the search to give up.

test "a report of a real size can be acted out, however soon the search gives up" {
  set_time_limit(120s)
  max_dead_ends: Size = each(10, 50, 2000)
  has_fallbacks = each(false, true)

  // A small limit leaves most weekends undecided, so it takes more draws to get as many reports.
  var reported = 0
  for seed in 0..1000 {
    var entered = random_request(:real, u64(seed))
    if has_fallbacks {
      entered = with_fallbacks(entered, :real, (0, 3), 0.1, u64(seed))
    }

    shown = allocate(entered, max_dead_ends) catch e {
      expect e is not Invalid(_)
      continue
    }

    _ = act_out(entered, shown)
    reported += 1
    if reported == 40 { break }
  }

  expect reported == 40
}

test "a plan that has tires never reads no tires, however soon the search gives up" {
  set_time_limit(120s)
  entered = with_soft_limits([22, 22, 22, 23, 24, 25, 26, 27])
  var rows = Set<Text>()
  for max_dead_ends in List.filled_by(120, limit => limit) + [200, 500, 1000, 5000] {
    row = safety_car_row(allocate(entered, max_dead_ends) catch Undecided(_) { continue })
    expect row == "search gave up" or row.starts_with("possible")
    _ = rows.add(row)
  }

  expect rows.has("search gave up")
}
