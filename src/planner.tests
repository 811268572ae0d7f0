import ./drawing { random_request }
import ./request { Fallback, Laps, Rank, Request }
import ./samples {
  fallback, falling_back, first_choices, practice, race_plan, sample_request, session, soft_run,
  stint,
}

fn outcome_of(entered: Request) -> Outcome { allocate(Weekend.of(entered), 1000) }

fn on_set(set: Size, choice: Size = 0) -> allocation.Drive? { allocation.Drive { choice, set } }

fn run_start_wear(outcome: Outcome, run: Size) -> Percent {
  set = outcome.allocation.assignment.drives[run]?.set else panic("the run was dropped")
  outcome.allocation.condition_before(set, run).wear
}

// Who gets to run, and why the others don't.

test "a practice run is refused if it would break a protected plan, and a shorter one goes ahead" {
  entered = sample_request(
    "S1 H1",
    [session("FP1", [soft_run("long", 1, 6), soft_run("short", 2, 5)])],
    [
      race_plan("A", [stint("hard", 40)]),
      race_plan("B", [stint("soft", 15)]),
      race_plan("C", [stint("soft", 2)]),
    ],
  )
  expect outcome_of(entered).refusals == [[:would_break_plan("B")], []]
}

test "the better rank wins, whichever runs first, and the earlier run wins a tie" {
  ranked = practice("S1", [soft_run("a", 2, 15), soft_run("b", 1, 15)])
  expect outcome_of(ranked).refusals == [[:outranked], []]

  tied = practice("S1", [soft_run("a", 1, 15), soft_run("b", 1, 15)])
  expect outcome_of(tied).refusals == [[], [:outranked]]
}

test "a required run beats any rank" {
  runs = [soft_run("a", 1, 15), soft_run("b", 9, 15, required: true)]
  expect outcome_of(practice("S1", runs)).refusals == [[:outranked], []]
}

test "runs are moved onto one set to make room for a later one" {
  runs = [soft_run("a", 1, 10), soft_run("b", 2, 10), soft_run("c", 3, 20)]
  expect outcome_of(practice("S1 S2", runs)).refusals == [[], [], []]
}

test "a run is dropped if no set could do it, or if its set has to go back first" {
  entered = sample_request("S1", [
    session("FP1", [soft_run("a", 1, 21), soft_run("b", 3, 5)], 1),
    session("FP2", [soft_run("c", 2, 5)]),
  ])
  expect outcome_of(entered).refusals == [[:no_suitable_set], [], [:would_break_hand_back]]
}

test "a named set that can't do its run is blamed, whether or not another could" {
  run = soft_run("A", 1, each(16, 21), set: "U1")
  expect outcome_of(practice("S1 U1", [run])).refusals == [[:named_set_unsuitable("U1")]]
}

test "there's no allocation if something that can't be dropped doesn't fit" {
  plans = [race_plan("A", [stint("soft", 5, new: true)])]
  expect outcome_of(sample_request("S1", [session("FP1", [], 2)])) fails Impossible.hand_backs
  expect outcome_of(
    sample_request("S1", [session("FP1", [], 1)], plans)
  ) fails Impossible.protected_plan("A")
  expect outcome_of(
    sample_request("S1", [session("Q", [soft_run("a", 1, 1, required: true)])], plans)
  ) fails Impossible.required_run("Q", "a", :would_break_plan("A"))
}

test "each reason has its own words" {
  expect "{Refusal.no_suitable_set}" == "no set could do it, even with nothing else to run"
  expect "{Refusal.would_break_hand_back}" == "it would leave too few sets to hand back"
  expect "{Refusal.outranked}" == "the sets that could do it go to runs that outrank it"
  expect "{Refusal.search_gave_up}" == "the search gave up before it found a way to fit it"
  expect "{Refusal.unexplained}"
    == "it can't fit beside what outranks it, but the search gave up on finding why"
}

// Fallbacks.

test "a run gets the first of its choices that spares the protected plan" {
  fallbacks = [fallback("hard", 12), fallback("soft", 5), fallback("soft", 2)]
  outcome = outcome_of(
    sample_request(
      "S1 H1",
      [session("FP1", [falling_back(soft_run("A", 1, 12), fallbacks)])],
      [race_plan("main", [stint("soft", 15), stint("hard", 30)])],
    )
  )
  expect outcome.allocation.assignment.drives == [on_set(0, choice: 2)]
  expect outcome.refusals == [[:would_break_plan("main"), :would_break_plan("main")]]
}

fn a_falls_back_beside_b(rank: Rank?) -> Outcome {
  b = request.Run { name: "B", rank: 2, compound: "hard", laps: 30 }
  outcome_of(practice("H1", [falling_back(soft_run("A", 1, 5), [fallback("hard", 30, rank)]), b]))
}

test "a fallback takes its turn at its own rank, and the earlier run wins a tie" {
  won = a_falls_back_beside_b(each(none, some(2)))
  expect won.allocation.assignment.drives == [on_set(0, choice: 1), none]
  expect won.refusals == [[:no_suitable_set], [:outranked]]

  lost = a_falls_back_beside_b(3)
  expect lost.allocation.assignment.drives == [none, on_set(0)]
  expect lost.refusals == [[:no_suitable_set, :outranked], []]
}

test "a grant isn't withdrawn to make room for a lower rank" {
  a = falling_back(soft_run("A", 1, 15), [fallback("hard", 15)])
  outcome = outcome_of(practice("S1 H1", [a, soft_run("B", 2, 15)]))
  expect outcome.allocation.assignment.drives == [on_set(0), none]
  expect outcome.refusals == [[], [:outranked]]
}

fn soft_or_hard(rank: Rank) -> request.Run {
  falling_back(soft_run("A", rank, 15, required: true), [fallback("hard", 15)])
}

test "a required run falls back if another can't do without its first choice" {
  runs = [soft_or_hard(1), soft_run("B", 2, 15, required: true)]
  outcome = outcome_of(practice("S1 H1", runs))
  expect outcome.allocation.assignment.drives == [on_set(1, choice: 1), on_set(0)]
  expect outcome.refusals == [[:outranked], []]
  expect outcome_of(practice("S1", runs)) fails Impossible.required_run("FP1", "B", :outranked)
}

test "a required run gives way to a better rank, as long as it has some choice left" {
  runs = [soft_or_hard(3), soft_run("B", 2, 15)]
  expect outcome_of(practice("S1 H1", runs)).allocation.assignment.drives
    == [on_set(1, choice: 1), on_set(0)]

  outcome = outcome_of(practice("S1", runs))
  expect outcome.allocation.assignment.drives == [on_set(0), none]
  expect outcome.refusals == [[], [:outranked]]
}

test "a required run that has no choice is refused with its first one's reason" {
  a = falling_back(soft_run("A", 1, 21, required: true), [fallback("hard", 21)])
  entered = sample_request("S1 H1", [session("FP1", [a])], [race_plan("P", [stint("hard", 30)])])
  expect outcome_of(entered) fails Impossible.required_run("FP1", "A", :no_suitable_set)
}

test "a choice that a required run was refused stays refused while we look for a reason" {
  a = falling_back(soft_run("A", 1, 15, required: true), [fallback("hard", 30, 3)])
  b = request.Run { name: "B", rank: 2, compound: "hard", laps: 30 }
  plans = [race_plan("P", [stint("soft", 15)])]
  expect outcome_of(sample_request("S1 H1", [session("FP1", [a, b])], plans)).refusals
    == [[:would_break_plan("P")], [:outranked]]
}

// Who gets the freshest tires.

test "the better ranked run gets the new set, and the other reuses one" {
  runs = [soft_run("a", 3, 2), soft_run("b", 2, 5), soft_run("c", 1, 3)]
  outcome = outcome_of(practice("S1 S2", runs))
  expect [0, 1, 2].map(run => run_start_wear(outcome, Size(run))) == [0, 8, 0]
}

test "a protected stint gets fresh tires before any run, but never at the cost of one" {
  plans = [race_plan("A", [stint("soft", 5)])]
  short = [soft_run("a", 2, 5), soft_run("b", 1, 5)]
  expect run_start_wear(outcome_of(sample_request("S1 S2", [session("Q", short)], plans)), 1) == 20

  long = [soft_run("a", 2, 15), soft_run("b", 1, 15)]
  expect outcome_of(sample_request("S1 S2", [session("Q", long)], plans)).refusals == [[], []]
}

fn start_wears_with_fallback_of(rank: Rank) -> List<Percent> {
  b = falling_back(soft_run("b", 1, 21), [fallback("soft", 5, rank)])
  outcome = outcome_of(practice("S1 S2", [soft_run("a", 9, 5), b, soft_run("c", 3, 5)]))
  List.filled_by(3, run => run_start_wear(outcome, run))
}

test "fresh tires go by the rank of the choice that a run got" {
  expect start_wears_with_fallback_of(2) == [0, 0, 20]
  expect start_wears_with_fallback_of(4) == [0, 20, 0]
}

test "a plan that isn't protected steers the hand-back, but gives way to a run" {
  plans = [race_plan("B", [stint("soft", 10)], protected: false)]
  kept = outcome_of(sample_request("S1 H1", [session("FP1", [soft_run("a", 1, 10)], 1)], plans))
  expect kept.allocation.assignment
    == Assignment { drives: first_choices([0]), stint_sets: [[0]], handed_back_at: [none, 0] }

  lost = outcome_of(sample_request("S1 H1", [session("FP1", [soft_run("a", 1, 11)], 1)], plans))
  expect lost.allocation.assignment
    == Assignment { drives: first_choices([0]), stint_sets: [none], handed_back_at: [0, none] }
}

// The limit on the search.

test "a search that gives up says so" {
  var runs = [9, 9, 6, 6, 5, 5].map(laps => soft_run("run", 1, Laps(laps)))
  for at in 0..runs.size { runs[at].name = "run {at}" }
  outcome = allocate(Weekend.of(practice("S1 S2", runs)), 0)
  expect outcome.refusals.has([:search_gave_up]) and not outcome.is_exhaustive

  for edit run in runs { run.required = true }
  entered = practice("S1 S2", runs)
  expect allocate(Weekend.of(entered), 0) fails Undecided {}
  expect outcome_of(entered).is_exhaustive
}

// Without the plan, the runs fit on the two sets, in a way that takes a search to find.
fn one_lap_short(required: Bool) -> Request {
  laps: List<Laps> = [10, 8, 4, 4, 7, 6]
  runs = List.filled_by(6, at => soft_run("run {at}", 1, laps[at], required: required))
  sample_request("S1 S2", [session("FP1", runs)], [race_plan("A", [stint("soft", 2)])])
}

fn refusal_of(entered: Request, run: Size, max_dead_ends: Size) -> Refusal? {
  allocate(Weekend.of(entered), max_dead_ends).refusals[run].first()
}

test "a search that gives up on a drop's reason doesn't blame the other runs" {
  expect refusal_of(one_lap_short(false), 5, 1000) == :would_break_plan("A")
  expect refusal_of(one_lap_short(false), 5, 1) == :unexplained
}

test "a search that gives up on a drop's reason doesn't blame the hand-backs, or the wrong plan" {
  expect refusal_of(random_request(:crowded, 13141), 7, 1000) == :would_break_plan("plan 0")
  expect refusal_of(random_request(:crowded, 13141), 7, 3) == :unexplained

  expect refusal_of(random_request(:crowded, 8534), 5, 1000) == :would_break_plan("plan 1")
  expect refusal_of(random_request(:crowded, 8534), 5, 3) == :unexplained
}

test "a required run that can't fit makes the weekend impossible, even if it's unexplained" {
  expect allocate(Weekend.of(one_lap_short(true)), 1) fails Impossible.required_run(
    "FP1",
    "run 5",
    :unexplained,
  )
}

test "the next choice gets its turn after the search gives up on one" {
  var entered = one_lap_short(required: each(false, true))
  entered.race_plans.clear()
  entered.sets.push(request.TireSet { name: "H1", compound: "hard" })
  entered.sessions[0].runs[5].fallbacks = [fallback("hard", 6)]
  expect outcome_of(entered).refusals[5] == []

  outcome = allocate(Weekend.of(entered), 0)
  expect outcome.refusals[5] == [:search_gave_up] and not outcome.is_exhaustive
  expect outcome.allocation.assignment.drives[5] == on_set(2, choice: 1)
}

// No two sets are alike, and three go back after each session's one short run.
fn used_sets(names: Str, take stints: List<request.Stint>) -> Request {
  sessions = List.filled_by(4, at => session("FP{at}", [soft_run("run", 1, 2)], hand_back: 3))
  var entered = sample_request(names, sessions, [race_plan("A", stints)])
  for at in 0..entered.sets.size { entered.sets[at].laps_done = at }
  entered
}

test "the hand-backs don't use up the search when the sets differ in wear" {
  softs = "S1 S2 S3 S4 S5 S6 S7 S8 S9 S10 S11 S12"
  roomy = Weekend.of(used_sets("{softs} H1 H2", [stint("soft", 5)]))
  expect allocate(roomy, 100_000).is_exhaustive

  one_short = Weekend.of(used_sets("{softs} S13", [stint("soft", 5), stint("soft", 5)]))
  expect allocate(one_short, 100_000) fails Impossible.protected_plan("A")
}

// A grand prix has 8 soft, 3 medium and 2 hard sets. Here one goes back after each session.
fn one_back_each_session(session_count: Size) -> Request {
  sessions = List.filled_by(session_count, at => session("FP{at}", [], hand_back: 1))
  var entered = sample_request("S1 S2 S3 S4 S5 S6 S7 S8 H1 H2 H3 H4 H5", sessions)
  entered.compounds.push(request.Compound { name: "medium", lap_limit: 30, wear_per_lap: 3 })
  for edit set in entered.sets[8..11] { set.compound = "medium" }
  entered
}

test "many separate hand-backs don't use up the search" {
  expect allocate(Weekend.of(one_back_each_session(13)), 100_000).is_exhaustive
  expect allocate(Weekend.of(one_back_each_session(14)), 100_000) fails Impossible.hand_backs
}
