// What the library does with a choice that names its set.
import ./acting { act_out, outing_starts }
import ./samples { grand_prix, practice, race_plan, sample_request, session, soft_run, stint }
import /tires { Condition, DroppedRun, Fallback, Outing, Run, allocate }

test "a run is driven on the set that it names, though another is fresher" {
  shown = allocate(practice("S1 U1", [soft_run("A", 1, 3, set: "U1")]))
  start = Condition { laps: 5, wear: 20 }
  end = Condition { laps: 8, wear: 32 }
  expect shown.sets.map(set => set.outings)
    == [[], [Outing { session: "FP1", run: "A", start, end }]]
  expect outing_starts(allocate(practice("S1 U1", [soft_run("A", 1, 3)]))) == [("S1", "A", 0)]
}

test "a run that could use either set leaves the one that a lower rank names" {
  a = soft_run("A", 1, 3, new: true)
  expect outing_starts(allocate(practice("S1 S2", [a, soft_run("B", 2, 3, new: true, set: "S1")])))
    == [("S1", "B", 0), ("S2", "A", 0)]
  expect outing_starts(allocate(practice("S1 S2", [a, soft_run("B", 2, 3, new: true, set: "S2")])))
    == [("S1", "A", 0), ("S2", "B", 0)]
}

test "two runs may name one set, but only the first finds it new" {
  var runs: List<Run> = [soft_run("A", 1, 3, set: "S2"), soft_run("B", 2, 3, set: "S2")]
  expect outing_starts(allocate(practice("S1 S2", runs))) == [("S2", "A", 0), ("S2", "B", 12)]

  for edit run in runs { run.new = true }
  expect allocate(practice("S1 S2", runs)).dropped
    == [DroppedRun { session: "FP1", run: "B", rank: 2, reason: :outranked }]

  runs[1].fallbacks = [Fallback { compound: "soft", laps: 3, new: true }]
  shown = allocate(practice("S1 S2", runs))
  expect outing_starts(shown) == [("S1", "B", 0), ("S2", "A", 0)]
  expect shown.sets[0].outings[0].choice == 1
}

test "naming a set doesn't take it from a better rank that has no other" {
  runs = [soft_run("A", 2, 3, new: true, set: "S1"), soft_run("B", 1, 3, new: true)]
  shown = allocate(practice("S1 U1", runs))
  expect outing_starts(shown) == [("S1", "B", 0)]
  expect shown.dropped == [DroppedRun { session: "FP1", run: "A", rank: 2, reason: :outranked }]
}

test "a named set is shared like any other, and its freshness goes by rank" {
  expect outing_starts(allocate(practice("S1 U1", [
    soft_run("A", 1, 3, set: "S1"),
    soft_run("B", 2, 3),
  ]))) == [("S1", "A", 0), ("S1", "B", 12)]
  expect outing_starts(allocate(practice("S1 U1", [
    soft_run("A", 2, 3),
    soft_run("B", 1, 3, set: "S1"),
  ]))) == [("S1", "B", 0), ("U1", "A", 20)]
}

test "a hand-back and a protected plan leave a named set if they can, and else they come first" {
  runs = [soft_run("A", 1, 3, set: each("S1", "S2"))]
  owed = [session("FP1", [], hand_back: 1), session("FP2", runs)]
  expect allocate(sample_request("S1 S2", owed)).dropped == []

  plans = [race_plan("P", [stint("soft", 5, new: true)])]
  expect allocate(sample_request("S1 S2", [session("FP1", runs)], plans)).dropped == []
  expect allocate(sample_request("S1 S2", owed, plans)).dropped
    == [DroppedRun { session: "FP2", run: "A", rank: 1, reason: :would_break_plan("P") }]
}

test "naming a set for one run of the grand prix changes nobody's wear, and drops no other run" {
  var entered = grand_prix()
  before = allocate(entered)
  ending = act_out(entered, before)

  entered.sessions[0].runs[3].set = "S1"
  shown = allocate(entered)
  expect shown.sets[0].outings[0] == Outing {
    session: "FP1",
    run: "soft push",
    start: Condition { laps: 0, wear: 0 },
    end: Condition { laps: 4, wear: 20 },
  }

  expect act_out(entered, shown) == ending
  expect shown.dropped == before.dropped and shown.dropped.size == 2
}
