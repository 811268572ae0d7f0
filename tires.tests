// What `allocate` returns, as data. The other tests of the whole library are in src/, by subject.
import ./src/samples {
  fallback, falling_back, practice, race_plan, sample_request, session, soft_run, stint,
}

test "the report has each set's weekend, the hand-backs, the plans and the dropped runs" {
  entered = sample_request(
    "S1 H1",
    [
      session("FP1", [soft_run("long", 2, 12)], hand_back: 1),
      session("Q", [soft_run("push", 1, 3)]),
    ],
    [race_plan("A", [stint("soft", 10)]), race_plan("B", [stint("hard", 10)], protected: false)],
  )
  new = Condition { laps: 0, wear: 0 }
  used = Condition { laps: 3, wear: 12 }
  expect allocate(entered) == Report {
    sets: [
      SetHistory {
        name: "S1",
        compound: "soft",
        lap_limit: 20,
        outings: [Outing { session: "Q", run: "push", start: new, end: used }],
        handed_back_after: none,
        end: used,
      },
      SetHistory {
        name: "H1",
        compound: "hard",
        lap_limit: 40,
        outings: [],
        handed_back_after: "FP1",
        end: new,
      },
    ],
    hand_backs: [HandedBack { after_session: "FP1", sets: ["H1"] }],
    race_plans: [
      PlanTires {
        name: "A",
        is_protected: true,
        stints: [StintTires { set: "S1", start: used, end: Condition { laps: 13, wear: 52 } }],
      },
      PlanTires { name: "B", is_protected: false, stints: none },
    ],
    dropped: [DroppedRun { session: "FP1", run: "long", rank: 2, reason: :would_break_plan("A") }],
    is_exhaustive: true,
  }
}

test "a weekend with nothing in it has an empty report" {
  expect allocate(Request { compounds: [], sets: [] })
    == Report { sets: [], hand_backs: [], race_plans: [], dropped: [], is_exhaustive: true }
}

// Run A of the session tried these choices, each with its rank.
fn a_tried(session: Str, choices: [(Int, ChoiceResult)]) -> FallbackRun {
  FallbackRun {
    session,
    run: "A",
    tried: choices.map(((rank, result)) => TriedChoice { rank, result }),
  }
}

test "the report has a run's choices as far as the one that it got" {
  fallbacks = [fallback("hard", 12), fallback("soft", 5), fallback("soft", 2)]
  shown = allocate(
    sample_request(
      "S1 H1",
      [session("FP1", [falling_back(soft_run("A", 1, 12), fallbacks)])],
      [race_plan("main", [stint("soft", 15), stint("hard", 30)])],
    )
  )
  refused: ChoiceResult = :refused(:would_break_plan("main"))
  expect shown.fallbacks == [a_tried("FP1", [(1, refused), (1, refused), (1, :driven("S1"))])]
  expect shown.sets[0].outings.map(outing => outing.choice) == [2]

  stints = shown.race_plans[0].stints else panic("the plan is protected")
  expect stints.map(each => (each.set, each.start.wear)) == [("S1", 20), ("H1", 0)]
}

test "each choice is shown with its own rank, and a dropped run with its first one's" {
  a = falling_back(soft_run("A", 1, 5), [fallback("hard", 30, 3)])
  b = Run { name: "B", rank: 2, compound: "hard", laps: 30 }
  shown = allocate(practice("H1", [a, b]))
  expect shown.fallbacks
    == [a_tried("FP1", [(1, :refused(:no_suitable_set)), (3, :refused(:outranked))])]
  expect shown.dropped
    == [DroppedRun { session: "FP1", run: "A", rank: 1, reason: :no_suitable_set }]
}

test "the fallbacks leave out a run that got its first choice, or has no other" {
  a = falling_back(soft_run("A", 1, 15), [fallback("hard", 15)])
  shown = allocate(practice("S1 H1", [a, soft_run("B", 2, 15)]))
  expect shown.fallbacks == []
  expect shown.dropped == [DroppedRun { session: "FP1", run: "B", rank: 2, reason: :outranked }]
}

test "a fallback can't have a set that has to go back" {
  a = falling_back(soft_run("A", 1, 21), [fallback("hard", 21)])
  owing = Session { name: "FP1", hand_backs: [HandBack { count: 1, compounds: ["hard"] }] }
  shown = allocate(sample_request("S1 H1", [owing, session("FP2", [a])]))
  expect shown.hand_backs == [HandedBack { after_session: "FP1", sets: ["H1"] }]
  expect shown.fallbacks
    == [a_tried("FP2", [(1, :refused(:no_suitable_set)), (1, :refused(:would_break_hand_back))])]
  expect shown.dropped
    == [DroppedRun { session: "FP2", run: "A", rank: 1, reason: :no_suitable_set }]
}
