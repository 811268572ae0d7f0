import ./src/acting { act_out }
import ./src/drawing { light_request, random_request }
import ./src/samples { race_plan, sample_request, session, soft_run, stint }

test "the report has each set's weekend, the hand-backs, the plans and the dropped runs" {
  entered = sample_request(
    "S1 H1",
    [
      session("FP1", [soft_run("long", 2, 12)], hand_back: 1),
      session("Q", [soft_run("push", 1, 3)]),
    ],
    [race_plan("A", [stint("soft", 10)]), race_plan("B", [stint("hard", 10)], protected: false)],
  )
  new = Condition { laps: 0, wear: 0 }
  used = Condition { laps: 3, wear: 12 }
  expect allocate(entered) == Report {
    sets: [
      SetHistory {
        name: "S1",
        compound: "soft",
        lap_limit: 20,
        outings: [Outing { session: "Q", run: "push", start: new, end: used }],
        handed_back_after: none,
        end: used,
      },
      SetHistory {
        name: "H1",
        compound: "hard",
        lap_limit: 40,
        outings: [],
        handed_back_after: "FP1",
        end: new,
      },
    ],
    hand_backs: [HandedBack { after_session: "FP1", sets: ["H1"] }],
    race_plans: [
      PlanTires {
        name: "A",
        is_protected: true,
        stints: [StintTires { set: "S1", start: used, end: Condition { laps: 13, wear: 52 } }],
      },
      PlanTires { name: "B", is_protected: false, stints: none },
    ],
    dropped: [DroppedRun { session: "FP1", run: "long", rank: 2, reason: :would_break_plan("A") }],
    is_exhaustive: true,
  }
}

test "a weekend with nothing in it has an empty report" {
  expect allocate(Request { compounds: [], sets: [] })
    == Report { sets: [], hand_backs: [], race_plans: [], dropped: [], is_exhaustive: true }
}

test "a report of a real size can be acted out, however soon the search gives up" {
  set_time_limit(120s)
  max_dead_ends: Size = each(10, 50, 2000)

  // A small limit leaves most weekends undecided, so it takes more draws to get as many reports.
  var reported = 0
  for seed in 0..1000 {
    entered = random_request(:real, u64(seed))
    shown = allocate(entered, max_dead_ends) catch e {
      expect e is not Invalid(_)
      continue
    }

    _ = act_out(entered, shown)
    reported += 1
    if reported == 40 { break }
  }

  expect reported == 40
}

// Returns whether the weekend has an allocation.
fn check_is_decided(entered: Request) -> Bool {
  shown = allocate(entered) catch Impossible(why) {
    expect why is not :required_run(_, _, :unexplained)
    return false
  }

  _ = act_out(entered, shown)
  expect shown.is_exhaustive
  true
}

test "the search never gives up on a light weekend" {
  set_time_limit(120s)
  (compound_count, session_count): (Size, Size) = each((1, 4), (2, 4), (3, 16), (5, 4), (5, 16))
  is_possible = List.filled_by(
    100,
    seed => check_is_decided(light_request(compound_count, session_count, u64(seed))),
  )
  expect 25 <= is_possible.count(each => each) <= 75
}

test "nor on these weekends of a real size, whose hand-backs are hard to share out" {
  seed: u64 = each(649, 964, 1744, 1817, 2158, 2552, 2565, 2593, 2686, 2739)
  _ = check_is_decided(random_request(:real, seed))
}
