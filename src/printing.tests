test "a spare set, a plan without tires and a search that gave up are all shown" {
  shown = Report {
    sets: [
      SetHistory {
        name: "W1",
        compound: "wet",
        lap_limit: 30,
        outings: [],
        handed_back_after: none,
        end: Condition { laps: 2, wear: 10.25 },
      },
    ],
    hand_backs: [],
    race_plans: [
      RacePlan { name: "B", is_protected: false, stints: none },
      RacePlan { name: "C", is_protected: false, stints: none, search_gave_up: true },
    ],
    dropped: [],
    is_exhaustive: false,
  }

  expect format(shown) == """
    Sets
    Set  Compound  When  What   Laps     Wear
    W1   wet       race  spare  2 of 30  10.25%

    Hand-backs: none

    Race plans
    Plan  Status          Stints
    B     no tires
    C     search gave up

    Dropped runs: none

    The search gave up on some questions. This obeys every rule, but may not be the best.

    """
}
