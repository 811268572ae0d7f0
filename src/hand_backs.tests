import ./request { HandBack, Session }
import ./samples { race_plan, sample_request, session, soft_run, stint }

test "the most worn sets go back, the worst first" {
  runs = [soft_run("a", 1, 3), soft_run("b", 1, 9), soft_run("c", 1, 6)]
  entered = sample_request("S1 S2 S3 S4", [session("FP1", runs, 1), session("FP2", [], 1)])
  expect pick(Weekend.of(entered), Fit { run_sets: [0, 1, 2], stint_sets: [] })
    == [none, 0, 1, none]
}

test "a worn set is kept while a later run or a race plan needs it" {
  entered = sample_request(
    "S1 S2 S3",
    [
      session("FP1", [soft_run("a", 1, 9), soft_run("b", 1, 9)], 1),
      session("FP2", [soft_run("c", 1, 2)]),
    ],
    [race_plan("A", [stint("soft", 5)])],
  )
  expect pick(Weekend.of(entered), Fit { run_sets: [0, 1, 0], stint_sets: [[1]] })
    == [none, none, 0]
}

test "a set moves to a later hand-back that takes only its compound" {
  soft_only = Session { name: "FP2", hand_backs: [HandBack { count: 1, compounds: ["soft"] }] }
  entered = sample_request("S1 H1", [session("FP1", [soft_run("a", 1, 9)], 1), soft_only])
  expect pick(Weekend.of(entered), Fit { run_sets: [0], stint_sets: [] }) == [1, 0]
}
