import ./request { HandBack, Request, Session }
import ./samples { first_choices, race_plan, sample_request, session, soft_run, stint }

fn fit_everything(entered: Request, max_dead_ends: Size = 1000) -> Answer {
  whole = Weekend.of(entered)
  var fitter = Fitter.new(whole, max_dead_ends)
  answer = fitter.fit(Demands {
    runs: whole.runs.map(run => some(Wish { choice: 0, need: run.choices[0].need })),
    plans: whole.plans.map(plan => some(plan.stints)),
  })

  expect fitter.has_given_up == (answer is :gave_up)
  answer
}

test "sets are named by their place in the weekend, not in their compound" {
  entered = sample_request(
    "H1 S1",
    [session("FP1", [soft_run("run", 1, 5)])],
    [race_plan("A", [stint("soft", 15), stint("hard", 30)])],
  )
  expect fit_everything(entered) == :fits(Fit { drives: first_choices([1]), stint_sets: [[1, 0]] })
}

test "a hand-back is shared among the compounds that can spare a set" {
  plans = [race_plan("A", [stint("soft", 5), stint("hard", 5)])]
  expect fit_everything(sample_request("S1 S2 H1 H2", [session("FP1", [], 2)], plans)) is :fits(_)
  expect fit_everything(sample_request("S1 S2 H1 H2", [session("FP1", [], 3)], plans))
    == :impossible
}

test "a hand-back that takes any compound leaves the sets that a stricter one needs" {
  soft_only = Session { name: "FP2", hand_backs: [HandBack { count: 1, compounds: ["soft"] }] }
  sessions = [session("FP1", [], 1), soft_only]
  expect fit_everything(sample_request("S1 H1", sessions)) is :fits(_)
  expect fit_everything(sample_request("H1 H2", sessions)) == :impossible
}

test "a hand-back of far more sets than there are is impossible" {
  sessions = [session("FP1", [], Int.max_value()), session("FP2", [], Int.max_value())]
  expect fit_everything(sample_request("S1 H1", sessions)) == :impossible
}

test "running out of budget is reported as giving up" {
  // The hard set has less to do, so it's tried for the hand-back first.
  practice = session("FP1", [soft_run("a", 1, 5), soft_run("b", 1, 5)], 1)
  entered = sample_request("S1 H1", [practice], [race_plan("A", [stint("hard", 5)])])
  expect fit_everything(entered) is :fits(_)
  expect fit_everything(entered, max_dead_ends: 0) == :gave_up
}
