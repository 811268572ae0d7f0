import ./request { HandBack, Request, Session }
import ./samples {
  fallback, falling_back, first_choices, race_plan, sample_request, session, soft_run, stint,
}

fn fit_everything(entered: Request, max_dead_ends: Size = 1000) -> Answer {
  whole = Weekend.of(entered)
  var fitter = Fitter.new(whole, max_dead_ends)
  answer = fitter.fit(Demands {
    runs: whole.runs.map(run => List.filled_by(run.choices.size, choice => Wish {
      choice,
      need: run.choices[choice].need,
    })),
    plans: whole.plans.map(plan => some(plan.stints)),
  })

  expect fitter.has_given_up == (answer is :gave_up)
  answer
}

test "a fit gives each set by its place in the weekend, not in their compound" {
  entered = sample_request(
    "H1 S1",
    [session("FP1", [soft_run("run", 1, 5)])],
    [race_plan("A", [stint("soft", 15), stint("hard", 30)])],
  )
  expect fit_everything(entered) == :fits(Fit { drives: first_choices([1]), stint_sets: [[1, 0]] })
}

test "a hand-back is shared among the compounds that can spare a set" {
  plans = [race_plan("A", [stint("soft", 5), stint("hard", 5)])]
  expect fit_everything(sample_request("S1 S2 H1 H2", [session("FP1", [], 2)], plans)) is :fits(_)
  expect fit_everything(sample_request("S1 S2 H1 H2", [session("FP1", [], 3)], plans))
    == :impossible
}

test "a hand-back that takes any compound leaves the sets that a stricter one needs" {
  soft_only = Session { name: "FP2", hand_backs: [HandBack { count: 1, compounds: ["soft"] }] }
  sessions = [session("FP1", [], 1), soft_only]
  expect fit_everything(sample_request("S1 H1", sessions)) is :fits(_)
  expect fit_everything(sample_request("H1 H2", sessions)) == :impossible
}

test "a hand-back of far more sets than there are is impossible" {
  sessions = [session("FP1", [], Int.max_value()), session("FP2", [], Int.max_value())]
  expect fit_everything(sample_request("S1 H1", sessions)) == :impossible
}

test "running out of budget is reported as giving up" {
  // The hard set has less to do, so it's tried for the hand-back first.
  practice = session("FP1", [soft_run("a", 1, 5), soft_run("b", 1, 5)], 1)
  entered = sample_request("S1 H1", [practice], [race_plan("A", [stint("hard", 5)])])
  expect fit_everything(entered) is :fits(_)
  expect fit_everything(entered, max_dead_ends: 0) == :gave_up
}

test "a run leaves its first choice to another that has no other way" {
  a = falling_back(soft_run("a", 1, 15), [fallback("hard", 15)])
  b = falling_back(soft_run("b", 1, 16), [fallback("soft", 15), fallback("hard", 41)])
  drives: List<Drive?> = [Drive { choice: 1, set: 1 }, Drive { choice: 1, set: 0 }]
  expect fit_everything(sample_request("S1 H1", [session("FP1", [a, b])]))
    == :fits(Fit { drives, stint_sets: [] })
  expect fit_everything(sample_request("S1", [session("FP1", [a, b])])) == :impossible
}

test "runs that can't all fit are found out without trying every mix of the others" {
  easy = List.filled_by(12, at => falling_back(soft_run("easy {at}", 1, 1), [fallback("hard", 1)]))
  long = List.filled_by(5, at => falling_back(soft_run("long {at}", 1, 11), [fallback("hard", 21)]))
  entered = sample_request("S1 S2 H1 H2", [session("FP1", long[..2] + easy + long[2..])])
  expect fit_everything(entered) == :impossible
}

test "a choice is only passed over for one that's no harder in any way" {
  need = Need { compound: 0, max_start_wear: 20, laps: 5, wear: 20 }
  first = Wish { choice: 0, need }
  expect least_demanding([first, Wish { choice: 1, need }]) == [first]

  easier = Wish { choice: 1, need: Need { ..need, max_start_wear: 30, laps: 4, wear: 16 } }
  expect least_demanding([first, easier]) == [easier]

  mixed = Wish {
    choice: 1,
    need: each(
      Need { ..easier.need, compound: 1 },
      Need { ..easier.need, set: 0 },
      Need { ..easier.need, max_start_wear: 19 },
      Need { ..easier.need, laps: 6 },
      Need { ..easier.need, wear: 21 },
    ),
  }

  expect least_demanding([first, mixed]) == [first, mixed]
}

test "a choice that names a set is passed over for one that takes any, but not for another set" {
  need = Need { compound: 0, set: 0, max_start_wear: 20, laps: 5, wear: 20 }
  named = Wish { choice: 0, need }
  unnamed = Wish { choice: 1, need: Need { ..need, set: none } }
  other = Wish { choice: 1, need: Need { ..need, set: 1 } }
  expect least_demanding([named, unnamed]) == [unnamed]
  expect least_demanding([named, other]) == [named, other]
}
