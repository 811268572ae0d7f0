import ./samples { first_choices, race_plan, sample_request, session, soft_run, stint }
import ./weekend { Choice }

fn sample() -> Weekend {
  Weekend.of(
    sample_request(
      "S1 S2 S3 H1",
      [
        session("FP1", [soft_run("short", 2, 5), soft_run("long", 3, 15)], hand_back: 1),
        session("Q", [soft_run("push", 1, 3, new: true, required: true)]),
      ],
      [race_plan("A", [stint("soft", 17), stint("soft", 17), stint("hard", 40)])],
    )
  )
}

const sound = Assignment {
  drives: first_choices([0, 0, 1]),
  stint_sets: [[1, 2, 3]],
  handed_back_at: [0, none, none, none],
}

fn accepts(assignment: Assignment, weekend: Weekend = sample()) -> Bool {
  Allocation.of(weekend, assignment) is not none
}

test "a set may be used right up to its lap limit" {
  allocation = Allocation.of(sample(), sound) else panic("it obeys the rules")
  expect allocation.condition_before(0, 1) == Condition { laps: 5, wear: 20 }
  expect allocation.condition_before(0, 3) == Condition { laps: 20, wear: 80 }
}

test "a set that was handed back can't run or race" {
  expect not accepts(Assignment { ..sound, drives: first_choices([none, none, 0]) })
  expect not accepts(Assignment {
    ..sound,
    drives: first_choices([none, none, 1]),
    stint_sets: [[0, 2, 3]],
  })
}

test "a hand-back has its exact count, of its own compounds" {
  expect not accepts(Assignment { ..sound, handed_back_at: [none, none, none, none] })

  var weekend = sample()
  weekend.hand_backs[0].count = 0
  expect not accepts(sound, weekend)

  weekend = sample()
  weekend.hand_backs[0].compounds = [1]
  expect not accepts(sound, weekend)
}

test "a set can't pass its lap limit or wear out" {
  var weekend = sample()
  weekend.sets[0].lap_limit = 19
  expect not accepts(sound, weekend)

  weekend = sample()
  weekend.sets[0].wear = 20
  expect accepts(sound, weekend)
  weekend.sets[0].wear = 20.001
  expect not accepts(sound, weekend)
}

test "a protected plan has a suitable set of its own for each stint" {
  expect not accepts(Assignment { ..sound, stint_sets: [none] })
  expect not accepts(Assignment { ..sound, stint_sets: [[2, 2, 3]] })
  expect not accepts(Assignment { ..sound, stint_sets: [[1, 3, 2]] })
  expect not accepts(Assignment { ..sound, drives: first_choices([2, 0, 1]) })
}

test "only an optional run may be dropped, and a run that asks for a new set gets one" {
  expect accepts(Assignment { ..sound, drives: first_choices([none, none, 1]) })
  expect not accepts(Assignment { ..sound, drives: first_choices([0, 0, none]) })

  var weekend = sample()
  weekend.sets[1].wear = 0.001
  expect not accepts(sound, weekend)
}

test "an assignment with missing or unknown entries is refused" {
  expect not accepts(Assignment { ..sound, drives: first_choices([0, 0]) })
  expect not accepts(Assignment { ..sound, drives: first_choices([0, 4, 1]) })
  expect not accepts(Assignment { ..sound, stint_sets: [[1, 2]] })
}

test "a run is held to the choice that it's given, and wears its set by that" {
  var weekend = sample()
  need = Need { compound: 0, max_start_wear: 20, laps: 4, wear: 10 }
  weekend.runs[1].choices.push(Choice { rank: 3, need })

  var assignment = sound
  assignment.drives[1] = Drive { choice: 1, set: 0 }
  allocation = Allocation.of(weekend, assignment) else panic("it obeys the rules")
  expect allocation.condition_before(0, 3) == Condition { laps: 9, wear: 30 }
  expect not accepts(assignment, sample())

  weekend.runs[1].choices[1].need.max_start_wear = 19.999
  expect not accepts(assignment, weekend)
  expect accepts(sound, weekend)
}

test "a run that names a set can't be on another" {
  var weekend = sample()
  weekend.runs[2].choices[0].need.set = 1
  expect accepts(sound, weekend)
  weekend.runs[2].choices[0].need.set = 2
  expect not accepts(sound, weekend)
}
