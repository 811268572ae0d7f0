import json

const sample = """
  \{
    "compounds": [
      \{"name": "soft", "lap_limit": 20, "wear_per_lap": 4},
      \{"name": "hard", "lap_limit": 40, "wear_per_lap": 1.5}
    ],
    "sets": [
      \{"name": "S1", "compound": "soft", "laps_done": 3},
      \{"name": "H1", "compound": "hard", "lap_limit": 30, "laps_done": 2, "wear": 9}
    ],
    "sessions": [
      \{"name": "FP1", "hand_backs": [\{"count": 1}], "runs": [
        \{"name": "push", "rank": 2, "compound": "soft", "laps": 2, "wear_per_lap": 7, "new": true}
      ]},
      \{"name": "FP2", "hand_backs": [\{"count": 0, "compounds": ["hard"]}], "runs": [
        \{"name": "long", "rank": 1, "required": true, "compound": "hard", "laps": 5,
         "max_start_wear": 12.5}
      ]}
    ],
    "race_plans": [\{"name": "A", "protected": true, "stints": [\{"compound": "hard", "laps": 10}]}]
  }
  """

fn sample_with(before: Str, after: Str) -> Weekend {
  Weekend.of(Request.from_json(sample.replace(before, after)))
}

// The run that gets them has rank 2, and asks for a new set and its own wear rate.
fn with_fallbacks(fallbacks: Str) -> Weekend {
  sample_with(`"new": true`, `"new": true, "max_start_wear": 5, "fallbacks": [` + fallbacks + "]")
}

// What a request means.

test "defaults come from the compound, and what's given overrides them" {
  expect Weekend.of(Request.from_json(sample)) == Weekend {
    compounds: ["soft", "hard"],
    sets: [
      TireSet { id: 0, name: "S1", compound: 0, lap_limit: 20, laps_done: 3, wear: 12 },
      TireSet { id: 1, name: "H1", compound: 1, lap_limit: 30, laps_done: 2, wear: 9 },
    ],
    sessions: ["FP1", "FP2"],
    runs: [
      Run {
        name: "push",
        session: 0,
        is_required: false,
        choices: [
          Choice { rank: 2, need: Need { compound: 0, max_start_wear: 0, laps: 2, wear: 14 } },
        ],
      },
      Run {
        name: "long",
        session: 1,
        is_required: true,
        choices: [
          Choice { rank: 1, need: Need { compound: 1, max_start_wear: 12.5, laps: 5, wear: 7.5 } },
        ],
      },
    ],
    hand_backs: [
      HandBack { after_session: 0, count: 1, compounds: [0, 1] },
      HandBack { after_session: 1, count: 0, compounds: [1] },
    ],
    plans: [
      RacePlan {
        name: "A",
        is_protected: true,
        stints: [Need { compound: 1, max_start_wear: 100, laps: 10, wear: 15 }],
      },
    ],
  }
}

test "a fallback inherits only its rank, and that from the choice before it" {
  fallbacks = """
    \{"compound": "soft", "laps": 2},
    \{"compound": "hard", "laps": 4, "rank": 5, "new": true, "wear_per_lap": 2},
    \{"compound": "hard", "laps": 2, "max_start_wear": 30},
    \{"compound": "soft", "laps": 1, "rank": 5}
    """
  expect with_fallbacks(fallbacks).runs[0].choices == [
    Choice { rank: 2, need: Need { compound: 0, max_start_wear: 0, laps: 2, wear: 14 } },
    Choice { rank: 2, need: Need { compound: 0, max_start_wear: 100, laps: 2, wear: 8 } },
    Choice { rank: 5, need: Need { compound: 1, max_start_wear: 0, laps: 4, wear: 8 } },
    Choice { rank: 5, need: Need { compound: 1, max_start_wear: 30, laps: 2, wear: 3 } },
    Choice { rank: 5, need: Need { compound: 0, max_start_wear: 100, laps: 1, wear: 4 } },
  ]
}

test "an empty list of fallbacks means none" {
  expect with_fallbacks("") == Weekend.of(Request.from_json(sample))
}

test "each choice has the set that it names, and a fallback doesn't inherit one" {
  fields = """
    "new": true, "set": "S1",
    "fallbacks": [\{"compound": "soft", "laps": 2}, \{"compound": "hard", "laps": 2, "set": "H1"}]
    """
  choices = sample_with(`"new": true`, fields).runs[0].choices
  expect choices.map(choice => choice.need.set) == [0, none, 1]
}

// Mistakes in a request.

test "a request that contradicts itself is refused" {
  expect sample_with("H1", "S1") fails Invalid.repeated_name("set", "S1")
  expect sample_with("FP2", "FP1") fails Invalid.repeated_name("session", "FP1")
  expect sample_with("hard", "soft") fails Invalid.repeated_name("compound", "soft")
  expect sample_with(`["hard"]`, `["wet"]`) fails Invalid.unknown_compound("wet")
  expect sample_with(`"laps_done": 3`, `"laps_done": 21`) fails Invalid.already_over_limit("S1")
  expect sample_with(`"wear_per_lap": 4`, `"wear_per_lap": 34`) fails Invalid.already_over_limit(
    "S1"
  )
  expect sample_with(`"wear": 9`, `"wear": 0`) fails Invalid.laps_without_wear("H1")
  expect sample_with(`{"compound": "hard", "laps": 10}`, "") fails Invalid.no_stints("A")
}

test "a named set has to be of the choice's own compound, and not just of its run's" {
  expect with_fallbacks(
    `{"compound": "hard", "laps": 2, "set": "S1"}`
  ) fails Invalid.set_of_other_compound("FP1", "push", "S1")
}

test "a choice's rank is checked first, then its compound, and then its set" {
  expect with_fallbacks(
    `{"compound": "wet", "laps": 2, "set": "S9", "rank": 1}`
  ) fails Invalid.rank_improves("FP1", "push", 1)
  expect with_fallbacks(
    `{"compound": "wet", "laps": 2, "set": "S9"}`
  ) fails Invalid.unknown_compound("wet")
}

test "each mistake has its own words" {
  expect "{Invalid.unknown_compound("wet")}" == `no compound is named "wet"`
  expect "{Invalid.already_over_limit("S1")}"
    == `set "S1" is already past its lap limit or 100% wear`
  expect "{Invalid.laps_without_wear("S1")}" == `set "S1" has done laps, so its wear can't be 0`
  expect "{Invalid.no_stints("A")}" == `race plan "A" has no stints`
}

test "a value out of range, or a misspelled field, is refused with its place" {
  expect sample_with(`"laps": 5`, `"laps": 0`) fails json.Error {
    path: "sessions[1].runs[0].laps",
    ..,
  }

  expect sample_with("1.5", "0") fails json.Error { path: "compounds[1].wear_per_lap", .. }
  expect sample_with("1.5", "1.5001") fails json.Error { path: "compounds[1].wear_per_lap", .. }
  expect sample_with("S1", `S\n1`) fails json.Error { path: "sets[0].name", .. }
  expect sample_with("max_start_wear", "max_wear") fails json.Error { .. }
  expect sample_with(`"protected": true,`, "") fails json.Error { .. }
}

// Every text in a request is a name, so this covers any that's added to the sample later.
test "a name of any kind is refused, with its place, if it begins or ends with a space" {
  (before, after) = each((" ", ""), ("", " "), ("  ", "  "))
  fields = `"new": true, "set": "S1", "fallbacks": [{"compound": "soft", "laps": 2, "set": "S1"}]`
  pieces: List<Text> = sample.replace(`"new": true`, fields).split('"').map(piece => "{piece}")

  var places = Set<Text>()
  for at in 1..pieces.size by 2 {
    is_key = pieces[at + 1].starts_with(":")
    if is_key { continue }
    var padded = copy pieces
    padded[at] = "{before}{pieces[at]}{after}"
    _ = Request.from_json(padded.join("\"")) catch e {
      _ = places.add(e.path)
      continue
    }

    panic("\"{padded[at]}\" was accepted")
  }

  expect places.size == 18
}
