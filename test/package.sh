#!/bin/sh
# Adds the library to a new project, as a team would, and runs the README's program there.
set -eu
project=$(cd "$(dirname "$0")/.." && pwd)

stet new app tool empty
cd app
stet add "$project" team/tires

sed -n '/^```stet$/,/^```$/p' "$project/README.md" | grep -v '^```' > src/main.stet
stet run src/main.stet < "$project/examples/small.json" > out
echo 'FP1 long run: it would leave race plan "two-stop" without suitable tires' | diff - out

# A caller can name all that goes in or comes out, and tell each failure from the others.
cat > src/main.stet <<'STET'
import team/tires {
  ChoiceResult, Compound, Condition, DroppedRun, Fallback, FallbackRun, HandBack, HandedBack, Outing,
  PlanTires, RacePlan, Refusal, Report, Request, Run, Session, SetHistory, Stint, StintTires,
  TireSet, TriedChoice,
}

fn weekend(second_set: tires.Name, owed: tires.SetCount, laps: tires.Laps) -> Request {
  Request {
    compounds: [Compound { name: "soft", lap_limit: 20, wear_per_lap: 4 }],
    sets: [
      TireSet { name: "S1", compound: "soft", lap_limit: 10 },
      TireSet { name: second_set, compound: "soft" },
    ],
    sessions: [
      Session {
        name: "FP1",
        runs: [Run { name: "long", rank: 1, compound: "soft", laps }],
        hand_backs: [HandBack { count: owed }],
      },
    ],
    race_plans: [
      RacePlan { name: "A", protected: true, stints: [Stint { compound: "soft", laps: 15 }] },
    ],
  }
}

fn verdict(entered: Request, max_dead_ends: Size = tires.default_max_dead_ends) -> Str {
  _ = tires.allocate(entered, max_dead_ends) catch e {
    return match e {
      tires.Invalid(_) => "invalid"
      tires.Impossible(_) => "impossible"
      tires.Undecided(_) => "undecided"
    }
  }

  "allocated"
}

test "a request that's built in code gets its report" {
  new = Condition { laps: 0, wear: 0 }
  used = Condition { laps: 5, wear: 20 }
  report: Report = tires.allocate(weekend("S2", 1, 5))
  expect report.sets[0] == SetHistory {
    name: "S1",
    compound: "soft",
    lap_limit: 10,
    outings: [Outing { session: "FP1", run: "long", start: new, end: used }],
    handed_back_after: "FP1",
    end: used,
  }
  expect report.hand_backs == [HandedBack { after_session: "FP1", sets: ["S1"] }]
  stint = StintTires { set: "S2", start: new, end: Condition { laps: 15, wear: 60 } }
  expect report.race_plans == [PlanTires { name: "A", is_protected: true, stints: [stint] }]
  expect tires.allocate(weekend("S2", 1, 21)).dropped
    == [DroppedRun { session: "FP1", run: "long", rank: 1, reason: Refusal.no_suitable_set }]
}

test "a fallback that's built in code is reported as data" {
  var entered = weekend("S2", 1, 21)
  entered.sessions[0].runs[0].fallbacks = [Fallback { compound: "soft", laps: 5, rank: 2 }]
  report = tires.allocate(entered)
  tried: List<TriedChoice> = [
    TriedChoice { rank: 1, result: ChoiceResult.refused(:no_suitable_set) },
    TriedChoice { rank: 2, result: ChoiceResult.driven("S1") },
  ]
  expect report.fallbacks == [FallbackRun { session: "FP1", run: "long", tried }]
  expect report.sets[0].outings[0].choice == 1 and report.dropped == []
}

test "a set that's named in code is used, or else is named in the reason" {
  var entered = weekend("S2", 0, 11)
  entered.sessions[0].runs[0].set = "S1"
  entered.sessions[0].runs[0].fallbacks = [Fallback { compound: "soft", set: "S2", laps: 5 }]
  expect tires.allocate(entered).fallbacks[0].tried.map(choice => choice.result)
    == [ChoiceResult.refused(Refusal.named_set_unsuitable("S1")), ChoiceResult.driven("S2")]
}

test "a plan that can't have tires is told from one that the search gave up on" {
  var entered = weekend("S2", 2, 5)
  entered.race_plans[0].protected = false
  plan = PlanTires { name: "A", is_protected: false, stints: none }
  expect tires.allocate(entered).race_plans == [plan]
  expect tires.allocate(entered, 0).race_plans == [PlanTires { ..plan, search_gave_up: true }]
}

test "each failure can be caught by its type" {
  expect verdict(weekend("S1", 1, 5)) == "invalid"
  expect verdict(weekend("S2", 2, 5)) == "impossible"
  expect verdict(weekend("S2", 2, 5), 0) == "undecided"
}

fn main() {}
STET
stet test src/main.stet
