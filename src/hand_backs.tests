import ./acting { takes }
import ./drawing { Shape, SmallShape, random_request, with_fallbacks }
import ./report { Report, SetHistory }
import ./request { HandBack, Laps, LapsDone, Request, Run, Session }
import ./samples { first_choices, race_plan, sample_request, session, soft_run, stint }
import /tires

test "the most worn sets go back, the worst first" {
  runs = [soft_run("a", 1, 3), soft_run("b", 1, 9), soft_run("c", 1, 6)]
  entered = sample_request("S1 S2 S3 S4", [session("FP1", runs, 1), session("FP2", [], 1)])
  expect pick(Weekend.of(entered), first_choices([0, 1, 2]), []) == [none, 0, 1, none]
}

test "a worn set is kept while a later run or a race plan needs it" {
  entered = sample_request(
    "S1 S2 S3",
    [
      session("FP1", [soft_run("a", 1, 9), soft_run("b", 1, 9)], 1),
      session("FP2", [soft_run("c", 1, 2)]),
    ],
    [race_plan("A", [stint("soft", 5)])],
  )
  expect pick(Weekend.of(entered), first_choices([0, 1, 0]), [[1]]) == [none, none, 0]
}

test "a set moves to a later hand-back that takes only its compound" {
  soft_only = Session { name: "FP2", hand_backs: [HandBack { count: 1, compounds: ["soft"] }] }
  entered = sample_request("S1 H1", [session("FP1", [soft_run("a", 1, 9)], 1), soft_only])
  expect pick(Weekend.of(entered), first_choices([0]), []) == [1, 0]
}

// B has done 6 laps of 20, which leaves it more worn than A ever is here.
fn a_beside_b(lap_limit: Laps, laps_done: LapsDone, take runs: List<Run> = []) -> Report {
  var entered = sample_request("A B", [session("FP1", runs, hand_back: 1)])
  entered.sets[0].lap_limit = lap_limit
  entered.sets[0].laps_done = laps_done
  entered.sets[1].laps_done = 6
  tires.allocate(entered)
}

test "a set that has reached its lap limit goes back first, and is shown with its true wear" {
  for shown in [a_beside_b(5, 5), a_beside_b(5, 2, [soft_run("run", 1, 3, set: "A")])] {
    expect shown.sets.map(set => set.handed_back_after) == ["FP1", none]
    expect shown.sets[0].end == tires.Condition { laps: 5, wear: 20 }
  }

  expect a_beside_b(6, 5).sets.map(set => set.handed_back_after) == [none, "FP1"]
}

// Tests that no later session and no race plan counts on the set.
fn is_free(shown: Report, set: SetHistory, later: [Session]) -> Bool {
  not set.outings.any(outing => later.any(each => each.name == outing.session))
    and not shown.race_plans.any(
      plan => plan.stints is some(all) and all.any(each => each.set == set.name)
    )
}

fn counted_wear(set: SetHistory) -> Percent {
  if set.end.laps == set.lap_limit { 100 } else { set.end.wear }
}

// Lists the total counted wear of every choice of sets that meets the hand-backs, and leaves the
// report's runs and stints where they are.
fn wear_of_each_choice(entered: Request, shown: Report) -> List<Percent> {
  var choices = Map<u64, Percent>()  // A key has a bit for each set that has gone back.
  choices[0] = 0
  for at, ended in entered.sessions {
    for due in ended.hand_backs {
      may_go = shown.sets.map(
        set => takes(due, set.compound) and is_free(shown, set, entered.sessions[at + 1..])
      )
      for _ in 0..due.count { choices = with_one_more(choices, shown.sets, may_go) }
    }
  }

  choices.values()
}

fn with_one_more(
  choices: Map<u64, Percent>,
  sets: [SetHistory],
  may_go: [Bool],
) -> Map<u64, Percent> {
  var larger = Map<u64, Percent>()
  for gone, wear in choices {
    for at, set in sets {
      bit = u64(1) << u64(at)
      if may_go[at] and (gone & bit) == 0 { larger[gone | bit] = wear + counted_wear(set) }
    }
  }

  larger
}

fn is_usable(set: SetHistory) -> Bool { set.end.laps < set.lap_limit and set.end.wear < 100 }

// Expects that no usable set went back where a kept one, which can't do another lap, could have.
fn check_no_useless_spare(entered: Request, shown: Report) {
  useless = shown.sets.filter(set => set.handed_back_after is none and not is_usable(set))
  var given = 0
  for at, ended in entered.sessions {
    for due in ended.hand_backs {
      gone = shown.sets.filter(set => shown.hand_backs[given].sets.has(set.name))
      given += 1
      if not gone.any(set => is_usable(set)) { continue }
      for set in useless {
        expect not (takes(due, set.compound) and is_free(shown, set, entered.sessions[at + 1..]))
      }
    }
  }
}

// Returns whether less worn sets could have gone back instead.
fn check_most_worn(entered: Request) -> Bool {
  shown = tires.allocate(entered, 500) catch _ { return false }  // The model checks the refusals.
  check_no_useless_spare(entered, shown)
  totals = wear_of_each_choice(entered, shown)
  gone = shown.sets.filter(set => set.handed_back_after is not none)
  expect totals.max() == gone.sum(set => counted_wear(set))
  totals.min() != totals.max()
}

test "no choice among the free sets hands back more wear than the one that is picked" (
  shape: SmallShape,
  seed: u64,
) {
  entered = random_request(shape, seed)
  _ = check_most_worn(entered)
  _ = check_most_worn(with_fallbacks(entered, shape, (0, 2), 0.1, seed))
}

test "the most worn sets go back in a fixed sample of each shape" {
  set_time_limit(120s)
  shape = each(Shape.all)
  size = if shape is :real { 60 } else { 1000 }
  had_choice = List.filled_by(size, seed => check_most_worn(random_request(shape, u64(seed))))
  expect had_choice.count(had => had) >= size / 10
}
