// Compares the library with a model that tries every way to give out the sets of a small weekend.
// The model reads the request as it was entered, and calls none of the library's code.
import ./acting { Ending, Tire, act_out, arrivals, as_stint, drive, takes }
import ./drawing { SmallShape, random_request }
import ./planner { Impossible, Refusal }
import ./report { Report }
import ./request { HandBack, Percent, Request, Run, Stint }
import /tires

// One way through the sessions: the sets that are left, and the wear that each run began with.
type Way { tires: List<Tire>, run_wear: List<Percent?> }

fn ways_on_from_run(entered: Request, way: Way, run: Run) -> List<Way> {
  var ways: List<Way> = [Way { tires: way.tires, run_wear: way.run_wear + [none] }]
  for at, tire in way.tires {
    var next = Way { tires: way.tires, run_wear: way.run_wear + [some(tire.wear)] }
    next.tires[at] = drive(entered, tire, as_stint(run)) else continue
    ways.push(next)
  }

  ways
}

fn ways_to_give_one_back(way: Way, due: HandBack) -> List<Way> {
  way.tires
    .filter(tire => takes(due, tire.compound))
    .map(gone => Way { tires: way.tires.filter(tire => tire != gone), run_wear: way.run_wear })
}

// Lists the stints' wear at their starts, for each way to race them.
fn ways_to_race(entered: Request, left: [Tire], stints: [Stint]) -> List<List<Percent>> {
  first = stints.first() else return [[]]
  var ways = List<List<Percent>>()
  for tire in left {
    if drive(entered, tire, first) is none { continue }
    for rest in ways_to_race(entered, left.filter(other => other != tire), stints[1..]) {
      ways.push([tire.wear] + rest)
    }
  }

  ways
}

// Lists each way through the sessions, with the freshest start that it leaves for each plan.
fn all_endings(entered: Request) -> List<Ending> {
  var ways: List<Way> = [Way { tires: arrivals(entered), run_wear: [] }]
  for session in entered.sessions {
    for run in session.runs {
      ways = ways.flat_map(way => ways_on_from_run(entered, way, run))
    }

    for due in session.hand_backs {
      // The Set merges the ways that give the same sets back in different orders.
      for _ in 0..due.count {
        ways = Set.of(ways.flat_map(way => ways_to_give_one_back(way, due))).keys()
      }
    }
  }

  endings = ways.map(way => Ending {
    run_wear: way.run_wear,
    plan_wear: entered.race_plans.map(plan => ways_to_race(entered, way.tires, plan.stints).min()),
  })

  Set.of(endings).keys()
}

fn keep_least<K: Ordered + Equal + Copy>(edit endings: List<Ending>, key: fn(Ending) -> K) {
  least = endings.map(ending => key(ending)).min() else panic("an ending is left")
  endings = endings.filter(ending => key(ending) == least)
}

// A run, with its position among all of the weekend's.
type Bid { at: Size, session: Text, run: Run }

type Model {
  entered: Request,
  bids: List<Bid>,  // By priority.
  protected_plans: List<Size>,
  endings: List<Ending>,
  endings_without_hand_backs: List<Ending>,
}

fn Model.new(take entered: Request) -> Model {
  var bids = List<Bid>(), protected_plans = List<Size>()
  for session in entered.sessions {
    for run in session.runs { bids.push(Bid { at: bids.size, session: session.name, run }) }
  }

  for at, plan in entered.race_plans {
    if plan.protected { protected_plans.push(at) }
  }

  var lenient = copy entered
  for edit session in lenient.sessions { session.hand_backs.clear() }
  Model {
    bids: bids.sorted_by(bid => (not bid.run.required, bid.run.rank, bid.at)),
    protected_plans,
    endings: all_endings(entered),
    endings_without_hand_backs: all_endings(lenient),
    entered,
  }
}

fn Ending.serves(self, runs: [Size], plans: [Size]) -> Bool {
  runs.all(at => @run_wear[at] is not none) and plans.all(at => @plan_wear[at] is not none)
}

// Names the first protected plan that, with those before it, can't have tires beside these runs.
fn Model.plan_in_the_way(self, runs: [Size]) -> Text? {
  for before, plan in @protected_plans {
    if not @endings.any(ending => ending.serves(runs, @protected_plans[..before + 1])) {
      return @entered.race_plans[plan].name
    }
  }

  none
}

// Says why the run can't join the admitted ones, as NOTES.md has it. Returns none if it can.
fn Model.refusal(self, admitted: [Size], bid: Bid) -> Refusal? {
  runs = admitted + [bid.at]
  if arrivals(@entered).all(tire => drive(@entered, tire, as_stint(bid.run)) is none) {
    return :no_suitable_set
  }

  if not @endings_without_hand_backs.any(ending => ending.serves(runs, [])) { return :outranked }
  if not @endings.any(ending => ending.serves(runs, [])) { return :would_break_hand_back }
  :would_break_plan(try @plan_in_the_way(runs))
}

fn Model.why_impossible(self) -> Impossible? {
  if @endings.is_empty() { return :hand_backs }
  if @plan_in_the_way([]) is some(name) { return :protected_plan(name) }

  var admitted = List<Size>()
  for bid in @bids.filter(bid => bid.run.required) {
    if @refusal(admitted, bid) is some(reason) {
      return :required_run(bid.session, bid.run.name, reason)
    }

    admitted.push(bid.at)
  }

  none
}

// Narrows the endings by each priority in turn. Returns none if the weekend is impossible.
fn Model.best_ending(self) -> Ending? {
  required = @bids.filter(bid => bid.run.required).map(bid => bid.at)
  var endings = @endings.filter(ending => ending.serves(required, @protected_plans))
  if endings.is_empty() { return none }

  for bid in @bids {
    keep_least(edit endings, ending => ending.run_wear[bid.at] is none)
  }

  for at in @protected_plans {
    keep_least(edit endings, ending => ending.plan_wear[at] else [])
  }

  for bid in @bids {
    keep_least(edit endings, ending => ending.run_wear[bid.at] else 0)
  }

  for at in 0..@entered.race_plans.size {
    keep_least(edit endings, ending => (ending.plan_wear[at] is none, ending.plan_wear[at] else []))
  }

  endings[0]
}

// Tests that what was said of a run is true, given what's really in its way. A search that gave up
// may say less.
fn is_truthful(said: Refusal?, truth: Refusal?) -> Bool {
  match said {
    some(:search_gave_up) => true
    some(:unexplained) => truth is not none
    else => said == truth
  }
}

// Judges each run against the ones that the report admitted ahead of it, which needn't be the best
// ones if the search gave up.
fn Model.check_drops(self, shown: Report) {
  var admitted = List<Size>()
  for bid in @bids {
    said = shown.dropped.first_where(
      each => each.session == bid.session and each.run == bid.run.name
    )?.reason
    truth = @refusal(admitted, bid)
    expect is_truthful(said, truth)
    if shown.is_exhaustive { expect said == truth }
    if said is none { admitted.push(bid.at) }
  }
}

fn Model.check_impossible(self, said: Impossible) {
  truth = @why_impossible()
  if said is :required_run(session, run, reason)
      and truth is some(:required_run(_, _, real_reason)) {
    expect truth == :required_run(session, run, real_reason)
    expect reason != :search_gave_up and is_truthful(reason, real_reason)
  } else {
    expect said == truth
  }
}

// How a call ended, so that a test can tell that its sample reached each way.
type Result = best | cut_short | impossible | undecided

fn Model.check_call(self, max_dead_ends: Size) -> Result {
  shown = tires.allocate(@entered, max_dead_ends) catch e {
    if e is planner.Undecided(_) { return :undecided }
    Impossible(why) = e else panic("a drawn request is valid")
    @check_impossible(why)
    return if why == @why_impossible() { :impossible } else { :cut_short }
  }

  ending = act_out(@entered, shown)
  @check_drops(shown)
  if not shown.is_exhaustive { return :cut_short }
  expect ending == @best_ending()
  :best
}

// Tries the default limit, and then each one from 0 until the search stops giving up.
fn compare_with_model(entered: Request) -> List<Result> {
  model = Model.new(entered)
  var results: List<Result> = [model.check_call(tires.default_max_dead_ends)]
  expect results[0] is :best | :impossible

  for max_dead_ends in 0..100 {
    results.push(model.check_call(max_dead_ends))
    if results.last() == results[0] { break }
  }

  results
}

test "any small weekend gets the model's answer, or is told that the search gave up" (
  shape: SmallShape,
  seed: u64,
) {
  set_time_limit(120s)
  _ = compare_with_model(random_request(shape, seed))
}

fn compare_fixed_sample(shape: SmallShape) {
  results = List.filled_by(1000, seed => compare_with_model(random_request(shape, u64(seed))))
  expect 300 <= results.count(each => each.has(:best)) <= 900
  expect results.count(each => each.has(:cut_short)) >= 50
  expect results.count(each => each.has(:undecided)) >= 50
}

test "a fixed sample of crowded weekends agrees with the model" {
  set_time_limit(120s)
  compare_fixed_sample(:crowded)
}

test "a fixed sample of weekends with three to five compounds agrees with the model" {
  set_time_limit(120s)
  compare_fixed_sample(:varied)
}
