// Compares the library with a model that tries every way to give out the sets of a small weekend.
// The model reads the request as it was entered, and calls none of the library's code.
import ./acting {
  Bid, Ending, Start, Tire, act_out, arrivals, bids_of, choices_of, drive, reasons_given, takes,
}
import ./drawing { SmallShape, random_request, with_fallbacks, with_named_sets }
import ./planner { Impossible, Refusal }
import ./report { Report }
import ./request { HandBack, Percent, Request, Run, Stint }
import /tires

// One way through the sessions: the sets that are left, and how each run started.
type Way { tires: List<Tire>, starts: List<Start?> }

fn ways_on_from_run(entered: Request, way: Way, run: Run) -> List<Way> {
  var ways: List<Way> = [Way { tires: way.tires, starts: way.starts + [none] }]
  for choice, each in choices_of(run) {
    for at, tire in way.tires {
      driven = drive(entered, tire, each.wanted, each.set) else continue
      var next = Way {
        tires: way.tires,
        starts: way.starts + [some(Start { choice, wear: tire.wear })],
      }

      next.tires[at] = driven
      ways.push(next)
    }
  }

  ways
}

fn ways_to_give_one_back(way: Way, due: HandBack) -> List<Way> {
  way.tires
    .filter(tire => takes(due, tire.compound))
    .map(gone => Way { tires: way.tires.filter(tire => tire != gone), starts: way.starts })
}

// Lists the stints' wear at their starts, for each way to race them.
fn ways_to_race(entered: Request, left: [Tire], stints: [Stint]) -> List<List<Percent>> {
  first = stints.first() else return [[]]
  var ways = List<List<Percent>>()
  for tire in left {
    if drive(entered, tire, first) is none { continue }
    for rest in ways_to_race(entered, left.filter(other => other != tire), stints[1..]) {
      ways.push([tire.wear] + rest)
    }
  }

  ways
}

// Lists each way through the sessions, with the freshest start that it leaves for each plan.
fn all_endings(entered: Request) -> List<Ending> {
  var ways: List<Way> = [Way { tires: arrivals(entered), starts: [] }]
  for session in entered.sessions {
    for run in session.runs {
      ways = ways.flat_map(way => ways_on_from_run(entered, way, run))
    }

    for due in session.hand_backs {
      // The Set merges the ways that give the same sets back in different orders.
      for _ in 0..due.count {
        ways = Set.of(ways.flat_map(way => ways_to_give_one_back(way, due))).keys()
      }
    }
  }

  endings = ways.map(way => Ending {
    starts: way.starts,
    plan_wear: entered.race_plans.map(plan => ways_to_race(entered, way.tires, plan.stints).min()),
  })

  Set.of(endings).keys()
}

fn keep_least<K: Ordered + Equal + Copy>(edit endings: List<Ending>, key: fn(Ending) -> K) {
  least = endings.map(ending => key(ending)).min() else panic("an ending is left")
  endings = endings.filter(ending => key(ending) == least)
}

type Model {
  entered: Request,
  bids: List<Bid>,  // In the order of their turns.
  protected_plans: List<Size>,
  endings: List<Ending>,
  endings_without_hand_backs: List<Ending>,
}

fn Model.new(take entered: Request) -> Model {
  var protected_plans = List<Size>()
  for at, plan in entered.race_plans {
    if plan.protected { protected_plans.push(at) }
  }

  var lenient = copy entered
  for edit session in lenient.sessions { session.hand_backs.clear() }
  Model {
    bids: bids_of(entered),
    protected_plans,
    endings: all_endings(entered),
    endings_without_hand_backs: all_endings(lenient),
    entered,
  }
}

// The runs that have to be driven, each with the choices that would do.
type Owed = Map<Size, List<Size>>

fn Ending.serves(self, runs: Owed, plans: [Size]) -> Bool {
  runs.all((at, choices) => @starts[at] is some(start) and choices.has(start.choice))
    and plans.all(at => @plan_wear[at] is not none)
}

// Lists the required runs' first choices, by rank.
fn Model.required(self) -> List<Bid> { @bids.filter(bid => bid.run.required and bid.choice == 0) }

fn any_choice(run: Run) -> List<Size> { List.filled_by(run.fallbacks.size + 1, choice => choice) }

fn Model.owed_at_first(self) -> Owed { Map.of(@required(), bid => (bid.at, any_choice(bid.run))) }

// Names the first protected plan that, with those before it, can't have tires beside these runs.
fn Model.plan_in_the_way(self, runs: Owed) -> Text? {
  for before, plan in @protected_plans {
    if not @endings.any(ending => ending.serves(runs, @protected_plans[..before + 1])) {
      return @entered.race_plans[plan].name
    }
  }

  none
}

// Says why the choice can't join what's owed, as NOTES.md has it. Returns none if it can.
fn Model.refusal(self, owed: Owed, bid: Bid) -> Refusal? {
  var runs = owed
  runs[bid.at] = [bid.choice]
  if arrivals(@entered).all(tire => drive(@entered, tire, bid.wanted, bid.set) is none) {
    return if bid.set is some(name) { :named_set_unsuitable(name) } else { :no_suitable_set }
  }

  if not @endings_without_hand_backs.any(ending => ending.serves(runs, [])) { return :outranked }
  if not @endings.any(ending => ending.serves(runs, [])) { return :would_break_hand_back }
  :would_break_plan(try @plan_in_the_way(runs))
}

fn Model.why_impossible(self) -> Impossible? {
  if @endings.is_empty() { return :hand_backs }
  if @plan_in_the_way(Owed()) is some(name) { return :protected_plan(name) }

  var owed = Owed()
  for bid in @required() {
    first_reason = @refusal(owed, bid)
    owed[bid.at] = any_choice(bid.run)
    if @endings.any(ending => ending.serves(owed, @protected_plans)) { continue }
    reason = first_reason else panic("no choice fits, so the first doesn't")
    return :required_run(@entered.sessions[bid.session].name, bid.run.name, reason)
  }

  none
}

// Narrows the endings by each priority in turn. Returns none if the weekend is impossible.
fn Model.best_ending(self) -> Ending? {
  required = @owed_at_first()
  var endings = @endings.filter(ending => ending.serves(required, @protected_plans))
  if endings.is_empty() { return none }

  for bid in @bids {
    keep_least(edit endings, ending => ending.starts[bid.at]?.choice != bid.choice)
  }

  for at in @protected_plans {
    keep_least(edit endings, ending => ending.plan_wear[at] else [])
  }

  granted = @bids.filter(bid => endings[0].starts[bid.at]?.choice == bid.choice)
  for bid in granted.sorted_by(bid => not bid.run.required) {
    keep_least(edit endings, ending => ending.starts[bid.at]?.wear else 0)
  }

  for at in 0..@entered.race_plans.size {
    keep_least(edit endings, ending => (ending.plan_wear[at] is none, ending.plan_wear[at] else []))
  }

  endings[0]
}

// Tests that what was said of a choice is true, given what's really in its way. A search that gave
// up may say less.
fn is_truthful(said: Refusal?, truth: Refusal?) -> Bool {
  match said {
    some(:search_gave_up) => true
    some(:unexplained) => truth is not none
    else => said == truth
  }
}

// Judges each choice against the ones that the report granted ahead of it, which needn't be the
// best ones if the search gave up.
fn Model.check_turns(self, shown: Report) {
  var owed = @owed_at_first()
  for bid in @bids {
    reasons = reasons_given(shown, @entered.sessions[bid.session].name, bid.run.name)
    if bid.choice > reasons.size { continue }
    said: Refusal? = reasons.get(bid.choice)
    truth = @refusal(owed, bid)
    expect is_truthful(said, truth)
    if shown.is_exhaustive { expect said == truth }
    if said is none {
      owed[bid.at] = [bid.choice]
    } else if edit owed.get(bid.at) is some(choices) {
      choices.retain(choice => choice != bid.choice)
    }
  }
}

fn is_no_more_worn(wear: [Percent], given: [Percent]) -> Bool {
  every at, each in wear { each <= given[at] }
}

// Tests that each run and each of these plans has what it was given, or the same on fresher tires.
fn Ending.costs_nothing(self, given: Ending, plans: [Size]) -> Bool {
  every at, owed in given.starts {
    owed is not some(start)
      or (@starts[at] is some(own) and own.choice == start.choice and own.wear <= start.wear)
  }
    and every at in plans {
      given.plan_wear[at] is not some(owed)
        or (@plan_wear[at] is some(own) and is_no_more_worn(own, owed))
    }
}

// Expects that a plan which is said to have no tires can't have any beside what outranks it, as the
// report has that.
fn Model.check_plans(self, shown: Report, given: Ending) {
  var ahead = copy @protected_plans
  for at, plan in shown.race_plans {
    if plan.stints is none and not plan.search_gave_up {
      expect not @endings.any(
        ending => ending.plan_wear[at] is not none and ending.costs_nothing(given, ahead)
      )
    }

    ahead.push(at)
  }
}

fn Model.check_impossible(self, said: Impossible) {
  truth = @why_impossible()
  if said is :required_run(session, run, reason)
      and truth is some(:required_run(_, _, real_reason)) {
    expect truth == :required_run(session, run, real_reason)
    expect reason != :search_gave_up and is_truthful(reason, real_reason)
  } else {
    expect said == truth
  }
}

// How a call ended, so that a test can tell that its sample reached each way.
type Result = best | cut_short | impossible | undecided

fn Model.check_call(self, max_dead_ends: Size) -> Result {
  shown = tires.allocate(@entered, max_dead_ends) catch e {
    if e is planner.Undecided(_) { return :undecided }
    Impossible(why) = e else panic("a drawn request is valid")
    @check_impossible(why)
    return if why == @why_impossible() { :impossible } else { :cut_short }
  }

  ending = act_out(@entered, shown)
  @check_turns(shown)
  @check_plans(shown, ending)
  if not shown.is_exhaustive { return :cut_short }
  expect ending == @best_ending()
  :best
}

// Tries the default limit, and then each one from 0 until the search stops giving up.
fn compare_with_model(entered: Request) -> List<Result> {
  model = Model.new(entered)
  var results: List<Result> = [model.check_call(tires.default_max_dead_ends)]
  expect results[0] is :best | :impossible

  for max_dead_ends in 0..100 {
    results.push(model.check_call(max_dead_ends))
    if results.last() == results[0] { break }
  }

  results
}

test "any small weekend gets the model's answer, or is told that the search gave up" (
  shape: SmallShape,
  seed: u64,
) {
  set_time_limit(120s)
  _ = compare_with_model(random_request(shape, seed))
}

// The model tries every choice on every set, so this keeps to two runs a session.
fn request_with_fallbacks(shape: SmallShape, seed: u64) -> Request {
  var entered = random_request(shape, seed)
  for edit session in entered.sessions { session.runs.truncate(2) }
  with_fallbacks(entered, shape, (0, 2), 0.3, seed)
}

test "a small weekend with fallbacks agrees with the model" (shape: SmallShape, seed: u64) {
  set_time_limit(120s)
  _ = compare_with_model(request_with_fallbacks(shape, seed))
}

// Half of these have fallbacks too.
fn request_with_named_sets(shape: SmallShape, seed: u64) -> Request {
  entered = if seed % 2 == 0 {
    random_request(shape, seed)
  } else {
    request_with_fallbacks(shape, seed)
  }

  with_named_sets(entered, 0.4, seed)
}

test "a small weekend that names sets agrees with the model" (shape: SmallShape, seed: u64) {
  set_time_limit(120s)
  _ = compare_with_model(request_with_named_sets(shape, seed))
}

fn compare_fixed_sample(request_of: fn(u64) -> Request) {
  results = List.filled_by(1000, seed => compare_with_model(request_of(u64(seed))))
  expect 300 <= results.count(each => each.has(:best)) <= 900
  expect results.count(each => each.has(:cut_short)) >= 50
  expect results.count(each => each.has(:undecided)) >= 50
}

test "a fixed sample of crowded weekends agrees with the model" {
  set_time_limit(120s)
  compare_fixed_sample(seed => random_request(:crowded, seed))
}

test "a fixed sample of weekends with three to five compounds agrees with the model" {
  set_time_limit(120s)
  compare_fixed_sample(seed => random_request(:varied, seed))
}

test "a fixed sample of each shape, with fallbacks, agrees with the model" {
  set_time_limit(5m)
  shape: SmallShape = each(:crowded, :varied)
  compare_fixed_sample(seed => request_with_fallbacks(shape, seed))
}

test "a fixed sample of each shape, with named sets, agrees with the model" {
  set_time_limit(5m)
  shape: SmallShape = each(:crowded, :varied)
  compare_fixed_sample(seed => request_with_named_sets(shape, seed))
}
