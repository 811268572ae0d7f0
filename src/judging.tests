// Judges the library's answers for weekends that are too large for the model. It can only say
// whether some runs and plans all fit, so it asks that of each thing that a report didn't grant.
// Like the model, it reads the request as it was entered, and calls none of the library's code.
import ./acting { Bid, act_out, arrivals, bids_of, choices_of, reasons_given, takes }
import ./drawing { light_request, random_request, with_fallbacks, with_named_sets }
import ./planner { Impossible, Refusal }
import ./report { Report }
import ./request { Percent, Request, Stint }
import /tires

// A run or a stint. Wear is in thousandths of a percent, and the race is the last session.
data Ask { compound: Text, set: Int?, session: Int, laps: Int, wear: Int, max_start_wear: Int }

// A set's laps left, its wear, the last session that needs it, and its place in the request. The
// place is `unnamed` if no run asks for it, so that sets which are alike are tried once.
type Tread = (Int, Int, Int, Int)

const unnamed = -1

fn suits(tread: Tread, ask: Ask) -> Bool {
  if ask.set is some(named) and named != tread.3 { return false }
  ask.laps <= tread.0 and tread.1 <= ask.max_start_wear and tread.1 + ask.wear <= 100_000
}

// One compound's sets, and what they have to do.
data Chore { treads: List<Tread>, runs: List<Ask>, plans: List<List<Ask>> }

fn ways_to_run(treads: [Tread], run: Ask) -> List<List<Tread>> {
  var ways = List<List<Tread>>()
  for at, tread in treads {
    if not suits(tread, run) { continue }
    var after = copy treads
    after[at] = (tread.0 - run.laps, tread.1 + run.wear, run.session, tread.3)
    ways.push(after.sorted())
  }

  ways
}

fn ways_to_race(treads: [Tread], stints: [Ask]) -> List<List<Tread>> {
  stint = stints.first() else return [copy treads]
  var ways = List<List<Tread>>()
  for at, tread in treads {
    if not suits(tread, stint) { continue }
    for rest in ways_to_race(treads[..at] + treads[at + 1..], stints[1..]) {
      ways.push((rest + [(tread.0, tread.1, stint.session, tread.3)]).sorted())
    }
  }

  ways
}

// The last session that needs each of a compound's sets, earliest first.
type Releases = List<Int>

// Tries every way to do the chore, and keeps those that no other way beats for the hand-backs.
fn Chore.earliest_releases(self) -> List<Releases> {
  var ways: List<List<Tread>> = [@treads]
  for run in @runs {
    ways = Set.of(ways.flat_map(way => ways_to_run(way, run))).keys()
  }

  for plan in @plans {
    ways = Set.of(ways.flat_map(way => ways_to_race(way, plan))).keys()
  }

  all = Set.of(ways.map(way => way.map(tread => tread.2).sorted())).keys()
  all.filter(own => not all.any(other => other != own and is_no_later(other, own)))
}

fn is_no_later(a: Releases, b: Releases) -> Bool {
  every at, session in a { session <= b[at] }
}

// A set's compound, and the last session that needs it.
type Released = (Text, Int)

// Hall's theorem: the hand-backs can be met if every group of them can choose among enough sets.
fn can_hand_back(entered: Request, sets: [Released]) -> Bool {
  var groups: List<(Int, u64)> = [(0, 0)]  // A group's count, and a bit for each set that it takes.
  for ended, session in entered.sessions {
    for due in session.hand_backs {
      var choice: u64 = 0
      for at, (compound, last) in sets {
        if last <= ended and takes(due, compound) { choice |= u64(1) << u64(at) }
      }

      groups += groups.map(group => (group.0 + due.count, group.1 | choice))
    }
  }

  groups.all(group => group.0 <= group.1.count_ones())
}

// Any one of a run's asks will do. A run without any is left out, and so is a plan that's none.
data Wishes { runs: List<List<Ask>>, plans: List<List<Ask>?>, has_hand_backs: Bool = true }

type Judge { entered: Request, granted: Wishes, known: Map<Chore, List<Releases>> = Map() }

fn Judge.new(take entered: Request) -> Judge {
  granted = Wishes {
    runs: List.filled(entered.sessions.sum(session => session.runs.size), []),
    plans: List.filled(entered.race_plans.size, none),
  }

  Judge { entered, granted }
}

fn Judge.fits(edit self, wishes: Wishes) -> Bool {
  if wishes.runs.find_where(asks => asks.size > 1) is some(open) {
    var narrowed = wishes
    for ask in wishes.runs[open] {
      narrowed.runs[open] = [ask]
      if @fits(narrowed) { return true }
    }

    return false
  }

  var ways: List<List<Released>> = [[]]
  for name in @entered.compounds.map(compound => compound.name) {
    runs = wishes.runs.flat_map(asks => asks).filter(run => run.compound == name)
    chore = Chore {
      treads: @treads(name, runs),
      runs,
      plans: wishes.plans.map(plan => (plan else []).filter(stint => stint.compound == name)),
    }

    best = copy @known.get_or_insert_by(chore, () => chore.earliest_releases())
    ways = ways.flat_map(way => best.map(releases => way + releases.map(last => (name, last))))
  }

  ways.any(way => not wishes.has_hand_backs or can_hand_back(@entered, way))
}

fn Judge.treads(self, compound: Str, runs: [Ask]) -> List<Tread> {
  var treads = List<Tread>()
  for at, tire in arrivals(@entered) {
    if tire.compound != compound { continue }
    place = if runs.any(run => run.set == at) { at } else { unnamed }
    treads.push((tire.lap_limit - tire.laps, tire.wear.units, 0, place))
  }

  treads
}

fn Judge.ask(self, wanted: Stint, session: Int, named: Text? = none) -> Ask {
  compound = @entered.compounds.first_where(each => each.name == wanted.compound)
  rate = wanted.wear_per_lap else compound?.wear_per_lap else panic("it's listed")
  Ask {
    compound: wanted.compound,
    set: @entered.sets.find_where(set => set.name == named),
    session,
    laps: wanted.laps,
    wear: rate.units * wanted.laps,
    max_start_wear: if wanted.new { 0 } else { wanted.max_start_wear.units },
  }
}

// Grants the plan, and returns whether it fits. One that doesn't is taken out again.
fn Judge.grant_plan(edit self, plan: Size) -> Bool {
  race = @entered.sessions.size
  @granted.plans[plan] = @entered.race_plans[plan].stints.map(stint => @ask(stint, race))
  if not @fits(@granted) { @granted.plans[plan] = none }
  @granted.plans[plan] is not none
}

// Grants the choice, or else says why it can't fit, as NOTES.md has it.
fn Judge.grant_choice(edit self, bid: Bid) -> Refusal? {
  ask = @ask(bid.wanted, bid.session, bid.set)
  var wishes = copy @granted
  wishes.runs[bid.at] = [ask]
  if @fits(wishes) {
    @granted = wishes
    return none
  }

  if not @treads(ask.compound, [ask]).any(tread => suits(tread, ask)) {
    return if bid.set is some(name) { :named_set_unsuitable(name) } else { :no_suitable_set }
  }

  wishes.plans = List.filled(wishes.plans.size, none)
  if not @fits(Wishes { ..wishes, has_hand_backs: false }) { return :outranked }
  if not @fits(wishes) { return :would_break_hand_back }
  for at in 0..wishes.plans.size {
    wishes.plans[at] = @granted.plans[at]
    if not @fits(wishes) { return :would_break_plan(@entered.race_plans[at].name) }
  }

  panic("the run doesn't fit beside all of the plans")
}

// Grants the protected plans, and some choice for each required run.
fn Judge.admit(edit self) {
  if not @fits(@granted) { fail Impossible.hand_backs }
  for at, plan in copy @entered.race_plans {
    if plan.protected and not @grant_plan(at) { fail Impossible.protected_plan(plan.name) }
  }

  for bid in bids_of(@entered).filter(bid => bid.run.required and bid.choice == 0) {
    first_reason = @grant_choice(bid)
    @granted.runs[bid.at] =
      choices_of(bid.run).map(each => @ask(each.wanted, bid.session, each.set))
    if first_reason is some(reason) and not @fits(@granted) {
      fail Impossible.required_run(@entered.sessions[bid.session].name, bid.run.name, reason)
    }
  }
}

// Gives each choice its turn, and expects the report to grant or refuse it alike. Returns those
// that are granted.
fn Judge.check_turns(edit self, shown: Report) -> List<Bid> {
  var driven = List<Bid>()
  for bid in bids_of(@entered) {
    if driven.any(each => each.at == bid.at) { continue }
    truth = @grant_choice(bid)
    expect reasons_given(shown, @entered.sessions[bid.session].name, bid.run.name).get(bid.choice)
      == truth
    if truth is none {
      driven.push(bid)
    } else if bid.run.required {
      _ = @granted.runs[bid.at].remove(0)
    }
  }

  driven
}

// Expects that the run can't start with less wear than it was given, and then holds it there.
fn Judge.hold_run(edit self, run: Size, given: Percent) {
  [ask] = copy @granted.runs[run] else panic("only a granted run has tires")
  @granted.runs[run] = [Ask { ..ask, max_start_wear: given.units - 1 }]
  expect not @fits(@granted)
  @granted.runs[run] = [Ask { ..ask, max_start_wear: given.units }]
}

fn Judge.hold_plan(edit self, plan: Size, given: [Percent]) {
  var stints = @granted.plans[plan] else panic("only a granted plan has tires")
  for at, wear in given {
    stints[at].max_start_wear = wear.units - 1
    @granted.plans[plan] = stints
    expect not @fits(@granted)
    stints[at].max_start_wear = wear.units
  }

  @granted.plans[plan] = stints
}

fn Judge.check_report(edit self, shown: Report) {
  @admit()
  driven = @check_turns(shown)

  ending = act_out(@entered, shown)
  plans = copy @entered.race_plans
  for at, plan in plans {
    if plan.protected and ending.plan_wear[at] is some(given) { @hold_plan(at, given) }
  }

  for bid in driven.sorted_by(bid => not bid.run.required) {
    start = ending.starts[bid.at] else panic("a granted run is driven")
    @hold_run(bid.at, start.wear)
  }

  for at, plan in plans {
    if plan.protected { continue }
    expect @grant_plan(at) == (ending.plan_wear[at] is not none)
    if ending.plan_wear[at] is some(given) { @hold_plan(at, given) }
  }
}

// Returns whether the weekend has an allocation.
fn check_answer(entered: Request) -> Bool {
  var judge = Judge.new(entered)
  shown = tires.allocate(entered) catch Impossible(said) {
    judge.admit() catch truth {
      expect said == truth
      return false
    }

    panic("a weekend that has an allocation was refused: {said}")
  }

  judge.check_report(shown)
  true
}

test "a weekend of a real size gets the best allocation, and true reasons" {
  set_time_limit(120s)
  is_possible = List.filled_by(100, seed => check_answer(random_request(:real, u64(seed))))
  expect 25 <= is_possible.count(each => each) <= 75
}

test "a light weekend with eight hand-backs gets the best allocation, and true reasons" {
  set_time_limit(120s)
  is_possible = List.filled_by(100, seed => check_answer(light_request(3, 8, u64(seed))))
  expect 25 <= is_possible.count(each => each) <= 75
}

// Short fallbacks let many more runs share a compound, and the judge tries every way to pack them.
// So this keeps to five runs a session.
test "a weekend with two fallbacks on every run gets the best allocation, and true reasons" {
  set_time_limit(120s)
  is_possible = List.filled_by(60, seed => {
    var entered = random_request(:real, u64(seed))
    for edit session in entered.sessions { session.runs.truncate(5) }
    check_answer(with_fallbacks(entered, :real, (2, 2), 0.1, u64(seed)))
  })

  expect 30 <= is_possible.count(each => each) <= 54
}

test "a weekend whose choices name sets gets the best allocation, and true reasons" {
  set_time_limit(120s)
  most_fallbacks = each(0, 2)
  is_possible = List.filled_by(60, seed => {
    var entered = random_request(:real, u64(seed))
    for edit session in entered.sessions { session.runs.truncate(5) }
    entered = with_fallbacks(entered, :real, (0, most_fallbacks), 0.0, u64(seed))
    check_answer(with_named_sets(entered, 0.4, u64(seed)))
  })

  expect 20 <= is_possible.count(each => each) <= 54
}
