// Settles who gets tires, in order of priority. Each decision stands, but the sets that meet it are
// chosen afresh for each later one, so an early choice of set never costs a run.
import ./allocation { Allocation, Assignment, Condition, can_do, condition_after }
import ./fitting { Demands, Fit, Fitter, Wish }
import ./hand_backs
import ./request { Percent, Wear }
import ./weekend { Need, Run, Weekend }

// Why one of a run's choices got no tires.
pub type Refusal =
  | no_suitable_set
  | named_set_unsuitable(set: Text)
  | would_break_plan(plan: Text)
  | would_break_hand_back
  | outranked
  | unexplained     // It can't fit, but the search gave up on why.
  | search_gave_up  // It may fit.

pub Refusal is Shown {
  fn text(self) -> Text {
    match self {
      :no_suitable_set => "no set could do it, even with nothing else to run"
      :named_set_unsuitable(set) => "set \"{set}\" couldn't do it, even with nothing else to run"
      :would_break_plan(plan) => "it would leave race plan \"{plan}\" without suitable tires"
      :would_break_hand_back => "it would leave too few sets to hand back"
      :outranked => "the sets that could do it go to runs that outrank it"
      :unexplained => "it can't fit beside what outranks it, but the search gave up on finding why"
      :search_gave_up => "the search gave up before it found a way to fit it"
    }
  }
}

// Why a weekend has no allocation.
pub type Impossible =
  | hand_backs
  | protected_plan(name: Text)
  | required_run(session: Text, name: Text, reason: Refusal)

pub Impossible is Shown {
  fn text(self) -> Text {
    match self {
      :hand_backs => "there aren't enough sets for the hand-backs"
      :protected_plan(name) => "race plan \"{name}\" can't have suitable tires, given the hand-backs and any protected plans before it"
      :required_run(session, name, reason) =>
        "required run \"{name}\" of {session} can't go ahead: {reason}"
    }
  }
}

// The search reached `max_dead_ends` on something that can't be dropped, which may still be
// possible.
pub data Undecided {}

pub Undecided is Shown {
  fn text(self) -> Text {
    "the search gave up on the hand-backs, a protected plan or a required run"
  }
}

pub type Outcome {
  pub readonly allocation: Allocation,
  pub readonly refusals: List<List<Refusal>>,  // For each run, by choice.
  pub readonly undecided_plans: List<Size>,  // Those that the search gave up on finding tires for.
  pub readonly is_exhaustive: Bool,  // False if the search gave up on any question.
}
  claim explains_each_miss(@refusals, @allocation)

// Tests that each run has a reason for each choice before the one that it got, or for all of them.
fn explains_each_miss(refusals: [List<Refusal>], made: Allocation) -> Bool {
  refusals.size == made.weekend.runs.size and every at, run in made.weekend.runs {
    refusals[at].size == (made.assignment.drives[at]?.choice else run.choices.size)
  }
}

pub fn allocate(weekend: Weekend, max_dead_ends: Size) -> Outcome {
  claim if succeeds { result.allocation.weekend == weekend }

  var planner = Planner.new(weekend, max_dead_ends)
  planner.protect_plans()
  planner.admit_required_runs()
  refusals = planner.take_turns()
  planner.share_fresh_tires()
  undecided_plans = planner.keep_other_plans()

  assignment = Assignment {
    drives: planner.fit.drives,
    stint_sets: planner.fit.stint_sets,
    handed_back_at: hand_backs.pick(weekend, planner.fit.drives, planner.fit.stint_sets),
  }

  allocation = Allocation.of(weekend, assignment) else panic("the search's answer breaks a rule")
  if not explains_each_miss(refusals, allocation) {
    panic("the choices that runs missed aren't the ones that were refused")
  }

  Outcome { allocation, refusals, undecided_plans, is_exhaustive: not planner.fitter.has_given_up }
}

// `granted` is what has been decided so far, and `fit` is one way to meet it.
type Planner { weekend: read Weekend, fitter: Fitter, granted: Demands, fit: Fit }

fn Planner.new(weekend: Weekend, max_dead_ends: Size) -> Planner {
  var fitter = Fitter.new(weekend, max_dead_ends)
  granted = Demands.nothing(weekend)
  match fitter.fit(granted) {
    :fits(fit) => Planner { weekend, fitter, granted, fit }
    :impossible => fail Impossible.hand_backs
    :gave_up => fail Undecided {}
  }
}

type Verdict = granted | impossible | gave_up

// Makes these the granted demands, if they fit.
fn Planner.ask(edit self, demands: Demands) -> Verdict {
  match @fitter.fit(demands, @fit.drives) {
    :fits(fit) => {
      @granted = demands
      @fit = fit
      :granted
    }
    :impossible => :impossible
    :gave_up => :gave_up
  }
}

fn Planner.protect_plans(edit self) {
  for at, plan in @weekend.plans {
    if not plan.is_protected { continue }
    match @ask(@granted.with_plan(at, plan.stints)) {
      :granted => {}
      :impossible => fail Impossible.protected_plan(plan.name)
      :gave_up => fail Undecided {}
    }
  }
}

// One choice's turn to be granted.
type Turn { run: Size, wish: Wish }

// In a tie the earlier run goes first. Ranks never improve along a run's choices, so those stay in
// order.
fn turns_by_rank(weekend: Weekend) -> List<Turn> {
  var turns = List<Turn>()
  for at, run in weekend.runs {
    for wish in wishes_of(run) { turns.push(Turn { run: at, wish }) }
  }

  turns.sorted_by(turn => weekend.runs[turn.run].choices[turn.wish.choice].rank)
}

fn wishes_of(run: Run) -> List<Wish> {
  List.filled_by(run.choices.size, choice => Wish { choice, need: run.choices[choice].need })
}

fn Planner.admit_required_runs(edit self) {
  for turn in turns_by_rank(@weekend) {
    if turn.wish.choice == 0 and @weekend.runs[turn.run].is_required { @admit_required(turn.run) }
  }
}

// Makes sure of some choice for the run, and leaves it to the turns to say which. Each choice is a
// question of its own, so that giving up on one doesn't lose the others.
fn Planner.admit_required(edit self, at: Size) {
  run = @weekend.runs[at]
  wishes = wishes_of(run)
  var is_ruled_out = true
  for wish in wishes {
    match @ask(@granted.with_run(at, wish)) {
      :granted => {
        @granted.runs[at] = wishes
        return
      }
      :impossible => {}
      :gave_up => is_ruled_out = false
    }
  }

  if not is_ruled_out { fail Undecided {} }
  reason = @explain_refusal(at, wishes[0])
  fail Impossible.required_run(@weekend.sessions[run.session], run.name, reason)
}

// Gives each run its first choice that fits at its turn. Returns why the earlier ones didn't.
fn Planner.take_turns(edit self) -> List<List<Refusal>> {
  var refusals = List.filled(@weekend.runs.size, List<Refusal>())
  for turn in turns_by_rank(@weekend) {
    has_earlier_choice = refusals[turn.run].size < turn.wish.choice
    if has_earlier_choice { continue }
    if @take_turn(turn) is some(refusal) { refusals[turn.run].push(refusal) }
  }

  refusals
}

// Grants the choice, or else refuses it for good and says why.
fn Planner.take_turn(edit self, turn: Turn) -> Refusal? {
  demands = @granted.with_run(turn.run, turn.wish)

  // The fit always has a choice for each required run. That one takes no search, so no search that
  // gives up can leave such a run with nothing.
  if @is_in_fit(turn) {
    @granted = demands
    return none
  }

  refusal: Refusal = match @ask(demands) {
    :granted => return none
    :impossible => @explain_refusal(turn.run, turn.wish)
    :gave_up => :search_gave_up
  }

  @granted.runs[turn.run].retain(wish => wish != turn.wish)
  refusal
}

fn Planner.is_in_fit(self, turn: Turn) -> Bool { @fit.drives[turn.run]?.choice == turn.wish.choice }

// Lifts the protected plans, last first, and then the hand-backs, and blames the one whose going
// lets the run fit. That takes knowing that the run didn't fit just before, which a search that
// gave up doesn't show.
fn Planner.explain_refusal(edit self, run: Size, wish: Wish) -> Refusal {
  if not @weekend.sets.any(set => can_do(set, Condition.on_arrival(set), wish.need)) {
    named = wish.need.set else return :no_suitable_set
    return :named_set_unsuitable(@weekend.sets[named].name)
  }

  var demands = @granted.with_run(run, wish), is_ruled_out = true
  for at, plan in reverse @weekend.plans {
    if not plan.is_protected { continue }
    demands.plans[at] = none
    answer = @fitter.fit(demands, @fit.drives)
    if answer is :fits(_) {
      return if is_ruled_out { :would_break_plan(plan.name) } else { :unexplained }
    }

    is_ruled_out = answer is :impossible
  }

  demands.has_hand_backs = false
  match @fitter.fit(demands, @fit.drives) {
    :fits(_) => if is_ruled_out { :would_break_hand_back } else { :unexplained }
    :impossible => :outranked
    :gave_up => :unexplained
  }
}

// One that wants the freshest set that it can get.
type Claimant = run(Size) | stint(plan: Size, stint: Size)

// This comes after the runs are admitted, so that nobody's fresher tires cost another's run.
fn Planner.share_fresh_tires(edit self) {
  for plan in 0..@weekend.plans.size {
    if @granted.plans[plan] is not none { @freshen_plan(plan) }
  }

  driven = turns_by_rank(@weekend).filter(turn => @is_in_fit(turn))
  for turn in driven.sorted_by(turn => not @weekend.runs[turn.run].is_required) {
    @freshen(:run(turn.run))
  }
}

fn Planner.freshen_plan(edit self, plan: Size) {
  for stint in 0..@weekend.plans[plan].stints.size { @freshen(:stint(plan, stint)) }
}

// Lowers the wear that the claimant starts with as far as it will go, and holds it there.
fn Planner.freshen(edit self, claimant: Claimant) {
  // A new set is often to be had, and asking for one saves the steps in between.
  if @start_wear(claimant) > 0 { _ = @ask(@granted_with_limit(claimant, 0)) }
  while @start_wear(claimant) > 0 {
    fresher = @start_wear(claimant) - Percent.units(1)
    if @ask(@granted_with_limit(claimant, fresher)) is not :granted { break }
  }

  @granted = @granted_with_limit(claimant, @start_wear(claimant))
}

fn Planner.granted_with_limit(self, claimant: Claimant, max_start_wear: Wear) -> Demands {
  match claimant {
    :run(run) => {
      [wish] = @granted.runs[run] else panic("only a run that has its choice is freshened")
      @granted.with_run(run, Wish { ..wish, need: Need { ..wish.need, max_start_wear } })
    }
    :stint(plan, stint) => {
      var stints = @granted.plans[plan] else panic("only a granted plan is freshened")
      stints[stint].max_start_wear = max_start_wear
      @granted.with_plan(plan, stints)
    }
  }
}

fn Planner.start_wear(self, claimant: Claimant) -> Percent {
  (given, run_count) = match claimant {
    :run(run) => (@fit.drives[run]?.set, run)
    :stint(plan, stint) => (@fit.stint_sets[plan].map(sets => sets[stint]), @weekend.runs.size)
  }

  set = given else panic("whatever is granted has a set")
  condition_after(@weekend, @fit.drives, set, run_count).wear
}

// A plan that isn't protected comes last, so it's kept only if that costs nobody a run or a
// fresher set. Returns the plans that the search gave up on.
fn Planner.keep_other_plans(edit self) -> List<Size> {
  var undecided = List<Size>()
  for at, plan in @weekend.plans {
    if plan.is_protected { continue }
    match @ask(@granted.with_plan(at, plan.stints)) {
      :granted => @freshen_plan(at)
      :impossible => {}
      :gave_up => undecided.push(at)
    }
  }

  undecided
}
