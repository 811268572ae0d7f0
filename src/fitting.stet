// Decides whether some runs and race plans can all have tires, with every hand-back still met.
//
// Compounds affect each other only through the hand-backs. So this tries ways to share those out
// among the compounds, and packs each compound on its own.
import ./packing { Budget, GaveUp, Job, Load }
import ./weekend { Need, TireSet, Weekend }

// What has to fit. A run or a plan that's none is left out.
pub data Demands { runs: List<Need?>, plans: List<List<Need>?>, has_hand_backs: Bool = true }

pub fn Demands.nothing(weekend: Weekend) -> Demands {
  Demands {
    runs: List.filled(weekend.runs.size, none),
    plans: List.filled(weekend.plans.size, none),
  }
}

pub fn Demands.with_run(self, run: Size, need: Need) -> Demands {
  var more = self
  more.runs[run] = need
  more
}

pub fn Demands.with_plan(self, plan: Size, take stints: List<Need>) -> Demands {
  var more = self
  more.plans[plan] = stints
  more
}

// Sets for the demands, which leave enough others for the hand-backs.
pub data Fit { run_sets: List<Size?>, stint_sets: List<List<Size>?> }

pub type Answer = fits(Fit) | impossible | gave_up

// A number of sets for each hand-back.
type Counts = List<Int>

// One compound's sets, with their positions in the weekend.
type Stock {
  ids: List<Size>,
  sets: List<TireSet>,
  // Most questions leave most compounds as they were, so each packing is remembered, by its jobs
  // and then by its due times.
  packings: Map<List<Job>, Map<List<Size>, List<Load>?>> = Map(),
}

pub type Fitter {
  weekend: Weekend,
  max_dead_ends: Size,  // For each question.
  stocks: List<Stock>,
  due_times: List<Size>,
  pub readonly has_given_up: Bool = false,
}

pub fn Fitter.new(take weekend: Weekend, max_dead_ends: Size) -> Fitter {
  var stocks = List.filled(weekend.compounds.size, Stock { ids: [], sets: [] })
  for id, set in weekend.sets {
    stocks[set.compound].ids.push(id)
    stocks[set.compound].sets.push(set)
  }

  due_times: List<Size> =
    weekend.hand_backs.map(due => weekend.runs.count(run => run.session <= due.after_session))
  Fitter { weekend, max_dead_ends, stocks, due_times }
}

// The state of the search for one answer. Each list has an entry for each compound.
type Question {
  jobs: List<List<Job>>,
  shares: List<Counts>,
  // What was still owed each time that this compound and the later ones couldn't supply it.
  too_much: List<List<Counts>>,
  budget: Budget,
}

pub fn Fitter.fit(edit self, demands: Demands) -> Answer {
  @search(demands) catch GaveUp(_) {
    @has_given_up = true
    :gave_up
  }
}

fn Fitter.search(edit self, demands: Demands) -> Answer {
  owed = @weekend.hand_backs.map(due => if demands.has_hand_backs { Int(due.count) } else { 0 })
  var question = Question {
    jobs: jobs_by_compound(demands, @stocks.size),
    shares: List.filled(@stocks.size, List.filled(owed.size, 0)),
    too_much: List.filled(@stocks.size, []),
    budget: Budget { dead_ends: @max_dead_ends },
  }

  // A compound that fails with nothing to hand back would fail under every sharing.
  for compound in 0..@stocks.size {
    if @pack(edit question, compound) is none { return :impossible }
  }

  if not @share_out(edit question, 0, owed) { return :impossible }
  :fits(@fit_found(edit question, demands))
}

fn jobs_by_compound(demands: Demands, compound_count: Size) -> List<List<Job>> {
  var jobs = List.filled(compound_count, List<Job>())
  for time, run in demands.runs {
    if run is some(need) { jobs[need.compound].push(:run(time, need)) }
  }

  for plan, wanted in demands.plans {
    stints = wanted else continue
    for stint, need in stints { jobs[need.compound].push(:stint(plan, stint, need)) }
  }

  jobs
}

// Finds shares of what's owed for this compound and the later ones.
fn Fitter.share_out(edit self, edit question: Question, compound: Size, owed: Counts) -> Bool {
  if compound == @stocks.size { return owed.all(count => count == 0) }
  if question.too_much[compound].any(failed => is_at_most(failed, owed)) { return false }

  least = List.filled_by(owed.size, at => max(0, owed[at] - @supply(at, compound + 1)))
  if every at, count in least { count <= @own_supply(at, compound) } {
    question.shares[compound] = least
    if @raise_share(edit question, compound, 0, owed) { return true }
  }

  question.too_much[compound].push(owed)
  false
}

// Tries each share that adds to the compound's present one, from hand-back `at` on. The largest
// come first, since they leave the least to the later compounds.
fn Fitter.raise_share(
  edit self,
  edit question: Question,
  compound: Size,
  at: Size,
  owed: Counts,
) -> Bool {
  if @pack(edit question, compound) is none { return false }
  if at == owed.size {
    left = List.filled_by(owed.size, each => owed[each] - question.shares[compound][each])
    return @share_out(edit question, compound + 1, left)
  }

  least = question.shares[compound][at]
  for count in reverse least..=min(owed[at], @own_supply(at, compound)) {
    question.shares[compound][at] = count
    if @raise_share(edit question, compound, at + 1, owed) { return true }
    question.budget.spend()
  }

  false
}

fn is_at_most(a: Counts, b: Counts) -> Bool {
  every at, count in a { count <= b[at] }
}

// Counts the compound's sets that the hand-back would take.
fn Fitter.own_supply(self, hand_back: Size, compound: Size) -> Int {
  if @weekend.hand_backs[hand_back].compounds.has(compound) {
    @stocks[compound].sets.size
  } else {
    0
  }
}

// Counts the sets that the hand-back would take, of this compound and the later ones.
fn Fitter.supply(self, hand_back: Size, first_compound: Size) -> Int {
  var count = 0
  for compound in first_compound..@stocks.size { count += @own_supply(hand_back, compound) }
  count
}

// Packs the compound's jobs together with its present share of the hand-backs.
fn Fitter.pack(edit self, edit question: Question, compound: Size) -> List<Load>? {
  var due_times = List<Size>()
  for at, count in question.shares[compound] { due_times.grow_by(count, @due_times[at]) }

  edit stock = @stocks[compound]
  if due_times.size > stock.sets.size { return none }
  edit packings = stock.packings.get_or_insert(question.jobs[compound], Map())
  if packings.get(due_times) is some(known) { return known }
  loads = packing.pack(stock.sets, question.jobs[compound], due_times, edit question.budget)
  packings[due_times] = loads
  loads
}

fn Fitter.fit_found(edit self, edit question: Question, demands: Demands) -> Fit {
  var fit = Fit {
    run_sets: List.filled(demands.runs.size, none),
    stint_sets: demands.plans.map(plan => plan.map(stints => List.filled(stints.size, Size(0)))),
  }

  for compound in 0..@stocks.size {
    loads = @pack(edit question, compound) else panic("the search ended on shares that pack")
    for at, load in loads {
      set = @stocks[compound].ids[at]
      for job in load {
        match job {
          :run(time, _) => fit.run_sets[time] = set
          :stint(plan, stint, _) => {
            edit sets = fit.stint_sets[plan] else panic("a stint comes from a demanded plan")
            sets[stint] = set
          }
        }
      }
    }
  }

  fit
}
