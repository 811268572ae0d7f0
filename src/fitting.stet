// Decides whether some runs and race plans can all have tires, with every hand-back still met.
//
// Compounds affect each other only through the hand-backs. So this shares those out among the
// compounds by a matching, and packs each compound on its own. If one can't spare its share, it
// offers less to the next matching.
part mixing

import ./allocation { Drive }
import ./budget { GaveUp }
import ./hand_backs { Candidate }
import ./jobs { Job, Load }
import ./searching { Budgets }
import ./weekend { Need, TireSet, Weekend }

// One of a run's choices, and what it needs. That's a fresher set than was entered, once the run
// has been given one.
pub data Wish { choice: Size, need: Need }

// What has to fit. Any one of a run's wishes will do. A run without any is left out, and so is a
// plan that's none.
pub data Demands { runs: List<List<Wish>>, plans: List<List<Need>?>, has_hand_backs: Bool = true }

pub fn Demands.nothing(weekend: Weekend) -> Demands {
  Demands { runs: List.filled(weekend.runs.size, []), plans: List.filled(weekend.plans.size, none) }
}

pub fn Demands.with_run(self, run: Size, wish: Wish) -> Demands {
  var more = self
  more.runs[run] = [wish]
  more
}

pub fn Demands.with_plan(self, plan: Size, take stints: List<Need>) -> Demands {
  var more = self
  more.plans[plan] = stints
  more
}

// Sets for the demands, which leave enough others for the hand-backs.
pub data Fit { drives: List<Drive?>, stint_sets: List<List<Size>?> }

pub type Answer = fits(Fit) | impossible | gave_up

// For each set that a compound hands back, the session that it goes after, earliest first.
type Share = List<Size>

// For each of a compound's sets, the first session that it may go back after, earliest first. It
// says how many sets may go by when, and the packing decides which.
type Offer = List<Size>

// One compound's sets.
type Stock {
  sets: List<TireSet>,
  // Most questions leave most compounds as they were, so each packing is remembered, by its jobs
  // and then by its due times.
  packings: Map<List<Job>, Map<List<Size>, List<Load>?>> = Map(),
}

pub type Fitter {
  weekend: Weekend,
  max_dead_ends: Size,  // What each of a question's two budgets starts with.
  stocks: List<Stock>,
  end_times: List<Size>,  // For each session.
  pub readonly has_given_up: Bool = false,
}

pub fn Fitter.new(take weekend: Weekend, max_dead_ends: Size) -> Fitter {
  var stocks = List.filled(weekend.compounds.size, Stock { sets: [] })
  for set in weekend.sets { stocks[set.compound].sets.push(set) }

  end_times: List<Size> =
    List.filled_by(weekend.sessions.size, at => weekend.runs.count(run => run.session <= at))
  Fitter { weekend, max_dead_ends, stocks, end_times }
}

// The state of the search for one answer. The jobs, by compound, are those of the mix that's being
// tried.
type Question { jobs: List<List<Job>> = [], budgets: Budgets }

// `earlier` has the choices of a fit for similar demands, which are tried first.
pub fn Fitter.fit(edit self, demands: Demands, earlier: [Drive?] = []) -> Answer {
  var question = Question { budgets: Budgets.new(@max_dead_ends) }
  found = @find_mix(edit question, demands, earlier) catch GaveUp(_) {
    @has_given_up = true
    return :gave_up
  }

  if found is some(fit) { :fits(fit) } else { :impossible }
}

fn Fitter.fit_mix(edit self, edit question: Question, demands: Demands, mix: Mix) -> Fit? {
  question.jobs = jobs_by_compound(demands, mix, @stocks.size)

  // A compound that fails with nothing to hand back would fail under every sharing.
  var shares = List.filled(@stocks.size, Share())
  if @first_overdrawn(edit question, shares) is not none { return none }
  if demands.has_hand_backs { shares = try @share_out(edit question) }
  @fit_found(edit question, demands, mix, shares)
}

fn jobs_by_compound(demands: Demands, mix: Mix, compound_count: Size) -> List<List<Job>> {
  var jobs = List.filled(compound_count, List<Job>())
  for time, run in mix {
    if run is some(wish) { jobs[wish.need.compound].push(:run(time, wish.need)) }
  }

  for plan, wanted in demands.plans {
    stints = wanted else continue
    for stint, need in stints { jobs[need.compound].push(:stint(plan, stint, need)) }
  }

  jobs
}

// Returns shares that meet the hand-backs and that every compound can spare, if there are any.
fn Fitter.share_out(edit self, edit question: Question) -> List<Share>? {
  var untried: List<List<Offer>> = [@stocks.map(stock => List.filled(stock.sets.size, Size(0)))]
  while untried.pop() is some(offers) {
    shares = @shares_within(question, offers) else continue
    compound = @first_overdrawn(edit question, shares) else return shares
    question.budgets.main.spend()

    too_much = @loosen(edit question, compound, shares[compound])
    for offer in offers_short_of(too_much, offers[compound]) {
      var fewer = offers
      fewer[compound] = offer
      untried.push(fewer)
    }
  }

  none
}

// One entry of a compound's offer. The shortfall is how many more jobs than sets the compound has,
// once it has given up the entries before this one.
type Offered { candidate: Candidate, shortfall: Int }

// Meets the hand-backs from the offers, if they're enough.
fn Fitter.shares_within(self, question: Question, offers: [Offer]) -> List<Share>? {
  var offered = List<Offered>()
  for compound, offer in offers {
    for earlier, free_after in offer {
      shortfall = question.jobs[compound].size - (offer.size - earlier)
      offered.push(Offered { candidate: Candidate { compound, free_after }, shortfall })
    }
  }

  // A compound is likelier to spare a set, the more it would have left for its jobs.
  offered.sort_by(entry => entry.shortfall)
  candidates = offered.map(entry => entry.candidate)

  var shares = List.filled(offers.size, Share())
  for at, taken in hand_backs.fill(@weekend, candidates) {
    due = @weekend.hand_backs[at]
    if taken.size < due.count { return none }
    for position in taken {
      shares[candidates[position].compound].push(due.after_session)
    }
  }

  shares
}

// Finds a compound that can't spare its share.
fn Fitter.first_overdrawn(edit self, edit question: Question, shares: [Share]) -> Size? {
  for compound, share in shares {
    if @pack(edit question, compound, share) is none { return compound }
  }

  none
}

// Returns a share with fewer or later sets that the compound still can't spare, so that one dead
// end rules out many shares.
fn Fitter.loosen(edit self, edit question: Question, compound: Size, take share: Share) -> Share {
  for at in reverse 0..share.size {
    var looser = share
    if share.get(at + 1) is some(next) { looser[at] = next } else { looser.truncate(at) }
    if @pack(edit question, compound, looser) is none { share = looser }
  }

  share
}

// A share that can be spared has fewer sets due than `too_much` by the end of some session. This
// returns the offer as it's cut back for each such session.
fn offers_short_of(too_much: Share, offer: Offer) -> List<Offer> {
  var offers = List<Offer>()
  for at, session in too_much {
    if too_much.get(at + 1) == session { continue }
    var less = offer
    for edit first in less[at..] { first = max(first, session + 1) }
    offers.push(less)
  }

  offers
}

// Packs the compound's jobs together with a share of the hand-backs.
fn Fitter.pack(edit self, edit question: Question, compound: Size, share: Share) -> List<Load>? {
  due_times = share.map(session => @end_times[session])
  edit stock = @stocks[compound]
  edit packings = stock.packings.get_or_insert(question.jobs[compound], Map())
  if packings.get(due_times) is some(known) { return known }
  loads = searching.pack(stock.sets, question.jobs[compound], due_times, edit question.budgets)
  packings[due_times] = loads
  loads
}

fn Fitter.fit_found(
  edit self,
  edit question: Question,
  demands: Demands,
  mix: Mix,
  shares: [Share],
) -> Fit {
  var fit = Fit {
    drives: List.filled(demands.runs.size, none),
    stint_sets: demands.plans.map(plan => plan.map(stints => List.filled(stints.size, Size(0)))),
  }

  for compound, share in shares {
    loads = @pack(edit question, compound, share) else panic("the search ended on shares that pack")
    for at, load in loads {
      set = @stocks[compound].sets[at].id
      for job in load {
        match job {
          :run(time, _) =>
            fit.drives[time] = mix[time].map(wish => Drive { choice: wish.choice, set })
          :stint(plan, stint, _) => {
            edit sets = fit.stint_sets[plan] else panic("a stint comes from a demanded plan")
            sets[stint] = set
          }
        }
      }
    }
  }

  fit
}
