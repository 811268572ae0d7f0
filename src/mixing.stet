// Finds a choice for each run that has several, such that they all fit together. Only a required
// run that's still waiting for its turn has several.
part of fitting

// The wish that each run is tried with, or none for a run that's left out.
type Mix = List<Wish?>

// A run whose choice is up to the search.
type OpenRun {
  run: Size,
  wishes: List<Wish>,
  failures: Int = 0,  // How often none of its wishes has led anywhere.
}

fn Fitter.find_mix(
  edit self,
  edit question: Question,
  demands: Demands,
  earlier: [Drive?],
) -> Fit? {
  // One more demand seldom spoils the mix that fitted before it.
  var mix: Mix = demands.runs.map(wishes => wishes.first())
  for run, drive in earlier {
    if demands.runs[run].first_where(wish => wish.choice == drive?.choice) is some(wish) {
      mix[run] = wish
    }
  }

  if @fit_mix(edit question, demands, mix) is some(fit) { return fit }

  var open = List<OpenRun>()
  for run, wishes in demands.runs {
    if wishes.size < 2 { continue }
    open.push(OpenRun { run, wishes: least_demanding(wishes) })
    mix[run] = none
  }

  if open.is_empty() { return none }
  @complete_mix(edit question, demands, edit mix, edit open)
}

// Adds the open runs that the mix lacks, one at a time. Returns none, with the mix as it was, if
// they can't all be added.
fn Fitter.complete_mix(
  edit self,
  edit question: Question,
  demands: Demands,
  edit mix: Mix,
  edit open: List<OpenRun>,
) -> Fit? {
  fit = try @fit_mix(edit question, demands, mix)

  // Taking the run that has failed most saves meeting its dead end again under every mix of the
  // runs that have nothing to do with it.
  at = open.find_max_by(each => (mix[each.run] is none, each.failures)) else return fit
  run = open[at].run
  if mix[run] is not none { return fit }

  for wish in copy open[at].wishes {
    mix[run] = wish
    if @complete_mix(edit question, demands, edit mix, edit open) is some(whole) { return whole }
    question.budgets.main.spend()
  }

  mix[run] = none
  open[at].failures += 1
  none
}

// Leaves out each wish that asks for all that another does, since that one fits wherever it would.
fn least_demanding(wishes: [Wish]) -> List<Wish> {
  var kept = List<Wish>()
  for wish in wishes {
    if kept.any(other => asks_no_more(other.need, wish.need)) { continue }
    kept.retain(other => not asks_no_more(wish.need, other.need))
    kept.push(wish)
  }

  kept
}

fn asks_no_more(need: Need, other: Need) -> Bool {
  need.compound == other.compound
    and (need.set is none or need.set == other.set)
    and need.laps <= other.laps
    and need.wear <= other.wear
    and need.max_start_wear >= other.max_start_wear
}
