// Chooses which search packs a compound. Packing job by job is best for many runs, and filling set
// by set is best for sets that differ and for long plans. We can't tell in advance, so there are up
// to three steps, and the first that doesn't give up has the answer:
//
// 1. A short trial of packing, which settles most compounds.
// 2. Filling.
// 3. Packing again from the start, with all that's left of the main budget.
//
// If the main budget is no more than the trial would get, there's only step 3.
import ./budget { Budget, GaveUp }
import ./filling
import ./jobs { Job, Load }
import ./packing
import ./weekend { TireSet }

// What one question may still spend, over all of the packings that it takes. The main budget pays
// for packing, and for fitting.stet's tries at mixes and shares. Filling has its own, so that what
// it wastes doesn't make the rest give up.
pub data Budgets { main: Budget, filling: Budget }

pub fn Budgets.new(max_dead_ends: Size) -> Budgets {
  whole = Budget { dead_ends: max_dead_ends }
  Budgets { main: whole, filling: whole }
}

// Most packings take fewer dead ends than this.
const few_dead_ends = 100

// A search that's settled has each set's load, or none if the jobs can't all be done.
type Attempt = settled(List<Load>?) | gave_up

// Returns each set's load, or none if the jobs can't all be done. Fails with `GaveUp` if step 3
// does.
pub fn pack(sets: [TireSet], jobs: [Job], due_times: [Size], edit budgets: Budgets) -> List<Load>? {
  // Backing out of one dead end may cost one for each job.
  trial_size: Size = max(few_dead_ends, jobs.size)
  if budgets.main.dead_ends > trial_size {
    var trial = Budget { dead_ends: trial_size }
    var outcome = attempt(() => packing.pack(sets, jobs, due_times, edit trial))
    if outcome is :gave_up {
      outcome = attempt(() => filling.pack(sets, jobs, due_times, edit budgets.filling))
    }

    // Step 3 repeats the trial's dead ends, so the trial is only charged if that step isn't needed.
    if take outcome is :settled(loads) {
      budgets.main.dead_ends -= trial_size - trial.dead_ends
      return loads
    }
  }

  packing.pack(sets, jobs, due_times, edit budgets.main)
}

fn attempt(search: fn() -> List<Load>? fails GaveUp) -> Attempt {
  Attempt.settled(search()) catch GaveUp(_) { :gave_up }
}
