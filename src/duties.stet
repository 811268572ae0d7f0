// The rules for what a set can carry, which packing.stet and filling.stet both search by.
//
// A Job says what was asked, and fitting.stet remembers its packings by that. A Duty is the same
// thing worked out for speed: a search tests one in its innermost loop, so it's plain numbers, with
// the limits on wear folded into one. A hand-back can be a duty too. Wear is in thousandths of a
// percent.
import ./jobs { Job, Load }
import ./weekend { Need, TireSet, worn_out }

pub type Kind = run | stint(plan: Size) | hand_back

// A set's duties are done in the order of their times.
pub data Duty {
  id: Size = 0,  // Its position in what `list` returns.
  kind: Kind,
  job: Size? = none,  // Its position among the jobs, unless it's a hand-back.
  time: Int,
  set: Size? = none,
  laps: Int = 0,
  wear: Int = 0,
  max_start_wear: Int = worn_out.units,  // This is low enough to finish on, too.
}

// Returns each job's duty, in the same order.
pub fn of_jobs(jobs: [Job]) -> List<Duty> {
  List.filled_by(jobs.size, at => match jobs[at] {
    :run(time, need) => duty_of(:run, at, 2 * time + 1, need)
    :stint(plan, _, need) => duty_of(:stint(plan), at, Int.max_value(), need)
  })
}

// A hand-back comes just before the run that has its due time, and the race comes after them all.
pub fn time_of_hand_back(due: Size) -> Int { 2 * due }

// Lists the jobs and the hand-backs together, as filling takes them: the hardest to place first.
pub fn list(jobs: [Job], due_times: [Size]) -> List<Duty> {
  var duties = of_jobs(jobs)
  for due in due_times {
    duties.push(Duty { kind: :hand_back, time: time_of_hand_back(due) })
  }

  // An early hand-back leaves a set the least to do, and so does a late run.
  duties.sort_by(duty => {
    urgency = if duty.kind is :hand_back { duty.time } else { -duty.time }
    (duty.set is none, duty.max_start_wear, -duty.laps, urgency)
  })

  List.filled_by(duties.size, id => Duty { ..duties[id], id })
}

fn duty_of(kind: Kind, job: Size, time: Int, need: Need) -> Duty {
  Duty {
    kind,
    job,
    time,
    set: need.set,
    laps: need.laps,
    wear: need.wear.units,
    max_start_wear: min(need.max_start_wear, worn_out - need.wear).units,
  }
}

// Returns the jobs that a set's duties were made from.
pub fn jobs_of(load: [Duty], jobs: [Job]) -> Load {
  load.filter_map(duty => duty.job.map(job => jobs[job]))
}

// Tests whether it asks for a fresher set than it needs in order to finish.
pub fn Duty.is_picky(self) -> Bool { @max_start_wear + @wear < worn_out.units }

// Tests whether two duties need different sets, however little they wear them.
pub fn clash(a: Duty, b: Duty) -> Bool {
  (a.kind is :hand_back and a.time <= b.time)
    or (b.kind is :hand_back and b.time <= a.time)
    or (a.kind is :stint(_) and a.kind == b.kind)
}

// What a set has left.
pub data Tread { id: Size, laps_left: Int, wear: Int }

pub fn Tread.on_arrival(set: TireSet) -> Tread {
  Tread { id: set.id, laps_left: set.lap_limit - set.laps_done, wear: set.wear.units }
}

pub fn Tread.suits(self, duty: Duty) -> Bool {
  duty.laps <= @laps_left and @wear <= duty.max_start_wear and (duty.set is none or duty.set == @id)
}

// Only one plan is raced, so a stint leaves the set as it was for the stints of other plans.
fn Tread.after(self, duty: Duty) -> Tread {
  if duty.kind is not :run { return self }
  Tread { ..self, laps_left: @laps_left - duty.laps, wear: @wear + duty.wear }
}

// Returns the least that the set can have left once its load is done, whichever plan is raced.
pub fn Tread.least_after(self, load: [Duty]) -> Tread {
  var tread = self, least = self
  for duty in load {
    least.laps_left = min(least.laps_left, tread.laps_left - duty.laps)
    least.wear = max(least.wear, tread.wear + duty.wear)
    tread = tread.after(duty)
  }

  least
}

// Tests whether the set could do one more duty beside its load, which is in time order.
pub fn Tread.can_add(self, load: [Duty], added: Duty) -> Bool {
  var tread = self, is_done = false
  for duty in load {
    if clash(duty, added) { return false }
    if not is_done and added.time < duty.time {
      if not tread.suits(added) { return false }
      tread = tread.after(added)
      is_done = true
    }

    if not tread.suits(duty) { return false }
    tread = tread.after(duty)
  }

  is_done or tread.suits(added)
}

// Returns the duty's position in the load, which stays in time order.
pub fn add(edit load: List<Duty>, added: Duty) -> Size {
  slot = load.partition_point(duty => duty.time <= added.time)
  load.insert(slot, added)
  slot
}

pub fn with_added(load: [Duty], added: Duty) -> List<Duty> {
  var fuller = copy load
  _ = add(edit fuller, added)
  fuller
}

// By both duties, whether any of the sets could do the two.
pub fn sharing(duties: [Duty], treads: [Tread]) -> List<List<Bool>> {
  duties.map(duty => duties.map(other => treads.any(tread => tread.can_add([duty], other))))
}

// Tests whether `easy` could take the place of `hard` in any load. `could_share` is `hard`'s row of
// the sharing.
pub fn can_stand_in(easy: Duty, hard: Duty, duties: [Duty], could_share: [Bool]) -> Bool {
  if easy.kind != hard.kind
      or (easy.set is not none and easy.set != hard.set)
      or easy.laps > hard.laps
      or easy.max_start_wear < hard.max_start_wear {
    return false
  }

  match easy.kind {
    :stint(_) => true
    :hand_back => easy.time >= hard.time
    :run => easy.wear <= hard.wear
      and every at, other in duties { not (could_share[at] and minds_trade(other, easy, hard)) }
  }
}

// Tests whether it matters that `other` would come on the other side of the set's run.
fn minds_trade(other: Duty, easy: Duty, hard: Duty) -> Bool {
  (easy.time < other.time < hard.time and other.is_picky())
    or (hard.time < other.time < easy.time and (other.kind is :hand_back or easy.is_picky()))
}
