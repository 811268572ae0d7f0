// One compound's runs, stints and hand-backs in one form, as filling.stet takes them, and what each
// asks of a set. Wear is in thousandths of a percent.
import ./jobs { Job }
import ./weekend { Need, TireSet, worn_out }

pub type Kind = run | stint(plan: Size) | hand_back

// A set's duties are done in the order of their times.
pub data Duty {
  id: Size = 0,  // Its position in the list.
  kind: Kind,
  job: Size? = none,  // Its position among the jobs, unless it's a hand-back.
  time: Int,
  set: Size? = none,
  laps: Int = 0,
  wear: Int = 0,
  max_start_wear: Int = worn_out.units,  // This is low enough to finish on, too.
}

// Lists the hardest to place first.
pub fn list(jobs: [Job], due_times: [Size]) -> List<Duty> {
  // A hand-back comes just before the run that has its time.
  var duties = due_times.map(due => Duty { kind: :hand_back, time: 2 * due })
  for at, job in jobs {
    duties.push(match job {
      :run(time, need) => duty_of(:run, at, 2 * time + 1, need)
      :stint(plan, _, need) => duty_of(:stint(plan), at, Int.max_value(), need)
    })
  }

  // An early hand-back leaves a set the least to do, and so does a late run.
  duties.sort_by(duty => {
    urgency = if duty.kind is :hand_back { duty.time } else { -duty.time }
    (duty.set is none, duty.max_start_wear, -duty.laps, urgency)
  })

  List.filled_by(duties.size, id => Duty { ..duties[id], id })
}

fn duty_of(kind: Kind, job: Size, time: Int, need: Need) -> Duty {
  Duty {
    kind,
    job,
    time,
    set: need.set,
    laps: need.laps,
    wear: need.wear.units,
    max_start_wear: min(need.max_start_wear, worn_out - need.wear).units,
  }
}

// Tests whether it asks for a fresher set than it needs in order to finish.
fn Duty.is_picky(self) -> Bool { @max_start_wear + @wear < worn_out.units }

// Tests whether two duties need different sets, however little they wear them.
fn clash(a: Duty, b: Duty) -> Bool {
  (a.kind is :hand_back and a.time <= b.time)
    or (b.kind is :hand_back and b.time <= a.time)
    or (a.kind is :stint(_) and a.kind == b.kind)
}

// What a set has left.
pub data Tread { id: Size, laps_left: Int, wear: Int }

pub fn Tread.on_arrival(set: TireSet) -> Tread {
  Tread { id: set.id, laps_left: set.lap_limit - set.laps_done, wear: set.wear.units }
}

pub fn Tread.suits(self, duty: Duty) -> Bool {
  duty.laps <= @laps_left and @wear <= duty.max_start_wear and (duty.set is none or duty.set == @id)
}

// Only one plan is raced, so a stint leaves the set as it was for the stints of other plans.
fn Tread.after(self, duty: Duty) -> Tread {
  if duty.kind is not :run { return self }
  Tread { ..self, laps_left: @laps_left - duty.laps, wear: @wear + duty.wear }
}

// Tests whether the set could do one more duty beside its load, which is in time order.
pub fn Tread.can_add(self, load: [Duty], added: Duty) -> Bool {
  var tread = self, is_done = false
  for duty in load {
    if clash(duty, added) { return false }
    if not is_done and added.time < duty.time {
      if not tread.suits(added) { return false }
      tread = tread.after(added)
      is_done = true
    }

    if not tread.suits(duty) { return false }
    tread = tread.after(duty)
  }

  is_done or tread.suits(added)
}

pub fn with_added(load: [Duty], added: Duty) -> List<Duty> {
  var fuller = copy load
  fuller.insert(load.partition_point(duty => duty.time <= added.time), added)
  fuller
}

// By both duties, whether any of the sets could do the two.
pub fn sharing(duties: [Duty], treads: [Tread]) -> List<List<Bool>> {
  duties.map(duty => duties.map(other => treads.any(tread => tread.can_add([duty], other))))
}

// Tests whether `easy` could take the place of `hard` in any load. `could_share` is `hard`'s row of
// the sharing.
pub fn can_stand_in(easy: Duty, hard: Duty, duties: [Duty], could_share: [Bool]) -> Bool {
  if easy.kind != hard.kind
      or (easy.set is not none and easy.set != hard.set)
      or easy.laps > hard.laps
      or easy.max_start_wear < hard.max_start_wear {
    return false
  }

  match easy.kind {
    :stint(_) => true
    :hand_back => easy.time >= hard.time
    :run => easy.wear <= hard.wear
      and every at, other in duties { not (could_share[at] and minds_trade(other, easy, hard)) }
  }
}

// Tests whether it matters that `other` would come on the other side of the set's run.
fn minds_trade(other: Duty, easy: Duty, hard: Duty) -> Bool {
  (easy.time < other.time < hard.time and other.is_picky())
    or (hard.time < other.time < easy.time and (other.kind is :hand_back or easy.is_picky()))
}
