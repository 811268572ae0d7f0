// Packs the runs and stints of one compound onto that compound's sets. This is bin packing, so it
// takes a backtracking search.
//
// The search only leaves enough sets free for the hand-backs, and doesn't choose them. Any free set
// will do, so choosing would repeat each dead end for every choice.
//
// It places one job at a time. Where that's slow, fitting.stet turns to filling.stet.
import ./allocation { Condition, can_do }
import ./budget { Budget }
import ./jobs { Job, Load }
import ./weekend { Need, TireSet, worn_out }

// Returns each set's load, or none if the jobs can't all be done. There's a due time for each set
// that has to go back.
pub fn pack(sets: [TireSet], jobs: [Job], due_times: [Size], edit budget: Budget) -> List<Load>? {
  require due_times.is_sorted(), due_times.size <= sets.size

  hardest_first = jobs.sorted_by(job => ease(job))
  var search = Search {
    sets,
    jobs: hardest_first,
    due_times,
    runs_by_laps: largest_runs_first(hardest_first, need => need.laps),
    runs_by_wear: largest_runs_first(hardest_first, need => need.wear.units),
    loads: List.filled(sets.size, []),
    is_placed: List.filled(jobs.size, false),
    is_open: List.filled(jobs.size, List.filled(sets.size, true)),
    open_counts: List.filled(jobs.size, sets.size),
    failures: List.filled(jobs.size, 1),
    closed: [],
  }

  for set in 0..sets.size { search.close_misfits(set) }
  search.close_owed_sets()

  // Rivals aren't counted unless a set is named, since that's slow with hundreds of runs on a set.
  if jobs.any(job => job.need().set is not none) {
    if not search.place_named_runs() or not search.has_sets_for_rivals() { return none }
  }

  if search.place_the_rest(edit budget) { search.loads } else { none }
}

// Orders jobs from the hardest to place to the easiest.
fn ease(job: Job) -> (Int, Int, Int) {
  match job {
    :stint(_, _, need) => (0, need.max_start_wear.units, -need.wear.units)
    :run(_, need) => (1, need.max_start_wear.units, -need.wear.units)
  }
}

// The race comes after every run and hand-back.
fn time_of(job: Job) -> Int {
  if job is :run(time, _) { time } else { Int.max_value() }
}

// Tests whether two jobs need different sets, however little they wear them.
fn clash(a: Job, b: Job) -> Bool {
  a is :stint(plan, _, _) and b is :stint(other_plan, _, _) and plan == other_plan
}

// Tests whether two of the jobs could trade sets in any packing.
fn are_alike(a: Job, b: Job, jobs: [Job], due_times: [Size]) -> Bool {
  match (a, b) {
    (:stint(plan, _, need), :stint(other_plan, _, other_need)) =>
      plan == other_plan and need == other_need
    (:run(time, need), :run(other_time, other_need)) if time != other_time => need == other_need
      and not is_picky(need)
      and not order_matters(min(time, other_time), max(time, other_time), jobs, due_times)
    else => a == b
  }
}

// Tests whether a run asks for a fresher set than it needs in order to finish.
fn is_picky(need: Need) -> Bool { need.max_start_wear + need.wear < worn_out }

// Tests whether it matters to a job or a hand-back which of the two times a set is driven at.
fn order_matters(early: Size, late: Size, jobs: [Job], due_times: [Size]) -> Bool {
  due_times.any(due => early < due <= late)
    or jobs.any(job => job is :run(time, need) and early < time < late and is_picky(need))
}

// Only one plan is raced, so a stint leaves the set as it was for the stints of other plans.
fn can_carry(set: TireSet, load: [Job]) -> Bool {
  var condition = Condition.on_arrival(set)
  for job in load {
    match job {
      :run(_, need) => {
        if not can_do(set, condition, need) { return false }
        condition = condition.after(need)
      }
      :stint(_, _, need) => if not can_do(set, condition, need) { return false }
    }
  }

  true
}

type Search {
  sets: [TireSet],
  jobs: [Job],
  due_times: [Size],
  runs_by_laps: List<SizedRun>,
  runs_by_wear: List<SizedRun>,
  loads: List<Load>,
  is_placed: List<Bool>,
  is_open: List<List<Bool>>,  // By job and then by set, whether the job may still go there.
  open_counts: List<Int>,
  failures: List<Int>,  // One more than the number of times that each job has run out of sets.
  closed: List<(Size, Size)>,  // The jobs and sets that were closed, in order, for backtracking.
}

// These have one set each, so they take no search. Once they're placed, no named set has a load
// like another's, and so none is taken to be like another.
fn Search.place_named_runs(edit self) -> Bool {
  for job in 0..@jobs.size {
    if @jobs[job].need().set is none { continue }
    set = @is_open[job].find(true) else return false
    _ = @place(job, set)
  }

  true
}

// Returns the job's position in the set's load.
fn Search.place(edit self, job: Size, set: Size) -> Size {
  slot = @add_to_load(job, set)
  @is_placed[job] = true
  @close_misfits(set)
  @close_owed_sets()
  slot
}

// Returns false, with the loads as they were, if the jobs that are left can't all be placed. The
// caller then reopens what was closed on the way.
fn Search.place_the_rest(edit self, edit budget: Budget) -> Bool {
  job = @most_urgent_job() else return true
  if @open_counts[job] == 0 {
    @failures[job] += 1
    return false
  }

  if not @has_room() { return false }

  for set in @sets_to_try(job) {
    if not @is_open[job][set] { continue }
    mark = @closed.size
    slot = @place(job, set)
    if @place_the_rest(edit budget) { return true }

    budget.spend()
    @reopen(mark)
    @is_placed[job] = false
    _ = @loads[set].remove(slot)
    @close_alike(job, set)
  }

  false
}

// Favors the jobs that have few sets left, and those that have often run out of them.
fn Search.most_urgent_job(self) -> Size? {
  var best: Size? = none
  for job in 0..@jobs.size {
    if @is_placed[job] { continue }
    if best is not some(rival)
        or @open_counts[job] * @failures[rival] < @open_counts[rival] * @failures[job] {
      best = job
    }
  }

  best
}

// Puts the fullest sets first, which leaves the others whole.
fn Search.sets_to_try(self, job: Size) -> List<Size> {
  var sets = List<Size>()
  for set, is_open in @is_open[job] {
    if is_open { sets.push(set) }
  }

  sets.sort_by(set => -@committed(set).wear.units)
  sets
}

// Returns the most laps and wear that the set can end with, given its load so far.
fn Search.committed(self, set: Size) -> Condition {
  var before_race = Condition.on_arrival(@sets[set]), most = before_race
  for job in @loads[set] {
    match job {
      :run(_, need) => {
        before_race = before_race.after(need)
        most = before_race
      }
      :stint(_, _, need) => {
        end = before_race.after(need)
        most = Condition { laps: max(most.laps, end.laps), wear: max(most.wear, end.wear) }
      }
    }
  }

  most
}

// Returns the job's position in the set's load.
fn Search.add_to_load(edit self, job: Size, set: Size) -> Size {
  added = @jobs[job]
  slot = @loads[set].partition_point(other => time_of(other) <= time_of(added))
  @loads[set].insert(slot, added)
  slot
}

fn Search.fits(edit self, job: Size, set: Size) -> Bool {
  if @loads[set].any(other => clash(@jobs[job], other)) { return false }
  slot = @add_to_load(job, set)
  fits = can_carry(@sets[set], @loads[set])
  _ = @loads[set].remove(slot)
  fits
}

fn Search.close_misfits(edit self, set: Size) {
  for job in 0..@jobs.size {
    if not @is_placed[job] and @is_open[job][set] and not @fits(job, set) { @close(job, set) }
  }
}

// Once the sets that are free by a due time are only as many as must have gone back by then, no
// later job may take one.
fn Search.close_owed_sets(edit self) {
  for earlier, due in @due_times {
    if @due_times.get(earlier + 1) == due { continue }
    if @loads.count(load => is_free_by(load, due)) > earlier + 1 { continue }
    for set in 0..@sets.size {
      if is_free_by(@loads[set], due) { @close_from(due, set) }
    }
  }
}

fn is_free_by(load: Load, due: Size) -> Bool { load.last() is not some(job) or time_of(job) < due }

fn Search.close_from(edit self, time: Size, set: Size) {
  for job in 0..@jobs.size {
    if not @is_placed[job] and @is_open[job][set] and time_of(@jobs[job]) >= time {
      @close(job, set)
    }
  }
}

// Once a job has led nowhere on a set, so would a job like it, on any set like that one.
fn Search.close_alike(edit self, failed_job: Size, failed_set: Size) {
  for set in 0..@sets.size {
    if not @sets_are_alike(set, failed_set) { continue }
    for job in 0..@jobs.size {
      if not @is_placed[job]
          and @is_open[job][set]
          and are_alike(@jobs[job], @jobs[failed_job], @jobs, @due_times) {
        @close(job, set)
      }
    }
  }
}

fn Search.sets_are_alike(self, a: Size, b: Size) -> Bool {
  @loads[a] == @loads[b]
    and @sets[a].lap_limit == @sets[b].lap_limit
    and Condition.on_arrival(@sets[a]) == Condition.on_arrival(@sets[b])
}

fn Search.close(edit self, job: Size, set: Size) {
  @is_open[job][set] = false
  @open_counts[job] -= 1
  @closed.push((job, set))
}

fn Search.reopen(edit self, mark: Size) {
  for (job, set) in @closed[mark..] {
    @is_open[job][set] = true
    @open_counts[job] += 1
  }

  @closed.truncate(mark)
}

// A run's position among the jobs, and the laps or the wear that it uses.
type SizedRun { job: Size, size: Int }

fn largest_runs_first(jobs: [Job], size_of: fn(Need) -> Int) -> List<SizedRun> {
  var runs = List<SizedRun>()
  for at, job in jobs {
    if job is :run(_, need) { runs.push(SizedRun { job: at, size: size_of(need) }) }
  }

  runs.sorted_by(run => -run.size)
}

// The laps or the wear that a set has left, and how much of it the runs offered so far could use.
type Room {
  left: Int,
  run_count: Int = 0,
  usable: Int = 0,
  sums: u64 = 1,  // In a small room, bit n is set if some of those runs add up to n.
}

fn Room.offer(edit self, size: Int) {
  require 0 < size <= @left

  @run_count += 1
  if @left < 63 {
    @sums = (@sums | (@sums <<% u64(size))) & ((u64(1) << u64(@left + 1)) - 1)
    @usable = 63 - Int(@sums.leading_zeros())
  } else {
    @usable = min(@usable + size, @left)
  }
}

// Returns false if the runs that are left are plainly too many or too long. That rules out a tight
// packing without trying each arrangement of it.
fn Search.has_room(self) -> Bool {
  var laps = List<Room>(), wear = List<Room>()
  for at, set in @sets {
    end = @committed(at)
    laps.push(Room { left: set.lap_limit - end.laps })
    wear.push(Room { left: (worn_out - end.wear).units })
  }

  @could_hold(laps, @runs_by_laps) and @could_hold(wear, @runs_by_wear)
}

// Tests the largest run, then the largest two, and so on, by their number and by their total.
fn Search.could_hold(self, take rooms: List<Room>, runs: [SizedRun]) -> Bool {
  var run_count = 0, total = 0
  for run in runs {
    if @is_placed[run.job] { continue }
    run_count += 1
    total += run.size
    for set, is_open in @is_open[run.job] {
      if is_open { rooms[set].offer(run.size) }
    }

    if rooms.sum(room => room.usable) < total { return false }
    if rooms.sum(room => min(room.run_count, room.left / run.size)) < run_count { return false }
  }

  true
}

// Returns false if the jobs that are left plainly need more sets than the hand-backs leave them.
// Named sets are never alike, so the search would have to try those jobs on them in every order.
fn Search.has_sets_for_rivals(edit self) -> Bool {
  var left = List<Size>()
  for job, is_placed in @is_placed {
    if not is_placed { left.push(job) }
  }

  left.sort_by(job => @jobs[job].need().max_start_wear.units)
  if not @rivals_have_sets(left, 0, 0) { return false }
  for earlier, due in @due_times {
    if @due_times.get(earlier + 1) == due { continue }
    if not @rivals_have_sets(left, due, earlier + 1) { return false }
  }

  true
}

// Gathers some of the jobs from `time` on, of which no two could share a set. Each of these rivals
// needs a set of its own, besides the sets that are owed by then.
fn Search.rivals_have_sets(edit self, pickiest_first: [Size], time: Size, owed: Size) -> Bool {
  var rivals = List<Size>()
  var is_of_use = @loads.map(load => owed > 0 and is_free_by(load, time))
  for job in pickiest_first {
    if time_of(@jobs[job]) < time { continue }
    if rivals.any(rival => @could_share(job, rival)) { continue }
    rivals.push(job)
    for set, is_open in @is_open[job] {
      if is_open { is_of_use[set] = true }
    }

    if is_of_use.count(each => each) < rivals.size + owed { return false }
  }

  true
}

fn Search.could_share(edit self, job: Size, other: Size) -> Bool {
  for set in 0..@sets.size {
    if not @is_open[job][set] or not @is_open[other][set] { continue }
    slot = @add_to_load(other, set)
    fits = @fits(job, set)
    _ = @loads[set].remove(slot)
    if fits { return true }
  }

  false
}
