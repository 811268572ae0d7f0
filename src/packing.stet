// Packs the runs and stints of one compound onto that compound's sets. This is bin packing, so it
// takes a backtracking search.
//
// The search only leaves enough sets free for the hand-backs, and doesn't choose them. Any free set
// will do, so choosing would repeat each dead end for every choice.
//
// It places one job at a time. Where that's slow, searching.stet turns to filling.stet.
import ./budget { Budget }
import ./duties { Duty, Tread }
import ./jobs { Job, Load }
import ./rivals
import ./weekend { Need, TireSet, worn_out }

// Returns each set's load, or none if the jobs can't all be done. There's a due time for each set
// that has to go back.
pub fn pack(sets: [TireSet], jobs: [Job], due_times: [Size], edit budget: Budget) -> List<Load>? {
  require due_times.is_sorted(), due_times.size <= sets.size

  hardest_first = jobs.sorted_by(job => ease(job))
  var search = Search.new(sets, hardest_first, due_times)
  for set in 0..sets.size { search.close_misfits(set) }
  search.close_owed_sets()
  if not search.start_from_named_sets() { return none }
  if not search.place_the_rest(edit budget) { return none }
  search.loads.map(load => duties.jobs_of(load, hardest_first))
}

// Orders jobs from the hardest to place to the easiest.
fn ease(job: Job) -> (Int, Int, Int) {
  match job {
    :stint(_, _, need) => (0, need.max_start_wear.units, -need.wear.units)
    :run(_, need) => (1, need.max_start_wear.units, -need.wear.units)
  }
}

// How many sets must have gone back by a time, which counts as a duty's does.
type Due { time: Int, owed: Size }

fn dues_of(due_times: [Size]) -> List<Due> {
  var dues = List<Due>()
  for earlier, due in due_times {
    if due_times.get(earlier + 1) == due { continue }
    dues.push(Due { time: duties.time_of_hand_back(due), owed: earlier + 1 })
  }

  dues
}

type Search {
  sets: [TireSet],
  jobs: [Job],
  treads: List<Tread>,  // For each set, as it arrived.
  duties: List<Duty>,   // For each job.
  dues: List<Due>,
  runs_by_laps: List<SizedRun>,
  runs_by_wear: List<SizedRun>,
  loads: List<List<Duty>>,
  is_placed: List<Bool>,
  is_open: List<List<Bool>>,  // By job and then by set, whether the job may still go there.
  open_counts: List<Int>,
  failures: List<Int>,  // One more than the number of times that each job has run out of sets.
  closed: List<(Size, Size)>,  // The jobs and sets that were closed, in order, for backtracking.
}

fn Search.new(sets: [TireSet], jobs: [Job], due_times: [Size]) -> Search {
  Search {
    sets,
    jobs,
    treads: sets.map(set => Tread.on_arrival(set)),
    duties: duties.of_jobs(jobs),
    dues: dues_of(due_times),
    runs_by_laps: largest_runs_first(jobs, need => need.laps),
    runs_by_wear: largest_runs_first(jobs, need => need.wear.units),
    loads: List.filled(sets.size, []),
    is_placed: List.filled(jobs.size, false),
    is_open: List.filled(jobs.size, List.filled(sets.size, true)),
    open_counts: List.filled(jobs.size, sets.size),
    failures: List.filled(jobs.size, 1),
    closed: [],
  }
}

// Places the runs that name their sets, which takes no search. Returns false if they don't fit, or
// plainly leave too few sets for the rest.
//
// No named set then has a load like another's, so none is taken to be like another, and the search
// would try rivals on them in every order. That's why rivals are counted here. Where no set is
// named they aren't, since gathering them is slow with hundreds of runs on a set.
fn Search.start_from_named_sets(edit self) -> Bool {
  if @duties.all(duty => duty.set is none) { return true }
  for job in 0..@jobs.size {
    if @duties[job].set is none { continue }
    set = @is_open[job].find(true) else return false
    _ = @place(job, set)
  }

  from_the_start = Due { time: 0, owed: 0 }
  ([from_the_start] + @dues).all(due => @rivals_may_have_sets(due))
}

// Counts one group of rivals among the jobs that are left from that time on, the pickiest first.
fn Search.rivals_may_have_sets(edit self, due: Due) -> Bool {
  var left = List<Size>()
  for job, duty in @duties {
    if not @is_placed[job] and duty.time >= due.time { left.push(job) }
  }

  left.sort_by(job => @jobs[job].need().max_start_wear.units)
  pickiest = left.first() else return true
  group = rivals.gather(pickiest, left, (job, other) => @could_share(job, other))
  may_go_back = @loads.map(load => due.owed > 0 and is_free_by(load, due.time))
  rivals.may_have_sets(group, @is_open, due.owed, may_go_back)
}

fn Search.could_share(edit self, job: Size, other: Size) -> Bool {
  if duties.clash(@duties[job], @duties[other]) { return false }
  for set in 0..@sets.size {
    if not @is_open[job][set] or not @is_open[other][set] { continue }
    slot = duties.add(edit @loads[set], @duties[other])
    fits = @fits(job, set)
    _ = @loads[set].remove(slot)
    if fits { return true }
  }

  false
}

// Returns the job's position in the set's load.
fn Search.place(edit self, job: Size, set: Size) -> Size {
  slot = duties.add(edit @loads[set], @duties[job])
  @is_placed[job] = true
  @close_misfits(set)
  @close_owed_sets()
  slot
}

// Returns false, with the loads as they were, if the jobs that are left can't all be placed. The
// caller then reopens what was closed on the way.
fn Search.place_the_rest(edit self, edit budget: Budget) -> Bool {
  job = @most_urgent_job() else return true
  if @open_counts[job] == 0 {
    @failures[job] += 1
    return false
  }

  if not @has_room() { return false }

  for set in @sets_to_try(job) {
    if not @is_open[job][set] { continue }
    mark = @closed.size
    slot = @place(job, set)
    if @place_the_rest(edit budget) { return true }

    budget.spend()
    @reopen(mark)
    @is_placed[job] = false
    _ = @loads[set].remove(slot)
    @close_alike(job, set)
  }

  false
}

// Favors the jobs that have few sets left, and those that have often run out of them.
fn Search.most_urgent_job(self) -> Size? {
  var best: Size? = none
  for job in 0..@jobs.size {
    if @is_placed[job] { continue }
    if best is not some(rival)
        or @open_counts[job] * @failures[rival] < @open_counts[rival] * @failures[job] {
      best = job
    }
  }

  best
}

// Puts the fullest sets first, which leaves the others whole.
fn Search.sets_to_try(self, job: Size) -> List<Size> {
  var sets = List<Size>()
  for set, is_open in @is_open[job] {
    if is_open { sets.push(set) }
  }

  sets.sort_by(set => -@least_left(set).wear)
  sets
}

fn Search.least_left(self, set: Size) -> Tread { @treads[set].least_after(@loads[set]) }

fn Search.fits(self, job: Size, set: Size) -> Bool {
  @treads[set].can_add(@loads[set], @duties[job])
}

fn Search.close_misfits(edit self, set: Size) {
  for job in 0..@jobs.size {
    if not @is_placed[job] and @is_open[job][set] and not @fits(job, set) { @close(job, set) }
  }
}

// Once the sets that are free by a due time are only as many as must have gone back by then, no
// later job may take one.
fn Search.close_owed_sets(edit self) {
  for at in 0..@dues.size {
    due = @dues[at]
    if @loads.count(load => is_free_by(load, due.time)) > due.owed { continue }
    for set in 0..@sets.size {
      if is_free_by(@loads[set], due.time) { @close_from(due.time, set) }
    }
  }
}

fn is_free_by(load: [Duty], time: Int) -> Bool { load.last() is not some(duty) or duty.time < time }

fn Search.close_from(edit self, time: Int, set: Size) {
  for job in 0..@jobs.size {
    if not @is_placed[job] and @is_open[job][set] and @duties[job].time >= time { @close(job, set) }
  }
}

// Once a job has led nowhere on a set, so would a job like it, on any set like that one.
fn Search.close_alike(edit self, failed_job: Size, failed_set: Size) {
  for set in 0..@sets.size {
    if not @sets_are_alike(set, failed_set) { continue }
    for job in 0..@jobs.size {
      if not @is_placed[job] and @is_open[job][set] and @jobs_are_alike(job, failed_job) {
        @close(job, set)
      }
    }
  }
}

// Tests whether two of the jobs could trade sets in any packing.
//
// Filling takes more jobs and sets to be alike, since it goes by their duties and treads alone.
// That would be sound here too, but would change which packing is found within a budget.
fn Search.jobs_are_alike(self, a: Size, b: Size) -> Bool {
  if @duties[a].kind != @duties[b].kind or @jobs[a].need() != @jobs[b].need() { return false }
  (early, late) = (min(@duties[a].time, @duties[b].time), max(@duties[a].time, @duties[b].time))
  early == late or not (@duties[a].is_picky() or @order_matters(early, late))
}

// Tests whether it matters to a job or a hand-back which of the two times a set is driven at.
fn Search.order_matters(self, early: Int, late: Int) -> Bool {
  @dues.any(due => early < due.time < late)
    or @duties.any(duty => early < duty.time < late and duty.is_picky())
}

fn Search.sets_are_alike(self, a: Size, b: Size) -> Bool {
  @loads[a] == @loads[b]
    and @sets[a].lap_limit == @sets[b].lap_limit
    and @sets[a].laps_done == @sets[b].laps_done
    and @sets[a].wear == @sets[b].wear
}

fn Search.close(edit self, job: Size, set: Size) {
  @is_open[job][set] = false
  @open_counts[job] -= 1
  @closed.push((job, set))
}

fn Search.reopen(edit self, mark: Size) {
  for (job, set) in @closed[mark..] {
    @is_open[job][set] = true
    @open_counts[job] += 1
  }

  @closed.truncate(mark)
}

// A run's position among the jobs, and the laps or the wear that it uses.
type SizedRun { job: Size, size: Int }

fn largest_runs_first(jobs: [Job], size_of: fn(Need) -> Int) -> List<SizedRun> {
  var runs = List<SizedRun>()
  for at, job in jobs {
    if job is :run(_, need) { runs.push(SizedRun { job: at, size: size_of(need) }) }
  }

  runs.sorted_by(run => -run.size)
}

// The laps or the wear that a set has left, and how much of it the runs offered so far could use.
type Room {
  left: Int,
  run_count: Int = 0,
  usable: Int = 0,
  sums: u64 = 1,  // In a small room, bit n is set if some of those runs add up to n.
}

fn Room.offer(edit self, size: Int) {
  require 0 < size <= @left

  @run_count += 1
  if @left < 63 {
    @sums = (@sums | (@sums <<% u64(size))) & ((u64(1) << u64(@left + 1)) - 1)
    @usable = 63 - Int(@sums.leading_zeros())
  } else {
    @usable = min(@usable + size, @left)
  }
}

// Returns false if the runs that are left are plainly too many or too long. That rules out a tight
// packing without trying each arrangement of it. Filling has another `has_room`, since the sets
// that it has left are all empty, where these are partly loaded.
fn Search.has_room(self) -> Bool {
  var laps = List<Room>(), wear = List<Room>()
  for set in 0..@sets.size {
    least = @least_left(set)
    laps.push(Room { left: least.laps_left })
    wear.push(Room { left: worn_out.units - least.wear })
  }

  @could_hold(laps, @runs_by_laps) and @could_hold(wear, @runs_by_wear)
}

// Tests the largest run, then the largest two, and so on, by their number and by their total.
fn Search.could_hold(self, take rooms: List<Room>, runs: [SizedRun]) -> Bool {
  var run_count = 0, total = 0
  for run in runs {
    if @is_placed[run.job] { continue }
    run_count += 1
    total += run.size
    for set, is_open in @is_open[run.job] {
      if is_open { rooms[set].offer(run.size) }
    }

    if rooms.sum(room => room.usable) < total { return false }
    if rooms.sum(room => min(room.run_count, room.left / run.size)) < run_count { return false }
  }

  true
}
