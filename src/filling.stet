// Answers the same question as packing.stet, by filling one set at a time.
//
// That search tries the same jobs on the sets in every order, unless the sets are exactly alike.
// This one remembers which duties were too much for the sets that were left, so it doesn't matter
// how the earlier sets shared the others. It suits a few runs, however much the sets and stints
// differ.
import ./budget { Budget }
import ./duties { Duty, Tread, can_stand_in, with_added }
import ./jobs { Job, Load }
import ./rivals { Rivals }
import ./weekend { TireSet, worn_out }

// Returns each set's load, or none if the jobs can't all be done. There's a due time for each set
// that has to go back.
pub fn pack(sets: [TireSet], jobs: [Job], due_times: [Size], edit budget: Budget) -> List<Load>? {
  var search = Search.new(sets, duties.list(jobs, due_times))
  everything: FirstSets = List.filled(search.duties.size, 0)
  if not search.rivals_have_sets(everything) or not search.has_room(0, everything) { return none }

  // Most duties fit almost anywhere, and a search would repeat each dead end for every way to place
  // them. So a duty is only searched for once it has failed to fit around those that were.
  while search.place_the_others() is some(misfit) {
    budget.spend(search.dead_end_cost)
    search.core.push(misfit)
    if not search.place_the_core(edit budget) { return none }
  }

  sets.map(set => {
    at = search.treads.find_where(tread => tread.id == set.id) else panic("each set has a tread")
    duties.jobs_of(search.loads[at], jobs)
  })
}

// For each duty, the first set that it may still go on, or none if it needs none.
type FirstSets = List<Size?>

type Search {
  treads: List<Tread>,  // In the order that they're filled.
  duties: List<Duty>,
  in_time_order: List<Duty>,
  suits: List<List<Bool>>,        // By duty and then by set.
  could_share: List<List<Bool>>,  // By both duties.
  rivals: List<Rivals>,
  core: List<Size> = [],  // The duties that are searched for, in the order that they joined.
  // For each set, parts of the core that are known to be too much for the sets from it on.
  too_much: List<Set<List<Size>>>,
  loads: List<List<Duty>>,
  dead_end_cost: Size,
}

fn Search.new(sets: [TireSet], take all: List<Duty>) -> Search {
  // The named sets and then the freshest come first, since the hardest duties can only have those.
  treads = sets
    .map(set => Tread.on_arrival(set))
    .sorted_by(tread => (not is_named(tread, all), tread.wear, -tread.laps_left))
  could_share = duties.sharing(all, treads)
  Search {
    in_time_order: all.sorted_by(duty => duty.time),
    suits: all.map(duty => treads.map(tread => tread.suits(duty))),
    rivals: rivals.groups(could_share, sets.size),
    too_much: List.filled(sets.size, Set()),
    loads: List.filled(sets.size, []),
    dead_end_cost: dead_end_cost(all),
    treads,
    duties: all,
    could_share,
  }
}

const many_runs = 20

// Each run may double the work, and with many, a search that isn't quick seldom ends. So each run
// past those doubles the cost of a dead end, as far as a Size allows.
fn dead_end_cost(all: [Duty]) -> Size {
  excess = all.count(duty => duty.kind is :run) - many_runs
  2.pow(excess.clamp(0, 56))
}

fn is_named(tread: Tread, all: [Duty]) -> Bool { all.any(duty => duty.set == tread.id) }

// Puts each duty that's outside the core on the most worn set that has room. Returns the first that
// finds none.
fn Search.place_the_others(edit self) -> Size? {
  for duty in @duties {
    if @core.has(duty.id) { continue }
    set = @last_with_room(duty) else return duty.id
    @loads[set] = with_added(@loads[set], duty)
  }

  none
}

fn Search.last_with_room(self, duty: Duty) -> Size? {
  for set, tread in reverse @treads {
    if tread.can_add(@loads[set], duty) { return set }
  }

  none
}

fn Search.place_the_core(edit self, edit budget: Budget) -> Bool {
  var first_sets: FirstSets = List.filled(@duties.size, none)
  for id in @core { first_sets[id] = 0 }
  for edit load in @loads { load.clear() }
  @fill_from(0, first_sets, edit budget)
}

// Fills this set and those after it. Returns false if they can't do all of the duties that are
// left.
fn Search.fill_from(edit self, set: Size, take first_sets: FirstSets, edit budget: Budget) -> Bool {
  left = @core.filter(id => first_sets[id] is not none)
  if left.is_empty() { return true }
  if set == @treads.size or not @has_room(set, first_sets) { return false }

  // What was too much while the core was smaller still is.
  if any count in 1..=left.size { @too_much[set].has(left[..count]) } { return false }

  if @fill(set, [], first_sets, [], edit budget) { return true }
  _ = @too_much[set].add(left)
  false
}

// Tries each duty that could join the set's load, and then going on without it. `refuted` has the
// duties that have led nowhere beside a part of that load.
fn Search.fill(
  edit self,
  set: Size,
  load: [Duty],
  take first_sets: FirstSets,
  take refuted: List<Size>,
  edit budget: Budget,
) -> Bool {
  for id in 0..@duties.size {
    if not @is_open(id, set, first_sets) { continue }
    if not @rivals_have_sets(first_sets) { return false }

    fuller = with_added(load, @duties[id])
    narrowed = @after_placing(id, set, fuller, copy first_sets)
    if @fill(set, fuller, narrowed, copy refuted, edit budget) { return true }

    budget.spend(@dead_end_cost)
    refuted.push(id)
    @close_alike(id, if load.is_empty() { @next_unlike(set) } else { set + 1 }, edit first_sets)
  }

  if refuted.any(id => @would_do_better(set, load, @duties[id])) { return false }
  if not @fill_from(set + 1, first_sets, edit budget) { return false }
  @loads[set] = copy load
  true
}

fn Search.is_open(self, id: Size, set: Size, first_sets: FirstSets) -> Bool {
  first_sets[id] is some(first) and first <= set and @suits[id][set]
}

fn Search.rivals_have_sets(edit self, first_sets: FirstSets) -> Bool {
  for edit group in @rivals {
    if not group.have_sets(@suits, first_sets) { return false }
  }

  true
}

// Closes the set to each duty that no longer fits beside its load.
fn Search.after_placing(
  self,
  placed: Size,
  set: Size,
  load: [Duty],
  take first_sets: FirstSets,
) -> FirstSets {
  first_sets[placed] = none
  for duty in @duties[placed + 1..] {
    if @is_open(duty.id, set, first_sets) and not @treads[set].can_add(load, duty) {
      first_sets[duty.id] = set + 1
    }
  }

  first_sets
}

// Once a duty has led nowhere on the sets before `next_set`, so would any duty like it.
fn Search.close_alike(self, failed: Size, next_set: Size, edit first_sets: FirstSets) {
  for id in failed..@duties.size {
    first = first_sets[id] else continue
    if id == failed or (@stands_in(id, failed) and @stands_in(failed, id)) {
      first_sets[id] = max(first, next_set)
    }
  }
}

// A duty that leads nowhere on an empty set does the same on those just like it, which come next.
fn Search.next_unlike(self, set: Size) -> Size {
  tread = @treads[set]
  if is_named(tread, @duties) { return set + 1 }
  set + @treads[set..].count(other => Tread { ..other, id: tread.id } == tread)
}

fn Search.stands_in(self, easy: Size, hard: Size) -> Bool {
  can_stand_in(@duties[easy], @duties[hard], @duties, @could_share[hard])
}

// Tests whether a refuted duty could join the load, or replace an easier one that joined it later.
// Any answer with this load would then give one with that duty, and there was none.
fn Search.would_do_better(self, set: Size, load: [Duty], refuted: Duty) -> Bool {
  @treads[set].can_add(load, refuted)
    or load.any(
      easy => easy.id > refuted.id
        and @stands_in(easy.id, refuted.id)
        and @treads[set].can_add(load.filter(duty => duty.id != easy.id), refuted)
    )
}

// Returns false if the duties that are left need more laps or tread than the sets from here on
// have. A stint is charged for all the wear that it doesn't allow the runs before it.
fn Search.has_room(self, set: Size, first_sets: FirstSets) -> Bool {
  left = @in_time_order.filter(duty => first_sets[duty.id] is not none)
  treads = @treads[set..]
  could_hold(treads.map(tread => tread.laps_left), left, duty => duty.laps)
    and could_hold(
      treads.map(tread => worn_out.units - tread.wear),
      left,
      duty => if duty.kind is :run { duty.wear } else { worn_out.units - duty.max_start_wear },
    )
}

// Goes through the weekend with the largest plan, and hands back the smallest rooms.
fn could_hold(take rooms: List<Int>, in_time_order: [Duty], size_of: fn(Duty) -> Int) -> Bool {
  var needed = 0, plans = Map<Size, Int>()
  for duty in in_time_order {
    match duty.kind {
      :run => needed += size_of(duty)
      :stint(plan) => plans.get_or_insert(plan, 0) += size_of(duty)
      :hand_back => {}
    }
  }

  needed += plans.values().max() else 0
  rooms.sort_by(room => -room)
  var room = rooms.sum()
  for duty in in_time_order {
    if needed > room { return false }
    match duty.kind {
      :run => needed -= size_of(duty)
      :stint(_) => break
      :hand_back => room -= rooms.pop() else return false
    }
  }

  true
}
