// Matches sets to the hand-backs.
import ./allocation { Drive, condition_after }
import ./request { Percent }
import ./weekend { Weekend, worn_out }

// All that a hand-back asks about a set: its compound, and the first session that it may go after.
pub data Candidate { compound: Size, free_after: Size }

// Returns each set's hand-back, or none for a set that's kept. The most worn sets go, of those that
// no race plan counts on.
pub fn pick(weekend: Weekend, drives: [Drive?], stint_sets: [List<Size>?]) -> List<Size?> {
  var by_set = weekend.sets.map(set => Candidate { compound: set.compound, free_after: 0 })
  for at, run in weekend.runs {
    drive = drives[at] else continue
    by_set[drive.set].free_after = run.session
  }

  counted_wear = List.filled_by(weekend.sets.size, set => wear_that_counts(weekend, drives, set))
  var free: List<Size> = weekend.sets.map(set => set.id)
  free.retain(set => not stint_sets.any(plan => plan is some(sets) and sets.has(set)))
  free.sort_by(set => -counted_wear[set].units)

  var handed_back_at = List<Size?>.filled(weekend.sets.size, none)
  for at, taken in fill(weekend, free.map(set => by_set[set])) {
    for position in taken { handed_back_at[free[position]] = at }
  }

  handed_back_at
}

// A set that has reached its lap limit is of no more use, so it counts as worn out.
fn wear_that_counts(weekend: Weekend, drives: [Drive?], set: Size) -> Percent {
  end = condition_after(weekend, drives, set, weekend.runs.size)
  if end.laps == weekend.sets[set].lap_limit { worn_out } else { end.wear }
}

// Returns the candidates that each hand-back takes, by their positions. As many go as can, and the
// first are preferred.
pub fn fill(weekend: Weekend, candidates: [Candidate]) -> List<List<Size>> {
  var picking = Picking { weekend, candidates, taken: List.filled(weekend.hand_backs.size, []) }
  for candidate in 0..candidates.size {
    var is_visited = List.filled(weekend.hand_backs.size, false)
    _ = picking.find_place(candidate, edit is_visited)
  }

  picking.taken
}

type Picking { weekend: read Weekend, candidates: [Candidate], taken: List<List<Size>> }

fn Picking.can_take(self, at: Size, candidate: Size) -> Bool {
  due = @weekend.hand_backs[at]
  set = @candidates[candidate]
  set.free_after <= due.after_session and due.compounds.has(set.compound)
}

// Puts the set in the earliest hand-back that has room, or else makes room by moving sets that were
// picked before. None of those is put out, so this finds a maximum matching.
fn Picking.find_place(edit self, candidate: Size, edit is_visited: List<Bool>) -> Bool {
  for at, due in @weekend.hand_backs {
    if @can_take(at, candidate) and @taken[at].size < due.count {
      @taken[at].push(candidate)
      return true
    }
  }

  for at in 0..@taken.size {
    if is_visited[at] or not @can_take(at, candidate) { continue }
    is_visited[at] = true
    for slot in 0..@taken[at].size {
      if @find_place(@taken[at][slot], edit is_visited) {
        @taken[at][slot] = candidate
        return true
      }
    }
  }

  false
}
