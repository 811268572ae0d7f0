// Matches spare sets to the hand-backs.
import ./allocation { condition_after }
import ./request { Percent }
import ./fitting { Fit }
import ./weekend { Weekend, worn_out }

// A set that no race plan counts on. One that has reached its lap limit counts as worn out.
pub data Spare { id: Size, compound: Size, wear: Percent = 0, last_session: Size = 0 }

// Returns each set's hand-back, or none for a set that's kept. The most worn sets go.
pub fn pick(weekend: Weekend, fit: Fit) -> List<Size?> {
  most_worn_first = spares(weekend, fit).sorted_by(spare => -spare.wear.units)
  var handed_back_at = List<Size?>.filled(weekend.sets.size, none)
  for at, taken in fill(weekend, most_worn_first) {
    for spare in taken { handed_back_at[spare.id] = at }
  }

  handed_back_at
}

// Returns each hand-back's sets. As many go as can, and those that are offered first are preferred.
pub fn fill(weekend: Weekend, offered: [Spare]) -> List<List<Spare>> {
  var picking = Picking { weekend, taken: List.filled(weekend.hand_backs.size, []) }
  for spare in offered {
    var is_visited = List.filled(weekend.hand_backs.size, false)
    _ = picking.find_place(spare, edit is_visited)
  }

  picking.taken
}

fn spares(weekend: Weekend, fit: Fit) -> List<Spare> {
  var sets = List<Spare>()
  for id, set in weekend.sets {
    end = condition_after(weekend, fit.drives, id, weekend.runs.size)
    wear = if end.laps == set.lap_limit { worn_out } else { end.wear }
    sets.push(Spare { id, compound: set.compound, wear })
  }

  for at, run in weekend.runs {
    drive = fit.drives[at] else continue
    sets[drive.set].last_session = run.session
  }

  sets.filter(set => not fit.stint_sets.any(plan => plan is some(ids) and ids.has(set.id)))
}

type Picking { weekend: read Weekend, taken: List<List<Spare>> }

fn Picking.can_take(self, at: Size, spare: Spare) -> Bool {
  due = @weekend.hand_backs[at]
  spare.last_session <= due.after_session and due.compounds.has(spare.compound)
}

// Puts the set in the earliest hand-back that has room, or else makes room by moving sets that were
// picked before. None of those is put out, so this finds a maximum matching.
fn Picking.find_place(edit self, spare: Spare, edit is_visited: List<Bool>) -> Bool {
  for at, due in @weekend.hand_backs {
    if @can_take(at, spare) and @taken[at].size < due.count {
      @taken[at].push(spare)
      return true
    }
  }

  for at in 0..@taken.size {
    if is_visited[at] or not @can_take(at, spare) { continue }
    is_visited[at] = true
    for slot in 0..@taken[at].size {
      if @find_place(@taken[at][slot], edit is_visited) {
        @taken[at][slot] = spare
        return true
      }
    }
  }

  false
}
