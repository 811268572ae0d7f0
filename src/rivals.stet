// Tests whether duties that each need a set of their own can all have one. That takes only a
// matching, where a search would try them on the sets in every order.

// Duties of which no two could share a set, and the sets that they were last matched with.
pub type Rivals {
  duties: List<Size>,
  matches: List<Size?>,  // For each of those duties, its set.
  holders: List<Size?>,  // For each set, its duty's position among them.
}

// Grows a group from each duty, taking the others in order. `could_share` is by both duties.
pub fn groups(could_share: [List<Bool>], set_count: Size) -> List<Rivals> {
  var found = Set<List<Size>>()
  for first in 0..could_share.size {
    var duties: List<Size> = [first]
    for other, shares in could_share {
      if other != first and not duties.any(duty => shares[duty]) { duties.push(other) }
    }

    _ = found.add(duties.sorted())
  }

  found.map(duties => Rivals {
    duties,
    matches: List.filled(duties.size, none),
    holders: List.filled(set_count, none),
  })
}

// `suits` is by duty and then by set. A duty may take no set before its entry in `first_sets`, and
// needs none if that's none. Little changes between calls, so this mends the last matching.
pub fn Rivals.have_sets(edit self, suits: [List<Bool>], first_sets: [Size?]) -> Bool {
  for at, duty in @duties {
    set = @matches[at] else continue
    if first_sets[duty] is some(first) and first <= set { continue }
    @matches[at] = none
    @holders[set] = none
  }

  for at in 0..@duties.size {
    if @matches[at] is not none or first_sets[@duties[at]] is none { continue }
    var is_visited = List.filled(@holders.size, false)
    if not @find_set(at, suits, first_sets, edit is_visited) { return false }
  }

  true
}

// Moves other duties if it has to. It prefers the last sets, which stay open the longest.
fn Rivals.find_set(
  edit self,
  at: Size,
  suits: [List<Bool>],
  first_sets: [Size?],
  edit is_visited: List<Bool>,
) -> Bool {
  duty = @duties[at]
  first = first_sets[duty] else panic("only a duty that needs a set is matched")
  for set in reverse first..@holders.size {
    if is_visited[set] or not suits[duty][set] { continue }
    is_visited[set] = true
    if @holders[set] is not some(holder) or @find_set(holder, suits, first_sets, edit is_visited) {
      @holders[set] = at
      @matches[at] = set
      return true
    }
  }

  false
}
