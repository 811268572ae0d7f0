// Rivals are duties of which no two could share a set, so each needs one of its own. If they can't
// all have one, this finds that out at once, where a search would try them on the sets in every
// order.
//
// There are two tests, for speed. Filling asks at every step, so it keeps its groups, and mends a
// matching for each. Packing asks only before it starts, so it makes a quick count, which can miss
// a shortage that a matching would find. Giving packing the matching would change where it gives
// up, and so the answers at a low limit.

// Grows a group of rivals from one duty, taking the others in order.
pub fn gather(first: Size, candidates: [Size], could_share: fn(Size, Size) -> Bool) -> List<Size> {
  var group: List<Size> = [first]
  for other in candidates {
    if other != first and not group.any(rival => could_share(other, rival)) { group.push(other) }
  }

  group
}

// Returns false if the first few of the group, and the sets that are `owed`, outnumber the sets of
// use to them. `suits` is by duty and then by set, and `may_go_back` is by set.
pub fn may_have_sets(
  group: [Size],
  suits: [List<Bool>],
  owed: Size,
  take may_go_back: List<Bool>,
) -> Bool {
  var is_of_use = may_go_back
  for earlier, duty in group {
    for set, is_suitable in suits[duty] {
      if is_suitable { is_of_use[set] = true }
    }

    if is_of_use.count(each => each) < earlier + 1 + owed { return false }
  }

  true
}

// A group of rivals, and the sets that they were last matched with.
pub type Rivals {
  duties: List<Size>,
  matches: List<Size?>,  // For each of those duties, its set.
  holders: List<Size?>,  // For each set, its duty's position among them.
}

// Grows a group from each duty. `could_share` is by both duties.
pub fn groups(could_share: [List<Bool>], set_count: Size) -> List<Rivals> {
  var found = Set<List<Size>>()
  all: List<Size> = List.filled_by(could_share.size, duty => duty)
  for first in all {
    _ = found.add(gather(first, all, (a, b) => could_share[a][b]).sorted())
  }

  found.map(duties => Rivals {
    duties,
    matches: List.filled(duties.size, none),
    holders: List.filled(set_count, none),
  })
}

// `suits` is by duty and then by set. A duty may take no set before its entry in `first_sets`, and
// needs none if that's none. Little changes between calls, so this mends the last matching.
pub fn Rivals.have_sets(edit self, suits: [List<Bool>], first_sets: [Size?]) -> Bool {
  for at, duty in @duties {
    set = @matches[at] else continue
    if first_sets[duty] is some(first) and first <= set { continue }
    @matches[at] = none
    @holders[set] = none
  }

  for at in 0..@duties.size {
    if @matches[at] is not none or first_sets[@duties[at]] is none { continue }
    var is_visited = List.filled(@holders.size, false)
    if not @find_set(at, suits, first_sets, edit is_visited) { return false }
  }

  true
}

// Moves other duties if it has to. It prefers the last sets, which stay open the longest.
fn Rivals.find_set(
  edit self,
  at: Size,
  suits: [List<Bool>],
  first_sets: [Size?],
  edit is_visited: List<Bool>,
) -> Bool {
  duty = @duties[at]
  first = first_sets[duty] else panic("only a duty that needs a set is matched")
  for set in reverse first..@holders.size {
    if is_visited[set] or not suits[duty][set] { continue }
    is_visited[set] = true
    if @holders[set] is not some(holder) or @find_set(holder, suits, first_sets, edit is_visited) {
      @holders[set] = at
      @matches[at] = set
      return true
    }
  }

  false
}
