// The limit on a search's work.

// How many more dead ends a search may meet before it gives up.
pub data Budget { dead_ends: Size }

// A search ran out of its budget, so there may still be an answer.
pub data GaveUp {}

pub fn Budget.spend(edit self, count: Size = 1) {
  if @dead_ends < count { fail GaveUp {} }
  @dead_ends -= count
}
