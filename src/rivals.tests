import random

test "each duty is in a group, beside none that it could share with" {
  // Duty 0 could share with 1, and 1 with 2.
  could_share: List<List<Bool>> = [
    [true, true, false, false],
    [true, true, true, false],
    [false, true, true, false],
    [false, false, false, true],
  ]
  expect groups(could_share, 1).map(rivals => rivals.duties) == [[0, 2, 3], [1, 3]]
}

test "a count refuses rivals that outnumber their sets, with or without those that are owed" {
  suits: List<List<Bool>> = [[true, false, false], [true, false, false], [true, true, false]]
  expect may_have_sets([0, 2], suits, 0, [false, false, false])
  expect not may_have_sets([0, 1, 2], suits, 0, [false, false, false])
  expect may_have_sets([0, 2], suits, 1, [false, false, true])
  expect not may_have_sets([0, 2], suits, 1, [false, true, false])
}

// Tries every set for every duty.
fn have_sets_plainly(suits: [List<Bool>], first_sets: [Size?], taken: [Size]) -> Bool {
  if suits.is_empty() { return true }
  first = first_sets[0] else return have_sets_plainly(suits[1..], first_sets[1..], taken)
  any set in first..suits[0].size {
    suits[0][set]
      and not taken.has(set)
      and have_sets_plainly(suits[1..], first_sets[1..], taken + [Size(set)])
  }
}

test "rivals have sets just when a plain search finds some, whatever was asked before" {
  var rng = random.new(1), matched = 0
  for _ in 0..200 {
    suits = List.filled_by(5, _ => List.filled_by(5, _ => rng.chance(0.6)))
    var rivals = groups(List.filled(5, List.filled(5, false)), 5).remove(0)
    for _ in 0..10 {
      first_sets =
        List.filled_by(5, _ => if rng.chance(0.2) { none } else { Size.of(rng.below(3)) })
      expected = have_sets_plainly(suits, first_sets, [])
      expect rivals.have_sets(suits, first_sets) == expected
      if expected { matched += 1 }
    }
  }

  expect 500 <= matched <= 1500
}
