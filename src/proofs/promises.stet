// Why the promises follow from the claims on Weekend, Allocation and Report.
part of promises

pub spec fn is_faithful(entered: Request, outcome: Outcome, shown: Report) -> Bool {
  entered.is_valid() and outcome.allocation.weekend.is_as_entered(entered) and shown.shows(outcome)
}

proof fn names_differ(entered: Request, whole: Weekend) {
  require entered.is_valid(), whole.is_as_entered(entered)
  claim every a, one in whole.sets {
    every b, other in whole.sets { a == b or one.name != other.name }
  }

  claim every a, one in entered.sessions {
    every b, other in entered.sessions { a == b or one.name != other.name }
  }
}

pub proof fn keeps_surrendered_sets_out(entered: Request, outcome: Outcome, shown: Report) {
  require is_faithful(entered, outcome, shown)
  claim surrendered_sets_never_run(entered, shown)

  names_differ(entered, outcome.allocation.weekend)
}

pub proof fn keeps_hand_backs(entered: Request, outcome: Outcome, shown: Report) {
  require is_faithful(entered, outcome, shown)
  claim hand_backs_are_exact(entered, shown)
  claim no_set_goes_back_twice(shown)

  made = outcome.allocation
  names_differ(entered, made.weekend)
  prove every at, given in shown.hand_backs {
    given.sets.size == made.weekend.hand_backs[at].count
  } by {
    counts_positions(at, made.assignment.handed_back_at, made.weekend.sets.size)
  }
}

proof fn counts_positions(wanted: Size, entries: [Size?], count: Int) {
  require 0 <= count <= entries.size
  claim positions_of(wanted, entries, count).size
    == entries[..count].count(given => given == wanted)
}
