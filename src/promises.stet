// What `tires.allocate` promises, for the prover. These read only the request and the report, and
// match things by name as the team would, so no slip in the steps between can change them.
part proofs/promises

import ./allocation { Allocation, Condition, laps_after, wear_after }
import ./planner { Outcome }
import ./report { Report, SetHistory, positions_of }
import ./request { Ask, Request }
import ./weekend { Weekend, hand_backs_before, runs_before }

// A set that's in a hand-back is in no later session, and no race plan.
pub spec fn surrendered_sets_never_run(entered: Request, shown: Report) -> Bool {
  every due in shown.hand_backs {
    every name in due.sets {
      not is_raced(shown, name) and not runs_after(entered, shown, name, due.after_session)
    }
  }
}

spec fn is_raced(shown: Report, name: Text) -> Bool {
  any plan in shown.race_plans {
    plan.stints is some(stints) and any stint in stints { stint.set == name }
  }
}

spec fn runs_after(entered: Request, shown: Report, name: Text, session: Text) -> Bool {
  any set in shown.sets {
    set.name == name and any outing in set.outings { is_later(entered, outing.session, session) }
  }
}

spec fn is_later(entered: Request, late: Text, early: Text) -> Bool {
  any at, session in entered.sessions {
    session.name == late and any before in 0..at { entered.sessions[before].name == early }
  }
}

// Each hand-back has its count of the team's sets, of compounds that it takes.
pub spec fn hand_backs_are_exact(entered: Request, shown: Report) -> Bool {
  shown.hand_backs.size == hand_backs_before(entered, entered.sessions.size)
    and every at, session in entered.sessions {
      every each, due in session.hand_backs {
        shown.hand_backs.get(hand_backs_before(entered, at) + each) is some(given)
          and given.after_session == session.name
          and meets(entered, given, due)
      }
    }
}

spec fn meets(entered: Request, given: report.HandBack, due: request.HandBack) -> Bool {
  given.sets.size == due.count and every name in given.sets {
    any set in entered.sets { set.name == name and due.takes(set.compound) }
  }
}

// No count is made up by naming a set twice, in one hand-back or in two.
pub spec fn no_set_goes_back_twice(shown: Report) -> Bool {
  every at, due in shown.hand_backs {
    every other_at, other in shown.hand_backs {
      every slot, name in due.sets {
        every other_slot, other_name in other.sets {
          name != other_name or (at == other_at and slot == other_slot)
        }
      }
    }
  }
}
