// Drives a report's weekend from the request as it was entered, with none of the library's code.
import ./report { Report }
import ./request { Compound, Percent, Request, Run, Stint }

// A set at some point of the weekend.
pub data Tire { name: Text, compound: Text, laps_left: Int, wear: Percent }

// One way through the sessions, with the freshest start that it leaves for each plan's stints.
pub data Ending { run_wear: List<Percent?>, plan_wear: List<List<List<Percent>>> }

fn compound_of(entered: Request, name: Str) -> Compound {
  entered.compounds.first_where(compound => compound.name == name) else panic("it's listed")
}

pub fn arrivals(entered: Request) -> List<Tire> {
  entered.sets.map(set => {
    compound = compound_of(entered, set.compound)
    Tire {
      name: set.name,
      compound: set.compound,
      laps_left: (set.lap_limit else compound.lap_limit) - set.laps_done,
      wear: set.wear else (compound.wear_per_lap * set.laps_done),
    }
  })
}

pub fn as_stint(run: Run) -> Stint {
  Stint {
    compound: run.compound,
    laps: run.laps,
    new: run.new,
    max_start_wear: run.max_start_wear,
    wear_per_lap: run.wear_per_lap,
  }
}

// Returns the set after the laps, or none if it doesn't suit them.
pub fn drive(entered: Request, tire: Tire, wanted: Stint) -> Tire? {
  rate = wanted.wear_per_lap else compound_of(entered, wanted.compound).wear_per_lap
  driven = Tire {
    ..tire,
    laps_left: tire.laps_left - wanted.laps,
    wear: tire.wear + rate * wanted.laps,
  }

  if tire.compound != wanted.compound or (wanted.new and tire.wear != 0) { return none }
  if tire.wear > wanted.max_start_wear or driven.laps_left < 0 or driven.wear > 100 { return none }
  driven
}

// Acts out the report, expecting every step to be allowed and every figure to be right.
pub fn act_out(entered: Request, shown: Report) -> Ending {
  var left = Map.of(arrivals(entered), tire => (tire.name, tire))
  var run_wear = List<Percent?>(), hand_back_count = 0
  for session in entered.sessions {
    for run in session.runs {
      users = shown.sets.filter(set => set.outings.any(outing => outing.run == run.name))
      expect users.size + shown.dropped.count(dropped => dropped.run == run.name) == 1
      run_wear.push(none)
      set = users.first() else continue
      tire = left.get(set.name) else panic("{set.name} runs after it was handed back")
      driven = drive(entered, tire, as_stint(run)) else panic("{set.name} doesn't suit {run.name}")
      outing = set.outings.first_where(outing => outing.run == run.name) else panic("it's there")
      expect (outing.session, outing.start.wear, outing.end.wear)
        == (session.name, tire.wear, driven.wear)
      expect outing.end.laps == set.lap_limit - driven.laps_left
      run_wear[run_wear.size - 1] = tire.wear
      left[set.name] = driven
    }

    for due in session.hand_backs {
      given = shown.hand_backs[hand_back_count]
      hand_back_count += 1
      expect given.after_session == session.name and given.sets.size == due.count
      for name in given.sets {
        tire = left.swap_remove(name) else panic("{name} is handed back twice")
        expect due.compounds is not some(names) or names.has(tire.compound)
        expect shown.sets.any(set => set.name == name and set.handed_back_after == session.name)
      }
    }
  }

  expect shown.sets.all(set => left.has(set.name) == (set.handed_back_after is none))

  var plan_wear = List<List<List<Percent>>>()
  for at, plan in entered.race_plans {
    plan_wear.push([])
    stints = shown.race_plans[at].stints else continue
    expect Set.of(stints.map(stint => stint.set)).size == plan.stints.size
    for each, stint in stints {
      tire = left.get(stint.set) else panic("{stint.set} races after it was handed back")
      driven = drive(entered, tire, plan.stints[each]) else panic("{stint.set} doesn't suit it")
      expect (stint.start.wear, stint.end.wear) == (tire.wear, driven.wear)
    }

    plan_wear[at].push(stints.map(stint => stint.start.wear))
  }

  Ending { run_wear, plan_wear }
}
