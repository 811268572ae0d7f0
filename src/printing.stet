// Lays a report out as plain text.
import unicode
import ./allocation { Condition }
import ./report { FallbackRun, RacePlan, Report, SetHistory }
import ./request { Percent }

type Row = List<Text>

pub fn format(shown: Report) -> Text {
  var parts: List<Text> = [
    section(
      "Sets",
      ["Set", "Compound", "When", "What", "Laps", "Wear"],
      shown.sets.flat_map(set => set_rows(set, shown.race_plans)),
    ),
    section("Hand-backs", ["After", "Sets"], shown.hand_backs.map(due => [
      due.after_session,
      due.sets.join(", "),
    ])),
    section(
      "Race plans",
      ["Plan", "Status", "Stints"],
      shown.race_plans.map(plan => plan_row(plan)),
    ),
  ]
  if not shown.fallbacks.is_empty() {
    rows = shown.fallbacks.flat_map(run => fallback_rows(run))
    parts.push(section("Fallbacks", ["Session", "Run", "Choice", "Rank", "Result"], rows))
  }

  dropped: List<Row> =
    shown.dropped.map(run => [run.session, run.run, "{run.rank}", "{run.reason}"])
  parts.push(section("Dropped runs", ["Session", "Run", "Rank", "Why"], dropped))
  if not shown.is_exhaustive {
    parts.push(
      "The search gave up on some questions. This obeys every rule, but may not be the best.\n"
    )
  }

  parts.join("\n")
}

fn section(title: Str, take header: Row, take rows: List<Row>) -> Text {
  if rows.is_empty() { return "{title}: none\n" }
  rows.insert(0, header)
  "{title}\n{unicode.format_table(rows, [])}"
}

fn set_rows(set: SetHistory, plans: [RacePlan]) -> List<Row> {
  var events = List<Row>()
  for outing in set.outings {
    what = if outing.choice == 0 { outing.run } else { "{outing.run} (fallback {outing.choice})" }
    events.push([outing.session, what] + change(set, outing.start, outing.end))
  }

  for plan in plans {
    stints = plan.stints else continue
    for at, stint in stints {
      if stint.set != set.name { continue }
      events.push(["race", "{plan.name}, stint {at + 1}"] + change(set, stint.start, stint.end))
    }
  }

  state: Row = ["{set.end.laps} of {set.lap_limit}", percent(set.end.wear)]
  if set.handed_back_after is some(session) {
    events.push(["after {session}", "handed back"] + state)
  } else if events.size == set.outings.size {
    events.push(["race", "spare"] + state)
  }

  var rows = List<Row>()
  for at, event in events {
    label: Row = if at == 0 { [set.name, set.compound] } else { ["", ""] }
    rows.push(label + event)
  }

  rows
}

fn change(set: SetHistory, start: Condition, end: Condition) -> Row {
  ["{start.laps} -> {end.laps} of {set.lap_limit}", "{percent(start.wear)} -> {percent(end.wear)}"]
}

fn plan_row(plan: RacePlan) -> Row {
  if plan.search_gave_up { return [plan.name, "search gave up"] }
  stints = plan.stints else return [plan.name, "no tires"]
  sets = stints.map(stint => "{stint.set} ({freshness(stint.start)})")
  [plan.name, if plan.is_protected { "protected" } else { "possible" }, sets.join(", ")]
}

fn fallback_rows(run: FallbackRun) -> List<Row> {
  var rows = List<Row>()
  for at, tried in run.tried {
    choice: Text = if at == 0 { "first" } else { "fallback {at}" }
    outcome = match tried.result {
      :driven(set) => "driven on {set}"
      :refused(reason) => "{reason}"
    }

    rows.push([run.session, run.run, choice, "{tried.rank}", outcome])
  }

  rows
}

fn freshness(condition: Condition) -> Text {
  if condition.wear == 0 { "new" } else { "{percent(condition.wear)} worn" }
}

fn percent(wear: Percent) -> Text { "{wear.text().without_trailing_zeros()}%" }
