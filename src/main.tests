// These tests run the real main on a simulated machine.
import tasks
import server/scenarios { CommandResult, run_command }

const small: [u8] = embed "../examples/small.json"
const small_report: [u8] = embed "../test/small.out"

fn with_tool(scene: fn()) {
  scenarios.run(main, autostart: false, files: [("small.json", small.utf8_lossy())], scene)
}

fn run_small_with(before: Str, after: Str, arguments: Str = "") -> CommandResult {
  run_command(arguments, input: small.utf8_lossy().replace(before, after))
}

// Writes a set as JSON, with any further fields. One whose name starts with H is hard.
fn set_json(name: Str, fields: Str = "") -> Text {
  compound = if name.starts_with("H") { "hard" } else { "soft" }
  "\{\"name\": \"{name}\", \"compound\": \"{compound}\"{fields}}"
}

// Writes a run of three laps on soft, with any further fields.
fn run_json(name: Str, rank: Int, fields: Str = "") -> Text {
  "\{\"name\": \"{name}\", \"rank\": {rank}, \"compound\": \"soft\", \"laps\": 3{fields}}"
}

fn session_json(name: Str, runs: [Text], hand_back: Str = "") -> Text {
  "\{\"name\": \"{name}\", \"runs\": [{runs.join(", ")}], \"hand_backs\": [{hand_back}]}"
}

fn plan_json(name: Str, protected: Bool, stint: Str) -> Text {
  "\{\"name\": \"{name}\", \"protected\": {protected}, \"stints\": [{stint}]}"
}

// Runs the command on a weekend of these parts. The sessions are on line 4, and the plans on
// line 5.
fn run_weekend(sets: [Text], sessions: [Text] = [], plans: [Text] = []) -> CommandResult {
  input = """
    \{"compounds": [\{"name": "soft", "lap_limit": 20, "wear_per_lap": 4},
                   \{"name": "hard", "lap_limit": 40, "wear_per_lap": 2}],
     "sets": [{sets.join(", ")}],
     "sessions": [{sessions.join(", ")}],
     "race_plans": [{plans.join(", ")}]}
    """
  run_command("", input: input)
}

// Expects an allocation, and returns the rows of one of its tables, with | between their cells.
fn rows(ran: CommandResult, title: Str) -> List<Text> {
  expect ran.exit_code == 0 and ran.stderr == ""
  printed = ran.stdout.split_text("\n\n").first_where(each => each.starts_with("{title}\n"))
    else panic("the report has no table of {title}")
  printed.lines()[2..].map(line => cells(line).join(" | "))
}

fn cells(line: Str) -> List<Str> {
  line.split_text("  ").map(cell => cell.trim()).filter(cell => not cell.is_empty())
}

fn failed(exit_code: u8, message: Str) -> CommandResult {
  CommandResult { exit_code, stderr: "tire-sets: {message}\n" }
}

// Input and exit codes.

test "the small example is read from a file or from standard input" with scenarios {
  with_tool(() => {
    expected = CommandResult { stdout: small_report.utf8_lossy() }
    expect run_command("small.json") == expected
    expect run_command("", input: small.utf8_lossy()) == expected
  })
}

test "an impossible weekend exits with 1, and says what's in the way" with scenarios {
  with_tool(() => {
    expect run_small_with(`"count": 1`, `"count": 5`)
      == failed(1, "there aren't enough sets for the hand-backs")
    expect run_small_with(`"count": 1`, `"count": 2`) == failed(
      1,
      `race plan "two-stop" can't have suitable tires, given the hand-backs and any protected plans before it`,
    )
    expect run_small_with(`"rank": 4`, `"rank": 4, "required": true`) == failed(
      1,
      `required run "long run" of FP1 can't go ahead: it would leave race plan "two-stop" without suitable tires`,
    )
  })
}

test "bad input exits with 2" with scenarios {
  with_tool(() => {
    expect run_command("x") == failed(2, `"x": no such file or folder`)
    expect run_small_with("S2", "S1") == failed(2, `more than one set is named "S1"`)
    expect run_small_with(`"laps": 38`, `"laps": 0`)
      == failed(2, `"race_plans[0].stints[1].laps": must be 1 to 100000`)
  })
}

test "a search that gives up on a protected plan exits with 4" with scenarios {
  with_tool(() => {
    expect run_small_with(`"count": 1`, `"count": 2`, "--max-dead-ends 0") == failed(
      4,
      "the search gave up on the hand-backs, a protected plan or a required run; raise --max-dead-ends",
    )
  })
}

// Changes one byte of a valid input, or truncates the input there.
test "damaged input doesn't crash or hang the library" (position: u16, new_byte: u8?) {
  var input = copy small
  index = Int(position) % input.size
  if new_byte is some(byte) { input[index] = byte } else { input.truncate(index) }
  _ = tasks.isolated(
    limits: tasks.Limits { cpu: :total(1s), memory: 1 << 28 },
    () => printing.format(tires.allocate(Request.from_json(input))) catch _ { "refused" },
  )
}

// Names.

fn run_with_sets(names: [Str]) -> CommandResult { run_weekend(names.map(name => set_json(name))) }

test "a stray space doesn't make a second set, but any other difference does" with scenarios {
  with_tool(() => {
    expect run_with_sets(["S2", "S2 "])
      == failed(2, `"sets[1].name": can't begin or end with a space`)
    expect run_with_sets([" S2"]) == failed(2, `"sets[0].name": can't begin or end with a space`)
    expect run_with_sets([" "])
      == failed(2, `"sets[0].name": must be one line of printable text, and not blank`)
    expect run_with_sets(["S2", "s2", "S 2"]).stdout.count("spare") == 3
  })
}

test "a name may end with a no-break space, but not with a tab" with scenarios {
  with_tool(() => {
    expect rows(run_with_sets(["S2", "S2\u{a0}"]), "Sets") == [
      "S2 | soft | race | spare | 0 of 20 | 0%",
      "S2\u{a0} | soft | race | spare | 0 of 20 | 0%",
    ]
    expect run_with_sets([`S2\t`])
      == failed(2, `"sets[0].name": must be one line of printable text, and not blank`)
  })
}

test "two sessions may each have a run of one name, but one session can't have two" with scenarios {
  (sets, a) = ([set_json("S1")], run_json("A", 1))
  with_tool(() => {
    expect rows(run_weekend(sets, [session_json("FP1", [a]), session_json("FP2", [a])]), "Sets")
      == [
        "S1 | soft | FP1 | A | 0 -> 3 of 20 | 0% -> 12%",
        "FP2 | A | 3 -> 6 of 20 | 12% -> 24%",
        "race | spare | 6 of 20 | 24%",
      ]
    expect run_weekend(sets, [session_json("FP1", [a, a])])
      == failed(2, `more than one run of FP1 is named "A"`)
  })
}

test "two race plans can't have one name" with scenarios {
  plan = plan_json("A", true, `{"compound": "soft", "laps": 3}`)
  with_tool(() => {
    expect run_weekend([set_json("S1")], plans: [plan, plan])
      == failed(2, `more than one race plan is named "A"`)
  })
}

// Fallbacks.

// Runs a weekend with one soft set, and one run of rank 2 that has these further fields.
fn run_one_with(fields: Str) -> CommandResult {
  run_weekend([set_json("S1")], [session_json("FP1", [run_json("A", 2, fields)])])
}

fn run_with_fallbacks(fallbacks: Str) -> CommandResult {
  run_one_with(", \"fallbacks\": [{fallbacks}]")
}

test "a bad fallback exits with 2, and an empty list changes nothing" with scenarios {
  with_tool(() => {
    expect run_with_fallbacks(`{"compound": "wet", "laps": 3}`)
      == failed(2, `no compound is named "wet"`)
    expect run_with_fallbacks(`{"compound": "soft"}`)
      == failed(2, `"sessions[0].runs[0].fallbacks[0].laps": is needed`)

    unknown_field = failed(
      2,
      `"sessions[0].runs[0].fallbacks[0]": line 4: the name at column 142 isn't allowed here`,
    )
    expect run_with_fallbacks(`{"compound": "soft", "laps": 3, "required": true}`) == unknown_field
    expect run_with_fallbacks(`{"compound": "soft", "laps": 3, "fallbacks": []}`) == unknown_field

    expect run_with_fallbacks(`{"compound": "soft", "laps": 3, "rank": 1}`)
      == failed(2, `fallback 1 of run "A" of FP1 has a better rank than the choice before it`)
    expect run_with_fallbacks(
      `{"compound": "soft", "laps": 3, "rank": 5}, {"compound": "soft", "laps": 2, "rank": 4}`
    ) == failed(2, `fallback 2 of run "A" of FP1 has a better rank than the choice before it`)

    expect run_with_fallbacks("") == run_one_with("")
    expect run_with_fallbacks("").exit_code == 0
  })
}

// Q2 and Q3 both want the one new soft set, and Q3 would settle for it this worn.
fn run_qualifying(max_start_wear: Str) -> CommandResult {
  fallback = `{"compound": "soft", "laps": 3, "max_start_wear": ` + max_start_wear + "}"
  q2 = run_json("Q2", 1, `, "new": true`)
  q3 = run_json("Q3", 2, `, "new": true, "wear_per_lap": 5, "fallbacks": [` + fallback + "]")
  run_weekend([set_json("S1")], [session_json("Quali", [q2, q3])])
}

test "a run that falls back is shown with its fallback's laps and wear" with scenarios {
  stdout = """
    Sets
    Set  Compound  When   What             Laps          Wear
    S1   soft      Quali  Q2               0 -> 3 of 20  0% -> 12%
                   Quali  Q3 (fallback 1)  3 -> 6 of 20  12% -> 24%
                   race   spare            6 of 20       24%

    Hand-backs: none

    Race plans: none

    Fallbacks
    Session  Run  Choice      Rank  Result
    Quali    Q3   first       2     the sets that could do it go to runs that outrank it
    Quali    Q3   fallback 1  2     driven on S1

    Dropped runs: none

    """
  with_tool(() => { expect run_qualifying("12") == CommandResult { stdout } })
}

test "a run whose every choice is refused is dropped once" with scenarios {
  stdout = """
    Sets
    Set  Compound  When   What   Laps          Wear
    S1   soft      Quali  Q2     0 -> 3 of 20  0% -> 12%
                   race   spare  3 of 20       12%

    Hand-backs: none

    Race plans: none

    Fallbacks
    Session  Run  Choice      Rank  Result
    Quali    Q3   first       2     the sets that could do it go to runs that outrank it
    Quali    Q3   fallback 1  2     the sets that could do it go to runs that outrank it

    Dropped runs
    Session  Run  Rank  Why
    Quali    Q3   2     the sets that could do it go to runs that outrank it

    """
  with_tool(() => { expect run_qualifying("11.999") == CommandResult { stdout } })
}

test "a set with the least wear isn't new, even if max_start_wear would allow it" with scenarios {
  fallback = `{"compound": "soft", "laps": 3, "max_start_wear": 50}`
  run = run_json("A", 1, `, "new": true, "max_start_wear": 50, "fallbacks": [` + fallback + "]")
  with_tool(() => {
    ran = run_weekend([set_json("S1", `, "wear": 0.001`)], [session_json("FP1", [run])])
    expect rows(ran, "Fallbacks") == [
      "FP1 | A | first | 1 | no set could do it, even with nothing else to run",
      "FP1 | A | fallback 1 | 1 | driven on S1",
    ]
    expect rows(ran, "Sets")[0]
      == "S1 | soft | FP1 | A (fallback 1) | 0 -> 3 of 20 | 0.001% -> 12.001%"
  })
}

// Named sets.

// Runs a weekend that has a soft set S1 and a hard set H1, one soft run, and a plan of one stint.
// Each argument holds further fields.
fn run_naming(of_run: Str = "", of_fallback: Str = "", of_stint: Str = "") -> CommandResult {
  three_laps = `"compound": "soft", "laps": 3`
  run = run_json("A", 1, "{of_run}, \"fallbacks\": [\{{three_laps}{of_fallback}}]")
  plan = plan_json("P", true, "\{{three_laps}{of_stint}}")
  run_weekend([set_json("S1"), set_json("H1")], [session_json("FP1", [run])], [plan])
}

test "naming an unknown set, or one of another compound, exits with 2" with scenarios {
  (set, mistake) = each(
    ("S9", "isn't one of the team's"),
    ("s1", "isn't one of the team's"),
    ("H1", "is of another compound"),
  )
  field = ", \"set\": \"{set}\""
  expected = failed(2, "run \"A\" of FP1 names set \"{set}\", which {mistake}")
  with_tool(() => {
    expect run_naming(of_run: field) == expected
    expect run_naming(of_fallback: field) == expected
  })
}

test "a run and its fallback may name a set, but a stint may not" with scenarios {
  field = `, "set": "S1"`
  with_tool(() => {
    expect run_naming(of_run: field, of_fallback: field).exit_code == 0
    expect run_naming(of_stint: field)
      == failed(2, `"race_plans[0].stints[0]": line 5: the name at column 93 isn't allowed here`)
  })
}

// Run A asks for a new set and names U1, which arrives used. It has these further fields.
fn run_on_used_set(fields: Str) -> CommandResult {
  run = run_json("A", 1, `, "new": true, "set": "U1"` + fields)
  run_weekend([set_json("S1"), set_json("U1", `, "laps_done": 5`)], [session_json("FP1", [run])])
}

test "a run whose named set can't do it is dropped, or else is impossible" with scenarios {
  reason = `set "U1" couldn't do it, even with nothing else to run`
  stdout = """
    Sets
    Set  Compound  When  What   Laps     Wear
    S1   soft      race  spare  0 of 20  0%
    U1   soft      race  spare  5 of 20  20%

    Hand-backs: none

    Race plans: none

    Dropped runs
    Session  Run  Rank  Why
    FP1      A    1     {reason}

    """
  with_tool(() => {
    expect run_on_used_set("") == CommandResult { stdout }
    expect run_on_used_set(`, "required": true`)
      == failed(1, "required run \"A\" of FP1 can't go ahead: {reason}")
  })
}

test "a run may fall back on the set that couldn't do its first choice" with scenarios {
  stdout = """
    Sets
    Set  Compound  When  What            Laps          Wear
    S1   soft      race  spare           0 of 20       0%
    U1   soft      FP1   A (fallback 1)  5 -> 8 of 20  20% -> 32%
                   race  spare           8 of 20       32%

    Hand-backs: none

    Race plans: none

    Fallbacks
    Session  Run  Choice      Rank  Result
    FP1      A    first       1     set "U1" couldn't do it, even with nothing else to run
    FP1      A    fallback 1  1     driven on U1

    Dropped runs: none

    """
  with_tool(() => {
    expect run_on_used_set(`, "fallbacks": [{"compound": "soft", "laps": 3, "set": "U1"}]`)
      == CommandResult { stdout }
  })
}

// Hand-backs.

// Runs a weekend whose only session has no runs, and this hand-back.
fn run_owing(hand_back: Str, sets: [Text], plans: [Text] = []) -> CommandResult {
  run_weekend(sets, [session_json("FP1", [], hand_back)], plans)
}

test "of two plans that aren't protected, the first listed keeps its set from a hand-back"
    with scenarios {
  sets = [set_json("S1"), set_json("H1")]
  a = plan_json("A", false, `{"compound": "soft", "laps": 10}`)
  b = plan_json("B", false, `{"compound": "hard", "laps": 10}`)
  with_tool(() => {
    a_first = run_owing(`{"count": 1}`, sets, [a, b])
    expect rows(a_first, "Race plans") == ["A | possible | S1 (new)", "B | no tires"]
    expect rows(a_first, "Hand-backs") == ["FP1 | H1"]

    b_first = run_owing(`{"count": 1}`, sets, [b, a])
    expect rows(b_first, "Race plans") == ["B | possible | H1 (new)", "A | no tires"]
    expect rows(b_first, "Hand-backs") == ["FP1 | S1"]
  })
}

test "a set at its lap limit ties with a worn-out one, and the first listed goes back"
    with scenarios {
  at_limit = set_json("S1", `, "laps_done": 20`)
  worn_out = set_json("S2", `, "laps_done": 3, "wear": 100`)
  nearly_worn_out = set_json("S2", `, "laps_done": 3, "wear": 99.999`)
  with_tool(() => {
    expect rows(run_owing(`{"count": 1}`, [at_limit, worn_out]), "Hand-backs") == ["FP1 | S1"]
    expect rows(run_owing(`{"count": 1}`, [worn_out, at_limit]), "Hand-backs") == ["FP1 | S2"]

    ran = run_owing(`{"count": 1}`, [nearly_worn_out, at_limit])
    expect rows(ran, "Hand-backs") == ["FP1 | S1"]
    expect rows(ran, "Sets")[1] == "S1 | soft | after FP1 | handed back | 20 of 20 | 80%"
  })
}

test "a hand-back of no sets has its row, and one of no compounds can't be met" with scenarios {
  with_tool(() => {
    ran = run_owing(`{"count": 0}`, [set_json("S1")])
    expect rows(ran, "Hand-backs") == ["FP1"]
    expect rows(ran, "Sets") == ["S1 | soft | race | spare | 0 of 20 | 0%"]
    expect run_owing(`{"count": 1, "compounds": []}`, [set_json("S1")])
      == failed(1, "there aren't enough sets for the hand-backs")
  })
}
