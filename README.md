# Race weekend tire sets

A race car has a fixed allowance of tire sets for a weekend, and practice, qualifying and the race
all want the freshest of them. This program decides which set does what. You enter your sets, the
runs that you'd like and the ways that you might race. It keeps tires for the race, gives the runs
new or used sets in order of rank, and picks which sets to give back. Its report shows each set's
weekend, and why any run didn't get what it asked for. It's a library, with a small command.

This page uses these words:

- A **set** is four tires of one **compound**, or kind of rubber. It has a lap limit, and wears from
  0% when it's new to 100% when it's worn out.
- A **run** is one outing on one set in a session before the race, such as practice or qualifying.
  Its **rank** says how much it matters, and 1 is best. A run that gets no tires is **dropped**,
  which never happens to a **required** one.
- A **stint** is the part of the race that's driven on one set, between tire changes.
- A **race plan** lists the stints of one way to race, each on a set of its own. Only one plan will
  be raced, so two plans may count on the same set.
- A **protected plan** is one that must have tires. A run is refused if it would leave such a plan
  without them. Any other plan gets only what's left.
- A **hand-back** is a number of sets that the team has to surrender as a session ends. They never
  run again.
- A **spare** is a set that the team keeps for the race, though no plan counts on it.

## Running it

Build the command, and give it a request in JSON. If you name no file, it reads standard input.

    stet build
    tmp/main examples/small.json

That request has four sets, one of which has to go back after the first practice:

```json
{
  "compounds": [
    {"name": "soft", "lap_limit": 20, "wear_per_lap": 4},
    {"name": "hard", "lap_limit": 40, "wear_per_lap": 1.5}
  ],
  "sets": [
    {"name": "S1", "compound": "soft"},
    {"name": "S2", "compound": "soft"},
    {"name": "H1", "compound": "hard"},
    {"name": "H2", "compound": "hard", "laps_done": 4}
  ],
  "sessions": [
    {"name": "FP1", "hand_backs": [{"count": 1}], "runs": [
      {"name": "baseline", "rank": 2, "compound": "hard", "laps": 12},
      {"name": "quali sim", "rank": 3, "compound": "soft", "laps": 3, "new": true},
      {"name": "long run", "rank": 4, "compound": "soft", "laps": 10}
    ]},
    {"name": "Qualifying", "runs": [
      {"name": "Q1", "rank": 1, "required": true, "compound": "soft", "laps": 3, "new": true}
    ]}
  ],
  "race_plans": [
    {"name": "one-stop", "protected": true, "stints": [
      {"compound": "soft", "laps": 15}, {"compound": "hard", "laps": 38, "new": true}
    ]},
    {"name": "two-stop", "protected": true, "stints": [
      {"compound": "soft", "laps": 12}, {"compound": "hard", "laps": 29},
      {"compound": "soft", "laps": 12}
    ]}
  ]
}
```

The command prints this report. The long run is dropped, since either soft set would then have too
few laps left for its stint of the two-stop plan.

```text
Sets
Set  Compound  When        What               Laps           Wear
S1   soft      FP1         quali sim          0 -> 3 of 20   0% -> 12%
               race        one-stop, stint 1  3 -> 18 of 20  12% -> 72%
               race        two-stop, stint 1  3 -> 15 of 20  12% -> 60%
S2   soft      Qualifying  Q1                 0 -> 3 of 20   0% -> 12%
               race        two-stop, stint 3  3 -> 15 of 20  12% -> 60%
H1   hard      race        one-stop, stint 2  0 -> 38 of 40  0% -> 57%
               race        two-stop, stint 2  0 -> 29 of 40  0% -> 43.5%
H2   hard      FP1         baseline           4 -> 16 of 40  6% -> 24%
               after FP1   handed back        16 of 40       24%

Hand-backs
After  Sets
FP1    H2

Race plans
Plan      Status     Stints
one-stop  protected  S1 (12% worn), H1 (new)
two-stop  protected  S1 (12% worn), H1 (new), S2 (12% worn)

Dropped runs
Session  Run       Rank  Why
FP1      long run  4     it would leave race plan "two-stop" without suitable tires
```

[examples/grand_prix.json](examples/grand_prix.json) is a weekend of a real size.

| Exit code | Meaning |
|-|-|
| 0 | There's an allocation, though it may drop runs, or say that the search gave up on something. |
| 1 | The hand-backs, protected plans and required runs can't all be met. |
| 2 | The input is bad. |
| 3 | Some of the output couldn't be written. |
| 4 | The search gave up on the hand-backs, a protected plan or a required run. |

## The request

The table below has every field, and an unknown one is an error. Wear is a percentage of a set's
usable tread, with up to three decimal places. A run or a stint can ask for a `new` set, or for one
that starts with no more than `max_start_wear`. [NOTES.md](NOTES.md) has the finer rules.

| Entry | Needs | May have |
|-|-|-|
| `compounds` | `name`, `lap_limit`, `wear_per_lap` | |
| `sets` | `name`, `compound` | its own `lap_limit`, and `laps_done` and `wear` if it arrives used |
| `sessions`, in order | `name` | `runs`, `hand_backs` |
| a session's `runs`, in order | `name`, `rank` (1 is best), `compound`, `laps` | `required`, `set`, `new`, `max_start_wear`, its own `wear_per_lap`, `fallbacks` |
| a run's `fallbacks`, best first | `compound`, `laps` | `rank`, `set`, `new`, `max_start_wear`, its own `wear_per_lap` |
| a session's `hand_backs`, due as it ends | `count` | the `compounds` that it takes |
| `race_plans` | `name`, `protected`, `stints` | |
| a plan's `stints` | `compound`, `laps` | `new`, `max_start_wear`, its own `wear_per_lap` |

A name is one line of printable text. It can't be blank, or begin or end with an ordinary space.
Otherwise names are compared exactly, so look-alikes count as different: `S2`, `s2` and `S 2` are
three sets, and an `S2` that ends with a no-break space is a fourth.

### Fallbacks

A fallback is what a run would settle for. A run's **choices** are the run as entered, and then its
fallbacks. This run wants a new set, but would settle for a used one:

    {"name": "Q3", "rank": 2, "compound": "soft", "laps": 3, "new": true,
     "fallbacks": [{"compound": "soft", "laps": 3, "max_start_wear": 12}]}

A fallback inherits none of the run's demands. Its rank is that of the choice before it, unless it's
given a worse one. A run that's driven on it reads `Q3 (fallback 1)` under Sets. If a run has
fallbacks and missed its first choice, a table before Dropped runs has each choice that was tried:

    Fallbacks
    Session  Run  Choice      Rank  Result
    Quali    Q3   first       2     the sets that could do it go to runs that outrank it
    Quali    Q3   fallback 1  2     driven on S1

A run is dropped only if every choice was refused, and is listed with its first one's rank and reason.

### Naming a set

A run, or any of its fallbacks, may name one of the team's sets, which has to be of its `compound`:

    {"name": "aero rake", "rank": 4, "compound": "soft", "laps": 3, "set": "U1"}

That choice is driven on that set or not at all, and its other demands still apply. A fallback
doesn't inherit the name, and a stint can't have one. Naming a set doesn't reserve it: the choice
takes its turn by rank, and other runs and stints may use the set too. Whatever could use another
set moves there, if that lets the choice fit. If the set couldn't do the choice even as it arrived,
the reason is `set "U1" couldn't do it, even with nothing else to run`, whether or not another set
could have done it.

## Who gets what

The program meets these needs in order, and gives up none of them for one that's below it.

1. It meets the hand-backs, keeps tires for the protected plans, and makes sure of some choice for
   each required run.
2. Each choice of each run, required or not, takes its turn by rank, if its run has none yet. In a
   tie the run that's driven first goes first, with its choices in order.
3. The protected plans' stints get the freshest sets, in the order that they're listed.
4. The required runs get the freshest sets, and then the other runs do, by the rank of the choice
   that each got.
5. Each plan that isn't protected gets tires if it can, and the freshest that it can, in the order
   that they're listed. It reads `possible` if it got some, and `no tires` if it can't have any
   beside what outranks it.

Of the sets that this leaves free, the most worn are handed back. For this, one that has reached
its lap limit counts as 100% worn, though the report shows its true wear.

## When the search gives up, or is slow

The program asks many questions of the form "do all of these fit on the sets?", and some are too hard
to answer quickly. It has [two ways to search](src/searching.stet), and each may meet
`--max-dead-ends` dead ends on a question (100,000 by default) before it gives up.

If the search gives up, the report still obeys every rule, but may not be the best, and its last line
says so. The exit code is still 0, unless the question was about something that can't be dropped.

- A choice that was refused for that reason is marked. The run's next choice still gets its turn,
  and choices of a lower rank may get the tires that it could have had.
- If a choice is known not to fit, but the search gave up on why, the report says that and blames
  nothing.
- A plan that isn't protected reads `search gave up`, with no stints, if no tires had been found for
  it by then.

A weekend like the grand prix example takes a fraction of a second. These are the hard ones, with
rough times that were measured by hand:

- The search may give up, and take seconds, when one compound has about 20 runs or more, above all
  on used sets. The same goes for about eight runs beside a plan that takes nearly every set, and
  for fewer runs beside several such plans.
- It may also give up, and take over a second, when several required runs each list many named sets
  as their fallbacks.
- Hundreds of runs, plans or stints take several seconds, even when they all fit. A thousand runs on
  one set take more than a minute.

If it gives up, try a higher limit, such as `--max-dead-ends 5000000`. That can take minutes, and on
the hardest weekends it soon stops helping. Then make the question smaller: leave out the runs and
plans that matter least, or replace a list of named sets with one choice that names none. Naming the
set for a run that you've already decided on can help too. For a quicker answer that may be worse,
lower the limit.

## As a library

`tires.allocate` takes a [Request](src/request.stet), built in code or read from JSON, and returns a
[Report](src/report.stet). It reads and writes nothing. [tires.stet](tires.stet) names its types and
failures. To use it in another project, run `stet add DIR team/tires` there, with this folder as DIR.

Fallbacks go in a run's `fallbacks`. In the report, an outing's `choice` says which was driven, and
`fallbacks` has the Fallbacks table as data. A named set goes in a run's or a fallback's `set`. If it
couldn't do the choice, the reason is `:named_set_unsuitable(name)`, and not `:no_suitable_set`. A
plan that got no tires has none for its `stints`, and its `search_gave_up` tells `search gave up` from
`no tires`. This program prints the runs that were dropped:

```stet
import io
import team/tires { Request }

fn main() {
  report = tires.allocate(Request.from_json(io.read_stdin()))
  for run in report.dropped { Console.print("{run.session} {run.run}: {run.reason}") }
}
```

## What's proved, and what's tested

`stet prove --thorough` checks the proofs, and `stet test --thorough --scripts` runs the tests. The
scripts need Python 3.

### Checked on every call, by a proved check

The search isn't proved. Its answer is checked on every call, and the program stops rather than
report one that breaks a rule. It's **proved** that every report which `tires.allocate` returns keeps
these rules, at any limit on dead ends. They're stated in [src/promises.stet](src/promises.stet), in
terms of the request as it was entered and the report as it's returned.

- A set that was handed back is in no later session and no race plan.
- Each hand-back has exactly its count, of the compounds that it takes, and no set goes back twice.
- No set passes its lap limit or 100% wear, in the sessions or in any plan that has tires.
- Every protected plan has a suitable set for each stint, and uses no set twice. The plans are
  alternatives, so two of them may count on the same set.
- Every run is either driven or listed as dropped, and no required run is dropped.
- A run is driven once at most, on a set that suits the choice that the report names, and with that
  choice's laps and wear.
- A choice that names a set is never driven on another.
- A run that's driven on a fallback is listed under Fallbacks, with a reason for each earlier choice.
- A set's laps and wear start as it arrived, and grow by just what each of its runs adds.

### Also proved

- A request is refused as invalid if it has one of these mistakes, and not otherwise:
  - Two compounds, two sets, two sessions, two plans or two runs of one session have the same name.
  - It names an unknown compound.
  - A set arrives past a limit, or with laps and no wear.
  - A plan has no stints.
  - A fallback has a better rank than the choice before it.
  - A choice names an unknown set, or one of another compound.
- The search and the check are given the sets, runs, hand-backs and plans just as they were entered.
- The check never rejects an allocation that obeys the rules.
- The report shows the whole allocation that was checked, and adds nothing to it.

### What the proofs leave out

- Reading the JSON and printing the tables aren't proved. A name that's blank or has a space at
  either end, a number that's out of range or an unknown field is refused as the JSON is read.
- It isn't proved that the reason for a fallback, a dropped run or an impossible weekend is true, or
  that a plan which reads `no tires` can't have any.
- It isn't proved that a call returns, finds an allocation when there is one, or follows the order
  under "Who gets what". A search that dropped every optional run would meet the proofs, and so would
  one that passed over a choice that fits, called every valid weekend impossible, or always gave up.

### Only tested

- **The answer is the best one, and its reasons are true.** That is, an allocation is found whenever
  there is one, it follows the order above, and a choice or a plan goes without tires only if it can't
  fit or the report says that the search gave up. A [model](src/model.tests) that tries every
  allocation checks this on 6,000 fixed weekends and on generated ones, of up to 8 sets and 9 runs. It
  does so at the default limit, and at each from 0 to 99 until the search stops giving up. A plainer
  [judge](src/judging.tests) checks 380 weekends of up to 24 sets and 28 runs, at the default limit.
  Both include fallbacks and named sets.
- **The search doesn't give up on ordinary weekends.** [Fixed samples](src/search_limits.tests) cover
  used sets, many hand-backs, the grand prix with fallbacks, named sets or sets that differ, and a few
  runs beside one or two long plans. A script holds four such weekends to a second each.
- **Neither search's shortcuts lose an answer.** Both are compared with a
  [plain search](src/plain_search.tests) on 5,000 packings of three sets, and with each other on 600
  of six sets. The model's weekends seldom need the second search, so this is its main test.
- **The most worn free sets are handed back,** and none that has no laps left is kept in place of a
  usable one. The pick is [compared](src/hand_backs.tests) with every other, on up to 20 sets.
- **Decisions don't change by accident.** A [digest](src/digest.tests) holds the choices, reasons,
  starting wears and errors of 400 fixed weekends.
- **The JSON is read, and the report printed, faithfully.** Examples check this, and scripts act out
  what the built program prints for a grand prix and for 300 runs.
- **This page's examples work.** One script runs the request above, and another adds the library to
  a new project and runs the program above.

Larger weekends' reports are acted out against the rules, but nothing checks that they're the best,
or that their reasons are true. That includes the drawn grands prix and the weekends with long plans.
