# Race weekend tire sets

Divides a car's tire sets among practice, qualifying and race plans. It protects the chosen plans,
gives the runs new or used sets in order of rank, and picks what to hand back. A run can name its
set, and say what it would settle for. The report shows each set's weekend, and why each run fell
back or was dropped.

    stet build
    tmp/main examples/small.json
    tmp/main < examples/grand_prix.json

The first of those prints:

    Sets
    Set  Compound  When        What               Laps           Wear
    S1   soft      FP1         quali sim          0 -> 3 of 20   0% -> 12%
                   race        one-stop, stint 1  3 -> 18 of 20  12% -> 72%
                   race        two-stop, stint 1  3 -> 15 of 20  12% -> 60%
    S2   soft      Qualifying  Q1                 0 -> 3 of 20   0% -> 12%
                   race        two-stop, stint 3  3 -> 15 of 20  12% -> 60%
    H1   hard      race        one-stop, stint 2  0 -> 38 of 40  0% -> 57%
                   race        two-stop, stint 2  0 -> 29 of 40  0% -> 43.5%
    H2   hard      FP1         baseline           4 -> 16 of 40  6% -> 24%
                   after FP1   handed back        16 of 40       24%

    Hand-backs
    After  Sets
    FP1    H2

    Race plans
    Plan      Status     Stints
    one-stop  protected  S1 (12% worn), H1 (new)
    two-stop  protected  S1 (12% worn), H1 (new), S2 (12% worn)

    Dropped runs
    Session  Run       Rank  Why
    FP1      long run  4     it would leave race plan "two-stop" without suitable tires

The exit code is 0 for an allocation, 1 if the hand-backs, protected plans and required runs can't
all be met, 2 for bad input, 3 if output was lost, and 4 if the search gave up on one of those needs.

## The request

[examples/small.json](examples/small.json) shows the shape. Wear is a percentage of a set's usable
tread, with up to three decimal places. An unknown field is an error.

A name can't begin or end with a space. Otherwise names are compared exactly, so other look-alikes
count as different: `S2`, `s2` and `S 2` are three sets, and an `S2` that ends with a no-break space
is a fourth.

| Entry | Needs | May have |
|-|-|-|
| `compounds` | `name`, `lap_limit`, `wear_per_lap` | |
| `sets` | `name`, `compound` | its own `lap_limit`, and `laps_done` and `wear` if it arrives used |
| `sessions`, in order | `name` | `runs`, `hand_backs` |
| a session's `runs`, in order | `name`, `rank` (1 is best), `compound`, `laps` | `required`, `set`, `new`, `max_start_wear`, its own `wear_per_lap`, `fallbacks` |
| a run's `fallbacks`, best first | `compound`, `laps` | `rank`, `set`, `new`, `max_start_wear`, its own `wear_per_lap` |
| a session's `hand_backs`, due as it ends | `count` | the `compounds` that it takes |
| `race_plans` | `name`, `protected`, `stints` | |
| a plan's `stints` | `compound`, `laps` | `new`, `max_start_wear`, its own `wear_per_lap` |

### Fallbacks

A run's choices are the run as entered, and then its fallbacks. This one would settle for a used set:

    {"name": "Q3", "rank": 2, "compound": "soft", "laps": 3, "new": true,
     "fallbacks": [{"compound": "soft", "laps": 3, "max_start_wear": 12}]}

A fallback inherits none of the run's demands. Its rank is that of the choice before it, unless it's
given a worse one. A run that's driven on it reads `Q3 (fallback 1)` under Sets. If a run has
fallbacks and missed its first choice, a table before Dropped runs has each choice that was tried:

    Fallbacks
    Session  Run  Choice      Rank  Result
    Quali    Q3   first       2     the sets that could do it go to runs that outrank it
    Quali    Q3   fallback 1  2     driven on S1

A run is dropped only if every choice was refused, and is listed with its first one's rank and reason.

### Naming a set

A run, or any of its fallbacks, may name one of the team's sets, which has to be of its `compound`:

    {"name": "aero rake", "rank": 4, "compound": "soft", "laps": 3, "set": "U1"}

That choice is driven on that set or not at all, and its other demands still apply. A fallback
doesn't inherit the name, and a stint can't have one. Naming a set doesn't reserve it: the choice
takes its turn by rank, and other runs and stints may use the set too. Whatever could use another
set moves there, if that lets the choice fit. If the set couldn't do the choice even as it arrived,
the reason is `set "U1" couldn't do it, even with nothing else to run`.

## Who gets what

Nothing on this list is given up for something below it.

1. The hand-backs, the protected plans, and some choice for each required run.
2. Each choice of each run, required or not, by rank, if its run has none yet. In a tie the run that's
   driven first goes first, with its choices in order.
3. The freshest sets for the protected plans' stints, in the order that they're listed.
4. The freshest sets for the required runs, and then for the others, by the rank of the choice that
   each got.
5. Each plan that isn't protected, and the freshest sets for it.

Of the sets that this leaves free, the most worn are handed back. For this, one that has reached
its lap limit counts as 100% worn, though the report shows its true wear.

Fitting runs onto sets is bin packing, so the search gives up on a question after
`--max-dead-ends` (100,000 by default). The report then says so, and marks any choice that was
refused for that reason. The run's next choice still gets its turn, and choices of a lower rank may
get the tires that it could have had. If a choice is known not to fit, but the search gave up on why,
the report says that and blames nothing.

A plan that isn't protected reads `possible` if it got tires, and `no tires` if it can't have any
beside what outranks it. If the search gave up before it found some, the plan reads `search gave up`,
with no stints.

### Where the search still gives up

There are two searches. One [places a job at a time](src/packing.stet), and where that's slow, another
[fills a set at a time](src/filling.stet), which suits sets that differ and long plans. Each has the
limit to itself. What's still hard is many runs on one compound: from about 20, or from about eight
beside a plan that takes nearly every set. These figures are for drawn weekends at the default limit.

| Weekend | Runs | Gave up on something | Lost a choice for that | Slowest |
|-|-|-|-|-|
| The grand prix example, on sets that differ in lap limit or wear. Half have fallbacks, and a quarter name sets | 18 | 0 of 4,000 | 0 | 0.1 s |
| The same on sets that differ in both, with 2 to 12 more plans | 18 | 0 of 1,000 | 0 | 0.2 s |
| Or with 2 to 6 more softs, each with a run in qualifying | 20 to 24 | 1 of 1,000 | 0 | 0.5 s |
| Or with more runs, and two fallbacks on each | 27 to 30 | 2 of 300 | 1 | 0.4 s |
| 14 to 20 sets of one compound, and one long plan | 2 to 7 | 0 of 7,000 | 0 | 0.3 s |
| The same | 8 to 14 | 25 of 1,500 | 0 | 3.4 s |
| With two long plans | 2 to 6 | 0 of 1,000 | 0 | 0.2 s |
| The same | 8 to 14 | 7 of 300 | 0 | 7 s |
| With four long plans | 2 to 6 | 1 of 300 | 0 | 11 s |
| 40 to 60 sets, and one long plan | 2 to 6 | 0 of 150 | 0 | 1.5 s |
| 13 sets of three compounds, half of them used | 60 | 6 of 120 | 1 | 1.6 s |
| 13 used sets of one compound | 24 | 17 of 80 | 1 | 4.2 s |
| The same | 30 | 41 of 48 | 12 | 4.7 s |
| 100 sets of three compounds, half of them used | 150 | 3 of 4 | 0 | 16 s |

Hundreds of runs, plans or stints are slow even when they all fit. It took about 2 s for 300 runs on
one set, 5 to 15 s for the grand prix with 300 protected plans, and 17 s for a plan on 200 sets.

## As a library

`tires.allocate` takes a [Request](src/request.stet), built in code or read from JSON, and returns a
[Report](src/report.stet). It reads and writes nothing. [tires.stet](tires.stet) names its types and
failures. To use it in another project, run `stet add DIR team/tires` there, with this folder as DIR.
Fallbacks go in a run's `fallbacks`. In the report, an outing's `choice` says which was driven, and
`fallbacks` has the table above as data. A named set goes in a run's or a fallback's `set`. If it
couldn't do the choice, the reason is `:named_set_unsuitable(name)`, and not `:no_suitable_set`. A
plan that got no tires has none for its `stints`, and its `search_gave_up` tells `search gave up` from
`no tires`.

```stet
import io
import team/tires { Request }

fn main() {
  report = tires.allocate(Request.from_json(io.read_stdin()))
  for run in report.dropped { Console.print("{run.session} {run.run}: {run.reason}") }
}
```

## What's proved, and what's tested

### Checked on every call, by a proved check

The search isn't proved. Its answer is checked on every call, and the program stops rather than
report one that breaks a rule. It's **proved** that every report which `tires.allocate` returns keeps
these rules, at any limit on dead ends. They're stated in [src/promises.stet](src/promises.stet), in
terms of the request as it was entered and the report as it's returned.

- A set that was handed back is in no later session and no race plan.
- Each hand-back has exactly its count, of the compounds that it takes, and no set goes back twice.
- No set passes its lap limit or 100% wear, in the sessions or in any plan that has tires.
- Every protected plan has a suitable set for each stint, and uses no set twice. The plans are
  alternatives, so two of them may count on the same set.
- Every run is either driven or listed as dropped, and no required run is dropped.
- A run is driven once at most, on a set that suits the choice that the report names, and with that
  choice's laps and wear.
- A choice that names a set is never driven on another.
- A run that's driven on a fallback is listed under Fallbacks, with a reason for each earlier choice.
- A set's laps and wear start as it arrived, and grow by just what each of its runs adds.

### Also proved

- A request is refused as invalid if it has one of these mistakes, and not otherwise:
  - Two compounds, two sets, two sessions, two plans or two runs of one session have the same name.
  - It names an unknown compound.
  - A set arrives past a limit, or with laps and no wear.
  - A plan has no stints.
  - A fallback has a better rank than the choice before it.
  - A choice names an unknown set, or one of another compound.
- The search and the check are given the sets, runs, hand-backs and plans just as they were entered.
- The check never rejects an allocation that obeys the rules.
- The report shows the whole allocation that was checked, and adds nothing to it.

### What the proofs leave out

- Reading the JSON and printing the tables. A name that's blank or has a space at either end, a
  number that's out of range or an unknown field is refused as the JSON is read.
- That the reason for a fallback, a dropped run or an impossible weekend is true, or that a plan
  which reads `no tires` can't have any.
- That a call returns, finds an allocation when there is one, or follows the order under "Who gets
  what". A search that dropped every optional run would meet the proofs, and so would one that passed
  over a choice that fits, called every valid weekend impossible, or always gave up.

### Only tested

| What | How |
|-|-|
| An allocation is found whenever there is one, and follows the order above | Against a model that tries every allocation, on 6,000 fixed weekends and on generated ones. They have 2 to 5 compounds, and up to 8 sets. Half have up to 9 runs, and half have up to 6 with up to two fallbacks each. A third name sets |
| A run falls back, or is dropped, only if the choices that it missed can't fit, or else the report says that the search gave up | Against that model, at the default limit, and at each from 0 to 99 until the search stops giving up |
| The reason for refusing a choice, or for an impossible weekend, is true | The same |
| A plan reads `no tires` only if it can't have any beside what outranks it | The same |
| The same four hold at a real size | On 100 fixed weekends of 13 to 20 sets and 12 to 28 runs, 60 with up to 20 runs and two fallbacks on each, 120 of that size that name sets, and 100 with six runs and eight hand-backs, at the default limit. A plain search confirms that nothing which was refused would fit |
| Used sets and hand-backs don't make the search give up | On 500 fixed weekends of six runs, 12 to 24 sets and up to 16 hand-backs |
| Nor do two fallbacks on every run of the grand prix example, with all of qualifying required | On 300 fixed draws of the fallbacks. |
| Nor does naming sets in the grand prix example | On 400 fixed draws, half of them with fallbacks |
| Nor do its sets, if they differ in lap limit or wear | On 180 fixed draws, some with fallbacks and named sets |
| Nor do one or two long plans, beside two to seven runs | On 140 fixed weekends of 14 to 20 sets |
| Such weekends take under a second | By a script, on four of them. The figures above were measured by hand |
| A weekend that an earlier version settled keeps its choices, reasons, starting wears and errors | Against a digest of that version's answers, for 400 fixed weekends |
| The most worn free sets are handed back, and none that has no laps left is kept in place of a usable one | Against every other choice, on drawn weekends of up to 20 sets |
| Neither search's shortcuts lose an answer | Against a plain search, on 5,000 packings of three sets, and against each other, on 600 of six sets |
| The JSON is read, and the report printed, faithfully | By examples, and by scripts that act out what the built program prints for a grand prix and for 300 runs, with and without fallbacks and named sets. They need Python 3 |
| Another project can use the library | By a script that adds it to a new one, and runs the program above |

Larger weekends' reports are acted out, but nothing checks that they're the best, or that their
reasons are true. That includes the drawn grands prix and the weekends with long plans. The weekends
that are compared with the model seldom need the second search, so that's tested on its own.
