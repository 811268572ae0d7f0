# Reviews

## 2027-01-09, at 9865095

### What was tried

- 58,000 small weekends with fallbacks and named sets, against a separate model that tries every
  allocation. Every choice, reason, starting wear and error agreed. The quarter drawn without names also got
  the same output as from the program before named sets (6c9222a).
- 53,000 weekends of 18 to 27 runs, run again with some or all choices naming the set that they had
  just been given, half with the sets shuffled. No choice or wear changed, and none took over 0.05 s.
- 42,000 grand prix and sprint weekends whose runs list up to four named sets in order of preference.
  None gave up. Also 42,000 with one compound, and 5,000 endurance weekends: see below.
- Each limit's edge, odd names, repeated keys, cut, doubled and empty input, a full disk, and a caller
  in another project. Nothing was wrong, and nothing panicked.

### Bug: an easy weekend with a long race plan gets no allocation, even after six minutes

An endurance weekend: 15 sets, three runs and one plan of 13 stints. This prints the request.

```python
import json
done = [0, 0, 0, 0, 0, 2, 5, 6, 7, 8, 9, 1, 3, 4, 10]
stints = [34, 31, 33, 32, 31, 31, 30, 34, 30, 29, 28, 27, 26]
def run(name, rank, laps, **more):
    return dict(name=name, rank=rank, required=True, compound="slick", laps=laps, **more)
print(json.dumps({
    "compounds": [{"name": "slick", "lap_limit": 45, "wear_per_lap": 2}],
    "sets": [{"name": f"T{i + 1}", "compound": "slick", "laps_done": n} for i, n in enumerate(done)],
    "sessions": [{"name": "FP1", "hand_backs": [{"count": 2}]},
                 {"name": "FP2", "runs": [run("long run", 2, 12)]},
                 {"name": "Q", "runs": [run("Q1", 1, 3, new=True), run("Q2", 1, 3, new=True)]}],
    "race_plans": [{"name": "A", "protected": True,
                    "stints": [{"compound": "slick", "laps": n} for n in stints]}]}))
```

**The right answer** is an allocation, and it can be found by hand. Give each run a new set, hand
back T11 and T15, and race the long run's set in the 26-lap stint. The other 12 sets can each do any
stint. With `"set": "T1"` on the long run, which only asks for more, the program prints that in
0.003 s.

**What it did.** It exits with 4, and says to raise `--max-dead-ends`. At 2,000,000,000 it worked for
6 min 12 s, and said the same. If the long run isn't required, it's dropped, with "the search gave up
before it found a way to fit it". The README allows giving up, but for many runs on one compound, and
this has three. The ticket wants a real weekend in under a second.

- It starts at about nine stints. With the first 11 sets and 9 stints it already exits with 4. At the
  raised limit, one, two and three more of each took 0.7 s, 6 s and 49 s.
- A plan that's plainly impossible goes the same way. Take 12 sets with 0 to 11 laps done (limit 60, 1%
  a lap), a hand-back of one, stints of 20 to 31 laps and no runs. It exits with 4, and at the raised
  limit takes 2 minutes to say that 11 sets can't do 12 stints.
- It isn't rare. On drawn weekends of 8 to 14 runs and one or two long plans, a run was dropped because
  the search gave up in 9 of 1,679 with 8 to 12 sets, 138 of 1,679 with 14 to 20, and 293 of 1,676
  with 24 to 32.
- The program did this before named sets too. Mending it changes the answer to requests that name no
  set, so it meets rules 8 and 10 of NOTES.md.

### For the owner to decide

1. **Giving up drops runs that fit, with short plans too.** With 18 runs like the grand prix's, on
   8 to 13 sets of one compound, half of them used, 47 of 10,000 weekends dropped a run that way. In
   24 a dropped run did fit, as a limit of 5,000,000 showed in 0.1 to 5 s. The report says that it gave
   up, but the exit code is 0. Should the default limit be higher?
2. **Long lists of named sets can take over a second.** In the grand prix example with one set back
   after each practice, six required qualifying runs at rank 20, each with all eight softs as its
   choices, took 1.5 s, and the search gave up on "warm-up". With five softs each it took 0.2 s.
3. **A set with no laps left can be kept, while a usable one goes back.** One set is at 5 of 5 laps and
   20% wear, another is at 6 of 20 and 24%, and one is owed. The second goes, since only wear counts.

## 2027-01-09, at 71810dc

A second review of the same code, which looks where the first didn't. The first one's bug still stands.

### What was tried

- The grand prix example with sets that differ a little, with three-decimal wear rates, with nearly
  every run required and able to change compound, and with 3 to 300 race plans.
- 2,800 weekends of other shapes, with up to 12 compounds, 10 sessions and 24 hand-backs, or with
  several plans of four to six stints. None gave up, or took over 0.1 s.
- 10,000 weekends, each rewritten in eight ways that shouldn't matter, such as laps times 100 at a
  hundredth of the wear rate, every plan entered twice, and ranks near the largest integer. No
  choice, wear, reason or error changed.
- Numbers with exponents or too many places, nulls, a byte order mark, UTF-16, deep nesting, names
  that resemble the report's words, a link, a pipe, a folder and closed streams. Nothing panicked.

### Bug: the grand prix example loses runs that fit, once its soft sets differ a little

This gives the example's eight softs lap limits of 22 to 29, where all had 22.

```python
import json
weekend = json.load(open("examples/grand_prix.json"))
for at, soft in enumerate(weekend["sets"][:8]):
    soft["lap_limit"] = 22 + at
print(json.dumps(weekend))
```

**The right answer** drives every run but "hard long run" and "Q3 banker", as the example does. No
limit went down, so the example's own allocation still obeys every rule. With all eight at 29, the
program finds it in 0.005 s.

**What it did.** It also drops "warm-up" and "second quali sim", with "the search gave up before it
found a way to fit it", and exits with 0. So longer-lived tires cost two runs. The README allows
giving up, but its tables have the example's 18 runs never doing so, and taking 0.01 s. Here it takes
1.4 s to get the right answer, at a limit of 5,000,000, and the ticket wants under a second.

- **Wear does it too.** Leave the limits alone, and give the softs one lap each and 2%, 2.1% and so on
  to 2.7% wear. Have each run that asks for `new` ask for `"max_start_wear": 5` instead. The same two
  runs are dropped. With all eight at 2.7%, which is no fresher, both are driven.
- **There may be no allocation.** In either request, make the 16 runs that fit required. It exits
  with 4.
- **A plan that has tires is shown as "no tires".** With limits of 22, 22, 22, 23, 24, 25, 26 and 27,
  that's what "late safety car" gets, though the report leaves it M1, H1 and a soft at 15%. Its row
  doesn't say that the search gave up. Only the last line does, and that names nothing.
- **Raising the limit soon stops helping.** To the first request, add softs with limits of 30, 31 and
  32, one at a time, each with one more qualifying run like Q3. At 2,000,000,000 that took 15 s, then
  150 s, and then was stopped after 500 s. With equal limits it takes 0.02 s at most. At the default
  limit, the second of those drops "Q2 banker", of rank 4, which fits.
- **It isn't rare.** With each set's limit drawn within four laps of its compound's, 26 of 200 weekends
  lost a run that fits, and 60 more lost the plan. With four sets in five scrubbed for a lap, to 1% to
  4% wear, and `new` replaced by 5% for runs and stints, 115 of 200 lost a run that fits.
- If "soft push" names S1 in the first request, which only asks for more, the same 16 runs are driven
  in 0.02 s. The program before named sets (6c9222a) prints the same wrong answer as today's, so this
  meets rules 8 and 10 of NOTES.md, as the first review's bug does.

### For the owner to decide

1. **Should a plan say when the search gave up on it?** A choice does. A plan that isn't protected
   reads "no tires" whether it can't have any or the search gave up, and `stints` is none for both.
2. **Hundreds of plans or runs are slow, even when all of them fit.** The grand prix example took 1 s
   with 100 protected plans, and 14 s with 300. One set with room for every run took 4 s for 300 runs,
   and was stopped after 100 s for 1,000. NOTES.md says that no weekend is refused for its size.
3. **Names that look the same are different sets.** "S2" and "S2 " are both accepted, so a set that's
   entered twice with a stray space counts as two. The report then shows S2 as handed back, and as a
   spare for the race. NOTES.md does say that names are compared exactly.
