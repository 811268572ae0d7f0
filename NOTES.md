# Notes

## Open questions about the spec

- **Are the protected race plans alternatives?** Taken as yes: the car races one of them, so two
  plans may count on the same set. Within a plan, each stint has a set of its own.
- **May a qualifying run break a protected plan?** The spec only says that an optional practice run
  can't. Taken as no, so runs of every session are treated alike, and only their ranks differ.
- **What is a run that isn't optional?** Taken as one marked `required`. If it can't be fitted
  beside the protected plans and the hand-backs, there's no allocation, and the error says why.
- **What are suitable tires?** Taken as the requested compound, no more worn at the start than the
  request allows, and able to finish within the lap limit and 100% wear.
- **Is there one race?** Taken as yes, after every session and hand-back. A sprint can be entered as
  a session with a required run.
- **What if the search gives up on an optional run?** Taken as dropping it, saying so, and going on,
  so a lower rank may get its tires. The alternative is to give no allocation at all.
- **Which free sets are handed back?** Taken as the most worn. The alternative is those with the
  fewest laps left, which can be other sets when lap limits or wear rates differ.

## Rules that must always hold

1. A set that we've handed back never runs again, in a session or in the race.
2. Each hand-back has exactly the required number of sets, of the compounds that it takes.
3. No set goes over its lap limit or wears past 100%, whichever race plan we use.
4. Every protected race plan has a suitable set for each stint. A run that would take that away is
   refused.
5. A run that goes ahead gets the tires that it asked for, and a required run is never dropped.
6. A run is dropped only if it can't fit beside what outranks it, or else the report says that the
   search gave up.
7. The reason that's given for a drop is true. If the search gave up on finding it, the report says
   only that the run can't fit.

## Other rules

- Of two runs with the same rank, the one that's driven first wins.
- A run is driven whole, on one set, or dropped. It's never shortened or moved to another compound.
- Nothing can insist on a used set. `new` means no wear at all, and overrides `max_start_wear`.
- A set that arrives with `laps_done` and no `wear` is worn at its compound's rate. One that's
  already past a limit, or has laps and 0 wear, is bad input.
- A lap count or limit is at most 100,000, which is as long as a set lasts at the smallest wear rate.
- Names are compared exactly. They're unique within their kind, and a run's within its session.
- A hand-back before any running is entered as a first session with no runs.
- A dropped run's reason names the first protected plan that, together with those listed before it,
  is in its way. If it wouldn't fit even with no plans, the reason is the hand-backs, and failing
  that, the runs that outrank it.
