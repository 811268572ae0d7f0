# Notes

## Open questions about the spec

- Should a name that begins or ends with another kind of space, such as a no-break space, be refused
  too? For now only the ordinary space is, and the others are look-alikes that count as different.

## Rules that must always hold

1. A set that we've handed back never runs again, in a session or in the race.
2. Each hand-back has exactly the required number of sets, of the compounds that it takes.
3. No set goes over its lap limit or wears past 100%, whichever race plan we use.
4. Every protected race plan has a suitable set for each stint. A choice that would take that away
   is refused, in any session.
5. A run is driven once at most, exactly as one of its choices asks, and a required run is never
   dropped.
6. A run falls back only if each earlier choice can't fit beside what outranks it, and is dropped
   only if none can, or else the report says that the search gave up. Required runs outrank every
   choice, but only as far as they need some choice.
7. The reason that's given for refusing a choice is true, as things stood at its turn. If the search
   gave up on finding it, the report says only that the choice can't fit.
8. Where the search gives up neither in an earlier version nor in this one, every choice, reason,
   starting wear and error is the same, unless a name is now refused. Among equally good
   allocations, which set does what may differ, and the hand-backs with it.
9. A choice that names a set is never driven on another.
10. A free set with no laps left is never kept while a usable one goes back in its place.
11. A plan reads `no tires` only if it can't have any beside what outranks it.

## Other rules

- A run's choices are the run as entered, and then its fallbacks. A fallback inherits only its rank,
  from the choice before it, and a better rank than that is bad input.
- All choices take turns by rank. In a tie the run that's driven first goes first, with its choices
  in order. A grant is never withdrawn.
- Any of its choices satisfies a required run. If no mix fits, the error names the first required
  run, by its first choice's rank, that can't join those before it, with its first choice's reason.
- If the search gives up on a choice, the run's next choice still gets its turn. There's no
  allocation for that reason only if it can't find a required run any choice.
- `--max-dead-ends` is for each question, and for each of the two ways to search. The second way is
  only tried at a limit above 100, and gives up twice as soon for each run past 20 on a compound.
- When fresh tires are shared, a run counts at the rank of the choice that it got.
- The Fallbacks table has each choice that was tried, for a run that has fallbacks and missed its
  first. A dropped run is listed once, with its first choice's rank and reason.
- A choice is driven whole, on one set.
- A choice may name one of the team's sets, of its own compound. Any other is bad input, even in a
  fallback that's never tried. A fallback doesn't inherit the name, and a stint can't have one.
- Naming a set doesn't reserve it, or change the choice's turn or its other demands. Whatever could
  use another set moves there, if that lets the choice fit.
- If a named set couldn't do its choice even as it arrived, the reason names that set, whether or
  not another could have done it.
- There's one race, after every session and hand-back. A sprint is entered as a session with a
  required run.
- The race plans are alternatives, so two may count on the same set. Within a plan, each stint has a
  set of its own.
- Suitable tires are of the requested compound, no more worn at the start than the request allows,
  and able to finish within the lap limit and 100% wear.
- Nothing can insist on a used set. `new` means no wear at all, and overrides `max_start_wear`.
- A set that arrives with `laps_done` and no `wear` is worn at its compound's rate. One that's
  already past a limit, or has laps and 0 wear, is bad input.
- A lap count or limit is at most 100,000, which is as long as a set lasts at the smallest wear rate.
  No weekend is refused for its size.
- Names are unique within their kind, and a run's within its session.
- A hand-back before any running is entered as a first session with no runs.
- A refused choice's reason names the first protected plan that, together with those listed before
  it, is in its way. If it wouldn't fit even with no plans, the reason is the hand-backs, and failing
  that, the runs that outrank it.
- While a reason is sought, a choice that was refused stays refused, even a required run's.
