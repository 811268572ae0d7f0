# Notes

## Open questions about the spec

There are none.

## Rules that must always hold

1. A set that we've handed back never runs again, in a session or in the race.
2. Each hand-back has exactly the required number of sets, of the compounds that it takes.
3. No set goes over its lap limit or wears past 100%, whichever race plan we use.
4. Every protected race plan has a suitable set for each stint. A choice that would take that away
   is refused, in any session.
5. A run is driven once at most, exactly as one of its choices asks, and so on the set that the
   choice names, if it names one. A required run is never dropped.
6. A choice is refused, or a plan gets no tires, only if it can't fit beside what outranks it, or
   else the report says of it that the search gave up. Required runs outrank every choice, but only
   as far as they need some choice.
7. The reason that's given for refusing a choice is true, as things stood at its turn. If the search
   gave up on finding it, the report says only that the choice can't fit.
8. A free set with no laps left is never kept while a usable one goes back in its place.

## Other rules

- There's one race, after every session and hand-back. A sprint is entered as a session with a
  required run.
- A hand-back before any running is entered as a first session with no runs.
- Suitable tires are of the requested compound, no more worn at the start than the request allows,
  and able to finish within the lap limit and 100% wear.
- Nothing can insist on a used set. `new` means no wear at all, and overrides `max_start_wear`.
- A set that arrives with `laps_done` and no `wear` is worn at its compound's rate.
- A lap count or limit is at most 100,000, which is as long as a set lasts at the smallest wear rate.
  No weekend is refused for its size.
- A mistake in a fallback is bad input, even if that fallback would never be tried.
- A choice is driven whole, on one set, and once it's granted, it's never withdrawn.
- If the required runs can't all have a choice, the error names the first of them, by its first
  choice's rank, that can't join those before it. It gives that first choice's reason.
- Giving up on a required run's choice leaves the weekend without an allocation only if the search
  finds that run no other choice.
- The second search is only tried when `--max-dead-ends` is above 100, and it gives up twice as soon
  for each run past 20 on a compound.
- A refused choice's reason names the first protected plan that, together with those listed before
  it, is in its way. If it wouldn't fit even with no plans, the reason is the hand-backs, and failing
  that, the runs that outrank it.
- While a reason is sought, a choice that was refused stays refused, even a required run's.
