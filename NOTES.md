# Notes

## Open questions about the spec
None.

## Rules that must always hold
1. Everything that a job needs is there when it runs, in the place where the plan says it is.
2. I'm never told to use a place that I don't have, to load into a place without emptying it, or to remove something that isn't there.
3. For the order that the jobs run in, no plan makes fewer loads.
4. If a job needs more than fits, I'm told which one, and get no plan. Work that fits is never refused, so long as some order keeps any conditions that I gave. The one exception is when I say that something is loaded in a place that I don't have, and then I'm told that instead.
5. The number of loads that's shown for an extra place is what I'd really get with that place.
6. When the order is chosen for me, every job runs exactly once, and every before and every rush is kept.
7. If my own order keeps the conditions, the chosen one never takes more loads.
8. The plan for a chosen order is exactly the one that I'd get by listing the jobs in that order myself, with the same favorites.
9. A favorite is only loaded for a job that needs it.
10. Naming favorites never gets work refused, and never changes a refusal.
11. Naming favorites never costs a load, and never leaves fewer of them on at the end than naming none.
12. A program whose things are whole numbers of any size can be released.
13. With no rushes, families that each fit and can run one after another take no more loads than there are different things needed. Jobs are a family if they share a thing, directly or through other jobs.

## Other rules
- A thing that a job lists twice takes one place.
- Empty places are filled from the lowest number up. Among things that are needed equally far ahead, or never again, favorites go last, and otherwise the one in the lowest place goes first.
- When a place has to be emptied, anything that isn't a favorite and that the job doesn't need goes ahead of a favorite. Within each kind, what's needed furthest ahead goes first. If doing that all day would cost a load, or leave fewer favorites on at the end than letting them only win ties, then all day what's needed furthest ahead goes first, and favorites only win ties. The plan doesn't say which it did. A favorite that's in two places counts once.
- The order of my favorites means nothing, and one that's named twice counts once. There may be more of them than places, and they needn't come up.
- Favorites play no part in choosing the order, or in the table of extra places.
- Two places can start with the same thing. Jobs use the first copy, and the others are spares that are never needed, and aren't favorites. A spare ties with a thing that's never needed again: from x, a, a, a job that needs a and b leaves b, a, a.
- Empty places beyond the capacity are ignored.
- Work that doesn't fit gets no table of extra places. Extra places start empty.
- A thing that's loaded beyond the capacity is named before a job that's too big, and both before any fault in the conditions.
- Asking for a job's needs can't fail.
- With up to 8 jobs, a chosen order has the fewest loads, and among equals the lowest first job, then the lowest second, and so on. With up to 60, moving one job never saves a load. Only orders that keep the conditions count.
- A job that needs nothing is a family of its own.
- If my own order keeps the conditions and nothing better is found, I get it back. The same input always gives the same order.
- With up to 6 needs a job, choosing takes at most two seconds for 60 jobs, ten for 1,000 and a minute for 100,000. No list is refused for its length.
- A rush below 0 is a rush of 0. A rush that asks nothing is still refused if its job isn't in my list.
- Conditions are refused for a job that isn't in my list, then for a circle, then for rushes that can't be met. Within one before, the job that's to run first is looked at first.
