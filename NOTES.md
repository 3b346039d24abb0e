# Notes

## Open questions about the spec
- What does a rush of less than 0 mean? It can't be met, just as a rush of 0 can't, so its job is due within the first 0.
- Is a rush that asks nothing still refused if its job isn't in my list? It is, since the number is probably a mistake.

## Rules that must always hold
1. Everything that a job needs is there when it runs, in the place where the plan says it is.
2. I'm never told to use a place that I don't have, to load into a place without emptying it, or to remove something that isn't there.
3. For the order that the jobs run in, no plan makes fewer loads.
4. If a job needs more than fits, I'm told which one, and get no plan. Work that fits is never refused, so long as some order keeps any conditions that I gave. The one exception is when I say that something is loaded in a place that I don't have, and then I'm told that instead.
5. The number of loads that's shown for an extra place is what I'd really get with that place.
6. When the order is chosen for me, every job runs exactly once, and every before and every rush is kept.
7. If my own order keeps the conditions, the chosen one never takes more loads.
8. The plan for a chosen order is exactly the one that I'd get by listing the jobs in that order myself.

## Other rules
- A thing that a job lists twice takes one place.
- Empty places are filled from the lowest number up. Among things that are needed equally far ahead, or never again, the one in the lowest place goes first.
- Two places can start with the same thing. Jobs use the first copy, and the others are spares that are never needed. A spare ties with a thing that's never needed again: from x, a, a, a job that needs a and b leaves b, a, a.
- Empty places beyond the capacity are ignored.
- Work that doesn't fit gets no table of extra places. Extra places start empty.
- A thing that's loaded beyond the capacity is named before a job that's too big, and both before any fault in the conditions.
- Asking for a job's needs can't fail.
- With up to 8 jobs, a chosen order has the fewest loads, and among equals the lowest first job, then the lowest second, and so on. With up to 60, moving one job never saves a load. Only orders that keep the conditions count.
- If my own order keeps the conditions and nothing better is found, I get it back. The same input always gives the same order.
- With up to 6 needs a job, choosing takes at most two seconds for 60 jobs, ten for 1,000 and a minute for 100,000. No list is refused for its length.
- Conditions are refused for a job that isn't in my list, then for a circle, then for rushes that can't be met. Within one before, the job that's to run first is looked at first.
