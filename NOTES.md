# Notes

## Open questions about the spec
None.

## Rules that must always hold
1. Everything that a job needs is there when it runs, in the place where the plan says it is.
2. I'm never told to use a place that I don't have, to load into a place without emptying it, or to remove something that isn't there.
3. For the order that the jobs run in, no plan makes fewer loads, whatever favorites I name.
4. If a job needs more than fits, I'm told which one, and get no plan. If I say that something is loaded in a place that I don't have, I'm told that instead. Other work is never refused, so long as some order keeps my conditions. Favorites change none of this, and no refusal's details.
5. The number of loads that's shown for an extra place is what I'd really get with that place.
6. When the order is chosen for me, every job runs exactly once, and every before and every rush is kept. If my own order keeps them too, the chosen one never takes more loads.
7. The plan for a chosen order is exactly the one that I'd get by listing the jobs in that order myself, with the same favorites.
8. A favorite is only loaded for a job that needs it, and naming favorites never leaves fewer of them on at the end than naming none.
9. With no rushes, families that each fit and can run one after another take no more loads than there are different things needed. Jobs are a family if they share a thing, directly or through other jobs.
10. A program whose things are whole numbers of any size can be released.

## Other rules
- A thing that a job lists twice takes one place.
- Empty places are filled from the lowest number up. Among things that could equally well be given up, the one in the lowest place goes first.
- Two places can start with the same thing. Jobs use the first copy, and the others are spares that are never needed, and aren't favorites. A spare ties with a thing that's never needed again: from x, a, a, a job that needs a and b leaves b, a, a.
- Empty places beyond the capacity are ignored, and extra places start empty.
- A job that needs nothing is a family of its own.
- A rush below 0 is a rush of 0. A rush that asks nothing is still refused if its job isn't in my list.
- If neither job of a before is in my list, the refusal names the one that's to run first.
