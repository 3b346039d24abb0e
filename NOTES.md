# Notes

## Open questions about the spec
- Can two places start with the same thing? The spec doesn't say. Real machines do, so it's accepted: jobs use the first copy, and the others are spares that are never needed.
- When a place is wanted, should a spare go before a thing that's never needed again? They tie, so the lowest place goes first: from x, a, a, a job that needs a and b leaves b, a, a. That costs this plan nothing, but a later plan that needs x has to load it again.
- How is a job "named"? Jobs are of the caller's own type, so a refusal gives the job's position in the list. If several jobs don't fit, it gives the first.
- Should the extra places be shown for work that doesn't fit? It's refused, as a plan is. To see the loads on a larger machine, the caller passes a capacity that every job fits.
- How far should the effect of extra places be shown? It's shown up to the last place that saves a load. Extra places start empty.

## Rules that must always hold
1. Everything that a job needs is there when it runs, in the place where the plan says it is.
2. I'm never told to use a place that I don't have, to load into a place without emptying it, or to remove something that isn't there.
3. For my order of jobs, no plan makes fewer loads.
4. If a job needs more than fits, I'm told which one, and get no plan. Work that fits is never refused. The one exception is when I say that something is loaded in a place that I don't have, and then I'm told that instead.
5. The number of loads that's shown for an extra place is what I'd really get with that place.

## Other rules
- A thing that a job lists twice takes one place.
- Empty places are filled from the lowest number up. Among things that are needed equally far ahead, or never again, the one in the lowest place goes first.
- Empty places beyond the capacity are ignored.
