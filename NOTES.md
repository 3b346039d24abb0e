# Notes

## Open questions about the spec
- Can two places start with the same thing? The spec doesn't say. Real machines do, so it's accepted: jobs use the first copy, and the others are spares that are never needed.
- How is a job "named"? Jobs are of the caller's own type, so a refusal gives the job's position in the list. If several jobs don't fit, it gives the first.
- How far should the effect of extra places be shown? It's shown up to the last place that saves a load. Extra places start empty.

## Rules that must always hold
1. Everything that a job needs is there when it runs, in the place where the plan says it is.
2. I'm never told to use a place that I don't have, to load into a place without emptying it, or to remove something that isn't there.
3. For my order of jobs, no plan makes fewer loads.
4. If a job needs more than fits, I'm told which one, and get no plan. Work that fits is never refused.
5. The number of loads that's shown for an extra place is what I'd really get with that place.

## Other rules
- A thing that a job lists twice takes one place.
- Nothing is loaded before a job that doesn't need it, and nothing is removed while a place is empty.
- Empty places are filled from the lowest number up. Among things that are needed equally far ahead, or never again, the one in the lowest place goes first.
- A thing that's loaded in a place beyond the capacity is refused, even if a job doesn't fit either. Empty places beyond the capacity are ignored.
