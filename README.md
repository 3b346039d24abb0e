# athand
This Stet package plans what to keep in a limited set of places when you know all the upcoming needs. The places might hold threads on an embroidery machine, tools in a magazine, or pages in a cache. You give it your jobs in order, and it tells you what to load and remove before each one. It makes the fewest loads, by giving up what's needed furthest ahead. It can also [leave your favorites on](#favorites) and [choose the order](#choosing-the-order).

## Making a plan
In your Stet project, run `stet add PATH/TO/THIS/FOLDER workshop/athand`. Put this in src/main.stet, and run it with `stet run src/main.stet`.

```stet
import workshop/athand

data Design { name: Text, colors: List<Text> }

fn main() {
  designs = [
    Design { name: "flag", colors: ["red", "white"] },
    Design { name: "leaf", colors: ["green"] },
    Design { name: "heart", colors: ["red"] },
    Design { name: "daisy", colors: ["white", "green"] },
  ]

  // There are two places. Place 0 is empty, and white is already in place 1.
  loaded: List<Text?> = [none, "white"]
  plan = athand.plan(designs, design => design.colors, 2, loaded)
  for job, step in plan.steps {
    for change in step.changes {
      before = change.remove else "nothing"
      Console.print("before {designs[job].name}: place {change.place}, {before} -> {change.load}")
    }
  }

  Console.print("{athand.loads_by_extra_places(designs, design => design.colors, 2, loaded)}")
}
```
```text
before flag: place 0, nothing -> red
before leaf: place 1, white -> green
before daisy: place 0, red -> white
[3, 2]
```
The last line says that this takes three loads, that one more place would make it two, and that no more would help. There's a longer example in demo/main.stet.

A job can be of any type. A thing can be of any type that can be a Map's key and owns its data, such as Text but not Str. Each thing takes one place and fits any place, and every load costs the same. Jobs and places are numbered from 0.

A *layout* is a list of what's in each place, with `none` for an empty one. Places past the end of the list are empty too. Declare a layout with its type, as the example does, or make one with `things.map(thing => some(thing))`.

| Call | What it gives |
|-|-|
| `plan(jobs, needs, capacity, loaded, favorites)` | It returns a Plan, with a Step for each job. `loaded` is a layout. |
| `step.changes` | These are to be made before the job. Each has a `place`, what to `remove` from it (or none) and what to `load`. |
| `step.places` | This says where each of the job's needs is, in the order that `needs` gave them. |
| `plan.load_count()` | It counts the plan's loads. |
| `plan.layout_during(job)` | It returns the layout while that job runs. It replays the plan, so to visit every job, copy `plan.start` and call `step.apply_to(edit layout)` for each step. |
| `plan.final_layout()` | It returns what's left at the end, which can be the next plan's `loaded`. |
| `loads_by_extra_places(jobs, needs, capacity, loaded)` | It lists the fewest loads with 0, 1, 2 and more extra places, up to the last that helps. |
| `schedule(jobs, needs, capacity, loaded, befores, rushes, favorites)` | It returns the `order` that it chose, the `plan` for that order, and the `listed_loads` that your list takes as it stands. |

You can leave out any argument after `capacity`. Each call asks each job for its `needs` once, in your list's order. That function can't fail, so look up anything that might before you call.

If the work doesn't fit, `plan`, `loads_by_extra_places` and `schedule` fail with a `Refusal`, which prints as a sentence. It's the first of these that applies:
- `:no_such_place(place, capacity)` names the first place beyond the capacity that `loaded` has a thing in.
- `:too_big(job, needed, capacity)` names the first job that needs more different things than fit, and says how many.

## Favorites
Name the things that you'd like left on the machine, in `plan` or in `schedule`.
```stet
import workshop/athand

fn main() {
  jobs: List<List<Text>> = [["coral"], ["denim"]]
  loaded: List<Text?> = ["black", "white", "mauve"]
  plan = athand.plan(jobs, job => job, 3, loaded, favorites: ["black", "white"])
  Console.print(plan.final_layout().map(color => color else "-").join(" "))
}
```
```text
black white denim
```
With no favorites, that leaves denim, white and mauve.
1. **Other things are given up first.** A favorite only goes if the next job needs everything loaded that isn't a favorite. Among the favorites, and among the other things, what's needed furthest ahead goes first.
2. **On some days, favorites only win ties.** That happens if following rule 1 all day would cost a load, or would leave fewer favorites on at the end. Then what's needed furthest ahead goes first all day, and a favorite only outlasts things that are needed at least as far ahead. The plan doesn't say which kind of day it is.
3. **As many as possible are left on.** No plan for that order leaves more different favorites on at the end, unless it makes more loads. So naming them never leaves fewer on than naming none.
4. **They cost nothing.** They never change the number of loads, the order that's chosen, or whether work is refused.

The order of your favorites means nothing, and one that's named twice counts once. You may name more than you have places, or things that never come up.

## Choosing the order
```stet
import workshop/athand { Before, Rush }

fn main() {
  jobs = ["ab", "cd", "ab", "cd"]
  befores = [Before { first: 1, then: 2 }]  // Job 1 runs at some time before job 2.
  rushes = [Rush { job: 3, within: 2 }]     // Job 3 is among the first 2 to run.
  chosen = athand.schedule(jobs, job => job.char_list(), 2, befores: befores, rushes: rushes)
  Console.print("{chosen.order}: {chosen.plan.load_count()} loads, not {chosen.listed_loads}")
}
```
```text
[1, 3, 0, 2]: 4 loads, not 8
```
The conditions and the order name jobs by their positions in your list. The plan is in running order, so `plan.steps[i]` and `plan.layout_during(i)` are for `jobs[order[i]]`. If your list keeps the conditions, you get it back unchanged unless a load is saved. If it doesn't, the chosen order may take more than `listed_loads`. The same input always gives the same answer, and no list is refused for its length.

If the work fits but no order keeps the conditions, `schedule` fails with a `Conflict`, which also prints as a sentence. It's the first of these that applies:
- `:no_such_job(job)` has the first number that isn't a position in your list, looking through the befores and then the rushes.
- `:circle(jobs)` has the jobs of one circle of befores, from its lowest job on. Each has to run before the next, and the last before the first.
- `:too_many_due(within, jobs)` has the smallest N within which more than N jobs are due, and all of those jobs, lowest first. A job is due if it has a rush of N or less, or has to run before such a job, directly or through others.

### How good the order is
Only the orders that keep the conditions count here.
- With up to 8 jobs, no order takes fewer loads. Among equals, you get the one with the lowest first job, then the lowest second, and so on.
- With 9 to 60 jobs, taking one job out and putting it back elsewhere never saves a load, but a larger change might.
- With more, you get the best that a limited search finds, and even one move might improve it. The longer the list, the less each part of it is searched.

**You can count on the rule for families at any length.** Jobs are a *family* if they share a thing, directly or through other jobs. Suppose that each family's things all fit together, the befores let the families run one after another, and there's no rush. Then you get no more loads than there are different things needed. So 500 patches, each with one of 50 backing colors before one of 10 lettering colors, take 60 loads.

On other days a long list has no promised bound, and nothing warns you if its order is far from the best. This is what the tests get:
- Families come within a tenth of running one after another, even if half or all of the jobs share one more color, or one job is a rush. Those 500 patches take 61 loads if every job also needs white, with or without a rush.
- Patches whose backings and letterings come from the same colors load each color at most twice.
- Jobs that each need an overlapping run of 100 to 10,000 things come within a fifth of the best.

To see how much room is left, count the different things that you need and haven't loaded. No order takes fewer loads than that.

## How long it takes
A million needs take about half a second to plan, two or three times that with favorites, and up to about two seconds for the extra places. Choosing an order takes longer. With up to 6 needs a job, these are its times and the limits that it keeps:

| Jobs | 8 | 60 | 1,000 | 100,000 | A million |
|-|-|-|-|-|-|
| Usually up to | hundredths of a second | 0.5 s | 3 s | 8 s | 20 s |
| Limit | 2 s | 2 s | 10 s | 1 minute | none |

Befores can double the usual times for 100,000 jobs and for a million.

**Very wide jobs are slow to order, and the wait is worst at 8 jobs and at 60,** where a thorough search ends. These are the longest times in three shapes of work:

| Jobs | 7 | **8** | 9 | 30 | **60** | 61 | 1,000 |
|-|-|-|-|-|-|-|-|
| 1,000 needs each | 0.2 s | **1.2 s** | 0.2 s | 0.5 s | **4 s** | 0.5 s | 2.5 s |
| 10,000 needs each | 1.3 s | **12 s** | 0.3 s | 5 s | **1 minute** | 1 s | 11 s |

Allow two or three times that. With 10,000 needs each, 8 jobs take from 12 seconds to half a minute, 60 take from one minute to over two, and 61 take under two seconds.

## What's proved
These hold with or without favorites.
- Everything that a job needs is there when it runs, in the place that its step gives.
- A plan uses no place beyond the capacity, and each change removes exactly what's in its place.
- No other way to run the jobs in that order makes fewer loads, even one that loads early or moves things between places for nothing.
- A thing is only loaded when the next job needs it and it's missing, so a favorite isn't put back for the evening. Nothing is removed while a place is empty.
- The four rules for favorites hold, and with no favorites, what's given up is needed no sooner than anything that stays. Taking off one of two copies doesn't count as giving a thing up. Where rule 1 leaves a tie open, rule 2 may apply if any way to break it does worse.
- `load_count` and the layouts agree with the plan's changes.
- Each number from `loads_by_extra_places` is the loads in the plan that you'd get with that many extra places. Every extra place in the list saves a load, and no later one does.
- A chosen order runs every job exactly once, and keeps every before and every rush. It only replaces a list that keeps them too if it saves a load.
- A schedule's plan and `listed_loads` are exactly what `plan` gives for the chosen order and for your list.
- The rule for families holds.
- Work is refused exactly when a `Refusal` or a `Conflict` applies, with the details that are given above.
- `plan`, `loads_by_extra_places` and `schedule` always end and don't panic, given enough memory and a `needs` that returns. The layout calls don't panic either, unless you ask for a job that isn't in the plan.

The proofs have these limits:
- Stet proves generic code one type at a time, here for things that are Text, Int, a record of both, `u8` or `i8`. Other types run the same code, and releasing your own program proves some of the claims again for yours.
- They don't rule out running out of stack in `loads_by_extra_places`, though its one recursion is never more than 33 calls deep.
- They don't rule out an overflow in `load_count`, or in `schedule`'s totals of loads, needs and befores. That would take more of those than fit in memory.
- The quick count of loads that `schedule`'s searches use isn't proved, and nor is its check that a job which fits finds a place for each need, which would panic. The searches only propose orders, and proved code decides whether to take each. So a fault in them could cost loads, but couldn't break a condition.

## What's only tested
- How good a chosen order is, apart from the rule for families, is only tested. The tests plan every other order of up to 8 jobs and every single move of up to 60, and compare long lists with orders that are known to be good.
- The time limits for choosing an order are checked for five shapes of work. The other times were only measured.
- Tests check how ties are broken and which of two copies is used, which NOTES.md describes.
- They check that the same input gives the same order, that reordering or repeating the favorites changes nothing, and that favorites don't change which circle is named.
- They check the refusals' wording, when `needs` is called, and a `needs` that has effects.
- They check things that are variants, tuples, lists or optionals, and that a program releases with each size of whole number.

## Working on the package
| Where | What's there |
|-|-|
| athand.stet | It has the public calls and their claims. |
| core/ | This code does the work. Start at machine.stet for plans, savings.stet for extra places, and ordering.stet for orders. |
| rules/ | These files define the words that the claims use. |
| lemmas/, proved.stet | The lemmas say why the claims hold, starting with fewest.stet. proved.stet has the claims that compare several calls. |
| tests/ | `stet test` runs these tests, and the .tests files beside the code. They share days.stet, drawing.tests and order_checks.tests. |
| test/ | These scripts time the built code and try a release. Stet looks for them under this name, and `stet test --scripts` runs them. |
| slow/ | This script takes too long for every change, so run it by hand. |

A change has to pass `stet prove --thorough` and `stet test --thorough --scripts`.
