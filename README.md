# athand
Plans loads and removals for a limited set of places when all the upcoming needs are known: threads on an embroidery machine, tools in a magazine, or pages in a cache. It gives up what's needed furthest ahead, which makes the fewest loads for your order of jobs. It can also [leave your favorites on](#favorites), on days when that costs no load, and [choose the order](#choosing-the-order).

Add it to a Stet project with `stet add PATH/TO/THIS/FOLDER workshop/athand`.

```stet
import workshop/athand

data Design { name: Text, colors: List<Text> }

fn main() {
  designs = [
    Design { name: "flag", colors: ["red", "white"] },
    Design { name: "leaf", colors: ["green"] },
    Design { name: "heart", colors: ["red"] },
    Design { name: "daisy", colors: ["white", "green"] },
  ]

  // There are two places. Place 0 is empty, and white is already in place 1.
  loaded: List<Text?> = [none, "white"]
  plan = athand.plan(designs, design => design.colors, 2, loaded)
  for job, step in plan.steps {
    for change in step.changes {
      before = change.remove else "nothing"
      Console.print("before {designs[job].name}: place {change.place}, {before} -> {change.load}")
    }
  }

  Console.print("{athand.loads_by_extra_places(designs, design => design.colors, 2, loaded)}")
}
```
```text
before flag: place 0, nothing -> red
before leaf: place 1, white -> green
before daisy: place 0, red -> white
[3, 2]
```
The last line says that this takes three loads, that one more place would make it two, and that no more would help. demo/main.stet is a longer example.

## The calls
Jobs can be of any type, and things of any type that can be a Map's key and owns its data (Text, and not Str). `needs` can't fail, so look up anything that might before you call. Jobs and places are numbered from 0, in a refusal's sentence too. A *layout* is a list of what's in each place, with `none` for an empty one. Places past the end of the list are empty too. Declare one with its type, as the example does, or make one from a plain list with `things.map(thing => some(thing))`.

| Call | What it gives |
|-|-|
| `plan(jobs, needs, capacity, loaded, favorites)` | A Plan, with a Step for each job. `loaded` is a layout, and `favorites` is a list of things. Each can be left out. |
| `step.changes` | What to do before the job. Each has a `place`, what to `remove` from it (or none) and what to `load`. |
| `step.places` | Where each of the job's needs is, in the order that `needs` gave them. |
| `plan.load_count()` | The number of loads in the plan. |
| `plan.layout_during(job)` | What's in every place while that job runs. It replays the plan, so to visit every job, copy `plan.start` and call `step.apply_to(edit layout)` for each step. |
| `plan.final_layout()` | What's left at the end, which can be the next plan's `loaded`. |
| `loads_by_extra_places(jobs, needs, capacity, loaded)` | The fewest loads with 0, 1, 2 and more extra places, up to the last that helps. |
| `schedule(jobs, needs, capacity, loaded, befores, rushes, favorites)` | A Schedule: the `order` that it chose, the `plan` for that order, and the `listed_loads` that your list takes as it stands. The last four arguments can each be left out. |

`plan`, `loads_by_extra_places` and `schedule` fail with a `Refusal`, which prints as a sentence:
- `:too_big(job, needed, capacity)` has the position of the first job that needs more different things than fit.
- `:no_such_place(place, capacity)` means that `loaded` has a thing beyond the capacity.

Each thing takes one place and fits any place, and every load costs the same. Only `schedule` reorders the jobs. A million needs take about half a second to plan, two or three times that with favorites, and up to about two seconds for the extra places.

## Favorites
Name the things that you'd like left on the machine, in `plan` or in `schedule`.
```stet
import workshop/athand

fn main() {
  jobs: List<List<Text>> = [["coral"], ["denim"]]
  loaded: List<Text?> = ["black", "white", "mauve"]
  plan = athand.plan(jobs, job => job, 3, loaded, favorites: ["black", "white"])
  Console.print(plan.final_layout().map(color => color else "-").join(" "))
}
```
```text
black white denim
```
With no favorites, that leaves denim, white and mauve.
- When a place has to be emptied, something that isn't a favorite is given up ahead of a favorite. What the job itself needs stays, and empty places are still filled first.
- Among favorites, and among the other things, what's needed furthest ahead goes first.
- **Favorites never cost a load.** If putting them first all day would, then on that day what's needed furthest ahead goes first, and favorites only win among things that are needed equally far ahead, or never again. With just black and mauve in two places, and jobs that need coral and then mauve, black comes off, since mauve would otherwise have to be loaded again.
- **Naming favorites never leaves fewer of them on.** If putting them first all day would leave fewer on at the end than letting them only win ties, then on that day too they only win ties. A favorite that's in two places counts once. The plan doesn't say which kind of day it is.
- A favorite is only loaded for a job that needs it, so one that comes off isn't put back for the evening.
- The order of the list means nothing, and a thing that's named twice counts once. It may have more things than you have places, or things that never come up.
- If two places start with the same favorite, only the first copy counts as one.
- Favorites play no part in choosing the order, and never change a refusal. `loads_by_extra_places` takes none, and its numbers hold with any.

## Choosing the order
```stet
import workshop/athand { Before, Rush }

fn main() {
  jobs = ["ab", "cd", "ab", "cd"]
  befores = [Before { first: 1, then: 2 }]  // Job 1 runs at some time before job 2.
  rushes = [Rush { job: 3, within: 2 }]     // Job 3 is among the first 2 to run.
  chosen = athand.schedule(jobs, job => job.char_list(), 2, befores: befores, rushes: rushes)
  Console.print("{chosen.order}: {chosen.plan.load_count()} loads, not {chosen.listed_loads}")
}
```
```text
[1, 3, 0, 2]: 4 loads, not 8
```
The conditions and the order name jobs by their positions in your list. The plan is in running order, so `plan.steps[i]` and `plan.layout_during(i)` are for `jobs[order[i]]`. Your list needn't keep the conditions, and if it doesn't, the chosen order may take more than `listed_loads`. If it does, you get it back unchanged unless a load is saved. The same input always gives the same answer.

**With more than 8 jobs, the order may not be the best.** Among the orders that keep the conditions:

| Jobs | What you get | Time, with 6 needs a job |
|-|-|-|
| Up to 8 | No order takes fewer loads. Among equals it has the lowest first job, then the lowest second, and so on. | Hundredths of a second |
| 9 to 60 | Taking one job out and putting it back elsewhere never saves a load, but a larger change might. | Up to half a second |
| More | The best order that a limited search finds, which even one move might improve. The longer the list, the less each part of it is searched. | Up to 3 s for 1,000 jobs, 8 s for 100,000 and 20 s for a million. Befores can double the last two. |

**What you can count on at any length.** Call jobs a *family* if they share a thing, directly or through other jobs. Suppose that each family's things all fit on the machine together, the befores let the families run one after another, and there's no rush. Then you get no more loads than there are different things needed, however the jobs are listed. So 500 patches, each with one of 50 backing colors before one of 10 lettering colors, take 60 loads.

On other days, a long list has no promised bound, and nothing warns you if its order is far from the best. This is what the tests get:
- Families come within a tenth of running one after another, even if half or all of the jobs share one more color, or one job is a rush. Those 500 patches take 61 loads if every job also needs white, with or without a rush.
- Patches whose backings and letterings come from the same colors load each color at most twice.
- Jobs that each need an overlapping run of 100 to 10,000 things come within a fifth of the best.

To see how much room is left, compare `plan.load_count()` with the number of different things that you need and haven't loaded. No order takes fewer loads than that.

**Very wide jobs are slow to order, and the wait is worst at 8 jobs and at 60.** It climbs steeply toward each of those, where a thorough search ends, and drops again at 9 and at 61. These are the longest times in three shapes of work:

| Jobs | 7 | **8** | 9 | 30 | **60** | 61 | 1,000 |
|-|-|-|-|-|-|-|-|
| 1,000 needs each | 0.2 s | **1.2 s** | 0.2 s | 0.5 s | **4 s** | 0.5 s | 2.5 s |
| 10,000 needs each | 1.3 s | **12 s** | 0.3 s | 5 s | **1 minute** | 1 s | 11 s |

Allow two or three times that. With 10,000 needs each, a user has seen 8 jobs take half a minute, and 60 take from one and a half to over two minutes, where 61 took under two seconds.

If the work fits but no order keeps the conditions, `schedule` fails with a `Conflict`, which also prints as a sentence. It's the first of these that applies:
- `:no_such_job(job)` has the first number that isn't a position in your list, looking through the befores and then the rushes.
- `:circle(jobs)` has the jobs of one circle of befores, from its lowest job on. Each has to run before the next, and the last before the first.
- `:too_many_due(within, jobs)` has the smallest N within which more than N jobs are due, and all of those jobs, lowest first. A job is due if it has a rush of N or less, or has to run before such a job, directly or through others.

## What's proved
These hold with or without favorites. Where a call is said to end or not to panic, that assumes enough memory and a `needs` that returns, and has the exceptions under [Where the proofs stop](#where-the-proofs-stop).

**Plans**
- Everything that a job needs is there when it runs, in the place that its step gives.
- A plan uses no place beyond the capacity, and each change removes exactly what's in its place.
- No other way to run the jobs in that order makes fewer loads, even one that loads early or moves things between places for nothing.
- A thing, favorite or not, is only loaded when the next job needs it and it's missing. Nothing is removed while a place is empty.
- `load_count` and the layouts agree with the plan's changes. The layout calls don't panic, unless you ask `layout_during` for a job that isn't in the plan.
- Each number from `loads_by_extra_places` is the loads in the plan that you'd get with that many extra places. Every extra place in the list saves at least one load, and no place after those saves any.
- `plan` and `loads_by_extra_places` refuse exactly when something is loaded beyond the capacity or a job doesn't fit. They name the first such place, or if there's none, the first such job and how many things it needs. They always end, and don't panic.

**What's given up.** Taking off one of two copies doesn't count as giving a thing up.
- With no favorites, what's given up is needed no sooner than anything that stays.
- A favorite is only given up if everything loaded that isn't a favorite is needed by the next job. Among the favorites, and among the other things, what's needed furthest ahead goes first.
- The exception is a day when some plan that follows that rule makes more than the fewest loads, or leaves fewer favorites on at the end. Then, for that whole day, what's needed furthest ahead goes first, and favorites only win ties.
- No other plan for that order leaves more of the favorites on at the end, unless it makes more loads. So naming favorites never leaves fewer of them on than naming none.
- Favorites change neither the number of loads nor the order that's chosen.

**Schedules**
- Every job runs exactly once, and every before and every rush is kept.
- The plan is exactly the one that `plan` gives for the chosen order, with the same favorites. `listed_loads` is the loads in `plan`'s answer for your list.
- If your list keeps the conditions, the chosen order takes fewer loads, or else is your own.
- With no rushes, if each family's things all fit together and the befores let the families run one after another, the chosen order takes no more loads than there are different things needed. On other days, how close it comes to the best is only tested.
- `schedule` refuses exactly when `plan` would, or when no order keeps the conditions. The refusal is the first that applies, with the details that are given above.
- It always ends, and doesn't panic.

rules/ defines the words that the claims use, and lemmas/rivals.stet shows that its "other ways to run the jobs" include every plan that could be followed. lemmas/fewest.stet says why the plan is the best, lemmas/kinship.stet says why families load nothing twice, and the top of core/savings.stet has a guide to the proof of the extra places.

## Where the proofs stop
- Stet proves generic code one type at a time. proved.stet does so for things that are Text, Int, a record of both, `u8` or `i8`, with any lists of needs. Other types of thing run the same code. A `needs` that has effects, such as counting its calls, is only tested.
- Releasing your own program proves some of the claims again, for your type of thing. test/release.sh tries that for `u8`, and slow/release_every_size.sh for every size of whole number.
- The proofs don't rule out running out of stack in `loads_by_extra_places`. Its one recursion halves the number of things each time, so it's never more than 33 calls deep.
- They don't rule out an overflow in `load_count`. That would take more changes than fit in memory. The same goes for `schedule`'s totals of loads, needs and befores.
- The quick count of loads that `schedule`'s searches use isn't proved, and nor is its check that a job which fits finds a place for each need, which would panic. The searches only propose orders, and proved code decides whether to take each. So a fault in them could cost loads, but couldn't break a condition.

## What's only tested
- How ties are broken: the lowest empty place is filled first, the lowest of the things that are needed equally far ahead goes first, and jobs use the first of two copies, which is the one that counts as a favorite.
- That reordering or repeating the favorites leaves the plan exactly the same, and that they don't change which circle of befores is named.
- That things which are variants, tuples, lists or optionals get the same answers as numbers do.
- That each call asks each job for its needs once, in your list's order.
- How good a chosen order is, apart from the rule for families. The rules for up to 8 jobs and up to 60 are tested by planning every other order, or every single move. tests/long_lists.tests compares long lists with orders that are known to be good.
- That the same input gives the same order. The searches use a fixed seed, and never look at the clock.
- The wording of the refusals.
- That a million needs can be planned. test/large.stet prints the times, and doesn't check them.
- That choosing an order takes at most two seconds for 60 jobs, ten for 1,000 and a minute for 100,000. test/long_days.stet checks that for five shapes of work, one with favorites. The times for very wide jobs were measured by hand.
