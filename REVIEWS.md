# Reviews

## 2027-01-09, at 822ad51
I found one bug, and no wrong answer.

### Bug: a program that schedules `u8` or `i8` things can't be released
In a new project, after `stet add PATH/TO/THIS/FOLDER workshop/athand`, run `stet release` on this src/main.stet:
```stet
import workshop/athand

fn main() {
  jobs: List<List<u8>> = [[1, 2], [3], [1]]
  Console.print("{athand.schedule(jobs, job => job, 2).order}")
}
```
- **Right answer:** it releases, and prints `[0, 1, 2]`, as it does with `u16` or `Int`. README.md allows things of any type that can be a Map's key, and a byte is an ordinary way to number threads or tools.
- **What it did:** it built nothing, and ended with `release: FAILED: 4 claims aren't proved`. All four are in this package: core/conditions.stet:131, core/ordering.stet:24, and lemmas/tables.stet:78 and 111. One says "This is for `at_start<u8>`".
- It fails again with an empty cache, with `--thorough`, and with `i8`. `stet check`, `stet run` and `stet build` all work, so a user only finds out when they come to ship. Programs that call just `plan` or `loads_by_extra_places` with `u8` do release.
- README.md warns of this under "Where the proofs stop". Take that out once it's mended.

### For the owner to decide
Each word is a job, and each letter a thing. Both cases have two places, k and x loaded, and favorite k.
1. **A favorite comes off when keeping it would cost a load.** This is the open question in NOTES.md. For `c x`, the ticket asks for x to c and c to x, which leaves k on. The plan is k to c, since SPEC.md asks for the fewest loads. Nothing in a Plan says that the ticket's rule was set aside.
2. **One such clash sets the rule aside for the whole day, even where it costs nothing.** `c x k` never takes k off, and makes 2 loads. `c x k d x` takes k off twice, for c and for d, and makes 3. Taking it off just for d (x to c, c to x, k to d) makes 3 too. Of 2,000 made-up days of 12 designs, with six places and two favorites, 194 fell back like this.

### What I tried
All of it was through programs that import the package, and against a model of my own.
- 60,000 small plans with repeats, spares, empty jobs, a capacity of 0 and favorites: every change and place matched. So did 10,000 tables of extra places. Another 60,000 plans made as few loads as a search of every choice.
- 3,125 schedules of up to 8 jobs against every order, and 416 of 9 to 60 jobs against every single move, with befores and rushes. Also the largest and smallest Ints in conditions.
- Shuffled chains and groups whose best order is known, of 60 to 100,000 jobs with up to 6 needs. The chosen order was within 4% of it.
- A million needs in seven shapes, a capacity of 2^56, 250,000 befores and a million jobs to schedule. All were within README.md's times. Very wide jobs are slow to order: 60 jobs of 1,000 needs took 4 to 6 s, and 8 jobs of 10,000 took 18 s.
- Releasing README.md's three examples, which print what it says, and a program whose `needs` prints. Also releasing `schedule` for Text, Char, Bool, u16, u32, u64, i16, i32, Int, ranged Ints, optionals, variants, tuples, lists, arrays and records. Only `u8` and `i8` failed.

## 2027-01-09, at f00e929
I looked where the review above didn't, and found one more bug. Its `u8` bug is still there.

### Bug: with befores, a long list gets a very poor order
Each patch has a backing that comes before its lettering, as in the ticket for choosing the order. Every backing color is made with every lettering color, on six places:
```stet
import workshop/athand { Before }

fn main() {
  var jobs = List<List<Text>>(), befores = List<Before>()
  for lettering in 0..10 {
    for backing in 0..50 {
      befores.push(Before { first: jobs.size, then: jobs.size + 1 })
      jobs.push(["backing {backing}"])
      jobs.push(["lettering {lettering}"])
    }
  }

  chosen = athand.schedule(jobs, job => job, 6, befores: befores)
  by_hand = athand.plan(jobs.sorted(), job => job, 6)
  Console.print("{chosen.listed_loads} {chosen.plan.load_count()} {by_hand.load_count()}")
}
```
- **Right answer:** about 60 loads. Sorting the jobs by color keeps every before and loads each of the 60 colors once, so no order is better. README.md promises "a good order". It gives no bound, but I don't think that an owner would call six times the loads of a plain sort good.
- **What it did:** it printed `470 359 60`, so the chosen order takes 359. It keeps the conditions, and nothing warns that it's far from the best. Without the befores, `schedule` finds 60.

| Backing colors | Lettering colors | Jobs | As listed | Chosen | Best |
|-|-|-|-|-|-|
| 10 | 5 | 100 | 35 | 23 | 15 |
| 20 | 5 | 200 | 85 | 77 | 25 |
| 50 | 2 | 200 | 97 | 97 | 52 |
| 50 | 10 | 1,000 | 470 | 359 | 60 |
| 100 | 100 | 20,000 | 9,699 | 9,605 | 200 |

It doesn't depend on that regular list. 500 patches drawn at random from 20 backings and 20 letterings, of three colors each, took 429 loads where 120 will do. Ten families of designs, with 500 random befores among their 1,000 jobs, took 262 where 60 will do. All 18 lists of 60 patch jobs got the best order.

### For the owner to decide
1. **Naming favorites can leave fewer of them on.** Take `c w dx k` on three places, with x, k and w loaded. With no favorites, that leaves k, d, w. With favorites k and w it leaves d, k, x, for the same 3 loads. That's the ticket's rule, followed exactly, and it's rare: 31 of 60,000 small days.
2. **Jobs of hundreds of needs get poor orders too,** with no conditions. 1,000 shuffled jobs that each need a run of 400 things, starting 5 apart, took 15,720 loads on 400 places, where 5,395 will do.
3. **Very wide jobs are slowest at just 60 jobs.** With 10,000 needs each, 60 jobs took 72 s, and 61 took under a second. README.md only says that the time grows with the needs.

### What I tried
All of it was through programs that import the package.
- The ticket's "as before, and no slower", against 7411d08. 30,150 plans, tables and schedules were identical, and the times for a million needs were within the noise in six shapes.
- 20,000 small sets of conditions, with favorites and without. Each of the 13,272 refusals had the right sentence, and favorites changed none.
- 3,000 made-up days of 12 designs, most using black or white. Naming those two left both on for 2,973 evenings, against 1,726.
- Lists built from a known order, of 60 to 100,000 jobs, with befores, rushes, loaded things and up to 1,000 places. With rushes alone, the order was within 10% of the known one.
- The times for 60, 1,000 and 100,000 jobs in 16 shapes, such as a color that every job shares, long chains, tight rushes and a million things loaded. All met NOTES.md's limits, and a circle of a million befores was refused.
- Releasing callers whose things are i128, Decimal, Duration, Frozen, distinct or bounded types, lists or records of bytes, or recursive variants. Also one with two types of thing, and one that calls `plan` under `must not panic`. All released, as did the package itself.
- A wrapper released as JavaScript and as Wasm. Both gave the native orders and tables for six lists.
