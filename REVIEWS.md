# Reviews

## 2027-01-09, at 822ad51
I found one bug, and no wrong answer.

### Bug: a program that schedules `u8` or `i8` things can't be released
In a new project, after `stet add PATH/TO/THIS/FOLDER workshop/athand`, run `stet release` on this src/main.stet:
```stet
import workshop/athand

fn main() {
  jobs: List<List<u8>> = [[1, 2], [3], [1]]
  Console.print("{athand.schedule(jobs, job => job, 2).order}")
}
```
- **Right answer:** it releases, and prints `[0, 1, 2]`, as it does with `u16` or `Int`. README.md allows things of any type that can be a Map's key, and a byte is an ordinary way to number threads or tools.
- **What it did:** it built nothing, and ended with `release: FAILED: 4 claims aren't proved`. All four are in this package: core/conditions.stet:131, core/ordering.stet:24, and lemmas/tables.stet:78 and 111. One says "This is for `at_start<u8>`".
- It fails again with an empty cache, with `--thorough`, and with `i8`. `stet check`, `stet run` and `stet build` all work, so a user only finds out when they come to ship. Programs that call just `plan` or `loads_by_extra_places` with `u8` do release.
- README.md warns of this under "Where the proofs stop". Take that out once it's mended.

### For the owner to decide
Each word is a job, and each letter a thing. Both cases have two places, k and x loaded, and favorite k.
1. **A favorite comes off when keeping it would cost a load.** This is the open question in NOTES.md. For `c x`, the ticket asks for x to c and c to x, which leaves k on. The plan is k to c, since SPEC.md asks for the fewest loads. Nothing in a Plan says that the ticket's rule was set aside.
2. **One such clash sets the rule aside for the whole day, even where it costs nothing.** `c x k` never takes k off, and makes 2 loads. `c x k d x` takes k off twice, for c and for d, and makes 3. Taking it off just for d (x to c, c to x, k to d) makes 3 too. Of 2,000 made-up days of 12 designs, with six places and two favorites, 194 fell back like this.

### What I tried
All of it was through programs that import the package, and against a model of my own.
- 60,000 small plans with repeats, spares, empty jobs, a capacity of 0 and favorites: every change and place matched. So did 10,000 tables of extra places. Another 60,000 plans made as few loads as a search of every choice.
- 3,125 schedules of up to 8 jobs against every order, and 416 of 9 to 60 jobs against every single move, with befores and rushes. Also the largest and smallest Ints in conditions.
- Shuffled chains and groups whose best order is known, of 60 to 100,000 jobs with up to 6 needs. The chosen order was within 4% of it.
- A million needs in seven shapes, a capacity of 2^56, 250,000 befores and a million jobs to schedule. All were within README.md's times. Very wide jobs are slow to order: 60 jobs of 1,000 needs took 4 to 6 s, and 8 jobs of 10,000 took 18 s.
- Releasing README.md's three examples, which print what it says, and a program whose `needs` prints. Also releasing `schedule` for Text, Char, Bool, u16, u32, u64, i16, i32, Int, ranged Ints, optionals, variants, tuples, lists, arrays and records. Only `u8` and `i8` failed.
