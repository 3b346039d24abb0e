// Checks that the type of the things makes no difference. model.tests checks the answers for Ints.
import athand { Change, Step }

data Thread { maker: Text, shade: Int }
type Tool = probe | drill(Int) | custom(Text)

type Thing = Size where it < 4
type Job = List<Thing> where it.size <= 3
type Layout = List<Thing?> where it.size <= 3

fn check_plans_alike<Other: Key + Copy + Owned>(
  things: [Other],
  jobs: [Job],
  loaded: Layout,
  favorites: [Thing],
) {
  plan = athand.plan(jobs, job => job, 3, loaded, favorites)
  other_plan = athand.plan(
    jobs,
    job => job.map(number => things[number]),
    3,
    loaded.map(held => held.map(number => things[number])),
    favorites.map(number => things[number]),
  )

  expect other_plan.steps == plan.steps.map(step => Step {
    changes: step.changes.map(change => Change {
      place: change.place,
      remove: change.remove.map(number => things[number]),
      load: things[change.load],
    }),
    places: step.places,
  })

  expect other_plan.final_layout()
    == plan.final_layout().map(held => held.map(number => things[number]))
}

// Runs the same work on numbers and on the things that they stand for.
fn check_alike<Other: Key + Copy + Owned>(things: [Other], jobs: [Job], loaded: Layout) {
  other_jobs = jobs.map(job => job.map(number => things[number]))
  other_loaded = loaded.map(held => held.map(number => things[number]))
  check_plans_alike(things, jobs, loaded, [])
  check_plans_alike(things, jobs, loaded, [0, 2])
  expect athand.loads_by_extra_places(other_jobs, job => job, 3, other_loaded)
    == athand.loads_by_extra_places(jobs, job => job, 3, loaded)

  // Nine jobs are enough to reach every search.
  expect athand.schedule(other_jobs.first_items(9), job => job, 3, other_loaded).order
    == athand.schedule(jobs.first_items(9), job => job, 3, loaded).order
}

test "records that share a field are still different things" (jobs: List<Job>, loaded: Layout) {
  threads = List.filled_by(4, i => Thread { maker: ["Madeira", "Isacord"][i / 2], shade: i % 2 })
  check_alike(threads, jobs, loaded)
}

test "things can be variants, tuples or lists" (jobs: List<Job>, loaded: Layout) {
  lists: List<List<Int>> = [[], [1], [1, 2], [2, 1]]
  check_alike([Tool.probe, :drill(0), :drill(5), :custom("")], jobs, loaded)
  check_alike([(0, 0), (0, 1), (1, 0), (1, 1)], jobs, loaded)
  check_alike(lists, jobs, loaded)
}

test "a thing that is none isn't taken for an empty place" (jobs: List<Job>, loaded: Layout) {
  shades: List<Int?> = [none, 0, 1, 2]
  check_alike(shades, jobs, loaded)
}

test "equal records take one place, however they were made" {
  red = Thread { maker: "Madeira", shade: 1147 }
  same_red = Thread { maker: "Made" + "ira", shade: 1147 }
  other_red = Thread { ..red, maker: "Isacord" }
  jobs: List<List<Thread>> = [[red, same_red], [other_red], [same_red]]
  expect athand.plan(jobs, job => job, 1).steps.map(step => step.places) == [[0, 0], [0], [0]]
  expect athand.loads_by_extra_places(jobs, job => job, 1) == [3, 2]
  expect athand.plan([[red, same_red, other_red]], job => copy job, 1) fails athand.Refusal.too_big(
    job: 0,
    needed: 2,
    capacity: 1,
  )
}
