// Checks how few loads long lists get, on days whose best order is known.
import athand
import random

// Job i needs `width` numbers in a row. The rows start `step` apart, and are listed out of order.
fn rows(count: Size, width: Size, step: Size, stride: Size) -> List<List<Int>> {
  List.filled_by(count, job => List.filled_by(width, at => step * (stride * job % count) + at))
}

test "jobs of hundreds or thousands of needs come within a fifth of the best" {
  (jobs, listed_loads, most) =
    each((rows(1_000, 400, 5, 377), 400_000, 6_474), (rows(61, 10_000, 1_000, 7), 448_000, 84_000))

  chosen = athand.schedule(jobs, job => job, jobs[0].size)
  expect chosen.listed_loads == listed_loads
  expect chosen.plan.load_count() <= most
}

// Running the rows in order loads each thing once, whatever their widths and the gaps between them.
test "overlapping rows come within a fifth of the best, however wide they are" {
  width = each(100, 300, 1_000, 3_000)
  var rng = random.new(width)
  for _ in 0..3 {
    var jobs = List<List<Int>>(), start = 0
    longest_step = 1 + width / (5 + rng.below(50))
    for _ in 0..61 + rng.below(200_000 / width) {
      start += 1 + rng.below(longest_step)
      jobs.push(List.filled_by(width - rng.below(longest_step), at => start + at))
    }

    rng.shuffle(edit jobs)
    best = Set.of(jobs.flat_map(job => job)).size
    chosen = athand.schedule(jobs, job => job, width + rng.below(longest_step))
    expect chosen.plan.load_count() <= best + best / 5
  }
}
