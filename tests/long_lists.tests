// Checks how few loads long lists get, on days whose best order is known.
import athand

// Job i needs `width` numbers in a row. The rows start `step` apart, and are listed out of order.
fn rows(count: Size, width: Size, step: Size, stride: Size) -> List<List<Int>> {
  List.filled_by(count, job => List.filled_by(width, at => step * (stride * job % count) + at))
}

test "jobs of hundreds or thousands of needs come within a fifth of the best" {
  (jobs, listed_loads, most) =
    each((rows(1_000, 400, 5, 377), 400_000, 6_474), (rows(61, 10_000, 1_000, 7), 448_000, 84_000))

  chosen = athand.schedule(jobs, job => job, jobs[0].size)
  expect chosen.listed_loads == listed_loads
  expect chosen.plan.load_count() <= most
}
