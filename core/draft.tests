import random
import ../athand { Before, Rush }

// A draft that broke a condition would only be passed over, so the public call wouldn't show it.
test "a draft keeps every condition, however little effort it's given" {
  var rng = random.new(1)
  for _ in 0..300 {
    count = 1 + rng.below(150)
    needs = List.filled_by(count, _ => List.filled_by(rng.below(4), _ => rng.below(8)))
    var hidden = List.filled_by(count, job => Int(job))
    rng.shuffle(edit hidden)
    var befores = List<Before>(), rushes = List<Rush>()
    for _ in 0..rng.below(2 * count) {
      (one, other) = (rng.below(count), rng.below(count))
      if one < other {
        befores.push(Before { first: hidden[one], then: hidden[other] })
      }

      if one > other {
        rushes.push(Rush { job: hidden[one], within: one + 1 + rng.below(3) })
      }
    }

    conditions = Conditions.new(count, befores, rushes)
    jobs = Numbered.new(needs, 3, _ => false)
    for effort in [0, 1_000_000] {
      expect order(jobs, conditions, effort) is some(drafted) and conditions.allow(drafted)
    }
  }
}
