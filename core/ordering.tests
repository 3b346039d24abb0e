// A proposal that broke a condition, or was miscounted, would only be passed over. The public call
// wouldn't show that, so these tests ask the searches directly.
import random
import ../athand { Before, Rush }

// Conditions that a hidden order keeps, with little to spare.
fn random_conditions(edit rng: random.Rng, count: Size) -> Conditions {
  var hidden = List.filled_by(count, job => Int(job))
  rng.shuffle(edit hidden)
  var befores = List<Before>(), rushes = List<Rush>()
  for _ in 0..rng.below(2 * count) {
    (one, other) = (rng.below(count), rng.below(count))
    if one < other {
      befores.push(Before { first: hidden[one], then: hidden[other] })
    }

    if one > other {
      rushes.push(Rush { job: hidden[one], within: one + 1 + rng.below(3) })
    }
  }

  Conditions.new(count, befores, rushes)
}

test "a draft keeps every condition, however little effort it's given, and so does its polish" {
  var rng = random.new(1)
  for _ in 0..300 {
    count = 1 + rng.below(300)
    needs = List.filled_by(count, _ => List.filled_by(rng.below(4), _ => rng.below(8)))
    conditions = random_conditions(edit rng, count)
    jobs = Numbered.new(needs, 3, _ => false)
    for effort in [0, 200_000] {
      for staging in [stages.by_depth(conditions), stages.by_group(jobs, conditions)] {
        expect draft.order(jobs, conditions, staging, effort) is some(order)
          and conditions.allow(order)
      }

      drafted = draft.order(jobs, conditions, stages.just_one(count), effort)
        else panic("some order keeps the conditions")
      expect conditions.allow(drafted)
      for start in [drafted, conditions.some_order] {
        expect polish.order(jobs, conditions, start, effort) is some(order)
          and conditions.allow(order)
      }
    }
  }
}

test "a stretch counts the planner's loads" {
  var rng = random.new(2)
  for _ in 0..3_000 {
    count = rng.below(stretch.longest + 1)
    capacity = rng.below(20)
    things = 1 + rng.below(40)
    most_needs = rng.below(capacity + 1)
    needs =
      List.filled_by(count, _ => List.filled_by(rng.below(most_needs + 1), _ => rng.below(things)))
    loaded = List.filled_by(rng.below(capacity + 1), _ => some(rng.below(things)))
    jobs = Numbered.new(needs, capacity, thing => loaded.has(thing))
    batches = List.filled_by(count, job => [Size(job)].list())
    var whole = Stretch.new(jobs, Conditions.new(count, [], []), batches, 0)
    var order = whole.as_given()
    for _ in 0..2 {
      rng.shuffle(edit order)
      expect whole.loads(order)
        == plan_of(Work.new(needs, capacity, loaded).reordered(order)).load_count()
    }
  }
}

// In the public call, the other searches leave it little to do.
test "settling a poor order leaves no move that saves a load" {
  var rng = random.new(3)
  for _ in 0..200 {
    count = 9 + rng.below(12)
    needs = List.filled_by(count, _ => List.filled_by(rng.below(5), _ => rng.below(12)))
    conditions = random_conditions(edit rng, count)
    start = conditions.some_order
    var whole =
      Stretch.new(Numbered.new(needs, 4, _ => false), conditions, start.map(job => [job]), 0)
    settled = (search.settle(edit whole) else panic("the start is allowed")).map(at => start[at])
    expect conditions.allow(settled)

    work = Work.new(needs, 4, List<Int?>())
    loads = plan_of(work.reordered(settled)).load_count()
    for job in settled {
      for to in 0..count {
        var moved = settled.filter(other => other != job)
        moved.insert(to, job)
        expect not conditions.allow(moved) or plan_of(work.reordered(moved)).load_count() >= loads
      }
    }
  }
}
