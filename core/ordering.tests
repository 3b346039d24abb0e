// A proposal that broke a condition, or was miscounted, would only be passed over. The public call
// wouldn't show that, so these tests ask the searches directly.
import random
import ../tests/drawing { Day, add_conditions }
import ../tests/order_checks { check_no_move_saves }
import ./stretch { Stretch }

test "a draft keeps every condition, however little effort it's given, and so does its polish" {
  var rng = random.new(1)
  for _ in 0..300 {
    count = 1 + rng.below(300)
    needs = List.filled_by(count, _ => List.filled_by(rng.below(4), _ => rng.below(8)))
    var day = Day { jobs: needs, capacity: 3 }
    add_conditions(edit day, edit rng, :tight)
    conditions = Conditions.new(count, day.befores, day.rushes)
    jobs = Numbered.new(day.jobs, day.capacity, _ => false)
    for effort in [0, 200_000] {
      for staging in [stages.by_depth(conditions), stages.by_group(jobs, conditions)] {
        expect draft.order(jobs, conditions, staging, effort) is some(order)
          and conditions.allow(order)
      }

      drafted = draft.order(jobs, conditions, stages.just_one(count), effort)
        else panic("some order keeps the conditions")
      expect conditions.allow(drafted)
      for start in [drafted, conditions.some_order] {
        expect polish.order(jobs, conditions, start, effort) is some(order)
          and conditions.allow(order)
      }
    }
  }
}

test "a stretch counts the planner's loads" {
  var rng = random.new(2)
  for _ in 0..3_000 {
    count = rng.below(stretch.most_batches + 1)
    capacity = rng.below(20)
    things = 1 + rng.below(40)
    most_needs = rng.below(capacity + 1)
    needs =
      List.filled_by(count, _ => List.filled_by(rng.below(most_needs + 1), _ => rng.below(things)))
    loaded = List.filled_by(rng.below(capacity + 1), _ => some(rng.below(things)))
    jobs = Numbered.new(needs, capacity, thing => loaded.has(thing))
    var order = List.filled_by(count, job => Size(job))
    var whole = Stretch.whole_day(jobs, Conditions.new(count, [], []), order)
    for _ in 0..2 {
      rng.shuffle(edit order)
      expect whole.loads(order)
        == plan_of(Work.new(needs, capacity, loaded).reordered(order), []).load_count()
    }
  }
}

// In the public call, the other searches leave it little to do.
test "settling a poor order leaves no move that saves a load" {
  var rng = random.new(3)
  for _ in 0..200 {
    count = 9 + rng.below(12)
    needs = List.filled_by(count, _ => List.filled_by(rng.below(5), _ => rng.below(12)))
    var day = Day { jobs: needs, capacity: 4 }
    add_conditions(edit day, edit rng, :tight)
    conditions = Conditions.new(count, day.befores, day.rushes)
    jobs = Numbered.new(day.jobs, day.capacity, _ => false)
    settled =
      search.settle(jobs, conditions, conditions.some_order) else panic("the start is allowed")
    expect conditions.allow(settled) and day.is_kept_by(settled)
    check_no_move_saves(day, settled)
  }
}
