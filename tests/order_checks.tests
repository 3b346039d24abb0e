// Checks of an order that several test files use. They find loads by `plan`, which model.tests
// checks, and share nothing with the code that chooses.
import ./drawing { Day }

// Checks the rules for a list of any length, and returns the order that was chosen.
pub fn check_schedule(day: Day) -> List<Size> {
  chosen = day.schedule()
  expect chosen.order.sorted() == day.listed() and day.is_kept_by(chosen.order)
  expect chosen.plan == day.plan(chosen.order)
  expect chosen.listed_loads == day.plan(day.listed()).load_count()
  if day.is_kept_by(day.listed()) {
    expect chosen.plan.load_count() < chosen.listed_loads or chosen.order == day.listed()
  }

  chosen.order
}

// Tries taking each job out, and putting it back everywhere else.
pub fn check_no_move_saves(day: Day, order: [Size]) {
  loads = day.plan(order).load_count()
  for from, job in order {
    for to in 0..order.size {
      var moved = order.filter(other => other != job)
      moved.insert(to, job)
      expect to == from or not day.is_kept_by(moved) or day.plan(moved).load_count() >= loads
    }
  }
}
