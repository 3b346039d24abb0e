// Ways to look for a better order of a stretch.

import ./stretch { Stretch }

// 8 jobs have 40,320 orders.
pub const most_to_try_all = 8

// Returns the order with the fewest loads. Among equals it has the lowest first job, then the
// lowest second job, and so on.
pub fn best_of_all(edit stretch: Stretch) -> List<Size>? {
  var order = List.filled_by(stretch.size(), job => Size(job))
  var best: List<Size>? = none, fewest = Int.max_value()
  var order_count = 1
  for choices in 1..=order.size { order_count *= choices }
  for _ in 0..order_count {
    if stretch.loads(order) is some(loads) and loads < fewest { (best, fewest) = (order, loads) }
    advance(edit order)
  }

  best
}

// Steps to the next order in a dictionary of them all, unless this is the last.
fn advance(edit order: [Size]) {
  for at in reverse 1..order.size {
    for higher in reverse at..order.size {
      if order[higher] < order[at - 1] { continue }
      order.swap(at - 1, higher)
      order[at..].reverse()
      return
    }
  }
}

// Moves one job at a time for as long as that saves a load. It returns none if `start` breaks a
// condition.
pub fn settle(edit stretch: Stretch, start: [Size]) -> List<Size>? {
  var order = copy start, fewest = try stretch.loads(start), trial = copy start
  loop {
    before_pass = fewest
    for from in 0..order.size {
      for to in 0..order.size {
        trial.copy_from(order)
        trial.insert(to, trial.remove(from))
        if stretch.loads(trial) is some(loads) and loads < fewest {
          order.copy_from(trial)
          fewest = loads
        }
      }
    }

    if fewest == before_pass { return order }
  }
}
