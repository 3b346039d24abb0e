// Ways to look for a better order of a stretch.

import ./stretch { Stretch }

// 8 jobs have 40,320 orders.
pub const most_to_try_all = 8

// Returns the order with the fewest loads. Among equals it has the lowest first job, then the
// lowest second job, and so on.
pub fn best_of_all(edit stretch: Stretch) -> List<Size>? {
  var order = List.filled_by(stretch.size(), job => Size(job))
  var best: List<Size>? = none, fewest = Int.max_value()
  var order_count = 1
  for choices in 1..=order.size { order_count *= choices }
  for _ in 0..order_count {
    if stretch.loads(order) is some(loads) and loads < fewest { (best, fewest) = (order, loads) }
    advance(edit order)
  }

  best
}

// Steps to the next order in a dictionary of them all, unless this is the last.
fn advance(edit order: [Size]) {
  for at in reverse 1..order.size {
    for higher in reverse at..order.size {
      if order[higher] < order[at - 1] { continue }
      order.swap(at - 1, higher)
      order[at..].reverse()
      return
    }
  }
}
