// Sharing out a list by a mark for each item.

// The items whose mark is `wanted`. Any that have no mark yet are left out.
pub spec fn picked<T: Exact>(items: [T], marks: [Bool], wanted: Bool) -> [T] {
  claim result.size <= marks.size
  claim every item in result {
    any i in 0..min(marks.size, items.size) { marks[i] == wanted and identical(items[i], item) }
  }

  last = marks.last() else return []
  earlier = picked(items, marks[..marks.size - 1], wanted)
  if last == wanted and marks.size <= items.size {
    earlier + [items[marks.size - 1]]
  } else {
    earlier
  }
}

pub proof fn unmarking_removes<T: Exact>(items: [T], marks: [Bool], at: Size) {
  require at < marks.size <= items.size, marks[at]
  claim is_permutation(
    picked(items, marks.with_item_at(at, false), true) + [items[at]],
    picked(items, marks, true),
  )

  if at < marks.size - 1 { unmarking_removes(items, marks[..marks.size - 1], at) }
}
