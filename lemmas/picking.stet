// Sharing out a list by a mark for each item.

// The items whose mark is `wanted`. Any that have no mark yet are left out.
pub spec fn picked<T: Exact>(items: [T], marks: [Bool], wanted: Bool) -> [T] {
  claim result.size <= marks.size
  claim every item in result {
    any i in 0..min(marks.size, items.size) { marks[i] == wanted and identical(items[i], item) }
  }

  last = marks.last() else return []
  earlier = picked(items, marks[..marks.size - 1], wanted)
  if last == wanted and marks.size <= items.size {
    earlier + [items[marks.size - 1]]
  } else {
    earlier
  }
}

pub proof fn unmarking_removes<T: Exact>(items: [T], marks: [Bool], at: Size) {
  require at < marks.size <= items.size, marks[at]
  claim is_permutation(
    picked(items, marks.with_item_at(at, false), true) + [items[at]],
    picked(items, marks, true),
  )

  if at < marks.size - 1 { unmarking_removes(items, marks[..marks.size - 1], at) }
}

pub proof fn loses_nothing<T: Exact>(items: [T], marks: [Bool]) {
  require marks.size <= items.size
  claim is_permutation(
    picked(items, marks, true) + picked(items, marks, false),
    items[..marks.size],
  )

  if marks.size > 0 { loses_nothing(items, marks[..marks.size - 1]) }
}

// Marks as many copies of each item as `part` has.
pub spec fn marks_of<T: Exact>(items: [T], part: [T]) -> [Bool] {
  claim result.size == items.size

  range_list(0, items.size).map(i => items[..i].count_of(items[i]) < part.count_of(items[i]))
}

// Any way to share out a list can be given by marks, and so carried over to a parallel list.
pub proof fn marks_share_out<T: Exact>(items: [T], part: [T], rest: [T]) {
  require is_permutation(part + rest, items)
  claim is_permutation(picked(items, marks_of(items, part), true), part)
  claim is_permutation(picked(items, marks_of(items, part), false), rest)

  marks = marks_of(items, part)
  prove every x in picked(items, marks, true) + part + picked(items, marks, false) + rest {
    picked(items, marks, true).count_of(x) == part.count_of(x)
      and picked(items, marks, false).count_of(x) == rest.count_of(x)
  } by {
    marks_enough(items, part, items.size, x)
  }
}

proof fn marks_enough<T: Exact>(items: [T], part: [T], size: Int, x: T) {
  require 0 <= size <= items.size

  spec marks = marks_of(items, part)[..size]
  claim picked(items, marks, true).count_of(x) == min(items[..size].count_of(x), part.count_of(x))
  claim picked(items, marks, false).count_of(x)
    == max(items[..size].count_of(x) - part.count_of(x), 0)

  if size > 0 { marks_enough(items, part, size - 1, x) }
}
