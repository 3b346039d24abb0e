// Jobs, things and batches are all numbered from 0, and many proofs need to know that such numbers
// are in range.

pub spec fn are_below(numbers: [Size], limit: Int) -> Bool {
  every number in numbers { number < limit }
}

pub spec fn are_all_below(lists: [List<Size>], limit: Int) -> Bool {
  every numbers in lists { are_below(numbers, limit) }
}
