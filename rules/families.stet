// What a family of jobs is, and when the families can run one after another.

import ../athand { Before }
import ./orders { are_all_known }

// Whether each job has a number, and jobs that share a thing have the same one.
pub spec fn splits_no_family<Thing: Key>(numbers: [Size], needs: [List<Thing>]) -> Bool {
  numbers.size == needs.size and every one, things in needs {
    every other, others in needs {
      every thing in things { not others.has(thing) or numbers[one] == numbers[other] }
    }
  }
}

// Whether two jobs are the same, or share a thing, directly or through other jobs.
pub spec fn are_family<Thing: Key>(needs: [List<Thing>], one: Int, other: Int) -> Bool {
  0 <= one < needs.size and 0 <= other < needs.size and every numbers: List<Size> {
    if splits_no_family(numbers, needs) { numbers[one] == numbers[other] }
  }
}

// Whether each family has a number of its own.
pub spec fn names_families<Thing: Key>(numbers: [Size], needs: [List<Thing>]) -> Bool {
  splits_no_family(numbers, needs) and every one, number in numbers {
    every other in 0..needs.size { numbers[other] != number or are_family(needs, one, other) }
  }
}

// The things that the jobs with this number need.
pub spec fn things_of<Thing: Key>(
  numbers: [Size],
  needs: [List<Thing>],
  number: Size,
) -> SpecSet<Thing> {
  require numbers.size == needs.size
  claim every x: Thing {
    result.has(x) == any job, things in needs { numbers[job] == number and things.has(x) }
  }

  last = needs.last() else return SpecSet<Thing>()
  others = things_of(numbers[..needs.size - 1], needs[..needs.size - 1], number)
  if numbers[needs.size - 1] == number { others.union(SpecSet.of(last)) } else { others }
}

pub spec fn each_fits<Thing: Key>(numbers: [Size], needs: [List<Thing>], capacity: Int) -> Bool {
  numbers.size == needs.size
    and every number in numbers { things_of(numbers, needs, number).size() <= capacity }
}

// Whether each family's things all fit together, and the befores let the families run one after
// another, from the lowest number up.
pub spec fn lines_up_families<Thing: Key>(
  numbers: [Size],
  needs: [List<Thing>],
  capacity: Int,
  befores: [Before],
) -> Bool {
  names_families(numbers, needs)
    and each_fits(numbers, needs, capacity)
    and are_all_known(needs.size, befores, [])
    and every before in befores { numbers[before.first] <= numbers[before.then] }
}
