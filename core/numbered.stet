// The jobs' needs, with the things numbered from 0 so that a search can keep them in lists.

// Each job's needs are sorted, with no repeats. A thing that no job needs has no number.
pub type Numbered {
  pub readonly needs: List<List<Size>>,
  pub readonly is_loaded: List<Bool>,
  pub readonly capacity: Size,
}
  claim every things in @needs {
    every thing in things { thing < @is_loaded.size }
  }

pub fn Numbered.new<Thing: Key + Copy + Owned>(
  jobs: [List<Thing>],
  capacity: Size,
  is_held: fn(Thing) -> Bool,
) -> Numbered {
  claim result.needs.size == jobs.size

  var number_of = Map<Thing, Size>(), needs = List<List<Size>>(), is_loaded = List<Bool>()
  for at, things in jobs {
    invariant needs.size == at and every _, number in number_of { number < is_loaded.size }

    var numbers = List<Size>()
    for thing in things {
      number = number_of.get_or_insert(thing, is_loaded.size)
      if number == is_loaded.size { is_loaded.push(is_held(thing)) }
      numbers.push(number)
    }

    numbers.sort()
    numbers.dedup()
    needs.push(numbers)
  }

  Numbered { needs, is_loaded, capacity }
}
