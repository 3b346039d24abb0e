// Facts about the sizes of sets.

pub proof fn subset_is_no_larger<Thing: Key>(part: [Thing], whole: [Thing]) {
  require part.all_distinct(x => x), every x in part { whole.has(x) }
  claim part.size <= whole.size

  pigeonhole(part, x => x, whole)
}

// The Set that code makes of a list is as large as the SpecSet that a claim makes of it.
pub proof fn set_size<Thing: Key + Copy>(things: [Thing], set: Set<Thing>) {
  require every x in things { set.has(x) }, every x in set { things.has(x) }
  claim SpecSet.of(things).size() == set.size

  subset_is_no_larger(SpecSet.of(things).keys(), set.keys())
}

// If each of some different things that passes `f` is in `whole` and passes `g`, `f` counts no
// more.
pub proof fn count_within<Thing: Key>(
  things: [Thing],
  f: fn(Thing) -> Bool,
  whole: [Thing],
  g: fn(Thing) -> Bool,
) {
  require things.all_distinct(x => x),
    every x in things {
      if f(x) { whole.has(x) and g(x) }
    }

  claim things.count(f) <= whole.count(g)

  subset_is_no_larger(things.filter(f), whole.filter(g))
}

// The prover sees this by itself for most types of thing, but not for bytes.
pub proof fn keys_are_listed<Thing: Key + Copy>(map: Map<Thing, Size>) {
  claim every thing: Thing { map.keys().has(thing) == map.has(thing) }
}
