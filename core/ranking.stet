// Ranks places by when their things are next needed, so that the one that's needed furthest ahead
// is found in logarithmic time.

// `due` has, for each place, the position of the next job that needs its thing. A Heap can't change
// an entry, so each change adds a new one, and entries that disagree with `due` are ignored.
pub type Ranking { pub readonly due: List<Size>, entries: Heap<Entry> }
  claim is_heap(@entries.items(), goes_first)
  claim every entry in @entries.items() { entry.place < @due.size }
  claim every place, due in @due { @entries.items().has(Entry { place, due }) }

type Entry { place: Size, due: Size }

fn goes_first(a: Entry, b: Entry) -> Bool {
  a.due > b.due or (a.due == b.due and a.place < b.place)
}

pub fn Ranking.new(take due: List<Size>) -> Ranking {
  claim result.due == old due

  entries = List.filled_by(due.size, place => Entry { place, due: due[place] })
  Ranking { due, entries: Heap.of(entries, goes_first) }
}

// Adds a place after the last one.
pub fn Ranking.push(edit self, due: Size) {
  claim @due == old @due + [due]

  @entries.push(Entry { place: @due.size, due }, goes_first)
  @due.push(due)
}

pub fn Ranking.set(edit self, place: Size, due: Size) {
  require place < @due.size
  claim @due == (old @due).with_item_at(place, due)

  @due[place] = due
  @entries.push(Entry { place, due }, goes_first)

  // Starting afresh keeps the heap's size in proportion to the places, and not to the jobs.
  if @entries.size > 2 * @due.size + 32 { self = Ranking.new(@due) }
}

// Returns the place whose thing is needed furthest ahead, or the lowest of them if there's a tie.
pub fn Ranking.furthest(edit self) -> Size {
  require not @due.is_empty()
  claim @due == old @due
  claim result < @due.size and every due in @due { due <= @due[result] }

  loop {
    decreases @entries.size

    top = @entries.peek() else panic("every place has an entry")
    if top.due == @due[top.place] { return top.place }
    @entries.pop(goes_first)
  }
}
