// Ranks places by when their things are next needed, so that the one that's needed furthest ahead
// is found in logarithmic time. The places that hold favorites are ranked apart from the others.

// `due` has, for each place, the position of the next job that needs its thing. A Heap can't change
// an entry, so each change adds a new one, and entries that disagree with the lists are ignored.
pub type Ranking {
  pub readonly due: List<Size>,
  pub readonly is_favorite: List<Bool>,
  favorites: Heap<Entry>,
  others: Heap<Entry>,
}
  claim @is_favorite.size == @due.size
  claim is_heap(@favorites.items(), goes_first) and is_heap(@others.items(), goes_first)
  claim every entry in @favorites.items() { entry.place < @due.size }
  claim every entry in @others.items() { entry.place < @due.size }
  claim every place, due in @due {
    if @is_favorite[place] {
      @favorites.items().has(Entry { place, due })
    } else {
      @others.items().has(Entry { place, due })
    }
  }

type Entry { place: Size, due: Size }

fn goes_first(a: Entry, b: Entry) -> Bool {
  a.due > b.due or (a.due == b.due and a.place < b.place)
}

pub fn Ranking.new(take due: List<Size>, take is_favorite: List<Bool>) -> Ranking {
  require is_favorite.size == due.size
  claim result.due == old due and result.is_favorite == old is_favorite

  var favorites = List<Entry>(), others = List<Entry>()
  others.reserve(due.size)
  for place, time in due {
    // The release of a program that uses this package doesn't find this by itself.
    invariant every done in 0..place {
      if is_favorite[done] {
        favorites.has(Entry { place: done, due: due[done] })
      } else {
        others.has(Entry { place: done, due: due[done] })
      }
    }

    entry = Entry { place, due: time }
    if is_favorite[place] { favorites.push(entry) } else { others.push(entry) }
  }

  Ranking {
    due,
    is_favorite,
    favorites: Heap.of(favorites, goes_first),
    others: Heap.of(others, goes_first),
  }
}

// Adds a place after the last one.
pub inline fn Ranking.push(edit self, due: Size, is_favorite: Bool) {
  claim @due == old @due + [due] and @is_favorite == old @is_favorite + [is_favorite]

  edit entries = if is_favorite { @favorites } else { @others }
  entries.push(Entry { place: @due.size, due }, goes_first)
  @due.push(due)
  @is_favorite.push(is_favorite)
}

pub inline fn Ranking.set(edit self, place: Size, due: Size, is_favorite: Bool) {
  require place < @due.size
  claim @due == (old @due).with_item_at(place, due)
  claim @is_favorite == (old @is_favorite).with_item_at(place, is_favorite)

  @due[place] = due
  @is_favorite[place] = is_favorite
  edit entries = if is_favorite { @favorites } else { @others }
  entries.push(Entry { place, due }, goes_first)

  // Starting afresh keeps each heap's size in proportion to the places, and not to the jobs.
  if entries.size > 2 * @due.size + 32 { self = Ranking.new(@due, @is_favorite) }
}

// Looks at the places that hold favorites, or else at the others, and returns the one whose thing
// is needed furthest ahead, or the lowest of them if there's a tie.
pub inline fn Ranking.furthest(edit self, is_favorite: Bool) -> Size? {
  claim @due == old @due and @is_favorite == old @is_favorite
  claim match result {
    some(place) => @is_furthest(place) and @is_favorite[place] == is_favorite
    none => not @is_favorite.has(is_favorite)
  }

  edit entries = if is_favorite { @favorites } else { @others }
  loop {
    decreases entries.size

    top = try entries.peek()
    if top.due == @due[top.place] and is_favorite == @is_favorite[top.place] { return top.place }
    entries.pop(goes_first)
  }
}

// Whether no place of the same kind is due later.
pub spec fn Ranking.is_furthest(self, place: Size) -> Bool {
  place < @due.size and every other, due in @due {
    @is_favorite[other] != @is_favorite[place] or due <= @due[place]
  }
}
