type Due = Size where it < 5  // With so few, ties are common.
type Edit = push(Due, Bool) | set(u8, Due, Bool)

test "it finds the place that a search from the start does" (
  first: (Due, Bool),
  edits: List<Edit>,
) {
  var ranking = Ranking.new([first.0], [first.1]), model: List<(Due, Bool)> = [first]
  for change in edits {
    match change {
      :push(due, is_favorite) => {
        ranking.push(due, is_favorite)
        model.push((due, is_favorite))
      }
      :set(pick, due, is_favorite) => {
        place = Int(pick) % model.size
        ranking.set(place, due, is_favorite)
        model[place] = (due, is_favorite)
      }
    }

    for wanted in [false, true] {
      expect ranking.furthest(wanted) == model.find_where(((due, kind)) => {
        kind == wanted and model.all(((other, other_kind)) => other_kind != kind or other <= due)
      })
    }
  }
}

test "a long run of changes needs no more memory" {
  is_favorite = each(false, true)
  var ranking = Ranking.new([0, 5_000, 0], List.filled(3, is_favorite))
  for due in 0..10_000 {
    ranking.set(2, due, is_favorite)
    expect ranking.favorites.size + ranking.others.size <= 38
    expect ranking.furthest(is_favorite) == if due > 5_000 { 2 } else { 1 }
  }
}
