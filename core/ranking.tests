type Due = Size where it < 5  // With so few, ties are common.
type Edit = push(Due) | set(u8, Due)

test "it finds the place that a search from the start does" (first: Due, edits: List<Edit>) {
  var ranking = Ranking.new([first]), model: List<Size> = [first]
  for change in edits {
    match change {
      :push(due) => {
        ranking.push(due)
        model.push(due)
      }
      :set(pick, due) => {
        place = Int(pick) % model.size
        ranking.set(place, due)
        model[place] = due
      }
    }

    expect ranking.furthest() == model.find_where(due => model.all(other => other <= due))
  }
}

test "a long run of changes needs no more memory" {
  var ranking = Ranking.new([0, 5_000, 0])
  for due in 0..10_000 {
    ranking.set(2, due)
    expect ranking.entries.size <= 38
    expect ranking.furthest() == if due > 5_000 { 2 } else { 1 }
  }
}
