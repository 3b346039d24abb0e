// In these tests a job is a word, and it needs each of its letters.
fn letters(job: Str) -> List<Char> { job.char_list() }

fn layout_of(places: Str) -> List<Char?> {
  places.char_list().map(c => if c == '.' { none } else { some(c) })
}

// A "." in `loaded` is an empty place.
fn plan_words(jobs: Str, capacity: Size, loaded: Str, favorites: Str) -> Plan<Char> {
  plan(jobs.split(' ').list(), letters, capacity, layout_of(loaded), letters(favorites))
}

// Describes each job's changes, as in "0:+a 1:-b+c".
fn changes(jobs: Str, capacity: Size, loaded: Str = "", favorites: Str = "") -> List<Text> {
  plan_words(jobs, capacity, loaded, favorites).steps.map(step => {
    step.changes
      .map(change => match change.remove {
        some(removed) => "{change.place}:-{removed}+{change.load}"
        none => "{change.place}:+{change.load}"
      })
      .join(" ")
  })
}

test "it gives up what's needed furthest ahead, and not what was used longest ago" {
  expect changes("a b c a b", 2) == ["0:+a", "1:+b", "1:-b+c", "", "0:-a+b"]
}

test "it doesn't remove one of a job's needs to make room for another" {
  expect changes("ca b b", 2, "ab") == ["1:-b+c", "0:-a+b", ""]
  expect changes("cd ab", 2, "ab") == ["0:-a+c 1:-b+d", "0:-c+a 1:-d+b"]
}

test "empty places are filled, lowest first, before anything is removed" {
  expect changes("abc d", 4, ".x.") == ["0:+a 2:+b 3:+c", "0:-a+d"]
}

test "a step says where each need is, and a repeated need takes one place" {
  planned = plan(["abab", "", "cbc"], letters, 2)
  expect planned.steps.map(step => step.places) == [[0, 1, 0, 1], [], [0, 1, 0]]
  expect planned.load_count() == 3
}

test "a second copy of a loaded thing is a spare" {
  expect changes("c ab", 3, "aab") == ["1:-a+c", ""]
  expect changes("b c", 2, "aa") == ["0:-a+b", "0:-b+c"]
}

test "a spare ties with a thing that's never needed again, and jobs use the first copy" {
  planned = plan_words("ab", 3, "xaa", "")
  expect changes("ab", 3, "xaa") == ["0:-x+b"]
  expect planned.steps[0].places == [1, 0] and planned.final_layout() == layout_of("baa")
}

test "there may be no jobs, no places, or more places than would fit in memory" {
  expect plan(List<Str>(), letters, 3).steps.is_empty()
  expect changes(" ", 0) == ["", ""]
  expect changes("ab c", 1 << 56) == ["0:+a 1:+b", "2:+c"]
}

test "the first job that needs more than fits is named" {
  expect changes("ab abca abcd", 2) fails Refusal.too_big(job: 1, needed: 3, capacity: 2)
  expect changes("a", 0) fails Refusal.too_big(job: 0, needed: 1, capacity: 0)
}

test "a thing can't start beyond the capacity, but an empty place there is ignored" {
  expect changes("abc", 2, "a.b") fails Refusal.no_such_place(place: 2, capacity: 2)
  expect changes("b", 1, "a..") == ["0:-a+b"]
}

test "a refusal explains itself" {
  too_big = Refusal.too_big(job: 4, needed: 7, capacity: 6)
  no_such_place = Refusal.no_such_place(place: 6, capacity: 6)
  expect "{too_big}" == "job 4 needs 7 places, but the capacity is 6"
  expect "{no_such_place}" == "something is loaded in place 6, but the capacity is 6"
}

test "a refusal for one place doesn't say places" {
  _ = changes("a", 0) catch refusal {
    expect "{refusal}" == "job 0 needs 1 place, but the capacity is 0"
    return
  }

  panic("it wasn't refused")
}

test "a plan shows what's in each place during any job" {
  planned = plan(["a", "bc", "ad"], letters, 3, layout_of(".x"))
  expect planned.start == layout_of(".x")
  expect planned.layout_during(0) == layout_of("ax")
  expect planned.layout_during(1) == layout_of("acb")
  expect planned.layout_during(2) == layout_of("adb")
}

test "a final layout lists the places that were given or used, and no others" {
  expect plan_words("a", 4, ".x..", "").final_layout() == layout_of("ax..")
  expect plan_words("a", 4, "", "").final_layout() == layout_of("a")
}

test "the next plan can start from what the last one left" {
  monday = plan(["ab", "c"], letters, 2)
  expect monday.final_layout() == layout_of("cb")

  idle = plan(List<Str>(), letters, 2, monday.final_layout())
  expect plan(["bc"], letters, 2, idle.final_layout()).load_count() == 0
}

test "other things are given up ahead of favorites" {
  expect changes("c d e", 3, "kwx", "kw") == ["2:-x+c", "2:-c+d", "2:-d+e"]
  expect plan_words("c d e", 3, "kwx", "kw").final_layout() == layout_of("kwe")
  expect changes("c d e", 3, "kwx") == ["0:-k+c", "0:-c+d", "0:-d+e"]
  expect plan_words("c d e", 3, "kwx", "").final_layout() == layout_of("ewx")
}

test "a favorite may be named twice, or never come up, and empty places are still filled first" {
  expect changes("ab c d", 2, "", "aaz") == ["0:+a 1:+b", "1:-b+c", "1:-c+d"]
  expect plan_words("ab c d", 2, "", "aaz").final_layout() == layout_of("ad")
}

test "a favorite stays if another thing is needed just as soon" {
  expect changes("c ab", 2, "ab", "a") == ["1:-b+c", "1:-c+b"]
}

test "a favorite stays even if another thing is needed sooner, when that costs nothing" {
  expect changes("c x k", 2, "kx", "k") == ["1:-x+c", "1:-c+x", ""]
  expect changes("c x k", 2, "kx") == ["0:-k+c", "", "0:-c+k"]
}

test "a favorite goes when the job needs everything else" {
  expect changes("bc", 2, "kx", "k") == ["1:-x+b 0:-k+c"]
  expect changes("cx", 2, "kx", "k") == ["0:-k+c"]
}

test "among favorites the choice is as usual, whatever order they're named in" {
  favorites = each("wkc", "ckw")
  expect changes("c", 2, "kw", favorites) == ["0:-k+c"]
  expect changes("c k", 2, "kw", favorites) == ["1:-w+c", ""]
}

test "only the first copy of a favorite is one" {
  expect changes("c", 3, "kkx", "k") == ["1:-k+c"]
  expect plan_words("c", 3, "kkx", "k").final_layout() == layout_of("kcx")
}

test "a favorite goes if keeping it would cost a load" {
  expect changes("c x", 2, "kx", "k") == ["0:-k+c", ""]
}

test "on a day when keeping favorites would cost a load, they still win ties" {
  expect changes("c x c x k d", 2, "kx", "k") == ["0:-k+c", "", "", "", "0:-c+k", "1:-x+d"]
}

test "favorites only win ties on a day when putting them first would leave fewer of them on" {
  expect changes("c w dx k", 3, "xkw", "kw") == ["1:-k+c", "", "1:-c+d", "0:-x+k"]
  expect plan_words("c w dx k", 3, "xkw", "kw").final_layout() == layout_of("kdw")
  expect plan_words("c w dx k", 3, "xkw", "").final_layout() == layout_of("kdw")
}

test "one clash sets favorites back for the whole day" {
  expect changes("c x k d x", 2, "kx", "k") == ["0:-k+c", "", "0:-c+k", "0:-k+d", ""]
}

test "favorites don't change a refusal" {
  expect changes("a bcd", 2, "", "a") fails Refusal.too_big(job: 1, needed: 3, capacity: 2)
  expect changes("abc", 2, "a.b", "b") fails Refusal.no_such_place(place: 2, capacity: 2)
}

test "loads fall with each extra place, until each thing is loaded at most once" {
  jobs = "a b c d a b e a b c d e".split(' ').list()
  expect loads_by_extra_places(jobs, letters, 1) == [12, 9, 7, 6, 5]
  expect loads_by_extra_places(jobs, letters, 3, layout_of("e.a")) == [6, 4, 3]
  expect loads_by_extra_places(jobs, letters, 1 << 56) == [5]
  expect loads_by_extra_places(List<Str>(), letters, 0) == [0]
}

test "empty places beyond the capacity don't change the loads for extra places" {
  expect loads_by_extra_places(["a", "b", "a"], letters, 1, layout_of("b..")) == [3, 1]
}
