import system { FakeLog, FakeStdout }

test "the demo prints each job's changes, and what more needles would save" {
  var stdout = FakeStdout.new()
  code = with Console = edit stdout, Log = FakeLog.new() { main() }
  printed = stdout.out.utf8_lossy()
  expect code == 0
  expect printed.starts_with("""
    Club badge
      needle 3: load navy
      needle 5: load gold
      needle 6: load red
      threads: black white navy brown gold red
      sew with: 3 2 5 6
    Rose
      needle 4: remove brown, load pink
    """)

  expect printed.lines().last_items(5) == [
    "6 needles: 12 loads",
    "7 needles: 11 loads",
    "8 needles: 10 loads",
    "9 needles: 9 loads",
    "10 needles: 8 loads",
  ]
}
