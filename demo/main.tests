import system { FakeStdout }

test "the folded lines stay hidden as others come and go" {
  var stdout = FakeStdout.new()
  with Console = edit stdout { main() }
  expect stdout.out.utf8_lossy().lines() == [
    "Fold the fruit (10011)",
    "  row 0 is line 0: Fruit",
    "  row 1 is line 3: Bread",
    "  row 2 is line 4: - rye",
    "Add a title, and delete the rye (11001)",
    "  row 0 is line 0: SHOPPING",
    "  row 1 is line 1: Fruit",
    "  row 2 is line 4: Bread",
    "Bread is on row 2",
  ]
}
