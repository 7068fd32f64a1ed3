test "consecutive marks are written as a run, and a lone one by itself" {
  var text = ""
  write_runs(edit text, runs_of([0, 1, 3, 62, 63]), write_mark)
  expect text == "0-1, 3, 62-63"
}
