test "par earns three stars, and up to three more shouts earn two" {
  expect [5, 6, 8, 9, 90].map(shouts => stars_for(shouts, 5)) == [3, 2, 2, 1, 1]
}

test "only a better result replaces the best" {
  var progress = Progress()
  for shouts in [7, 4, 9] { progress.record("street-1", shouts) }
  expect progress.best.get("street-1") == 4 and progress.best.get("street-2") is none
}
