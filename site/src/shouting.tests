// In a picture of a street, # is a clear screen and . is snow.
fn heard(screens: Str, window: Int, reach: Int) -> (Int, Int) {
  audience = audience_of(screens.bytes.map(screen => screen == '#'), window, reach)
  (audience.first, audience.last)
}

test "with no clear screens, a shout goes as far as the voice carries" {
  expect heard("......", 2, 0) == (2, 2)
  expect heard("......", 2, 1) == (1, 3)
  expect heard("......", 2, 2) == (0, 4)
  expect heard("......", 0, 2) == (0, 2)
  expect heard(".", 0, 2) == (0, 0)
}

test "a shout is relayed along clear houses, as far as the first that isn't" {
  expect heard(".##.#.", 0, 1) == (0, 3)
  expect heard(".#.##.", 5, 1) == (2, 5)
  expect heard(".#.###", 2, 1) == (0, 5)
}

test "a helper can't relay what he didn't hear" {
  expect heard("..#...", 0, 1) == (0, 1)
  expect heard(".#.#..", 2, 0) == (2, 2)
}
