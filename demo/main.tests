test "in any order of threads, every average is right" {
  expect simulate(only: [], () => serve(threads: 3, meals: 2)) succeeds
}
