test "in any order of threads, no conflicting two are inside and none is stuck" {
  crowd = Crowd { threads: 3, tasks_each: 1, visits_each: 3 }
  (max_overtakes, seed) = (each(0, 1), each(0, 10, 20))
  totals = simulate(only: [], () => crowd.run(max_overtakes, seed))
  expect totals.clashes == 0 and totals.entered + totals.gave_up == 9
}
