test "in any order of threads, no conflicting two are inside and none is stuck" {
  crowd = Crowd { threads: 3, tasks_each: 1, visits_each: 3 }
  (max_overtakes, seed) = (each(0, 1), each(0, 10, 20))
  totals = simulate(only: [], () => crowd.run(max_overtakes, seed))
  expect totals.clashes == 0 and totals.entered + totals.gave_up == 9
  expect totals.most_overtakes <= max_overtakes
}

test "larger crowds of threads keep the rules on each table" (seed: u32) {
  (rules, max_parts) = (each(tally.rules, snapshots, one_writer), each(1, 3))
  has_urgent = each(false, true)
  crowd = Crowd {
    threads: 4,
    tasks_each: 2,
    visits_each: 4,
    keys: 40,
    rules,
    max_parts,
    has_urgent,
  }

  max_overtakes = Int(seed) % 3
  totals = simulate(only: [], () => crowd.run(max_overtakes, seed))
  expect totals.clashes == 0 and totals.entered + totals.gave_up == 32
  expect totals.most_overtakes <= max_overtakes
}
