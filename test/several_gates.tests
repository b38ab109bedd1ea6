// Checks that gates leave each other alone.
import gate { Gates }
import sim
import tasks
import ./timeline { is_idle, open_strict }

with Gates = gate.provider()

test "gates are independent, even if they share a lock" {
  doors = List.filled_by(130, _ => open_strict())
  expect doors[0].run(:audit, () => doors.count(is_idle)) == 129
}

test "a new gate can take the place of one that has closed" {
  kept = open_strict()
  for _ in 0..3 {
    door = open_strict()
    expect kept.run(:audit, () => is_idle(door))
    expect door.run(:audit, () => is_idle(kept) and not is_idle(door))
  }
}

test "a gate isn't mistaken for one of another provider's" {
  sim.allow_panics(1)
  door = open_strict()
  with Gates = gate.provider() {
    other = open_strict()
    expect tasks.isolated(() => is_idle(door)) fails tasks.StopReport { reason: :panic, .. }
    expect is_idle(other)
  }
}
