// Calls a gate as a user would, from tasks whose timing is exact.
import gate { Gate, Gates }
import sim
import tasks
import ./bank { Op }
import ./timeline {
  Visit, audit, deposit, entry_times, for_ten_seconds, is_idle, open, open_strict, pause,
}

with Gates = gate.provider()

test "compatible operations overlap, and a conflicting one waits for them all" {
  visits = [deposit, deposit, for_ten_seconds(:read, 2), for_ten_seconds(:read, 1)]
  expect entry_times(open(0), visits) == [0, 1, 2, 11]
}

test "a waiter is overtaken as often as the gate allows" {
  expect entry_times(open_strict(0), [deposit, audit, deposit, deposit]) == [0, 10, 20, 20]
  expect entry_times(open_strict(1), [deposit, audit, deposit, deposit]) == [0, 12, 2, 22]
  expect entry_times(open_strict(2), [deposit, audit, deposit, deposit]) == [0, 13, 2, 3]
}

test "a large limit is kept just as exactly" {
  limit = each(255, 256, 1000)
  times = entry_times(
    open_strict(limit),
    List.filled_by(limit + 3, at => if at == 1 { audit } else { deposit }),
  )
  expect times[limit + 1..] == [limit + 1, limit + 21] and times[1] == limit + 11
}

// The hub sends wakes 256 at a time. With no overtakes these waiters share one, and with 1,000 each
// has its own.
test "a whole crowd is woken when the holder that kept it out leaves" {
  (door, count) = (open_strict(each(0, 1000)), each(255, 256, 257, 600))
  start = Clock.monotonic()
  (_, times) = tasks.all(
    () => door.run(:audit, () => pause(2)),
    () => tasks.map_index(count, key => {
      pause(1)
      door.run(:deposit, key, () => (Clock.monotonic() - start).seconds())
    }),
  )

  expect times == List.filled(count, 2)
}

test "a waiter that times out lets in those that it held back" {
  door = open_strict()
  expect entry_times(door, [deposit, Visit { ..audit, timeout: 3s }, deposit]) == [0, none, 4]
  expect is_idle(door)
}

test "a waiter whose time runs out just as its turn comes leaves nothing behind" {
  door = open_strict()
  times =
    simulate(only: [], () => entry_times(door, [deposit, Visit { ..audit, timeout: 9s }, deposit]))
  expect times[2] is not none and is_idle(door)
}

test "a canceled caller doesn't enter, whether or not it has to wait" {
  door = open_strict()
  door.run(
    :deposit,
    1,
    () => tasks.cancel_when(
      () => {
        expect door.run(:audit, () => 0) fails :by_sibling
        expect door.run(:deposit, 1, () => 0) fails :by_sibling
      },
      () => pause(1),
    ),
  )

  expect is_idle(door)
}

test "the task's deadline ends a wait" {
  door = open_strict()
  door.run(:audit, () => {
    expect tasks.limit_waits(1s, () => door.run(:audit, () => 0)) fails :timed_out
  })
}

data Broken {}

test "a failure passes through, and frees the gate" {
  door = open_strict()
  expect door.run(:audit, () => { fail Broken {} }) fails Broken {}
  expect is_idle(door)
}

test "a holder that panics lets the next waiter in" {
  sim.allow_panics(1)
  door = open_strict()
  (times, _) = tasks.all(
    () => {
      pause(1)
      entry_times(door, [audit])
    },
    () => tasks.isolated(() => door.run(:audit, () => {
      pause(5)
      panic("on purpose")
    })) catch _ {},
  )

  expect times == [4]
}

test "a waiter that's stopped by a panic beside it leaves the line" {
  sim.allow_panics(1)
  door = open_strict()
  door.run(:deposit, 1, () => {
    _ = tasks.isolated(
      () => tasks.all(
        () => door.run(:audit, () => {}),
        () => {
          pause(1)
          panic("on purpose")
        },
      )
    ) catch _ {}

    expect door.run(:deposit, 1, timeout: 1s, () => true)
  })

  expect is_idle(door)
}

test "a missing or a stray key stops only its caller" {
  sim.allow_panics(1)
  door = open_strict()
  (kind, key): gate.Part<Op> = each((:deposit, none), (:audit, 1))
  expect tasks.isolated(() => door.run(kind, key, () => 0)) fails tasks.StopReport {
    reason: :panic,
    ..,
  }

  expect is_idle(door)
}

test "a kind that isn't in the table stops only its caller" {
  sim.allow_panics(1)
  door = Gate.new(gate.compile([Op.read], []), max_overtakes: 0)
  expect tasks.isolated(() => door.run(:audit, () => 0)) fails tasks.StopReport {
    reason: :panic,
    ..,
  }

  expect door.run(:read, 1, timeout: 0s, () => true)
}

test "gates are independent, even if they share a lock" {
  doors = List.filled_by(130, _ => open_strict())
  expect doors[0].run(:audit, () => doors.count(is_idle)) == 129
}

test "a new gate can take the place of one that has closed" {
  kept = open_strict()
  for _ in 0..3 {
    door = open_strict()
    expect kept.run(:audit, () => is_idle(door))
    expect door.run(:audit, () => is_idle(kept) and not is_idle(door))
  }
}

test "a gate isn't mistaken for one of another provider's" {
  sim.allow_panics(1)
  door = open_strict()
  with Gates = gate.provider() {
    other = open_strict()
    expect tasks.isolated(() => is_idle(door)) fails tasks.StopReport { reason: :panic, .. }
    expect is_idle(other)
  }
}

unique type SlowUndo { seconds: Int } cleanup pause(seconds)

test "a holder that panics stays inside until its own cleanups have run" {
  sim.allow_panics(1)
  door = open_strict()
  (times, _) = tasks.all(
    () => entry_times(door, [audit]),
    () => tasks.isolated(() => door.run(:audit, () => {
      _undo = SlowUndo { seconds: 2 }
      pause(1)
      panic("on purpose")
    })) catch _ {},
  )

  expect times == [3]
}
