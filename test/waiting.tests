// Calls a gate as a user would, from tasks whose timing is exact.
import gate { Gate, Gates }
import sim
import tasks
import ./tally { Op }

with Gates = gate.provider()

fn open(max_overtakes: Size = 0) -> Gate<Op> {
  sim.set_max_delay(0ms)
  Gate.new(tally.compile(), max_overtakes)
}

fn pause(seconds: Int) { _ = tasks.sleep(1s * seconds) }

// Only a gate with nobody inside admits a reset at once.
fn is_idle(door: Gate<Op>) -> Bool {
  door.run(:reset, timeout: 0s, () => true) catch _ { false }
}

data Visit { kind: Op, key: Int? = none, timeout: Duration = forever }

// The visits arrive a second apart, and stay for ten. Returns the second when each entered.
fn entry_times(door: Gate<Op>, visits: [Visit]) -> List<Int?> {
  start = Clock.monotonic()
  tasks.map_index(visits.size, at => {
    pause(at)
    door.run(visits[at].kind, visits[at].key, visits[at].timeout, () => {
      entered = Clock.monotonic() - start
      pause(10)
      some(entered.seconds())
    }) catch :timed_out {
      none
    }
  })
}

const add = Visit { kind: :add, key: 1 }
const reset = Visit { kind: :reset }

test "compatible operations overlap, and a conflicting one waits for them all" {
  visits = [add, add, Visit { kind: :get, key: 2 }, Visit { kind: :get, key: 1 }]
  expect entry_times(open(), visits) == [0, 1, 2, 11]
}

test "a waiter is overtaken as often as the gate allows" {
  expect entry_times(open(0), [add, reset, add, add]) == [0, 10, 20, 20]
  expect entry_times(open(1), [add, reset, add, add]) == [0, 12, 2, 22]
  expect entry_times(open(2), [add, reset, add, add]) == [0, 13, 2, 3]
}

test "a large limit is kept just as exactly" {
  limit = each(255, 256, 1000)
  times =
    entry_times(open(limit), List.filled_by(limit + 3, at => if at == 1 { reset } else { add }))
  expect times[limit + 1..] == [limit + 1, limit + 21] and times[1] == limit + 11
}

// The hub sends wakes 256 at a time. With no overtakes these waiters share one, and with 1,000 each
// has its own.
test "a whole crowd is woken when the holder that kept it out leaves" {
  (door, count) = (open(each(0, 1000)), each(255, 256, 257, 600))
  start = Clock.monotonic()
  (_, times) = tasks.all(
    () => door.run(:reset, () => pause(2)),
    () => tasks.map_index(count, key => {
      pause(1)
      door.run(:add, key, () => (Clock.monotonic() - start).seconds())
    }),
  )

  expect times == List.filled(count, 2)
}

test "a waiter that times out lets in those that it held back" {
  door = open()
  expect entry_times(door, [add, Visit { ..reset, timeout: 3s }, add]) == [0, none, 4]
  expect is_idle(door)
}

test "a waiter whose time runs out just as its turn comes leaves nothing behind" {
  door = open()
  times = simulate(only: [], () => entry_times(door, [add, Visit { ..reset, timeout: 9s }, add]))
  expect times[2] is not none and is_idle(door)
}

test "a canceled caller doesn't enter, whether or not it has to wait" {
  door = open()
  door.run(
    :add,
    1,
    () => tasks.cancel_when(
      () => {
        expect door.run(:reset, () => 0) fails :by_sibling
        expect door.run(:add, 1, () => 0) fails :by_sibling
      },
      () => pause(1),
    ),
  )

  expect is_idle(door)
}

test "the task's deadline ends a wait" {
  door = open()
  door.run(:reset, () => {
    expect tasks.limit_waits(1s, () => door.run(:reset, () => 0)) fails :timed_out
  })
}

data Broken {}

test "a failure passes through, and frees the gate" {
  door = open()
  expect door.run(:reset, () => { fail Broken {} }) fails Broken {}
  expect is_idle(door)
}

test "a holder that panics lets the next waiter in" {
  sim.allow_panics(1)
  door = open()
  (times, _) = tasks.all(
    () => {
      pause(1)
      entry_times(door, [reset])
    },
    () => tasks.isolated(() => door.run(:reset, () => {
      pause(5)
      panic("on purpose")
    })) catch _ {},
  )

  expect times == [4]
}

test "a waiter that's stopped by a panic beside it leaves the line" {
  sim.allow_panics(1)
  door = open()
  door.run(:add, 1, () => {
    _ = tasks.isolated(
      () => tasks.all(
        () => door.run(:reset, () => {}),
        () => {
          pause(1)
          panic("on purpose")
        },
      )
    ) catch _ {}

    expect door.run(:add, 1, timeout: 1s, () => true)
  })

  expect is_idle(door)
}

test "a missing or a stray key stops only its caller" {
  sim.allow_panics(1)
  door = open()
  visit = each(Visit { kind: :add }, Visit { kind: :reset, key: 1 })
  expect tasks.isolated(() => door.run(visit.kind, visit.key, () => 0)) fails tasks.StopReport {
    reason: :panic,
    ..,
  }

  expect is_idle(door)
}

test "a kind that isn't in the table stops only its caller" {
  sim.allow_panics(1)
  door = Gate.new(gate.compile([Op.add], []), max_overtakes: 0)
  expect tasks.isolated(() => door.run(:reset, () => 0)) fails tasks.StopReport {
    reason: :panic,
    ..,
  }

  expect door.run(:add, 1, timeout: 0s, () => true)
}

test "gates are independent, even if they share a lock" {
  doors = List.filled_by(130, _ => open())
  expect doors[0].run(:reset, () => doors.count(is_idle)) == 129
}

test "a new gate can take the place of one that has closed" {
  kept = open()
  for _ in 0..3 {
    door = open()
    expect kept.run(:reset, () => is_idle(door))
    expect door.run(:reset, () => is_idle(kept) and not is_idle(door))
  }
}

test "a gate isn't mistaken for one of another provider's" {
  sim.allow_panics(1)
  door = open()
  with Gates = gate.provider() {
    other = open()
    expect tasks.isolated(() => is_idle(door)) fails tasks.StopReport { reason: :panic, .. }
    expect is_idle(other)
  }
}

unique type SlowUndo { seconds: Int } cleanup pause(seconds)

test "a holder that panics stays inside until its own cleanups have run" {
  sim.allow_panics(1)
  door = open()
  (times, _) = tasks.all(
    () => entry_times(door, [reset]),
    () => tasks.isolated(() => door.run(:reset, () => {
      _undo = SlowUndo { seconds: 2 }
      pause(1)
      panic("on purpose")
    })) catch _ {},
  )

  expect times == [3]
}
