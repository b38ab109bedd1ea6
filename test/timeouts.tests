// Checks waits that end by a timeout, a deadline or a cancel. lateness.tests has generated runs.
import gate { Gate, Gates }
import tasks
import ./bank { Op }
import ./timeline {
  Visit, audit, compute, deposit, entry_times, is_idle, open, open_strict, ordinary, pause,
  transfer, urgent,
}

with Gates = gate.provider()

test "a waiter that times out lets in those that it held back" {
  door = open_strict()
  expect entry_times(door, [deposit, Visit { ..audit, timeout: 3s }, deposit]) == [0, none, 4]
  expect is_idle(door)
}

test "a bundle that times out lets in those whom only it held back" {
  visits = [
    Visit { call: :single(:read, 2) },
    Visit { call: transfer(1, 2), timeout: 5s },
    Visit { call: :single(:withdraw, 1) },
  ]

  expect entry_times(open(0), visits) == [0, none, 6]
}

test "with a timeout of zero, a bundle enters whole at once or leaves nothing behind" {
  visits = [
    Visit { call: :single(:read, 2), until: 10 },
    Visit { call: transfer(1, 2), timeout: 0s },
    Visit { call: :single(:withdraw, 1), until: 10, timeout: 0s },
  ]

  door = open(0)
  expect entry_times(door, visits) == [0, none, 2]
  expect entry_times(door, [visits[1]]) == [0]
}

test "a timeout below zero is like one of zero" {
  (door, start) = (open(16), Clock.monotonic())
  expect door.run(:withdraw, 1, timeout: -1s, () => 7) == 7
  door.run(:withdraw, 1, () => {
    expect door.run(:read, 1, timeout: -1s, () => panic("it ran")) fails :timed_out
    expect door.run_bundle(bank.transfer(1, 2), -1s, () => panic("it ran")) fails :timed_out
  })

  expect Clock.monotonic() == start
}

test "a caller that's past its deadline doesn't enter an empty gate, even with an empty bundle" {
  door = open(16)
  tasks.limit_waits(10ms, () => {
    compute(50ms)
    expect door.run(:read, 1, () => panic("it ran")) fails :timed_out
    expect door.run_bundle([], () => panic("it ran")) fails :timed_out
  })
}

test "the task's deadline ends a wait" {
  door = open_strict()
  door.run(:audit, () => {
    expect tasks.limit_waits(1s, () => door.run(:audit, () => 0)) fails :timed_out
  })
}

test "a canceled caller doesn't enter, whether or not it has to wait" {
  door = open_strict()
  door.run(
    :deposit,
    1,
    () => tasks.cancel_when(
      () => {
        expect door.run(:audit, () => 0) fails :by_sibling
        expect door.run(:deposit, 1, () => 0) fails :by_sibling
      },
      () => pause(1),
    ),
  )

  expect is_idle(door)
}

test "a canceled bundle doesn't enter, even if it's empty" {
  door = open(0)
  door.run(
    :read,
    2,
    () => tasks.cancel_when(
      () => {
        expect door.run_bundle([(:withdraw, 1), (:deposit, 2)], () => 0) fails :by_sibling
        expect door.run_bundle([], () => 0) fails :by_sibling
      },
      () => { _ = tasks.sleep(1s) },
    ),
  )

  expect is_idle(door)
}

test "an urgent caller that times out or is canceled gives up its place, and its work never runs" {
  door = open(16)
  visits = [
    ordinary(:withdraw, 1, until: 10),
    ordinary(:withdraw, 1),
    Visit { ..urgent(:read, 1), timeout: 0s },
  ]

  (times, _) = tasks.all(
    () => entry_times(door, visits),
    () => tasks.cancel_when(
      () => {
        _ = tasks.sleep(3s)
        expect door.run(:read, 1, is_urgent: true, () => panic("it ran")) fails :by_sibling
      },
      () => { _ = tasks.sleep(5s) },
    ),
  )

  expect times == [0, 10, none] and is_idle(door)
}

test "a waiter whose time runs out just as its turn comes leaves nothing behind" {
  door = open_strict()
  times =
    simulate(only: [], () => entry_times(door, [deposit, Visit { ..audit, timeout: 9s }, deposit]))
  expect times[2] is not none and is_idle(door)
}

test "a waiter whose time runs out while the holder computes fails, and the next one enters" {
  (door, withdrawal) = (open(16), ordinary(:withdraw, 1))
  (deadline, timeout) = each((10ms, forever), (forever, 10ms))
  late = Visit {
    call: each(withdrawal.call, transfer(1, 2)),
    timeout,
    is_urgent: each(false, true),
  }

  reasons = tasks.map_index(3, at => match at {
    0 => withdrawal.attempt(door, () => {
      _ = tasks.sleep(1ms)
      compute(500ms)
    })
    1 => tasks.limit_waits(deadline, () => late.attempt(door, () => panic("it ran")))
    else => withdrawal.attempt(door, () => {})
  })

  expect reasons == [none, some(:timed_out), none] and is_idle(door)
}

test "timeouts hold in a line whose work only computes" {
  (door, withdrawal) = (open(16), Visit { ..ordinary(:withdraw, 1), timeout: 100ms })
  reasons = tasks.map_index(1000, at => withdrawal.attempt(door, () => {
    if at == 0 { _ = tasks.sleep(50ms) }
    compute(5ms)
  }))

  expect reasons[..10].all(reason => reason is none)
  expect reasons[10..].all(reason => reason is some(:timed_out))
  expect door.run(:audit, timeout: 0s, () => true)
}

// Returns the millisecond when a withdrawal entered. It stays for a second.
fn time_withdrawal(door: Gate<Op>, start: MonotonicTime, is_urgent: Bool) -> Int {
  door.run(:withdraw, 1, is_urgent: is_urgent, () => {
    entered = Clock.monotonic() - start
    pause(1)
    entered.ms()
  })
}

test "a turn that comes too late still counts as an overtake" {
  (door, start, has_late_caller) = (open(1), Clock.monotonic(), each(true, false))
  late = Visit { ..urgent(:withdraw, 1), timeout: 100ms }
  times = tasks.map_index(4, at => {
    match at {
      0 => door.run(:withdraw, 1, () => {
        _ = tasks.sleep(1ms)
        compute(500ms)
      })
      2 => if has_late_caller {
        expect late.attempt(door, () => panic("it ran")) == :timed_out
      }
      else => return some(time_withdrawal(door, start, is_urgent: at == 3))
    }

    none
  })

  expect times == if has_late_caller { [none, 501, none, 1501] } else { [none, 1501, none, 501] }
}
