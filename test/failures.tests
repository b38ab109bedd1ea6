// Checks that a caller gives up its place when its work fails or panics, or its arguments are
// wrong.
import gate { Gate, Gates, Part }
import sim
import tasks
import ./bank { Op }
import ./timeline { Visit, audit, entry_times, is_idle, open, open_strict, pause }

with Gates = gate.provider()

data Broken {}

test "a single call's failure passes through, and frees the gate" {
  door = open_strict()
  expect door.run(:audit, () => { fail Broken {} }) fails Broken {}
  expect is_idle(door)
}

test "a bundle's failure passes through, and frees every part" {
  door = open(0)
  expect door.run_bundle([(:read, 1), (:read, 2)], () => { fail Broken {} }) fails Broken {}
  expect is_idle(door)
}

test "an urgent caller's failure passes through, and frees its place" {
  door = open(16)
  (kind, key): Part<Op> = each((:read, 1), (:audit, none))
  expect door.run(kind, key, is_urgent: true, () => { fail Broken {} }) fails Broken {}
  expect door.run_bundle([(kind, key)], is_urgent: true, () => { fail Broken {} }) fails Broken {}
  expect is_idle(door)
}

test "a holder that panics lets the next waiter in" {
  sim.allow_panics(1)
  door = open_strict()
  (times, _) = tasks.all(
    () => {
      pause(1)
      entry_times(door, [audit])
    },
    () => tasks.isolated(() => door.run(:audit, () => {
      pause(5)
      panic("on purpose")
    })) catch _ {},
  )

  expect times == [4]
}

test "parts don't conflict with each other, and a panic gives all of them up" {
  sim.allow_panics(1)
  door = open(0)
  parts: List<Part<Op>> = [(:withdraw, 5), (:deposit, 5), (:withdraw, 5), (:audit, none)]
  visits = [
    Visit { call: :single(:read, 6), until: 10 },
    Visit { call: :single(:deposit, 6) },
    Visit { call: :bundle([]) },
  ]

  (_, times) = tasks.all(
    () => tasks.isolated(() => door.run_bundle(parts, 0s, () => {
      _ = tasks.sleep(21s)
      panic("on purpose")
    })) catch _ {},
    () => {
      _ = tasks.sleep(1s)
      entry_times(door, visits)
    },
  )

  expect times == [0, 20, 2]
}

unique type SlowUndo { seconds: Int } cleanup pause(seconds)

test "a holder that panics stays inside until its own cleanups have run" {
  sim.allow_panics(1)
  door = open_strict()
  (times, _) = tasks.all(
    () => entry_times(door, [audit]),
    () => tasks.isolated(() => door.run(:audit, () => {
      _undo = SlowUndo { seconds: 2 }
      pause(1)
      panic("on purpose")
    })) catch _ {},
  )

  expect times == [3]
}

test "a waiter that's stopped by a panic beside it leaves the line" {
  sim.allow_panics(1)
  door = open_strict()
  door.run(:deposit, 1, () => {
    _ = tasks.isolated(
      () => tasks.all(
        () => door.run(:audit, () => {}),
        () => {
          pause(1)
          panic("on purpose")
        },
      )
    ) catch _ {}

    expect door.run(:deposit, 1, timeout: 1s, () => true)
  })

  expect is_idle(door)
}

test "a bundle's missing or stray key stops only its caller, before anything is taken" {
  sim.allow_panics(1)
  door = open(0)
  bad: Part<Op> = each((:deposit, none), (:audit, 1))
  expect tasks.isolated(
    () => door.run_bundle([(:withdraw, 1), bad], () => 0)
  ) fails tasks.StopReport { reason: :panic, .. }
  expect Gates.forward_part.calls.is_empty() and is_idle(door)
}

test "a single call's missing or stray key stops only its caller" {
  sim.allow_panics(1)
  door = open_strict()
  (kind, key): Part<Op> = each((:deposit, none), (:audit, 1))
  expect tasks.isolated(() => door.run(kind, key, () => 0)) fails tasks.StopReport {
    reason: :panic,
    ..,
  }

  expect is_idle(door)
}

test "a bundle's kind that isn't in the table stops only its caller" {
  sim.allow_panics(1)
  door = Gate.new(gate.compile([Op.read], []), max_overtakes: 0)
  expect tasks.isolated(
    () => door.run_bundle([(:read, 1), (:audit, none)], () => 0)
  ) fails tasks.StopReport { reason: :panic, .. }
  expect door.run(:read, 1, timeout: 0s, () => true)
}

test "a single call's kind that isn't in the table stops only its caller" {
  sim.allow_panics(1)
  door = Gate.new(gate.compile([Op.read], []), max_overtakes: 0)
  expect tasks.isolated(() => door.run(:audit, () => 0)) fails tasks.StopReport {
    reason: :panic,
    ..,
  }

  expect door.run(:read, 1, timeout: 0s, () => true)
}
