// Calls a bank's gate with bundles and urgent calls, as a user would, from tasks whose timing is
// exact.
import gate { Gate, Gates, Part }
import sim
import tasks
import ./bank { Op }
import ./timeline { Visit, compute, entry_times, is_idle, open, ordinary, transfer, urgent }

with Gates = gate.provider()

test "transfers overlap just if all of their parts commute" {
  visits = [
    Visit { call: transfer(1, 2), until: 10 },
    Visit { call: transfer(3, 2), until: 20 },
    Visit { call: transfer(2, 1) },
  ]

  expect entry_times(open(4), visits) == [0, 1, 20]
}

test "a protected bundle holds back those who conflict with any part, and nobody else" {
  visits = [
    Visit { call: :single(:read, 2), until: 10 },
    Visit { call: transfer(1, 2), until: 30 },
    Visit { call: :single(:read, 1), until: 20 },
    Visit { call: :single(:read, 1) },
    Visit { call: :single(:read, 3) },
  ]

  expect entry_times(open(1), visits) == [0, 20, 2, 30, 4]
}

test "a bundle that overtakes another counts once" {
  visits = [
    Visit { call: :single(:read, 2), until: 10 },
    Visit { call: transfer(1, 2), until: 40 },
    Visit { call: :bundle([(:read, 1), (:read, 2)]), until: 20 },
    Visit { call: :single(:read, 1), until: 30 },
    Visit { call: :single(:read, 2) },
  ]

  expect entry_times(open(2), visits) == [0, 30, 2, 3, 40]
}

test "a bundle that times out lets in those whom only it held back" {
  visits = [
    Visit { call: :single(:read, 2) },
    Visit { call: transfer(1, 2), timeout: 5s },
    Visit { call: :single(:withdraw, 1) },
  ]

  expect entry_times(open(0), visits) == [0, none, 6]
}

test "parts don't conflict with each other, and a panic gives all of them up" {
  sim.allow_panics(1)
  door = open(0)
  parts: List<Part<Op>> = [(:withdraw, 5), (:deposit, 5), (:withdraw, 5), (:audit, none)]
  visits = [
    Visit { call: :single(:read, 6), until: 10 },
    Visit { call: :single(:deposit, 6) },
    Visit { call: :bundle([]) },
  ]

  (_, times) = tasks.all(
    () => tasks.isolated(() => door.run_bundle(parts, 0s, () => {
      _ = tasks.sleep(21s)
      panic("on purpose")
    })) catch _ {},
    () => {
      _ = tasks.sleep(1s)
      entry_times(door, visits)
    },
  )

  expect times == [0, 20, 2]
}

test "with a timeout of zero, a bundle enters whole at once or leaves nothing behind" {
  visits = [
    Visit { call: :single(:read, 2), until: 10 },
    Visit { call: transfer(1, 2), timeout: 0s },
    Visit { call: :single(:withdraw, 1), until: 10, timeout: 0s },
  ]

  door = open(0)
  expect entry_times(door, visits) == [0, none, 2]
  expect entry_times(door, [visits[1]]) == [0]
}

test "a payroll of 10,000 holds just its own accounts" {
  payroll =
    List<Part<Op>>.filled_by(10_001, key => (if key == 0 { :withdraw } else { :deposit }, key))
  visits = [
    Visit { call: :bundle(payroll), until: 10 },
    Visit { call: :single(:deposit, 7) },
    Visit { call: :single(:read, 10_000) },
    Visit { call: :single(:read, 10_001) },
  ]

  expect entry_times(open(16), visits) == [0, 1, 10, 3]
}

data Broken {}

test "a failure passes through, and frees every part" {
  door = open(0)
  expect door.run_bundle([(:read, 1), (:read, 2)], () => { fail Broken {} }) fails Broken {}
  expect is_idle(door)
}

test "a canceled bundle doesn't enter, even if it's empty" {
  door = open(0)
  door.run(
    :read,
    2,
    () => tasks.cancel_when(
      () => {
        expect door.run_bundle([(:withdraw, 1), (:deposit, 2)], () => 0) fails :by_sibling
        expect door.run_bundle([], () => 0) fails :by_sibling
      },
      () => { _ = tasks.sleep(1s) },
    ),
  )

  expect is_idle(door)
}

test "a missing or a stray key stops only its caller, before anything is taken" {
  sim.allow_panics(1)
  door = open(0)
  bad: Part<Op> = each((:deposit, none), (:audit, 1))
  expect tasks.isolated(
    () => door.run_bundle([(:withdraw, 1), bad], () => 0)
  ) fails tasks.StopReport { reason: :panic, .. }
  expect Gates.forward_part.calls.is_empty() and is_idle(door)
}

test "so does a kind that isn't in the table" {
  sim.allow_panics(1)
  door = Gate.new(gate.compile([Op.read], []), max_overtakes: 0)
  expect tasks.isolated(
    () => door.run_bundle([(:read, 1), (:audit, none)], () => 0)
  ) fails tasks.StopReport { reason: :panic, .. }
  expect door.run(:read, 1, timeout: 0s, () => true)
}

test "an urgent caller goes ahead of the ordinary waiters, who keep their order" {
  visits = [
    ordinary(:withdraw, 1, until: 10),
    ordinary(:withdraw, 1, until: 30),
    ordinary(:withdraw, 1),
    urgent(:read, 1, until: 20),
  ]

  expect entry_times(open(16), visits) == [0, 20, 30, 10]
}

test "among urgent waiters the oldest goes first" {
  visits = [
    ordinary(:withdraw, 1, until: 10),
    ordinary(:withdraw, 1),
    urgent(:withdraw, 1, until: 20),
    urgent(:withdraw, 1, until: 30),
  ]

  expect entry_times(open(16), visits) == [0, 30, 10, 20]
}

test "an ordinary waiter enters along with an urgent one that it's compatible with" {
  (third, fourth) = each((20, 30), (30, 20))
  visits = [
    ordinary(:withdraw, 1, until: 10),
    ordinary(:withdraw, 1),
    ordinary(:read, 1, until: third),
    urgent(:read, 1, until: fourth),
  ]

  expect entry_times(open(16), visits) == [0, 30, 10, 10]
}

test "an urgent bundle goes first too, and an urgent call that needn't wait enters at once" {
  visits = [
    ordinary(:withdraw, 2, until: 10),
    ordinary(:read, 2),
    Visit { call: transfer(1, 2), until: 20, is_urgent: true },
    urgent(:read, 3),
  ]

  expect entry_times(open(16), visits) == [0, 20, 10, 3]
}

test "an urgent waiter holds nothing, so others enter while it's kept out" {
  visits = [
    ordinary(:read, 2, until: 10),
    Visit { call: transfer(1, 2), is_urgent: true },
    ordinary(:read, 1, until: 20),
    ordinary(:withdraw, 2, until: 30),
  ]

  expect entry_times(open(16), visits) == [0, 30, 2, 10]
}

test "an urgent call with no key goes ahead of a bundle" {
  visits = [
    ordinary(:deposit, 1, until: 10),
    Visit { call: transfer(1, 2) },
    urgent(:audit, none, until: 20),
  ]

  expect entry_times(open(16), visits) == [0, 20, 10]
}

test "an urgent caller that times out or is canceled gives up its place, and its work never runs" {
  door = open(16)
  visits = [
    ordinary(:withdraw, 1, until: 10),
    ordinary(:withdraw, 1),
    Visit { ..urgent(:read, 1), timeout: 0s },
  ]

  (times, _) = tasks.all(
    () => entry_times(door, visits),
    () => tasks.cancel_when(
      () => {
        _ = tasks.sleep(3s)
        expect door.run(:read, 1, is_urgent: true, () => panic("it ran")) fails :by_sibling
      },
      () => { _ = tasks.sleep(5s) },
    ),
  )

  expect times == [0, 10, none] and is_idle(door)
}

test "an urgent caller's failure passes through, and frees its place" {
  door = open(16)
  (kind, key): Part<Op> = each((:read, 1), (:audit, none))
  expect door.run(kind, key, is_urgent: true, () => { fail Broken {} }) fails Broken {}
  expect door.run_bundle([(kind, key)], is_urgent: true, () => { fail Broken {} }) fails Broken {}
  expect is_idle(door)
}

test "an urgent read passes 10,000 withdrawals, which then enter in the order that they came" {
  (count, start) = (10_000, 20_000)
  visits = List.filled_by(count + 2, at => {
    if at == 0 { return ordinary(:withdraw, 1, until: start) }
    if at > count { return urgent(:read, 1, until: start + 1) }
    ordinary(:withdraw, 1, until: start + at + 1)
  })

  times = entry_times(open(16), visits)
  expect times[count + 1] == start
  for at in 1..=count { expect times[at] == start + at }
}

test "urgent callers overtake a waiter only as often as the gate allows" {
  limit = each(0, 1, 16)
  var visits: List<Visit> = [ordinary(:withdraw, 1, until: 100), ordinary(:withdraw, 1, until: 200)]
  for turn in 1..=limit { visits.push(urgent(:withdraw, 1, until: 100 + turn)) }
  visits.push(urgent(:withdraw, 1))

  times = entry_times(open(limit), visits)
  expect times[1] == 100 + limit and times[limit + 2] == 200
}

test "an urgent waiter that has been overtaken often enough holds back only later callers" {
  visits = [
    ordinary(:read, 2, until: 20),
    ordinary(:withdraw, 1, until: 10),
    ordinary(:withdraw, 1, until: 30),
    Visit { call: transfer(1, 2), until: 40, is_urgent: true },
    ordinary(:read, 2, until: 20),
    ordinary(:read, 2),
  ]

  expect entry_times(open(1), visits) == [0, 1, 10, 30, 4, 40]
}

test "a waiter whose time runs out while the holder computes fails, and the next one enters" {
  (door, withdrawal) = (open(16), ordinary(:withdraw, 1))
  (deadline, timeout) = each((10ms, forever), (forever, 10ms))
  late = Visit {
    call: each(withdrawal.call, transfer(1, 2)),
    timeout,
    is_urgent: each(false, true),
  }

  reasons = tasks.map_index(3, at => match at {
    0 => withdrawal.attempt(door, () => {
      _ = tasks.sleep(1ms)
      compute(500ms)
    })
    1 => tasks.limit_waits(deadline, () => late.attempt(door, () => panic("it ran")))
    else => withdrawal.attempt(door, () => {})
  })

  expect reasons == [none, some(:timed_out), none] and is_idle(door)
}

test "timeouts hold in a line whose work only computes" {
  (door, withdrawal) = (open(16), Visit { ..ordinary(:withdraw, 1), timeout: 100ms })
  reasons = tasks.map_index(1000, at => withdrawal.attempt(door, () => {
    if at == 0 { _ = tasks.sleep(50ms) }
    compute(5ms)
  }))

  expect reasons[..10].all(reason => reason is none)
  expect reasons[10..].all(reason => reason is some(:timed_out))
  expect door.run(:audit, timeout: 0s, () => true)
}
