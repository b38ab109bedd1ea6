// Checks whom an urgent caller passes, and whom it doesn't.
import gate { Gates }
import tasks
import ./timeline { Visit, entry_times, open, ordinary, pause, transfer, urgent }

with Gates = gate.provider()

test "an urgent caller goes ahead of the ordinary waiters, who keep their order" {
  visits = [
    ordinary(:withdraw, 1, until: 10),
    ordinary(:withdraw, 1, until: 30),
    ordinary(:withdraw, 1),
    urgent(:read, 1, until: 20),
  ]

  expect entry_times(open(16), visits) == [0, 20, 30, 10]
}

test "among urgent waiters the oldest goes first" {
  visits = [
    ordinary(:withdraw, 1, until: 10),
    ordinary(:withdraw, 1),
    urgent(:withdraw, 1, until: 20),
    urgent(:withdraw, 1, until: 30),
  ]

  expect entry_times(open(16), visits) == [0, 30, 10, 20]
}

test "an ordinary waiter enters along with an urgent one that it's compatible with" {
  (third, fourth) = each((20, 30), (30, 20))
  visits = [
    ordinary(:withdraw, 1, until: 10),
    ordinary(:withdraw, 1),
    ordinary(:read, 1, until: third),
    urgent(:read, 1, until: fourth),
  ]

  expect entry_times(open(16), visits) == [0, 30, 10, 10]
}

test "an urgent bundle goes first, and an urgent call that needn't wait enters at once" {
  visits = [
    ordinary(:withdraw, 2, until: 10),
    ordinary(:read, 2),
    Visit { call: transfer(1, 2), until: 20, is_urgent: true },
    urgent(:read, 3),
  ]

  expect entry_times(open(16), visits) == [0, 20, 10, 3]
}

test "an urgent waiter holds nothing, so others enter while it's kept out" {
  visits = [
    ordinary(:read, 2, until: 10),
    Visit { call: transfer(1, 2), is_urgent: true },
    ordinary(:read, 1, until: 20),
    ordinary(:withdraw, 2, until: 30),
  ]

  expect entry_times(open(16), visits) == [0, 30, 2, 10]
}

test "an urgent call with no key goes ahead of a bundle" {
  visits = [
    ordinary(:deposit, 1, until: 10),
    Visit { call: transfer(1, 2) },
    urgent(:audit, none, until: 20),
  ]

  expect entry_times(open(16), visits) == [0, 20, 10]
}

test "an urgent read passes 10,000 withdrawals, which then enter in the order that they came" {
  (count, start) = (10_000, 20_000)
  visits = List.filled_by(count + 2, at => {
    if at == 0 { return ordinary(:withdraw, 1, until: start) }
    if at > count { return urgent(:read, 1, until: start + 1) }
    ordinary(:withdraw, 1, until: start + at + 1)
  })

  times = entry_times(open(16), visits)
  expect times[count + 1] == start
  for at in 1..=count { expect times[at] == start + at }
}

test "urgent callers overtake a waiter only as often as the gate allows" {
  limit = each(0, 1, 16)
  var visits: List<Visit> = [ordinary(:withdraw, 1, until: 100), ordinary(:withdraw, 1, until: 200)]
  for turn in 1..=limit { visits.push(urgent(:withdraw, 1, until: 100 + turn)) }
  visits.push(urgent(:withdraw, 1))

  times = entry_times(open(limit), visits)
  expect times[1] == 100 + limit and times[limit + 2] == 200
}

test "an urgent waiter that has been overtaken often enough holds back only later callers" {
  visits = [
    ordinary(:read, 2, until: 20),
    ordinary(:withdraw, 1, until: 10),
    ordinary(:withdraw, 1, until: 30),
    Visit { call: transfer(1, 2), until: 40, is_urgent: true },
    ordinary(:read, 2, until: 20),
    ordinary(:read, 2),
  ]

  expect entry_times(open(1), visits) == [0, 1, 10, 30, 4, 40]
}

test "ordinary callers use up the same allowance of overtakes as urgent ones" {
  door = open(2)
  visits = [
    ordinary(:withdraw, 1, until: 10),
    ordinary(:withdraw, 1, until: 30),
    ordinary(:read, 1, until: 20),
    urgent(:read, 1, until: 20),
  ]

  (times, later_times) = tasks.all(
    () => entry_times(door, visits),
    () => {
      pause(15)
      entry_times(door, [urgent(:read, 1)])
    },
  )

  expect times == [0, 20, 10, 10] and later_times == [30 - 15]
}
