// Checks when single calls enter, and how often they're overtaken.
import gate { Gates }
import tasks
import ./timeline {
  audit, deposit, entry_times, for_ten_seconds, open, open_strict, ordinary, pause,
}

with Gates = gate.provider()

test "compatible operations overlap, and a conflicting one waits for them all" {
  visits = [deposit, deposit, for_ten_seconds(:read, 2), for_ten_seconds(:read, 1)]
  expect entry_times(open(0), visits) == [0, 1, 2, 11]
}

test "a waiter is overtaken as often as the gate allows" {
  expect entry_times(open_strict(0), [deposit, audit, deposit, deposit]) == [0, 10, 20, 20]
  expect entry_times(open_strict(1), [deposit, audit, deposit, deposit]) == [0, 12, 2, 22]
  expect entry_times(open_strict(2), [deposit, audit, deposit, deposit]) == [0, 13, 2, 3]
}

test "a large limit on overtaking is kept exactly" {
  limit = each(255, 256, 1000)
  times = entry_times(
    open_strict(limit),
    List.filled_by(limit + 3, at => if at == 1 { audit } else { deposit }),
  )
  expect times[limit + 1..] == [limit + 1, limit + 21] and times[1] == limit + 11
}

// The hub sends wakes 256 at a time. With no overtakes these waiters share one, and with 1,000 each
// has its own.
test "a whole crowd is woken when the holder that kept it out leaves" {
  (door, count) = (open_strict(each(0, 1000)), each(255, 256, 257, 600))
  start = Clock.monotonic()
  (_, times) = tasks.all(
    () => door.run(:audit, () => pause(2)),
    () => tasks.map_index(count, key => {
      pause(1)
      door.run(:deposit, key, () => (Clock.monotonic() - start).seconds())
    }),
  )

  expect times == List.filled(count, 2)
}

test "a nested call is a new arrival, so a protected waiter holds it back" {
  door = open(0)
  (_, times) = tasks.all(
    () => door.run(:read, 1, () => {
      pause(2)
      expect door.run(:read, 1, timeout: 100ms, () => panic("it ran")) fails :timed_out
      expect door.run(:read, 2, timeout: 0s, () => true)
      pause(1)
    }),
    () => {
      pause(1)
      entry_times(door, [ordinary(:withdraw, 1)])
    },
  )

  expect times == [2]
}
