import sim
import ./tests/tally { Op }

with Gates = provider()

const add = Operation { kind: 0, key: 0 }
const get = Operation { kind: 1, key: 0 }
const reset = Operation { kind: 2 }

fn add_on(key: Int) -> Operation { Operation { ..add, key } }

test "waiters share a wake, unless they might enter at different times" {
  door = Gate.new(tally.compile(), max_overtakes: 1)
  _ = door.arrive(reset)
  wakes = [add_on(1), add_on(2), add_on(3), add_on(3), reset, add_on(4), add_on(5)].map(
    operation => { door.arrive(operation).1 else panic("a reset is inside") }
  )

  expect wakes.map(wake => wakes.find(wake)) == [0, 1, 1, 3, 4, 5, 6]
}

test "a waiter that's woken too soon keeps its place and its timeout" {
  sim.set_max_delay(0ms)
  door = Gate.new(tally.compile(), max_overtakes: 0)
  holder = door.arrive(reset).0
  (sibling, shared) = door.arrive(add_on(1))
  timeout = each(2500ms, 1m, forever)
  (has_entered, _) = tasks.all(
    () => door.run(:add, 2, timeout, () => true) catch :timed_out { false },
    () => {
      _ = tasks.sleep(1s)
      (shared else panic("a reset is inside")).wake_all()
      _ = tasks.sleep(2s)
      holder.leave()
    },
  )

  expect has_entered == (timeout > 3s) and sibling.is_inside()
}

test "a report that's late doesn't bring back a guest who has left" {
  door = Gate.new(tally.compile(), max_overtakes: 0)
  guest = door.arrive(add).0
  _ = Gates.enter_shard(guest.address, door.id, get, door.clashes[get.kind])
  late_report = Gates.report(guest.address, door.id) else panic("the shard is open")

  // The guest leaves its shard, and another caller gets to the hub before either report does.
  _ = Gates.leave_shard(guest.address, door.id, guest.ticket)
  expect door.arrive(each(get, reset)).0.is_inside()
  expect Gates.arrive(door.hub, door.id, get, [late_report], none) is some(:arrived(_))
}

test "a guest that's stopped before its report gives one when it leaves again" {
  door = Gate.new(tally.compile(), max_overtakes: 0)
  guest = door.arrive(add).0
  waiter = door.arrive(each(get, reset)).0
  _ = Gates.leave_shard(guest.address, door.id, guest.ticket)
  expect not waiter.is_inside()
  guest.leave()
  expect waiter.is_inside()
}

test "leaving twice doesn't open a bucket that another caller has closed" {
  door = Gate.new(tally.compile(), max_overtakes: 0)
  guest = door.arrive(add).0
  (first, second) = (door.arrive(get).0, door.arrive(get).0)
  guest.leave()
  first.leave()
  first.leave()
  expect second.is_inside() and not door.arrive(add).0.is_inside()
}
