// Stops a caller between its two calls, as another thread might.
import sim
import ./tests/tally { Op }

with Gates = provider()

const add = Operation { kind: 0, key: 0 }
const reset = Operation { kind: 2 }

// The shard is open, and has been told that it owns nothing.
fn open_with_reset_inside() -> (Gate<Op>, Seat) {
  door = Gate.open(tally.compile(), max_overtakes: 0, period: 0)
  open_every_shard(door)
  holder = door.arrive(reset).0
  (door, holder)
}

fn ask_to_add(door: Gate<Op>) -> Permit {
  :permit(permit) = Gates.ask_hub(door.hub, add, 0) else panic("no waiter could be overtaken")
  permit
}

test "a permit to wait lapses when the holder leaves" {
  (door, holder) = open_with_reset_inside()
  permit = ask_to_add(door)
  has_left = each(false, true)
  if has_left { holder.leave() }
  expect permit.is_kept_out
  expect (Gates.use_permit(shard_address(door.hub, 0), add, permit) is none) == has_left
}

test "a permit to enter lapses when a rival comes" {
  (door, holder) = open_with_reset_inside()
  holder.leave()
  permit = ask_to_add(door)
  has_come = each(false, true)
  if has_come { expect door.arrive(reset).0.is_inside() }
  expect not permit.is_kept_out
  expect (Gates.use_permit(shard_address(door.hub, 0), add, permit) is none) == has_come
}

fn add_on(key: Int) -> Operation { Operation { ..add, key } }

fn open_every_shard(door: Gate<Op>) {
  for key in 0..100 { door.arrive(add_on(key)).0.leave() }
  expect Gates.opened_shards(door.hub, door.id)?.count_ones() == shard_count
}

test "waiters share a wake, unless they might enter at different times" {
  door = Gate.open(tally.compile(), max_overtakes: 1, period: 0)
  open_every_shard(door)
  _ = door.arrive(reset)
  wakes = [add_on(1), add_on(2), add_on(3), add_on(3), reset, add_on(4), add_on(5)].map(
    operation => { door.arrive(operation).1 else panic("a reset is inside") }
  )

  expect wakes.map(wake => wakes.find(wake)) == [0, 1, 1, 3, 4, 5, 6]
}

test "a waiter that's woken too soon keeps its place and its timeout" {
  sim.set_max_delay(0ms)
  door = Gate.open(tally.compile(), max_overtakes: 0, period: 0)
  open_every_shard(door)
  holder = door.arrive(reset).0
  (sibling, shared) = door.arrive(add_on(1))
  timeout = each(2500ms, 1m, forever)
  (has_entered, _) = tasks.all(
    () => door.run(:add, 2, timeout, () => true) catch :timed_out { false },
    () => {
      _ = tasks.sleep(1s)
      (shared else panic("a reset is inside")).wake_all()
      _ = tasks.sleep(2s)
      holder.leave()
    },
  )

  expect has_entered == (timeout > 3s) and sibling.is_inside()
}
