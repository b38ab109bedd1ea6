// Stops a caller between its two calls, as another thread might.
import ./tests/tally { Op }

with Gates = provider()

const add = Operation { kind: 0, key: 0 }
const reset = Operation { kind: 2 }

// The shard is open, and has been told that it owns nothing.
fn open_with_reset_inside() -> (Gate<Op>, Seat) {
  door = Gate.new(tally.compile(), 0)
  door.arrive(add).0.leave()
  holder = door.arrive(reset).0
  (door, holder)
}

fn ask_to_add(door: Gate<Op>) -> Permit {
  Gates.ask_permit(door.hub, 0, add.kind, 0) else panic("no waiter could be overtaken")
}

test "a permit to wait lapses when the holder leaves" {
  (door, holder) = open_with_reset_inside()
  permit = ask_to_add(door)
  has_left = each(false, true)
  if has_left { holder.leave() }
  expect permit.is_kept_out
  expect (Gates.use_permit(shard_address(door.hub, 0), add, permit) is none) == has_left
}

test "a permit to enter lapses when a rival comes" {
  (door, holder) = open_with_reset_inside()
  holder.leave()
  permit = ask_to_add(door)
  has_come = each(false, true)
  if has_come { expect door.arrive(reset).0.is_inside() }
  expect not permit.is_kept_out
  expect (Gates.use_permit(shard_address(door.hub, 0), add, permit) is none) == has_come
}
