import sim
import ./test/tally { Op }

with Gates = provider()

const add = Operation { kind: 0, key: 0 }
const get = Operation { kind: 1, key: 0 }
const reset = Operation { kind: 2 }

fn add_on(key: Int) -> Operation { Operation { ..add, key } }

test "waiters share a wake, unless they might enter at different times" {
  door = Gate.new(tally.compile(), max_overtakes: 1)
  _ = door.arrive_single(reset)
  wakes = [add_on(1), add_on(2), add_on(3), add_on(3), reset, add_on(4), add_on(5)].map(
    operation => {
      door.arrive_single(operation).1 else panic("a reset is inside")
    }
  )

  expect wakes.map(wake => wakes.find(wake)) == [0, 1, 1, 3, 4, 5, 6]
}

test "a waiter that's woken too soon keeps its place and its timeout" {
  sim.set_max_delay(0ms)
  door = Gate.new(tally.compile(), max_overtakes: 0)
  holder = door.arrive_single(reset).0
  (sibling, shared) = door.arrive_single(add_on(1))
  timeout = each(2500ms, 1m, forever)
  (has_entered, _) = tasks.all(
    () => door.run(:add, 2, timeout, () => true) catch :timed_out { false },
    () => {
      _ = tasks.sleep(1s)
      (shared else panic("a reset is inside")).wake_all()
      _ = tasks.sleep(2s)
      holder.leave()
    },
  )

  expect has_entered == (timeout > 3s) and sibling.is_inside()
}

test "a report that's late doesn't bring back a guest who has left" {
  door = Gate.new(tally.compile(), max_overtakes: 0)
  guest = door.arrive_single(add).0
  _ = Gates.enter_shard(guest.address, door.id, get, door.clashes[get.kind])
  late_report = Gates.report(guest.address, door.id) else panic("the shard is open")

  // The guest leaves its shard, and another caller gets to the hub before either report does.
  _ = Gates.leave_shard(guest.address, door.id, guest.ticket)
  _ = Gates.forward_part(guest.address, door.id, get.key, 0)  // Or the shard would admit a get.
  other = each(get, reset)
  expect door.arrive_single(other).0.is_inside()
  answer = Gates.arrive(door.hub, door.id, :single(get), reports: [late_report], receipt: none)
  expect answer is some(:arrived(arrival)) and (arrival.wake is none) == (other == get)
}

test "a guest that's stopped before its report gives one when it leaves again" {
  door = Gate.new(tally.compile(), max_overtakes: 0)
  guest = door.arrive_single(add).0
  waiter = door.arrive_single(each(get, reset)).0
  _ = Gates.leave_shard(guest.address, door.id, guest.ticket)
  expect not waiter.is_inside()
  guest.leave()
  expect waiter.is_inside()
}

test "leaving twice doesn't make a shard forget another caller that's at the hub" {
  door = Gate.new(tally.compile(), max_overtakes: 0)
  guest = door.arrive_single(add).0
  (first, second) = (door.arrive_single(get).0, door.arrive_single(get).0)
  guest.leave()
  first.leave()
  first.leave()
  expect second.is_inside() and not door.arrive_single(add).0.is_inside()
}

test "a shard admits callers again once a conflict is over" {
  door = Gate.new(tally.compile(), max_overtakes: 0)
  for seat in [add, each(get, reset)].map(operation => door.arrive_single(operation).0) {
    seat.leave()
  }

  expect door.arrive_single(add).0.route is :guest
}

test "a waiter whose turn came before its wake did still times out, or is canceled" {
  door = Gate.new(tally.compile(), max_overtakes: 0)
  holder = door.arrive_single(reset).0
  (waiter, some(wake)) = door.arrive_single(each(add, reset)) else panic("a reset is inside")
  expect not wait_for_turn(waiter, wake, 1s)

  _ = Gates.leave(door.hub, door.id, holder.ticket)  // The holder hasn't sent its wakes yet.
  expect waiter.is_inside() and not wait_for_turn(waiter, wake, 1s)
  expect not tasks.cancel_when(() => wait_for_turn(waiter, wake, forever), () => {})
}

// Opens every shard. Returns the addresses of all that it opened.
fn use_all_shards(door: Gate<Op>) -> List<Address> {
  for key in 0..4 * shard_count {
    door.run(:add, key, () => {})
  }

  addresses = List.filled_by(shard_count, shard => shard_address(door.hub, shard))
  expect addresses.all(address => Gates.report(address, door.id) is not none)
  addresses
}

test "a gate that's dropped frees its hub, its shards and its addresses" {
  var door = Gate.new(tally.compile(), max_overtakes: 0)
  (hub, id, shards) = (door.hub, door.id, use_all_shards(door))
  door = Gate.new(tally.compile(), max_overtakes: 0)
  expect shards.all(address => Gates.report(address, id) is none)
  expect Gates.close_hub(hub, id) is none

  // A cleanup may be repeated, and mustn't touch the gate that has the addresses by then.
  heir = Gate.new(tally.compile(), max_overtakes: 0)
  guest = heir.arrive_single(add).0
  close(hub, id)
  expect heir.hub == hub and guest.is_inside() and Gates.take_address(0, id) != hub
}

test "a gate's cleanup that's stopped after the hub frees the shards when it starts again" {
  door = Gate.new(tally.compile(), max_overtakes: 0)
  shards = use_all_shards(door)
  _ = Gates.close_hub(door.hub, door.id)
  close(door.hub, door.id)
  expect shards.all(address => Gates.report(address, door.id) is none)
}

test "a gate's cleanup that's stopped after the hub gives its addresses back when it starts again" {
  door = Gate.new(tally.compile(), max_overtakes: 0)
  _ = Gates.close_hub(door.hub, door.id)
  close(door.hub, door.id)
  expect Gate.new(tally.compile(), max_overtakes: 0).hub == door.hub
}

test "an urgent call that conflicts with nobody uses only its shard" {
  door = Gate.new(tally.compile(), max_overtakes: 0)
  expect door.arrive_single(add, is_urgent: true).0.route is :guest
}

test "overlapping additions go back to their shard once a reset has gone" {
  door = Gate.new(tally.compile(), max_overtakes: 16)
  seats = [add, reset, add].map(operation => door.arrive_single(operation).0)
  for seat in seats[..2] { seat.leave() }
  expect seats[2].is_inside() and door.arrive_single(add).0.route is :guest
}
