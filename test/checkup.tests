// Checks a gate that all of its callers have left, on a table from `World.with_local_kinds`.
import ../gate { Gate, Seat }
import ./worlds { Kind, KeyPick, KindPick, Pick }

// Goes in and out, and expects not to wait.
fn pass_through(door: Gate<Kind>, pick: Pick) -> Seat {
  (seat, wake) = door.arrive_single(pick.operation(:packed))
  expect wake is none
  seat.leave()
  seat
}

// Once the hub has had time to rest, the shards admit every key. And nobody was left behind.
pub fn expect_as_good_as_new(door: Gate<Kind>, period: Size) {
  for key in KeyPick.all {
    for _ in 0..=period { _ = pass_through(door, Pick { kind: :a, key }) }
    expect pass_through(door, Pick { kind: :a, key }).route is :guest
  }

  for kind in KindPick.all {
    for key in KeyPick.all { _ = pass_through(door, Pick { kind, key }) }
  }
}
