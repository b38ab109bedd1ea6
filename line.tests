// Everyone who waits in these tests is of kind 0. These are the masks of two other kinds.
fn rival_on_any_key() -> Conflicts {
  Conflicts { on_any_key: BitSet.of([0]), on_same_key: BitSet.new() }
}

fn rival_on_same_key() -> Conflicts {
  Conflicts { on_any_key: BitSet.new(), on_same_key: BitSet.of([0]) }
}

// The slots run backward, to show that only the numbers set the order.
fn ticket(number: Int) -> Ticket { Ticket { number, slot: 9 - number } }

fn on_key(key: Int) -> Operation { Operation { kind: 0, key } }

test "a queue keeps its order, whoever gives up" {
  var line = Line.new(1, 0), expected: List<Int> = [0, 1, 2, 3]
  for number in 0..3 { line.add(ticket(number), on_key(7)) }
  line.remove(ticket(expected.remove(each(0..3))), on_key(7))
  line.add(ticket(3), on_key(7))

  for number in expected {
    expect line.front_for(on_key(7)) == ticket(number) and line.next_front(0) == ticket(number)
    line.remove(ticket(number), on_key(7))
  }

  expect line.is_empty() and line.fronts.kinds.is_empty() and line.protected.kinds.is_empty()
}

test "a search of a kind skips the waiters behind each front" {
  var line = Line.new(1, 0)
  for number, key in [7, 7, 8, 8] { line.add(ticket(number), on_key(key)) }
  expect line.next_front(0, after: ticket(0)) == ticket(2)
  expect line.next_front(0, after: ticket(2)) is none
}

test "a waiter is protected once it has been overtaken as often as it may be" {
  var line = Line.new(1, 2)
  line.add(ticket(1), on_key(7))
  line.record_overtakes(ticket(0), 7, rival_on_same_key())  // This one came earlier,
  line.record_overtakes(ticket(2), 8, rival_on_same_key())  // and this one doesn't conflict.
  line.record_overtakes(ticket(3), 7, rival_on_same_key())
  expect not line.blocks_kind(ticket(4), rival_on_any_key())

  line.record_overtakes(ticket(4), 0, rival_on_any_key())
  (number, key) = (each(0, 5), each(7, 8))
  expect line.blocks_kind(ticket(number), rival_on_any_key()) == (number == 5)
  expect line.blocks_key(ticket(number), key, rival_on_same_key()) == (number == 5 and key == 7)
}
