import ./conflicts { Rule }
import ./test/worlds { masks_for }

// Everyone who waits in these tests is of kind 0, and has one key. Kind 1 is its rival, and kind 2
// isn't.
fn three_kinds() -> Masks {
  masks_for([true; 3], [Rule { first: 0, second: 2, compatible: :always }])
}

const waiting = Operation { kind: 0, key: 7 }

fn Line.wait(edit self, edit queue: Queue, number: Int, max_overtakes: Size = 0) -> Slot {
  slot = @add(number, waiting)
  @start_waiting(slot, edit queue, max_overtakes, is_blocked_by_key: false)
  slot
}

fn Line.give_up(edit self, edit queue: Queue, slot: Slot) {
  @stop_waiting(slot, edit queue)
  @remove(slot)
}

test "a queue keeps its order, whoever gives up" {
  var line = Line.new(3), queue = Queue {}, expected = List<Slot>()
  for number in 0..3 { expected.push(line.wait(edit queue, number)) }
  line.give_up(edit queue, expected.remove(each(0..3)))
  expected.push(line.wait(edit queue, 3))

  for slot in expected {
    expect queue.first == slot and line.first_unparked(0) == slot
    line.give_up(edit queue, slot)
  }

  expect queue == Queue {} and line.waiting.mask == 0 and line.protected.mask == 0
}

test "a search of a kind skips parked waiters, until they're unparked" {
  var line = Line.new(3), queue = Queue {}, slots = List<Slot>()
  for number in 0..3 { slots.push(line.wait(edit queue, number)) }
  for slot in slots {
    expect line.first_unparked(0) == slot
    line.park(slot)
  }

  expect line.first_unparked(0) == nobody
  for slot in reverse slots {
    line.unpark(slot)
    expect line.first_unparked(0) == slot
  }
}

test "a waiter is protected once it has been overtaken as often as it may be" {
  var line = Line.new(3), queue = Queue {}
  masks = three_kinds()
  _ = line.wait(edit queue, 1, max_overtakes: 2)
  line.overtake_queue(queue, 0, proof_only(waiting))  // This one came earlier,
  line.overtake_rivals(masks, 2, 2)                   // and this one doesn't conflict.
  line.overtake_queue(queue, 3, proof_only(waiting))
  expect not line.has_protected_rival(masks, 1, 4)

  line.overtake_rivals(masks, 1, 4)
  (number, kind) = (each(0, 5), each(1, 2))
  expect line.has_protected_rival(masks, kind, number) == (number == 5 and kind == 1)
  expect line.has_protected_front(queue, number) == (number == 5)
}

test "those who come and go behind a long wait leave nothing behind" {
  var line = Line.new(3), queue = Queue {}
  for number in 0..100 {
    slot = line.wait(edit queue, number)
    if number > 0 { line.give_up(edit queue, slot) }
  }

  expect line.lanes[0].protected.size <= 2 and line.records[1 + lobby_size..].size == 2
}
