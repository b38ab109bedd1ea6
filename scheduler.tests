import ./conflicts { Rule }
import ./test/worlds { masks_for }

// A tally. Additions commute, and so do reads, but one of each only on different counters.
fn add(key: Int) -> Operation { Operation { kind: 0, key } }

fn get(key: Int) -> Operation { Operation { kind: 1, key } }

const reset = Operation { kind: 2 }

fn tally(max_overtakes: Size) -> Scheduler {
  rules = [
    Rule { first: 0, second: 0, compatible: :always },
    Rule { first: 1, second: 1, compatible: :always },
    Rule { first: 0, second: 1, compatible: :on_different_keys },
  ]

  Scheduler.new(masks_for([true, true, false], rules), max_overtakes)
}

fn Scheduler.arrive_all(edit self, operations: [Operation]) -> List<Ticket> {
  operations.map(operation => @arrive(operation).0)
}

// Has a ticket leave, and returns the numbers of those that enter as a result.
fn Scheduler.admitted_after(edit self, ticket: Ticket) -> List<Int> {
  var admitted = List<Int>()
  _ = @leave(ticket, each => admitted.push(each.number))
  admitted
}

test "operations share the gate just when they commute" {
  var gate = tally(9)
  tickets = gate.arrive_all([add(1), add(1), get(2), get(1), reset])
  expect tickets.map(ticket => gate.is_inside(ticket)) == [true, true, true, false, false]
}

test "more overtaking makes a larger group" {
  max_overtakes = each(0..4)
  var gate = tally(max_overtakes)
  tickets = gate.arrive_all([reset, add(1), reset, add(1), add(2), add(1), add(3)])
  expect gate.admitted_after(tickets[0]) == [1, 3, 4, 5][..max_overtakes + 1]
}

test "a stream of additions can't keep a reset out" {
  var gate = tally(1)
  tickets = gate.arrive_all([add(1), reset, add(1), add(1), add(2)])
  expect gate.admitted_after(tickets[0]).is_empty()
  expect gate.admitted_after(tickets[2]) == [1]
  expect gate.admitted_after(tickets[1]) == [3, 4]
}

test "a protected waiter holds back only its rivals, and only until it gives up" {
  var gate = tally(0)
  tickets = gate.arrive_all([add(1), get(1), add(1), add(2)])
  expect tickets.map(ticket => gate.is_inside(ticket)) == [true, false, false, true]
  expect gate.admitted_after(tickets[1]) == [2]
}

test "leaving twice doesn't evict whoever has the slot now" {
  var gate = tally(0)
  first = gate.arrive(reset).0
  _ = gate.admitted_after(first)
  tickets = gate.arrive_all([reset, reset])
  expect tickets[0].slot == first.slot
  expect gate.admitted_after(first).is_empty() and gate.is_inside(tickets[0])
}

test "a guest keeps its ticket when a rival comes" {
  var gate = tally(0)
  for ticket in gate.arrive_all([add(1), add(2), add(3)]) { _ = gate.admitted_after(ticket) }
  tickets = gate.arrive_all([add(1), get(1)])
  expect gate.is_inside(tickets[0]) and not gate.is_inside(tickets[1])
  expect gate.admitted_after(tickets[0]) == [4]
}

test "a steady turnover needs no more slots" {
  var gate = tally(0)
  for key in 0..100 {
    for ticket in gate.arrive_all([add(key), get(key)]) { _ = gate.admitted_after(ticket) }
  }

  expect gate.hall.line.records[1 + lobby_size..].size == 1
}

fn Scheduler.bundle(edit self, parts: [Operation]) -> Ticket { @arrive_bundle(Bundle.new(parts)).0 }

test "a bundle waits for all of its parts, and holds none of them meanwhile" {
  var gate = tally(9)
  first = gate.arrive(get(2)).0
  bundle = gate.bundle([add(1), add(2)])
  second = gate.arrive(get(1)).0
  expect gate.is_inside(second) and gate.admitted_after(first).is_empty()
  expect gate.admitted_after(second) == [bundle.number]
}

test "a bundle overtakes a waiter once, however many of its parts conflict" {
  var gate = tally(2)
  _ = gate.arrive_all([add(1), reset, get(1)])
  tickets = List.filled_by(3, _ => gate.bundle([add(1), add(1), add(2)]))
  expect tickets.map(ticket => gate.is_inside(ticket)) == [true, true, false]
}

test "bundles and single callers enter oldest first" {
  var gate = tally(9)
  holder = gate.bundle([reset, reset])
  for key in 1..=2 {
    _ = (gate.arrive(add(key)), gate.bundle([add(key), get(-key)]))
  }

  expect gate.admitted_after(holder) == [1, 2, 3, 4]
  expect not gate.leave(holder, _ => {})
}

fn Scheduler.urgent(edit self, parts: [Operation]) -> Ticket {
  @arrive_bundle(Bundle.new(parts, is_urgent: true)).0
}

test "urgent bundles enter first, oldest first, and then those who are compatible with them" {
  var gate = tally(9)
  holder = gate.arrive(reset).0
  _ = (gate.arrive_all([get(1), add(1)]), gate.bundle([add(2)]))
  _ = (gate.urgent([add(1)]), gate.urgent([get(1)]), gate.urgent([add(2)]))
  expect gate.admitted_after(holder) == [4, 6, 2, 3]
}

test "an urgent bundle doesn't pass a waiter that has been overtaken as often as it may be" {
  var gate = tally(1)
  tickets = gate.arrive_all([reset, reset])
  (first, second) = (gate.urgent([reset]), gate.urgent([reset]))
  expect gate.admitted_after(tickets[0]) == [first.number]
  expect gate.admitted_after(first) == [tickets[1].number]
  expect gate.admitted_after(tickets[1]) == [second.number]
}

test "an urgent bundle that's held back doesn't hide an earlier bundle that isn't" {
  var gate = tally(0)
  holder = gate.arrive(reset).0
  earlier = gate.bundle([add(1)])
  _ = (gate.arrive(reset), gate.urgent([add(1)]))
  expect gate.admitted_after(holder) == [earlier.number]
}

// There are more keys than a likeness gains one by one.
test "bundles that are kept out at many keys by turns enter when the last is free" {
  (key_count, turns) = (20, each(0..=20) * 5)
  var gate = tally(1000)
  var holder = gate.arrive(get(0)).0
  busy = List.filled_by(key_count, add)
  waiters = [1, 2, 1].map(own => gate.bundle(busy + [add(-own)]).number)
  for turn in 1..=turns {
    next = gate.arrive(get(turn % key_count)).0
    expect gate.admitted_after(replace(edit holder, next)).is_empty()
  }

  expect gate.admitted_after(holder) == waiters
}
