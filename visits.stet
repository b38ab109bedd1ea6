// Takes a caller in and out of a gate, by calls on its stripes.
part of gate

fn close(address: Address, id: GateId) {
  if Gates.close_hub(address, id) { Gates.give_back_address(0, address) }
}

// Where a caller is, in line or inside.
internal data Seat { address: Address, id: GateId, ticket: Ticket }

internal fn Seat.is_inside(self) -> Bool { Gates.is_inside(@address, @id, @ticket) }

fn Seat.next_wake(self) -> tasks.Notify? { Gates.next_wake(@address, @id, @ticket) }

// If the caller has to wait, the Notify is woken once it has entered.
internal inline fn Gate.arrive(self, operation: Operation) -> (Seat, tasks.Notify?) {
  Arrival { ticket, wake } = Gates.arrive(@address, @id, operation)
    else panic("a gate has to be used under the `with` that it was made under")
  (Seat { address: @address, id: @id, ticket }, wake)
}

// It's safe to repeat this, even once the gate has closed.
internal inline fn Seat.leave(self) { send(Gates.leave(@address, @id, @ticket)) }

// Dropping this sends the wakes, so they aren't lost if the caller is stopped.
unique type DueWakes { wakes: List<tasks.Notify> } cleanup wake_each(wakes)

inline fn send(take wakes: List<tasks.Notify>) {
  if not wakes.is_empty() { _due = DueWakes { wakes } }
}

fn wake_each(wakes: [tasks.Notify]) {
  for wake in wakes { wake.wake_all() }
}
