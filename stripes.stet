// The state that threads share. Gates are spread over several *stripes*, each with its own lock.
//
// Every gate is behind one port, and not a port of the user's, because a cleanup has to name the
// port that it calls. That cleanup is what frees a caller's place after a panic.
//
// Each method runs with its stripe's lock held, so a panic here ends the process. Check a user's
// arguments before they get here. A method's first argument picks the stripe. No step can hold two
// locks, since a package may use `atomic` only if its users trust it with all of their rights.
part of gate

// The runtime gives a lock of its own to each of this many.
const stripe_count = 128

// Says where a gate is kept. Its remainder by `stripe_count` is the stripe, and its quotient is the
// row. An address is used again once its gate has closed.
type Address = Int

// Only `Notify.new` gives ids that no other set of stripes has. Nothing waits on these.
type GateId = tasks.Notify

// Stripe 0 also hands out the addresses.
pub port type Stripe {
  hubs: List<Box<OpenHub>?> = [],
  next_address: Address = 0,
  free_addresses: List<Address> = [],
}

type OpenHub { id: GateId, hub: Hub }

inline fn Stripe.hub(self, address: Address, id: GateId) -> edit Hub? {
  if edit @hubs.get(address / stripe_count) is some(some(open)) and open.id == id {
    return open.hub
  }

  none
}

internal fn Stripe.take_address(edit self, _stripe: Int) -> Address {
  if @free_addresses.pop() is some(address) { return address }
  @next_address += 1
  @next_address - 1
}

internal fn Stripe.give_back_address(edit self, _stripe: Int, address: Address) {
  @free_addresses.push(address)
}

internal fn Stripe.open_hub(edit self, address: Address, id: GateId, take hub: Hub) {
  while @hubs.size <= address / stripe_count { @hubs.push(none) }
  @hubs[address / stripe_count] = Box.of(OpenHub { id, hub })
}

// Returns false if it has closed already.
internal fn Stripe.close_hub(edit self, address: Address, id: GateId) -> Bool {
  if @hub(address, id) is none { return false }
  @hubs[address / stripe_count] = none
  true
}

// Returns none if there's no such gate.
internal fn Stripe.arrive(edit self, address: Address, id: GateId, operation: Operation) -> Arrival?
    uses tasks {
  edit hub = try @hub(address, id)
  hub.arrive(operation)
}

internal fn Stripe.is_inside(self, address: Address, id: GateId, ticket: Ticket) -> Bool {
  @hub(address, id) is some(hub) and hub.is_inside(ticket)
}

internal fn Stripe.next_wake(
  edit self,
  address: Address,
  id: GateId,
  ticket: Ticket,
) -> tasks.Notify? uses tasks {
  edit hub = @hub(address, id) else panic("a waiter's gate is open")
  hub.next_wake(ticket)
}

internal fn Stripe.leave(
  edit self,
  address: Address,
  id: GateId,
  ticket: Ticket,
) -> List<tasks.Notify> uses tasks {
  edit hub = @hub(address, id) else return []
  var due = Due()
  _ = hub.leave(ticket, edit due)
  due.keys()
}
