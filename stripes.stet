// The state that threads share. Gates are spread over several *stripes*, each with its own lock.
//
// Every gate is behind one port, and not a port of the user's, because a cleanup has to name the
// port that it calls. That cleanup is what frees a caller's place after a panic.
//
// Each method runs with its stripe's lock held, so a panic here ends the process. Check a user's
// arguments before they get here. A method's first argument picks the stripe.
part of gate

// The runtime gives a lock of its own to each of this many.
const stripe_count = 128

// Says where a gate is kept. Its remainder by `stripe_count` is the stripe, and its quotient is the
// row. An address is used again once its gate has closed.
type Address = Int

// Only `Notify.new` gives ids that no other set of stripes has. Nothing waits on these.
type GateId = tasks.Notify

// Stripe 0 also hands out the addresses.
pub port type Stripe {
  rows: List<Box<OpenGate>?> = [],
  next_address: Address = 0,
  free_addresses: List<Address> = [],
}

// `wakes` is indexed by slot. Each waiter has its own, so only those who have entered are woken.
type OpenGate { id: GateId, scheduler: Scheduler, wakes: List<tasks.Notify> = [] }

// If the caller has to wait, `wake` is woken once it has entered.
data Arrival { ticket: Ticket, wake: tasks.Notify? = none }

inline fn Stripe.find(self, address: Address, id: GateId) -> edit OpenGate? {
  if edit @rows.get(address / stripe_count) is some(some(gate)) and gate.id == id {
    return gate.value
  }

  none
}

internal fn Stripe.take_address(edit self, _stripe: Int) -> Address {
  if @free_addresses.pop() is some(address) { return address }
  @next_address += 1
  @next_address - 1
}

internal fn Stripe.give_back_address(edit self, _stripe: Int, address: Address) {
  @free_addresses.push(address)
}

internal fn Stripe.open(edit self, address: Address, id: GateId, take scheduler: Scheduler) {
  while @rows.size <= address / stripe_count { @rows.push(none) }
  @rows[address / stripe_count] = Box.of(OpenGate { id, scheduler })
}

// Returns false if it has closed already.
internal fn Stripe.close(edit self, address: Address, id: GateId) -> Bool {
  if @find(address, id) is none { return false }
  @rows[address / stripe_count] = none
  true
}

// Returns none if there's no such gate.
internal fn Stripe.arrive(edit self, address: Address, id: GateId, operation: Operation) -> Arrival?
    uses tasks {
  edit gate = try @find(address, id)
  ticket = gate.scheduler.arrive(operation)
  if gate.scheduler.is_inside(ticket) { return Arrival { ticket } }
  while gate.wakes.size <= ticket.slot { gate.wakes.push(tasks.Notify.new()) }
  Arrival { ticket, wake: gate.wakes[ticket.slot] }
}

internal fn Stripe.is_inside(self, address: Address, id: GateId, ticket: Ticket) -> Bool {
  @find(address, id) is some(gate) and gate.scheduler.is_inside(ticket)
}

// It's safe to repeat this, even once the gate has closed.
internal fn Stripe.leave(edit self, address: Address, id: GateId, ticket: Ticket) uses tasks {
  edit gate = @find(address, id) else return
  gate.scheduler.leave(ticket, admitted => gate.wakes[admitted.slot].wake_all())
}
