// The state that threads share. Gates are spread over several *stripes*, each with its own lock.
//
// Every gate is behind one port, and not a port of the user's, because a cleanup has to name the
// port that it calls. That cleanup is what frees a caller's place after a panic.
//
// Each method runs with its stripe's lock held, so a panic here ends the process. Check a user's
// arguments before they get here. A method's first argument picks the stripe.
part of gate

// Only `Notify.new` gives ids that no other set of stripes has. Nothing waits on these.
type GateId = tasks.Notify

pub port type Stripe { gates: Map<GateId, OpenGate> = Map(), numbers_given: Int = 0 }

// `wakes` is indexed by slot. Each waiter has its own, so only those who have entered are woken.
type OpenGate { scheduler: Scheduler, wakes: List<tasks.Notify> = [] }

// If the caller has to wait, `wake` is woken once it has entered.
data Arrival { ticket: Ticket, wake: tasks.Notify? = none }

// Returns 1, then 2, and so on.
internal fn Stripe.next_number(edit self, _stripe: Int) -> Int {
  @numbers_given += 1
  @numbers_given
}

internal fn Stripe.open(edit self, _stripe: Int, id: GateId, take scheduler: Scheduler) {
  @gates[id] = OpenGate { scheduler }
}

internal fn Stripe.close(edit self, _stripe: Int, id: GateId) { @gates.swap_remove(id) }

// Returns none if there's no such gate.
internal fn Stripe.arrive(edit self, _stripe: Int, id: GateId, operation: Operation) -> Arrival?
    uses tasks {
  edit gate = try @gates.get(id)
  ticket = gate.scheduler.arrive(operation)
  if gate.scheduler.is_inside(ticket) { return Arrival { ticket } }
  while gate.wakes.size <= ticket.slot { gate.wakes.push(tasks.Notify.new()) }
  Arrival { ticket, wake: gate.wakes[ticket.slot] }
}

internal fn Stripe.is_inside(self, _stripe: Int, id: GateId, ticket: Ticket) -> Bool {
  @gates.get(id) is some(gate) and gate.scheduler.is_inside(ticket)
}

// It's safe to repeat this, even once the gate has closed.
internal fn Stripe.leave(edit self, _stripe: Int, id: GateId, ticket: Ticket) uses tasks {
  edit gate = @gates.get(id) else return
  gate.scheduler.leave(ticket, admitted => gate.wakes[admitted.slot].wake_all())
}
