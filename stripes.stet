// The state that threads share. Gates' sections are spread over *stripes*, each with its own lock.
//
// Every gate is behind one port, and not a port of the user's, because a cleanup has to name the
// port that it calls. That cleanup is what frees a caller's place after a panic.
//
// Each method runs with its stripe's lock held, so a panic here ends the process. Check a user's
// arguments before they get here. A method's first argument picks the stripe.
part of gate

// The runtime gives a lock of its own to each of this many.
const stripe_count = 128

// Says where a section is kept. Its remainder by `stripe_count` is the stripe, and its quotient is
// the row. A gate has a run of addresses, which are its shards' and then its hub's.
type Address = Int

const section_count = shard_count + 1

fn shard_address(hub: Address, shard: Int) -> Address { hub - shard_count + shard }

// Only `Notify.new` gives ids that no other set of stripes has. Nothing waits on these.
type GateId = tasks.Notify

// Stripe 0 also hands out the addresses. They're used again once their gate has closed.
pub port type Stripe {
  rows: List<Box<Section>?> = [],
  next_hub: Address = shard_count,
  free_hubs: List<Address> = [],
}

// `wakes` is indexed by slot, and has what each waiter is waiting on. Only a hub uses the fields
// after it.
type Section {
  id: GateId,
  scheduler: Scheduler,
  wakes: List<tasks.Notify> = [],
  ledger: Ledger,
  lodging: Lodging,
  opened: ShardSet = 0,
  batches: List<Batch> = [],  // Indexed by kind.
}

// If the caller has to wait, `wake` is woken once it has entered.
data Arrival { ticket: Ticket, wake: tasks.Notify? = none }

inline fn Section.arrive(
  edit self,
  operation: Operation,
  is_kept_out: Bool,
  shared: tasks.Notify? = none,
) -> Arrival {
  (ticket, has_entered) = @scheduler.arrive(operation, is_kept_out)
  if has_entered { Arrival { ticket } } else { Arrival { ticket, wake: @set_wake(ticket, shared) } }
}

fn Section.set_wake(edit self, ticket: Ticket, shared: tasks.Notify? = none) -> tasks.Notify {
  hint.no_inline()
  wake = shared else tasks.Notify.new()
  @wakes.grow_to(ticket.slot + 1, wake)
  @wakes[ticket.slot] = wake
  wake
}

inline fn Stripe.find(self, address: Address, id: GateId) -> edit Section? {
  if edit @rows.get(address / stripe_count) is some(some(section)) and section.id == id {
    return section.value
  }

  none
}

// It's for the later calls of a joint step, whose first has found the gate.
inline fn Stripe.section(self, address: Address) -> edit Section {
  edit section = @rows[address / stripe_count] else panic("a section that's in use is open")
  section.value
}

internal fn Stripe.take_hub_address(edit self, _stripe: Int) -> Address {
  if @free_hubs.pop() is some(hub) { return hub }
  @next_hub += section_count
  @next_hub - section_count
}

internal fn Stripe.give_back_hub_address(edit self, _stripe: Int, hub: Address) {
  @free_hubs.push(hub)
}

internal fn Stripe.open(
  edit self,
  address: Address,
  id: GateId,
  take scheduler: Scheduler,
  period: Size,
) {
  while @rows.size <= address / stripe_count { @rows.push(none) }
  ledger =
    Ledger.new(if address % section_count == shard_count { scheduler.masks.local } else { 0 })
  @rows[address / stripe_count] =
    Box.of(Section { id, scheduler, ledger, lodging: Lodging.new(period) })
}

// Returns none if there's no such gate.
internal fn Stripe.opened_shards(self, hub: Address, id: GateId) -> ShardSet? {
  @find(hub, id)?.opened
}

internal fn Stripe.close(edit self, address: Address) { @rows[address / stripe_count] = none }

// Why an arrival didn't get a place in the lobby. `not_owned` has the section's clock.
type Attempt = entered(Ticket) | has_company | not_owned(Int) | not_open

// Most callers need only this and `leave_lobby`, so they're kept small.
internal fn Stripe.enter_lobby(
  edit self,
  address: Address,
  id: GateId,
  operation: Operation,
) -> Attempt {
  edit section = @find(address, id) else return :not_open
  edit scheduler = section.scheduler
  if scheduler.enter_lobby(operation) is some(ticket) { return :entered(ticket) }
  if scheduler.owns(operation.kind) { :has_company } else { :not_owned(scheduler.clock) }
}

internal fn Stripe.leave_lobby(edit self, address: Address, id: GateId, ticket: Ticket) -> Bool {
  edit section = @find(address, id) else return false
  section.scheduler.leave_lobby(ticket)
}

// Returns none, and does nothing, if the section can't decide by itself.
internal fn Stripe.arrive_alone(edit self, address: Address, operation: Operation) -> Arrival?
    uses tasks {
  edit section = @section(address)
  if not section.scheduler.owns(operation.kind) { return none }
  section.arrive(operation, is_kept_out: false)
}

// Returns false, and does nothing, if another section has to take part.
internal fn Stripe.leave_alone(edit self, address: Address, id: GateId, ticket: Ticket) -> Bool
    uses tasks {
  edit section = @find(address, id) else return true
  if not section.scheduler.can_leave_alone(ticket) { return false }
  section.scheduler.leave(ticket, admitted => section.wakes[admitted.slot].wake_all())
  true
}

internal fn Stripe.is_inside(self, address: Address, id: GateId, ticket: Ticket) -> Bool {
  @find(address, id) is some(section) and section.scheduler.is_inside(ticket)
}

// Call it after a wake. Returns none if the waiter has entered, and otherwise what to wait on next.
internal fn Stripe.next_wake(edit self, address: Address, ticket: Ticket) -> tasks.Notify?
    uses tasks {
  edit section = @section(address)
  if section.scheduler.is_inside(ticket) { none } else { section.set_wake(ticket) }
}
