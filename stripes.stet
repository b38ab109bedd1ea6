// The state that threads share. Gates are spread over several *stripes*, each with its own lock.
//
// Every gate is behind one port, and not a port of the user's, because a cleanup has to name the
// port that it calls. That cleanup is what frees a caller's place after a panic.
//
// Each method runs with its stripe's lock held, so a panic here ends the process. Check a user's
// arguments before they get here. A method's first argument picks the stripe. No step can hold two
// locks, since a package may use `atomic` only if its users trust it with all of their rights.
part of gate

// A gate has a run of addresses, which are its shards' and then its hub's.
const addresses_per_gate = shard_count + 1

fn shard_address(hub: Address, shard: Int) -> Address { hub - shard_count + shard }

fn hub_address(address: Address) -> Address { address - address % addresses_per_gate + shard_count }

// Stripe 0 also hands out the hubs' addresses. They're used again once their gate has closed.
pub port type Stripe {
  shards: Shelf<Shard> = Shelf.new(),
  hubs: Shelf<Hub> = Shelf.new(),
  owners: List<GateId?> = [],  // It has an item for each run of addresses that's been handed out.
  free_addresses: List<Address> = [],
}

internal fn Stripe.take_address(edit self, _stripe: Int, id: GateId) -> Address {
  address = @free_addresses.pop() else hub_address(@owners.size * addresses_per_gate)
  @owners.grow_to(address / addresses_per_gate + 1, none)
  @owners[address / addresses_per_gate] = id
  address
}

// It does nothing unless this gate has the address.
internal fn Stripe.give_back_address(edit self, _stripe: Int, address: Address, id: GateId) {
  if @owners.get(address / addresses_per_gate) is not some(some(owner)) or owner != id { return }
  @owners[address / addresses_per_gate] = none
  @free_addresses.push(address)
}

// Calls to a hub. One that returns an optional returns none if there's no such gate.

internal fn Stripe.open_hub(edit self, address: Address, id: GateId, take hub: Hub) {
  @hubs.add(address, id, hub)
}

// Returns the shards that it had.
internal fn Stripe.close_hub(edit self, address: Address, id: GateId) -> ShardSet? {
  shards = (try @hubs.get(address, id)).opened
  @hubs.remove(address, id)
  shards
}

internal fn Stripe.open_shard(edit self, address: Address, id: GateId, shard: Int) -> Terms? {
  edit hub = try @hubs.get(address, id)
  hub.open_shard(shard)
}

// A caller that's told to `recall` hasn't arrived yet, and comes back with a receipt.
type Answer = arrived(Arrival) | recall(Recall)

// `admissions` is how many the shards have admitted since the recall before.
data Receipt { recall: RecallId, admissions: Int }

// It first tells the hub what the caller has brought from the shards.
internal fn Stripe.arrive(
  edit self,
  address: Address,
  id: GateId,
  newcomer: Newcomer,
  reports: [Report],
  receipt: Receipt?,
) -> Answer? uses tasks {
  edit hub = try @hubs.get(address, id)
  for report in reports {
    var due = Due()
    hub.mirror(report, edit due)
    for wake in due { wake.wake_all() }
  }

  if receipt is some(Receipt { recall, admissions }) { hub.finish_recall(recall, admissions) }
  if hub.needs_recall(newcomer) { return :recall(hub.start_recall(newcomer)) }
  :arrived(match newcomer {
    :single(operation) => hub.arrive(operation)
    :bundle(bundle) => hub.arrive_bundle(bundle)
  })
}

internal fn Stripe.give_up_recall(edit self, address: Address, id: GateId, recall: RecallId) {
  if edit @hubs.get(address, id) is some(hub) { hub.give_up_recall(recall) }
}

// Returns none if the waiter has entered.
internal fn Stripe.next_wake(
  edit self,
  address: Address,
  id: GateId,
  ticket: Ticket,
) -> tasks.Notify? uses tasks {
  edit hub = @hubs.get(address, id) else panic("a waiter's gate is open")
  hub.next_wake(ticket)
}

// What's left for a caller to do once it has left the hub. A forwarded caller takes `terms` back to
// its shard, which may have missed a loan.
data Chores { wakes: List<tasks.Notify> = [], loan: Loan? = none, terms: Terms? = none }

internal fn Stripe.leave(edit self, address: Address, id: GateId, ticket: Ticket) -> Chores
    uses tasks {
  edit hub = @hubs.get(address, id) else return Chores {}
  var due = Due()
  hub.leave(ticket, edit due)
  Chores { wakes: due, loan: hub.lend(), terms: hub.terms() }
}

// Returns the wakes that are due.
internal fn Stripe.mirror(
  edit self,
  address: Address,
  id: GateId,
  report: Report,
) -> List<tasks.Notify> uses tasks {
  edit hub = @hubs.get(address, id) else return []
  var due = Due()
  hub.mirror(report, edit due)
  due
}

// Calls to a shard. One that returns an optional returns none if the shard isn't open.

internal fn Stripe.enter_shard(
  edit self,
  address: Address,
  id: GateId,
  operation: Operation,
  clashes: Mask,
) -> Entry? {
  edit shard = try @shards.get(address, id)
  shard.arrive(operation, clashes)
}

internal fn Stripe.forward_part(
  edit self,
  address: Address,
  id: GateId,
  key: Int,
  clashes: Mask,
) -> (Pass, Bool)? {
  edit shard = try @shards.get(address, id)
  shard.forward_part(key, clashes)
}

// Returns false if the hub needs a report.
internal fn Stripe.leave_shard(edit self, address: Address, id: GateId, ticket: Ticket) -> Bool {
  edit shard = @shards.get(address, id) else return true
  shard.leave(ticket)
}

internal fn Stripe.report(edit self, address: Address, id: GateId) -> Report? {
  (try @shards.get(address, id)).report(address % addresses_per_gate)
}

internal fn Stripe.release(edit self, address: Address, id: GateId, pass: Pass, terms: Terms?) {
  edit shard = @shards.get(address, id) else return
  shard.release(pass)
  if terms is some(latest) { shard.accept(latest) }
}

internal fn Stripe.lend(edit self, address: Address, id: GateId, terms: Terms) {
  if edit @shards.get(address, id) is some(shard) { shard.accept(terms) }
}

// It opens the shard if need be, so a recall can't miss one that's about to open on older terms.
// Returns its admissions since the last call, and a report if it has exported anyone.
internal fn Stripe.set_terms(
  edit self,
  address: Address,
  id: GateId,
  terms: Terms,
) -> (Int, Report?) {
  if @shards.get(address, id) is none { @shards.add(address, id, Shard.new()) }
  edit shard = @shards.get(address, id) else panic("it has just been opened")
  shard.accept(terms)
  report = if shard.has_exports() { some(shard.report(address % addresses_per_gate)) } else { none }
  (shard.take_admissions(), report)
}

internal fn Stripe.close_shard(edit self, address: Address, id: GateId) {
  @shards.remove(address, id)
}

// Only tests call these two, by way of `Seat.is_inside`. The first asks a hub, and the second a
// shard.

internal fn Stripe.is_inside(self, address: Address, id: GateId, ticket: Ticket) -> Bool {
  @hubs.get(address, id) is some(hub) and hub.is_inside(ticket)
}

internal fn Stripe.has_guest(self, address: Address, id: GateId, ticket: Ticket) -> Bool {
  @shards.get(address, id) is some(shard) and shard.has(ticket)
}
