// How a hub lends kinds to its shards, and answers an arrival whose shard doesn't own its kind.
//
// Usually it gives a *permit*, which the caller takes back to the shard. So the hub's lock is held
// only for a moment, and never along with the shard's.
part of gate

// The kinds that a shard is to own, and the least number that it may give out.
data Lease { kinds: Mask, clock: Int }

fn Section.lease(self) -> Lease {
  masks = @scheduler.masks
  clock = @scheduler.clock
  if @lodging.is_resting(clock) { return Lease { kinds: 0, clock } }
  Lease { kinds: masks.local & ~masks.rivals_of_any(@scheduler.present()), clock }
}

fn Section.accept(edit self, lease: Lease) {
  @scheduler.own(lease.kinds)
  @scheduler.advance_clock(lease.clock)
}

// A hub owns each kind that has no rival in use at a shard.
fn Section.own_what_is_left(edit self) {
  kinds = ~@scheduler.masks.rivals_of_any(@ledger.in_use)
  if kinds != @scheduler.own_kinds { @scheduler.own(kinds) }
}

// The hub's answer to an arrival at a shard, which has the number `lease.clock`.
data Permit { lease: Lease, is_kept_out: Bool, wake: tasks.Notify? = none }

// An arrival `needs_joint_step` if it might overtake someone at the hub.
type Answer = lodged(Arrival) | permit(Permit) | needs_joint_step

internal fn Stripe.ask_hub(edit self, hub: Address, operation: Operation, clock: Int) -> Answer
    uses tasks {
  edit section = @section(hub)
  if section.lodge(operation) is some(arrival) { return :lodged(arrival) }
  section.scheduler.advance_clock(clock)
  (kind, lease) = (operation.kind, section.lease())
  is_kept_out = section.verdict(kind).is_kept_out
  if not is_kept_out and lease.kinds & bit_of(kind) == 0 { return :needs_joint_step }

  section.scheduler.advance_clock(lease.clock + 1)
  section.ledger.lend(shard_of(operation.key), lease.kinds | bit_of(kind))
  section.own_what_is_left()
  :permit(Permit {
    lease,
    is_kept_out,
    wake: if is_kept_out { section.join_batch(kind) } else { none },
  })
}

// Returns none if the permit is out of date. The hub now lists its kinds as in use here, so any
// step that changes the answer for them takes in this shard, and moves its clock past the permit's.
internal fn Stripe.use_permit(
  edit self,
  address: Address,
  operation: Operation,
  permit: Permit,
) -> Arrival? uses tasks {
  edit section = @section(address)
  if section.scheduler.clock > permit.lease.clock { return none }
  section.accept(permit.lease)

  // A caller that has company on its key may well have to wait for longer than its batch.
  shared = if section.scheduler.has_key(operation.key) { none } else { permit.wake }
  section.arrive(operation, permit.is_kept_out, shared)
}

// Returns none if the arrival belongs at its shard, or there's no such gate.
internal fn Stripe.lodge(edit self, hub: Address, id: GateId, operation: Operation) -> Arrival?
    uses tasks {
  edit section = try @find(hub, id)
  section.lodge(operation)
}

inline fn Section.lodge(edit self, operation: Operation) -> Arrival? {
  shard = shard_of(operation.key)
  if @ledger.is_in_use(shard) or not @lodging.take_in(shard, @scheduler.clock, @occupancy()) {
    return none
  }

  @arrive(operation, is_kept_out: false)
}

fn Section.occupancy(self) -> Occupancy {
  present = @scheduler.present()
  if present == 0 { return :empty }
  if present & @scheduler.masks.local == 0 { :only_wide } else { :has_lodgers }
}

// Callers of one kind who queue up between two wide waiters usually enter together, so they share a
// wake, since each wake is sent to every core. One that's woken too soon then gets its own.
data Batch { wake: tasks.Notify, passed_over: Int = 0 }

// The first few might overtake the wide waiter, and would wake the rest for nothing.
fn Section.join_batch(edit self, kind: Int) -> tasks.Notify? {
  while @batches.size <= kind { @batches.push(Batch { wake: tasks.Notify.new() }) }
  edit batch = @batches[kind]
  if batch.passed_over == @scheduler.max_overtakes { return batch.wake }
  batch.passed_over += 1
  none
}
