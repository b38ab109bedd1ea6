// The state that threads share. Gates' sections are spread over *stripes*, each with its own lock.
//
// Every gate is behind one port, and not a port of the user's, because a cleanup has to name the
// port that it calls. That cleanup is what frees a caller's place after a panic.
//
// Each method runs with its stripe's lock held, so a panic here ends the process. Check a user's
// arguments before they get here. A method's first argument picks the stripe.
part of gate

// The runtime gives a lock of its own to each of this many.
const stripe_count = 128

// Says where a section is kept. Its remainder by `stripe_count` is the stripe, and its quotient is
// the row. A gate has a run of addresses, which are its shards' and then its hub's.
type Address = Int

const section_count = shard_count + 1

fn shard_address(hub: Address, shard: Int) -> Address { hub - shard_count + shard }

// Only `Notify.new` gives ids that no other set of stripes has. Nothing waits on these.
type GateId = tasks.Notify

// Stripe 0 also hands out the addresses. They're used again once their gate has closed.
pub port type Stripe {
  rows: List<Box<Section>?> = [],
  next_hub: Address = shard_count,
  free_hubs: List<Address> = [],
}

// `wakes` is indexed by slot, and has what each waiter is waiting on. Only a hub uses the fields
// after it.
type Section {
  id: GateId,
  scheduler: Scheduler,
  wakes: List<tasks.Notify> = [],
  ledger: Ledger,
  lodging: Lodging,
  opened: ShardSet = 0,
  batches: List<Batch> = [],  // Indexed by kind.
}

// Callers of one kind who queue up between two wide waiters usually enter together, so they share a
// wake, since each wake is sent to every core. One that's woken too soon then gets its own.
data Batch { wake: tasks.Notify, passed_over: Int = 0 }

// The first few might overtake the wide waiter, and would wake the rest for nothing.
fn Section.join_batch(edit self, kind: Int) -> tasks.Notify? {
  while @batches.size <= kind { @batches.push(Batch { wake: tasks.Notify.new() }) }
  edit batch = @batches[kind]
  if batch.passed_over == @scheduler.max_overtakes { return batch.wake }
  batch.passed_over += 1
  none
}

// If the caller has to wait, `wake` is woken once it has entered.
data Arrival { ticket: Ticket, wake: tasks.Notify? = none }

inline fn Section.arrive(
  edit self,
  operation: Operation,
  is_kept_out: Bool,
  shared: tasks.Notify? = none,
) -> Arrival {
  (ticket, has_entered) = @scheduler.arrive(operation, is_kept_out)
  if has_entered { Arrival { ticket } } else { Arrival { ticket, wake: @set_wake(ticket, shared) } }
}

fn Section.set_wake(edit self, ticket: Ticket, shared: tasks.Notify? = none) -> tasks.Notify {
  hint.no_inline()
  wake = shared else tasks.Notify.new()
  @wakes.grow_to(ticket.slot + 1, wake)
  @wakes[ticket.slot] = wake
  wake
}

inline fn Stripe.find(self, address: Address, id: GateId) -> edit Section? {
  if edit @rows.get(address / stripe_count) is some(some(section)) and section.id == id {
    return section.value
  }

  none
}

// It's for the later calls of a joint step, whose first has found the gate.
inline fn Stripe.section(self, address: Address) -> edit Section {
  edit section = @rows[address / stripe_count] else panic("a section that's in use is open")
  section.value
}

internal fn Stripe.take_hub_address(edit self, _stripe: Int) -> Address {
  if @free_hubs.pop() is some(hub) { return hub }
  @next_hub += section_count
  @next_hub - section_count
}

internal fn Stripe.give_back_hub_address(edit self, _stripe: Int, hub: Address) {
  @free_hubs.push(hub)
}

internal fn Stripe.open(
  edit self,
  address: Address,
  id: GateId,
  take scheduler: Scheduler,
  period: Size,
) {
  while @rows.size <= address / stripe_count { @rows.push(none) }
  ledger =
    Ledger.new(if address % section_count == shard_count { scheduler.masks.local } else { 0 })
  @rows[address / stripe_count] =
    Box.of(Section { id, scheduler, ledger, lodging: Lodging.new(period) })
}

// Returns none if there's no such gate.
internal fn Stripe.opened_shards(self, hub: Address, id: GateId) -> ShardSet? {
  @find(hub, id)?.opened
}

internal fn Stripe.close(edit self, address: Address) { @rows[address / stripe_count] = none }

// Why an arrival didn't get a place in the lobby. `not_owned` has the section's clock.
type Attempt = entered(Ticket) | has_company | not_owned(Int) | not_open

// Most callers need only this and `leave_lobby`, so they're kept small.
internal fn Stripe.enter_lobby(
  edit self,
  address: Address,
  id: GateId,
  operation: Operation,
) -> Attempt {
  edit section = @find(address, id) else return :not_open
  edit scheduler = section.scheduler
  if scheduler.enter_lobby(operation) is some(ticket) { return :entered(ticket) }
  if scheduler.owns(operation.kind) { :has_company } else { :not_owned(scheduler.clock) }
}

internal fn Stripe.leave_lobby(edit self, address: Address, id: GateId, ticket: Ticket) -> Bool {
  edit section = @find(address, id) else return false
  section.scheduler.leave_lobby(ticket)
}

// Returns none, and does nothing, if the section can't decide by itself.
internal fn Stripe.arrive_alone(edit self, address: Address, operation: Operation) -> Arrival?
    uses tasks {
  edit section = @section(address)
  if not section.scheduler.owns(operation.kind) { return none }
  section.arrive(operation, is_kept_out: false)
}

// The hub's answer to an arrival at a shard, which has the number `lease.clock`.
data Permit { lease: Lease, is_kept_out: Bool, wake: tasks.Notify? = none }

// An arrival `needs_joint_step` if it might overtake someone at the hub.
type Answer = lodged(Arrival) | permit(Permit) | needs_joint_step

internal fn Stripe.ask_hub(edit self, hub: Address, operation: Operation, clock: Int) -> Answer
    uses tasks {
  edit section = @section(hub)
  if section.lodge(operation) is some(arrival) { return :lodged(arrival) }
  section.scheduler.advance_clock(clock)
  (kind, lease) = (operation.kind, section.lease())
  is_kept_out = section.verdict(kind).is_kept_out
  if not is_kept_out and lease.kinds & bit_of(kind) == 0 { return :needs_joint_step }

  section.scheduler.advance_clock(lease.clock + 1)
  section.ledger.lend(shard_of(operation.key), lease.kinds | bit_of(kind))
  section.own_what_is_left()
  :permit(Permit {
    lease,
    is_kept_out,
    wake: if is_kept_out { section.join_batch(kind) } else { none },
  })
}

// Returns none if the arrival belongs at its shard, or there's no such gate.
internal fn Stripe.lodge(edit self, hub: Address, id: GateId, operation: Operation) -> Arrival?
    uses tasks {
  edit section = try @find(hub, id)
  section.lodge(operation)
}

inline fn Section.lodge(edit self, operation: Operation) -> Arrival? {
  shard = shard_of(operation.key)
  if @ledger.is_in_use(shard) or not @lodging.take_in(shard, @scheduler.clock, @occupancy()) {
    return none
  }

  @arrive(operation, is_kept_out: false)
}

fn Section.occupancy(self) -> Occupancy {
  present = @scheduler.present()
  if present == 0 { return :empty }
  if present & @scheduler.masks.local == 0 { :only_wide } else { :has_lodgers }
}

// Returns none if the permit is out of date. The hub now lists its kinds as in use here, so any
// step that changes the answer for them takes in this shard, and moves its clock past the permit's.
internal fn Stripe.use_permit(
  edit self,
  address: Address,
  operation: Operation,
  permit: Permit,
) -> Arrival? uses tasks {
  edit section = @section(address)
  if section.scheduler.clock > permit.lease.clock { return none }
  section.accept(permit.lease)

  // A caller that has company on its key may well have to wait for longer than its batch.
  shared = if section.scheduler.has_key(operation.key) { none } else { permit.wake }
  section.arrive(operation, permit.is_kept_out, shared)
}

// Returns false, and does nothing, if another section has to take part.
internal fn Stripe.leave_alone(edit self, address: Address, id: GateId, ticket: Ticket) -> Bool
    uses tasks {
  edit section = @find(address, id) else return true
  if not section.scheduler.can_leave_alone(ticket) { return false }
  section.scheduler.leave(ticket, admitted => section.wakes[admitted.slot].wake_all())
  true
}

internal fn Stripe.is_inside(self, address: Address, id: GateId, ticket: Ticket) -> Bool {
  @find(address, id) is some(section) and section.scheduler.is_inside(ticket)
}

// Call it after a wake. Returns none if the waiter has entered, and otherwise what to wait on next.
internal fn Stripe.next_wake(edit self, address: Address, ticket: Ticket) -> tasks.Notify?
    uses tasks {
  edit section = @section(address)
  if section.scheduler.is_inside(ticket) { none } else { section.set_wake(ticket) }
}

// The rest are the pieces of a joint step, which sections.stet puts together.

// What other sections say of an arrival. `clock` is above every number that they've given out.
data Verdict { clock: Int = 0, is_kept_out: Bool = false }

// The kinds that a shard is to own, and the least number that it may give out.
data Lease { kinds: Mask, clock: Int }

fn Section.verdict(self, kind: Int) -> Verdict {
  Verdict { clock: @scheduler.clock, is_kept_out: @scheduler.keeps_out(kind, Int.max_value()) }
}

fn Section.lease(self) -> Lease {
  masks = @scheduler.masks
  clock = @scheduler.clock
  if @lodging.is_resting(clock) { return Lease { kinds: 0, clock } }
  Lease { kinds: masks.local & ~masks.rivals_of_any(@scheduler.present()), clock }
}

fn Section.accept(edit self, lease: Lease) {
  @scheduler.own(lease.kinds)
  @scheduler.advance_clock(lease.clock)
}

fn Section.usage(self) -> Usage {
  Usage { held: @scheduler.held(), in_use: @scheduler.present() | @scheduler.own_kinds }
}

// A hub owns each kind that has no rival in use at a shard.
fn Section.own_what_is_left(edit self) {
  kinds = ~@scheduler.masks.rivals_of_any(@ledger.in_use)
  if kinds != @scheduler.own_kinds { @scheduler.own(kinds) }
}

// Calls to a hub.

// Returns none if there's no such gate.
internal fn Stripe.judge_at_hub(self, hub: Address, id: GateId, kind: Int) -> (Verdict, Lease)? {
  section = try @find(hub, id)
  (section.verdict(kind), section.lease())
}

// Returns the shards that may have a rival of `kind`, or none if there's no such gate.
internal fn Stripe.shards_against(self, hub: Address, id: GateId, kind: Int) -> ShardSet? {
  section = try @find(hub, id)
  section.ledger.shards_using(section.scheduler.masks.rivals(kind))
}

internal fn Stripe.new_shard(edit self, hub: Address, shard: Int) -> Scheduler {
  edit section = @section(hub)
  section.opened |= bit_of(shard)
  Scheduler.new(section.scheduler.masks, section.scheduler.max_overtakes)
}

internal fn Stripe.arrive_at_hub(
  edit self,
  hub: Address,
  operation: Operation,
  verdict: Verdict,
) -> (Arrival, Lease) uses tasks {
  edit section = @section(hub)
  section.scheduler.advance_clock(verdict.clock)
  section.lodging.count_sweep(section.scheduler.clock)
  arrival = section.arrive(operation, verdict.is_kept_out)
  if arrival.wake is not none { section.batches.clear() }
  (arrival, section.lease())
}

// Which shards a departure needs, and which wide kinds it might let in.
data Reach { shards: ShardSet = 0, wide_kinds: Mask = 0 }

// `shard` is where the departure is from, or `shard_count` for the hub.
internal fn Stripe.reach_of(self, hub: Address, shard: Int, departure: Departure) -> Reach {
  Section { scheduler, ledger, .. } = @section(hub)
  masks = scheduler.masks
  if shard == shard_count {
    kinds = departure.frees | masks.rivals_of_any(scheduler.waiting())
    return Reach { shards: ledger.shards_using(kinds) }
  }

  var wide_kinds: Mask = 0
  for kind in masks.kinds_in(departure.frees & scheduler.waiting()) {
    rivals = masks.rivals(kind)
    is_blocked = rivals & (departure.still_held | scheduler.held()) != 0
      or ledger.is_held_outside(shard, rivals)
    if not is_blocked { wide_kinds |= bit_of(kind) }
  }

  Reach { shards: ledger.shards_using(masks.rivals_of_any(wide_kinds)), wide_kinds }
}

internal fn Stripe.lease(self, hub: Address) -> Lease { @section(hub).lease() }

// A shard's clock and usage at the end of a joint step. If it has admitted an arrival, `entered` is
// that one's kind.
data Report { usage: Usage, clock: Int, entered: Int? = none }

internal fn Stripe.record(edit self, hub: Address, shard: Int, report: Report) {
  edit section = @section(hub)
  if report.entered is some(kind) { section.scheduler.overtake(kind, report.clock - 1) }
  section.scheduler.advance_clock(report.clock)
  section.ledger.record(shard, report.usage)
  section.own_what_is_left()
}

// Calls to a shard.

internal fn Stripe.judge_at_shard(self, address: Address, kind: Int) -> Verdict {
  @section(address).verdict(kind)
}

// Returns none if the shard hasn't been opened.
internal fn Stripe.arrive_at_shard(
  edit self,
  address: Address,
  id: GateId,
  operation: Operation,
  is_kept_out: Bool,
  lease: Lease,
) -> (Arrival, Report)? uses tasks {
  edit section = try @find(address, id)
  section.accept(lease)
  arrival = section.arrive(operation, is_kept_out)
  entered = if arrival.wake is none { some(operation.kind) } else { none }
  (arrival, Report { usage: section.usage(), clock: section.scheduler.clock, entered })
}

// If the hub has just admitted an arrival, `entered` is that one's kind.
internal fn Stripe.renew(edit self, address: Address, lease: Lease, entered: Int?) -> Report {
  edit section = @section(address)
  if entered is some(kind) { section.scheduler.overtake(kind, lease.clock - 1) }
  section.accept(lease)
  Report { usage: section.usage(), clock: section.scheduler.clock }
}

// Calls to either.

// Returns none if the ticket has left already.
internal fn Stripe.foresee(self, address: Address, id: GateId, ticket: Ticket) -> Departure? {
  (try @find(address, id)).scheduler.foresee(ticket)
}

internal fn Stripe.remove(edit self, address: Address, ticket: Ticket) -> Candidate {
  edit scheduler = @section(address).scheduler
  kinds = scheduler.remove(ticket)
  scheduler.find_candidate(kinds)
}

internal fn Stripe.find_candidate(edit self, address: Address, kinds: Mask) -> Candidate {
  @section(address).scheduler.find_candidate(kinds)
}

internal fn Stripe.keeps_out(self, address: Address, candidate: Candidate) -> Bool {
  @section(address).scheduler.keeps_out(candidate.kind, candidate.ticket.number)
}

// Returns the next candidate, and the wake that's now due.
internal fn Stripe.admit(
  edit self,
  address: Address,
  candidate: Candidate,
) -> (Candidate, tasks.Notify) {
  edit section = @section(address)
  section.scheduler.admit(candidate.ticket.slot)
  next = section.scheduler.find_candidate(candidate.kinds)
  section.wakes.prefetch(next.ticket.slot)
  (next, section.wakes[candidate.ticket.slot])
}

// Tells a section that another has admitted a waiter. Returns its own candidate among `kinds`,
// which may have changed, since an overtake can protect someone.
internal fn Stripe.overtake(
  edit self,
  address: Address,
  admitted: Candidate,
  kinds: Mask,
) -> Candidate {
  edit scheduler = @section(address).scheduler
  scheduler.overtake(admitted.kind, admitted.ticket.number)
  scheduler.find_candidate(kinds)
}
