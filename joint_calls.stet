// The calls that joint.stet makes on one section at a time, with all of a step's locks held.
part of gate

// What other sections say of an arrival. `clock` is above every number that they've given out.
data Verdict { clock: Int = 0, is_kept_out: Bool = false }

fn Section.verdict(self, kind: Int) -> Verdict {
  Verdict { clock: @scheduler.clock, is_kept_out: @scheduler.keeps_out(kind, Int.max_value()) }
}

fn Section.usage(self) -> Usage {
  Usage { held: @scheduler.held(), in_use: @scheduler.present() | @scheduler.own_kinds }
}

// Calls to a hub.

// Returns none if there's no such gate.
internal fn Stripe.judge_at_hub(self, hub: Address, id: GateId, kind: Int) -> (Verdict, Lease)? {
  section = try @find(hub, id)
  (section.verdict(kind), section.lease())
}

// Returns the shards that may have a rival of `kind`, or none if there's no such gate.
internal fn Stripe.shards_against(self, hub: Address, id: GateId, kind: Int) -> ShardSet? {
  section = try @find(hub, id)
  section.ledger.shards_using(section.scheduler.masks.rivals(kind))
}

internal fn Stripe.new_shard(edit self, hub: Address, shard: Int) -> Scheduler {
  edit section = @section(hub)
  section.opened |= bit_of(shard)
  Scheduler.new(section.scheduler.masks, section.scheduler.max_overtakes)
}

internal fn Stripe.arrive_at_hub(
  edit self,
  hub: Address,
  operation: Operation,
  verdict: Verdict,
) -> (Arrival, Lease) uses tasks {
  edit section = @section(hub)
  section.scheduler.advance_clock(verdict.clock)
  section.lodging.count_sweep(section.scheduler.clock)
  arrival = section.arrive(operation, verdict.is_kept_out)
  if arrival.wake is not none { section.batches.clear() }
  (arrival, section.lease())
}

// Which shards a departure needs, and which wide kinds it might let in.
data Reach { shards: ShardSet = 0, wide_kinds: Mask = 0 }

// `shard` is where the departure is from, or `shard_count` for the hub.
internal fn Stripe.reach_of(self, hub: Address, shard: Int, departure: Departure) -> Reach {
  Section { scheduler, ledger, .. } = @section(hub)
  masks = scheduler.masks
  if shard == shard_count {
    kinds = departure.frees | masks.rivals_of_any(scheduler.waiting())
    return Reach { shards: ledger.shards_using(kinds) }
  }

  var wide_kinds: Mask = 0
  for kind in masks.kinds_in(departure.frees & scheduler.waiting()) {
    rivals = masks.rivals(kind)
    is_blocked = rivals & (departure.still_held | scheduler.held()) != 0
      or ledger.is_held_outside(shard, rivals)
    if not is_blocked { wide_kinds |= bit_of(kind) }
  }

  Reach { shards: ledger.shards_using(masks.rivals_of_any(wide_kinds)), wide_kinds }
}

internal fn Stripe.lease(self, hub: Address) -> Lease { @section(hub).lease() }

// A shard's clock and usage at the end of a joint step. If it has admitted an arrival, `entered` is
// that one's kind.
data Report { usage: Usage, clock: Int, entered: Int? = none }

internal fn Stripe.record(edit self, hub: Address, shard: Int, report: Report) {
  edit section = @section(hub)
  if report.entered is some(kind) { section.scheduler.overtake(kind, report.clock - 1) }
  section.scheduler.advance_clock(report.clock)
  section.ledger.record(shard, report.usage)
  section.own_what_is_left()
}

// Calls to a shard.

internal fn Stripe.judge_at_shard(self, address: Address, kind: Int) -> Verdict {
  @section(address).verdict(kind)
}

// Returns none if the shard hasn't been opened.
internal fn Stripe.arrive_at_shard(
  edit self,
  address: Address,
  id: GateId,
  operation: Operation,
  is_kept_out: Bool,
  lease: Lease,
) -> (Arrival, Report)? uses tasks {
  edit section = try @find(address, id)
  section.accept(lease)
  arrival = section.arrive(operation, is_kept_out)
  entered = if arrival.wake is none { some(operation.kind) } else { none }
  (arrival, Report { usage: section.usage(), clock: section.scheduler.clock, entered })
}

// If the hub has just admitted an arrival, `entered` is that one's kind.
internal fn Stripe.renew(edit self, address: Address, lease: Lease, entered: Int?) -> Report {
  edit section = @section(address)
  if entered is some(kind) { section.scheduler.overtake(kind, lease.clock - 1) }
  section.accept(lease)
  Report { usage: section.usage(), clock: section.scheduler.clock }
}

// Calls to either.

// Returns none if the ticket has left already.
internal fn Stripe.foresee(self, address: Address, id: GateId, ticket: Ticket) -> Departure? {
  (try @find(address, id)).scheduler.foresee(ticket)
}

internal fn Stripe.remove(edit self, address: Address, ticket: Ticket) -> Candidate {
  edit scheduler = @section(address).scheduler
  kinds = scheduler.remove(ticket)
  scheduler.find_candidate(kinds)
}

internal fn Stripe.find_candidate(edit self, address: Address, kinds: Mask) -> Candidate {
  @section(address).scheduler.find_candidate(kinds)
}

internal fn Stripe.keeps_out(self, address: Address, candidate: Candidate) -> Bool {
  @section(address).scheduler.keeps_out(candidate.kind, candidate.ticket.number)
}

// Returns the next candidate, and the wake that's now due.
internal fn Stripe.admit(
  edit self,
  address: Address,
  candidate: Candidate,
) -> (Candidate, tasks.Notify) {
  edit section = @section(address)
  section.scheduler.admit(candidate.ticket.slot)
  next = section.scheduler.find_candidate(candidate.kinds)
  section.wakes.prefetch(next.ticket.slot)
  (next, section.wakes[candidate.ticket.slot])
}

// Tells a section that another has admitted a waiter. Returns its own candidate among `kinds`,
// which may have changed, since an overtake can protect someone.
internal fn Stripe.overtake(
  edit self,
  address: Address,
  admitted: Candidate,
  kinds: Mask,
) -> Candidate {
  edit scheduler = @section(address).scheduler
  scheduler.overtake(admitted.kind, admitted.ticket.number)
  scheduler.find_candidate(kinds)
}
