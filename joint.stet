// Joint steps, which hold the locks of a hub and of each shard that matters. One brings their
// clocks together, so that arrivals which might affect each other are numbered in order, and it
// ends by working out again who owns what.
part of gate

// A shard is opened by its first arrival.
fn arrive_at_shard(
  hub: Address,
  address: Address,
  id: GateId,
  operation: Operation,
) -> (Address, Arrival)? {
  if Gates.lodge(hub, id, operation) is some(arrival) { return (hub, arrival) }
  (verdict, lease) = try Gates.judge_at_hub(hub, id, operation.kind)
  loop {
    if Gates.arrive_at_shard(address, id, operation, verdict.is_kept_out, lease)
        is some((arrival, report)) {
      Gates.record(hub, address % section_count, report)
      return (address, arrival)
    }

    Gates.open(address, id, Gates.new_shard(hub, address % section_count), period: 0)
  }
}

// Which shards matter is only known for sure once they're locked, so this may take a few tries.
fn arrive_at_hub(hub: Address, id: GateId, operation: Operation) -> Arrival? {
  var locked = try Gates.shards_against(hub, id, operation.kind)
  loop {
    sections = Sections.of(hub, locked)
    atomic Gates[..sections.all()] {
      needed = try Gates.shards_against(hub, id, operation.kind)
      if needed & ~locked == 0 { return sections.arrive_at_hub(operation) }
      locked |= needed
    }
  }
}

// Dropping this sends the wakes. That can take a system call, so it's done once the locks are free,
// and by a cleanup in case the caller is stopped first.
unique type DueWakes { wakes: List<tasks.Notify> } cleanup send(wakes)

fn send(wakes: [tasks.Notify]) {
  for wake in wakes { wake.wake_all() }
}

fn leave_jointly(address: Address, id: GateId, ticket: Ticket) -> DueWakes? {
  hint.no_inline()
  shard = address % section_count
  hub = address - shard + shard_count
  var locked: ShardSet = if address == hub { 0 } else { u64(1) << shard }
  loop {
    sections = Sections.of(hub, locked)
    atomic Gates[..sections.all()] {
      departure = try Gates.foresee(address, id, ticket)
      reach = Gates.reach_of(hub, shard, departure)
      if reach.shards & ~locked == 0 {
        freed = if address == hub { departure.frees } else { reach.wide_kinds }
        return DueWakes { wakes: sections.leave(address, ticket, freed) }
      }

      locked |= reach.shards
    }
  }
}

// Those that take part in a joint step. The hub comes after the shards.
type Sections { addresses: [Address; section_count], shard_count: Size }

fn Sections.of(hub: Address, shards: ShardSet) -> Sections {
  var sections = Sections { addresses: [hub; section_count], shard_count: 0 }
  for shard in bits_of(shards) {
    sections.addresses[sections.shard_count] = shard_address(hub, shard)
    sections.shard_count += 1
  }

  sections
}

fn Sections.all(self) -> [Address] { @addresses[..@shard_count + 1] }

fn Sections.shards(self) -> [Address] { @addresses[..@shard_count] }

fn Sections.hub(self) -> Address { @addresses[@shard_count] }

fn Sections.arrive_at_hub(self, operation: Operation) -> Arrival {
  var verdict = Verdict {}
  for shard in @shards() {
    Verdict { clock, is_kept_out } = Gates.judge_at_shard(shard, operation.kind)
    verdict = Verdict {
      clock: max(verdict.clock, clock),
      is_kept_out: verdict.is_kept_out or is_kept_out,
    }
  }

  (arrival, lease) = Gates.arrive_at_hub(@hub(), operation, verdict)
  @renew(lease, entered: if arrival.wake is none { some(operation.kind) } else { none })
  arrival
}

fn Sections.renew(self, lease: Lease, entered: Int? = none) {
  for shard in @shards() {
    Gates.record(@hub(), shard % section_count, Gates.renew(shard, lease, entered))
  }
}

// Removes a ticket, and admits whoever may enter as a result, oldest first. `freed` has the kinds
// on the other side that it may have been keeping out. Returns the wakes that are due.
fn Sections.leave(self, from: Address, ticket: Ticket, freed: Mask) -> List<tasks.Notify> {
  var candidates = [Candidate {}; section_count], due = Set<tasks.Notify>()
  for at, address in @all() {
    if address == from {
      candidates[at] = Gates.remove(address, ticket)
    } else if freed != 0 and (from == @hub() or address == @hub()) {
      candidates[at] = Gates.find_candidate(address, freed)
    }
  }

  while candidates[..@shard_count + 1].find_min_by(each => each.ticket.number) is some(at)
      and candidates[at].kinds != 0 {
    (address, candidate) = (@addresses[at], candidates[at])
    (first, end) = if address == @hub() { (0, at) } else { (@shard_count, @shard_count + 1) }
    if @addresses[first..end].any(other => Gates.keeps_out(other, candidate)) {
      // Every later waiter of that kind is kept out too.
      candidates[at] = Gates.find_candidate(address, candidate.kinds & ~bit_of(candidate.kind))
      continue
    }

    (next, wake) = Gates.admit(address, candidate)
    candidates[at] = next
    due.add(wake)
    for other in first..end {
      candidates[other] = Gates.overtake(@addresses[other], candidate, candidates[other].kinds)
    }
  }

  @renew(Gates.lease(@hub()))
  due.keys()
}
