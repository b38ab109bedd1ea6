// Runs a gate as several *sections*, each a scheduler with its own lock, so that threads on
// different keys seldom meet. It decides exactly as one scheduler would.
//
// A local operation goes to the *shard* for its key, unless it lodges at the *hub*, where the wide
// ones go. Shards never conflict with each other, and they conflict with the hub only by kind.
//
// A section *owns* a kind while none of that kind's rivals can be on the other side. It decides
// about the kinds that it owns by itself, which is the usual case. Anything else takes the hub's
// answer (hub.stet) or a step under several locks (joint.stet).
part of gate

// Tests pass a short `period`, so that a few steps can switch between shards and lodging.
internal fn Gate.open(rules: Table<K>, max_overtakes: Size, period: Size) -> Gate<K> {
  var scheduler = Scheduler.new(rules.masks, max_overtakes)
  scheduler.own(Mask.max_value())
  (id, kinds) = (GateId.new(), copy rules.kinds)
  gate = Gate { hub: Gates.take_hub_address(0), id, local_kinds: rules.masks.local, kinds }
  Gates.open(gate.hub, id, scheduler, period)
  gate
}

// It's one step, so that a late cleanup finds all of the gate or none of it.
fn close(hub: Address, id: GateId) {
  sections = Sections.of(hub, Gates.opened_shards(hub, id) else return)
  atomic Gates[..sections.all()] {
    for address in sections.all() { Gates.close(address) }
  }

  Gates.give_back_hub_address(0, hub)
}

// Where a caller is, in line or inside.
internal data Seat { address: Address, id: GateId, ticket: Ticket }

internal fn Seat.is_inside(self) -> Bool { Gates.is_inside(@address, @id, @ticket) }

// If the caller has to wait, the Notify is woken once it has entered.
internal inline fn Gate.arrive(self, operation: Operation) -> (Seat, tasks.Notify?) {
  is_local = @local_kinds & bit_of(operation.kind) != 0
  address = if is_local { shard_address(@hub, shard_of(operation.key)) } else { @hub }
  attempt = Gates.enter_lobby(address, @id, operation)
  if attempt is :entered(ticket) { return (Seat { address, id: @id, ticket }, none) }
  (section, Arrival { ticket, wake }) = @arrive_slowly(address, operation, attempt)
  (Seat { address: section, id: @id, ticket }, wake)
}

// It tries the way that takes the fewest locks, and falls back on a joint step. Returns the section
// that took the caller, too.
fn Gate.arrive_slowly(
  self,
  address: Address,
  operation: Operation,
  attempt: Attempt,
) -> (Address, Arrival) {
  hint.no_inline()
  if attempt is :has_company and Gates.arrive_alone(address, operation) is some(arrival) {
    return (address, arrival)
  }

  if address == @hub {
    return (@hub, arrive_at_hub(@hub, @id, operation) else wrong_provider())
  }

  if attempt is :not_owned(clock) {
    match Gates.ask_hub(@hub, operation, clock) {
      :lodged(arrival) => return (@hub, arrival)
      :permit(permit) => if Gates.use_permit(address, operation, permit) is some(arrival) {
        return (address, arrival)
      }
      :needs_joint_step => {}
    }
  } else if Gates.lodge(@hub, @id, operation) is some(arrival) {
    return (@hub, arrival)
  }

  outcome = atomic Gates[address, @hub] { arrive_at_shard(@hub, address, @id, operation) }
  outcome else wrong_provider()
}

fn wrong_provider() -> never {
  panic("a gate has to be used under the `with` that it was made under")
}

// It's safe to repeat this, even once the gate has closed.
internal inline fn Seat.leave(self) {
  if @ticket.slot > lobby_size or not Gates.leave_lobby(@address, @id, @ticket) {
    leave_slowly(@address, @id, @ticket)
  }
}

fn leave_slowly(address: Address, id: GateId, ticket: Ticket) {
  hint.no_inline()
  if not Gates.leave_alone(address, id, ticket) { _due = leave_jointly(address, id, ticket) }
}
