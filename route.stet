// A caller's route in and out of a gate, by calls on its shards and its hub. The way in has up to
// three steps:
//
// 1. Its shards. A local call asks its key's shard, which usually admits it, and otherwise forwards
//    it. A bundle has each local part forwarded. A wide call has no shard, and skips this step.
// 2. The hub, in `ask_hub`. That admits the caller or puts it in line, unless it needs a recall.
// 3. A recall, in `recall_and_ask_again`. It goes to every open shard, and then back to the hub.
//
// The caller itself carries what the hub and the shards have to tell each other. It can be stopped
// before any of those calls, so each step that has to be undone has a cleanup, which is safe to
// repeat.
part of gate

// Tests pass a short `period`, so that a few steps can outlast one.
internal fn Gate.open(rules: Table<K>, max_overtakes: Size, period: Size) -> Gate<K> {
  (id, kinds, masks) = (GateId.new(), copy rules.kinds, rules.masks)
  (hub, clashes) = (Hub.new(masks, max_overtakes, period), masks.local_clashes())
  gate = Gate { hub: Gates.take_address(0, id), id, kinds, local_kinds: masks.local, clashes }
  Gates.open_hub(gate.hub, id, hub)
  gate
}

// If the hub has gone, this cleanup was stopped and has started again, so any shard may be open.
fn close(hub: Address, id: GateId) {
  opened = Gates.close_hub(hub, id)
  for shard in bits_of(opened else all_shards) { Gates.close_shard(shard_address(hub, shard), id) }
  Gates.give_back_address(0, hub, id)
}

// Where a caller is, in line or inside. `address` is where it went first. The ticket is the hub's,
// unless the caller is a shard's guest.
internal data Seat { address: Address, id: GateId, ticket: Ticket, route: Route }

internal type Route = guest | forwarded(Pass) | wide | bundled

// These undo the first steps of a caller that's stopped before it has a seat. Once it has one they
// have to be canceled, since a locked call before its Place is built would be a chance to stop it.
// But a bundle keeps a Forwarding for each local part until it has left.
internal unique type Forwarding { address: Address, id: GateId, pass: Pass }
  cleanup Gates.release(address, id, pass, none)

unique type Recalling { hub: Address, id: GateId, recall: RecallId }
  cleanup Gates.give_up_recall(hub, id, recall)

fn Seat.next_wake(self) -> tasks.Notify? { Gates.next_wake(hub_address(@address), @id, @ticket) }

// Takes a single call through all of the steps. If it has to wait, the Notify is woken once it has
// entered. Only a guest's route should be inlined into the caller, which the others would slow.
// They stay out because `open_shard_and_start_again` gives each a second place that calls it.
internal inline fn Gate.arrive_single(
  self,
  operation: Operation,
  is_urgent: Bool = false,
) -> (Seat, tasks.Notify?) {
  if not @is_local(operation.kind) { return @go_straight_to_hub(operation, is_urgent) }
  address = shard_address(@hub, shard_of(operation.key))
  match Gates.enter_shard(address, @id, operation, @clashes[operation.kind]) {
    some(:admitted(ticket)) => (Seat { address, id: @id, ticket, route: :guest }, none)
    some(:forwarded(pass)) =>
      @go_from_shard_to_hub(operation, is_urgent, address, pass, needs_report: false)
    some(:forwarded_past_guests(pass)) =>
      @go_from_shard_to_hub(operation, is_urgent, address, pass, needs_report: true)
    // allow(may-not-terminate): the shard is open the second time.
    none => @open_shard_and_start_again(operation, is_urgent)
  }
}

fn Gate.is_local(self, kind: Int) -> Bool { @local_kinds & bit_of(kind) != 0 }

// A shard is opened by its first caller.
fn Gate.open_shard_and_start_again(
  self,
  operation: Operation,
  is_urgent: Bool,
) -> (Seat, tasks.Notify?) {
  @open_shard(shard_of(operation.key))
  @arrive_single(operation, is_urgent)
}

fn Gate.open_shard(self, shard: Int) {
  terms = Gates.open_shard(@hub, @id, shard) else wrong_provider()
  _ = Gates.set_terms(shard_address(@hub, shard), @id, terms)
}

fn Gate.go_straight_to_hub(self, operation: Operation, is_urgent: Bool) -> (Seat, tasks.Notify?) {
  Arrival { ticket, wake } = @ask_hub_for_call(operation, is_urgent, [])
  (Seat { address: @hub, id: @id, ticket, route: :wide }, wake)
}

// The shard at `address` has forwarded the call. It `needs_report` if a guest conflicts with it.
fn Gate.go_from_shard_to_hub(
  self,
  operation: Operation,
  is_urgent: Bool,
  address: Address,
  pass: Pass,
  needs_report: Bool,
) -> (Seat, tasks.Notify?) {
  forwarding = Forwarding { address, id: @id, pass }

  // Two calls are quicker than one that needs a list.
  Arrival { ticket, wake } = if needs_report {
    @ask_hub_for_call(operation, is_urgent, [Gates.report(address, @id) else wrong_provider()])
  } else {
    @ask_hub_for_call(operation, is_urgent, [])
  }

  forwarding.cancel_cleanup()
  (Seat { address, id: @id, ticket, route: :forwarded(pass) }, wake)
}

// Takes a bundle through all of the steps. Only the hub can admit all of its parts at once. The
// caller has to keep `forwardings` until it has left the hub.
internal fn Gate.arrive_bundle(
  self,
  parts: [Operation],
  edit forwardings: List<Forwarding>,
  is_urgent: Bool = false,
) -> (Seat, tasks.Notify?) {
  bundle = Bundle.new(parts, is_urgent)
  guests = @forward_parts(parts, edit forwardings)
  Arrival { ticket, wake } = @ask_hub(:bundle(bundle), guests)
  (Seat { address: @hub, id: @id, ticket, route: :bundled }, wake)
}

// Returns a report from each shard where a guest conflicts with a part.
fn Gate.forward_parts(
  self,
  parts: [Operation],
  edit forwardings: List<Forwarding>,
) -> List<Report> {
  var to_report: ShardSet = 0
  for Operation { kind, key } in parts {
    if not @is_local(kind) { continue }
    address = shard_address(@hub, shard_of(key))
    (pass, needs_report) = Gates.forward_part(address, @id, key, @clashes[kind]) else {
      @open_shard(shard_of(key))
      Gates.forward_part(address, @id, key, @clashes[kind]) else wrong_provider()
    }

    forwardings.push(Forwarding { address, id: @id, pass })
    if needs_report { to_report |= bit_of(shard_of(key)) }
  }

  bits_of(to_report)
    .map(shard => Gates.report(shard_address(@hub, shard), @id) else wrong_provider())
}

// The hub takes an urgent call as a bundle of one part, so its line of single callers stays in
// order of arrival.
inline fn Gate.ask_hub_for_call(
  self,
  operation: Operation,
  is_urgent: Bool,
  reports: [Report],
) -> Arrival {
  if not is_urgent { return @ask_hub(:single(operation), reports) }
  bundle = Bundle.new([operation], is_urgent)
  @ask_hub(:bundle(bundle), reports)
}

inline fn Gate.ask_hub(self, newcomer: Newcomer, reports: [Report]) -> Arrival {
  match Gates.arrive(@hub, @id, newcomer, reports, none) else wrong_provider() {
    :arrived(arrival) => arrival
    :recall(recall) => @recall_and_ask_again(recall, newcomer)
  }
}

// Takes back from each open shard the kinds that the newcomer conflicts with on every key.
fn Gate.recall_and_ask_again(self, recall: Recall, newcomer: Newcomer) -> Arrival {
  recalling = Recalling { hub: @hub, id: @id, recall: recall.id }
  var reports = List<Report>(), receipt = Receipt { recall: recall.id, admissions: 0 }
  for shard in bits_of(recall.shards) {
    (admitted, exports) = Gates.set_terms(shard_address(@hub, shard), @id, recall.terms)
    receipt.admissions += admitted
    if exports is some(report) { reports.push(report) }
  }

  some(:arrived(arrival)) = Gates.arrive(@hub, @id, newcomer, reports, receipt)
    else panic("nothing is lent during a recall")
  recalling.cancel_cleanup()
  arrival
}

fn wrong_provider() -> never {
  panic("a gate has to be used under the `with` that it was made under")
}

// It's safe to repeat this, even once the gate has closed.
internal inline fn Seat.leave(self) {
  if @route is not :guest {
    @leave_hub()
  } else if not Gates.leave_shard(@address, @id, @ticket) {
    @report_leaving()
  }
}

fn Seat.report_leaving(self) {
  report = Gates.report(@address, @id) else return
  send(Gates.mirror(hub_address(@address), @id, report))
}

fn Seat.leave_hub(self) {
  hub = hub_address(@address)
  Chores { wakes, loan, terms } = Gates.leave(hub, @id, @ticket)
  send(wakes)
  if @route is :forwarded(pass) { Gates.release(@address, @id, pass, terms) }
  if loan is some(due) {
    for shard in bits_of(due.shards) { Gates.lend(shard_address(hub, shard), @id, due.terms) }
  }
}

// Dropping this sends the wakes, so they aren't lost if the caller is stopped.
unique type DueWakes { wakes: List<tasks.Notify> } cleanup wake_each(wakes)

inline fn send(take wakes: List<tasks.Notify>) {
  if not wakes.is_empty() { _due = DueWakes { wakes } }
}

fn wake_each(wakes: [tasks.Notify]) {
  for wake in wakes { wake.wake_all() }
}

// Only tests call this. A real caller learns that it has entered from its arrival or its wake.
internal fn Seat.is_inside(self) -> Bool {
  if @route is :guest { return Gates.has_guest(@address, @id, @ticket) }
  Gates.is_inside(hub_address(@address), @id, @ticket)
}
