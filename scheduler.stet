// Decides who enters a gate, or one section of it, and when. It's a plain value, with no locks and
// no waits. It can decide by itself about the kinds that it owns, and sections.stet does the rest.
//
// There's one rule. An operation enters as soon as it conflicts with no holder, and with no
// protected waiter that arrived before it.
import hint
import ./groups { Groups, Operation, Slot, nobody }
import ./line { Line, Ticket, Visitor }
import ./lobby { Guest, Lobby, lobby_size }
import ./masks { KindCounts, Mask, Masks, bit_of }

// The fields that every call uses come first, so that they share cache lines.
internal type Scheduler {
  internal readonly own_kinds: Mask = 0,  // Those that nothing elsewhere conflicts with.
  internal readonly clock: Int = 0,       // The next arrival's number.
  lobby: Lobby,                           // Its guests are of owned kinds.
  holders: KindCounts,
  groups: Groups,
  line: Line,
  internal readonly masks: Frozen<Masks>,
  internal readonly max_overtakes: Size,
}

// The earliest waiter that nothing here keeps out. No kind outside `kinds` has such a waiter. If
// there's none, `kinds` is 0 and the ticket is later than any.
internal data Candidate {
  ticket: Ticket = Ticket { number: Int.max_value(), slot: nobody },
  kind: u32 = 0,
  kinds: Mask = 0,
}

// What a ticket's leaving would change. `frees` has the rivals that it might stop keeping out.
internal data Departure { frees: Mask, still_held: Mask }

internal fn Scheduler.new(take masks: Frozen<Masks>, max_overtakes: Size) -> Scheduler {
  kind_count = masks.kind_count()
  Scheduler {
    lobby: Lobby.new(),
    holders: KindCounts.new(kind_count),
    groups: Groups.new(),
    line: Line.new(kind_count),
    masks,
    max_overtakes,
  }
}

internal fn Scheduler.is_inside(self, ticket: Ticket) -> Bool {
  @is_guest(ticket) or (@line.has(ticket) and @line.visitors[ticket.slot].state is :inside)
}

fn Scheduler.is_guest(self, ticket: Ticket) -> Bool { @lobby.has(ticket.slot, ticket.number) }

internal fn Scheduler.owns(self, kind: Int) -> Bool { @own_kinds & bit_of(kind) != 0 }

internal fn Scheduler.own(edit self, kinds: Mask) {
  @own_kinds = kinds
  while @lobby.find(guest => not @owns(guest.kind)) is some(slot) { @move_to_tables(slot) }
}

internal fn Scheduler.advance_clock(edit self, clock: Int) { @clock = max(@clock, clock) }

internal fn Scheduler.held(self) -> Mask { @holders.mask | @lobby.kinds() }

internal fn Scheduler.has_key(self, key: Int) -> Bool {
  @lobby.find(guest => guest.key == key) is not none or @groups.has_key(key)
}

internal fn Scheduler.waiting(self) -> Mask { @line.waiting.mask }

internal fn Scheduler.present(self) -> Mask { @held() | @waiting() }

// Admits an operation if it may enter, and otherwise puts it in line. Returns true if it entered.
// `is_kept_out` says that it's blocked from elsewhere.
internal fn Scheduler.arrive(
  edit self,
  operation: Operation,
  is_kept_out: Bool = false,
) -> (Ticket, Bool) {
  require operation.kind < @masks.kind_count()

  tested claim @keeps_rules()

  if not is_kept_out and @enter_lobby(operation) is some(ticket) { return (ticket, true) }
  while @lobby.find(guest => @masks.conflict(operation, guest.operation())) is some(slot) {
    @move_to_tables(slot)
  }

  number = @clock
  @clock += 1
  slot = @line.add(number, operation)
  by_kind = is_kept_out or @blocks_kind(operation.kind, number)
  must_wait = by_kind or @blocks_key(operation, number)
  if must_wait {
    at = @groups.find_or_add(operation)
    @line.start_waiting(slot, edit @groups.at(at).queue, @max_overtakes, not by_kind)
  } else {
    _ = @add_holder(operation, number)
  }

  (Ticket { number, slot }, not must_wait)
}

// Admits an operation if it conflicts with nobody and there's room, and otherwise does nothing.
internal inline fn Scheduler.enter_lobby(edit self, operation: Operation) -> Ticket? {
  if not @owns(operation.kind) { return none }
  if not (@lobby.is_empty() and @groups.is_empty()) and not @suits_lobby(operation) { return none }
  number = @clock
  @clock += 1
  Ticket { number, slot: @lobby.add(number, operation) }
}

fn Scheduler.suits_lobby(self, operation: Operation) -> Bool {
  hint.no_inline()
  if not @lobby.has_room() { return false }
  if @lobby.find(guest => @masks.conflict(operation, guest.operation())) is not none {
    return false
  }

  has_rival = @masks.rivals(operation.kind) & (@holders.mask | @waiting()) != 0
  @groups.is_empty() or not (has_rival or @groups.has_key(operation.key))
}

// Returns false, and does nothing, if the ticket isn't a guest's.
internal inline fn Scheduler.leave_lobby(edit self, ticket: Ticket) -> Bool {
  if not @is_guest(ticket) { return false }
  @lobby.vacate(ticket.slot)
  true
}

fn Scheduler.move_to_tables(edit self, slot: Slot) {
  hint.no_inline()
  guest = @lobby.move_out(slot)
  @line.put(slot, guest.number, guest.operation())
  _ = @add_holder(guest.operation(), guest.number)
}

// Whether a ticket's leaving can't let in anyone elsewhere, or any waiter here of a kind that isn't
// owned. It errs toward false.
internal fn Scheduler.can_leave_alone(self, ticket: Ticket) -> Bool {
  if (@holders.mask | @waiting()) & ~@own_kinds == 0 or not @line.has(ticket) { return true }
  visitor = @line.visitors[ticket.slot]
  if visitor.is_waiting() { return not visitor.is_protected() }
  if @holders.count(visitor.kind) == 1 and not @owns(visitor.kind) { return false }
  if @waiting() & ~@own_kinds == 0 { return true }
  if @holders.count(visitor.kind) == 1 and @masks.rivals(visitor.kind) & @waiting() != 0 {
    return false
  }

  @groups.at(@groups.find(visitor.operation())).holders > 1
    or not @groups.any_with_key(visitor.key, other => {
      other.queue.first != nobody
        and not @owns(other.kind)
        and @masks.compare_keys(visitor.kind, other.kind)
    })
}

// Returns none if the ticket has left already.
internal fn Scheduler.foresee(self, ticket: Ticket) -> Departure? {
  if @is_guest(ticket) { return Departure { frees: 0, still_held: @holders.mask } }
  if not @line.has(ticket) { return none }
  visitor = @line.visitors[ticket.slot]
  is_last = visitor.state is :inside and @holders.count(visitor.kind) == 1
  Departure {
    frees: if is_last or visitor.is_protected() { @masks.rivals(visitor.kind) } else { 0 },
    still_held: if is_last { @holders.mask & ~bit_of(visitor.kind) } else { @holders.mask },
  }
}

// Removes a holder or a waiter, and calls `on_admit` for each waiter who enters as a result, oldest
// first. It does nothing if the ticket has left already. Call it only if `can_leave_alone`.
internal fn Scheduler.leave(edit self, ticket: Ticket, on_admit: fn(Ticket)) {
  tested claim if old @masks.kind_count() > 0 { @keeps_rules() }

  // A waiter who enters still keeps out all that it kept out before, so `kinds` only shrinks.
  var kinds = @remove(ticket)
  while kinds != 0 {
    candidate = @find_candidate(kinds)
    if candidate.kinds == 0 { return }
    @admit(candidate.ticket.slot)
    on_admit(candidate.ticket)
    kinds = candidate.kinds
  }
}

// Returns the kinds whose waiters the ticket might have been keeping out.
internal inline fn Scheduler.remove(edit self, ticket: Ticket) -> Mask {
  if @leave_lobby(ticket) or not @line.has(ticket) { return 0 }
  if ticket.slot <= lobby_size { @lobby.vacate(ticket.slot) }
  operation = @line.visitors[ticket.slot].operation()
  at = @groups.find(operation)
  edit group = @groups.at(at)
  var frees_key = @line.visitors[ticket.slot].is_protected(), frees_rivals = frees_key
  if @line.visitors[ticket.slot].state is :inside {
    group.holders -= 1
    @holders.remove(operation.kind)
    (frees_key, frees_rivals) = (group.holders == 0, @holders.count(operation.kind) == 0)
  } else {
    @line.stop_waiting(ticket.slot, edit group.queue)
  }

  @line.remove(ticket.slot)
  if group.is_empty() { @groups.remove(at) }
  if @line.waiting.mask == 0 { return 0 }

  var kinds = if frees_rivals { @masks.rivals(operation.kind) & @line.waiting.mask } else { 0 }
  if frees_key {
    @groups.each_with_key(operation.key, other => {
      if other.queue.first != nobody and @masks.compare_keys(operation.kind, other.kind) {
        @line.unpark(other.queue.first)
        kinds |= bit_of(other.kind)
      }
    })
  }

  kinds
}

internal fn Scheduler.find_candidate(edit self, kinds: Mask) -> Candidate {
  var found = Candidate {}
  for kind in @masks.kinds_in(kinds & @waiting()) {
    slot = @first_to_enter(kind)
    if slot == nobody { continue }
    found.kinds |= bit_of(kind)
    number = @line.visitors[slot].number
    if number < found.ticket.number {
      (found.ticket, found.kind) = (Ticket { number, slot }, u32(kind))
    }
  }

  found
}

// Returns the earliest waiter of a kind that may enter, and parks those before it.
inline fn Scheduler.first_to_enter(edit self, kind: Int) -> Slot {
  loop {
    slot = @line.first_unparked(kind)
    if slot == nobody { return nobody }
    Visitor { number, key, .. } = @line.visitors[slot]

    // Whatever blocks a waiter by its kind blocks every later one of that kind.
    if @blocks_kind(kind, number) { return nobody }
    @look_ahead(slot)
    if not @blocks_key(Operation { kind, key }, number) { return slot }
    @line.park(slot)
  }
}

// Other cores wrote the records of the waiters that come next, so this fetches them early.
inline fn Scheduler.look_ahead(self, slot: Slot) {
  if @line.visitors[slot].state is not :unseen { return }
  next = @line.visitors[@line.visitors[slot].in_lane.next]
  @groups.prefetch(next.key)
  @line.visitors.prefetch(next.in_lane.next)
}

internal fn Scheduler.admit(edit self, slot: Slot) {
  at = @add_holder(@line.visitors[slot].operation(), @line.visitors[slot].number)
  @line.stop_waiting(slot, edit @groups.at(at).queue)
}

// Whether anyone here keeps out arrival `number` of another section.
internal fn Scheduler.keeps_out(self, kind: Int, number: Int) -> Bool {
  @blocks_kind(kind, number)
    or @lobby.find(guest => @masks.are_rivals(kind, guest.kind)) is not none
}

// Counts the overtakes by arrival `number` of another section, which has entered.
internal fn Scheduler.overtake(edit self, kind: Int, number: Int) {
  @line.overtake_rivals(@masks, kind, number)
}

// Whether arrival `number` is kept out whatever its key is.
inline fn Scheduler.blocks_kind(self, kind: Int, number: Int) -> Bool {
  @holders.has_rival(@masks, kind) or @line.has_protected_rival(@masks, kind, number)
}

inline fn Scheduler.blocks_key(self, operation: Operation, number: Int) -> Bool {
  @groups.any_with_key(operation.key, other => {
    @masks.compare_keys(operation.kind, other.kind)
      and (other.holders > 0 or @line.has_protected_front(other.queue, number))
  })
}

// Counts the overtakes too. Returns the position of the holder's group.
inline fn Scheduler.add_holder(edit self, operation: Operation, number: Int) -> Int {
  if @line.waiting.mask != 0 {
    @line.overtake_rivals(@masks, operation.kind, number)
    @groups.each_with_key(operation.key, other => {
      if @masks.compare_keys(operation.kind, other.kind) {
        @line.overtake_queue(other.queue, number)
      }
    })
  }

  @holders.add(operation.kind)
  at = @groups.find_or_add(operation)
  @groups.at(at).holders += 1
  at
}

// The claims above are written in terms of these definitions.

spec fn Scheduler.keeps_rules(self) -> Bool {
  @guests_meet_nobody() and @has_no_clash() and @has_no_needless_wait()
}

spec fn Scheduler.guests_meet_nobody(self) -> Bool {
  every slot in 1..=lobby_size {
    if @guest_in(slot) is some(guest) {
      (every other in @line.visitors { other.state is :gone or not @clash(guest, other) })
        and every next in 1..=lobby_size {
          not (@guest_in(next) is some(other) and @clash(guest, other))
        }
    }
  }
}

spec fn Scheduler.guest_in(self, slot: Int) -> Visitor? {
  Guest { number, key, kind } = try @lobby.guest_in(u32(slot))
  Visitor { number, key, kind, state: :inside }
}

spec fn Scheduler.has_no_clash(self) -> Bool {
  every holder in @line.visitors {
    if holder.state is :inside {
      not any rival in @line.visitors { rival.state is :inside and @clash(holder, rival) }
    }
  }
}

spec fn Scheduler.has_no_needless_wait(self) -> Bool {
  every waiter in @line.visitors {
    if waiter.is_waiting() and @owns(waiter.kind) {
      any rival in @line.visitors { @holds_back(rival, waiter) }
    }
  }
}

spec fn Scheduler.holds_back(self, rival: Visitor, waiter: Visitor) -> Bool {
  (rival.state is :inside or (rival.number < waiter.number and rival.is_protected()))
    and @clash(rival, waiter)
}

spec fn Scheduler.clash(self, a: Visitor, b: Visitor) -> Bool {
  row = @masks.conflicts[a.kind]
  a.number != b.number
    and ((a.key == b.key and row.on_same_key.has(b.kind)) or row.on_any_key.has(b.kind))
}
