// Decides who enters a gate, and when. It's a plain value, with no locks and no waits.
//
// There's one rule. An operation enters as soon as it conflicts with no holder, and with no
// protected waiter that arrived before it.
import ./groups { Groups, Operation, Slot, nobody }
import ./line { Line, Ticket, Visitor }
import ./lobby { Guest, Lobby, lobby_size }
import ./masks { KindCounts, Mask, Masks, bit_of, bits_of }

// The fields that every call uses come first, so that they share cache lines.
internal type Scheduler {
  internal readonly clock: Int = 0,  // The next arrival's number.
  lobby: Lobby,
  holders: KindCounts,
  groups: Groups,
  line: Line,
  internal readonly masks: Masks,
  internal readonly max_overtakes: Size,
}

// The earliest waiter that may enter. No kind outside `kinds` has one that may.
data Candidate { ticket: Ticket, kinds: Mask }

internal fn Scheduler.new(take masks: Masks, max_overtakes: Size) -> Scheduler {
  kind_count = masks.kind_count()
  Scheduler {
    lobby: Lobby.new(),
    holders: KindCounts.new(kind_count),
    groups: Groups.new(),
    line: Line.new(kind_count),
    masks,
    max_overtakes,
  }
}

internal fn Scheduler.is_inside(self, ticket: Ticket) -> Bool {
  @is_guest(ticket) or (@line.has(ticket) and @line.visitors[ticket.slot].state is :inside)
}

fn Scheduler.is_guest(self, ticket: Ticket) -> Bool { @lobby.has(ticket.slot, ticket.number) }

// The kinds that are inside or waiting.
internal fn Scheduler.present(self) -> Mask { @holders.mask | @lobby.kinds() | @line.waiting.mask }

// Whether a waiter for this operation isn't the only one in the tables with its key.
internal fn Scheduler.has_company(self, operation: Operation) -> Bool {
  @groups.with_key(operation.key).any(group => {
    group.kind != operation.kind or group.holders > 0 or group.queue.first != group.queue.last
  })
}

// Whether a local operation conflicts with anyone who is inside or waiting.
internal fn Scheduler.meets(self, operation: Operation) -> Bool {
  @masks.rivals(operation.kind) & @present() != 0
    or @lobby.places_where(guest => @masks.conflict(operation, guest.operation())) != 0
    or @groups.with_key(operation.key).any(other => @masks.compare_keys(operation.kind, other.kind))
}

// Admits an operation if it may enter, and otherwise puts it in line. Returns true if it entered.
internal fn Scheduler.arrive(edit self, operation: Operation) -> (Ticket, Bool) {
  require operation.kind < @masks.kind_count()

  tested claim @keeps_rules()

  number = @clock
  @clock += 1
  rivals = @lobby.places_where(guest => @masks.conflict(operation, guest.operation()))
  if rivals == 0 and @lobby.has_room() and @is_apart_from_tables(operation) {
    return (Ticket { number, slot: @lobby.add(number, operation) }, true)
  }

  for place in bits_of(rivals) { @move_to_tables(u32(place + 1)) }
  slot = @line.add(number, operation)
  by_kind = @blocks_kind(operation.kind, number)
  must_wait = by_kind or @blocks_key(operation, number)
  if must_wait {
    at = @groups.find_or_add(operation)
    var group = @groups.at(at)
    @line.start_waiting(slot, edit group.queue, @max_overtakes, not by_kind)
    @groups.set(at, group.holders, group.queue)
  } else {
    _ = @add_holder(operation, number)
  }

  (Ticket { number, slot }, not must_wait)
}

inline fn Scheduler.is_apart_from_tables(self, operation: Operation) -> Bool {
  if @groups.is_empty() { return true }
  @masks.rivals(operation.kind) & (@holders.mask | @line.waiting.mask) == 0
    and not @groups.has_key(operation.key)
}

fn Scheduler.move_to_tables(edit self, slot: Slot) {
  guest = @lobby.move_out(slot)
  @line.put(slot, guest.number, guest.operation())
  _ = @add_holder(guest.operation(), guest.number)
}

// Removes a holder or a waiter, and calls `on_admit` for each waiter who enters as a result, oldest
// first. Returns false, and does nothing, if the ticket has left already.
internal fn Scheduler.leave(edit self, ticket: Ticket, on_admit: fn(Ticket)) -> Bool {
  tested claim if old @masks.kind_count() > 0 { @keeps_rules() }

  if @is_guest(ticket) {
    @lobby.vacate(ticket.slot)
    return true
  }

  if not @line.has(ticket) { return false }

  // A waiter who enters still keeps out all that it kept out before, so `kinds` only shrinks.
  var kinds = @remove(ticket)
  while kinds != 0 and @find_candidate(kinds) is some(candidate) {
    @admit(candidate.ticket.slot)
    on_admit(candidate.ticket)
    kinds = candidate.kinds
  }

  true
}

// Returns the kinds whose waiters the ticket might have been keeping out.
inline fn Scheduler.remove(edit self, ticket: Ticket) -> Mask {
  if ticket.slot <= lobby_size { @lobby.vacate(ticket.slot) }
  operation = @line.visitors[ticket.slot].operation()
  at = @groups.find(operation)
  var group = @groups.at(at)
  var frees_key = @line.visitors[ticket.slot].is_protected(), frees_rivals = frees_key
  if @line.visitors[ticket.slot].state is :inside {
    group.holders -= 1
    @holders.remove(operation.kind)
    (frees_key, frees_rivals) = (group.holders == 0, @holders.count(operation.kind) == 0)
  } else {
    @line.stop_waiting(ticket.slot, edit group.queue)
  }

  @line.remove(ticket.slot)
  if group.is_empty() { @groups.remove(at) } else { @groups.set(at, group.holders, group.queue) }
  if @line.waiting.mask == 0 { return 0 }

  var kinds = if frees_rivals { @masks.rivals(operation.kind) & @line.waiting.mask } else { 0 }
  if frees_key {
    for other in @groups.with_key(operation.key) {
      if other.queue.first != nobody and @masks.compare_keys(operation.kind, other.kind) {
        @line.unpark(other.queue.first)
        kinds |= bit_of(other.kind)
      }
    }
  }

  kinds
}

fn Scheduler.find_candidate(edit self, kinds: Mask) -> Candidate? {
  var earliest = Ticket { number: Int.max_value(), slot: nobody }, still_open: Mask = 0
  for kind in @masks.kinds_in(kinds & @line.waiting.mask) {
    slot = @first_to_enter(kind)
    if slot == nobody { continue }
    still_open |= bit_of(kind)
    number = @line.visitors[slot].number
    if number < earliest.number { earliest = Ticket { number, slot } }
  }

  if still_open == 0 { none } else { Candidate { ticket: earliest, kinds: still_open } }
}

// Returns the earliest waiter of a kind that may enter, and parks those before it.
inline fn Scheduler.first_to_enter(edit self, kind: Int) -> Slot {
  loop {
    slot = @line.first_unparked(kind)
    if slot == nobody { return nobody }
    Visitor { number, key, .. } = @line.visitors[slot]

    // Whatever blocks a waiter by its kind blocks every later one of that kind.
    if @blocks_kind(kind, number) { return nobody }
    @look_ahead(slot)
    if not @blocks_key(Operation { kind, key }, number) { return slot }
    @line.park(slot)
  }
}

// Other cores wrote the records of the waiters that come next, so this fetches them early.
inline fn Scheduler.look_ahead(self, slot: Slot) {
  if @line.visitors[slot].state is not :unseen { return }
  next = @line.visitors[@line.visitors[slot].in_lane.next]
  @groups.prefetch(next.key)
  @line.visitors.prefetch(next.in_lane.next)
}

fn Scheduler.admit(edit self, slot: Slot) {
  at = @add_holder(@line.visitors[slot].operation(), @line.visitors[slot].number)
  var group = @groups.at(at)
  @line.stop_waiting(slot, edit group.queue)
  @groups.set(at, group.holders, group.queue)
}

// Whether arrival `number` is kept out whatever its key is.
inline fn Scheduler.blocks_kind(self, kind: Int, number: Int) -> Bool {
  @holders.has_rival(@masks, kind) or @line.has_protected_rival(@masks, kind, number)
}

inline fn Scheduler.blocks_key(self, operation: Operation, number: Int) -> Bool {
  @groups.with_key(operation.key).any(other => {
    @masks.compare_keys(operation.kind, other.kind)
      and (other.holders > 0 or @line.has_protected_front(other.queue, number))
  })
}

// Counts the overtakes too. Returns the position of the holder's group.
inline fn Scheduler.add_holder(edit self, operation: Operation, number: Int) -> Int {
  if @line.waiting.mask != 0 {
    @line.overtake_rivals(@masks, operation.kind, number)
    for other in @groups.with_key(operation.key) {
      if @masks.compare_keys(operation.kind, other.kind) {
        @line.overtake_queue(other.queue, number, proof_only(other.operation()))
      }
    }
  }

  @holders.add(operation.kind)
  at = @groups.find_or_add(operation)
  @groups.set(at, @groups.at(at).holders + 1, @groups.at(at).queue)
  at
}

// The claims above are written in terms of these definitions.

spec fn Scheduler.keeps_rules(self) -> Bool {
  @guests_meet_nobody() and @has_no_clash() and @has_no_needless_wait()
}

spec fn Scheduler.guests_meet_nobody(self) -> Bool {
  every slot in 1..=lobby_size {
    if @guest_in(slot) is some(guest) {
      (every other in @line.visitors { other.state is :gone or not @clash(guest, other) })
        and every next in 1..=lobby_size {
          not (@guest_in(next) is some(other) and @clash(guest, other))
        }
    }
  }
}

spec fn Scheduler.guest_in(self, slot: Int) -> Visitor? {
  Guest { number, key, kind } = try @lobby.guest_in(u32(slot))
  Visitor { number, key, kind, state: :inside }
}

spec fn Scheduler.has_no_clash(self) -> Bool {
  every holder in @line.visitors {
    if holder.state is :inside {
      not any rival in @line.visitors { rival.state is :inside and @clash(holder, rival) }
    }
  }
}

spec fn Scheduler.has_no_needless_wait(self) -> Bool {
  every waiter in @line.visitors {
    if waiter.is_waiting() {
      any rival in @line.visitors { @keeps_out(rival, waiter) }
    }
  }
}

spec fn Scheduler.keeps_out(self, rival: Visitor, waiter: Visitor) -> Bool {
  (rival.state is :inside or (rival.number < waiter.number and rival.is_protected()))
    and @clash(rival, waiter)
}

spec fn Scheduler.clash(self, a: Visitor, b: Visitor) -> Bool {
  row = @masks.conflicts[a.kind]
  a.number != b.number
    and ((a.key == b.key and row.on_same_key.has(b.kind)) or row.on_any_key.has(b.kind))
}
