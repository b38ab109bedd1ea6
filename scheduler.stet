// Decides who enters a gate, and when. It's a plain value, with no locks and no waits.
//
// There's one rule. An operation enters as soon as it conflicts with no holder, and with no
// protected waiter that arrived before it.
import hint
import ./groups { Groups, Operation, Slot, nobody }
import ./line { Line, Ticket, Visitor }
import ./masks { KindCounts, Mask, Masks, bit_of }

// The fields that every call changes come first, so that they share a cache line.
internal type Scheduler {
  arrivals: Int = 0,
  sole: SoleHolder? = none,
  population: u32 = 0,
  holders: KindCounts,
  groups: Groups,
  line: Line,
  masks: Frozen<Masks>,
  max_overtakes: Size,
}

// A caller that found nobody here isn't put in the tables, unless someone else comes before it
// leaves. Its ticket has the slot that it would then get.
data SoleHolder { number: Int, key: Int, kind: u32 }

// The earliest waiter that may enter. No kind outside `kinds` has one that may.
data Candidate { ticket: Ticket, kinds: Mask }

internal fn Scheduler.new(take masks: Frozen<Masks>, max_overtakes: Size) -> Scheduler {
  kind_count = masks.kind_count()
  Scheduler {
    holders: KindCounts.new(kind_count),
    groups: Groups.new(),
    line: Line.new(kind_count),
    masks,
    max_overtakes,
  }
}

internal fn Scheduler.is_inside(self, ticket: Ticket) -> Bool {
  @is_sole(ticket) or (@line.has(ticket) and @line.visitors[ticket.slot].state is :inside)
}

fn Scheduler.is_sole(self, ticket: Ticket) -> Bool {
  @sole is some(sole) and sole.number == ticket.number
}

// Admits an operation if it may enter, and otherwise puts it in line.
internal inline fn Scheduler.arrive(edit self, operation: Operation) -> Ticket {
  require operation.kind < @masks.kind_count()

  tested claim @keeps_rules()

  number = @arrivals
  @arrivals += 1
  @population += 1
  if @population > 1 { return @join_others(operation, number) }
  @sole = SoleHolder { number, key: operation.key, kind: u32(operation.kind) }
  Ticket { number, slot: @line.free_slot }
}

fn Scheduler.join_others(edit self, operation: Operation, number: Int) -> Ticket {
  hint.no_inline()
  if @sole.take() is some(sole) {
    first = Operation { kind: sole.kind, key: sole.key }
    _ = @line.add(sole.number, first)
    _ = @add_holder(first, sole.number)
  }

  slot = @line.add(number, operation)
  by_kind = @blocks_kind(operation.kind, number)
  if by_kind or @blocks_key(operation, number) {
    at = @groups.find_or_add(operation)
    @line.start_waiting(slot, edit @groups.at(at).queue, @max_overtakes, not by_kind)
  } else {
    _ = @add_holder(operation, number)
  }

  Ticket { number, slot }
}

// Removes a holder or a waiter, and calls `on_admit` for each waiter who enters as a result, oldest
// first. It does nothing if the ticket has left already.
internal inline fn Scheduler.leave(edit self, ticket: Ticket, on_admit: fn(Ticket)) {
  tested claim if old @masks.kind_count() > 0 { @keeps_rules() }

  if @is_sole(ticket) { (@sole, @population) = (none, 0) } else { @leave_others(ticket, on_admit) }
}

fn Scheduler.leave_others(edit self, ticket: Ticket, on_admit: fn(Ticket)) {
  hint.no_inline()

  // A waiter who enters still keeps out all that it kept out before, so `kinds` only shrinks.
  var kinds = @remove(ticket)
  while kinds != 0 and @find_candidate(kinds) is some(candidate) {
    @admit(candidate.ticket.slot)
    on_admit(candidate.ticket)
    kinds = candidate.kinds
  }
}

// Returns the kinds whose waiters the ticket might have been keeping out.
inline fn Scheduler.remove(edit self, ticket: Ticket) -> Mask {
  if not @line.has(ticket) { return 0 }
  @population -= 1
  operation = @line.visitors[ticket.slot].operation()
  at = @groups.find(operation)
  edit group = @groups.at(at)
  var frees_key = @line.visitors[ticket.slot].is_protected(), frees_rivals = frees_key
  if @line.visitors[ticket.slot].state is :inside {
    group.holders -= 1
    @holders.remove(operation.kind)
    (frees_key, frees_rivals) = (group.holders == 0, @holders.count(operation.kind) == 0)
  } else {
    @line.stop_waiting(ticket.slot, edit group.queue)
  }

  @line.remove(ticket.slot)
  if group.is_empty() { @groups.remove(at) }
  if @line.waiting.mask == 0 { return 0 }

  var kinds = if frees_rivals { @masks.rivals(operation.kind) & @line.waiting.mask } else { 0 }
  if frees_key {
    @groups.each_with_key(operation.key, other => {
      if other.queue.first != nobody and @masks.compare_keys(operation.kind, other.kind) {
        @line.unpark(other.queue.first)
        kinds |= bit_of(other.kind)
      }
    })
  }

  kinds
}

fn Scheduler.find_candidate(edit self, kinds: Mask) -> Candidate? {
  var earliest = Ticket { number: Int.max_value(), slot: nobody }, still_open: Mask = 0
  for kind in @masks.kinds_in(kinds) {
    slot = @first_to_enter(kind)
    if slot == nobody { continue }
    still_open |= bit_of(kind)
    number = @line.visitors[slot].number
    if number < earliest.number { earliest = Ticket { number, slot } }
  }

  if still_open == 0 { none } else { Candidate { ticket: earliest, kinds: still_open } }
}

// Returns the earliest waiter of a kind that may enter, and parks those before it.
inline fn Scheduler.first_to_enter(edit self, kind: Int) -> Slot {
  loop {
    slot = @line.first_unparked(kind)
    if slot == nobody { return nobody }
    Visitor { number, key, .. } = @line.visitors[slot]

    // Whatever blocks a waiter by its kind blocks every later one of that kind.
    if @blocks_kind(kind, number) { return nobody }
    if not @blocks_key(Operation { kind, key }, number) { return slot }
    @line.park(slot)
  }
}

fn Scheduler.admit(edit self, slot: Slot) {
  at = @add_holder(@line.visitors[slot].operation(), @line.visitors[slot].number)
  @line.stop_waiting(slot, edit @groups.at(at).queue)
}

// Whether arrival `number` is kept out whatever its key is.
inline fn Scheduler.blocks_kind(self, kind: Int, number: Int) -> Bool {
  @holders.has_rival(@masks, kind) or @line.has_protected_rival(@masks, kind, number)
}

inline fn Scheduler.blocks_key(self, operation: Operation, number: Int) -> Bool {
  @groups.any_with_key(operation.key, other => {
    @masks.compare_keys(operation.kind, other.kind)
      and (other.holders > 0 or @line.has_protected_front(other.queue, number))
  })
}

// Counts the overtakes too. Returns the position of the holder's group.
inline fn Scheduler.add_holder(edit self, operation: Operation, number: Int) -> Int {
  if @line.waiting.mask != 0 {
    @line.overtake_rivals(@masks, operation.kind, number)
    @groups.each_with_key(operation.key, other => {
      if @masks.compare_keys(operation.kind, other.kind) {
        @line.overtake_queue(other.queue, number)
      }
    })
  }

  @holders.add(operation.kind)
  at = @groups.find_or_add(operation)
  @groups.at(at).holders += 1
  at
}

// The claims above are written in terms of these definitions.

spec fn Scheduler.keeps_rules(self) -> Bool {
  @sole_holder_is_alone() and @has_no_clash() and @has_no_needless_wait()
}

spec fn Scheduler.sole_holder_is_alone(self) -> Bool {
  @sole is none or @line.visitors.all(visitor => visitor.state is :gone)
}

spec fn Scheduler.has_no_clash(self) -> Bool {
  every holder in @line.visitors {
    if holder.state is :inside {
      not any rival in @line.visitors { rival.state is :inside and @clash(holder, rival) }
    }
  }
}

spec fn Scheduler.has_no_needless_wait(self) -> Bool {
  every waiter in @line.visitors {
    if waiter.is_waiting() {
      any rival in @line.visitors { @keeps_out(rival, waiter) }
    }
  }
}

spec fn Scheduler.keeps_out(self, rival: Visitor, waiter: Visitor) -> Bool {
  (rival.state is :inside or (rival.number < waiter.number and rival.is_protected()))
    and @clash(rival, waiter)
}

spec fn Scheduler.clash(self, a: Visitor, b: Visitor) -> Bool {
  row = @masks.conflicts[a.kind]
  a.number != b.number
    and ((a.key == b.key and row.on_same_key.has(b.kind)) or row.on_any_key.has(b.kind))
}
