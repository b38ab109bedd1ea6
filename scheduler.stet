// Decides who enters a gate, and when. It's a plain value, with no locks and no waits.
//
// There's one rule. An operation enters as soon as it conflicts with no holder, and with no
// protected waiter that arrived before it.
import ./conflicts { Conflicts }
import ./groups { Operation }
import ./holders { Holders }
import ./masks { Masks }
import ./line { Line, Ticket }

internal type Scheduler {
  masks: Masks,
  holders: Holders,
  line: Line,
  visitors: List<Visitor?> = [],  // Indexed by slot.
  free_slots: List<Size> = [],
  arrivals: Int = 0,
}

// Someone who has arrived and hasn't left.
type Visitor { ticket: Ticket, operation: Operation, is_inside: Bool }

// If an operation is `blocked_by_kind`, then so is every later one of that kind.
type Verdict = admitted | blocked_by_kind | blocked_by_key

// A waiter who might enter now that another operation has left. `scope` says who else might: the
// rest of its kind, or only the rest of its queue.
type Candidate { ticket: Ticket, scope: Scope }
type Scope = kind | queue

internal fn Scheduler.new(take conflicts: List<Conflicts>, max_overtakes: Size) -> Scheduler {
  kind_count = conflicts.size
  Scheduler {
    masks: Masks.new(conflicts),
    holders: Holders.new(kind_count),
    line: Line.new(kind_count, max_overtakes),
  }
}

internal fn Scheduler.is_inside(self, ticket: Ticket) -> Bool {
  @visitor(ticket) is some(visitor) and visitor.is_inside
}

// Admits an operation if it may enter, and otherwise puts it in line.
internal fn Scheduler.arrive(edit self, operation: Operation) -> Ticket {
  tested claim @has_no_clash() and @has_no_needless_wait()

  ticket = Ticket { number: @arrivals, slot: @take_slot() }
  @arrivals += 1
  is_inside = @try_to_admit(ticket, operation) is :admitted
  @visitors[ticket.slot] = Visitor { ticket, operation, is_inside }
  if not is_inside { @line.add(ticket, operation) }
  ticket
}

// Removes a holder or a waiter, and calls `on_admit` for each waiter who enters as a result. It
// does nothing if the ticket has left already.
internal fn Scheduler.leave(edit self, ticket: Ticket, on_admit: fn(Ticket)) {
  tested claim @has_no_clash() and @has_no_needless_wait()

  Visitor { operation, is_inside, .. } = @visitor(ticket) else return
  @visitors[ticket.slot] = none
  @free_slots.push(ticket.slot)
  could_block = is_inside or @line.is_protected(ticket)
  if is_inside { @holders.remove(operation) } else { @line.remove(ticket, operation) }

  if could_block and not @line.is_empty() { @admit_group(operation, on_admit) }
}

// Admits every waiter that only `departed` was keeping out, oldest first. One pass is enough,
// because a waiter who enters still keeps out all that it kept out before.
fn Scheduler.admit_group(edit self, departed: Operation, on_admit: fn(Ticket)) {
  var candidates = Heap.of(@first_rivals(departed), is_earlier)
  while candidates.pop(is_earlier) is some(Candidate { ticket, scope }) {
    operation = @visitor(ticket)?.operation else panic("a waiter hasn't left")
    verdict = @try_to_admit(ticket, operation)
    if verdict is :admitted {
      @line.remove(ticket, operation)
      @visitors[ticket.slot] = Visitor { ticket, operation, is_inside: true }
      on_admit(ticket)
    }

    next = match (scope, verdict) {
      (:kind, :admitted | :blocked_by_key) => @line.next_front(operation.kind, after: ticket)
      (:queue, :admitted) => @line.front_for(operation)
      (_, :blocked_by_kind) | (:queue, :blocked_by_key) => none
    }

    if next is some(front) {
      candidates.push(Candidate { ticket: front, scope }, is_earlier)
    }
  }
}

// Returns the earliest waiter of each kind that conflicts with `operation`.
fn Scheduler.first_rivals(self, operation: Operation) -> List<Candidate> {
  masks = @masks.conflicts[operation.kind]
  var rivals = List<Candidate>()
  @line.each_waiting_kind(masks.on_any_key, kind => {
    ticket = @line.next_front(kind) else panic("a waiting kind has a front")
    rivals.push(Candidate { ticket, scope: :kind })
  })

  @line.each_waiting_kind(masks.on_same_key, kind => {
    ticket = @line.front_for(Operation { kind, key: operation.key }) else return
    rivals.push(Candidate { ticket, scope: :queue })
  })

  rivals
}

fn is_earlier(a: Candidate, b: Candidate) -> Bool { a.ticket < b.ticket }

// Applies the rule, and makes the operation a holder if it may enter.
inline fn Scheduler.try_to_admit(edit self, ticket: Ticket, operation: Operation) -> Verdict {
  masks = @masks.conflicts[operation.kind]
  if @holders.block_kind(@masks, operation.kind) { return :blocked_by_kind }

  // Usually nobody is waiting, and then the holders alone decide.
  has_waiters = not @line.is_empty()
  if has_waiters and @line.blocks_kind(ticket, masks) { return :blocked_by_kind }
  if @holders.block_key(@masks, operation) { return :blocked_by_key }
  if has_waiters {
    if @line.blocks_key(ticket, operation.key, masks) { return :blocked_by_key }
    @line.record_overtakes(ticket, operation.key, masks)
  }

  @holders.add(operation)
  :admitted
}

// Returns none if the ticket has left, even if someone else now has its slot.
fn Scheduler.visitor(self, ticket: Ticket) -> Visitor? {
  visitor = try @visitors[ticket.slot]
  if visitor.ticket == ticket { visitor } else { none }
}

fn Scheduler.take_slot(edit self) -> Size {
  if @free_slots.pop() is some(slot) { return slot }
  @visitors.push(none)
  @visitors.size - 1
}

// The claims above are written in terms of these definitions.

spec fn Scheduler.has_no_clash(self) -> Bool {
  every entry in @visitors {
    if entry is some(holder) and holder.is_inside {
      not any other in @visitors {
        other is some(rival) and rival.is_inside and @clash(holder, rival)
      }
    }
  }
}

spec fn Scheduler.has_no_needless_wait(self) -> Bool {
  every entry in @visitors {
    if entry is some(waiter) and not waiter.is_inside {
      any other in @visitors { other is some(rival) and @keeps_out(rival, waiter) }
    }
  }
}

spec fn Scheduler.keeps_out(self, rival: Visitor, waiter: Visitor) -> Bool {
  @clash(rival, waiter)
    and (rival.is_inside or (rival.ticket < waiter.ticket and @line.is_protected(rival.ticket)))
}

spec fn Scheduler.clash(self, a: Visitor, b: Visitor) -> Bool {
  masks = @masks.conflicts[a.operation.kind]
  is_over_key = a.operation.key == b.operation.key and masks.on_same_key.has(b.operation.kind)
  a.ticket != b.ticket and (is_over_key or masks.on_any_key.has(b.operation.kind))
}
