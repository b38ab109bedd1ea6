// Tracks who is waiting at a gate, and how often each has been overtaken.
//
// Waiters for the same operation form a queue. Whatever blocks the queue's *front* blocks the rest,
// and whatever overtakes one of the rest overtakes the front. So only fronts are ever searched,
// however long the queues are.
import bitset { BitSet }
import sorted { SortedSet }
import ./conflicts { Conflicts }
import ./groups { Operation }

// Identifies one arrival. Numbers rise, so an earlier arrival has a smaller ticket. A slot is a
// small index that's used again once its owner has left.
internal data Ticket { number: Int, slot: Size }

Ticket is Ordered

// A method that takes `conflicts` wants those of its operation's kind.
internal type Line {
  max_overtakes: Size,
  waiters: List<Waiter> = [],             // Indexed by slot. An item that's in no queue is stale.
  queues: Map<Operation, Queue> = Map(),  // No queue is empty.
  fronts: Roster,
  protected: Roster,  // The waiters who have been overtaken `max_overtakes` times.
}

// A queue is linked both ways by slot, since a waiter can give up from the middle of it.
type Queue { first: Size, last: Size }
type Waiter { ticket: Ticket, overtakes_left: Size, previous: Size? = none, next: Size? = none }

fn Waiter.is_protected(self) -> Bool { @overtakes_left == 0 }

internal fn Line.new(kind_count: Size, max_overtakes: Size) -> Line {
  Line { max_overtakes, fronts: Roster.new(kind_count), protected: Roster.new(kind_count) }
}

internal fn Line.is_empty(self) -> Bool { @queues.is_empty() }

internal fn Line.is_protected(self, waiter: Ticket) -> Bool { @waiters[waiter.slot].is_protected() }

// Adds a waiter, whose ticket has to be the latest.
internal fn Line.add(edit self, ticket: Ticket, operation: Operation) {
  var waiter = Waiter { ticket, overtakes_left: @max_overtakes }
  if edit @queues.get(operation) is some(queue) {
    waiter.previous = queue.last
    @waiters[queue.last].next = ticket.slot
    queue.last = ticket.slot
  } else {
    @queues[operation] = Queue { first: ticket.slot, last: ticket.slot }
    @fronts.add(operation.kind, ticket)
  }

  if waiter.is_protected() { @protected.add(operation.kind, ticket) }
  @waiters.grow_to(ticket.slot + 1, waiter)
  @waiters[ticket.slot] = waiter
}

// Removes a waiter, who has to be in line.
internal fn Line.remove(edit self, ticket: Ticket, operation: Operation) {
  waiter = @waiters[ticket.slot]
  if waiter.is_protected() { @protected.remove(operation.kind, ticket) }
  if waiter.previous is some(previous) { @waiters[previous].next = waiter.next }
  if waiter.next is some(next) { @waiters[next].previous = waiter.previous }

  match (waiter.previous, waiter.next) {
    (none, none) => @queues.swap_remove(operation)
    (none, some(next)) => {
      @queues[operation].first = next
      @fronts.add(operation.kind, @waiters[next].ticket)
    }
    (some(previous), none) => @queues[operation].last = previous
    (some(_), some(_)) => {}
  }

  if waiter.previous is none { @fronts.remove(operation.kind, ticket) }
}

// Calls `visit` with each of `kinds` that has a waiter.
internal inline fn Line.each_waiting_kind(self, kinds: BitSet, visit: fn(Size)) {
  for kind in @fronts.kinds.iter() {
    if kinds.has(kind) { visit(kind) }
  }
}

// Returns the earliest waiter for `operation`.
internal fn Line.front_for(self, operation: Operation) -> Ticket? {
  @waiters[(try @queues.get(operation)).first].ticket
}

// Returns the earliest front of a kind, or the earliest that arrived after `after`.
internal fn Line.next_front(self, kind: Size, after: Ticket? = none) -> Ticket? {
  fronts = @fronts.by_kind[kind]
  if after is some(ticket) { fronts.iter().greater_than(ticket).first() } else { fronts.first() }
}

// Whether a protected waiter arrived before `ticket`, and conflicts with it whatever its key is.
internal fn Line.blocks_kind(self, ticket: Ticket, conflicts: Conflicts) -> Bool {
  @protected.kinds.iter().any(kind => {
    conflicts.on_any_key.has(kind)
      and @protected.by_kind[kind].first() is some(earliest)
      and earliest < ticket
  })
}

// Whether a protected waiter arrived before `ticket`, and conflicts with it over its key.
internal fn Line.blocks_key(self, ticket: Ticket, key: Int, conflicts: Conflicts) -> Bool {
  @protected.kinds.iter().any(kind => {
    conflicts.on_same_key.has(kind)
      and @front_for(Operation { kind, key }) is some(front)
      and front < ticket
      and @waiters[front.slot].is_protected()
  })
}

// Counts an overtake for each earlier waiter that `ticket` conflicts with. None of them may be
// protected.
internal fn Line.record_overtakes(edit self, ticket: Ticket, key: Int, conflicts: Conflicts) {
  for kind in @fronts.kinds.iter() {
    if conflicts.on_any_key.has(kind) {
      for front in @fronts.by_kind[kind].iter().less_than(ticket) {
        overtake_queue(edit @waiters, edit @protected, kind, front, ticket)
      }
    } else if conflicts.on_same_key.has(kind)
        and @front_for(Operation { kind, key }) is some(front) {
      overtake_queue(edit @waiters, edit @protected, kind, front, ticket)
    }
  }
}

fn overtake_queue(
  edit waiters: [Waiter],
  edit protected: Roster,
  kind: Size,
  front: Ticket,
  overtaker: Ticket,
) {
  var at: Size? = front.slot
  while at is some(slot) and waiters[slot].ticket < overtaker {
    edit waiter = waiters[slot]
    waiter.overtakes_left -= 1
    if waiter.is_protected() { protected.add(kind, waiter.ticket) }
    at = waiter.next
  }
}

// Some of the waiters, by kind and in order of arrival. `kinds` has each kind that has any.
type Roster { kinds: BitSet, by_kind: List<SortedSet<Ticket>> }

fn Roster.new(kind_count: Size) -> Roster {
  Roster { kinds: BitSet.new(), by_kind: List.filled_by(kind_count, _ => SortedSet<Ticket>.new()) }
}

fn Roster.add(edit self, kind: Size, ticket: Ticket) {
  @kinds.add(kind)
  _ = @by_kind[kind].add(ticket)
}

fn Roster.remove(edit self, kind: Size, ticket: Ticket) {
  _ = @by_kind[kind].remove(ticket)
  if @by_kind[kind].is_empty() { @kinds.remove(kind) }
}
