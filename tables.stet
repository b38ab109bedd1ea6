// Everyone at a hub who isn't in its lobby, and the searches for who blocks whom among them.
import ./groups { Groups, Operation, Slot, nobody }
import ./line { Line, Ticket, Visitor }
import ./masks { KindCounts, Mask, Masks, bit_of }

// The fields that every call uses come first, so that they share cache lines.
internal type Tables {
  holders: KindCounts,
  groups: Groups,
  internal readonly line: Line,
  internal readonly masks: Masks,
  internal readonly max_overtakes: Size,
}

// The earliest waiter that may enter. No kind outside `kinds` has one that may.
internal data Candidate { ticket: Ticket, kinds: Mask }

internal fn Tables.new(take masks: Masks, max_overtakes: Size) -> Tables {
  kind_count = masks.kind_count()
  Tables {
    holders: KindCounts.new(kind_count),
    groups: Groups.new(),
    line: Line.new(kind_count),
    masks,
    max_overtakes,
  }
}

// The kinds that are inside or waiting.
internal fn Tables.present(self) -> Mask { @holders.mask | @line.waiting.mask }

// Whether a waiter for this operation isn't the only one with its key.
internal fn Tables.has_company(self, operation: Operation) -> Bool {
  @groups.with_key(operation.key).any(group => {
    group.kind != operation.kind or group.holders > 0 or group.queue.first != group.queue.last
  })
}

// Whether a local operation conflicts with anyone who is inside or waiting.
internal fn Tables.meets(self, operation: Operation) -> Bool {
  for other in @groups.with_key(operation.key) {
    if @masks.compare_keys(operation.kind, other.kind) { return true }
  }

  @masks.rivals(operation.kind) & @present() != 0
}

// A quick test, which is only true of an operation that conflicts with nobody.
internal inline fn Tables.is_apart_from(self, operation: Operation) -> Bool {
  if @groups.is_empty() { return true }
  @masks.rivals(operation.kind) & @present() == 0 and not @groups.has_key(operation.key)
}

// Admits an operation if it may enter, and otherwise puts it in line. Returns true if it entered.
internal inline fn Tables.arrive(edit self, operation: Operation, number: Int) -> (Slot, Bool) {
  by_kind = @blocks_kind(operation.kind, number)
  if by_kind or @blocks_key(operation, number) {
    return (@add_waiter(operation, number, not by_kind), false)
  }

  (@add_holder(operation, number), true)
}

inline fn Tables.add_waiter(
  edit self,
  operation: Operation,
  number: Int,
  is_blocked_by_key: Bool,
) -> Slot {
  slot = @line.add(number, operation)
  at = @groups.find_or_add(operation)
  var group = @groups.at(at)
  @line.start_waiting(slot, edit group.queue, @max_overtakes, is_blocked_by_key)
  @groups.set(at, group.holders, group.queue)
  slot
}

inline fn Tables.add_holder(edit self, operation: Operation, number: Int) -> Slot {
  @overtake(operation, number)
  _ = count_holder(edit @holders, edit @groups, operation)
  @line.add(number, operation)
}

// Takes in a holder from the lobby, who keeps its slot.
internal fn Tables.add_guest(edit self, slot: Slot, operation: Operation, number: Int) {
  _ = count_holder(edit @holders, edit @groups, operation)
  @line.put(slot, number, operation)
}

internal fn Tables.admit(edit self, slot: Slot) {
  operation = @line.visitors[slot].operation()
  @overtake(operation, @line.visitors[slot].number)
  at = count_holder(edit @holders, edit @groups, operation)
  var group = @groups.at(at)
  @line.stop_waiting(slot, edit group.queue)
  @groups.set(at, group.holders, group.queue)
}

// Returns the position of the holder's group.
inline fn count_holder(edit holders: KindCounts, edit groups: Groups, operation: Operation) -> Int {
  holders.add(operation.kind)
  at = groups.find_or_add(operation)
  groups.set(at, groups.at(at).holders + 1, groups.at(at).queue)
  at
}

// Call it as arrival `number` enters. It counts an overtake for each waiter that's passed.
inline fn Tables.overtake(edit self, operation: Operation, number: Int) {
  if @line.waiting.mask != 0 {
    @line.overtake_rivals(@masks, operation.kind, number)
    for other in @groups.with_key(operation.key) {
      if @masks.compare_keys(operation.kind, other.kind) {
        @line.overtake_queue(other.queue, number, proof_only(other.operation()))
      }
    }
  }
}

// Removes a holder or a waiter. Returns the kinds whose waiters it might have been keeping out.
internal inline fn Tables.remove(edit self, slot: Slot) -> Mask {
  operation = @line.visitors[slot].operation()
  Freed { key, rivals } = @take_out(slot)
  if @line.waiting.mask == 0 { return 0 }
  kinds = if rivals { @masks.rivals(operation.kind) & @line.waiting.mask } else { 0 }
  if key { kinds | @unpark_clashes(operation) } else { kinds }
}

// Whom a departure may have let go: those that it conflicted with over its key, and its rivals.
data Freed { key: Bool, rivals: Bool }

inline fn Tables.take_out(edit self, slot: Slot) -> Freed {
  operation = @line.visitors[slot].operation()
  at = @groups.find(operation)
  was_protected = @line.visitors[slot].is_protected()
  var group = @groups.at(at), freed = Freed { key: was_protected, rivals: was_protected }
  if @line.visitors[slot].state is :inside {
    group.holders -= 1
    @holders.remove(operation.kind)
    freed = Freed { key: group.holders == 0, rivals: @holders.count(operation.kind) == 0 }
  } else {
    @line.stop_waiting(slot, edit group.queue)
  }

  @line.remove(slot)
  if group.is_empty() { @groups.remove(at) } else { @groups.set(at, group.holders, group.queue) }
  freed
}

// Unparks the front of each queue that conflicts with an operation over its key. Returns their
// kinds.
inline fn Tables.unpark_clashes(edit self, operation: Operation) -> Mask {
  var kinds: Mask = 0
  for other in @groups.with_key(operation.key) {
    if other.queue.first != nobody and @masks.compare_keys(operation.kind, other.kind) {
      @line.unpark(other.queue.first)
      kinds |= bit_of(other.kind)
    }
  }

  kinds
}

internal fn Tables.find_candidate(edit self, kinds: Mask) -> Candidate? {
  var earliest = Ticket { number: Int.max_value(), slot: nobody }, still_open: Mask = 0
  for kind in @masks.kinds_in(kinds & @line.waiting.mask) {
    slot = @first_to_enter(kind)
    if slot == nobody { continue }
    still_open |= bit_of(kind)
    number = @line.visitors[slot].number
    if number < earliest.number { earliest = Ticket { number, slot } }
  }

  if still_open == 0 { none } else { Candidate { ticket: earliest, kinds: still_open } }
}

// Returns the earliest waiter of a kind that may enter, and parks those before it.
inline fn Tables.first_to_enter(edit self, kind: Int) -> Slot {
  loop {
    slot = @line.first_unparked(kind)
    if slot == nobody { return nobody }
    Visitor { number, key, .. } = @line.visitors[slot]

    // Whatever blocks a waiter by its kind blocks every later one of that kind.
    if @blocks_kind(kind, number) { return nobody }
    @look_ahead(slot)
    if not @blocks_key(Operation { kind, key }, number) { return slot }
    @line.park(slot)
  }
}

// Other cores wrote the records of the waiters that come next, so this fetches them early.
inline fn Tables.look_ahead(self, slot: Slot) {
  if @line.visitors[slot].state is not :unseen { return }
  next = @line.visitors[@line.visitors[slot].in_lane.next]
  @groups.prefetch(next.key)
  @line.visitors.prefetch(next.in_lane.next)
}

// Whether arrival `number` is kept out whatever its key is.
inline fn Tables.blocks_kind(self, kind: Int, number: Int) -> Bool {
  @holders.has_rival(@masks, kind) or @line.has_protected_rival(@masks, kind, number)
}

inline fn Tables.blocks_key(self, operation: Operation, number: Int) -> Bool {
  @groups.with_key(operation.key).any(other => {
    @masks.compare_keys(operation.kind, other.kind)
      and (other.holders > 0 or @line.has_protected_front(other.queue, number))
  })
}
