// Tracks the single calls in a hub's hall: which are inside, the order of those that wait, and how
// often each has been overtaken. Bundles and urgent calls are in bundle_line.stet.
//
// A waiter is in two lists, both in order of arrival: its kind's *lane*, and the *queue* for its
// kind and key. Whatever blocks a queue's front blocks the rest of it.
//
// A waiter that's found to be blocked over its key is *parked*, and searches skip it until
// something with that key leaves. So no search is slowed by a long queue.
part proofs/line

import ./callers { Caller, with_standing }
import ./chains { Chain, lane_of, queue_of }
import ./groups { Operation, Queue, Slot, nobody }
import ./lobby { lobby_size }
import ./masks { KindCounts, Mask, Masks }

// Identifies one arrival. Numbers rise, so an earlier arrival has a smaller one. A slot is a small
// index that's used again once its owner has left.
internal data Ticket { number: Int, slot: Slot }

// A bundle has no slot.
internal fn Ticket.of_bundle(number: Int) -> Ticket { Ticket { number, slot: nobody } }

internal fn Ticket.is_bundle(self) -> Bool { @slot == nobody }

// Where a caller is, whether it's a single call or a bundle.
internal type Standing = gone | inside | waiting

// A waiter is `unseen` until a search reaches it, and `unparked` once it's worth another look.
internal type State = gone | inside | unseen | parked | unparked

// What the line knows of one call. The lists are linked both ways, since a waiter can give up from
// the middle.
internal data CallRecord {
  number: Int = 0,
  key: Int = 0,
  overtakes_left: Size = 0,
  kind: u32 = 0,
  state: State = :gone,
  in_lane: Links = Links {},  // Once it has gone, `next` is the next free slot.
  in_queue: Links = Links {},
}

internal data Links { previous: Slot = nobody, next: Slot = nobody }

internal fn CallRecord.operation(self) -> Operation { Operation { kind: @kind, key: @key } }

internal fn CallRecord.is_waiting(self) -> Bool { @state is :unseen | :parked | :unparked }

internal fn CallRecord.is_protected(self) -> Bool { @is_waiting() and @overtakes_left == 0 }

// The heaps may have tickets that aren't waiting any more, but not at the top of `protected`.
type Lane {
  first: Slot = nobody,
  last: Slot = nobody,
  first_unseen: Slot = nobody,  // Everyone after it is unseen too.
  unparked: Heap<Ticket> = Heap(),
  protected: Heap<Ticket> = Heap(),
}

fn is_earlier(a: Ticket, b: Ticket) -> Bool { a.number < b.number }

internal type Line {
  free_slot: Slot = nobody,
  internal readonly records: List<CallRecord>,  // Indexed by slot. The first stands for nobody.
  internal readonly waiting: KindCounts,
  protected: KindCounts,
  lanes: List<Lane>,  // Indexed by kind.
  internal readonly callers: ProofOnly<List<Caller>>,
  internal readonly latest_waiter: ProofOnly<Int> = proof_only(-1),  // Its number.
  free: ProofOnly<List<Slot>> = proof_only([]),
}
  claim @records.size == @callers.size
    and lobby_size < @callers.size <= 1 << 32
    and @callers[nobody].standing is :gone
  claim @lanes.size == @waiting.counts.size and @lanes.size == @protected.counts.size
  claim every slot, caller in @callers { caller == @records[slot].caller() }
  claim every caller in @callers {
    if caller.standing is :waiting {
      caller.operation.kind < @lanes.size and caller.number <= @latest_waiter
    }
  }
  claim is_free_list(@free, @free_slot, @records)
  claim lanes_are_linked(@records, @callers)
  claim queues_are_linked(@records, @callers)
  claim every kind, lane in @lanes {
    lane_of(kind).has_ends(@callers, Queue { first: lane.first, last: lane.last })
  }
  claim every kind, count in @waiting.counts {
    count == @callers.count(caller => caller.standing is :waiting and caller.operation.kind == kind)
  }
  claim every kind, count in @protected.counts {
    count == @records.count(record => record.is_protected() and record.kind == kind)
  }
  claim every kind, lane in @lanes { lane.has_right_heaps(kind, @records, @latest_waiter) }
  claim every kind, lane in @lanes { is_first_unseen(lane.first_unseen, kind, @records) }

internal fn Line.new(kind_count: Size) -> Line {
  claim every caller in result.callers { caller.standing is :gone }
  claim result.waiting.counts.size == kind_count and result.latest_waiter < 0

  Line {
    records: List.filled(1 + lobby_size, CallRecord {}),
    waiting: KindCounts.new(kind_count),
    protected: KindCounts.new(kind_count),
    lanes: List.filled_by(kind_count, _ => Lane {}),
    callers: proof_only(List.filled(1 + lobby_size, CallRecord {}.caller())),
  }
}

internal spec fn CallRecord.is_parked_front(self) -> Bool {
  @state is :parked and @in_queue.previous == nobody
}

internal spec fn Line.keeps_waiters(self, before: Line) -> Bool {
  every slot, then in before.records {
    if then.is_waiting() {
      @records.get(slot) is some(now)
        and now.overtakes_left == then.overtakes_left
        and now.is_parked_front() == then.is_parked_front()
    }
  }
}

// Whether a ticket hasn't left. Someone else may have its slot by now.
internal fn Line.has(self, ticket: Ticket) -> Bool {
  @records[ticket.slot].number == ticket.number and @records[ticket.slot].state is not :gone
}

fn is_waiting(records: [CallRecord], ticket: Ticket) -> Bool {
  records[ticket.slot].number == ticket.number and records[ticket.slot].is_waiting()
}

// Adds a caller who is inside, unless `start_waiting` is called next.
internal inline fn Line.add(edit self, number: Int, operation: Operation) -> Slot {
  claim result > lobby_size and result < @callers.size
  claim @keeps_waiters(old self)
  claim @callers[result] == Caller { number, operation, standing: :inside }
  claim if result < old @callers.size {
    (old @callers)[result].standing is :gone
      and @callers == (old @callers).with_item_at(result, @callers[result])
  } else {
    result == old @callers.size and @callers == old @callers + [@callers[result]]
  }

  if @free_slot == nobody { @add_slot() }
  slot = @free_slot
  @free_slot = @records[slot].in_lane.next
  @free = proof_only(@free[..@free.size - 1])
  @put(slot, number, operation)
  slot
}

// The same, for a caller who has a slot already.
internal inline fn Line.put(edit self, slot: Slot, number: Int, operation: Operation) {
  proved require nobody < slot < @callers.size and @callers[slot].standing is :gone
  proved require slot <= lobby_size or not @free.has(slot)
  claim @callers
    == (old @callers).with_item_at(slot, Caller { number, operation, standing: :inside })
  claim @keeps_waiters(old self)

  edit record = @records[slot]
  (record.number, record.key, record.kind) = (number, operation.key, u32(operation.kind))
  record.state = :inside
  @callers = proof_only(@callers.with_item_at(slot, @records[slot].caller()))
  proof chains.other_links_stay(old @callers, @callers, slot)
}

fn Line.add_slot(edit self) {
  proved require @free_slot == nobody
  claim @free_slot == old @callers.size and @callers == old @callers + [CallRecord {}.caller()]
  claim @keeps_waiters(old self)

  @free_slot = u32(@records.size)
  @records.push(CallRecord {})
  @callers = proof_only(@callers + [CallRecord {}.caller()])
  @free = proof_only([@free_slot])
  proof chains.other_links_stay(old @callers, @callers, @free_slot)
}

// Removes a caller who isn't waiting.
internal fn Line.remove(edit self, slot: Slot) {
  proved require slot < @callers.size and @callers[slot].standing is :inside
  claim @callers == with_standing(old @callers, slot, :gone)
  claim @keeps_waiters(old self)

  @records[slot].state = :gone
  @callers = proof_only(with_standing(@callers, slot, :gone))
  proof chains.other_links_stay(old @callers, @callers, slot)
  if slot <= lobby_size { return }
  @records[slot].in_lane.next = @free_slot
  @free_slot = slot
  @free = proof_only(@free + [slot])
}

// Puts the latest caller at the end of its lane and its queue.
internal fn Line.start_waiting(
  edit self,
  slot: Slot,
  edit queue: Queue,
  max_overtakes: Size,
  is_blocked_by_key: Bool,
) {
  spec operation = (old @callers)[slot].operation
  proved require slot < @callers.size
    and @callers[slot].standing is :inside
    and @callers[slot].number > @latest_waiter
  proved require operation.kind < @waiting.counts.size
    and queue_of(operation).has_ends(@callers, queue)
  claim @callers == with_standing(old @callers, slot, :waiting)
    and @latest_waiter == @callers[slot].number
  claim queue_of(operation).has_ends(@callers, queue)
  claim @keeps_waiters(old self)
  claim @records[slot].overtakes_left == max_overtakes
  claim is_blocked_by_key or not @records[slot].is_parked_front()

  kind = @records[slot].kind
  @callers = proof_only(with_standing(@callers, slot, :waiting))
  @latest_waiter = proof_only(@records[slot].number)
  proof {
    chains.other_links_stay(old @callers, @callers, slot)
    chains.links_after_joining(lane_of(kind), old @callers, @callers, slot, @lanes[kind].last)
    chains.links_after_joining(queue_of(operation), old @callers, @callers, slot, queue.last)
  }

  edit lane = @lanes[kind]
  edit waiter = @records[slot]
  waiter.overtakes_left = max_overtakes
  (waiter.in_lane, waiter.in_queue) =
    (Links { previous: lane.last }, Links { previous: queue.last })
  waiter.state = if is_blocked_by_key and lane.first_unseen == nobody { :parked } else { :unseen }
  if waiter.state is :unseen and lane.first_unseen == nobody { lane.first_unseen = slot }

  if lane.last == nobody { lane.first = slot } else { @records[lane.last].in_lane.next = slot }
  if queue.last == nobody { queue.first = slot } else { @records[queue.last].in_queue.next = slot }
  (lane.last, queue.last) = (slot, slot)
  @waiting.add(kind)
  if max_overtakes == 0 {
    @protected.add(kind)
    push(edit lane.protected, Ticket { number: @records[slot].number, slot })
  }

  prove every other, each in @lanes { each.has_right_heaps(other, @records, @latest_waiter) } by {
    heaps_after_joining(
      (old @lanes)[other],
      each,
      other,
      old @records,
      @records,
      slot,
      old @latest_waiter,
    )
  }
}

// Takes a waiter out of both lists. It counts as inside, unless `remove` is called next.
internal fn Line.stop_waiting(edit self, slot: Slot, edit queue: Queue) {
  spec operation = (old @callers)[slot].operation
  proved require slot < @callers.size and @callers[slot].standing is :waiting
  proved require queue_of(operation).has_ends(@callers, queue)
  claim @callers == with_standing(old @callers, slot, :inside)
  claim queue_of(operation).has_ends(@callers, queue)
  claim every other, before in old @records {
    @records[other].overtakes_left == before.overtakes_left
  }

  claim every other, before in old @records {
    if @records[other].is_parked_front() and not before.is_parked_front() {
      (old @records)[slot].is_parked_front()
        and before.operation() == operation
        and before.number > @callers[slot].number
    }
  }

  CallRecord { kind, state, overtakes_left, in_lane, in_queue, .. } = @records[slot]
  @records[slot].state = :inside
  @callers = proof_only(with_standing(@callers, slot, :inside))
  proof {
    chains.other_links_stay(old @callers, @callers, slot)
    chains.links_after_leaving(
      lane_of(kind),
      old @callers,
      @callers,
      slot,
      in_lane.previous,
      in_lane.next,
    )
    chains.links_after_leaving(
      queue_of(operation),
      old @callers,
      @callers,
      slot,
      in_queue.previous,
      in_queue.next,
    )
  }

  @waiting.remove(kind)

  edit lane = @lanes[kind]
  if lane.first_unseen == slot { lane.first_unseen = in_lane.next }
  if in_lane.previous == nobody {
    lane.first = in_lane.next
  } else {
    @records[in_lane.previous].in_lane.next = in_lane.next
  }

  if in_lane.next == nobody {
    lane.last = in_lane.previous
  } else {
    @records[in_lane.next].in_lane.previous = in_lane.previous
  }

  if in_queue.next == nobody {
    queue.last = in_queue.previous
  } else {
    @records[in_queue.next].in_queue.previous = in_queue.previous
  }

  if in_queue.previous == nobody {
    queue.first = in_queue.next
  } else {
    @records[in_queue.previous].in_queue.next = in_queue.next
  }

  if overtakes_left == 0 {
    @protected.remove(kind)
    sweep(edit lane.protected, @records, @protected.count(kind))
  }

  prove are_only_relinked(@records, old @records, slot)
  prove every other, each in @lanes { each.has_right_heaps(other, @records, @latest_waiter) } by {
    heaps_after_leaving(
      (old @lanes)[other],
      each,
      other,
      old @records,
      @records,
      slot,
      @latest_waiter,
    )
  }

  // Only a front is unparked. The look that it was due passes to the next in its queue.
  if state is :unparked { @unpark(in_queue.next) }
}

// Returns the earliest waiter of a kind that isn't parked.
internal fn Line.first_unparked(edit self, kind: Int) -> Slot {
  claim result == nobody or (@may_park(result) and @callers[result].operation.kind == kind)
  claim every record in @records {
    if record.kind == kind and record.state is :unseen | :unparked {
      result != nobody and @records[result].number <= record.number
    }
  }

  edit lane = @lanes[kind]
  pop_old_tickets(edit lane.unparked, @records)
  lane.unparked.peek()?.slot else lane.first_unseen
}

internal spec fn Line.may_park(self, slot: Slot) -> Bool {
  @records.get(slot) is some(record)
    and record.is_waiting()
    and @lanes.get(record.kind) is some(lane)
    and lane.would_park(slot, record)
}

// Parks the waiter that `first_unparked` has just returned.
internal fn Line.park(edit self, slot: Slot) {
  proved require @may_park(slot)
  claim @records
    == (old @records).with_item_at(slot, CallRecord { ..(old @records)[slot], state: :parked })

  edit waiter = @records[slot]
  edit lane = @lanes[waiter.kind]
  if waiter.state is :unseen {
    lane.first_unseen = waiter.in_lane.next
  } else {
    pop(edit lane.unparked)
  }

  waiter.state = :parked
}

internal fn Line.unpark(edit self, slot: Slot) {
  spec before = (old @records)[slot]
  claim @records == (old @records).with_item_at(
    slot,
    if before.state is :parked { CallRecord { ..before, state: :unparked } } else { before },
  )

  edit waiter = @records[slot]
  if waiter.state is not :parked { return }
  waiter.state = :unparked
  push(edit @lanes[waiter.kind].unparked, Ticket { number: waiter.number, slot })
}

// Whether a protected waiter of a rival kind arrived before `number`.
internal inline fn Line.has_protected_rival(self, masks: Masks, kind: Int, number: Int) -> Bool {
  claim result == any record in @records {
    record.is_protected() and masks.clash_always(kind, record.kind) and record.number < number
  }

  for rival in masks.kinds_in(masks.rivals(kind) & @protected.mask) {
    invariant _rest.kind_count == masks.conflicts.size
    invariant every record in @records {
      if record.is_protected()
          and masks.clash_always(kind, record.kind)
          and record.number < number {
        _rest.has(record.kind)
      }
    }

    proof if rival < @lanes.size {
      heap_root_is_minimum(@lanes[rival].protected.items(), is_earlier)
    }

    if masks.are_rivals(kind, rival)
        and @lanes[rival].protected.peek() is some(earliest)
        and earliest.number < number {
      return true
    }
  }

  false
}

internal fn Line.has_protected_front(self, queue: Queue, number: Int) -> Bool {
  queue.first != nobody
    and @records[queue.first].overtakes_left == 0
    and @records[queue.first].number < number
}

// Whether all that has changed about a record is one overtake, or else nothing.
internal spec fn CallRecord.follows(self, before: CallRecord, is_overtaken: Bool) -> Bool {
  before == CallRecord { ..self, overtakes_left: before.overtakes_left }
    and @overtakes_left == before.overtakes_left - Int(is_overtaken)
}

internal spec fn Line.is_ahead(self, chain: Chain, slot: Int, number: Int) -> Bool {
  chain.has(@callers, slot) and @callers[slot].number < number
}

// Counts an overtake for each waiter of a kind that arrived before `number`. None of them may be
// protected, so a waiter is visited at most `max_overtakes` times.
internal inline fn Line.overtake_lane(edit self, kind: Size, number: Int) {
  proved require every slot, record in @records {
    if @is_ahead(lane_of(kind), slot, number) { record.overtakes_left > 0 }
  }

  claim every slot, before in old @records {
    @records[slot].follows(before, @is_ahead(lane_of(kind), slot, number))
  }

  var at = @lanes[kind].first
  while at != nobody and @records[at].number < number {
    invariant at == nobody or lane_of(kind).has(@callers, at)
    invariant every slot, before in old @records {
      @records[slot].follows(
        before,
        @is_ahead(lane_of(kind), slot, number)
          and (at == nobody or before.number < @callers[at].number),
      )
    }

    @overtake(at)
    at = @records[at].in_lane.next
  }
}

// The same, for each of a kind's rivals.
internal inline fn Line.overtake_rivals(edit self, masks: Masks, kind: Int, number: Int) {
  proved require every record in @records {
    if record.is_rival_ahead(masks, kind, number) { record.overtakes_left > 0 }
  }

  claim every slot, before in old @records {
    @records[slot].follows(before, before.is_rival_ahead(masks, kind, number))
  }

  for rival in masks.kinds_in(masks.rivals(kind) & @waiting.mask) {
    invariant every slot, before in old @records {
      @records[slot].follows(
        before,
        before.is_rival_ahead(masks, kind, number) and not _rest.has(before.kind),
      )
    }

    if masks.are_rivals(kind, rival) { @overtake_lane(rival, number) }
  }
}

internal spec fn CallRecord.is_rival_ahead(self, masks: Masks, kind: Int, number: Int) -> Bool {
  @is_waiting() and masks.clash_always(kind, @kind) and @number < number
}

// The same, for the queue of one operation.
internal inline fn Line.overtake_queue(
  edit self,
  queue: Queue,
  number: Int,
  operation: ProofOnly<Operation>,
) {
  spec chain = queue_of(operation)
  proved require chain.has_ends(@callers, queue)
  proved require every slot, record in @records {
    if @is_ahead(chain, slot, number) { record.overtakes_left > 0 }
  }

  claim every slot, before in old @records {
    @records[slot].follows(before, @is_ahead(chain, slot, number))
  }

  var at = queue.first
  while at != nobody and @records[at].number < number {
    invariant at == nobody or chain.has(@callers, at)
    invariant every slot, before in old @records {
      @records[slot].follows(
        before,
        @is_ahead(chain, slot, number) and (at == nobody or before.number < @callers[at].number),
      )
    }

    @overtake(at)
    at = @records[at].in_queue.next
  }
}

inline fn Line.overtake(edit self, slot: Slot) {
  proved require slot < @callers.size
    and @callers[slot].standing is :waiting
    and @records[slot].overtakes_left > 0
  claim @records == (old @records).with_item_at(slot, CallRecord {
    ..(old @records)[slot],
    overtakes_left: @records[slot].overtakes_left,
  })

  claim @records[slot].overtakes_left == (old @records)[slot].overtakes_left - 1

  edit waiter = @records[slot]
  waiter.overtakes_left -= 1
  if waiter.overtakes_left == 0 {
    @protected.add(waiter.kind)
    push(edit @lanes[waiter.kind].protected, Ticket { number: waiter.number, slot })
  }
}

// Call it when a protected waiter has stopped waiting, and `count` are left. Old tickets are swept
// out once they're the majority, so a long wait at the top can't make the heap grow without end.
fn sweep(edit heap: Heap<Ticket>, records: [CallRecord], count: Int) {
  proved require is_heap(heap.items(), is_earlier)
  claim is_swept(heap.items(), (old heap).items(), records)
    and has_waiter_on_top(heap.items(), records)

  if heap.size > 2 * count {
    heap.retain(ticket => is_waiting(records, ticket), is_earlier)
  }

  pop_old_tickets(edit heap, records)
}

inline fn pop_old_tickets(edit heap: Heap<Ticket>, records: [CallRecord]) {
  proved require is_heap(heap.items(), is_earlier)
  claim is_swept(heap.items(), (old heap).items(), records)
    and has_waiter_on_top(heap.items(), records)

  while heap.peek() is some(top) and not is_waiting(records, top) { pop(edit heap) }
}

fn push(edit heap: Heap<Ticket>, ticket: Ticket) {
  proved require is_heap(heap.items(), is_earlier)
  claim has_gained(heap.items(), (old heap).items(), ticket)

  heap.push(ticket, is_earlier)
}

inline fn pop(edit heap: Heap<Ticket>) {
  proved require is_heap(heap.items(), is_earlier)
  claim is_heap(heap.items(), is_earlier)
  claim every each in (old heap).items() {
    each == (old heap).items()[0] or has_ticket(heap.items(), each.slot, each.number)
  }

  claim every each in heap.items() { (old heap).items().has(each) }

  heap.pop(is_earlier)
}
