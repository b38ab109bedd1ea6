// What it means for a line's own records to be right.
part of line

spec fn CallRecord.caller(self) -> Caller {
  standing: Standing = if @is_waiting() {
    :waiting
  } else if @state is :inside {
    :inside
  } else {
    :gone
  }

  Caller { number: @number, operation: @operation(), standing }
}

// The free slots are a stack, whose top is the last of `free`.
spec fn is_free_list(free: [Slot], top: Slot, records: [CallRecord]) -> Bool {
  top == (free.last() else nobody)
    and (every at, slot in free {
      lobby_size < slot < records.size
        and records[slot].state is :gone
        and records[slot].in_lane.next == if at == 0 { nobody } else { free[at - 1] }
    })
    and every later in 0..free.size {
      every earlier in 0..later { free[earlier] != free[later] }
    }
}

spec fn Links.are_right(self, chain: Chain, callers: [Caller], slot: Int) -> Bool {
  chain.links(callers, @previous, slot) and chain.links(callers, slot, @next)
}

spec fn lanes_are_linked(records: [CallRecord], callers: [Caller]) -> Bool {
  records.size == callers.size and every slot, caller in callers {
    if caller.standing is :waiting {
      records[slot].in_lane.are_right(lane_of(caller.operation.kind), callers, slot)
    }
  }
}

spec fn queues_are_linked(records: [CallRecord], callers: [Caller]) -> Bool {
  records.size == callers.size and every slot, caller in callers {
    if caller.standing is :waiting {
      records[slot].in_queue.are_right(queue_of(caller.operation), callers, slot)
    }
  }
}

// A heap is in order, and an old ticket in it can't be taken for a waiter who comes later.
spec fn is_sound(tickets: [Ticket], slot_count: Int, latest_waiter: Int) -> Bool {
  is_heap(tickets, is_earlier)
    and every ticket in tickets { ticket.slot < slot_count and ticket.number <= latest_waiter }
}

spec fn Ticket.waiter(self, records: [CallRecord]) -> CallRecord? {
  if records.get(@slot) is some(record) and record.number == @number and record.is_waiting() {
    record
  } else {
    none
  }
}

spec fn has_ticket(tickets: [Ticket], slot: Int, number: Int) -> Bool {
  any ticket in tickets { ticket.slot == slot and ticket.number == number }
}

// Of those who are waiting, the tickets are just those of a kind's protected waiters.
spec fn are_the_protected(tickets: [Ticket], kind: Int, records: [CallRecord]) -> Bool {
  (every ticket in tickets {
    if ticket.waiter(records) is some(waiter) { waiter.kind == kind and waiter.is_protected() }
  })
    and every slot, record in records {
      if record.kind == kind and record.is_protected() { has_ticket(tickets, slot, record.number) }
    }
}

spec fn starts_at_a_waiter(tickets: [Ticket], kind: Int, records: [CallRecord]) -> Bool {
  tickets.size == 0 or any record in records {
    record.kind == kind and record.is_protected() and record.number == tickets[0].number
  }
}

spec fn has_waiter_on_top(tickets: [Ticket], records: [CallRecord]) -> Bool {
  tickets.size == 0 or tickets[0].waiter(records) is not none
}

// The tickets have all of a kind's unparked waiters, and no waiter that's unseen.
spec fn has_the_unparked(tickets: [Ticket], kind: Int, records: [CallRecord]) -> Bool {
  (every ticket in tickets {
    if ticket.waiter(records) is some(waiter) {
      waiter.kind == kind and waiter.state is not :unseen
    }
  })
    and every slot, record in records {
      if record.kind == kind and record.state is :unparked {
        has_ticket(tickets, slot, record.number)
      }
    }
}

spec fn is_first_unseen(first: Slot, kind: Int, records: [CallRecord]) -> Bool {
  first < records.size
    and (first == nobody or (records[first].kind == kind and records[first].state is :unseen))
    and every slot, record in records {
      if record.kind == kind and record.is_waiting() and slot != first {
        (record.state is :unseen) == (first != nobody and record.number > records[first].number)
      }
    }
}

// Whether `park` would take this waiter, and no other, out of the searches.
spec fn Lane.would_park(self, slot: Slot, record: CallRecord) -> Bool {
  if record.state is :unseen {
    @first_unseen == slot
  } else {
    @unparked.items().first() == Ticket { number: record.number, slot }
  }
}

// The heap has lost no waiter's ticket, and gained none at all.
spec fn is_swept(tickets: [Ticket], before: [Ticket], records: [CallRecord]) -> Bool {
  is_heap(tickets, is_earlier)
    and (every ticket in tickets { before.has(ticket) })
    and every ticket in before {
      ticket.waiter(records) is none or has_ticket(tickets, ticket.slot, ticket.number)
    }
}

spec fn Lane.has_right_heaps(self, kind: Int, records: [CallRecord], latest_waiter: Int) -> Bool {
  is_sound(@protected.items(), records.size, latest_waiter)
    and are_the_protected(@protected.items(), kind, records)
    and starts_at_a_waiter(@protected.items(), kind, records)
    and is_sound(@unparked.items(), records.size, latest_waiter)
    and has_the_unparked(@unparked.items(), kind, records)
}

// The heap has gained this ticket, and no other.
spec fn has_gained(tickets: [Ticket], before: [Ticket], ticket: Ticket) -> Bool {
  is_heap(tickets, is_earlier)
    and has_ticket(tickets, ticket.slot, ticket.number)
    and (every each in before { has_ticket(tickets, each.slot, each.number) })
    and (every each in tickets { each == ticket or before.has(each) })
    and (tickets[0] == ticket or tickets[0].number == before[0].number)
}

// Nothing but their links has changed about the records, apart from the one in `slot`.
spec fn are_only_relinked(now: [CallRecord], then: [CallRecord], slot: Slot) -> Bool {
  now.size == then.size and every other, record in then {
    other == slot
      or record == CallRecord { ..now[other], in_lane: record.in_lane, in_queue: record.in_queue }
  }
}

proof fn heaps_after_joining(
  before: Lane,
  lane: Lane,
  kind: Int,
  then: [CallRecord],
  now: [CallRecord],
  slot: Slot,
  latest_waiter: Int,
) {
  require before.has_right_heaps(kind, then, latest_waiter), then.size == now.size, slot < now.size
  require now[slot].state is :parked | :unseen,
    now[slot].number > latest_waiter,
    not then[slot].is_waiting()
  require are_only_relinked(now, then, slot)
  require lane.unparked.items() == before.unparked.items()
  require if now[slot].kind == kind and now[slot].is_protected() {
    has_gained(lane.protected.items(), before.protected.items(), Ticket {
      number: now[slot].number,
      slot,
    })
  } else {
    lane.protected.items() == before.protected.items()
  }

  claim lane.has_right_heaps(kind, now, now[slot].number)
}

proof fn heaps_after_leaving(
  before: Lane,
  lane: Lane,
  kind: Int,
  then: [CallRecord],
  now: [CallRecord],
  slot: Slot,
  latest_waiter: Int,
) {
  require before.has_right_heaps(kind, then, latest_waiter), are_only_relinked(now, then, slot)
  require slot < now.size, not now[slot].is_waiting()
  require lane.unparked.items() == before.unparked.items()
  require if then[slot].kind == kind and then[slot].is_protected() {
    is_swept(lane.protected.items(), before.protected.items(), now)
      and has_waiter_on_top(lane.protected.items(), now)
  } else {
    lane.protected.items() == before.protected.items()
  }

  claim lane.has_right_heaps(kind, now, latest_waiter)
}
