// The lemmas that the scheduler's rules use.
part of scheduler

spec fn Scheduler.has_reason_to_wait(self, waiter: Ticket) -> Bool {
  any rival: Ticket { @clash(rival, waiter) and @holds_back(rival, waiter) }
}

proof fn rival_is_a_reason(scheduler: Scheduler, waiter: Ticket, rival: Ticket) {
  require scheduler.clash(rival, waiter), scheduler.holds_back(rival, waiter)
  claim scheduler.has_reason_to_wait(waiter)
}

proof fn blocked_part_is_a_reason(scheduler: Scheduler, waiter: Ticket, part: Operation) {
  spec hall = scheduler.hall

  require scheduler.party(waiter).parts.has(part), hall.is_blocked(part, waiter.number)

  claim scheduler.has_reason_to_wait(waiter)

  prove every slot, rival in hall.callers() {
    if hall.holds_back(rival, waiter.number) and hall.masks.clash(part, rival.operation) {
      scheduler.has_reason_to_wait(waiter)
    }
  } by {
    prove hall.masks.clash_any(scheduler.party(waiter).parts, [rival.operation])
    rival_is_a_reason(scheduler, waiter, Ticket { number: rival.number, slot: u32(slot) })
  }

  bundles_meet_a_single(hall.bundles.records, hall.masks, part)
  prove every number, record in hall.bundles.records {
    if (record.is_inside or (record.is_protected() and number < waiter.number))
        and hall.masks.clash_any(record.bundle.parts, [part]) {
      scheduler.has_reason_to_wait(waiter)
    }
  } by {
    rival_is_a_reason(scheduler, waiter, Ticket.of_bundle(number))
  }
}
