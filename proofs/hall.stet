// The definitions and lemmas that the claims on the hall use.
part of hall

internal spec fn Hall.callers(self) -> [Caller] { @line.callers }

internal spec fn Hall.has_entry(self, caller: Caller) -> Bool {
  any entry in @entries { entry == caller.party() }
}

// How many later arrivals that conflict with a waiter have entered.
internal spec fn Hall.overtakes_of(self, waiter: Party) -> Int {
  count_overtakes(@entries, @masks, waiter.parts, waiter.number)
}

spec fn count_overtakes(entries: [Party], masks: Masks, parts: [Operation], number: Int) -> Int {
  opaque

  entries.count(entry => entry.number > number and masks.clash_any(entry.parts, parts))
}

// Whether `rival` keeps arrival `number` out, if the two conflict.
internal spec fn Hall.holds_back(self, rival: Caller, number: Int) -> Bool {
  rival.standing is :inside
    or (rival.standing is :waiting
      and rival.number < number
      and @overtakes_of(rival.party()) == @max_overtakes)
}

spec fn Hall.is_blocked_by_kind(self, kind: Size, number: Int) -> Bool {
  keep_out(@bundles.records, @masks, lane_of(kind), number) or any rival in @callers() {
    @holds_back(rival, number) and @masks.clash_always(kind, rival.operation.kind)
  }
}

spec fn Hall.is_blocked_by_key(self, operation: Operation, number: Int) -> Bool {
  keep_out(@bundles.records, @masks, queue_of(operation), number)
    or any rival in @callers() { @holds_back(rival, number) and @shares_key(operation, rival) }
}

spec fn Hall.shares_key(self, operation: Operation, caller: Caller) -> Bool {
  caller.operation.key == operation.key
    and @masks.clash_over_keys(operation.kind, caller.operation.kind)
}

internal spec fn Hall.is_blocked(self, operation: Operation, number: Int) -> Bool {
  @is_blocked_by_kind(operation.kind, number) or @is_blocked_by_key(operation, number)
}

spec fn Hall.is_blocked_at(self, chain: Chain, number: Int) -> Bool {
  if chain.key is some(key) {
    @is_blocked_by_key(Operation { kind: chain.kind, key }, number)
  } else {
    @is_blocked_by_kind(chain.kind, number)
  }
}

internal spec fn Hall.may_enter(self, slot: Int) -> Bool {
  @callers().get(slot) is some(waiter)
    and waiter.standing is :waiting
    and not @is_blocked(waiter.operation, waiter.number)
}

internal spec fn Hall.has_clash_with(self, operation: Operation) -> Bool {
  any caller in @callers() {
    caller.standing is not :gone and @masks.clash(operation, caller.operation)
  }
}

// Whether everyone who has waited or entered arrived before `number`.
internal spec fn Hall.is_before(self, number: Int) -> Bool {
  @line.latest_waiter < number
    and (every earlier, _ in @bundles.records { earlier < number })
    and every entry in @entries { entry.number < number }
}

internal spec fn Hall.has_no_clash(self) -> Bool {
  every a, one in @callers() {
    every b, other in @callers() {
      if a != b and one.standing is :inside and other.standing is :inside {
        not @masks.clash(one.operation, other.operation)
      }
    }
  }
}

// Whether each waiter is blocked, apart from those of some kinds.
internal spec fn Hall.blocks_waiters(self, except: Mask) -> Bool {
  every waiter in @callers() {
    if waiter.standing is :waiting {
      has_kind(except, waiter.operation.kind) or @is_blocked(waiter.operation, waiter.number)
    }
  }
}

// Whether each urgent waiter is blocked. An ordinary waiter is only admitted if so.
spec fn Hall.blocks_the_urgent(self) -> Bool {
  opaque

  every number, record in @bundles.records {
    if record.bundle.is_urgent and not record.is_inside {
      any part in record.bundle.parts { @is_blocked(part, number) }
    }
  }
}

// Whether admitting this bundle would pass over no urgent waiter in favor of an ordinary one.
spec fn Hall.is_turn_of(self, number: Int) -> Bool {
  @bundles.records.get(number) is not some(record)
    or record.is_inside
    or record.bundle.is_urgent
    or @blocks_the_urgent()
}

// This is why a search may skip the waiters that are parked.
internal spec fn Hall.parks_only_the_blocked(self) -> Bool {
  every record in @line.records {
    if record.is_parked_front() { @is_blocked_by_key(record.operation(), record.number) }
  }
}

// The same, for bundles.
internal spec fn Hall.skips_only_the_blocked(self) -> Bool {
  opaque

  every chain: Chain {
    every number: Int {
      if @bundles.parking.skips(chain, number) { @is_blocked_at(chain, number) }
    }
  }
}

spec fn Hall.still_blocks(self, before: Hall) -> Bool {
  every operation: Operation {
    every number: Int {
      (if before.is_blocked_by_kind(operation.kind, number) {
        @is_blocked_by_kind(operation.kind, number)
      })
        and (if before.is_blocked_by_key(operation, number) {
          @is_blocked_by_key(operation, number)
        })
    }
  }
}

// Whether a step that removes nobody has left each wait with its reason.
internal spec fn Hall.keeps_reasons(self, before: Hall) -> Bool {
  (if before.parks_only_the_blocked() { @parks_only_the_blocked() })
    and (if before.skips_only_the_blocked() { @skips_only_the_blocked() })
    and every except: Mask {
      if before.blocks_waiters(except) { @blocks_waiters(except) }
    }
}

// No two of the entries and the waiters have the same number.
internal spec fn Hall.has_unique_numbers(self) -> Bool {
  (every later, entry in @entries {
    every earlier in 0..later { @entries[earlier].number != entry.number }
  })
    and every slot, waiter in @callers() {
      if waiter.standing is :waiting {
        (every entry in @entries { entry.number != waiter.number })
          and every at, other in @callers() {
            if at != slot and other.standing is :waiting { other.number != waiter.number }
          }
      }
    }
}

// Whether all that has happened is that `caller` came to a free slot.
internal spec fn Hall.has_added(self, before: Hall, slot: Int, caller: Caller) -> Bool {
  if slot == before.callers().size {
    @callers() == before.callers() + [caller]
  } else {
    0 < slot < before.callers().size
      and before.callers()[slot].standing is :gone
      and @callers() == before.callers().with_item_at(slot, caller)
  }
}

// Whether all that has happened is that some waiters entered.
internal spec fn Hall.has_only_admitted(self, before: Hall) -> Bool {
  @callers().size == before.callers().size
    and before.entries.is_prefix_of(@entries)
    and (every slot, caller in @callers() {
      caller == before.callers()[slot]
        or (caller.has_entered(before.callers()[slot]) and @has_entry(caller))
    })
    and (every number: Int {
      @bundles.keeps(before.bundles, number) or @bundles.has_admitted(before.bundles, number)
    })
    and every at in before.entries.size..@entries.size {
      @has_admitted_bundle(before, @entries[at]) or any slot, caller in @callers() {
        caller.party() == @entries[at] and caller.has_entered(before.callers()[slot])
      }
    }
}

internal spec fn Hall.has_admitted_bundle(self, before: Hall, entry: Party) -> Bool {
  any number, record in @bundles.records {
    @bundles.has_admitted(before.bundles, number)
      and entry == Party { number, parts: record.bundle.parts }
  }
}

// Whether no entry and no single waiter has this number.
spec fn is_unused(number: Int, entries: [Party], callers: [Caller]) -> Bool {
  (every entry in entries { entry.number != number })
    and every caller in callers { caller.standing is not :waiting or caller.number != number }
}

spec fn are_counted(
  records: BundleRecords,
  entries: [Party],
  masks: Masks,
  max_overtakes: Int,
) -> Bool {
  opaque

  every number, record in records {
    record.is_inside
      or record.overtakes_left + count_overtakes(entries, masks, record.bundle.parts, number)
        == max_overtakes
  }
}

spec fn are_recorded(records: BundleRecords, entries: [Party], callers: [Caller]) -> Bool {
  opaque

  every number, record in records {
    if record.is_inside {
      any entry in entries {
        entry.number == number and entry.parts == record.bundle.parts
      }
    } else {
      is_unused(number, entries, callers)
    }
  }
}

spec fn are_apart(records: BundleRecords, callers: [Caller], masks: Masks) -> Bool {
  opaque

  every number, record in records {
    if record.is_inside { is_apart(record.bundle, number, records, callers, masks) }
  }
}

// Whether a bundle conflicts with no other holder.
spec fn is_apart(
  bundle: Bundle,
  number: Int,
  records: BundleRecords,
  callers: [Caller],
  masks: Masks,
) -> Bool {
  (every caller in callers {
    if caller.standing is :inside { not masks.clash_any(bundle.parts, [caller.operation]) }
  })
    and every other, record in records {
      if other != number and record.is_inside {
        not masks.clash_any(bundle.parts, record.bundle.parts)
      }
    }
}

// Whether no single waiter that a bundle would pass is protected.
spec fn Hall.may_overtake(self, bundle: Bundle, number: Int) -> Bool {
  every record in @line.records {
    if record.is_protected() and record.number < number {
      not @masks.clash_any(bundle.parts, [record.operation()])
    }
  }
}

spec fn Hall.has_waiter_in(self, chain: Chain) -> Bool {
  any waiter in @callers() {
    waiter.standing is :waiting
      and (chain == lane_of(waiter.operation.kind) or chain == queue_of(waiter.operation))
  }
}

spec fn is_in(operation: Operation, chains: Set<Chain>) -> Bool {
  chains.has(lane_of(operation.kind)) or chains.has(queue_of(operation))
}

spec fn is_passed(record: CallRecord, chains: Set<Chain>, number: Int) -> Bool {
  record.is_waiting() and record.number < number and is_in(record.operation(), chains)
}

proof fn unblocked_is_apart(hall: Hall, bundle: Bundle, number: Int) {
  require every chain in bundle.chains { not hall.is_blocked_at(chain, number) }
  claim is_apart(bundle, number, hall.bundles.records, hall.callers(), hall.masks)
  claim hall.may_overtake(bundle, number)

  prove every _, record in hall.bundles.records {
    if record.is_inside { not hall.masks.clash_any(record.bundle.parts, bundle.parts) }
  } by {
    chains_speak_for_parts(hall.masks, record.bundle.chains, record.bundle.parts, bundle)
  }

  prove every part in bundle.parts { not hall.is_blocked(part, number) }
  prove every slot, record in hall.line.records {
    if record.is_protected() and record.number < number {
      every part in bundle.parts { not hall.masks.clash(part, record.operation()) }
    }
  } by {
    prove hall.holds_back(hall.callers()[slot], number)
  }
}

spec fn are_groups_of(groups: Groups, callers: [Caller]) -> Bool {
  every operation: Operation {
    groups.get(operation).holders == count_holders(callers, operation)
      and queue_of(operation).has_ends(callers, groups.get(operation).queue)
      and groups.get(operation).is_empty() == (groups.position_of(operation) is none)
  }
}

spec fn count_holders(callers: [Caller], operation: Operation) -> Int {
  callers.count(caller => caller.standing is :inside and caller.operation == operation)
}

proof fn one_more_entry(entries: [Party], entry: Party, masks: Masks) {
  claim every waiter: Party {
    count_overtakes(entries + [entry], masks, waiter.parts, waiter.number)
      == count_overtakes(entries, masks, waiter.parts, waiter.number)
        + Int(entry.number > waiter.number and masks.clash_any(entry.parts, waiter.parts))
  }
}

// A group says whether any caller of its operation is here, and whether one holds an arrival back.
proof fn group_speaks_for_its_callers(hall: Hall, operation: Operation, number: Int) {
  spec group = hall.groups.get(operation)
  claim (hall.groups.position_of(operation) is not none) == any caller in hall.callers() {
    caller.operation == operation and caller.standing is not :gone
  }

  claim (group.holders > 0 or hall.line.has_protected_front(group.queue, number))
    == any rival in hall.callers() {
      rival.operation == operation and hall.holds_back(rival, number)
    }

  prove queue_of(operation).links(hall.callers(), nobody, group.queue.first)
  front = hall.callers()[group.queue.first]
  prove (group.holders > 0)
    == any caller in hall.callers() { caller.standing is :inside and caller.operation == operation }

  // Whoever overtakes a waiter overtakes those before it in its queue, so the front is the first
  // to be protected.
  prove every rival in hall.callers() {
    if rival.operation == operation and rival.standing is :waiting {
      group.queue.first != nobody
        and front.number <= rival.number
        and hall.overtakes_of(front.party()) >= hall.overtakes_of(rival.party())
    }
  }
}

proof fn callers_are_counted(hall: Hall) {
  claim every caller in hall.callers() {
    if caller.standing is :waiting { has_kind(hall.line.waiting.mask, caller.operation.kind) }
  }

  claim every caller in hall.callers() {
    caller.standing is :gone or hall.groups.position_of(caller.operation) is not none
  }
}

// Only a departure unblocks anyone, since a protected waiter who enters blocks all that it did.
proof fn blocks_last(before: Hall, after: Hall) {
  require identical(before.masks, after.masks), before.max_overtakes == after.max_overtakes
  require before.entries.is_prefix_of(after.entries), after.bundles.outlasts(before.bundles)
  require every slot, then in before.callers() {
    then.standing is :gone
      or (after.callers().get(slot) is some(now) and (now == then or now.has_entered(then)))
  }

  claim after.still_blocks(before)
  claim if before.skips_only_the_blocked()
      and after.bundles.parking.skips_no_more(before.bundles.parking) {
    after.skips_only_the_blocked()
  }

  prove every caller in before.callers() {
    after.overtakes_of(caller.party()) >= before.overtakes_of(caller.party())
  } by {
    overtakes_only_grow(
      before.entries,
      after.entries,
      before.masks,
      [caller.operation],
      caller.number,
    )
  }
}

proof fn overtakes_only_grow(
  entries: [Party],
  more: [Party],
  masks: Masks,
  parts: [Operation],
  number: Int,
) {
  require entries.is_prefix_of(more)
  claim count_overtakes(entries, masks, parts, number)
    <= count_overtakes(more, masks, parts, number)
}

// If its queue's front is parked, a waiter is blocked by whoever blocks that.
proof fn waiters_are_blocked_or_found(hall: Hall) {
  require hall.parks_only_the_blocked()
  claim every waiter in hall.callers() {
    if waiter.standing is :waiting {
      hall.is_blocked_by_key(waiter.operation, waiter.number) or any front in hall.line.records {
        front.kind == waiter.operation.kind
          and front.state is :unseen | :unparked
          and front.number <= waiter.number
      }
    }
  } by {
    first = hall.groups.get(waiter.operation).queue.first
    unfold queue_of(waiter.operation).links(hall.callers(), nobody, first)
    prove hall.line.records[first].is_waiting() and hall.line.records[first].number <= waiter.number
  }
}

proof fn parked_fronts_are_first(hall: Hall) {
  claim every slot, record in hall.line.records {
    if record.is_parked_front() {
      hall.groups.get(record.operation()).queue.first == slot
        and hall.groups.position_of(record.operation()) is not none
    }
  }
}

proof fn single_frees_only_its_clashes(before: Hall, after: Hall, slot: Slot) {
  require identical(before.masks, after.masks), before.max_overtakes == after.max_overtakes
  require identical(before.entries, after.entries),
    identical(before.bundles.records, after.bundles.records)
  require slot < before.callers().size,
    after.callers() == with_standing(before.callers(), slot, :gone)
  require after.bundles.parking.skips_no_more(before.bundles.parking)
  require every chain: Chain {
    if before.masks.reaches(chains_of(before.callers()[slot].operation), chain) {
      after.bundles.parking.skips_none_at(chain)
    }
  }

  claim if before.skips_only_the_blocked() { after.skips_only_the_blocked() }
}

proof fn bundle_frees_only_its_clashes(before: Hall, after: Hall, leaver: Int) {
  require before.bundles.records.has(leaver), after.bundles.differs_only_at(before.bundles, leaver)
  claim every chain: Chain {
    every number: Int {
      if keep_out(before.bundles.records, before.masks, chain, number) {
        keep_out(after.bundles.records, before.masks, chain, number)
          or before.masks.reaches(before.bundles.get(leaver).chains, chain)
      }
    }
  }
}

proof fn apart_after_a_bundle(
  before: BundleLine,
  after: BundleLine,
  callers: [Caller],
  masks: Masks,
  number: Int,
  bundle: Bundle,
) {
  require are_apart(before.records, callers, masks),
    is_apart(bundle, number, before.records, callers, masks)
  require after.has_added(before, number, bundle, true)
  claim are_apart(after.records, callers, masks)
}

// It's for a step after which the only new holder is one of this operation.
proof fn apart_after_a_single(
  before: Hall,
  after: BundleLine,
  callers: [Caller],
  operation: Operation,
  number: Int,
) {
  require not before.is_blocked(operation, number), after.keeps_all(before.bundles)
  require every slot, caller in callers {
    if caller.standing is :inside {
      caller.operation == operation or before.callers().get(slot) == caller
    }
  }

  claim are_apart(after.records, callers, before.masks)

  bundles_meet_a_single(before.bundles.records, before.masks, operation)
  prove every _, record in before.bundles.records {
    if record.is_inside { not before.masks.clash_any(record.bundle.parts, [operation]) }
  }
}

proof fn counted_after_an_entry(before: Hall, after: BundleLine, entry: Party) {
  require after.keeps_all(before.bundles)
  require every waiter, then in before.bundles.records {
    is_passed = not then.is_inside
      and waiter < entry.number
      and before.masks.clash_any(then.bundle.parts, entry.parts)
    after.records[waiter].overtakes_left == then.overtakes_left - Int(is_passed)
  }

  claim are_counted(after.records, before.entries + [entry], before.masks, before.max_overtakes)
}

internal proof fn waiting_bundle_is_blocked(hall: Hall, number: Int) {
  require hall.skips_only_the_blocked(), hall.bundles.standing(number) is :waiting
  require hall.bundles.parking.next_look() is not some(look)
    or (hall.bundles.get(number).is_urgent and not look.is_urgent)
  claim any part in hall.bundles.get(number).parts { hall.is_blocked(part, number) }

  bundle_line.someone_is_parked_for(hall.bundles, number)
  prove every earlier, spot in hall.bundles.parking.spots {
    if spot.is_urgent == hall.bundles.get(number).is_urgent {
      hall.bundles.parking.skips(spot.chain, earlier) and hall.is_blocked_at(spot.chain, earlier)
    }
  }

  prove any chain in hall.bundles.get(number).chains { hall.is_blocked_at(chain, number) }
}

proof fn urgent_waiters_go_first(hall: Hall) {
  require hall.skips_only_the_blocked()
  claim if hall.bundles.parking.next_look() is some(look) and look.is_urgent {
    hall.is_turn_of(look.number)
  } else {
    hall.blocks_the_urgent()
  }

  if hall.bundles.parking.next_look() is not some(look) or not look.is_urgent {
    prove every number, record in hall.bundles.records {
      if record.bundle.is_urgent and not record.is_inside {
        any part in record.bundle.parts { hall.is_blocked(part, number) }
      }
    } by {
      waiting_bundle_is_blocked(hall, number)
    }
  }
}

proof fn admissions_add_up(first: Hall, second: Hall, third: Hall) {
  require second.has_only_admitted(first), third.has_only_admitted(second)
  claim third.has_only_admitted(first)

  prove every entry in second.entries {
    if second.has_admitted_bundle(first, entry) { third.has_admitted_bundle(first, entry) }
  }

  prove every entry in third.entries {
    if third.has_admitted_bundle(second, entry) { third.has_admitted_bundle(first, entry) }
  }
}
