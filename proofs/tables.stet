// The definitions and lemmas that the claims on the tables use.
part of tables

internal spec fn Tables.callers(self) -> [Caller] { @line.callers }

// How many later arrivals that conflict with a waiter have entered.
internal spec fn Tables.overtakes_of(self, waiter: Caller) -> Int {
  count_overtakes(@entries, @masks, waiter.operation, waiter.number)
}

spec fn count_overtakes(entries: [Caller], masks: Masks, operation: Operation, number: Int) -> Int {
  opaque

  entries.count(entry => entry.number > number and masks.clash(entry.operation, operation))
}

// Whether `rival` keeps arrival `number` out, if the two conflict.
internal spec fn Tables.holds_back(self, rival: Caller, number: Int) -> Bool {
  rival.standing is :inside
    or (rival.standing is :waiting
      and rival.number < number
      and @overtakes_of(rival) == @max_overtakes)
}

spec fn Tables.is_blocked_by_kind(self, kind: Int, number: Int) -> Bool {
  any rival in @callers() {
    @holds_back(rival, number) and @masks.clash_always(kind, rival.operation.kind)
  }
}

spec fn Tables.is_blocked_by_key(self, operation: Operation, number: Int) -> Bool {
  any rival in @callers() { @holds_back(rival, number) and @shares_key(operation, rival) }
}

spec fn Tables.shares_key(self, operation: Operation, caller: Caller) -> Bool {
  caller.operation.key == operation.key
    and @masks.clash_over_keys(operation.kind, caller.operation.kind)
}

internal spec fn Tables.is_blocked(self, operation: Operation, number: Int) -> Bool {
  @is_blocked_by_kind(operation.kind, number) or @is_blocked_by_key(operation, number)
}

internal spec fn Tables.may_enter(self, slot: Int) -> Bool {
  @callers().get(slot) is some(waiter)
    and waiter.standing is :waiting
    and not @is_blocked(waiter.operation, waiter.number)
}

internal spec fn Tables.has_clash_with(self, operation: Operation) -> Bool {
  any caller in @callers() {
    caller.standing is not :gone and @masks.clash(operation, caller.operation)
  }
}

// Whether everyone who has waited or entered arrived before `number`.
internal spec fn Tables.is_before(self, number: Int) -> Bool {
  @line.latest_waiter < number and every entry in @entries { entry.number < number }
}

internal spec fn Tables.has_no_clash(self) -> Bool {
  every a, one in @callers() {
    every b, other in @callers() {
      if a != b and one.standing is :inside and other.standing is :inside {
        not @masks.clash(one.operation, other.operation)
      }
    }
  }
}

// Whether each waiter is blocked, apart from those of some kinds.
internal spec fn Tables.blocks_waiters(self, except: Mask) -> Bool {
  every waiter in @callers() {
    if waiter.standing is :waiting {
      has_kind(except, waiter.operation.kind) or @is_blocked(waiter.operation, waiter.number)
    }
  }
}

// This is why a search may skip the waiters that are parked.
internal spec fn Tables.parks_only_the_blocked(self) -> Bool {
  every visitor in @line.visitors {
    if visitor.is_parked_front() { @is_blocked_by_key(visitor.operation(), visitor.number) }
  }
}

spec fn Tables.still_blocks(self, before: Tables) -> Bool {
  every operation: Operation {
    every number: Int {
      (if before.is_blocked_by_kind(operation.kind, number) {
        @is_blocked_by_kind(operation.kind, number)
      })
        and (if before.is_blocked_by_key(operation, number) {
          @is_blocked_by_key(operation, number)
        })
    }
  }
}

// Whether a step that removes nobody has left each wait with its reason.
internal spec fn Tables.keeps_reasons(self, before: Tables) -> Bool {
  (if before.parks_only_the_blocked() { @parks_only_the_blocked() }) and every except: Mask {
    if before.blocks_waiters(except) { @blocks_waiters(except) }
  }
}

// No two of the entries and the waiters have the same number.
internal spec fn Tables.has_unique_numbers(self) -> Bool {
  (every later, entry in @entries {
    every earlier in 0..later { @entries[earlier].number != entry.number }
  })
    and every slot, waiter in @callers() {
      if waiter.standing is :waiting {
        (every entry in @entries { entry.number != waiter.number })
          and every at, other in @callers() {
            if at != slot and other.standing is :waiting { other.number != waiter.number }
          }
      }
    }
}

// Whether all that has happened is that `caller` came to a free slot.
internal spec fn Tables.has_added(self, before: Tables, slot: Int, caller: Caller) -> Bool {
  if slot == before.callers().size {
    @callers() == before.callers() + [caller]
  } else {
    0 < slot < before.callers().size
      and before.callers()[slot].standing is :gone
      and @callers() == before.callers().with_item_at(slot, caller)
  }
}

// Whether all that has happened is that some waiters entered.
internal spec fn Tables.has_only_admitted(self, before: Tables) -> Bool {
  @callers().size == before.callers().size
    and before.entries.is_prefix_of(@entries)
    and (every slot, caller in @callers() {
      caller == before.callers()[slot]
        or (caller.has_entered(before.callers()[slot])
          and any entry in @entries { entry == caller })
    })
    and every at in before.entries.size..@entries.size {
      any slot, caller in @callers() {
        caller == @entries[at] and caller.has_entered(before.callers()[slot])
      }
    }
}

spec fn are_groups_of(groups: Groups, callers: [Caller]) -> Bool {
  every operation: Operation {
    groups.get(operation).holders == count_holders(callers, operation)
      and queue_of(operation).has_ends(callers, groups.get(operation).queue)
      and groups.get(operation).is_empty() == (groups.position_of(operation) is none)
  }
}

spec fn count_holders(callers: [Caller], operation: Operation) -> Int {
  callers.count(caller => caller.standing is :inside and caller.operation == operation)
}

proof fn one_more_entry(entries: [Caller], entry: Caller, masks: Masks) {
  claim every operation: Operation {
    every number: Int {
      count_overtakes(entries + [entry], masks, operation, number)
        == count_overtakes(entries, masks, operation, number)
          + Int(entry.number > number and masks.clash(entry.operation, operation))
    }
  }
}

// A group says whether any caller of its operation is here, and whether one holds an arrival back.
proof fn group_speaks_for_its_callers(tables: Tables, operation: Operation, number: Int) {
  spec group = tables.groups.get(operation)
  claim (tables.groups.position_of(operation) is not none) == any caller in tables.callers() {
    caller.operation == operation and caller.standing is not :gone
  }

  claim (group.holders > 0 or tables.line.has_protected_front(group.queue, number))
    == any rival in tables.callers() {
      rival.operation == operation and tables.holds_back(rival, number)
    }

  prove queue_of(operation).links(tables.callers(), nobody, group.queue.first)
  front = tables.callers()[group.queue.first]
  prove (group.holders > 0) == any caller in tables.callers() {
    caller.standing is :inside and caller.operation == operation
  }

  // Whoever overtakes a waiter overtakes those before it in its queue, so the front is the first
  // to be protected.
  prove every rival in tables.callers() {
    if rival.operation == operation and rival.standing is :waiting {
      group.queue.first != nobody
        and front.number <= rival.number
        and tables.overtakes_of(front) >= tables.overtakes_of(rival)
    }
  }
}

proof fn callers_are_counted(tables: Tables) {
  claim every caller in tables.callers() {
    if caller.standing is :waiting { has_kind(tables.line.waiting.mask, caller.operation.kind) }
  }

  claim every caller in tables.callers() {
    caller.standing is :gone or tables.groups.position_of(caller.operation) is not none
  }
}

// Only a departure unblocks anyone, since a protected waiter who enters blocks all that it did.
proof fn blocks_last(before: Tables, after: Tables) {
  require identical(before.masks, after.masks), before.max_overtakes == after.max_overtakes
  require before.entries.is_prefix_of(after.entries)
  require every slot, then in before.callers() {
    then.standing is :gone
      or (after.callers().get(slot) is some(now) and (now == then or now.has_entered(then)))
  }

  claim after.still_blocks(before)

  prove every caller in before.callers() {
    after.overtakes_of(caller) >= before.overtakes_of(caller)
  } by {
    overtakes_only_grow(
      before.entries, after.entries, before.masks, caller.operation, caller.number,
    )
  }
}

proof fn overtakes_only_grow(
  entries: [Caller],
  more: [Caller],
  masks: Masks,
  operation: Operation,
  number: Int,
) {
  require entries.is_prefix_of(more)
  claim count_overtakes(entries, masks, operation, number)
    <= count_overtakes(more, masks, operation, number)
}

// If its queue's front is parked, a waiter is blocked by whoever blocks that.
proof fn waiters_are_blocked_or_found(tables: Tables) {
  require tables.parks_only_the_blocked()
  claim every waiter in tables.callers() {
    if waiter.standing is :waiting {
      tables.is_blocked_by_key(waiter.operation, waiter.number)
        or any front in tables.line.visitors {
          front.kind == waiter.operation.kind
            and front.state is :unseen | :unparked
            and front.number <= waiter.number
        }
    }
  } by {
    first = tables.groups.get(waiter.operation).queue.first
    unfold queue_of(waiter.operation).links(tables.callers(), nobody, first)
    prove tables.line.visitors[first].is_waiting()
      and tables.line.visitors[first].number <= waiter.number
  }
}

proof fn parked_fronts_are_first(tables: Tables) {
  claim every slot, visitor in tables.line.visitors {
    if visitor.is_parked_front() {
      tables.groups.get(visitor.operation()).queue.first == slot
        and tables.groups.position_of(visitor.operation()) is not none
    }
  }
}
