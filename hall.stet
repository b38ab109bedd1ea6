// A hub's *hall* has all of its callers who aren't in its lobby, inside or waiting, and finds who
// blocks whom among them. This file has the steps for a single call, and the loop that admits
// waiters. hall_bundles.stet has the steps for a bundle.
part hall_bundles, proofs/hall

import ./bundle { Bundle, chains_speak_for_parts, chains_speak_to_singles }
import ./bundle_line { BundleLine, BundleRecords, bundles_meet_a_single, keep_out }
import ./callers { Caller, Party, holder, with_standing }
import ./chains { Chain, chains_of, lane_of, queue_of }
import ./groups { Groups, Operation, Slot, nobody }
import ./line { Line, Ticket, CallRecord }
import ./lobby { lobby_size }
import ./masks { KindCounts, Mask, Masks, bit_of, clashes_are_mutual, has_kind, masks_combine }
import ./parking { Look, Spot }
import ./twins { Move }

// The fields that every call uses come first, so that they share cache lines.
internal type Hall {
  holders: KindCounts,
  groups: Groups,
  internal readonly line: Line,
  internal readonly masks: Masks,
  internal readonly max_overtakes: Size,
  internal readonly bundles: BundleLine = BundleLine.new(),

  // Everyone who has ever entered the hub, even by its lobby.
  internal readonly entries: ProofOnly<List<Party>> = proof_only([]),
}
  // The counts and the groups agree with the callers.
  claim @holders.counts.size == @masks.conflicts.size
    and @line.waiting.counts.size == @masks.conflicts.size
  claim every caller in @line.callers {
    caller.standing is :gone or @masks.is_kind(caller.operation.kind)
  }
  claim every kind, count in @holders.counts {
    count
      == @line.callers.count(caller => caller.standing is :inside and caller.operation.kind == kind)
  }
  claim are_groups_of(@groups, @line.callers)
  // A waiter's counter agrees with the entries.
  claim every slot, caller in @line.callers {
    if caller.standing is :waiting {
      @line.records[slot].overtakes_left
          + count_overtakes(@entries, @masks, [caller.operation], caller.number)
        == @max_overtakes
    }
  }
  claim are_counted(@bundles.records, @entries, @masks, @max_overtakes)
  // A bundle is in the entries just if it's inside, and then it conflicts with no other holder.
  claim are_recorded(@bundles.records, @entries, @line.callers)
  claim are_apart(@bundles.records, @line.callers, @masks)

// The earliest waiter that may enter. No kind outside `kinds` has one that may.
data Candidate { ticket: Ticket, kinds: Mask }

internal fn Hall.new(take masks: Masks, max_overtakes: Size) -> Hall {
  claim every caller in result.callers() { caller.standing is :gone }
  claim result.is_before(0) and result.entries.size == 0
  claim result.bundles.is_empty()
    and result.skips_only_the_blocked()
    and result.bundles.parking.next_look() is none
  claim identical(result.masks, masks) and result.max_overtakes == max_overtakes

  kind_count = masks.kind_count()
  Hall {
    holders: KindCounts.new(kind_count),
    groups: Groups.new(),
    line: Line.new(kind_count),
    masks,
    max_overtakes,
  }
}

// The kinds of the single callers that are inside or waiting.
internal fn Hall.present(self) -> Mask {
  claim every caller in @callers() {
    caller.standing is :gone or has_kind(result, caller.operation.kind)
  }

  claim @masks.conflicts.size > 64 or every kind in 0..64 {
    if has_bit(result, kind) {
      any caller in @callers() {
        caller.standing is not :gone and caller.operation.kind == kind
      }
    }
  }

  @holders.mask | @line.waiting.mask
}

// Whether a waiter for this operation isn't the only one with its key.
internal fn Hall.has_company(self, operation: Operation) -> Bool {
  @groups.with_key(operation.key).any(group => {
    group.kind != operation.kind or group.holders > 0 or group.queue.first != group.queue.last
  })
}

// Whether a local operation conflicts with a single caller who is inside or waiting.
internal fn Hall.meets(self, operation: Operation) -> Bool {
  claim if @masks.local != 0 { result == @has_clash_with(operation) }

  proof callers_are_counted(self)

  for other in @groups.with_key(operation.key) {
    invariant _rest.key == operation.key and identical(_rest.groups, @groups)
    invariant every caller in @callers() {
      if caller.standing is not :gone and @shares_key(operation, caller) {
        _rest.has(caller.operation.kind)
      }
    }

    proof group_speaks_for_its_callers(self, Operation { kind: other.kind, key: operation.key }, 0)
    if @masks.compare_keys(operation.kind, other.kind) { return true }
  }

  @masks.rivals(operation.kind) & @present() != 0
}

// A quick test, which is only true of an operation that conflicts with nobody.
internal inline fn Hall.is_apart_from(self, operation: Operation) -> Bool {
  claim if result { not @has_clash_with(operation) and @bundles.is_empty() }

  proof callers_are_counted(self)

  if not @bundles.is_empty() { return false }
  if @groups.is_empty() { return true }
  @masks.rivals(operation.kind) & @present() == 0 and not @groups.has_key(operation.key)
}

// Admits an operation if it may enter, and otherwise puts it in line. Returns true if it entered.
internal inline fn Hall.arrive(edit self, operation: Operation, number: Int) -> (Slot, Bool) {
  proved require @masks.is_kind(operation.kind) and @is_before(number)
  claim result.1 == not (old self).is_blocked(operation, number)
  claim result.1
    or (old self).has_clash_with(operation)
    or (old @bundles).has_clash_with(@masks, operation)
  claim result.0 > lobby_size and @has_added(old self, result.0, Caller {
    number,
    operation,
    standing: if result.1 { :inside } else { :waiting },
  })

  claim @keeps_reasons(old self)

  claim @entries
    == if result.1 { old @entries + [holder(operation, number).party()] } else { old @entries }
  claim @line.latest_waiter <= number
  claim @bundles.keeps_all(old @bundles)

  proof bundles_meet_a_single(@bundles.records, @masks, operation)
  by_kind = @blocks_kind(operation.kind, number)
  if by_kind or @blocks_key(operation, number) {
    return (@add_waiter(operation, number, not by_kind), false)
  }

  (@add_holder(operation, number), true)
}

inline fn Hall.add_waiter(
  edit self,
  operation: Operation,
  number: Int,
  is_blocked_by_key: Bool,
) -> Slot {
  proved require @masks.is_kind(operation.kind) and @is_before(number)
  proved require if is_blocked_by_key {
    @is_blocked_by_key(operation, number)
  } else {
    @is_blocked(operation, number)
  }

  claim result > lobby_size
    and @has_added(old self, result, Caller { number, operation, standing: :waiting })
  claim @line.latest_waiter == number
  claim @keeps_reasons(old self)

  slot = @line.add(number, operation)
  at = @groups.find_or_add(operation)
  var group = @groups.at(at)
  @line.start_waiting(slot, edit group.queue, @max_overtakes, is_blocked_by_key)
  @groups.set(at, group.holders, group.queue)
  proof chains.other_links_stay(old @line.callers, @line.callers, slot)
  prove count_overtakes(@entries, @masks, [operation], number) == 0
  proof blocks_last(old self, self)
  slot
}

inline fn Hall.add_holder(edit self, operation: Operation, number: Int) -> Slot {
  proved require @masks.is_kind(operation.kind) and not @is_blocked(operation, number)
  proved require not @bundles.records.has(number)
  claim result > lobby_size and @has_added(old self, result, holder(operation, number))
  claim @bundles.keeps_all(old @bundles)
  claim @entries == old @entries + [holder(operation, number).party()]
  claim @keeps_reasons(old self)

  @overtake(operation, number)
  _ = count_holder(edit @holders, edit @groups, operation)
  slot = @line.add(number, operation)
  proof apart_after_a_single(old self, @bundles, @line.callers, operation, number)
  proof chains.other_links_stay(old @line.callers, @line.callers, slot)
  proof blocks_last(old self, self)
  slot
}

// Adds one who has entered the lobby to `entries`, so in a build it does nothing.
internal inline fn Hall.note_guest(edit self, guest: ProofOnly<Caller>) {
  proved require not @has_clash_with(guest.operation) and @bundles.is_empty()
  claim @entries == old @entries + [guest.party()]
  claim @keeps_reasons(old self)

  proof one_more_entry(@entries, guest.party(), @masks)
  @entries = proof_only(@entries + [guest.party()])
  proof blocks_last(old self, self)
}

// Takes in a holder from the lobby, who keeps its slot.
internal fn Hall.add_guest(edit self, slot: Slot, operation: Operation, number: Int) {
  proved require 0 < slot <= lobby_size and @callers()[slot].standing is :gone
  proved require @bundles.is_empty()
  claim @has_added(old self, slot, holder(operation, number))
  claim @keeps_reasons(old self)

  _ = count_holder(edit @holders, edit @groups, operation)
  @line.put(slot, number, operation)
  proof chains.other_links_stay(old @line.callers, @line.callers, slot)
  proof blocks_last(old self, self)
}

// Admits each waiter who may enter, the urgent ones first and otherwise the oldest. Only single
// callers of the `freed` kinds may, and bundles that are due a look.
internal inline fn Hall.admit_waiters(edit self, freed: Mask, on_admit: fn(Ticket)) {
  proved require @parks_only_the_blocked() and @blocks_waiters(except: freed)
  proved require @has_no_clash() and @has_unique_numbers() and @skips_only_the_blocked()
  claim @parks_only_the_blocked() and @blocks_waiters(except: 0)
  claim @has_no_clash() and @has_unique_numbers() and @skips_only_the_blocked()
  claim @has_only_admitted(old self) and @bundles.parking.next_look() is none
  claim @bundles.is_empty() or not (old @bundles).is_empty()

  var kinds = freed
  while kinds != 0 or @bundles.parking.next_look() is not none {
    // A waiter who enters still keeps out all that it kept out before, so `kinds` only shrinks.
    invariant @parks_only_the_blocked() and @blocks_waiters(except: kinds)
    invariant @has_no_clash() and @has_unique_numbers() and @skips_only_the_blocked()
    invariant @has_only_admitted(old self)

    single = @find_candidate(kinds)
    kinds = single?.kinds else 0
    spec before = self
    proof urgent_waiters_go_first(self)
    if @bundles.parking.next_look() is some(Look { number, is_urgent })
        and (is_urgent or single is not some(candidate) or number < candidate.ticket.number) {
      if @look_at(number) { on_admit(Ticket.of_bundle(number)) }
    } else if single is some(candidate) {
      @admit(candidate.ticket.slot)
      on_admit(candidate.ticket)
    }

    proof admissions_add_up(old self, before, self)
  }
}

inline fn Hall.admit(edit self, slot: Slot) {
  proved require @may_enter(slot) and @blocks_the_urgent()
  claim @callers() == with_standing((old self).callers(), slot, :inside)
  claim @entries == old @entries + [@callers()[slot].party()]
  claim @has_only_admitted(old self)
  claim @bundles.keeps_all(old @bundles)
  claim @keeps_reasons(old self)
  claim if (old self).has_no_clash() { @has_no_clash() }
  claim if (old self).has_unique_numbers() { @has_unique_numbers() }

  (operation, number) = (@line.records[slot].operation(), @line.records[slot].number)
  @overtake(operation, number)
  at = count_holder(edit @holders, edit @groups, operation)
  var group = @groups.at(at)
  @line.stop_waiting(slot, edit group.queue)
  @groups.set(at, group.holders, group.queue)
  proof apart_after_a_single(old self, @bundles, @line.callers, operation, number)
  proof chains.other_links_stay(old @line.callers, @line.callers, slot)
  proof blocks_last(old self, self)
}

// Returns the position of the holder's group.
inline fn count_holder(edit holders: KindCounts, edit groups: Groups, operation: Operation) -> Int {
  claim operation.kind < holders.counts.size and holders.counts.size == old holders.counts.size
  claim every kind, count in holders.counts {
    count == (old holders).counts[kind] + Int(kind == operation.kind)
  }

  claim groups.position_of(operation) == result and groups.at(result) == groups.get(operation)
  claim every other: Operation {
    groups.get(other).holders == (old groups).get(other).holders + Int(other == operation)
      and groups.get(other).queue == (old groups).get(other).queue
      and (other == operation
        or (groups.position_of(other) is none) == ((old groups).position_of(other) is none))
  }

  holders.add(operation.kind)
  at = groups.find_or_add(operation)
  groups.set(at, groups.at(at).holders + 1, groups.at(at).queue)
  at
}

// Call it as arrival `number` enters. It counts an overtake for each waiter that's passed.
inline fn Hall.overtake(edit self, operation: Operation, number: Int) {
  proved require not @is_blocked(operation, number) and @bundles.standing(number) is not :waiting
  claim @bundles.keeps_all(old @bundles) and @bundles.outlasts(old @bundles)
  claim @entries == old @entries + [holder(operation, number).party()]
  claim every slot, before in old @line.records {
    @line.records[slot].is_parked_front() == before.is_parked_front()
  }

  proof bundles_meet_a_single(@bundles.records, @masks, operation)
  proof one_more_entry(@entries, holder(operation, number).party(), @masks)
  proof callers_are_counted(self)
  prove every record in @line.records {
    if record.is_waiting()
        and record.number < number
        and @masks.clash(operation, record.operation()) {
      record.overtakes_left > 0
    }
  }

  @entries = proof_only(@entries + [holder(operation, number).party()])

  if not @bundles.is_empty() { @bundles.overtake(@masks, chains_of(operation), number) }
  proof apart_after_a_single(old self, @bundles, @line.callers, operation, number)
  proof counted_after_an_entry(old self, @bundles, holder(operation, number).party())
  if @line.waiting.mask != 0 {
    @line.overtake_rivals(@masks, operation.kind, number)
    for other in @groups.with_key(operation.key) {
      invariant _rest.key == operation.key and identical(_rest.groups, @groups)
      invariant every slot, before in old @line.records {
        @line.records[slot].follows(
          before,
          before.is_waiting()
            and before.number < number
            and (@masks.clash_always(operation.kind, before.kind)
              or (@masks.clash(operation, before.operation()) and not _rest.has(before.kind))),
        )
      }

      if @masks.compare_keys(operation.kind, other.kind) {
        @line.overtake_queue(other.queue, number, proof_only(other.operation()))
      }
    }
  }
}

// Removes a holder or a waiter. Returns the kinds whose waiters it might have been keeping out.
internal inline fn Hall.remove(edit self, slot: Slot) -> Mask {
  proved require @parks_only_the_blocked() and @blocks_waiters(except: 0)
  proved require slot < @callers().size and @callers()[slot].standing is not :gone
  claim @callers() == with_standing((old self).callers(), slot, :gone)
  claim @parks_only_the_blocked() and @blocks_waiters(except: result)
  claim if (old self).skips_only_the_blocked() { @skips_only_the_blocked() }

  operation = @line.records[slot].operation()
  Freed { key, rivals } = @take_out(slot)
  @bundles.plan_looks(@masks, chains_of(operation))
  proof single_frees_only_its_clashes(old self, self, slot)
  proof callers_are_counted(self)
  if @line.waiting.mask == 0 { return 0 }
  kinds = if rivals { @masks.rivals(operation.kind) & @line.waiting.mask } else { 0 }
  proof clashes_are_mutual(@masks, operation.kind)
  proof masks_combine(@masks.rivals(operation.kind), @line.waiting.mask)

  prove every waiter in @callers() {
    if waiter.standing is :waiting and not @is_blocked(waiter.operation, waiter.number) {
      has_kind(kinds, waiter.operation.kind) or (key and @shares_key(operation, waiter))
    }
  }

  if not key { return kinds }
  clashes = @unpark_clashes(operation)
  proof masks_combine(kinds, clashes)
  kinds | clashes
}

// Whom a departure may have let go: those that it conflicted with over its key, and its rivals.
data Freed { key: Bool, rivals: Bool }

inline fn Hall.take_out(edit self, slot: Slot) -> Freed {
  proved require @parks_only_the_blocked()
  proved require slot < @callers().size and @callers()[slot].standing is not :gone
  claim @callers() == with_standing((old self).callers(), slot, :gone)
  spec leaver = (old self).callers()[slot]
  claim every waiter in @callers() {
    if (old self).is_blocked_by_kind(waiter.operation.kind, waiter.number) {
      @is_blocked_by_kind(waiter.operation.kind, waiter.number)
        or (result.rivals and @masks.clash_always(waiter.operation.kind, leaver.operation.kind))
    }
  }

  claim every waiter in @callers() {
    if (old self).is_blocked_by_key(waiter.operation, waiter.number) {
      @is_blocked_by_key(waiter.operation, waiter.number)
        or (result.key and @shares_key(waiter.operation, leaver))
    }
  }

  claim every record in @line.records {
    if record.is_parked_front() {
      (old self).is_blocked_by_key(record.operation(), record.number)
    }
  }

  operation = @line.records[slot].operation()
  proof group_speaks_for_its_callers(self, operation, 0)
  at = @groups.find(operation)
  was_protected = @line.records[slot].is_protected()
  var group = @groups.at(at), freed = Freed { key: was_protected, rivals: was_protected }
  if @line.records[slot].state is :inside {
    group.holders -= 1
    @holders.remove(operation.kind)
    freed = Freed { key: group.holders == 0, rivals: @holders.count(operation.kind) == 0 }
  } else {
    @line.stop_waiting(slot, edit group.queue)
  }

  @line.remove(slot)
  if group.is_empty() { @groups.remove(at) } else { @groups.set(at, group.holders, group.queue) }
  proof chains.other_links_stay(old @line.callers, @line.callers, slot)
  prove if leaver.standing is :inside and not freed.rivals {
    any other in @callers() {
      other.standing is :inside and other.operation.kind == operation.kind
    }
  }

  prove if leaver.standing is :inside and not freed.key {
    any other in @callers() { other.standing is :inside and other.operation == operation }
  }

  freed
}

// Unparks the front of each queue that conflicts with an operation over its key. Returns their
// kinds.
inline fn Hall.unpark_clashes(edit self, operation: Operation) -> Mask {
  claim every slot, before in old @line.records {
    if @line.records[slot].is_parked_front() {
      before.is_parked_front() and not @shares_key(operation, @callers()[slot])
    }
  }

  claim every waiter in @callers() {
    if waiter.standing is :waiting and @shares_key(operation, waiter) {
      has_kind(result, waiter.operation.kind)
    }
  }

  proof parked_fronts_are_first(self)
  proof callers_are_counted(self)

  var kinds: Mask = 0
  for other in @groups.with_key(operation.key) {
    invariant every slot, before in old @line.records {
      if @line.records[slot].is_parked_front() {
        before.is_parked_front()
          and (_rest.has(before.kind) or not @shares_key(operation, @callers()[slot]))
      }
    }

    invariant every waiter in @callers() {
      if waiter.standing is :waiting and @shares_key(operation, waiter) {
        _rest.has(waiter.operation.kind) or has_kind(kinds, waiter.operation.kind)
      }
    }

    proof unfold queue_of(Operation { kind: other.kind, key: operation.key })
      .links(@callers(), nobody, other.queue.first)
    if other.queue.first != nobody and @masks.compare_keys(operation.kind, other.kind) {
      @line.unpark(other.queue.first)
      kinds |= bit_of(other.kind)
    }
  }

  kinds
}

inline fn Hall.find_candidate(edit self, kinds: Mask) -> Candidate? {
  proved require @parks_only_the_blocked() and @blocks_waiters(except: kinds)
  claim if result is some(candidate) {
    @may_enter(candidate.ticket.slot)
      and @callers()[candidate.ticket.slot].number == candidate.ticket.number
  }

  claim @parks_only_the_blocked() and @blocks_waiters(except: result?.kinds else 0)
  claim if (old self).skips_only_the_blocked() { @skips_only_the_blocked() }

  var earliest = Ticket { number: 0, slot: nobody }, still_open: Mask = 0
  proof callers_are_counted(self)
  for kind in @masks.kinds_in(kinds & @line.waiting.mask) {
    invariant every waiter in @callers() {
      if waiter.standing is :waiting and not @is_blocked(waiter.operation, waiter.number) {
        _rest.has(waiter.operation.kind) or has_kind(still_open, waiter.operation.kind)
      }
    }

    invariant if still_open != 0 {
      @may_enter(earliest.slot) and @callers()[earliest.slot].number == earliest.number
    }

    slot = @first_to_enter(kind)
    if slot == nobody { continue }
    number = @line.records[slot].number
    if still_open == 0 or number < earliest.number { earliest = Ticket { number, slot } }
    still_open |= bit_of(kind)
  }

  if still_open == 0 { none } else { Candidate { ticket: earliest, kinds: still_open } }
}

// Returns the earliest waiter of a kind that may enter, and parks those before it.
inline fn Hall.first_to_enter(edit self, kind: Size) -> Slot {
  proved require @parks_only_the_blocked()
  claim result == nobody or @may_enter(result)
  claim @parks_only_the_blocked()
  claim if result == nobody {
    every waiter in @callers() {
      if waiter.standing is :waiting and waiter.operation.kind == kind {
        @is_blocked(waiter.operation, waiter.number)
      }
    }
  }

  loop {
    proof waiters_are_blocked_or_found(self)
    slot = @line.first_unparked(kind)
    if slot == nobody { return nobody }
    CallRecord { number, key, .. } = @line.records[slot]

    // Whatever blocks a waiter by its kind blocks every later one of that kind.
    if @blocks_kind(kind, number) { return nobody }
    @look_ahead(slot)
    if not @blocks_key(Operation { kind, key }, number) { return slot }
    @line.park(slot)
  }
}

// Other cores wrote the records of the waiters that come next, so this fetches them early.
inline fn Hall.look_ahead(self, slot: Slot) {
  if @line.records[slot].state is not :unseen { return }
  next = @line.records[@line.records[slot].in_lane.next]
  @groups.prefetch(next.key)
  @line.records.prefetch(next.in_lane.next)
}

// Whether arrival `number` is kept out whatever its key is.
inline fn Hall.blocks_kind(self, kind: Size, number: Int) -> Bool {
  claim result == @is_blocked_by_kind(kind, number)

  @holders.has_rival(@masks, kind)
    or @line.has_protected_rival(@masks, kind, number)
    or @bundles.blocks(@masks, lane_of(kind), number)
}

inline fn Hall.blocks_key(self, operation: Operation, number: Int) -> Bool {
  claim result == @is_blocked_by_key(operation, number)

  proof callers_are_counted(self)
  for other in @groups.with_key(operation.key) {
    invariant every rival in @callers() {
      if @holds_back(rival, number) and @shares_key(operation, rival) {
        _rest.has(rival.operation.kind)
      }
    }

    proof group_speaks_for_its_callers(
      self,
      Operation { kind: other.kind, key: operation.key },
      number,
    )
    if @masks.compare_keys(operation.kind, other.kind)
        and (other.holders > 0 or @line.has_protected_front(other.queue, number)) {
      return true
    }
  }

  @bundles.blocks(@masks, queue_of(operation), number)
}
