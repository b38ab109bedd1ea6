// Decides who of a hub's callers enters, and when. It's a plain value, with no locks and no waits.
// It knows nothing of the shards, whose guests it sees only when the hub brings them in.
//
// There's one rule. A caller enters as soon as it conflicts with no holder, and with no protected
// waiter that arrived before it. When several may, the urgent go first, and otherwise the oldest.
// Only a bundle can be urgent here.
part proofs/scheduler

import ./bundle { Bundle }
import ./bundle_line { bundles_meet_a_single }
import ./callers { Caller, Party, holder }
import ./groups { Operation, Slot }
import ./line { Standing, Ticket }
import ./lobby { Lobby, lobby_size }
import ./masks { Mask, Masks, bits_of, has_kind }
import ./hall { Hall }

// The fields that every call uses come first, so that they share cache lines.
internal type Scheduler {
  internal readonly clock: Int = 0,  // The next arrival's number.
  lobby: Lobby,
  internal readonly hall: Hall,
}
  // Every waiter is blocked, and no two holders conflict.
  claim @hall.blocks_waiters(except: 0) and @hall.parks_only_the_blocked()
  claim @hall.skips_only_the_blocked() and @hall.bundles.parking.next_look() is none
  claim @hall.has_no_clash()
  claim every a in 1..=lobby_size {
    every b in 1..=lobby_size {
      if a != b and @lobby.guest_in(a) is some(one) and @lobby.guest_in(b) is some(other) {
        not @hall.masks.clash(one.operation(), other.operation())
      }
    }
  }
  // Overtakes are counted in `entries`, which has each holder once, and nobody who is waiting.
  claim every caller in @hall.callers() {
    if caller.standing is :inside { @hall.has_entry(caller) }
  }
  claim every slot in 1..=lobby_size {
    if @lobby.guest_in(slot) is some(guest) {
      @hall.has_entry(holder(guest.operation(), guest.number))
    }
  }
  claim @hall.has_unique_numbers() and @hall.is_before(@clock)
  // The lobby's slots aren't in use in the hall, and its guests conflict with nobody there.
  claim every slot in 1..=lobby_size {
    if @lobby.is_vacant(slot) or @lobby.guest_in(slot) is not none {
      @hall.callers()[slot].standing is :gone
    }
  }
  claim every slot in 1..=lobby_size {
    if @lobby.guest_in(slot) is some(guest) {
      @hall.masks.is_kind(guest.kind)
        and not @hall.has_clash_with(guest.operation())
        and @hall.bundles.is_empty()
    }
  }
  claim every method {
    identical(@hall.masks, old @hall.masks) and @hall.max_overtakes == old @hall.max_overtakes
  }

// These rules of NOTES.md follow from those claims, among the callers at one hub. A ticket may be a
// single caller's or a bundle's.

// Rule 1: two callers that conflict are never inside together.
internal proof fn holders_are_compatible(scheduler: Scheduler, a: Ticket, b: Ticket) {
  require a != b, scheduler.standing(a) is :inside, scheduler.standing(b) is :inside
  claim not scheduler.clash(a, b)
}

// Rule 2: no waiter is overtaken more than the chosen number of times.
internal proof fn overtaking_is_limited(scheduler: Scheduler, waiter: Ticket) {
  require scheduler.standing(waiter) is :waiting
  claim scheduler.overtakes_of(waiter) <= scheduler.hall.max_overtakes
}

// Rule 3: nobody waits without a conflicting holder or an earlier protected waiter.
internal proof fn no_wait_is_needless(scheduler: Scheduler, waiter: Ticket) {
  require scheduler.standing(waiter) is :waiting
  claim any rival: Ticket {
    scheduler.clash(rival, waiter) and scheduler.holds_back(rival, waiter)
  }

  parts = scheduler.party(waiter).parts
  if waiter.is_bundle() {
    hall.waiting_bundle_is_blocked(scheduler.hall, waiter.number)
  }

  prove every part in parts {
    if scheduler.hall.is_blocked(part, waiter.number) { scheduler.has_reason_to_wait(waiter) }
  } by {
    blocked_part_is_a_reason(scheduler, waiter, part)
  }
}

// Rule 6: waiters can't keep each other out of an empty hub.
internal proof fn nobody_waits_at_an_empty_gate(scheduler: Scheduler, waiter: Ticket) {
  require scheduler.standing(waiter) is :waiting
  decreases waiter.number - Int.min_value()
  claim any other: Ticket { scheduler.standing(other) is :inside }

  no_wait_is_needless(scheduler, waiter)
  prove every earlier: Ticket {
    if scheduler.standing(earlier) is :waiting and earlier.number < waiter.number {
      any other: Ticket { scheduler.standing(other) is :inside }
    }
  } by {
    nobody_waits_at_an_empty_gate(scheduler, earlier)
  }
}

// The claims in this file are written in terms of these definitions.

spec fn Scheduler.slot_count(self) -> Int { @hall.callers().size }

// Who has a slot, whether in the lobby or in the hall.
internal spec fn Scheduler.caller(self, slot: Int) -> Caller {
  if @lobby.guest_in(slot) is some(guest) { return holder(guest.operation(), guest.number) }
  @hall.callers().get(slot)
    else Caller { number: 0, operation: Operation { kind: 0 }, standing: :gone }
}

internal spec fn Scheduler.party(self, ticket: Ticket) -> Party {
  if ticket.is_bundle() and @hall.bundles.records.get(ticket.number) is some(record) {
    return Party { number: ticket.number, parts: record.bundle.parts }
  }

  @caller(ticket.slot).party()
}

spec fn Scheduler.clash(self, a: Ticket, b: Ticket) -> Bool {
  @hall.masks.clash_any(@party(a).parts, @party(b).parts)
}

spec fn Scheduler.overtakes_of(self, waiter: Ticket) -> Int { @hall.overtakes_of(@party(waiter)) }

spec fn Scheduler.holds_back(self, rival: Ticket, waiter: Ticket) -> Bool {
  is_protected = @standing(rival) is :waiting and @overtakes_of(rival) == @hall.max_overtakes
  @standing(rival) is :inside or (is_protected and rival.number < waiter.number)
}

internal spec fn Scheduler.has_clash_with(self, operation: Operation) -> Bool {
  @hall.bundles.has_clash_with(@hall.masks, operation) or any slot in 0..@slot_count() {
    @caller(slot).standing is not :gone and @hall.masks.clash(operation, @caller(slot).operation)
  }
}

// Whether nobody here has a rival among these kinds, each of which has a bit of its own.
internal spec fn Scheduler.has_no_rival_in(self, kinds: Mask) -> Bool {
  (every _, record in @hall.bundles.records { record.bundle.has_no_rival_in(@hall.masks, kinds) })
    and every slot: Int {
      every kind in 0..64 {
        if @caller(slot).standing is not :gone and has_bit(kinds, kind) {
          not @hall.masks.clash_always(@caller(slot).operation.kind, kind)
        }
      }
    }
}

internal spec fn Scheduler.standing(self, ticket: Ticket) -> Standing {
  if ticket.is_bundle() { return @hall.bundles.standing(ticket.number) }
  if @caller(ticket.slot).number == ticket.number { @caller(ticket.slot).standing } else { :gone }
}

// Whether each single caller but one is as it was, or has entered.
internal spec fn Scheduler.keeps_other_singles(self, before: Scheduler, except: Ticket) -> Bool {
  every slot: Int {
    (slot == except.slot and before.standing(except) is not :gone)
      or @caller(slot) == before.caller(slot)
      or @caller(slot).has_entered(before.caller(slot))
  }
}

// Whether each bundle but one is as it was, or has entered with all of its parts.
internal spec fn Scheduler.keeps_other_bundles(self, before: Scheduler, except: Ticket) -> Bool {
  every number: Int {
    Ticket.of_bundle(number) == except
      or @hall.bundles.keeps(before.hall.bundles, number)
      or @hall.bundles.has_admitted(before.hall.bundles, number)
  }
}

spec fn Scheduler.records_only_the_admitted(self, before: Scheduler) -> Bool {
  before.hall.entries.is_prefix_of(@hall.entries)
    and every at in before.hall.entries.size..@hall.entries.size {
      @hall.has_admitted_bundle(before.hall, @hall.entries[at]) or any slot in 0..@slot_count() {
        @caller(slot).party() == @hall.entries[at]
          and @caller(slot).has_entered(before.caller(slot))
      }
    }
}

internal fn Scheduler.new(take masks: Masks, max_overtakes: Size) -> Scheduler {
  claim every slot: Int { result.caller(slot).standing is :gone }
  claim result.hall.entries.size == 0 and result.hall.bundles.is_empty()
  claim identical(result.hall.masks, masks) and result.hall.max_overtakes == max_overtakes

  Scheduler { lobby: Lobby.new(), hall: Hall.new(masks, max_overtakes) }
}

internal fn Scheduler.masks(self) -> read Masks { @hall.masks }

internal fn Scheduler.is_inside(self, ticket: Ticket) -> Bool {
  claim result == (@standing(ticket) is :inside)

  if ticket.is_bundle() { return @hall.bundles.standing(ticket.number) is :inside }
  @is_guest(ticket) or (@hall.line.has(ticket) and @hall.line.records[ticket.slot].state is :inside)
}

fn Scheduler.is_guest(self, ticket: Ticket) -> Bool { @lobby.has(ticket.slot, ticket.number) }

// The kinds that are inside or waiting.
internal fn Scheduler.present(self) -> Mask {
  claim every slot: Int {
    @caller(slot).standing is :gone or has_kind(result, @caller(slot).operation.kind)
  }

  claim every _, record in @hall.bundles.records {
    every part in record.bundle.parts { has_kind(result, part.kind) }
  }

  @lobby.kinds() | @hall.present() | @hall.bundles.present()
}

// Whether a local operation conflicts with anyone who is inside or waiting.
internal fn Scheduler.meets(self, operation: Operation) -> Bool {
  require operation.kind < @hall.masks.kind_count()
  claim if @hall.masks.local != 0 { result == @has_clash_with(operation) }

  @rival_guests(operation) != 0
    or @hall.meets(operation)
    or @hall.bundles.meets(@hall.masks, operation)
}

// Returns the places of the guests that an operation conflicts with.
inline fn Scheduler.rival_guests(self, operation: Operation) -> u8 {
  proved require @hall.masks.is_kind(operation.kind)
  claim every place in 0..lobby_size {
    has_bit(result, place)
      == (@lobby.guest_in(place + 1) is some(guest)
        and @hall.masks.clash(operation, guest.operation()))
  }

  @lobby.places_where(guest => @hall.masks.conflict(operation, guest.operation()))
}

// Admits an operation if it may enter, and otherwise puts it in line. Returns true if it entered.
internal fn Scheduler.arrive(edit self, operation: Operation) -> (Ticket, Bool) {
  require operation.kind < @hall.masks.kind_count()

  claim result.0.number == old @clock and @clock == old @clock + 1
  claim not result.0.is_bundle() and @hall.bundles.keeps_all(old @hall.bundles)
  claim result.1 or (old self).has_clash_with(operation)
  claim (old self).caller(result.0.slot).standing is :gone
  claim @caller(result.0.slot) == Caller {
    number: result.0.number,
    operation,
    standing: if result.1 { :inside } else { :waiting },
  }

  claim every slot: Int {
    slot == result.0.slot or @caller(slot) == (old self).caller(slot)
  }

  claim @hall.entries
    == if result.1 {
      old @hall.entries + [@caller(result.0.slot).party()]
    } else {
      old @hall.entries
    }

  number = @clock
  @clock += 1
  rivals = @rival_guests(operation)
  if rivals == 0 and @lobby.has_room() and @hall.is_apart_from(operation) {
    @hall.note_guest(proof_only(holder(operation, number)))
    return (Ticket { number, slot: @lobby.add(number, operation) }, true)
  }

  for place in bits_of(rivals) {
    invariant every slot: Int { @caller(slot) == (old self).caller(slot) }
    invariant every left in 0..64 {
      has_bit(_rest.left, left)
        == (@lobby.guest_in(left + 1) is some(guest)
          and @hall.masks.clash(operation, guest.operation()))
    }

    @move_to_hall(u32(place + 1))
  }

  (slot, has_entered) = @hall.arrive(operation, number)
  (Ticket { number, slot }, has_entered)
}

// The same, for a bundle.
internal fn Scheduler.arrive_bundle(edit self, take bundle: Bundle) -> (Ticket, Bool) {
  claim result.0 == Ticket.of_bundle(old @clock) and @clock == old @clock + 1
  claim (old self).standing(result.0) is :gone
  claim @hall.bundles.has_added(old @hall.bundles, old @clock, old bundle, result.1)
  claim every slot: Int { @caller(slot) == (old self).caller(slot) }
  claim @hall.entries
    == if result.1 { old @hall.entries + [@party(result.0)] } else { old @hall.entries }

  // The lobby isn't used while a bundle is here.
  for place in bits_of(@lobby.places_where(_ => true)) {
    invariant every left in 0..64 {
      has_bit(_rest.left, left) == (@lobby.guest_in(left + 1) is not none)
    }

    @move_to_hall(u32(place + 1))
  }

  number = @clock
  @clock += 1
  (Ticket.of_bundle(number), @hall.arrive_bundle(bundle, number))
}

fn Scheduler.move_to_hall(edit self, slot: Slot) {
  proved require @lobby.guest_in(slot) is not none
  claim every other: Int { @caller(other) == (old self).caller(other) }
  claim every other: Int {
    @lobby.guest_in(other) == if other == slot { none } else { (old @lobby).guest_in(other) }
  }

  guest = @lobby.move_out(slot)
  @hall.add_guest(slot, guest.operation(), guest.number)
}

// Removes a holder or a waiter, and calls `on_admit` for each waiter who enters as a result, in
// turn. Returns false, and does nothing, if the ticket has left already.
internal fn Scheduler.leave(edit self, ticket: Ticket, on_admit: fn(Ticket)) -> Bool {
  claim result == ((old self).standing(ticket) is not :gone) and @standing(ticket) is :gone
  claim if result { @caller(ticket.slot).standing is :gone }

  // Others only change by entering, and just those who do are added to `entries`.
  claim @keeps_other_singles(old self, ticket) and @keeps_other_bundles(old self, ticket)
  claim @records_only_the_admitted(old self)

  if ticket.is_bundle() { @leave_bundle(ticket, on_admit) } else { @leave_single(ticket, on_admit) }
}

inline fn Scheduler.leave_single(edit self, ticket: Ticket, on_admit: fn(Ticket)) -> Bool {
  proved require not ticket.is_bundle()
  claim result == ((old self).standing(ticket) is not :gone) and @standing(ticket) is :gone
  claim if result { @caller(ticket.slot).standing is :gone }
  claim @keeps_other_singles(old self, ticket) and @keeps_other_bundles(old self, ticket)
  claim @records_only_the_admitted(old self)

  if @is_guest(ticket) {
    @lobby.vacate(ticket.slot)
    return true
  }

  if not @hall.line.has(ticket) { return false }
  if ticket.slot <= lobby_size { @lobby.vacate(ticket.slot) }
  kinds = @hall.remove(ticket.slot)
  @hall.admit_waiters(kinds, on_admit)
  true
}

fn Scheduler.leave_bundle(edit self, ticket: Ticket, on_admit: fn(Ticket)) -> Bool {
  proved require ticket.is_bundle()
  claim result == ((old self).standing(ticket) is not :gone) and @standing(ticket) is :gone
  claim @keeps_other_singles(old self, ticket) and @keeps_other_bundles(old self, ticket)
  claim @records_only_the_admitted(old self)

  if @hall.bundles.standing(ticket.number) is :gone { return false }
  kinds = @hall.remove_bundle(ticket.number)
  @hall.admit_waiters(kinds, on_admit)
  true
}
