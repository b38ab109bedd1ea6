// Decides who enters a gate, and when. It's a plain value, with no locks and no waits.
//
// There's one rule. An operation enters as soon as it conflicts with no holder, and with no
// protected waiter that arrived before it.
import ./groups { Operation, Slot }
import ./line { Ticket, Visitor }
import ./lobby { Guest, Lobby, lobby_size }
import ./masks { Mask, Masks, bits_of }
import ./tables { Tables }

// The fields that every call uses come first, so that they share cache lines.
internal type Scheduler {
  internal readonly clock: Int = 0,  // The next arrival's number.
  lobby: Lobby,
  internal readonly tables: Tables,
}

internal fn Scheduler.new(take masks: Masks, max_overtakes: Size) -> Scheduler {
  Scheduler { lobby: Lobby.new(), tables: Tables.new(masks, max_overtakes) }
}

internal fn Scheduler.masks(self) -> read Masks { @tables.masks }

internal fn Scheduler.is_inside(self, ticket: Ticket) -> Bool {
  @is_guest(ticket)
    or (@tables.line.has(ticket) and @tables.line.visitors[ticket.slot].state is :inside)
}

fn Scheduler.is_guest(self, ticket: Ticket) -> Bool { @lobby.has(ticket.slot, ticket.number) }

// The kinds that are inside or waiting.
internal fn Scheduler.present(self) -> Mask { @lobby.kinds() | @tables.present() }

// Whether a local operation conflicts with anyone who is inside or waiting.
internal fn Scheduler.meets(self, operation: Operation) -> Bool {
  @rival_guests(operation) != 0 or @tables.meets(operation)
}

// Returns the places of the guests that an operation conflicts with.
inline fn Scheduler.rival_guests(self, operation: Operation) -> u8 {
  @lobby.places_where(guest => @tables.masks.conflict(operation, guest.operation()))
}

// Admits an operation if it may enter, and otherwise puts it in line. Returns true if it entered.
internal fn Scheduler.arrive(edit self, operation: Operation) -> (Ticket, Bool) {
  require operation.kind < @tables.masks.kind_count()

  tested claim @keeps_rules()

  number = @clock
  @clock += 1
  rivals = @rival_guests(operation)
  if rivals == 0 and @lobby.has_room() and @tables.is_apart_from(operation) {
    return (Ticket { number, slot: @lobby.add(number, operation) }, true)
  }

  for place in bits_of(rivals) { @move_to_tables(u32(place + 1)) }
  (slot, has_entered) = @tables.arrive(operation, number)
  (Ticket { number, slot }, has_entered)
}

fn Scheduler.move_to_tables(edit self, slot: Slot) {
  guest = @lobby.move_out(slot)
  @tables.add_guest(slot, guest.operation(), guest.number)
}

// Removes a holder or a waiter, and calls `on_admit` for each waiter who enters as a result, oldest
// first. Returns false, and does nothing, if the ticket has left already.
internal fn Scheduler.leave(edit self, ticket: Ticket, on_admit: fn(Ticket)) -> Bool {
  tested claim if old @tables.masks.kind_count() > 0 { @keeps_rules() }

  if @is_guest(ticket) {
    @lobby.vacate(ticket.slot)
    return true
  }

  if not @tables.line.has(ticket) { return false }
  if ticket.slot <= lobby_size { @lobby.vacate(ticket.slot) }

  // A waiter who enters still keeps out all that it kept out before, so `kinds` only shrinks.
  var kinds = @tables.remove(ticket.slot)
  while kinds != 0 and @tables.find_candidate(kinds) is some(candidate) {
    @tables.admit(candidate.ticket.slot)
    on_admit(candidate.ticket)
    kinds = candidate.kinds
  }

  true
}

// The claims above are written in terms of these definitions.

spec fn Scheduler.keeps_rules(self) -> Bool {
  @guests_meet_nobody() and @has_no_clash() and @has_no_needless_wait()
}

spec fn Scheduler.guests_meet_nobody(self) -> Bool {
  every slot in 1..=lobby_size {
    if @guest_in(slot) is some(guest) {
      (every other in @tables.line.visitors { other.state is :gone or not @clash(guest, other) })
        and every next in 1..=lobby_size {
          not (@guest_in(next) is some(other) and @clash(guest, other))
        }
    }
  }
}

spec fn Scheduler.guest_in(self, slot: Int) -> Visitor? {
  Guest { number, key, kind } = try @lobby.guest_in(u32(slot))
  Visitor { number, key, kind, state: :inside }
}

spec fn Scheduler.has_no_clash(self) -> Bool {
  every holder in @tables.line.visitors {
    if holder.state is :inside {
      not any rival in @tables.line.visitors { rival.state is :inside and @clash(holder, rival) }
    }
  }
}

spec fn Scheduler.has_no_needless_wait(self) -> Bool {
  every waiter in @tables.line.visitors {
    if waiter.is_waiting() {
      any rival in @tables.line.visitors { @keeps_out(rival, waiter) }
    }
  }
}

spec fn Scheduler.keeps_out(self, rival: Visitor, waiter: Visitor) -> Bool {
  (rival.state is :inside or (rival.number < waiter.number and rival.is_protected()))
    and @clash(rival, waiter)
}

spec fn Scheduler.clash(self, a: Visitor, b: Visitor) -> Bool {
  row = @tables.masks.conflicts[a.kind]
  a.number != b.number
    and ((a.key == b.key and row.on_same_key.has(b.kind)) or row.on_any_key.has(b.kind))
}
