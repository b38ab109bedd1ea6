// A *shard* admits local operations on its share of the keys, under a lock of its own, for as long
// as nothing conflicts. It *forwards* any other arrival to the gate's hub, which has all the
// waiters.
//
// So that the hub can decide exactly, two things hold while a caller is there:
// - The shard admits nobody who conflicts with it. It remembers each call that it has forwarded, a
//   bundle's part closes its key's whole *bucket*, and a wide caller has its rivals' kinds
//   recalled.
// - The guests that it conflicts with are *exported*, which means that they're in every report.
import ./forwarded { Bearer, Forwarded, Pass }
import ./groups { Operation }
import ./line { Ticket }
import ./lobby { Guest, Lobby, lobby_size }
import ./masks { Mask, bit_of, bits_of, has_kind }

// More shards means fewer threads meeting at one, and more calls for a recall.
const shard_bits = 6
const bucket_bits = 4
internal const shard_count = 1 << shard_bits
internal const bucket_count = 1 << bucket_bits  // In each shard.

// It has a bit for each shard.
internal type ShardSet = u64

internal const all_shards: ShardSet = u64.max_value() >> (64 - shard_count)

// Multiplying by 2^64 over the golden ratio sends neighboring keys to different shards.
fn top_bits(key: Int, count: Int) -> Int {
  Int((u64.wrap(key) *% 0x9e37_79b9_7f4a_7c15) >> (64 - count))
}

internal fn shard_of(key: Int) -> Int { top_bits(key, shard_bits) }

internal fn bucket_of(key: Int) -> u8 { u8(top_bits(key, shard_bits + bucket_bits) % bucket_count) }

// The kinds that the hub has lent to its shards. Terms with a higher `epoch` replace earlier ones.
internal data Terms { epoch: Int, kinds: Mask }

// A shard's exported guests. A report with a higher `version` replaces earlier ones.
internal data Report { shard: Int, version: Int, guests: List<Guest> }

// The fields that every call writes come first, so that they share a cache line.
internal type Shard {
  lent: Mask = 0,
  clock: Int = 0,
  exported: u8 = 0,  // It has a bit for each place in the lobby.
  lobby: Lobby,
  forwarded: Forwarded = Forwarded.new(),
  epoch: Int = -1,
  version: Int = 0,
  counted: Int = 0,  // The clock at the last `take_admissions`.
}
  claim every slot in 1..=lobby_size {
    if @exports(slot) { @lobby.guest_in(slot) is not none }
  }
  // It has room unless it's full, and never gives a number twice.
  claim every slot in 1..=lobby_size {
    if @lobby.guest_in(slot) is some(guest) {
      guest.number < @clock
    } else {
      @lobby.is_vacant(slot)
    }
  }
  claim every method {
    @clock >= old @clock and @forwarded.next_pass >= old @forwarded.next_pass
  }
  // Only new terms change what it's been lent, and only a release makes it forget a forwarded
  // caller.
  claim every method except [accept] { @lent == old @lent and @epoch == old @epoch }
  claim every method except [release] {
    every pass, bearer in old @forwarded.bearers { @bearer_of(pass) == bearer }
  }
  // A recall misses no guest.
  claim every slot in 1..=lobby_size {
    if @lobby.guest_in(slot) is some(guest) { has_kind(@lent, guest.kind) or @exports(slot) }
  }
  // Two reports with one version have the same guests, and the later of two has a higher one.
  claim every method {
    @version > old @version
      or (@version == old @version and every slot in 1..=lobby_size {
        @exported_guest(slot) == (old self).exported_guest(slot)
      })
  }
  // A guest stays until it leaves, and once it's exported, it stays exported.
  claim every method except [leave] {
    every slot in 1..=lobby_size { @keeps(old self, slot) }
  }

spec fn Shard.bearer_of(self, pass: Pass) -> Bearer? { @forwarded.bearers.get(pass) }

spec fn Shard.exports(self, slot: Int) -> Bool { has_bit(@exported, slot - 1) }

spec fn Shard.exported_guest(self, slot: Int) -> Guest? {
  if @exports(slot) { @lobby.guest_in(slot) } else { none }
}

spec fn Shard.keeps(self, before: Shard, slot: Int) -> Bool {
  if before.lobby.guest_in(slot) is some(guest) {
    @lobby.guest_in(slot) == guest and (@exports(slot) or not before.exports(slot))
  }
}

spec fn Shard.has_rival_in(self, slot: Int, key: Int, clashes: Mask) -> Bool {
  @lobby.guest_in(slot) is some(guest) and guest.key == key and has_kind(clashes, guest.kind)
}

internal fn Shard.new() -> Shard { Shard { lobby: Lobby.new() } }

// A caller that's `forwarded` has to take a report with it if a guest conflicts with it.
internal type Entry = admitted(Ticket) | forwarded(Pass) | forwarded_past_guests(Pass)

// `clashes` has the kinds that the operation conflicts with over its key.
internal inline fn Shard.arrive(edit self, operation: Operation, clashes: Mask) -> Entry {
  spec has_rival = any slot in 1..=lobby_size {
    (old self).has_rival_in(slot, operation.key, clashes)
  }

  // It admits just those who can't conflict with a guest or with anyone at the hub, if it has room.
  claim (result is :admitted(_))
    == (not has_rival
      and has_kind(old @lent, operation.kind)
      and not (old @forwarded).has_rival(operation.key, clashes)
      and (old @lobby).has_room())
  claim if result is :admitted(ticket) {
    @lobby.guest_in(ticket.slot) is some(guest)
      and guest.number == ticket.number
      and ticket.number == old @clock
      and guest.operation() == operation
  }

  // Any other is given a pass, and is told to report each guest that it conflicts with.
  claim if result is :forwarded(pass) | :forwarded_past_guests(pass) {
    pass == old @forwarded.next_pass
      and @forwarded.next_pass > pass
      and @bearer_of(pass) == Bearer.call(operation)
  }

  claim every pass: Pass {
    @bearer_of(pass) == (old self).bearer_of(pass)
      or (pass == old @forwarded.next_pass and result is not :admitted(_))
  }

  claim (result is :forwarded_past_guests(_)) == has_rival
  claim every slot in 1..=lobby_size {
    if (old self).has_rival_in(slot, operation.key, clashes) { @exports(slot) }
  }

  rivals = @rival_guests(operation.key, clashes)
  is_open = @lent & bit_of(operation.kind) != 0 and rivals == 0 and @lobby.has_room()
  if is_open and not @forwarded.keeps_out(operation.key, clashes) {
    number = @clock
    @clock += 1
    return :admitted(Ticket { number, slot: @lobby.add(number, operation) })
  }

  pass = @forwarded.give_pass(:call(operation))
  @export_guests(rivals)
  if rivals == 0 { :forwarded(pass) } else { :forwarded_past_guests(pass) }
}

// Forwards one part of a bundle, since only the hub can admit all of them at once. Also returns
// whether a guest conflicts with it.
internal fn Shard.forward_part(edit self, key: Int, clashes: Mask) -> (Pass, Bool) {
  claim result.0 == old @forwarded.next_pass and @forwarded.next_pass > result.0
  claim every pass: Pass {
    @bearer_of(pass)
      == if pass == result.0 {
        some(Bearer.part_in(bucket_of(key)))
      } else {
        (old self).bearer_of(pass)
      }
  }

  claim result.1 == any slot in 1..=lobby_size { (old self).has_rival_in(slot, key, clashes) }
  claim every slot in 1..=lobby_size {
    if (old self).has_rival_in(slot, key, clashes) { @exports(slot) }
  }

  rivals = @rival_guests(key, clashes)
  pass = @forwarded.give_pass(:part_in(bucket_of(key)))
  @export_guests(rivals)
  (pass, rivals != 0)
}

inline fn Shard.rival_guests(self, key: Int, clashes: Mask) -> u8 {
  claim every place in 0..lobby_size {
    has_bit(result, place) == @has_rival_in(place + 1, key, clashes)
  }

  @lobby.places_where(guest => guest.key == key and clashes & bit_of(guest.kind) != 0)
}

// Call it once a forwarded caller has left the hub, or will never get there. It's safe to repeat.
internal fn Shard.release(edit self, pass: Pass) {
  claim @bearer_of(pass) is none
  claim every other: Pass {
    other == pass or @bearer_of(other) == (old self).bearer_of(other)
  }

  @forwarded.release(pass)
}

internal fn Shard.has(self, ticket: Ticket) -> Bool { @lobby.has(ticket.slot, ticket.number) }

// Returns false if the hub may still count the guest as inside, and so needs a report. That goes
// for a repeat too, since the first call may have been stopped before it could give one.
internal inline fn Shard.leave(edit self, ticket: Ticket) -> Bool {
  claim result == ((old self).has(ticket) and not (old self).exports(ticket.slot))
  claim not @has(ticket)
  claim every slot in 1..=lobby_size {
    @keeps(old self, slot) or (slot == ticket.slot and (old self).has(ticket))
  }

  if not @has(ticket) { return false }
  @lobby.vacate(ticket.slot)
  if @exported & lobby.bit_for(ticket.slot) == 0 { return true }
  @exported &= ~lobby.bit_for(ticket.slot)
  @version += 1
  false
}

// It ignores terms that are out of date.
internal fn Shard.accept(edit self, terms: Terms) {
  claim (@epoch, @lent)
    == if terms.epoch > old @epoch { (terms.epoch, terms.kinds) } else { (old @epoch, old @lent) }

  if terms.epoch <= @epoch { return }
  @export_guests(@lobby.places_where(guest => terms.kinds & bit_of(guest.kind) == 0))
  (@epoch, @lent) = (terms.epoch, terms.kinds)
}

fn Shard.export_guests(edit self, places: u8) {
  proved require every place in 0..lobby_size {
    if has_bit(places, place) { @lobby.guest_in(place + 1) is not none }
  }

  claim every slot in 1..=lobby_size {
    @exports(slot) == ((old self).exports(slot) or has_bit(places, slot - 1))
  }

  if places & ~@exported == 0 { return }
  @exported |= places
  @version += 1
}

internal fn Shard.has_exports(self) -> Bool {
  claim result == any slot in 1..=lobby_size { @exports(slot) }

  @exported != 0
}

internal fn Shard.report(self, shard: Int) -> Report {
  claim result.version == @version
  claim every slot in 1..=lobby_size {
    if @exported_guest(slot) is some(guest) { result.guests.has(guest) }
  }

  claim every guest in result.guests {
    any slot in 1..=lobby_size { @exported_guest(slot) == guest }
  }

  var guests = List<Guest>()
  for place in bits_of(@exported) {
    invariant every left in 0..64 {
      if has_bit(_rest.left, left) { @exports(left + 1) }
    }

    invariant every slot in 1..=lobby_size {
      if @exported_guest(slot) is some(guest) { has_bit(_rest.left, slot - 1) or guests.has(guest) }
    }

    guests.push(@lobby.guests[place])
  }

  Report { shard, version: @version, guests }
}

// Returns how many it has admitted since the last call.
internal fn Shard.take_admissions(edit self) -> Int { @clock - replace(edit @counted, @clock) }
