// A *shard* admits local operations on its share of the keys, under a lock of its own, for as long
// as nothing conflicts. It *forwards* any other arrival to the gate's hub, which has all the
// waiters.
//
// So that the hub can decide exactly, two things hold while a caller is there:
// - The shard admits nobody who conflicts with it. It remembers each call that it has forwarded, a
//   bundle's part closes its key's whole *bucket*, and a wide caller has its rivals' kinds
//   recalled.
// - The guests that it conflicts with are *exported*, which means that they're in every report.
import ./groups { Operation }
import ./line { Ticket }
import ./lobby { Guest, Lobby, lobby_size }
import ./masks { Mask, bit_of, bits_of, has_kind }

// More shards means fewer threads meeting at one, and more calls for a recall.
const shard_bits = 6
const bucket_bits = 4
internal const shard_count = 1 << shard_bits

// It has a bit for each shard.
internal type ShardSet = u64

internal const all_shards: ShardSet = u64.max_value() >> (64 - shard_count)

// Multiplying by 2^64 over the golden ratio sends neighboring keys to different shards.
fn top_bits(key: Int, count: Int) -> Int {
  Int((u64.wrap(key) *% 0x9e37_79b9_7f4a_7c15) >> (64 - count))
}

internal fn shard_of(key: Int) -> Int { top_bits(key, shard_bits) }

internal fn bucket_of(key: Int) -> u8 {
  u8(top_bits(key, shard_bits + bucket_bits) % (1 << bucket_bits))
}

// The kinds that the hub has lent to its shards. Terms with a higher `epoch` replace earlier ones.
internal data Terms { epoch: Int, kinds: Mask }

// A shard's exported guests. A report with a higher `version` replaces earlier ones.
internal data Report { shard: Int, version: Int, guests: List<Guest> }

// Names one forwarded caller. A shard never gives the same one twice.
internal type Pass = Int

// Whom a pass was given to. A single call mustn't close its bucket, or it would send the next one
// to the hub, which would send the next, for as long as they overlapped.
type Away = call(Operation) | part_in(u8)

fn Away.bucket(self) -> u8 {
  match self {
    :call(operation) => bucket_of(operation.key)
    :part_in(bucket) => bucket
  }
}

// The fields that every call uses come first, so that they share a cache line.
internal type Shard {
  lent: Mask = 0,
  clock: Int = 0,
  watched: u32 = 0,  // It has a bit for each bucket whose count in `forwarded` isn't 0.
  exported: u8 = 0,  // It has a bit for each place in the lobby.
  lobby: Lobby,
  forwarded: [u32; 1 << bucket_bits] = [0; 1 << bucket_bits],
  away: Map<Pass, Away> = Map(),  // Each forwarded caller that hasn't been released.
  parts_away: [u32; 1 << bucket_bits] = [0; 1 << bucket_bits],
  one_call_away: Operation? = none,
  calls_away: Map<Operation, Int> = Map(),  // It counts the others. Usually there are none.
  next_pass: Pass = 0,
  epoch: Int = -1,
  version: Int = 0,
  counted: Int = 0,  // The clock at the last `take_admissions`.
}
  claim every bucket, count in @forwarded { has_bit(@watched, bucket) == (count > 0) }
  claim every bucket, count in @forwarded { count == @away_from(bucket) }
  claim every bucket, count in @parts_away { count == @count_away(:part_in(u8(bucket))) }
  claim every call: Operation {
    (@calls_away.get(call) else 0) + Int(@one_call_away == call) == @count_away(:call(call))
  }
  claim every _, count in @calls_away { count > 0 }
  claim every pass, _ in @away { pass < @next_pass }
  claim every slot in 1..=lobby_size {
    if @exports(slot) { @lobby.guest_in(slot) is not none }
  }
  // It has room unless it's full, and never gives a number twice.
  claim every slot in 1..=lobby_size {
    if @lobby.guest_in(slot) is some(guest) {
      guest.number < @clock
    } else {
      @lobby.is_vacant(slot)
    }
  }
  claim every method { @clock >= old @clock and @next_pass >= old @next_pass }
  // Only new terms change what it's been lent, and only a release ends a caller's time away.
  claim every method except [accept] { @lent == old @lent and @epoch == old @epoch }
  claim every method except [release] {
    every pass, caller in old @away { @away.get(pass) == caller }
  }
  // A recall misses no guest.
  claim every slot in 1..=lobby_size {
    if @lobby.guest_in(slot) is some(guest) { has_kind(@lent, guest.kind) or @exports(slot) }
  }
  // Two reports with one version have the same guests, and the later of two has a higher one.
  claim every method {
    @version > old @version
      or (@version == old @version and every slot in 1..=lobby_size {
        @exported_guest(slot) == (old self).exported_guest(slot)
      })
  }
  // A guest stays until it leaves, and once it's exported, it stays exported.
  claim every method except [leave] {
    every slot in 1..=lobby_size { @keeps(old self, slot) }
  }

spec fn Shard.away_from(self, bucket: Int) -> Int {
  @away.values().count(each => each.bucket() == bucket)
}

spec fn Shard.count_away(self, caller: Away) -> Int { @away.values().count(each => each == caller) }

spec fn Shard.may_have_rival_away(self, key: Int, clashes: Mask) -> Bool {
  @count_away(:part_in(bucket_of(key))) > 0 or any kind in 0..64 {
    has_bit(clashes, kind) and @count_away(:call(Operation { kind, key })) > 0
  }
}

spec fn Shard.exports(self, slot: Int) -> Bool { has_bit(@exported, slot - 1) }

spec fn Shard.exported_guest(self, slot: Int) -> Guest? {
  if @exports(slot) { @lobby.guest_in(slot) } else { none }
}

spec fn Shard.keeps(self, before: Shard, slot: Int) -> Bool {
  if before.lobby.guest_in(slot) is some(guest) {
    @lobby.guest_in(slot) == guest and (@exports(slot) or not before.exports(slot))
  }
}

spec fn Shard.has_rival_in(self, slot: Int, key: Int, clashes: Mask) -> Bool {
  @lobby.guest_in(slot) is some(guest) and guest.key == key and has_kind(clashes, guest.kind)
}

internal fn Shard.new() -> Shard { Shard { lobby: Lobby.new() } }

// A caller that's `forwarded` has to take a report with it if a guest conflicts with it.
internal type Entry = admitted(Ticket) | forwarded(Pass) | forwarded_past_guests(Pass)

// `clashes` has the kinds that the operation conflicts with over its key.
internal inline fn Shard.arrive(edit self, operation: Operation, clashes: Mask) -> Entry {
  spec has_rival = any slot in 1..=lobby_size {
    (old self).has_rival_in(slot, operation.key, clashes)
  }

  // It admits just those who can't conflict with a guest or with anyone at the hub, if it has room.
  claim (result is :admitted(_))
    == (not has_rival
      and has_kind(old @lent, operation.kind)
      and not (old self).may_have_rival_away(operation.key, clashes)
      and (old @lobby).has_room())
  claim if result is :admitted(ticket) {
    @lobby.guest_in(ticket.slot) is some(guest)
      and guest.number == ticket.number
      and ticket.number == old @clock
      and guest.operation() == operation
  }

  // Any other counts as away, and is told to report each guest that it conflicts with.
  claim if result is :forwarded(pass) | :forwarded_past_guests(pass) {
    pass == old @next_pass and @next_pass > pass and @away.get(pass) == Away.call(operation)
  }

  claim every pass: Pass {
    @away.get(pass) == (old @away).get(pass)
      or (pass == old @next_pass and result is not :admitted(_))
  }

  claim (result is :forwarded_past_guests(_)) == has_rival
  claim every slot in 1..=lobby_size {
    if (old self).has_rival_in(slot, operation.key, clashes) { @exports(slot) }
  }

  rivals = @rival_guests(operation.key, clashes)
  is_open = @lent & bit_of(operation.kind) != 0 and rivals == 0 and @lobby.has_room()
  is_watched = @watched & (u32(1) << bucket_of(operation.key)) != 0
  prove is_watched or not @may_have_rival_away(operation.key, clashes) by {
    prove is_watched or every each in @away.values() { each.bucket() != bucket_of(operation.key) }
  }

  if is_open and not (is_watched and @may_meet_at_hub(operation.key, clashes)) {
    number = @clock
    @clock += 1
    return :admitted(Ticket { number, slot: @lobby.add(number, operation) })
  }

  pass = @give_pass(:call(operation))
  @export_guests(rivals)
  if rivals == 0 { :forwarded(pass) } else { :forwarded_past_guests(pass) }
}

// Forwards one part of a bundle, since only the hub can admit all of them at once. Also returns
// whether a guest conflicts with it.
internal fn Shard.forward(edit self, key: Int, clashes: Mask) -> (Pass, Bool) {
  claim result.0 == old @next_pass and @next_pass > result.0
  claim every pass: Pass {
    @away.get(pass)
      == if pass == result.0 { some(Away.part_in(bucket_of(key))) } else { (old @away).get(pass) }
  }

  claim result.1 == any slot in 1..=lobby_size { (old self).has_rival_in(slot, key, clashes) }
  claim every slot in 1..=lobby_size {
    if (old self).has_rival_in(slot, key, clashes) { @exports(slot) }
  }

  rivals = @rival_guests(key, clashes)
  pass = @give_pass(:part_in(bucket_of(key)))
  @export_guests(rivals)
  (pass, rivals != 0)
}

inline fn Shard.rival_guests(self, key: Int, clashes: Mask) -> u8 {
  claim every place in 0..lobby_size {
    has_bit(result, place) == @has_rival_in(place + 1, key, clashes)
  }

  @lobby.places_where(guest => guest.key == key and clashes & bit_of(guest.kind) != 0)
}

fn Shard.may_meet_at_hub(self, key: Int, clashes: Mask) -> Bool {
  claim result == @may_have_rival_away(key, clashes)

  for kind in bits_of(clashes) {
    invariant every left in 0..64 {
      if has_bit(_rest.left, left) { has_bit(clashes, left) }
    }

    invariant every done in 0..64 {
      if has_bit(clashes, done) and @count_away(:call(Operation { kind: done, key })) > 0 {
        has_bit(_rest.left, done)
      }
    }

    call = Operation { kind, key }
    if @one_call_away == call or @calls_away.has(call) { return true }
  }

  @parts_away[bucket_of(key)] > 0
}

fn Shard.give_pass(edit self, caller: Away) -> Pass {
  pass = replace(edit @next_pass, @next_pass + 1)
  @away[pass] = caller
  @forwarded[caller.bucket()] += 1
  @watched |= u32(1) << caller.bucket()
  match caller {
    :call(operation) if @one_call_away is none => @one_call_away = operation
    :call(operation) => @calls_away.get_or_insert(operation, 0) += 1
    :part_in(bucket) => @parts_away[bucket] += 1
  }

  pass
}

// Call it once a forwarded caller has left the hub, or will never get there. It's safe to repeat.
internal fn Shard.release(edit self, pass: Pass) {
  claim not @away.has(pass)
  claim every other: Pass { other == pass or @away.get(other) == (old @away).get(other) }

  caller = @away.swap_remove(pass) else return
  @forwarded[caller.bucket()] -= 1
  if @forwarded[caller.bucket()] == 0 { @watched &= ~(u32(1) << caller.bucket()) }
  match caller {
    :call(operation) if @one_call_away == operation => @one_call_away = none
    :call(operation) => if @calls_away.swap_remove(operation) is some(count) and count > 1 {
      @calls_away[operation] = count - 1
    }
    :part_in(bucket) => @parts_away[bucket] -= 1
  }
}

internal fn Shard.has(self, ticket: Ticket) -> Bool { @lobby.has(ticket.slot, ticket.number) }

// Returns false if the hub may still count the guest as inside, and so needs a report. That goes
// for a repeat too, since the first call may have been stopped before it could give one.
internal inline fn Shard.leave(edit self, ticket: Ticket) -> Bool {
  claim result == ((old self).has(ticket) and not (old self).exports(ticket.slot))
  claim not @has(ticket)
  claim every slot in 1..=lobby_size {
    @keeps(old self, slot) or (slot == ticket.slot and (old self).has(ticket))
  }

  if not @has(ticket) { return false }
  @lobby.vacate(ticket.slot)
  if @exported & lobby.bit_for(ticket.slot) == 0 { return true }
  @exported &= ~lobby.bit_for(ticket.slot)
  @version += 1
  false
}

// It ignores terms that are out of date.
internal fn Shard.accept(edit self, terms: Terms) {
  claim (@epoch, @lent)
    == if terms.epoch > old @epoch { (terms.epoch, terms.kinds) } else { (old @epoch, old @lent) }

  if terms.epoch <= @epoch { return }
  @export_guests(@lobby.places_where(guest => terms.kinds & bit_of(guest.kind) == 0))
  (@epoch, @lent) = (terms.epoch, terms.kinds)
}

fn Shard.export_guests(edit self, places: u8) {
  proved require every place in 0..lobby_size {
    if has_bit(places, place) { @lobby.guest_in(place + 1) is not none }
  }

  claim every slot in 1..=lobby_size {
    @exports(slot) == ((old self).exports(slot) or has_bit(places, slot - 1))
  }

  if places & ~@exported == 0 { return }
  @exported |= places
  @version += 1
}

internal fn Shard.has_exports(self) -> Bool {
  claim result == any slot in 1..=lobby_size { @exports(slot) }

  @exported != 0
}

internal fn Shard.report(self, shard: Int) -> Report {
  claim result.version == @version
  claim every slot in 1..=lobby_size {
    if @exported_guest(slot) is some(guest) { result.guests.has(guest) }
  }

  claim every guest in result.guests {
    any slot in 1..=lobby_size { @exported_guest(slot) == guest }
  }

  var guests = List<Guest>()
  for place in bits_of(@exported) {
    invariant every left in 0..64 {
      if has_bit(_rest.left, left) { @exports(left + 1) }
    }

    invariant every slot in 1..=lobby_size {
      if @exported_guest(slot) is some(guest) { has_bit(_rest.left, slot - 1) or guests.has(guest) }
    }

    guests.push(@lobby.guests[place])
  }

  Report { shard, version: @version, guests }
}

// Returns how many it has admitted since the last call.
internal fn Shard.take_admissions(edit self) -> Int { @clock - replace(edit @counted, @clock) }
