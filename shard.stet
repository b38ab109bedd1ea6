// A *shard* admits local operations on its share of the keys, under a lock of its own, for as long
// as nothing conflicts. It *forwards* any other arrival to the gate's hub, which has all the
// waiters.
//
// So that the hub can decide exactly, two things hold while a caller is there:
// - The shard admits nobody who conflicts with it. A forwarded caller closes its key's *bucket*,
//   and a wide one has the kinds of its rivals recalled.
// - The guests that it conflicts with are *exported*, which means that they're in every report.
import ./groups { Operation }
import ./line { Ticket }
import ./lobby { Guest, Lobby }
import ./masks { Mask, bit_of, bits_of }

// More shards means fewer threads meeting at one, and more calls for a recall.
const shard_bits = 6
const bucket_bits = 4
internal const shard_count = 1 << shard_bits

// It has a bit for each shard.
internal type ShardSet = u64

internal const all_shards: ShardSet = u64.max_value() >> (64 - shard_count)

// Multiplying by 2^64 over the golden ratio sends neighboring keys to different shards.
fn top_bits(key: Int, count: Int) -> Int {
  Int((u64.wrap(key) *% 0x9e37_79b9_7f4a_7c15) >> (64 - count))
}

internal fn shard_of(key: Int) -> Int { top_bits(key, shard_bits) }

internal fn bucket_of(key: Int) -> u8 {
  u8(top_bits(key, shard_bits + bucket_bits) % (1 << bucket_bits))
}

// The kinds that the hub has lent to its shards. Terms with a higher `epoch` replace earlier ones.
internal data Terms { epoch: Int, kinds: Mask }

// A shard's exported guests. A report with a higher `version` replaces earlier ones.
internal data Report { shard: Int, version: Int, guests: List<Guest> }

// The fields that every call uses come first, so that they share a cache line.
internal type Shard {
  lent: Mask = 0,
  clock: Int = 0,
  closed: u32 = 0,   // It has a bit for each bucket whose count in `forwarded` isn't 0.
  exported: u8 = 0,  // It has a bit for each place in the lobby.
  lobby: Lobby,
  forwarded: [u32; 1 << bucket_bits] = [0; 1 << bucket_bits],
  epoch: Int = -1,
  version: Int = 0,
  counted: Int = 0,  // The clock at the last `take_admissions`.
}

internal fn Shard.new() -> Shard { Shard { lobby: Lobby.new() } }

// A caller that's `forwarded` has to take a report with it if a guest conflicts with it.
internal type Entry = admitted(Ticket) | forwarded | forwarded_past_guests

// `clashes` has the kinds that the operation conflicts with over its key.
internal inline fn Shard.arrive(edit self, operation: Operation, clashes: Mask) -> Entry {
  rivals =
    @lobby.places_where(guest => guest.key == operation.key and clashes & bit_of(guest.kind) != 0)
  bucket = bucket_of(operation.key)
  is_open = @lent & bit_of(operation.kind) != 0 and @closed & (u32(1) << bucket) == 0
  if is_open and rivals == 0 and @lobby.has_room() {
    number = @clock
    @clock += 1
    return :admitted(Ticket { number, slot: @lobby.add(number, operation) })
  }

  @forwarded[bucket] += 1
  @closed |= u32(1) << bucket
  @set_exported(@exported | rivals)
  if rivals == 0 { :forwarded } else { :forwarded_past_guests }
}

// Call it once for each forwarded caller, after it has left the hub.
internal fn Shard.release(edit self, bucket: u8) {
  @forwarded[bucket] -= 1
  if @forwarded[bucket] == 0 { @closed &= ~(u32(1) << bucket) }
}

internal fn Shard.has(self, ticket: Ticket) -> Bool { @lobby.has(ticket.slot, ticket.number) }

// Returns false if the hub may still count the guest as inside, and so needs a report. That goes
// for a repeat too, since the first call may have been stopped before it could give one.
internal inline fn Shard.leave(edit self, ticket: Ticket) -> Bool {
  if not @has(ticket) { return false }
  @lobby.vacate(ticket.slot)
  if @exported & lobby.bit_for(ticket.slot) == 0 { return true }
  @set_exported(@exported & ~lobby.bit_for(ticket.slot))
  false
}

// It ignores terms that are out of date.
internal fn Shard.accept(edit self, terms: Terms) {
  if terms.epoch <= @epoch { return }
  (@epoch, @lent) = (terms.epoch, terms.kinds)
  @set_exported(@exported | @lobby.places_where(guest => terms.kinds & bit_of(guest.kind) == 0))
}

fn Shard.set_exported(edit self, places: u8) {
  if places == @exported { return }
  @exported = places
  @version += 1
}

internal fn Shard.has_exports(self) -> Bool { @exported != 0 }

internal fn Shard.report(self, shard: Int) -> Report {
  Report { shard, version: @version, guests: bits_of(@exported).map(place => @lobby.guests[place]) }
}

// Returns how many it has admitted since the last call.
internal fn Shard.take_admissions(edit self) -> Int { @clock - replace(edit @counted, @clock) }
