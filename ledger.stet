// What a gate's hub knows of its shards.
import ./masks { Mask, bit_of, bits_of }

// More shards means fewer threads meeting at one, and more locks for a wide operation to take.
const shard_bits = 5
internal const shard_count = 1 << shard_bits

// It has a bit for each shard.
internal type ShardSet = u64

// Multiplying by 2^64 over the golden ratio sends neighboring keys to different shards.
internal fn shard_of(key: Int) -> Int {
  Int((u64.wrap(key) *% 0x9e37_79b9_7f4a_7c15) >> (64 - shard_bits))
}

// What a shard reports. `in_use` covers every kind that it may have until its next report, inside
// or waiting. `held` has the kinds that are inside, and stays true of those that it doesn't own.
internal data Usage { held: Mask = 0, in_use: Mask = 0 }

// The shards that have reported one kind.
data Users { holding: ShardSet = 0, using: ShardSet = 0 }

// `in_use` joins that of all the shards.
internal type Ledger { internal readonly in_use: Mask = 0, by_kind: List<Users> }

internal fn Ledger.new(local_kinds: Mask) -> Ledger {
  Ledger { by_kind: List.filled(local_kinds.bit_width(), Users {}) }
}

// It writes only what has changed, so that other cores can keep their copies of this memory.
internal fn Ledger.record(edit self, shard: Int, usage: Usage) {
  for kind in bits_of(@in_use | usage.in_use) {
    before = @by_kind[kind]
    after = Users {
      holding: with_bit(before.holding, shard, usage.held & bit_of(kind) != 0),
      using: with_bit(before.using, shard, usage.in_use & bit_of(kind) != 0),
    }

    if after == before { continue }
    @by_kind[kind] = after
    if (before.using == 0) != (after.using == 0) { @in_use ^= bit_of(kind) }
  }
}

fn with_bit(bits: u64, at: Int, is_set: Bool) -> u64 {
  (bits & ~bit_of(at)) | (u64(Int(is_set)) << at)
}

// Notes that a shard may now have these kinds too.
internal fn Ledger.lend(edit self, shard: Int, kinds: Mask) {
  for kind in bits_of(kinds) {
    if @by_kind[kind].using & bit_of(shard) == 0 { @by_kind[kind].using |= bit_of(shard) }
  }

  if kinds & ~@in_use != 0 { @in_use |= kinds }
}

internal fn Ledger.shards_using(self, kinds: Mask) -> ShardSet {
  var found: ShardSet = 0
  for kind in bits_of(kinds & @in_use) { found |= @by_kind[kind].using }
  found
}

internal fn Ledger.is_in_use(self, shard: Int) -> Bool {
  @shards_using(@in_use) & bit_of(shard) != 0
}

// Whether a shard other than this one holds one of the kinds.
internal fn Ledger.is_held_outside(self, shard: Int, kinds: Mask) -> Bool {
  bits_of(kinds & @in_use).any(kind => @by_kind[kind].holding & ~bit_of(shard) != 0)
}
