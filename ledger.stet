// What a gate's hub knows of its shards.
import ./masks { Mask }

// More shards means fewer threads meeting at one, and more locks for a wide operation to take.
const shard_bits = 4
internal const shard_count = 1 << shard_bits

// It has a bit for each shard.
internal type ShardSet = u64

// Multiplying by 2^64 over the golden ratio sends neighboring keys to different shards.
internal fn shard_of(key: Int) -> Int {
  Int((u64.wrap(key) *% 0x9e37_79b9_7f4a_7c15) >> (64 - shard_bits))
}

// A shard's last report. `in_use` covers every kind that it may have by now, inside or waiting.
// `held` has the kinds that are inside, and is up to date for those that the shard doesn't own.
internal data Usage { held: Mask = 0, in_use: Mask = 0 }

// `in_use` joins that of all the shards. The list is empty until one reports.
internal type Ledger { internal readonly in_use: Mask = 0, shards: List<Usage> = [] }

internal fn Ledger.new() -> Ledger { Ledger {} }

internal fn Ledger.usage_of(self, shard: Int) -> Usage { @shards.get(shard) else Usage {} }

internal fn Ledger.record(edit self, shard: Int, usage: Usage) {
  @shards.grow_to(shard_count, Usage {})
  @shards[shard] = usage
  @in_use = 0
  for each in @shards { @in_use |= each.in_use }
}

internal fn Ledger.shards_using(self, kinds: Mask) -> ShardSet {
  var found: ShardSet = 0
  if @in_use & kinds == 0 { return 0 }
  for shard, usage in @shards { found |= u64(Int(usage.in_use & kinds != 0)) << shard }
  found
}

internal fn Ledger.held_outside(self, shard: Int) -> Mask {
  var held: Mask = 0
  for other, usage in @shards {
    if other != shard { held |= usage.held }
  }

  held
}
