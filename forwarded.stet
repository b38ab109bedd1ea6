// Remembers the callers that a shard has *forwarded* to the hub, from when it gives each a pass
// until that pass is released, so that the shard admits nobody who may conflict with them.
import ./groups { Operation }
import ./masks { Mask, bits_of }
import ./shard { bucket_count, bucket_of }

// Names one forwarded caller. A shard never gives the same one twice.
internal type Pass = Int

// Whom a pass was given to. A bundle's part closes its key's whole bucket. A single call mustn't,
// or it would send the next one to the hub, which would send the next, for as long as they
// overlapped.
internal type Bearer = call(Operation) | part_in(u8)

fn Bearer.bucket(self) -> u8 {
  match self {
    :call(operation) => bucket_of(operation.key)
    :part_in(bucket) => bucket
  }
}

internal type Forwarded {
  // This is the record.
  internal readonly bearers: Map<Pass, Bearer> = Map(),
  internal readonly next_pass: Pass = 0,

  // The rest only count the bearers, so that an arrival needn't search them.
  busy_buckets: u32 = 0,  // It has a bit for each bucket whose count in `by_bucket` isn't 0.
  by_bucket: [u32; bucket_count] = [0; bucket_count],
  parts_by_bucket: [u32; bucket_count] = [0; bucket_count],
  calls: CallCounts = CallCounts {},
}
  claim every pass, _ in @bearers { pass < @next_pass }
  claim every bucket, count in @by_bucket { has_bit(@busy_buckets, bucket) == (count > 0) }
  claim every bucket, count in @by_bucket { count == @count_in(bucket) }
  claim every bucket, count in @parts_by_bucket { count == @count(:part_in(u8(bucket))) }
  claim every call: Operation { @calls.count(call) == @count(:call(call)) }

spec fn Forwarded.count_in(self, bucket: Int) -> Int {
  @bearers.values().count(each => each.bucket() == bucket)
}

spec fn Forwarded.count(self, bearer: Bearer) -> Int {
  @bearers.values().count(each => each == bearer)
}

// Whether a bearer keeps out a call with this key, which conflicts over it with these kinds.
internal spec fn Forwarded.has_rival(self, key: Int, clashes: Mask) -> Bool {
  @count(:part_in(bucket_of(key))) > 0 or any kind in 0..64 {
    has_bit(clashes, kind) and @count(:call(Operation { kind, key })) > 0
  }
}

internal fn Forwarded.new() -> Forwarded { Forwarded {} }

// Every arrival at a shard asks this, and usually one bit answers it.
internal inline fn Forwarded.keeps_out(self, key: Int, clashes: Mask) -> Bool {
  claim result == @has_rival(key, clashes)

  is_busy = @busy_buckets & (u32(1) << bucket_of(key)) != 0
  prove is_busy or not @has_rival(key, clashes) by {
    prove is_busy or every each in @bearers.values() { each.bucket() != bucket_of(key) }
  }

  is_busy and @finds_rival(key, clashes)
}

fn Forwarded.finds_rival(self, key: Int, clashes: Mask) -> Bool {
  claim result == @has_rival(key, clashes)

  for kind in bits_of(clashes) {
    invariant every done in 0..64 {
      if has_bit(clashes, done) and @count(:call(Operation { kind: done, key })) > 0 {
        has_bit(_rest.left, done)
      }
    }

    if @calls.has(Operation { kind, key }) { return true }
  }

  @parts_by_bucket[bucket_of(key)] > 0
}

internal fn Forwarded.give_pass(edit self, bearer: Bearer) -> Pass {
  claim result == old @next_pass and @next_pass > result
  claim every pass: Pass {
    @bearers.get(pass) == if pass == result { some(bearer) } else { (old @bearers).get(pass) }
  }

  pass = replace(edit @next_pass, @next_pass + 1)
  @bearers[pass] = bearer
  @by_bucket[bearer.bucket()] += 1
  @busy_buckets |= u32(1) << bearer.bucket()
  match bearer {
    :call(operation) => @calls.add(operation)
    :part_in(bucket) => @parts_by_bucket[bucket] += 1
  }

  pass
}

// It's safe to repeat.
internal fn Forwarded.release(edit self, pass: Pass) {
  claim not @bearers.has(pass)
  claim every other: Pass {
    other == pass or @bearers.get(other) == (old @bearers).get(other)
  }

  bearer = @bearers.swap_remove(pass) else return
  @by_bucket[bearer.bucket()] -= 1
  if @by_bucket[bearer.bucket()] == 0 { @busy_buckets &= ~(u32(1) << bearer.bucket()) }
  match bearer {
    :call(operation) => @calls.remove(operation)
    :part_in(bucket) => @parts_by_bucket[bucket] -= 1
  }
}

// Counts calls by their operations. A shard seldom has more than one at the hub, so one is kept
// where it needn't be hashed.
type CallCounts { one: Operation? = none, others: Map<Operation, Int> = Map() }
  claim every _, count in @others { count > 0 }

spec fn CallCounts.count(self, call: Operation) -> Int {
  (@others.get(call) else 0) + Int(@one == call)
}

inline fn CallCounts.has(self, call: Operation) -> Bool {
  claim result == (@count(call) > 0)

  @one == call or @others.has(call)
}

inline fn CallCounts.add(edit self, call: Operation) {
  claim every other: Operation {
    @count(other) == (old self).count(other) + Int(other == call)
  }

  if @one is none { @one = call } else { @others.get_or_insert(call, 0) += 1 }
}

inline fn CallCounts.remove(edit self, call: Operation) {
  proved require @count(call) > 0
  claim every other: Operation {
    @count(other) == (old self).count(other) - Int(other == call)
  }

  if @one == call {
    @one = none
  } else if @others.swap_remove(call) is some(count) and count > 1 {
    @others[call] = count - 1
  }
}
