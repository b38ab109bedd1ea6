// Folds a compiled table into masks of one word each, so that one AND usually decides.
//
// Kind k has bit k % 64. With more than 64 kinds some share a bit, so a clear bit means no, and a
// set one is checked against the table.
import bitset { BitSet }
import ./chains { Chain }
import ./conflicts { Conflicts, are_consistent, are_in_range }
import ./groups { Operation }

internal type Mask = u64

internal fn bit_of(kind: Int) -> Mask {
  claim every bit in 0..64 { has_bit(result, bit) == (bit == kind & 63) }

  u64(1) << (kind & 63)
}

internal spec fn has_kind(mask: Mask, kind: Int) -> Bool { has_bit(mask, kind % 64) }

internal proof fn masks_combine(a: Mask, b: Mask) {
  claim every kind: Size {
    has_kind(a & b, kind) == (has_kind(a, kind) and has_kind(b, kind))
  }

  claim every kind: Size {
    has_kind(a | b, kind) == (has_kind(a, kind) or has_kind(b, kind))
  }
}

// Loops over the positions of the bits that are set.
internal fn bits_of(left: u64) -> Bits { Bits { left } }

internal type Bits { internal readonly left: u64 }

pub Bits is Iterator {
  fn next(edit self) -> Int? {
    claim (result is none) == (old @left == 0)
    claim if result is some(bit) { has_bit(old @left, bit) }
    claim every bit in 0..64 {
      has_bit(@left, bit) == (has_bit(old @left, bit) and result != bit)
    }

    if @left == 0 { return none }
    position = @left.trailing_zeros()
    @left &= @left - 1
    position
  }
}

// The lists are indexed by kind.
//
// A `local` kind has a key, and conflicts with other local kinds only over keys, so operations of
// these kinds can be split up by key. The other kinds are *wide*. A local kind and a wide one never
// conflict over a key.
internal type Masks {
  internal readonly conflicts: List<Conflicts>,
  on_any_key: List<Mask>,
  on_same_key: List<Mask>,
  internal readonly local: Mask,
}
  // The masks say what the table does.
  claim are_consistent(@conflicts) and are_in_range(@conflicts)
  claim @on_any_key.size == @conflicts.size and @on_same_key.size == @conflicts.size
  claim every kind, row in @conflicts {
    is_fold(@on_any_key[kind], row.on_any_key, @conflicts.size)
      and is_fold(@on_same_key[kind], row.on_same_key, @conflicts.size)
  }
  claim @local == 0 or (@conflicts.size <= 64 and can_be_local(@local, @on_any_key, @on_same_key))

// A mask misses none of these kinds. If each kind has a bit of its own, it has no others.
spec fn is_fold(mask: Mask, kinds: BitSet, kind_count: Int) -> Bool {
  (every kind in 0..kind_count {
    if kinds.has(kind) { has_kind(mask, kind) }
  })
    and (kind_count > 64 or every kind in 0..64 {
      has_bit(mask, kind) == (kind < kind_count and kinds.has(kind))
    })
}

// These kinds have no rivals among them, and compare keys only with each other.
spec fn can_be_local(local: Mask, on_any_key: [Mask], on_same_key: [Mask]) -> Bool {
  every kind in 0..64 {
    if has_bit(local, kind) {
      kind < on_any_key.size and kind < on_same_key.size and every other in 0..64 {
        not has_bit(if has_bit(local, other) { on_any_key[kind] } else { on_same_key[kind] }, other)
      }
    }
  }
}

internal fn Masks.new(has_key: [Bool], take conflicts: List<Conflicts>) -> Masks {
  proved require are_consistent(conflicts)
    and are_in_range(conflicts)
    and has_key.size == conflicts.size
  claim identical(result.conflicts, conflicts)

  on_any_key = conflicts.map(row => fold(row.on_any_key, conflicts.size))
  on_same_key = conflicts.map(row => fold(row.on_same_key, conflicts.size))

  // Splitting relies on masks alone, so each kind needs a bit of its own.
  local = if conflicts.size > 64 { 0 } else { choose_local(has_key, on_any_key, on_same_key) }
  Masks { conflicts, on_any_key, on_same_key, local }
}

fn fold(kinds: BitSet, kind_count: Size) -> Mask {
  claim is_fold(result, kinds, kind_count)

  var mask: Mask = 0
  for kind in 0..kind_count {
    if kinds.has(kind) { mask |= bit_of(kind) }
  }

  mask
}

// Kinds that compare keys, directly or through others, are a family. The whole family is local,
// unless one of them has a rival in it or in an earlier local family.
fn choose_local(has_key: [Bool], on_any_key: [Mask], on_same_key: [Mask]) -> Mask {
  proved require has_key.size == on_any_key.size
    and has_key.size == on_same_key.size
    and has_key.size <= 64
  proved require every a in 0..on_any_key.size {
    every b in 0..on_any_key.size { has_bit(on_any_key[a], b) == has_bit(on_any_key[b], a) }
  }

  claim can_be_local(result, on_any_key, on_same_key)

  var local: Mask = 0, seen: Mask = 0
  for kind, is_keyed in has_key {
    if not is_keyed or seen & bit_of(kind) != 0 { continue }
    family = family_of(kind, on_same_key)
    seen |= family
    if union_of(on_any_key, family) & (family | local) == 0 { local |= family }
  }

  local
}

fn family_of(kind: Int, on_same_key: [Mask]) -> Mask {
  claim covers(result, on_same_key, result)

  var family = bit_of(kind)
  loop {
    found = family | union_of(on_same_key, family)
    if found == family { return family }
    family = found
  }
}

// Joins the masks of some kinds, none of which may share a bit.
fn union_of(masks: [Mask], kinds: Mask) -> Mask {
  claim covers(result, masks, kinds)

  var union: Mask = 0
  for kind in bits_of(kinds) {
    invariant covers(union, masks, kinds & ~_rest.left)

    union |= masks[kind]
  }

  union
}

// Each of these kinds has a mask, and `union` has all of it.
spec fn covers(union: Mask, masks: [Mask], kinds: Mask) -> Bool {
  every kind in 0..64 {
    if has_bit(kinds, kind) {
      kind < masks.size and every bit in 0..64 {
        if has_bit(masks[kind], bit) { has_bit(union, bit) }
      }
    }
  }
}

internal fn Masks.kind_count(self) -> Size { @conflicts.size }

// Whether the table says that two operations mustn't be inside together.
internal spec fn Masks.clash(self, a: Operation, b: Operation) -> Bool {
  @clash_always(a.kind, b.kind) or (a.key == b.key and @clash_over_keys(a.kind, b.kind))
}

// Whether two callers with these parts conflict.
internal spec fn Masks.clash_any(self, ones: [Operation], others: [Operation]) -> Bool {
  opaque

  any one in ones {
    any other in others { @clash(one, other) }
  }
}

internal spec fn Masks.chains_clash(self, a: Chain, b: Chain) -> Bool {
  opaque

  a.key == b.key
    and if a.key is none { @clash_always(a.kind, b.kind) } else { @clash_over_keys(a.kind, b.kind) }
}

// Whether a chain clashes with one of these.
internal spec fn Masks.reaches(self, chains: [Chain], chain: Chain) -> Bool {
  opaque

  any own in chains { @chains_clash(own, chain) }
}

internal proof fn callers_clash_mutually(masks: Masks, ones: [Operation], others: [Operation]) {
  about masks.clash_any(ones, others)
  claim masks.clash_any(ones, others) == masks.clash_any(others, ones)
}

internal proof fn singles_clash_as_their_parts(masks: Masks, a: Operation, b: Operation) {
  about masks.clash_any([a], [b])
  claim masks.clash_any([a], [b]) == masks.clash(a, b)
}

internal proof fn chain_clashes_are_mutual(masks: Masks, a: Chain, b: Chain) {
  about masks.chains_clash(a, b)
  claim masks.chains_clash(a, b) == masks.chains_clash(b, a)
}

internal spec fn Masks.clash_always(self, kind: Int, other: Int) -> Bool {
  @is_kind(other) and @conflicts.get(kind) is some(row) and row.on_any_key.has(other)
}

internal spec fn Masks.clash_over_keys(self, kind: Int, other: Int) -> Bool {
  @is_kind(other) and @conflicts.get(kind) is some(row) and row.on_same_key.has(other)
}

internal spec fn Masks.is_kind(self, kind: Int) -> Bool { 0 <= kind < @conflicts.size }

internal proof fn clashes_are_mutual(masks: Masks, kind: Int) {
  claim every other: Int {
    masks.clash_always(kind, other) == masks.clash_always(other, kind)
      and masks.clash_over_keys(kind, other) == masks.clash_over_keys(other, kind)
  }
}

// A gate routes a caller by its kind's bit in `local`. This is why a shard needs to know only of
// its own keys, and a wide caller only of kinds.
internal proof fn local_kinds_split_by_key(masks: Masks, a: Operation, b: Operation) {
  require has_kind(masks.local, a.kind)
  claim masks.clash(a, b)
    == if has_kind(masks.local, b.kind) {
      a.key == b.key and masks.clash_over_keys(a.kind, b.kind)
    } else {
      masks.clash_always(a.kind, b.kind)
    }
}

// A kind's *rivals* are those that it conflicts with whatever their keys are.
internal fn Masks.rivals(self, kind: Int) -> Mask {
  claim every other in 0..@conflicts.size {
    if @clash_always(kind, other) { has_kind(result, other) }
  }

  claim if @local != 0 {
    every other in 0..64 { has_bit(result, other) == @clash_always(kind, other) }
  }

  @on_any_key[kind]
}

// It's only for a table that has local kinds.
internal fn Masks.rivals_of_any(self, kinds: Mask) -> Mask {
  claim if @local != 0 {
    every kind in 0..64 {
      every other in 0..64 {
        if has_bit(kinds, kind) and @clash_always(kind, other) { has_bit(result, other) }
      }
    }
  }

  union_of(@on_any_key, kinds)
}

// Returns the kinds that each kind conflicts with over a key, as far as the last local one.
internal fn Masks.local_clashes(self) -> List<Mask> {
  claim every kind in 0..@conflicts.size {
    if has_kind(@local, kind) {
      kind < result.size and every other in 0..@conflicts.size {
        has_kind(result[kind], other) == @clash_over_keys(kind, other)
      }
    }
  }

  copy @on_same_key[..@local.bit_width()]
}

internal fn Masks.are_rivals(self, kind: Int, other: Int) -> Bool {
  @conflicts[kind].on_any_key.has(other)
}

// Whether two kinds conflict just when their keys are equal.
internal fn Masks.compare_keys(self, kind: Int, other: Int) -> Bool {
  @conflicts[kind].on_same_key.has(other)
}

internal fn Masks.conflict(self, one: Operation, other: Operation) -> Bool {
  claim if @is_kind(other.kind) { result == @clash(one, other) }

  (@rivals(one.kind) & bit_of(other.kind) != 0 and @are_rivals(one.kind, other.kind))
    or (one.key == other.key and @compare_keys(one.kind, other.kind))
}

// The kinds whose chains clash with this one, if they have the same key. Lanes clash if their kinds
// are rivals, and queues if they conflict over their key.
internal fn Masks.clashing_kinds(self, chain: Chain) -> read BitSet {
  claim every other: Chain {
    @chains_clash(chain, other) == (other.key == chain.key and result.has(other.kind))
  }

  row = @conflicts[chain.kind]
  if chain.key is none { row.on_any_key } else { row.on_same_key }
}

// Loops over every kind that has one of these bits.
internal fn Masks.kinds_in(self, mask: Mask) -> Kinds {
  claim result.kind_count == @conflicts.size
  claim every kind in 0..@conflicts.size { result.has(kind) == has_kind(mask, kind) }

  Kinds { mask, kind_count: @kind_count(), left: mask }
}

// `left` has the bits that are still to come, of the 64 kinds from `base` on.
internal type Kinds { mask: Mask, internal readonly kind_count: Size, left: Mask, base: Int = 0 }
  claim @base >= 0 and @base % 64 == 0

// Whether a kind is still to come.
internal spec fn Kinds.has(self, kind: Int) -> Bool {
  kind < @kind_count
    and if kind < @base + 64 { has_bit(@left, kind - @base) } else { has_kind(@mask, kind) }
}

pub Kinds is Iterator {
  fn next(edit self) -> Int? {
    claim @kind_count == old @kind_count
    claim if result is some(kind) { 0 <= kind < @kind_count and (old self).has(kind) }
    claim every kind in 0..@kind_count {
      @has(kind) == ((old self).has(kind) and result != kind)
        and (result is not none or not @has(kind))
    }

    if @left == 0 {
      if @mask == 0 or @base + 64 >= @kind_count { return none }
      (@left, @base) = (@mask, @base + 64)
    }

    kind = @base + @left.trailing_zeros()
    @left &= @left - 1
    if kind < @kind_count { kind } else { none }
  }
}

// A count for each kind. `mask` has the bits of those whose count isn't 0.
internal type KindCounts { internal readonly mask: Mask = 0, internal readonly counts: List<u32> }
  claim every kind, count in @counts {
    if count > 0 { has_kind(@mask, kind) }
  }
  claim @counts.size > 64 or every kind in 0..64 {
    if has_bit(@mask, kind) { kind < @counts.size and @counts[kind] > 0 }
  }

internal fn KindCounts.new(kind_count: Size) -> KindCounts {
  KindCounts { counts: List.filled(kind_count, 0) }
}

internal fn KindCounts.count(self, kind: Int) -> Int { @counts[kind] }

internal fn KindCounts.add(edit self, kind: Int) {
  claim 0 <= kind < @counts.size and @counts == (old @counts).with_item_at(kind, @counts[kind])
  claim @counts[kind] == (old @counts)[kind] + 1

  @counts[kind] += 1
  @mask |= bit_of(kind)
}

internal fn KindCounts.remove(edit self, kind: Int) {
  claim 0 <= kind < @counts.size and @counts == (old @counts).with_item_at(kind, @counts[kind])
  claim @counts[kind] == (old @counts)[kind] - 1

  @counts[kind] -= 1
  var sharing_bit = @counts[kind]
  if @counts.size > 64 {
    for other in kind % 64..@counts.size by 64 {
      invariant other % 64 == kind % 64
      invariant if sharing_bit == 0 {
        every done, count in @counts {
          if done < other and done % 64 == kind % 64 { count == 0 }
        }
      }

      sharing_bit |= @counts[other]
    }
  }

  // A branch on this would often be mispredicted.
  @mask &= ~(u64(Int(sharing_bit == 0)) << (kind & 63))
}

internal inline fn KindCounts.has_rival(self, masks: Masks, kind: Int) -> Bool {
  claim result == any other, count in @counts { count > 0 and masks.clash_always(kind, other) }

  for other in masks.kinds_in(masks.rivals(kind) & @mask) {
    invariant every rival, count in @counts {
      if count > 0 and masks.clash_always(kind, rival) { _rest.has(rival) }
    }

    if @counts[other] > 0 and masks.are_rivals(kind, other) { return true }
  }

  false
}
