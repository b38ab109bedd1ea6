// Folds a compiled table into masks of one word each, so that one AND usually decides.
//
// Kind k has bit k % 64. With more than 64 kinds some share a bit, so a clear bit means no, and a
// set one is checked against the table.
import bitset { BitSet }
import ./conflicts { Conflicts }
import ./groups { Operation }

internal type Mask = u64

internal fn bit_of(kind: Int) -> Mask { u64(1) << (kind & 63) }

// Loops over the positions of the bits that are set.
internal fn bits_of(left: u64) -> Bits { Bits { left } }

internal type Bits { left: u64 }

pub Bits is Iterator {
  fn next(edit self) -> Int? {
    if @left == 0 { return none }
    position = @left.trailing_zeros()
    @left &= @left - 1
    position
  }
}

// The lists are indexed by kind.
//
// A `local` kind has a key, and conflicts with other local kinds only over keys, so operations of
// these kinds can be split up by key. The other kinds are *wide*. A local kind and a wide one never
// conflict over a key.
internal type Masks {
  internal readonly conflicts: List<Conflicts>,
  on_any_key: List<Mask>,
  on_same_key: List<Mask>,
  internal readonly local: Mask,
}

internal fn Masks.new(has_key: [Bool], take conflicts: List<Conflicts>) -> Masks {
  on_any_key = conflicts.map(row => fold(row.on_any_key))
  on_same_key = conflicts.map(row => fold(row.on_same_key))

  // Splitting relies on masks alone, so each kind needs a bit of its own.
  local = if conflicts.size > 64 { 0 } else { choose_local(has_key, on_any_key, on_same_key) }
  Masks { conflicts, on_any_key, on_same_key, local }
}

fn fold(kinds: BitSet) -> Mask {
  var mask: Mask = 0
  for kind in kinds.iter() { mask |= bit_of(kind) }
  mask
}

// Kinds that compare keys, directly or through others, are a family. The whole family is local,
// unless one of them has a rival in it or in an earlier local family.
fn choose_local(has_key: [Bool], on_any_key: [Mask], on_same_key: [Mask]) -> Mask {
  var local: Mask = 0, seen: Mask = 0
  for kind, is_keyed in has_key {
    if not is_keyed or seen & bit_of(kind) != 0 { continue }
    var family: Mask = 0, found = bit_of(kind)
    while found != family {
      family = found
      found |= union_of(on_same_key, family)
    }

    seen |= family
    if union_of(on_any_key, family) & (family | local) == 0 { local |= family }
  }

  local
}

// Joins the masks of some kinds, none of which may share a bit.
fn union_of(masks: [Mask], kinds: Mask) -> Mask {
  var union: Mask = 0
  for kind in bits_of(kinds) { union |= masks[kind] }
  union
}

internal fn Masks.kind_count(self) -> Size { @conflicts.size }

// A kind's *rivals* are those that it conflicts with whatever their keys are.
internal fn Masks.rivals(self, kind: Int) -> Mask { @on_any_key[kind] }

// It's only for a table that has local kinds.
internal fn Masks.rivals_of_any(self, kinds: Mask) -> Mask { union_of(@on_any_key, kinds) }

// Returns the kinds that each kind conflicts with over a key, as far as the last local one.
internal fn Masks.local_clashes(self) -> List<Mask> { copy @on_same_key[..@local.bit_width()] }

internal fn Masks.are_rivals(self, kind: Int, other: Int) -> Bool {
  @conflicts[kind].on_any_key.has(other)
}

// Whether two kinds conflict just when their keys are equal.
internal fn Masks.compare_keys(self, kind: Int, other: Int) -> Bool {
  @conflicts[kind].on_same_key.has(other)
}

internal fn Masks.conflict(self, one: Operation, other: Operation) -> Bool {
  (@rivals(one.kind) & bit_of(other.kind) != 0 and @are_rivals(one.kind, other.kind))
    or (one.key == other.key and @compare_keys(one.kind, other.kind))
}

// Loops over every kind that has one of these bits.
internal fn Masks.kinds_in(self, mask: Mask) -> Kinds {
  Kinds { mask, kind_count: @kind_count(), left: mask }
}

// `left` has the bits that are still to come, of the 64 kinds from `base` on.
internal type Kinds { mask: Mask, kind_count: Size, left: Mask, base: Int = 0 }

pub Kinds is Iterator {
  fn next(edit self) -> Int? {
    if @left == 0 {
      if @mask == 0 or @base + 64 >= @kind_count { return none }
      (@left, @base) = (@mask, @base + 64)
    }

    kind = @base + @left.trailing_zeros()
    @left &= @left - 1
    if kind < @kind_count { kind } else { none }
  }
}

// A count for each kind. `mask` has the bits of those whose count isn't 0.
internal type KindCounts { internal readonly mask: Mask = 0, counts: List<u32> }

internal fn KindCounts.new(kind_count: Size) -> KindCounts {
  KindCounts { counts: List.filled(kind_count, 0) }
}

internal fn KindCounts.count(self, kind: Int) -> Int { @counts[kind] }

internal fn KindCounts.add(edit self, kind: Int) {
  @counts[kind] += 1
  @mask |= bit_of(kind)
}

internal fn KindCounts.remove(edit self, kind: Int) {
  @counts[kind] -= 1
  var sharing_bit = @counts[kind]
  if @counts.size > 64 {
    for other in kind % 64..@counts.size by 64 { sharing_bit |= @counts[other] }
  }

  // A branch on this would often be mispredicted.
  @mask &= ~(u64(Int(sharing_bit == 0)) << (kind & 63))
}

internal inline fn KindCounts.has_rival(self, masks: Masks, kind: Int) -> Bool {
  for other in masks.kinds_in(masks.rivals(kind) & @mask) {
    if @counts[other] > 0 and masks.are_rivals(kind, other) { return true }
  }

  false
}
