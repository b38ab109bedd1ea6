// Tracks which operations are inside a gate.
import bitset { BitSet }
import ./conflicts { Conflicts }

// What a caller wants to do. If its kind has no key, `key` is 0.
internal data Operation { kind: Size, key: Int = 0 }

// Each method takes the `conflicts` of its operation's kind.
internal type Holders {
  kinds: BitSet,  // The kinds whose count isn't 0.
  by_kind: List<Size>,
  by_operation: Map<Operation, Size> = Map(),  // Only for kinds whose keys matter. No count is 0.
}

internal fn Holders.new(kind_count: Size) -> Holders {
  Holders { kinds: BitSet.new(), by_kind: List.filled(kind_count, 0) }
}

// Whether a holder conflicts with an operation, whatever its key is.
internal fn Holders.block_kind(self, conflicts: Conflicts) -> Bool {
  conflicts.on_any_key.has_any(@kinds)
}

// Whether a holder conflicts with an operation over its key. The key is looked up only if the masks
// can't decide.
internal fn Holders.block_key(self, key: Int, conflicts: Conflicts) -> Bool {
  conflicts.on_same_key.has_any(@kinds) and conflicts.on_same_key.iter().any(kind => {
    @kinds.has(kind) and @by_operation.has(Operation { kind, key })
  })
}

internal fn Holders.add(edit self, operation: Operation, conflicts: Conflicts) {
  @kinds.add(operation.kind)
  @by_kind[operation.kind] += 1
  if not conflicts.on_same_key.is_empty() { @by_operation.get_or_insert(operation, 0) += 1 }
}

// Removes one holder of `operation`, which has to be inside.
internal fn Holders.remove(edit self, operation: Operation, conflicts: Conflicts) {
  @by_kind[operation.kind] -= 1
  if @by_kind[operation.kind] == 0 { @kinds.remove(operation.kind) }
  if conflicts.on_same_key.is_empty() { return }

  // Most keys have one holder, so removing the entry first saves a lookup.
  count = @by_operation.swap_remove(operation) else panic("only a holder is removed")
  if count > 1 { @by_operation[operation] = count - 1 }
}
