// Tracks which operations are inside a gate.
import ./groups { Groups, Operation }
import ./masks { KindCounts, Masks }

internal type Holders { kinds: KindCounts, groups: Groups }

internal fn Holders.new(kind_count: Size) -> Holders {
  Holders { kinds: KindCounts.new(kind_count), groups: Groups.new() }
}

// Whether a holder conflicts with an operation, whatever its key is.
internal fn Holders.block_kind(self, masks: Masks, kind: Size) -> Bool {
  @kinds.has_rival(masks, kind)
}

// Whether a holder conflicts with an operation over its key.
internal fn Holders.block_key(self, masks: Masks, operation: Operation) -> Bool {
  @groups.any_with_key(operation.key, group => masks.compare_keys(operation.kind, group.kind))
}

internal fn Holders.add(edit self, operation: Operation) {
  @kinds.add(operation.kind)
  at = @groups.find_or_add(operation)
  @groups.at(at).holders += 1
}

// Removes one holder of `operation`, which has to be inside.
internal fn Holders.remove(edit self, operation: Operation) {
  @kinds.remove(operation.kind)
  at = @groups.find(operation)
  @groups.at(at).holders -= 1
  if @groups.at(at).holders == 0 { @groups.remove(at) }
}
