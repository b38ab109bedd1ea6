// Names the lists that callers are kept in. An operation is in two *chains*: the *lane* for its
// kind, and the *queue* for its kind and key.
//
// The hub compares a bundle with other callers a chain at a time. Two lanes *clash* if their kinds
// always conflict, and two queues do if they have the same key and their kinds conflict over it.
part proofs/chains

import ./callers { Caller, with_standing }
import ./groups { Operation, Queue, nobody }

// The callers of one kind, or just those of them that have one key.
internal data Chain { kind: Size, key: Int? }

internal fn lane_of(kind: Size) -> Chain { Chain { kind, key: none } }

internal fn queue_of(operation: Operation) -> Chain {
  Chain { kind: operation.kind, key: operation.key }
}

internal fn chains_of(operation: Operation) -> [Chain; 2] {
  [lane_of(operation.kind), queue_of(operation)]
}
