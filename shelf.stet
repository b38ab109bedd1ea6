// Where one stripe keeps its hubs, or its shards.
import tasks

// The runtime gives a lock of its own to each of this many.
internal const stripe_count = 128

// Says where a hub or a shard is kept. Its remainder by the number of stripes is the stripe, and
// its quotient by `stripe_count` is the row.
internal type Address = Int

// Only `Notify.new` gives ids that no other set of stripes has. Nothing waits on these.
internal type GateId = tasks.Notify

// A row has at most one item, unless the program has provided fewer than `stripe_count` stripes.
internal type Shelf<T: Owned> { rows: List<List<Item<T>>> }

type Item<T: Owned> { address: Address, id: GateId, value: T }

internal fn Shelf.new() -> Shelf<T> { Shelf { rows: [] } }

internal inline fn Shelf.get(self, address: Address, id: GateId) -> edit T? {
  if edit @rows.get(address / stripe_count) is some(row) {
    for edit item in row {
      if item.address == address and item.id == id { return item.value }
    }
  }

  none
}

internal fn Shelf.add(edit self, address: Address, id: GateId, take value: T) {
  while @rows.size <= address / stripe_count { @rows.push([]) }
  edit row = @rows[address / stripe_count]
  item = Item { address, id, value }

  // A push would make room for several, and they're large.
  if row.is_empty() { row = [item] } else { row.push(item) }
}

// It does nothing unless this gate has the address.
internal fn Shelf.remove(edit self, address: Address, id: GateId) {
  edit row = @rows.get(address / stripe_count) else return
  row.retain(item => item.address != address or item.id != id)
  if row.is_empty() { row = [] }  // This frees its memory.
}
