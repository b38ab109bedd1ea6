// A hash table of the operations that are at a gate. It hashes only the key, so one short run of
// cells has every kind that's using a key.

// What a caller wants to do. If its kind has no key, `key` is 0.
internal data Operation { kind: Size, key: Int = 0 }

// Where a caller's record is. Each caller is a task, so memory would run out long before these.
internal type Slot = u32

internal const nobody: Slot = 0

// The ends of a list of waiters.
internal data Queue { first: Slot = nobody, last: Slot = nobody }

// The callers of one operation.
internal data Group { key: Int = 0, kind: u32 = vacant, holders: u32 = 0, queue: Queue = Queue {} }

internal fn Group.is_empty(self) -> Bool { @holders == 0 and @queue.first == nobody }

const vacant = u32.max_value()

// It uses linear probing. The number of cells is a power of two, and at least half are vacant.
internal type Groups { cells: List<Group>, used: Size = 0 }

internal fn Groups.new() -> Groups { Groups { cells: List.filled(4, Group {}) } }

// 2^64 divided by the golden ratio.
const multiplier: u64 = 0x9e37_79b9_7f4a_7c15

// Folding the product's two halves together spreads out keys that differ only in their high bits.
fn Groups.home(self, key: Int) -> Int {
  bits = u64.wrap(key)
  Int(((bits *% multiplier) ^ bits.mul_high(multiplier)) & u64(@cells.size - 1))
}

fn Groups.after(self, at: Int) -> Int { (at + 1) & (@cells.size - 1) }

internal fn Groups.prefetch(self, key: Int) { @cells.prefetch(@home(key)) }

// A group's position lasts until the next `find_or_add` or `remove`.
internal inline fn Groups.at(self, position: Int) -> edit Group { @cells[position] }

// Whether `test` holds of a group that has this key.
internal inline fn Groups.any_with_key(self, key: Int, test: fn(Group) -> Bool) -> Bool {
  var at = @home(key)
  while @cells[at].kind != vacant {
    if @cells[at].key == key and test(@cells[at]) { return true }
    at = @after(at)
  }

  false
}

internal fn Groups.is_empty(self) -> Bool { @used == 0 }

internal fn Groups.has_key(self, key: Int) -> Bool { @any_with_key(key, _ => true) }

internal inline fn Groups.each_with_key(self, key: Int, visit: fn(Group)) {
  _ = @any_with_key(key, group => {
    visit(group)
    false
  })
}

// Returns the position of an operation's group, or else of the vacant cell where it would go.
internal inline fn Groups.find(self, operation: Operation) -> Int {
  var at = @home(operation.key)
  while @cells[at].kind != vacant
      and (@cells[at].key != operation.key or @cells[at].kind != operation.kind) {
    at = @after(at)
  }

  at
}

internal inline fn Groups.find_or_add(edit self, operation: Operation) -> Int {
  if @used * 2 >= @cells.size { @grow() }
  at = @find(operation)
  if @cells[at].kind == vacant {
    @cells[at] = Group { key: operation.key, kind: u32(operation.kind) }
    @used += 1
  }

  at
}

// Closes the gap by moving later groups back, so that no search ends there too soon.
internal inline fn Groups.remove(edit self, position: Int) {
  var gap = position, at = @after(position)
  while @cells[at].kind != vacant {
    from_home = (at - @home(@cells[at].key)) & (@cells.size - 1)
    if from_home >= (at - gap) & (@cells.size - 1) {
      @cells[gap] = @cells[at]
      gap = at
    }

    at = @after(at)
  }

  @cells[gap].kind = vacant
  @used -= 1
}

fn Groups.grow(edit self) {
  before = replace(edit @cells, List.filled(@cells.size * 2, Group {}))
  for group in before {
    if group.kind == vacant { continue }
    @cells[@find(Operation { kind: group.kind, key: group.key })] = group
  }
}
