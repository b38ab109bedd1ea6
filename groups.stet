// Groups the single calls in a hub's hall by their operations, in a hash table. It hashes only the
// key, so one short run of cells has every kind that's using a key.

// What a caller wants to do. If its kind has no key, `key` is 0.
internal data Operation { kind: Size, key: Int = 0 }

// Where a caller's record is. Each caller is a task, so memory would run out long before these.
internal type Slot = u32

internal const nobody: Slot = 0

// The ends of a list of waiters.
internal data Queue { first: Slot = nobody, last: Slot = nobody }

// The callers of one operation.
internal data Group { key: Int = 0, kind: u32 = vacant, holders: u32 = 0, queue: Queue = Queue {} }

internal fn Group.is_empty(self) -> Bool { @holders == 0 and @queue.first == nobody }

const vacant = u32.max_value()

internal fn Group.operation(self) -> Operation { Operation { kind: @kind, key: @key } }

// It uses linear probing.
internal type Groups {
  cells: List<Group>,
  used: Size = 0,
  positions: ProofOnly<Positions> = proof_only(Positions()),
}
  claim is_power_of_two(@cells.size) and @cells.size >= 4
  claim @used == @cells.count(cell => cell.kind != vacant) and @used * 2 <= @cells.size
  claim are_positions(@positions, @cells, -1) and are_reachable(@cells, -1)

type Positions = SpecMap<Operation, Int>

internal fn Groups.new(size: Size = 4) -> Groups {
  proved require is_power_of_two(size) and size >= 4
  claim every operation: Operation { result.position_of(operation) is none }
  claim result.cells.size == size and result.used == 0

  Groups { cells: List.filled(size, Group {}) }
}

internal spec fn Groups.position_of(self, operation: Operation) -> Int? {
  @positions.get(operation)
}

// An operation that isn't in the table has an empty group.
internal spec fn Groups.get(self, operation: Operation) -> Group {
  group_of(operation, @positions, @cells)
}

// 2^64 divided by the golden ratio.
const multiplier: u64 = 0x9e37_79b9_7f4a_7c15

// Folding the product's two halves together spreads out keys that differ only in their high bits.
fn home(key: Int, size: Size) -> Int {
  require size > 0
  claim 0 <= result < size

  bits = u64.wrap(key)
  Int(((bits *% multiplier) ^ bits.mul_high(multiplier)) & u64(size - 1))
}

fn after(at: Int, size: Size) -> Int {
  proved require is_power_of_two(size) and 0 <= at < size
  claim result == if at + 1 == size { 0 } else { at + 1 }

  (at + 1) & (size - 1)
}

fn distance(from: Int, to: Int, size: Size) -> Int {
  proved require is_power_of_two(size) and 0 <= from < size and 0 <= to < size
  claim result == if from <= to { to - from } else { to - from + size }

  (to - from) & (size - 1)
}

internal fn Groups.prefetch(self, key: Int) { @cells.prefetch(home(key, @cells.size)) }

// A group's position lasts until the next `find_or_add` or `remove`.
internal inline fn Groups.at(self, position: Int) -> Group { @cells[position] }

internal inline fn Groups.set(edit self, position: Int, holders: u32, queue: Queue) {
  claim every operation: Operation {
    @position_of(operation) == (old self).position_of(operation)
      and if @position_of(operation) == position {
        @get(operation).holders == holders and @get(operation).queue == queue
      } else {
        @get(operation) == (old self).get(operation)
      }
  }

  edit group = @cells[position]
  (group.holders, group.queue) = (holders, queue)
}

internal fn Groups.is_empty(self) -> Bool {
  claim if result {
    every operation: Operation { @position_of(operation) is none }
  }

  @used == 0
}

// Loops over the groups that have this key.
internal inline fn Groups.with_key(self, key: Int) -> Run {
  claim result.key == key and identical(result.groups, self)
  claim every kind: Size {
    result.has(kind) == (@position_of(Operation { kind, key }) is not none)
  }

  Run { groups: self, key, at: home(key, @cells.size) }
}

internal type Run { internal readonly groups: read Groups, internal readonly key: Int, at: Int }
  claim 0 <= @at < @groups.cells.size

// Whether the group of this kind is still to come.
internal spec fn Run.has(self, kind: Size) -> Bool {
  @groups.position_of(Operation { kind, key: @key }) is some(position)
    and is_full(@groups.cells, @at, position)
}

pub Run is Iterator {
  inline fn next(edit self) -> Group? {
    claim @key == old @key and identical(@groups, old @groups)
    claim if result is some(group) {
      (old self).has(group.kind)
        and group == @groups.get(Operation { kind: group.kind, key: @key })
        and every kind: Size { @has(kind) == ((old self).has(kind) and kind != group.kind) }
    } else {
      every kind: Size { not (old self).has(kind) and not @has(kind) }
    }

    while @groups.cells[@at].kind != vacant {
      invariant 0 <= @at < @groups.cells.size
        and @key == old @key
        and identical(@groups, old @groups)
      invariant every kind: Size { @has(kind) == (old self).has(kind) }

      prove any cell in @groups.cells { cell.kind == vacant }
      group = @groups.cells[@at]
      @at = after(@at, @groups.cells.size)
      if group.key == @key { return group }
    }

    none
  }
}

internal fn Groups.has_key(self, key: Int) -> Bool {
  claim result or every kind: Size { @position_of(Operation { kind, key }) is none }

  var run = @with_key(key)
  run.next() is not none
}

// Returns the position of an operation's group, or else of the vacant cell where it would go.
internal inline fn Groups.find(self, operation: Operation) -> Int {
  claim 0 <= result < @cells.size and is_full(@cells, home(operation.key, @cells.size), result)
  claim if @position_of(operation) is some(position) {
    result == position and @at(result) == @get(operation)
  } else {
    @cells[result].kind == vacant
  }

  var at = home(operation.key, @cells.size)
  while @cells[at].kind != vacant
      and (@cells[at].key != operation.key or @cells[at].kind != operation.kind) {
    invariant if @position_of(operation) is some(position) { is_full(@cells, at, position) }

    at = after(at, @cells.size)
  }

  at
}

internal fn Groups.queue(self, operation: Operation) -> Queue {
  claim result == @get(operation).queue

  group = @at(@find(operation))
  if group.kind == vacant { Queue {} } else { group.queue }
}

internal inline fn Groups.find_or_add(edit self, operation: Operation) -> Int {
  require operation.kind < vacant
  claim @position_of(operation) == result and @at(result) == @get(operation)
  claim every other: Operation {
    @get(other).holders == (old self).get(other).holders
      and @get(other).queue == (old self).get(other).queue
      and (other == operation
        or (@position_of(other) is none) == ((old self).position_of(other) is none))
  }

  if @used * 2 >= @cells.size { @grow() }
  at = @find(operation)
  if @cells[at].kind == vacant {
    @fill(at, Group { key: operation.key, kind: u32(operation.kind) })
  }

  at
}

inline fn Groups.fill(edit self, at: Int, group: Group) {
  proved require @used * 2 < @cells.size
    and group.kind != vacant
    and @position_of(group.operation()) is none
  proved require 0 <= at < @cells.size
    and @cells[at].kind == vacant
    and is_full(@cells, home(group.key, @cells.size), at)
  claim @used == old @used + 1 and @cells.size == old @cells.size
  claim @positions == (old @positions).with_entry(group.operation(), at)
  claim every other: Operation {
    @get(other) == if other == group.operation() { group } else { (old self).get(other) }
  }

  @cells[at] = group
  @used += 1
  @positions = proof_only(@positions.with_entry(group.operation(), at))
}

// Closes the gap by moving later groups back, so that no search ends there too soon.
internal inline fn Groups.remove(edit self, position: Int) {
  require @cells[position].kind != vacant
  claim every operation: Operation {
    if (old self).position_of(operation) is some(was) and was != position {
      @position_of(operation) is not none and @get(operation) == (old self).get(operation)
    } else {
      @position_of(operation) is none
    }
  }

  size = @cells.size
  spec others = @positions.without(@cells[position].operation())
  spec cells = @cells
  prove any cell in cells { cell.kind == vacant }
  @positions = proof_only(others)
  var gap = position, at = after(position, size)
  while @cells[at].kind != vacant {
    invariant @cells.size == size and 0 <= gap < size and 0 <= at < size and gap != at
    invariant every i in 0..size { (@cells[i].kind == vacant) == (cells[i].kind == vacant) }
    invariant is_full(@cells, gap, at)
    invariant are_positions(@positions, @cells, gap)
    invariant are_reachable(@cells, gap)
    invariant every operation: Operation {
      @positions.has(operation) == others.has(operation)
        and group_of(operation, @positions, @cells) == group_of(operation, others, cells)
    }

    // No search for a group that has been passed over crosses the gap.
    invariant every i in 0..size {
      if i != gap and is_between(gap, i, at) { not is_between(home(@cells[i].key, size), gap, i) }
    }

    if distance(home(@cells[at].key, size), at, size) >= distance(gap, at, size) {
      @cells[gap] = @cells[at]
      @positions = proof_only(@positions.with_entry(@cells[gap].operation(), gap))
      gap = at
    }

    at = after(at, size)
  }

  @cells[gap].kind = vacant
  @used -= 1
}

fn Groups.grow(edit self) {
  claim @used * 2 < @cells.size
  claim every operation: Operation {
    @get(operation) == (old self).get(operation)
      and (@position_of(operation) is none) == ((old self).position_of(operation) is none)
  }

  var larger = Groups.new(@cells.size * 2)
  for at, group in @cells {
    invariant larger.used == @cells[..at].count(cell => cell.kind != vacant)
    invariant every operation: Operation {
      if @position_of(operation) is some(position) and position < at {
        larger.position_of(operation) is not none and larger.get(operation) == @get(operation)
      } else {
        larger.position_of(operation) is none
      }
    }

    if group.kind != vacant { larger.fill(larger.find(group.operation()), group) }
  }

  self = larger
}

// The claims above are written in terms of these definitions. Two of them leave out a `gap`.

spec fn is_power_of_two(size: Size) -> Bool { size > 0 and size & (size - 1) == 0 }

// Whether a search that goes from `from` to `to`, round the end if need be, passes over `at`.
spec fn is_between(from: Int, at: Int, to: Int) -> Bool {
  if from <= to { from <= at < to } else { at >= from or at < to }
}

spec fn is_full(cells: [Group], from: Int, to: Int) -> Bool {
  every at, cell in cells {
    if is_between(from, at, to) { cell.kind != vacant }
  }
}

spec fn are_reachable(cells: [Group], gap: Int) -> Bool {
  every at, cell in cells {
    if cell.kind != vacant and at != gap { is_full(cells, home(cell.key, cells.size), at) }
  }
}

spec fn are_positions(positions: Positions, cells: [Group], gap: Int) -> Bool {
  (every at, cell in cells {
    if cell.kind != vacant and at != gap { positions.get(cell.operation()) == at }
  })
    and every operation, at in positions {
      0 <= at < cells.size
        and at != gap
        and cells[at].kind != vacant
        and cells[at].operation() == operation
    }
}

spec fn group_of(operation: Operation, positions: Positions, cells: [Group]) -> Group {
  if positions.get(operation) is some(at) and 0 <= at < cells.size { cells[at] } else { Group {} }
}
