// Lists bundles under chains, by their numbers. It does for bundles what lanes and queues do for
// single callers, except that a bundle can be in any number of chains, and can join one late.
import bitset { BitSet }
import sorted { SortedMap }
import ./chains { Chain, lane_of }
import ./masks { Mask, Masks, bit_of, has_kind }

data Member { chain: Chain, number: Int }

// In this order the chains of one key are together, and each starts with its earliest member.
type Row = (Bool, Int, Size, Int)

fn row_of(chain: Chain, number: Int) -> Row {
  (chain.key is not none, chain.key else 0, chain.kind, number)
}

fn member_of(row: Row) -> Member {
  (has_key, key, kind, number) = row
  Member { chain: Chain { kind, key: if has_key { key } else { none } }, number }
}

internal type Roster { rows: SortedMap<Row, ()> }
  claim @rows.is_valid()
  claim every entry in @rows.entries() { entry.key.0 or entry.key.1 == 0 }

internal spec fn Roster.has(self, chain: Chain, number: Int) -> Bool {
  opaque

  @rows.has(row_of(chain, number))
}

internal spec fn Roster.has_chain(self, chain: Chain) -> Bool {
  any number: Int { @has(chain, number) }
}

internal fn Roster.new() -> Roster {
  claim every chain: Chain {
    every number: Int { not result.has(chain, number) }
  }

  Roster { rows: SortedMap.new() }
}

internal fn Roster.add(edit self, chains: [Chain], number: Int) {
  claim every chain: Chain {
    every other: Int {
      @has(chain, other)
        == ((old self).has(chain, other) or (other == number and chains.has(chain)))
    }
  }

  for chain in chains { _ = @rows.put(row_of(chain, number), ()) }
}

internal fn Roster.remove(edit self, chains: [Chain], number: Int) {
  claim every chain: Chain {
    every other: Int {
      @has(chain, other)
        == ((old self).has(chain, other) and not (other == number and chains.has(chain)))
    }
  }

  for chain in chains { _ = @rows.remove(row_of(chain, number)) }
}

// Returns the earliest member of the first chain that has this one's key, and its kind or a higher.
fn Roster.front_from(self, start: Chain) -> Member? {
  claim if result is some(front) {
    @has(front.chain, front.number)
      and front.chain.key == start.key
      and front.chain.kind >= start.kind
  }

  claim every chain: Chain {
    every number: Int {
      if @has(chain, number) and chain.key == start.key and chain.kind >= start.kind {
        result is some(front) and (front.chain.kind, front.number) <= (chain.kind, number)
      }
    }
  }

  var rest = @rows.iter().at_least(row_of(start, Int.min_value()))
  front = member_of((try rest.next()).key)
  if front.chain.key == start.key { front } else { none }
}

// The same, but only among these kinds.
fn Roster.front_among(self, key: Int?, kinds: BitSet, from: Int) -> Member? {
  claim if result is some(front) {
    @has(front.chain, front.number) and is_among(front.chain, key, kinds, from)
  }

  claim every chain: Chain {
    every number: Int {
      if @has(chain, number) and is_among(chain, key, kinds, from) {
        result is some(front) and (front.chain.kind, front.number) <= (chain.kind, number)
      }
    }
  }

  var kind = try kinds.first_from(from)
  loop {
    invariant kind >= from and every chain: Chain {
      every number: Int {
        if @has(chain, number) and is_among(chain, key, kinds, from) { chain.kind >= kind }
      }
    }

    front = try @front_from(Chain { kind, key })
    if kinds.has(front.chain.kind) { return front }
    kind = try kinds.first_from(front.chain.kind)
  }
}

spec fn is_among(chain: Chain, key: Int?, kinds: BitSet, from: Int) -> Bool {
  chain.key == key and kinds.has(chain.kind) and chain.kind >= from
}

// Adds the members of a chain that came before `number` to `found`.
internal fn Roster.find_earlier(self, chain: Chain, number: Int, edit found: Set<Int>) {
  claim every other: Int {
    found.has(other) == ((old found).has(other) or (@has(chain, other) and other < number))
  }

  (low, high) = (row_of(chain, Int.min_value()), row_of(chain, number))
  for entry in @rows.iter().at_least(low).less_than(high) {
    invariant every other: Int {
      if @has(chain, other) and other < number {
        found.has(other) or any left in _rest.entries() { left.key == row_of(chain, other) }
      }
    }

    invariant every left in _rest.entries() { @has(chain, left.key.3) and left.key.3 < number }
    invariant every other in old found { found.has(other) }
    invariant every other in found {
      (old found).has(other) or (@has(chain, other) and other < number)
    }

    found.add(member_of(entry.key).number)
  }
}

internal fn Roster.earliest(self, chain: Chain) -> Int? {
  claim if result is some(first) { @has(chain, first) }
  claim every number: Int {
    if @has(chain, number) { result is some(first) and first <= number }
  }

  if @rows.is_empty() { return none }
  front = try @front_from(chain)
  if front.chain == chain { front.number } else { none }
}

// Whether a chain that clashes with this one has a member, or one that came before `number`.
internal fn Roster.has_clash(self, masks: Masks, chain: Chain, number: Int? = none) -> Bool {
  claim result == any other: Chain {
    any member: Int {
      @has(other, member)
        and masks.chains_clash(other, chain)
        and (number is not some(later) or member < later)
    }
  }

  if @rows.is_empty() { return false }
  var from = 0
  while @front_among(chain.key, masks.clashing_kinds(chain), from) is some(front) {
    invariant every other: Chain {
      every member: Int {
        if @has(other, member) and masks.chains_clash(chain, other) and other.kind < from {
          number is some(later) and member >= later
        }
      }
    }

    if number is not some(later) or front.number < later { return true }
    from = front.chain.kind + 1
  }

  false
}

// Returns each chain that has a member, and clashes with one of `chains`. Neighbors that have the
// same key share one search, so a bundle of many kinds doesn't find a chain once for each.
internal fn Roster.clashes(self, masks: Masks, chains: [Chain]) -> Set<Chain> {
  claim every other: Chain {
    result.has(other) == (@has_chain(other) and masks.reaches(chains, other))
  }

  var found = Set<Chain>(), kinds = BitSet.new()
  if @rows.is_empty() { return found }
  for at, chain in chains {
    invariant every other in found { @has_chain(other) }
    invariant every other: Chain {
      if @has_chain(other) {
        (any done in 0..at { masks.chains_clash(chains[done], other) })
          == (found.has(other) or (at < chains.size and is_among(other, chains[at].key, kinds, 0)))
      }
    }

    kinds.add_all(masks.clashing_kinds(chain))
    if chains.get(at + 1) is some(next) and next.key == chain.key { continue }
    @find_chains(chain.key, kinds, edit found)
    kinds.clear()
  }

  found
}

fn Roster.find_chains(self, key: Int?, kinds: BitSet, edit found: Set<Chain>) {
  claim every chain: Chain {
    found.has(chain)
      == ((old found).has(chain) or (@has_chain(chain) and is_among(chain, key, kinds, 0)))
  }

  var from = 0
  while @front_among(key, kinds, from) is some(front) {
    invariant every chain: Chain {
      found.has(chain)
        == ((old found).has(chain)
          or (@has_chain(chain) and is_among(chain, key, kinds, 0) and chain.kind < from))
    }

    found.add(front.chain)
    from = front.chain.kind + 1
  }
}

// The kinds whose lanes have members.
internal fn Roster.kinds(self) -> Mask {
  claim every kind: Size {
    if @has_chain(lane_of(kind)) { has_kind(result, kind) }
  }

  var kinds: Mask = 0, start = lane_of(0)
  while @front_from(start) is some(front) {
    invariant start.key is none and every kind in 0..start.kind {
      if @has_chain(lane_of(kind)) { has_kind(kinds, kind) }
    }

    kinds |= bit_of(front.chain.kind)
    start.kind = front.chain.kind + 1
  }

  kinds
}
