// What it means for a chain's single waiters to be linked in order, and the lemmas about that.
part of chains

internal spec fn Chain.has(self, callers: [Caller], slot: Int) -> Bool {
  nobody < slot < callers.size
    and callers[slot].standing is :waiting
    and callers[slot].operation.kind == @kind
    and (@key is none or @key == callers[slot].operation.key)
}

// Whether `later` is the next to have come after `earlier`. Nobody stands beyond both ends.
internal spec fn Chain.links(self, callers: [Caller], earlier: Int, later: Int) -> Bool {
  opaque

  (earlier == nobody or @has(callers, earlier))
    and (later == nobody or @has(callers, later))
    and (earlier == nobody or later == nobody or callers[earlier].number < callers[later].number)
    and every slot, caller in callers {
      if @has(callers, slot) {
        (earlier != nobody and (slot == earlier or caller.number < callers[earlier].number))
          or (later != nobody and (slot == later or caller.number > callers[later].number))
      }
    }
}

internal spec fn Chain.has_ends(self, callers: [Caller], ends: Queue) -> Bool {
  @links(callers, nobody, ends.first) and @links(callers, ends.last, nobody)
}

internal proof fn link_is_in_order(chain: Chain, callers: [Caller], earlier: Int, later: Int) {
  require chain.links(callers, earlier, later)

  about chain.links(callers, earlier, later)
  claim earlier == nobody or chain.has(callers, earlier)
  claim later == nobody or chain.has(callers, later)
  claim earlier == nobody or later == nobody or callers[earlier].number < callers[later].number
}

// A change to one caller leaves alone the chains that it isn't in.
internal proof fn other_links_stay(before: [Caller], after: [Caller], slot: Int) {
  require before.size <= after.size
  require every other, caller in after { other == slot or before.get(other) == caller }
  claim every chain: Chain {
    every a: Int {
      every b: Int {
        if chain.links(before, a, b)
            and not chain.has(before, slot)
            and not chain.has(after, slot) {
          chain.links(after, a, b)
        }
      }
    }
  }
}

// A new waiter goes after the last, and no other link changes.
internal proof fn links_after_joining(
  chain: Chain,
  before: [Caller],
  after: [Caller],
  slot: Int,
  last: Int,
) {
  require nobody < slot < before.size, after == with_standing(before, slot, :waiting)
  require every caller in before {
    if caller.standing is :waiting { caller.number < before[slot].number }
  }

  require chain.has(after, slot), chain.links(before, last, nobody)
  claim chain.links(after, last, slot) and chain.links(after, slot, nobody)
  claim every a: Int {
    every b: Int {
      if chain.links(before, a, b) {
        (a == last) == (b == nobody) and (a == last or chain.links(after, a, b))
      }
    }
  }
}

// A waiter's neighbors close up behind it, and no other link changes.
internal proof fn links_after_leaving(
  chain: Chain,
  before: [Caller],
  after: [Caller],
  slot: Int,
  previous: Int,
  next: Int,
) {
  require nobody < slot < before.size, after == with_standing(before, slot, :inside)
  require chain.links(before, previous, slot), chain.links(before, slot, next)
  claim chain.links(after, previous, next)
  claim every a: Int {
    every b: Int {
      if chain.links(before, a, b) {
        (a == previous) == (b == slot)
          and (b == next) == (a == slot)
          and (a == slot or b == slot or chain.links(after, a, b))
      }
    }
  }
}
