// Says which waiting bundles are worth another look, by their numbers.
//
// A waiter is *parked* at one of its chains where it's blocked, and gets a look only when someone
// who clashes with that chain leaves. Whatever blocks the earliest of those parked at a chain
// blocks the rest, so no search is slowed by a long queue.
import ./callers { Chain }
import ./masks { Masks }
import ./roster { Roster }

// A chain, and its position among a bundle's.
internal data Spot { chain: Chain, at: Size }

fn is_earlier(a: Int, b: Int) -> Bool { a < b }

internal type Parking {
  internal readonly spots: Map<Int, Spot> = Map(),
  parked: Roster = Roster.new(),
  looks: Heap<Int> = Heap(),  // Those who are due one, and may have stopped waiting since.
}
  claim is_heap(@looks.items(), is_earlier)
  claim every chain: Chain {
    every number: Int { @parked.has(chain, number) == @has(chain, number) }
  }

internal spec fn Parking.has(self, chain: Chain, number: Int) -> Bool {
  @spots.get(number) is some(spot) and spot.chain == chain
}

// Whether a waiter is parked at a chain, where neither it nor an earlier one is due a look.
internal spec fn Parking.skips(self, chain: Chain, number: Int) -> Bool {
  opaque

  @has(chain, number) and not any look in @looks.items() { look <= number and @has(chain, look) }
}

internal spec fn Parking.skips_no_more(self, before: Parking) -> Bool {
  every chain: Chain {
    every number: Int {
      if @skips(chain, number) { before.skips(chain, number) }
    }
  }
}

// The same, apart from one waiter at one chain.
internal spec fn Parking.skips_one_more(self, before: Parking, at: Chain, waiter: Int) -> Bool {
  every chain: Chain {
    every number: Int {
      if @skips(chain, number) {
        before.skips(chain, number) or (chain == at and number == waiter)
      }
    }
  }
}

internal spec fn Parking.skips_none_at(self, chain: Chain) -> Bool {
  every number: Int { not @skips(chain, number) }
}

internal fn Parking.new() -> Parking { Parking {} }

// It may be parked somewhere else already.
internal fn Parking.park(edit self, number: Int, spot: Spot) {
  claim every other: Int {
    @spots.get(other) == if other == number { some(spot) } else { (old @spots).get(other) }
  }

  claim @skips_one_more(old self, spot.chain, number)
  claim (old @spots).has(number) or @next_look() == (old self).next_look()

  @remove(number)
  @spots[number] = spot
  @parked.add([spot.chain], number)
}

// If it was parked, the next waiter there gets a look.
internal fn Parking.remove(edit self, number: Int) {
  claim every other: Int {
    @spots.get(other) == if other == number { none } else { (old @spots).get(other) }
  }

  claim @skips_no_more(old self)
  claim (old @spots).has(number) or @next_look() == (old self).next_look()

  spot = @spots.swap_remove(number) else return
  @parked.remove([spot.chain], number)
  @plan_look(spot.chain)
}

// Call it when someone with these chains has left.
internal fn Parking.plan_looks(edit self, masks: Masks, chains: [Chain]) {
  claim @skips_no_more(old self) and every chain: Chain {
    if masks.reaches(chains, chain) { @skips_none_at(chain) }
  }

  freed = @parked.clashes(masks, chains)
  for chain in freed {
    invariant @skips_no_more(old self)
    invariant every done in freed { _rest.has(done) or @skips_none_at(done) }

    @plan_look(chain)
  }
}

internal fn Parking.plan_look(edit self, chain: Chain) {
  claim @skips_no_more(old self) and @skips_none_at(chain)

  if @parked.earliest(chain) is some(number) { @looks.push(number, is_earlier) }
}

// The earliest of those who are due a look.
internal fn Parking.next_look(self) -> Int? { @looks.peek() }

// Call it once that one is blocked where it's parked, or isn't parked any more.
internal fn Parking.finish_look(edit self) {
  claim every chain: Chain {
    every number: Int {
      if @skips(chain, number) and not (old self).skips(chain, number) {
        (old self).next_look() is some(look) and look <= number and @has(chain, look)
      }
    }
  }

  @looks.pop(is_earlier)
}
