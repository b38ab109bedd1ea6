// Says which waiting bundles are worth another look, by their numbers.
//
// A waiter is *parked* at one of its chains where it's blocked, and gets a look only when someone
// who clashes with that chain leaves. Whatever blocks the earliest of those parked at a chain
// blocks the rest, so no search is slowed by a long queue.
//
// The earliest urgent waiter at a chain gets a look of its own, and those looks are taken first.
import ./chains { Chain }
import ./masks { Masks }
import ./roster { Roster }

// A chain, its position among those that a waiter shares with its twins, whether they're urgent,
// and how often they've been moved.
internal data Spot { chain: Chain, at: Size, is_urgent: Bool, moves: Int = 0 }

internal data Look { number: Int, is_urgent: Bool }

fn goes_first(a: Look, b: Look) -> Bool {
  if a.is_urgent == b.is_urgent { a.number < b.number } else { a.is_urgent }
}

internal type Parking {
  internal readonly spots: Map<Int, Spot> = Map(),
  parked: Roster = Roster.new(),
  urgent: Roster = Roster.new(),  // They're in `parked` too.
  looks: Heap<Look> = Heap(),     // Those who are due one, and may have stopped waiting since.
}
  claim is_heap(@looks.items(), goes_first)
  claim every chain: Chain {
    every number: Int { @parked.has(chain, number) == @has(chain, number) }
  }
  claim every chain: Chain {
    every number: Int {
      @urgent.has(chain, number) == (@has(chain, number) and @is_urgent(number))
    }
  }

internal spec fn Parking.has(self, chain: Chain, number: Int) -> Bool {
  @spots.get(number) is some(spot) and spot.chain == chain
}

internal spec fn Parking.is_urgent(self, number: Int) -> Bool {
  @spots.get(number) is some(spot) and spot.is_urgent
}

internal spec fn Parking.has_urgent_look(self, number: Int) -> Bool {
  opaque

  any look in @looks.items() { look.is_urgent and look.number == number }
}

// Whether each new urgent look is at someone who was parked as urgent.
internal spec fn Parking.hurries_only_the_urgent(self, before: Parking) -> Bool {
  every number: Int {
    if @has_urgent_look(number) { before.has_urgent_look(number) or before.is_urgent(number) }
  }
}

// Whether a waiter is parked at a chain, where neither it nor an earlier one is due a look. For an
// urgent waiter, only an urgent look counts.
internal spec fn Parking.skips(self, chain: Chain, number: Int) -> Bool {
  opaque

  @has(chain, number) and not any look in @looks.items() {
    look.number <= number
      and @has(chain, look.number)
      and (look.is_urgent or not @is_urgent(number))
  }
}

internal spec fn Parking.skips_no_more(self, before: Parking) -> Bool {
  every chain: Chain {
    every number: Int {
      if @skips(chain, number) { before.skips(chain, number) }
    }
  }
}

// The same, apart from one waiter at one chain.
internal spec fn Parking.skips_one_more(self, before: Parking, at: Chain, waiter: Int) -> Bool {
  every chain: Chain {
    every number: Int {
      if @skips(chain, number) {
        before.skips(chain, number) or (chain == at and number == waiter)
      }
    }
  }
}

internal spec fn Parking.skips_none_at(self, chain: Chain) -> Bool {
  every number: Int { not @skips(chain, number) }
}

internal fn Parking.new() -> Parking { Parking {} }

// It may be parked somewhere else already.
internal fn Parking.park(edit self, number: Int, spot: Spot) {
  claim every other: Int {
    @spots.get(other) == if other == number { some(spot) } else { (old @spots).get(other) }
  }

  claim @skips_one_more(old self, spot.chain, number) and @hurries_only_the_urgent(old self)
  claim (old @spots).has(number) or @next_look() == (old self).next_look()

  @remove(number)
  @spots[number] = spot
  @parked.add([spot.chain], number)
  if spot.is_urgent { @urgent.add([spot.chain], number) }
}

// If it was parked, the next waiter there gets a look.
internal fn Parking.remove(edit self, number: Int) {
  claim every other: Int {
    @spots.get(other) == if other == number { none } else { (old @spots).get(other) }
  }

  claim @skips_no_more(old self) and @hurries_only_the_urgent(old self)
  claim (old @spots).has(number) or @next_look() == (old self).next_look()

  spot = @spots.swap_remove(number) else return
  @parked.remove([spot.chain], number)
  if spot.is_urgent { @urgent.remove([spot.chain], number) }
  @plan_look(spot.chain)
}

// Call it when someone with these chains has left.
internal fn Parking.plan_looks(edit self, masks: Masks, chains: [Chain]) {
  claim @hurries_only_the_urgent(old self)
  claim @skips_no_more(old self) and every chain: Chain {
    if masks.reaches(chains, chain) { @skips_none_at(chain) }
  }

  freed = @parked.clashes(masks, chains)
  for chain in freed {
    invariant @skips_no_more(old self) and @hurries_only_the_urgent(old self)
    invariant every done in freed { _rest.has(done) or @skips_none_at(done) }

    @plan_look(chain)
  }
}

internal fn Parking.plan_look(edit self, chain: Chain) {
  claim @skips_no_more(old self) and @skips_none_at(chain) and @hurries_only_the_urgent(old self)

  earliest = @parked.earliest(chain) else return
  @looks.push(Look { number: earliest, is_urgent: false }, goes_first)
  if @urgent.earliest(chain) is some(number) {
    @looks.push(Look { number, is_urgent: true }, goes_first)
  }
}

// The earliest of the urgent looks that are due, or else of the others.
internal fn Parking.next_look(self) -> Look? { @looks.peek() }

// Call it once that one is blocked where it's parked, or isn't parked any more.
internal fn Parking.finish_look(edit self) {
  claim @hurries_only_the_urgent(old self)
  claim every chain: Chain {
    every number: Int {
      if @skips(chain, number) and not (old self).skips(chain, number) {
        (old self).next_look() is some(look) and look.number <= number and @has(chain, look.number)
      }
    }
  }

  @looks.pop(goes_first)
}
