// Says which waiting bundles are worth another look, by their numbers.
//
// A waiter is *parked* at one of its chains where it's blocked, and gets a look only when someone
// who clashes with that chain leaves. Whatever blocks the earliest of those parked at a chain
// blocks the rest, so no search is slowed by a long queue.
import ./callers { Chain }
import ./masks { Masks }
import ./roster { Roster }

// A chain, and its position among a bundle's.
internal data Spot { chain: Chain, at: Size }

fn is_earlier(a: Int, b: Int) -> Bool { a < b }

internal type Parking {
  internal readonly spots: Map<Int, Spot> = Map(),
  parked: Roster = Roster.new(),
  looks: Heap<Int> = Heap(),  // Those who are due one, and may have stopped waiting since.
}

internal fn Parking.new() -> Parking { Parking {} }

// It may be parked somewhere else already.
internal fn Parking.park(edit self, number: Int, spot: Spot) {
  @remove(number)
  @spots[number] = spot
  @parked.add([spot.chain], number)
}

// If it was parked, the next waiter there gets a look.
internal fn Parking.remove(edit self, number: Int) {
  spot = @spots.swap_remove(number) else return
  @parked.remove([spot.chain], number)
  @plan_look(spot.chain)
}

// Call it when someone with these chains has left.
internal fn Parking.plan_looks(edit self, masks: Masks, chains: [Chain]) {
  for chain in @parked.clashes(masks, chains) { @plan_look(chain) }
}

internal fn Parking.plan_look(edit self, chain: Chain) {
  if @parked.earliest(chain) is some(number) { @looks.push(number, is_earlier) }
}

// The earliest of those who are due a look.
internal fn Parking.next_look(self) -> Int? { @looks.peek() }

// Call it once that one is blocked where it's parked, or isn't parked any more.
internal fn Parking.finish_look(edit self) { @looks.pop(is_earlier) }
