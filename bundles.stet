// Tracks the bundles at a hub: which are inside, and how often each waiter has been overtaken. A
// bundle goes by its arrival's number.
//
// A waiter that has the same chains as an earlier one is its *twin*, and isn't parked until that
// one stops waiting. Otherwise a crowd on a few keys would all be moved at each departure.
import ./callers { Chain, Standing, chains_of }
import ./groups { Operation }
import ./masks { Mask, Masks }
import ./parking { Parking, Spot }
import ./roster { Roster }

// The lanes and the queues of a caller's parts. Two callers conflict just if two of their chains
// clash.
internal type Bundle { internal readonly chains: List<Chain> }

internal fn Bundle.new(parts: [Operation]) -> Bundle {
  var chains = List<Chain>()
  for part in parts { chains.extend(chains_of(part)) }

  // This is the rosters' order. It also makes twins of bundles that list their parts differently.
  chains.sort_by(chain => (chain.key is not none, chain.key else 0, chain.kind))
  chains.dedup()
  Bundle { chains }
}

// The kinds that some part conflicts with, whatever their keys are.
internal fn Bundle.rivals(self, masks: Masks) -> Mask {
  var rivals: Mask = 0
  for chain in @chains { rivals |= masks.rivals(chain.kind) }
  rivals
}

internal data Visit { bundle: Bundle, is_inside: Bool, overtakes_left: Size = 0 }

// A roster has a bundle under all of its chains.
internal type Bundles {
  internal readonly visits: Map<Int, Visit> = Map(),
  holders: Roster = Roster.new(),
  waiters: Roster = Roster.new(),
  protected: Roster = Roster.new(),
  internal readonly parking: Parking = Parking.new(),
  twins: Map<Int, Int> = Map(),  // A waiter's twin may have given up.
  latest_waiters: Map<List<Chain>, Int> = Map(),
}

internal fn Bundles.new() -> Bundles { Bundles {} }

internal fn Bundles.is_empty(self) -> Bool { @visits.is_empty() }

internal fn Bundles.standing(self, number: Int) -> Standing {
  visit = @visits.get(number) else return :gone
  if visit.is_inside { :inside } else { :waiting }
}

internal fn Bundles.get(self, number: Int) -> read Bundle { @visits[number].bundle }

internal fn Bundles.add_holder(edit self, take bundle: Bundle, number: Int) {
  @holders.add(bundle.chains, number)
  @visits[number] = Visit { bundle, is_inside: true }
}

internal fn Bundles.add_waiter(
  edit self,
  take bundle: Bundle,
  number: Int,
  max_overtakes: Size,
  blocked_at: Size,
) {
  @waiters.add(bundle.chains, number)
  if max_overtakes == 0 { @protected.add(bundle.chains, number) }
  if @latest_waiters.put(bundle.chains, number) is some(earlier) {
    @twins[earlier] = number
  } else {
    @parking.park(number, Spot { chain: bundle.chains[blocked_at], at: blocked_at })
  }

  @visits[number] = Visit { bundle, is_inside: false, overtakes_left: max_overtakes }
}

// Takes out a holder or a waiter.
internal fn Bundles.remove(edit self, number: Int) -> Bundle {
  visit = @visits.swap_remove(number) else panic("only a bundle that's here is removed")
  chains = visit.bundle.chains
  if visit.is_inside {
    @holders.remove(chains, number)
    return take visit.bundle
  }

  @waiters.remove(chains, number)
  if visit.overtakes_left == 0 { @protected.remove(chains, number) }
  if @latest_waiters.get(chains) == number { _ = @latest_waiters.swap_remove(chains) }
  @parking.remove(number)
  if @twins.swap_remove(number) is some(twin)
      and @visits.get(twin) is some(next)
      and not next.is_inside {
    @parking.park(twin, Spot { chain: next.bundle.chains[0], at: 0 })
    @parking.plan_look(next.bundle.chains[0])
  }

  take visit.bundle
}

// The kinds that are inside or waiting.
internal inline fn Bundles.present(self) -> Mask {
  if @is_empty() { 0 } else { @holders.kinds() | @waiters.kinds() }
}

// Whether a chain clashes with a bundle that's inside or waiting.
internal fn Bundles.meets(self, masks: Masks, chain: Chain) -> Bool {
  not @is_empty() and (@holders.has_clash(masks, chain) or @waiters.has_clash(masks, chain))
}

// Whether a bundle keeps arrival `number` out, if it's in this chain.
internal inline fn Bundles.blocks(self, masks: Masks, chain: Chain, number: Int) -> Bool {
  if @is_empty() { return false }
  @holders.has_clash(masks, chain) or @protected.has_clash(masks, chain, number)
}

// Call it as arrival `number` enters. It counts one overtake for each waiter that's passed.
internal fn Bundles.overtake(edit self, masks: Masks, chains: [Chain], number: Int) {
  var passed = Set<Int>()
  for chain in @waiters.clashes(masks, chains) { @waiters.find_earlier(chain, number, edit passed) }
  for waiter in passed { @count_overtake(waiter) }
}

fn Bundles.count_overtake(edit self, number: Int) {
  edit visit = @visits[number]
  visit.overtakes_left -= 1
  if visit.overtakes_left == 0 { @protected.add(visit.bundle.chains, number) }
}

// Moves a waiter to another of its chains.
internal fn Bundles.park(edit self, number: Int, at: Size) {
  @parking.park(number, Spot { chain: @get(number).chains[at], at })
}

// Call it when someone with these chains has left.
internal fn Bundles.plan_looks(edit self, masks: Masks, chains: [Chain]) {
  @parking.plan_looks(masks, chains)
}

internal fn Bundles.finish_look(edit self) { @parking.finish_look() }
