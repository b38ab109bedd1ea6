// Lets one waiting bundle stand for many, so that a crowd isn't moved a bundle at a time.
//
// Waiters that have the same *likeness* are *twins*. Only the earliest of them is parked, at one of
// the likeness's chains. Whatever blocks it there blocks the rest.
//
// A likeness starts as all of a bundle's chains, so payments from one account to many aren't twins.
// Once a waiter has been moved too often, its likeness starts again from the chain where it's
// blocked, and gains only those that block it later. That affects only speed.
import sorted { SortedMap }
import ./chains { Chain }
import ./parking { Parking, Spot }

// Changing a likeness costs a few moves, so it's put off until that many have been made.
const moves_per_twin = 3

// Gaining a chain takes a pass through the bundle, so a likeness of this many gains all of the
// rest.
const max_gained_chains = 16

// Some of a bundle's chains, in the bundle's order, and its urgency.
internal data Likeness { chains: List<Chain>, is_urgent: Bool }

internal fn Likeness.spot(self, at: Size) -> Spot {
  Spot { chain: @chains[at], at, is_urgent: @is_urgent }
}

// Returns which of a bundle's `chains` it shares, once it's been blocked at one outside `shared`.
internal fn widen(shared: [Chain], chains: [Chain], blocked: Chain) -> List<Chain> {
  claim every chain in result { chains.has(chain) }
  claim result.has(blocked) == chains.has(blocked)

  if shared.size >= max_gained_chains { return copy chains }
  chains.filter(chain => chain == blocked or shared.has(chain))
}

// A set of waiters' numbers. Most sets have just one, which then takes no memory of its own.
type Members { one: Int? = none, others: SortedMap<Int, ()> }
  claim @others.is_valid()

spec fn Members.has(self, number: Int) -> Bool {
  opaque

  @one == number or @others.has(number)
}

fn Members.new() -> Members {
  claim every number: Int { not result.has(number) }

  Members { others: SortedMap.new() }
}

fn Members.count(self) -> Int { Int(@one is not none) + @others.size }

fn Members.add(edit self, number: Int) {
  claim every other: Int { @has(other) == (other == number or (old self).has(other)) }

  if @one is none { @one = number } else { _ = @others.put(number, ()) }
}

fn Members.remove(edit self, number: Int) {
  claim every other: Int { @has(other) == (other != number and (old self).has(other)) }

  if @one == number { @one = none }
  _ = @others.remove(number)
}

fn Members.earliest(self) -> Int? {
  claim if result is some(first) { @has(first) }
  claim every number: Int {
    if @has(number) { result is some(first) and first <= number }
  }

  other = @others.first()?.key else return @one
  min(other, @one else other)
}

internal type Twins {
  internal readonly likenesses: Map<Int, Likeness> = Map(),
  members: Map<Likeness, Members> = Map(),
}
  claim every number, likeness in @likenesses {
    @members.get(likeness) is some(members) and members.has(number)
  }
  claim every likeness, members in @members {
    every number: Int {
      if members.has(number) { @likenesses.get(number) == likeness }
    }
  }

// Whether just the earliest waiter of each likeness is parked, and at one of its chains.
internal spec fn Twins.are_parked_in(self, parking: Parking) -> Bool {
  (every first, spot in parking.spots {
    @likenesses.get(first) is some(likeness)
      and likeness.chains.has(spot.chain)
      and likeness.is_urgent == spot.is_urgent
      and every number, other in @likenesses { other != likeness or first <= number }
  })
    and every number, likeness in @likenesses {
      any first, _ in parking.spots { first <= number and @likenesses.get(first) == likeness }
    }
}

internal spec fn Twins.differs_only_at(self, before: Twins, number: Int) -> Bool {
  every other: Int {
    other == number or @likenesses.get(other) == before.likenesses.get(other)
  }
}

spec fn Twins.is_earliest(self, first: Int?, likeness: Likeness) -> Bool {
  (first is not some(number) or @likenesses.get(number) == likeness)
    and every later, other in @likenesses {
      other != likeness or (first is some(earliest) and earliest <= later)
    }
}

internal fn Twins.new() -> Twins { Twins {} }

// Whether a waiter has too few twins to be worth this many moves. Counting them takes a pass
// through their likeness, so each of its chains allows for a move too.
internal fn Twins.are_too_few(self, number: Int, moves: Int) -> Bool {
  likeness = @likenesses[number]
  excess = moves - likeness.chains.size
  excess > moves_per_twin and excess > moves_per_twin * @members[likeness].count()
}

// Adds a waiter that's blocked at one of its likeness's chains.
internal fn Twins.join(
  edit self,
  edit parking: Parking,
  number: Int,
  take likeness: Likeness,
  at: Size,
) {
  proved require @are_parked_in(parking) and not @likenesses.has(number)
  proved require at < likeness.chains.size
  claim @are_parked_in(parking)
  claim @differs_only_at(old self, number) and @likenesses.get(number) == old likeness
  claim parking.skips_one_more(old parking, (old likeness).chains[at], number)
  claim parking.hurries_only_the_urgent(old parking)
  claim parking.next_look() == (old parking).next_look()
    or any later, _ in old @likenesses { later > number }

  spot = likeness.spot(at)
  if @add(number, likeness) is some(first) {
    if first < number { return }
    parking.remove(first)
  }

  parking.park(number, spot)
}

// If the waiter was parked, its earliest twin takes its spot, and gets a look.
internal fn Twins.leave(edit self, edit parking: Parking, number: Int) {
  proved require @are_parked_in(parking)
  claim @are_parked_in(parking)
  claim @differs_only_at(old self, number) and not @likenesses.has(number)
  claim parking.skips_no_more(old parking)
  claim every other: Int {
    if parking.has_urgent_look(other) {
      (old parking).has_urgent_look(other) or (old @likenesses).get(other)?.is_urgent == true
    }
  }

  next = @remove(number)
  spot = parking.spots.get(number) else return
  parking.remove(number)
  if next is some(twin) {
    parking.park(twin, spot)
    parking.plan_look(spot.chain)
    prove parking.spots.has(twin)
      and every first, _ in (old parking).spots { first == number or parking.spots.has(first) }

    prove every other, likeness in @likenesses {
      any first, _ in parking.spots { first <= other and @likenesses.get(first) == likeness }
    } by {
      prove (old @likenesses).get(other) == likeness
      cases @likenesses.get(twin) == likeness
    }
  }
}

// Returns the earliest of its twins.
fn Twins.add(edit self, number: Int, take likeness: Likeness) -> Int? {
  proved require not @likenesses.has(number)
  claim @differs_only_at(old self, number) and @likenesses.get(number) == old likeness
  claim (old self).is_earliest(result, old likeness)

  edit members = @members.get_or_insert_by(likeness, () => Members.new())
  first = members.earliest()
  members.add(number)
  @likenesses[number] = likeness
  first
}

// Returns the earliest of its twins.
fn Twins.remove(edit self, number: Int) -> Int? {
  claim @differs_only_at(old self, number) and not @likenesses.has(number)
  claim (old @likenesses).get(number) is some(likeness) and @is_earliest(result, likeness)

  likeness = @likenesses.swap_remove(number) else panic("each waiter has a likeness")
  edit members = @members[likeness]
  members.remove(number)
  first = members.earliest()
  if first is none { _ = @members.swap_remove(likeness) }
  first
}
