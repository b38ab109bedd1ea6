// Lets one waiting bundle stand for many, so that a crowd isn't moved a bundle at a time.
//
// Waiters that have the same *likeness* are *twins*. Only the earliest of them is parked, at one of
// the likeness's chains. Whatever blocks it there blocks the rest.
//
// `Twins.choose_move` decides when a waiter changes its twins.
import sorted { SortedMap }
import ./chains { Chain }
import ./parking { Parking, Spot }

// Some of a bundle's chains, in the bundle's order, and its urgency.
internal data Likeness { chains: List<Chain>, is_urgent: Bool }

internal fn Likeness.spot(self, at: Size) -> Spot {
  Spot { chain: @chains[at], at, is_urgent: @is_urgent }
}

// A set of waiters' numbers. Most sets have just one, which then takes no memory of its own.
type Members { one: Int? = none, others: SortedMap<Int, ()> }
  claim @others.is_valid()

spec fn Members.has(self, number: Int) -> Bool {
  opaque

  @one == number or @others.has(number)
}

fn Members.new() -> Members {
  claim every number: Int { not result.has(number) }

  Members { others: SortedMap.new() }
}

fn Members.count(self) -> Int { Int(@one is not none) + @others.size }

fn Members.add(edit self, number: Int) {
  claim every other: Int { @has(other) == (other == number or (old self).has(other)) }

  if @one is none { @one = number } else { _ = @others.put(number, ()) }
}

fn Members.remove(edit self, number: Int) {
  claim every other: Int { @has(other) == (other != number and (old self).has(other)) }

  if @one == number { @one = none }
  _ = @others.remove(number)
}

fn Members.earliest(self) -> Int? {
  claim if result is some(first) { @has(first) }
  claim every number: Int {
    if @has(number) { result is some(first) and first <= number }
  }

  other = @others.first()?.key else return @one
  min(other, @one else other)
}

internal type Twins {
  internal readonly likenesses: Map<Int, Likeness> = Map(),
  members: Map<Likeness, Members> = Map(),
}
  claim every number, likeness in @likenesses {
    @members.get(likeness) is some(members) and members.has(number)
  }
  claim every likeness, members in @members {
    every number: Int {
      if members.has(number) { @likenesses.get(number) == likeness }
    }
  }

// Whether just the earliest waiter of each likeness is parked, and at one of its chains.
internal spec fn Twins.are_parked_in(self, parking: Parking) -> Bool {
  (every first, spot in parking.spots {
    @likenesses.get(first) is some(likeness)
      and likeness.chains.has(spot.chain)
      and likeness.is_urgent == spot.is_urgent
      and every number, other in @likenesses { other != likeness or first <= number }
  })
    and every number, likeness in @likenesses {
      any first, _ in parking.spots { first <= number and @likenesses.get(first) == likeness }
    }
}

internal spec fn Twins.differs_only_at(self, before: Twins, number: Int) -> Bool {
  every other: Int {
    other == number or @likenesses.get(other) == before.likenesses.get(other)
  }
}

spec fn Twins.is_earliest(self, first: Int?, likeness: Likeness) -> Bool {
  (first is not some(number) or @likenesses.get(number) == likeness)
    and every later, other in @likenesses {
      other != likeness or (first is some(earliest) and earliest <= later)
    }
}

internal fn Twins.new() -> Twins { Twins {} }

// Where a parked waiter goes next. If it goes `apart`, it takes a new likeness and is parked at
// that position in it. The earliest of its old twins then takes over its old spot.
internal type Move = with_twins(Spot) | apart(Likeness, Size)

// Changing a likeness costs a few moves, so it's put off until that many have been made.
const moves_per_twin = 3

// Gaining a chain takes a pass through the bundle, so a likeness of this many gains all of the
// rest.
const max_gained_chains = 16

// Decides where a waiter goes once it's no longer blocked at its `spot`, and with which twins.
// `chains` are all of its bundle's, and `find_block` searches some for one where it's blocked,
// starting at a position. Returns none if it isn't blocked at any.
//
// The aim is that waiters who are blocked in the same places move as one. A likeness starts as all
// of a bundle's chains, so payments from one account to many aren't twins at first. It shrinks when
// that proves costly, and grows when it leaves out a chain that matters. This affects only speed.
internal inline fn Twins.choose_move(
  self,
  number: Int,
  spot: Spot,
  chains: [Chain],
  find_block: fn([Chain], Size) -> Size?,
) -> Move? {
  likeness = @likenesses[number]
  is_urgent = likeness.is_urgent

  // The shared chains are tried first, since one move there serves all of the twins.
  if find_block(likeness.chains, spot.at) is some(at) {
    next = Spot { ..likeness.spot(at), moves: spot.moves + 1 }
    if @is_worth_moves(likeness, next.moves) { return :with_twins(next) }

    // It has too few twins for so many moves, so it joins all those who share only this chain.
    return :apart(Likeness { chains: [next.chain], is_urgent }, 0)
  }

  // What blocks it now may not block its twins, so its likeness has to gain that chain.
  if likeness.chains == chains { return none }
  at = try find_block(chains, 0)
  if likeness.chains.size >= max_gained_chains { return :apart(Likeness { chains, is_urgent }, at) }
  wider = chains.filter(chain => chain == chains[at] or likeness.chains.has(chain))
  position = wider.find(chains[at]) else panic("it has just been added")
  :apart(Likeness { chains: wider, is_urgent }, position)
}

// Counting the twins takes a pass through their likeness, so each of its chains allows for a move
// too.
fn Twins.is_worth_moves(self, likeness: Likeness, moves: Int) -> Bool {
  excess = moves - likeness.chains.size
  excess <= moves_per_twin or excess <= moves_per_twin * @members[likeness].count()
}

internal spec fn Likeness.is_within(self, chains: [Chain]) -> Bool {
  every chain in @chains { chains.has(chain) }
}

// Where a move parks its waiter.
internal spec fn Move.chain(self) -> Chain {
  require self is not :apart(likeness, at) or at < likeness.chains.size

  match self {
    :with_twins(spot) => spot.chain
    :apart(likeness, at) => likeness.chains[at]
  }
}

// Whether a waiter with this likeness and these chains can make a move.
internal spec fn Move.suits(self, own: Likeness, chains: [Chain]) -> Bool {
  match self {
    :with_twins(spot) => own.chains.has(spot.chain) and spot.is_urgent == own.is_urgent
    :apart(likeness, at) => {
      at < likeness.chains.size
        and likeness.is_within(chains)
        and likeness.is_urgent == own.is_urgent
    }
  }
}

// Adds a waiter that's blocked at one of its likeness's chains.
internal fn Twins.join(
  edit self,
  edit parking: Parking,
  number: Int,
  take likeness: Likeness,
  at: Size,
) {
  proved require @are_parked_in(parking) and not @likenesses.has(number)
  proved require at < likeness.chains.size
  claim @are_parked_in(parking)
  claim @differs_only_at(old self, number) and @likenesses.get(number) == old likeness
  claim parking.skips_one_more(old parking, (old likeness).chains[at], number)
  claim parking.hurries_only_the_urgent(old parking)
  claim parking.next_look() == (old parking).next_look()
    or any later, _ in old @likenesses { later > number }

  spot = likeness.spot(at)
  if @add(number, likeness) is some(first) {
    if first < number { return }
    parking.remove(first)
  }

  parking.park(number, spot)
}

// If the waiter was parked, its earliest twin takes its spot, and gets a look.
internal fn Twins.leave(edit self, edit parking: Parking, number: Int) {
  proved require @are_parked_in(parking)
  claim @are_parked_in(parking)
  claim @differs_only_at(old self, number) and not @likenesses.has(number)
  claim parking.skips_no_more(old parking)
  claim every other: Int {
    if parking.has_urgent_look(other) {
      (old parking).has_urgent_look(other) or (old @likenesses).get(other)?.is_urgent == true
    }
  }

  next = @remove(number)
  spot = parking.spots.get(number) else return
  parking.remove(number)
  if next is some(twin) {
    parking.park(twin, spot)
    parking.plan_look(spot.chain)
    prove parking.spots.has(twin)
      and every first, _ in (old parking).spots { first == number or parking.spots.has(first) }

    prove every other, likeness in @likenesses {
      any first, _ in parking.spots { first <= other and @likenesses.get(first) == likeness }
    } by {
      prove (old @likenesses).get(other) == likeness
      cases @likenesses.get(twin) == likeness
    }
  }
}

// Returns the earliest of its twins.
fn Twins.add(edit self, number: Int, take likeness: Likeness) -> Int? {
  proved require not @likenesses.has(number)
  claim @differs_only_at(old self, number) and @likenesses.get(number) == old likeness
  claim (old self).is_earliest(result, old likeness)

  edit members = @members.get_or_insert_by(likeness, () => Members.new())
  first = members.earliest()
  members.add(number)
  @likenesses[number] = likeness
  first
}

// Returns the earliest of its twins.
fn Twins.remove(edit self, number: Int) -> Int? {
  claim @differs_only_at(old self, number) and not @likenesses.has(number)
  claim (old @likenesses).get(number) is some(likeness) and @is_earliest(result, likeness)

  likeness = @likenesses.swap_remove(number) else panic("each waiter has a likeness")
  edit members = @members[likeness]
  members.remove(number)
  first = members.earliest()
  if first is none { _ = @members.swap_remove(likeness) }
  first
}
