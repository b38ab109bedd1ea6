// What the tables do for a bundle, which has to be compared with single callers and with bundles.
part of tables

// Admits a bundle if all of it may enter, and otherwise puts it in line. Returns true if it
// entered.
internal fn Tables.arrive_bundle(edit self, take bundle: Bundle, number: Int) -> Bool {
  if @find_block(bundle.chains, number, from: 0) is some(at) {
    @bundles.add_waiter(bundle, number, @max_overtakes, at)
    return false
  }

  @add_bundle_holder(bundle, number)
  true
}

// Returns the position of a chain where arrival `number` is kept out. The search starts at `from`,
// and goes round the end, so a waiter's looks don't all begin with the chains that it has passed.
fn Tables.find_block(self, chains: [Chain], number: Int, from: Size) -> Size? {
  for at in from..chains.size {
    if @blocks(chains[at], number) { return at }
  }

  for at in 0..from {
    if @blocks(chains[at], number) { return at }
  }

  none
}

fn Tables.blocks(self, chain: Chain, number: Int) -> Bool {
  key = chain.key else return @blocks_kind(chain.kind, number)
  @blocks_key(Operation { kind: chain.kind, key }, number)
}

fn Tables.add_bundle_holder(edit self, take bundle: Bundle, number: Int) {
  if @line.waiting.mask != 0 {
    passed = @waiting_clashes(bundle.chains)
    overtake_chains(edit @line, @groups, passed, number)
  }

  @bundles.overtake(@masks, bundle.chains, number)
  @bundles.add_holder(bundle, number)
}

// Returns chains that clash with one of these. It leaves out none that has a single waiter.
fn Tables.waiting_clashes(self, chains: [Chain]) -> Set<Chain> {
  var found = Set<Chain>()
  for chain in chains {
    if chain.key is some(key) {
      for other in @groups.with_key(key) {
        if @masks.compare_keys(chain.kind, other.kind) { found.add(queue_of(other.operation())) }
      }
    } else {
      for rival in @masks.kinds_in(@masks.rivals(chain.kind) & @line.waiting.mask) {
        if @masks.are_rivals(chain.kind, rival) { found.add(lane_of(rival)) }
      }
    }
  }

  found
}

// Counts one overtake for each earlier waiter in these chains, even if it's in two of them.
fn overtake_chains(edit line: Line, groups: Groups, chains: Set<Chain>, number: Int) {
  for chain in chains {
    if chain.key is some(key) {
      if chains.has(lane_of(chain.kind)) { continue }
      operation = Operation { kind: chain.kind, key }
      line.overtake_queue(groups.at(groups.find(operation)).queue, number, proof_only(operation))
    } else {
      line.overtake_lane(chain.kind, number)
    }
  }
}

// Removes a holder or a waiter. Returns the kinds whose single waiters it might have been keeping
// out.
internal fn Tables.remove_bundle(edit self, number: Int) -> Mask {
  bundle = @bundles.remove(number)
  @bundles.plan_looks(@masks, bundle.chains)
  if @line.waiting.mask == 0 { return 0 }
  var kinds: Mask = 0
  for chain in bundle.chains {
    kinds |= if chain.key is some(key) {
      @unpark_clashes(Operation { kind: chain.kind, key })
    } else {
      @masks.rivals(chain.kind)
    }
  }

  kinds
}

// Takes one step of the next look, which is at this bundle. Returns true if it has entered.
fn Tables.look_at(edit self, number: Int) -> Bool {
  if @bundles.parking.spots.get(number) is some(spot) and not @blocks(spot.chain, number) {
    return @move_on(number, from: spot.at)
  }

  @bundles.finish_look()
  false
}

// Parks a waiter where it's blocked. If it isn't, it admits it and returns true.
fn Tables.move_on(edit self, number: Int, from: Size) -> Bool {
  if @find_block(@bundles.get(number).chains, number, from) is some(at) {
    @bundles.park(number, at)
    return false
  }

  @add_bundle_holder(@bundles.remove(number), number)
  true
}
