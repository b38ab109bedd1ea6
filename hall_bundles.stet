// How the hall admits, blocks and removes a bundle, which has to be compared with single callers
// and with other bundles.
part of hall

// Admits a bundle if all of it may enter, and otherwise puts it in line. Returns true if it
// entered.
internal fn Hall.arrive_bundle(edit self, take bundle: Bundle, number: Int) -> Bool {
  proved require @is_before(number) and @has_unique_numbers()
  proved require @bundles.parking.next_look() is none
  claim @bundles.has_added(old @bundles, number, old bundle, result)
  claim @entries
    == if result {
      old @entries + [Party { number, parts: (old bundle).parts }]
    } else {
      old @entries
    }

  claim @keeps_reasons(old self) and @has_unique_numbers()
  claim @bundles.parking.next_look() == (old @bundles).parking.next_look()

  if @find_block(bundle.chains, number, from: 0) is some(at) {
    prove count_overtakes(@entries, @masks, bundle.parts, number) == 0
    @bundles.add_waiter(bundle, number, @max_overtakes, at)
    proof blocks_last(old self, self)
    return false
  }

  proof unblocked_is_apart(self, bundle, number)
  @add_bundle_holder(bundle, number)
  proof blocks_last(old self, self)
  true
}

// Returns the position of a chain where arrival `number` is kept out. The search starts at `from`,
// and goes round the end, so a waiter's looks don't all begin with the chains that it has passed.
fn Hall.find_block(self, chains: [Chain], number: Int, from: Size) -> Size? {
  claim if result is some(at) {
    at < chains.size and @is_blocked_at(chains[at], number)
  } else {
    every chain in chains { not @is_blocked_at(chain, number) }
  }

  for at in from..chains.size {
    if @blocks(chains[at], number) { return at }
  }

  for at in 0..from {
    if @blocks(chains[at], number) { return at }
  }

  none
}

fn Hall.blocks(self, chain: Chain, number: Int) -> Bool {
  claim result == @is_blocked_at(chain, number)

  key = chain.key else return @blocks_kind(chain.kind, number)
  @blocks_key(Operation { kind: chain.kind, key }, number)
}

fn Hall.add_bundle_holder(edit self, take bundle: Bundle, number: Int) {
  proved require not @bundles.records.has(number) and is_unused(number, @entries, @callers())
  proved require is_apart(bundle, number, @bundles.records, @callers(), @masks)
  proved require @may_overtake(bundle, number)
  claim @bundles.has_added(old @bundles, number, old bundle, true)
    and @bundles.outlasts(old @bundles)
  claim @entries == old @entries + [Party { number, parts: (old bundle).parts }]
  claim if (old self).has_unique_numbers() { @has_unique_numbers() }
  claim every slot, before in old @line.records {
    @line.records[slot].is_parked_front() == before.is_parked_front()
  }

  spec entry = Party { number, parts: bundle.parts }
  proof one_more_entry(@entries, entry, @masks)
  proof callers_are_counted(self)
  prove every _, record in @bundles.records {
    record.bundle.is_reached(@masks, bundle.chains)
      == @masks.clash_any(bundle.parts, record.bundle.parts)
  } by {
    chains_speak_for_parts(@masks, bundle.chains, bundle.parts, record.bundle)
  }

  if @line.waiting.mask != 0 {
    passed = @waiting_clashes(bundle)
    overtake_chains(edit @line, @groups, passed, number)
  }

  @bundles.overtake(@masks, bundle.chains, number)
  @bundles.add_holder(bundle, number)
  proof apart_after_a_bundle(old @bundles, @bundles, @line.callers, @masks, number, old bundle)
  @entries = proof_only(@entries + [entry])
}

// Returns chains that clash with a bundle. It leaves out none that has a single waiter.
fn Hall.waiting_clashes(self, bundle: Bundle) -> Set<Chain> {
  claim every waiter in @callers() {
    if waiter.standing is :waiting {
      is_in(waiter.operation, result) == @masks.clash_any(bundle.parts, [waiter.operation])
    }
  } by {
    chains_speak_to_singles(@masks, bundle, waiter.operation)
  }

  var found = Set<Chain>()
  for at, chain in bundle.chains {
    invariant every other: Chain {
      if @has_waiter_in(other) {
        found.has(other) == any done in 0..at { @masks.chains_clash(bundle.chains[done], other) }
      }
    }

    if chain.key is some(key) {
      @find_clashing_queues(Operation { kind: chain.kind, key }, edit found)
    } else {
      @find_clashing_lanes(chain.kind, edit found)
    }
  }

  found
}

fn Hall.find_clashing_queues(self, operation: Operation, edit found: Set<Chain>) {
  claim every chain: Chain {
    if @has_waiter_in(chain) {
      found.has(chain)
        == ((old found).has(chain) or @masks.chains_clash(queue_of(operation), chain))
    }
  }

  proof callers_are_counted(self)
  for other in @groups.with_key(operation.key) {
    invariant every chain: Chain {
      if @has_waiter_in(chain) {
        found.has(chain)
          == ((old found).has(chain)
            or (@masks.chains_clash(queue_of(operation), chain) and not _rest.has(chain.kind)))
      }
    }

    if @masks.compare_keys(operation.kind, other.kind) {
      found.add(Chain { kind: other.kind, key: operation.key })
    }
  }
}

fn Hall.find_clashing_lanes(self, kind: Size, edit found: Set<Chain>) {
  claim every chain: Chain {
    if @has_waiter_in(chain) {
      found.has(chain) == ((old found).has(chain) or @masks.chains_clash(lane_of(kind), chain))
    }
  }

  proof callers_are_counted(self)
  for rival in @masks.kinds_in(@masks.rivals(kind) & @line.waiting.mask) {
    invariant every chain: Chain {
      if @has_waiter_in(chain) {
        found.has(chain)
          == ((old found).has(chain)
            or (@masks.chains_clash(lane_of(kind), chain) and not _rest.has(chain.kind)))
      }
    }

    if @masks.are_rivals(kind, rival) { found.add(lane_of(rival)) }
  }
}

// Counts one overtake for each earlier waiter in these chains, even if it's in two of them.
fn overtake_chains(edit line: Line, groups: Groups, chains: Set<Chain>, number: Int) {
  proved require are_groups_of(groups, line.callers)
  proved require every record in line.records {
    if is_passed(record, chains, number) { record.overtakes_left > 0 }
  }

  claim every slot, before in old line.records {
    line.records[slot].follows(before, is_passed(before, chains, number))
  }

  for chain in chains {
    invariant every slot, before in old line.records {
      own = if chains.has(lane_of(before.kind)) {
        lane_of(before.kind)
      } else {
        queue_of(before.operation())
      }

      line.records[slot].follows(before, is_passed(before, chains, number) and not _rest.has(own))
    }

    if chain.key is some(key) {
      if chains.has(lane_of(chain.kind)) { continue }
      operation = Operation { kind: chain.kind, key }
      line.overtake_queue(groups.queue(operation), number, proof_only(operation))
    } else {
      line.overtake_lane(chain.kind, number)
    }
  }
}

// Removes a holder or a waiter. Returns the kinds whose single waiters it might have been keeping
// out.
internal fn Hall.remove_bundle(edit self, number: Int) -> Mask {
  proved require @parks_only_the_blocked()
    and @blocks_waiters(except: 0)
    and @skips_only_the_blocked()
  claim @bundles.differs_only_at(old @bundles, number) and not @bundles.records.has(number)
  claim @parks_only_the_blocked() and @blocks_waiters(except: result) and @skips_only_the_blocked()

  bundle = @bundles.remove(number)
  @bundles.plan_looks(@masks, bundle.chains)
  proof bundle_frees_only_its_clashes(old self, self, number)
  @unpark_all_clashes(bundle.chains)
}

// Unparks the front of each queue that clashes with one of these chains. Returns the kinds of all
// the single waiters that do.
fn Hall.unpark_all_clashes(edit self, chains: [Chain]) -> Mask {
  claim every slot, before in old @line.records {
    if @line.records[slot].is_parked_front() {
      before.is_parked_front() and not @masks.reaches(chains, queue_of(before.operation()))
    }
  }

  claim every waiter in @callers() {
    if waiter.standing is :waiting and not has_kind(result, waiter.operation.kind) {
      not @masks.reaches(chains, lane_of(waiter.operation.kind))
        and not @masks.reaches(chains, queue_of(waiter.operation))
    }
  }

  proof callers_are_counted(self)
  if @line.waiting.mask == 0 { return 0 }
  var kinds: Mask = 0
  for at, chain in chains {
    invariant every slot, before in old @line.records {
      if @line.records[slot].is_parked_front() {
        before.is_parked_front() and every done in 0..at {
          not @masks.chains_clash(chains[done], queue_of(before.operation()))
        }
      }
    }

    invariant every waiter in @callers() {
      if waiter.standing is :waiting and not has_kind(kinds, waiter.operation.kind) {
        every done in 0..at {
          not @masks.chains_clash(chains[done], lane_of(waiter.operation.kind))
            and not @masks.chains_clash(chains[done], queue_of(waiter.operation))
        }
      }
    }

    clashes = if chain.key is some(key) {
      @unpark_clashes(Operation { kind: chain.kind, key })
    } else {
      @masks.rivals(chain.kind)
    }

    proof masks_combine(kinds, clashes)
    kinds |= clashes
  }

  kinds
}

// Takes one step of the next look, which is at this bundle. Returns true if it has entered.
fn Hall.look_at(edit self, number: Int) -> Bool {
  proved require @bundles.parking.next_look()?.number == number
  proved require @is_turn_of(number)
  claim @keeps_reasons(old self) and @has_only_admitted(old self)
  claim if (old self).has_unique_numbers() { @has_unique_numbers() }

  if @bundles.parking.spots.get(number) is some(spot) and not @blocks(spot.chain, number) {
    return @move_on(number, spot)
  }

  @bundles.finish_look()
  false
}

// Parks a waiter where it's blocked. If it isn't, it admits it and returns true.
fn Hall.move_on(edit self, number: Int, spot: Spot) -> Bool {
  proved require @bundles.parking.spots.has(number) and @is_turn_of(number)
  claim @keeps_reasons(old self) and @has_only_admitted(old self)
  claim if (old self).has_unique_numbers() { @has_unique_numbers() }

  if @find_move(number, spot, @bundles.get(number).chains) is some(move) {
    @bundles.move(number, move)
    proof blocks_last(old self, self)
    return false
  }

  proof unblocked_is_apart(self, @bundles.get(number), number)
  @add_bundle_holder(@bundles.remove(number), number)
  proof blocks_last(old self, self)
  true
}

// The twins choose where a waiter goes. The hall only tells them where it's blocked.
inline fn Hall.find_move(self, number: Int, spot: Spot, chains: [Chain]) -> Move? {
  proved require @bundles.twins.likenesses.get(number) is some(own) and own.is_within(chains)
  claim if result is some(move) {
    move.suits(@bundles.twins.likenesses[number], chains) and @is_blocked_at(move.chain(), number)
  } else {
    every chain in chains { not @is_blocked_at(chain, number) }
  }

  @bundles.twins.choose_move(
    number,
    spot,
    chains,
    (among, from) => @find_block(among, number, from),
  )
}
