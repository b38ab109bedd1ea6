// Tracks the bundles in a hub's hall, as line.stet does its single calls: which are inside, and how
// often each waiter has been overtaken. A bundle goes by its arrival's number. Who may enter is
// decided in hall_bundles.stet.
part proofs/bundle_line

import ./bundle { Bundle, chains_speak_for_parts }
import ./chains { Chain, chains_of, lane_of, queue_of }
import ./groups { Operation }
import ./line { Standing }
import ./masks { Mask, Masks, has_kind }
import ./parking { Parking, Spot }
import ./roster { Roster }
import ./twins { Likeness, Move, Twins }

// What the hub knows of one bundle.
internal data BundleRecord { bundle: Bundle, is_inside: Bool, overtakes_left: Size = 0 }

internal type BundleRecords = Map<Int, BundleRecord>

// A roster has a bundle under all of its chains.
internal type BundleLine {
  internal readonly records: BundleRecords = Map(),
  holders: Roster = Roster.new(),
  waiters: Roster = Roster.new(),
  protected: Roster = Roster.new(),
  internal readonly parking: Parking = Parking.new(),
  internal readonly twins: Twins = Twins.new(),
}
  // The rosters agree with the records.
  claim every chain: Chain {
    every number: Int {
      @holders.has(chain, number)
        == (@records.get(number) is some(record)
          and record.is_inside
          and record.bundle.chains.has(chain))
    }
  }
  claim every chain: Chain {
    every number: Int {
      @waiters.has(chain, number)
        == (@records.get(number) is some(record)
          and not record.is_inside
          and record.bundle.chains.has(chain))
    }
  }
  claim every chain: Chain {
    every number: Int {
      @protected.has(chain, number)
        == (@records.get(number) is some(record)
          and record.is_protected()
          and record.bundle.chains.has(chain))
    }
  }
  // Only waiters are parked, and none is forgotten.
  claim @twins.are_parked_in(@parking)
  claim every number, record in @records { record.is_inside or @twins.likenesses.has(number) }
  claim every number, likeness in @twins.likenesses {
    @records.get(number) is some(record) and not record.is_inside and fits(record.bundle, likeness)
  }
  claim every number, record in @records {
    record.is_inside or record.bundle.is_urgent or not @parking.has_urgent_look(number)
  }

internal fn BundleLine.new() -> BundleLine {
  claim result.is_empty()

  BundleLine {}
}

internal fn BundleLine.is_empty(self) -> Bool { @records.is_empty() }

internal fn BundleLine.standing(self, number: Int) -> Standing {
  record = @records.get(number) else return :gone
  if record.is_inside { :inside } else { :waiting }
}

internal fn BundleLine.get(self, number: Int) -> read Bundle { @records[number].bundle }

internal fn BundleLine.add_holder(edit self, take bundle: Bundle, number: Int) {
  proved require not @records.has(number)
  claim @differs_only_at(old self, number)
  claim @records.get(number) is some(record)
    and record.is_inside
    and identical(record.bundle, old bundle)

  @holders.add(bundle.chains, number)
  @records[number] = BundleRecord { bundle, is_inside: true }
}

internal fn BundleLine.add_waiter(
  edit self,
  take bundle: Bundle,
  number: Int,
  max_overtakes: Size,
  blocked_at: Size,
) {
  proved require every earlier, _ in @records { earlier < number }
  proved require blocked_at < bundle.chains.size and @parking.next_look() is none
  claim @differs_only_at(old self, number)
  claim @records.get(number) is some(record)
    and not record.is_inside
    and record.overtakes_left == max_overtakes
    and identical(record.bundle, old bundle)
  claim @parking.skips_one_more(old @parking, (old bundle).chains[blocked_at], number)
  claim @parking.next_look() == (old @parking).next_look()

  @waiters.add(bundle.chains, number)
  if max_overtakes == 0 { @protected.add(bundle.chains, number) }
  likeness = Likeness { chains: bundle.chains, is_urgent: bundle.is_urgent }
  @twins.join(edit @parking, number, likeness, blocked_at)
  @records[number] = BundleRecord { bundle, is_inside: false, overtakes_left: max_overtakes }
}

// Takes out a holder or a waiter.
internal fn BundleLine.remove(edit self, number: Int) -> Bundle {
  claim @differs_only_at(old self, number) and not @records.has(number)
  claim (old @records).get(number) is some(record) and identical(result, record.bundle)
  claim @parking.skips_no_more(old @parking)

  record = @records.swap_remove(number) else panic("only a bundle that's here is removed")
  chains = record.bundle.chains
  if record.is_inside {
    @holders.remove(chains, number)
    return take record.bundle
  }

  @waiters.remove(chains, number)
  if record.overtakes_left == 0 { @protected.remove(chains, number) }
  @twins.leave(edit @parking, number)
  take record.bundle
}

// The kinds that are inside or waiting.
internal inline fn BundleLine.present(self) -> Mask {
  claim every _, record in @records {
    every part in record.bundle.parts { has_kind(result, part.kind) }
  }

  if @is_empty() { 0 } else { @holders.kinds() | @waiters.kinds() }
}

// Whether an operation conflicts with a bundle that's inside or waiting.
internal fn BundleLine.meets(self, masks: Masks, operation: Operation) -> Bool {
  claim result == @has_clash_with(masks, operation)

  proof bundles_meet_a_single(@records, masks, operation)
  not @is_empty()
    and (@meets_at(masks, lane_of(operation.kind)) or @meets_at(masks, queue_of(operation)))
}

fn BundleLine.meets_at(self, masks: Masks, chain: Chain) -> Bool {
  claim result == any _, record in @records { masks.reaches(record.bundle.chains, chain) }

  @holders.has_clash(masks, chain) or @waiters.has_clash(masks, chain)
}

// Whether a bundle keeps arrival `number` out, if it's in this chain.
internal inline fn BundleLine.blocks(self, masks: Masks, chain: Chain, number: Int) -> Bool {
  claim result == keep_out(@records, masks, chain, number)

  if @is_empty() { return false }
  @holders.has_clash(masks, chain) or @protected.has_clash(masks, chain, number)
}

// Call it as arrival `number` enters. It counts one overtake for each waiter that's passed.
internal fn BundleLine.overtake(edit self, masks: Masks, chains: [Chain], number: Int) {
  claim @keeps_all(old self) and @outlasts(old self)
  claim every waiter, before in old @records {
    @records[waiter].overtakes_left
      == before.overtakes_left
        - Int(not before.is_inside and waiter < number and before.bundle.is_reached(masks, chains))
  }

  var passed = Set<Int>()
  clashes = @waiters.clashes(masks, chains)
  for chain in clashes {
    invariant every waiter: Int {
      passed.has(waiter)
        == (waiter < number
          and any done in clashes { not _rest.has(done) and @waiters.has(done, waiter) })
    }

    @waiters.find_earlier(chain, number, edit passed)
  }

  prove every waiter, record in @records {
    passed.has(waiter)
      == (not record.is_inside and waiter < number and record.bundle.is_reached(masks, chains))
  }

  for waiter in passed {
    invariant @keeps_all(old self)
    invariant every other, before in old @records {
      @records[other].overtakes_left
        == before.overtakes_left - Int(passed.has(other) and not _rest.has(other))
    }

    @count_overtake(waiter)
  }
}

fn BundleLine.count_overtake(edit self, number: Int) {
  proved require @standing(number) is :waiting
  claim @differs_only_at(old self, number) and @keeps(old self, number)
  claim (old @records).get(number) is some(before)
    and @records[number].overtakes_left == before.overtakes_left - 1

  edit record = @records[number]
  record.overtakes_left -= 1
  if record.overtakes_left == 0 { @protected.add(record.bundle.chains, number) }
}

// Carries out the move that `Twins.choose_move` chose for a parked waiter.
internal fn BundleLine.move(edit self, number: Int, take move: Move) {
  proved require @parking.spots.has(number)
    and move.suits(@twins.likenesses[number], @get(number).chains)
  claim @parking.skips_one_more(old @parking, (old move).chain(), number)

  match take move {
    :with_twins(spot) => {
      prove hurries_rightly(@records, @parking)
      @parking.park(number, spot)
      prove hurries_rightly(@records, @parking)
    }
    :apart(likeness, at) => {
      @twins.leave(edit @parking, number)
      prove hurries_rightly(@records, @parking)
      @twins.join(edit @parking, number, likeness, at)
    }
  }
}

// Call it when someone with these chains has left.
internal inline fn BundleLine.plan_looks(edit self, masks: Masks, chains: [Chain]) {
  claim @parking.skips_no_more(old @parking) and every chain: Chain {
    if masks.reaches(chains, chain) { @parking.skips_none_at(chain) }
  }

  if not @is_empty() { @parking.plan_looks(masks, chains) }
}

internal fn BundleLine.finish_look(edit self) { @parking.finish_look() }
