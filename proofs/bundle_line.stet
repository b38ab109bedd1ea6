// The definitions and lemmas that the claims on the line of bundles use.
part of bundle_line

internal proof fn bundles_meet_a_single(
  records: BundleRecords,
  masks: Masks,
  operation: Operation,
) {
  claim every _, record in records {
    clashes = masks.clash_any(record.bundle.parts, [operation])
    clashes == record.bundle.is_reached(masks, chains_of(operation))
      and clashes
        == (masks.reaches(record.bundle.chains, lane_of(operation.kind))
          or masks.reaches(record.bundle.chains, queue_of(operation)))
  } by {
    chains_speak_for_parts(masks, chains_of(operation), [operation], record.bundle)
  }
}

internal spec fn BundleLine.has_clash_with(self, masks: Masks, operation: Operation) -> Bool {
  any _, record in @records { masks.clash_any(record.bundle.parts, [operation]) }
}

internal spec fn BundleRecord.is_protected(self) -> Bool { not @is_inside and @overtakes_left == 0 }

// Whether a bundle keeps arrival `number` out, if it's in this chain.
internal spec fn keep_out(records: BundleRecords, masks: Masks, chain: Chain, number: Int) -> Bool {
  opaque

  any own, record in records {
    (record.is_inside or (record.is_protected() and own < number))
      and masks.reaches(record.bundle.chains, chain)
  }
}

// Whether every bundle is still here, and holds back as many as it did.
internal spec fn BundleLine.outlasts(self, before: BundleLine) -> Bool {
  every number, then in before.records {
    @records.get(number) is some(now)
      and identical(now.bundle, then.bundle)
      and (now.is_inside or (not then.is_inside and now.overtakes_left <= then.overtakes_left))
  }
}

internal spec fn BundleLine.differs_only_at(self, before: BundleLine, number: Int) -> Bool {
  every other: Int {
    other == number or identical(@records.get(other), before.records.get(other))
  }
}

// Whether a bundle has the parts that it had, and is where it was.
internal spec fn BundleLine.keeps(self, before: BundleLine, number: Int) -> Bool {
  if before.records.get(number) is some(then) {
    @records.get(number) is some(now)
      and identical(now.bundle, then.bundle)
      and now.is_inside == then.is_inside
  } else {
    not @records.has(number)
  }
}

internal spec fn BundleLine.keeps_all(self, before: BundleLine) -> Bool {
  every number: Int { @keeps(before, number) }
}

// Whether all that has happened is that this bundle came.
internal spec fn BundleLine.has_added(
  self,
  before: BundleLine,
  number: Int,
  bundle: Bundle,
  is_inside: Bool,
) -> Bool {
  @records.get(number) is some(record)
    and identical(record.bundle, bundle)
    and record.is_inside == is_inside
    and every other: Int { other == number or @keeps(before, other) }
}

// Whether a waiter has entered, with all of its parts.
internal spec fn BundleLine.has_admitted(self, before: BundleLine, number: Int) -> Bool {
  before.records.get(number) is some(then)
    and @records.get(number) is some(now)
    and identical(now.bundle, then.bundle)
    and now.is_inside
    and not then.is_inside
}

spec fn fits(bundle: Bundle, likeness: Likeness) -> Bool {
  likeness.is_urgent == bundle.is_urgent
    and every chain in likeness.chains { bundle.chains.has(chain) }
}

spec fn may_hurry(records: BundleRecords, number: Int) -> Bool {
  records.get(number) is not some(record) or record.is_inside or record.bundle.is_urgent
}

// Whether no ordinary waiter is parked as urgent, or is due an urgent look.
spec fn hurries_rightly(records: BundleRecords, lot: Parking) -> Bool {
  every number: Int {
    if lot.is_urgent(number) or lot.has_urgent_look(number) { may_hurry(records, number) }
  }
}

// If all who are parked are blocked there, then all waiters are blocked.
internal proof fn someone_is_parked_for(bundles: BundleLine, number: Int) {
  spec bundle = bundles.get(number)

  require bundles.standing(number) is :waiting

  claim any earlier, spot in bundles.parking.spots {
    earlier <= number and bundle.chains.has(spot.chain) and spot.is_urgent == bundle.is_urgent
  }
}
