// The definitions and lemmas that tie a bundle's chains to its parts.
part of bundle

internal spec fn are_chains_of(chains: [Chain], parts: [Operation]) -> Bool {
  opaque

  (every part in parts {
    chains.has(lane_of(part.kind)) and chains.has(queue_of(part))
  })
    and every chain in chains {
      any part in parts { chain == lane_of(part.kind) or chain == queue_of(part) }
    }
}

internal proof fn chains_speak_for_parts(
  masks: Masks,
  chains: [Chain],
  parts: [Operation],
  other: Bundle,
) {
  require are_chains_of(chains, parts)
  claim other.is_reached(masks, chains) == masks.clash_any(parts, other.parts)
}

internal proof fn chains_speak_to_singles(masks: Masks, bundle: Bundle, operation: Operation) {
  claim masks.clash_any(bundle.parts, [operation])
    == (masks.reaches(bundle.chains, lane_of(operation.kind))
      or masks.reaches(bundle.chains, queue_of(operation)))
}

// Whether no part has a rival among these kinds, each of which has a bit of its own.
internal spec fn Bundle.has_no_rival_in(self, masks: Masks, kinds: Mask) -> Bool {
  every part in @parts {
    every kind in 0..64 {
      if has_bit(kinds, kind) { not masks.clash_always(part.kind, kind) }
    }
  }
}

internal spec fn Bundle.is_reached(self, masks: Masks, chains: [Chain]) -> Bool {
  opaque

  any own in @chains { masks.reaches(chains, own) }
}
