// A bundle's parts, in the form that the hub works with.
part proofs/bundle

import ./chains { Chain, chains_of, lane_of, queue_of }
import ./groups { Operation }
import ./masks { Mask, Masks }

// The lanes and the queues of a caller's parts. Two callers conflict just if two of their chains
// clash.
internal type Bundle {
  internal readonly chains: List<Chain>,
  internal readonly is_urgent: Bool,
  internal readonly parts: ProofOnly<List<Operation>>,
}
  claim are_chains_of(@chains, @parts)

internal fn Bundle.new(parts: [Operation], is_urgent: Bool = false) -> Bundle {
  claim result.parts == parts and result.is_urgent == is_urgent

  var chains = List<Chain>()
  for part in parts { chains.extend(chains_of(part)) }

  // This is the rosters' order. It also makes twins of bundles that list their parts differently.
  chains.sort_by(chain => (chain.key is not none, chain.key else 0, chain.kind))
  prove are_chains_of(chains, parts)
  spec all = chains
  chains.dedup()
  prove every chain in all { chains.has(chain) }
  prove every chain in chains { all.has(chain) }
  Bundle { chains, is_urgent, parts: proof_only(parts) }
}

// The kinds that some part conflicts with, whatever their keys are.
internal fn Bundle.rivals(self, masks: Masks) -> Mask {
  claim every part in @parts {
    every kind in 0..64 {
      if masks.clash_always(part.kind, kind) { has_bit(result, kind) }
    }
  }

  var rivals: Mask = 0
  for at, chain in @chains {
    invariant every done in 0..at {
      every kind in 0..64 {
        if masks.clash_always(@chains[done].kind, kind) { has_bit(rivals, kind) }
      }
    }

    rivals |= masks.rivals(chain.kind)
  }

  rivals
}
