// A plain picture of who is in a hub's line, which only proofs keep. It's a list that's indexed by
// slot.
import ./groups { Operation }
import ./line { Standing }

internal data Caller { number: Int, operation: Operation, standing: Standing }

// A single caller or a bundle, as the rules see it.
internal spec data Party { number: Int, parts: List<Operation> }

internal spec fn Caller.party(self) -> Party { Party { number: @number, parts: [@operation] } }

internal spec fn holder(operation: Operation, number: Int) -> Caller {
  Caller { number, operation, standing: :inside }
}

internal spec fn Caller.has_entered(self, before: Caller) -> Bool {
  before.standing is :waiting and self == holder(before.operation, before.number)
}

internal spec fn with_standing(callers: [Caller], slot: Int, standing: Standing) -> [Caller] {
  require 0 <= slot < callers.size

  callers.with_item_at(slot, Caller { ..callers[slot], standing })
}
