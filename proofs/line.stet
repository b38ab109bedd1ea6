// What it means for a line's own records to be right.
part of line

spec fn Visitor.caller(self) -> Caller {
  standing: Standing = if @is_waiting() {
    :waiting
  } else if @state is :inside {
    :inside
  } else {
    :gone
  }

  Caller { number: @number, operation: @operation(), standing }
}

// The free slots are a stack, whose top is the last of `free`.
spec fn is_free_list(free: [Slot], top: Slot, visitors: [Visitor]) -> Bool {
  top == (free.last() else nobody)
    and (every at, slot in free {
      lobby_size < slot < visitors.size
        and visitors[slot].state is :gone
        and visitors[slot].in_lane.next == if at == 0 { nobody } else { free[at - 1] }
    })
    and every later in 0..free.size {
      every earlier in 0..later { free[earlier] != free[later] }
    }
}

spec fn Links.are_right(self, chain: Chain, callers: [Caller], slot: Int) -> Bool {
  chain.links(callers, @previous, slot) and chain.links(callers, slot, @next)
}

spec fn lanes_are_linked(visitors: [Visitor], callers: [Caller]) -> Bool {
  visitors.size == callers.size and every slot, caller in callers {
    if caller.standing is :waiting {
      visitors[slot].in_lane.are_right(lane_of(caller.operation.kind), callers, slot)
    }
  }
}

spec fn queues_are_linked(visitors: [Visitor], callers: [Caller]) -> Bool {
  visitors.size == callers.size and every slot, caller in callers {
    if caller.standing is :waiting {
      visitors[slot].in_queue.are_right(queue_of(caller.operation), callers, slot)
    }
  }
}
