// Keeps what each of a hub's waiters is waiting on.
import tasks
import ./line { Ticket }

// A map could hold them all, but a single call has a slot, and a list is faster.
internal type Wakes {
  singles: List<tasks.Notify> = [],         // Indexed by slot. Its next owner overwrites an item.
  bundles: Map<Int, tasks.Notify> = Map(),  // By number.
}

internal fn Wakes.new() -> Wakes { Wakes {} }

internal inline fn Wakes.get(self, ticket: Ticket) -> tasks.Notify {
  if ticket.is_bundle() { @bundles[ticket.number] } else { @singles[ticket.slot] }
}

// Gives a waiter the `shared` wake, or else a new one of its own, and returns it.
internal inline fn Wakes.assign(
  edit self,
  ticket: Ticket,
  shared: tasks.Notify? = none,
) -> tasks.Notify {
  wake = shared else tasks.Notify.new()
  if ticket.is_bundle() {
    @bundles[ticket.number] = wake
  } else {
    @singles.grow_to(ticket.slot + 1, wake)
    @singles[ticket.slot] = wake
  }

  wake
}

internal inline fn Wakes.forget(edit self, ticket: Ticket) {
  if ticket.is_bundle() { _ = @bundles.swap_remove(ticket.number) }
}
