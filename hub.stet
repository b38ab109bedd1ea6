// A gate's scheduler, with what it takes to wake those whom it admits.
import tasks
import ./groups { Operation }
import ./line { Ticket }
import ./masks { Masks, bit_of }
import ./scheduler { Scheduler }

internal type Hub {
  scheduler: Scheduler,
  wakes: List<tasks.Notify> = [],  // Indexed by slot. It has what each waiter is waiting on.
  batches: List<Batch> = [],       // Indexed by kind.
}

// Callers of one local kind who queue up between two wide waiters usually enter together, so they
// share a wake, since each wake is sent to every core. One that's woken too soon then gets its own.
data Batch { wake: tasks.Notify, passed_over: Int = 0 }

// If the caller has to wait, `wake` is woken once it has entered.
internal data Arrival { ticket: Ticket, wake: tasks.Notify? = none }

// The wakes that a step owes. Sending one can take a system call, so the caller does that once the
// lock is free. It has to do so as the very next thing, and so only a few are left to it.
internal type Due = Set<tasks.Notify>

const max_due = 256

internal fn Hub.new(take masks: Masks, max_overtakes: Size) -> Hub {
  Hub { scheduler: Scheduler.new(masks, max_overtakes) }
}

internal fn Hub.is_inside(self, ticket: Ticket) -> Bool { @scheduler.is_inside(ticket) }

internal fn Hub.arrive(edit self, operation: Operation) -> Arrival {
  (ticket, has_entered) = @scheduler.arrive(operation)
  if has_entered { return Arrival { ticket } }
  Arrival { ticket, wake: @set_wake(ticket, @join_batch(operation)) }
}

// Returns none if a new waiter might well enter at another time than its batch. That's so if it has
// company on its key, or is one of the first few, who may overtake the wide waiter.
fn Hub.join_batch(edit self, operation: Operation) -> tasks.Notify? {
  if @scheduler.masks.local & bit_of(operation.kind) == 0 {
    @batches.clear()
    return none
  }

  if @scheduler.has_company(operation) { return none }
  while @batches.size <= operation.kind { @batches.push(Batch { wake: tasks.Notify.new() }) }
  edit batch = @batches[operation.kind]
  if batch.passed_over == @scheduler.max_overtakes { return batch.wake }
  batch.passed_over += 1
  none
}

fn Hub.set_wake(edit self, ticket: Ticket, shared: tasks.Notify? = none) -> tasks.Notify {
  wake = shared else tasks.Notify.new()
  @wakes.grow_to(ticket.slot + 1, wake)
  @wakes[ticket.slot] = wake
  wake
}

// Call it after a wake. Returns none if the waiter has entered, and otherwise what to wait on next.
internal fn Hub.next_wake(edit self, ticket: Ticket) -> tasks.Notify? {
  if @is_inside(ticket) { none } else { @set_wake(ticket) }
}

// Returns false if the ticket has left already.
internal fn Hub.leave(edit self, ticket: Ticket, edit due: Due) -> Bool {
  @scheduler.leave(ticket, admitted => {
    if due.size == max_due {
      for wake in due { wake.wake_all() }
      due.clear()
    }

    due.add(@wakes[admitted.slot])
  })
}
