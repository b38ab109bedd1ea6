// A gate's *hub* decides about every caller that a shard doesn't admit. It's a scheduler, with what
// it takes to wake waiters and to keep up with the shards.
import tasks
import ./bundle { Bundle }
import ./groups { Operation }
import ./lender { Lender, RecallId }
import ./line { Ticket }
import ./masks { Mask, Masks, bit_of }
import ./scheduler { Scheduler }
import ./shard { Report, ShardSet, Terms, shard_count }
import ./wakes { Wakes }

internal type Hub {
  scheduler: Scheduler,
  wakes: Wakes = Wakes.new(),
  batches: List<Batch> = [],  // Indexed by kind.
  lender: Lender,
  internal readonly opened: ShardSet = 0,
  mirrors: List<Mirror> = [],  // Indexed by shard. It's empty until one reports.
}
  // Only local kinds are lent, and none is for as long as a rival of it is here.
  claim @lender.maybe_lent & ~@scheduler.hall.masks.local == 0
  claim @scheduler.has_no_rival_in(@lender.maybe_lent)
  // It forgets no shard, and stops counting a kind as lent only when a recall has finished.
  claim every method { old @opened & ~@opened == 0 }
  claim every method except [finish_recall] { old @lender.maybe_lent & ~@lender.maybe_lent == 0 }
  // A recall lasts until its own caller ends it.
  claim every method except [finish_recall, give_up_recall] {
    @lender.keeps_recalls(old @lender, none)
  }

// The guests in a shard's latest report, each of whom has a double that holds a place here.
type Mirror { version: Int = 0, doubles: List<Double> = [] }
data Double { guest_number: Int, ticket: Ticket }

// Callers of one local kind who queue up between two wide waiters usually enter together, so they
// share a wake, since each wake is sent to every core. One that's woken too soon then gets its own.
data Batch { wake: tasks.Notify, passed_over: Int = 0 }

// A caller on its way to the hub.
internal type Newcomer = single(Operation) | bundle(read Bundle)

// The kinds that it conflicts with, whatever their keys are.
inline fn Newcomer.rivals(self, masks: Masks) -> Mask {
  match self {
    :single(operation) => masks.rivals(operation.kind)
    :bundle(bundle) => bundle.rivals(masks)
  }
}

// If the caller has to wait, `wake` is woken once it has entered.
internal data Arrival { ticket: Ticket, wake: tasks.Notify? = none }

// The wakes that a step owes. Sending one can take a system call, so the caller does that once the
// lock is free. It has to do so as the very next thing, and so only a few are left to it.
internal type Due = List<tasks.Notify>

const max_due = 256

internal fn Hub.new(take masks: Masks, max_overtakes: Size, period: Size) -> Hub {
  claim identical(result.scheduler.hall.masks, masks)
  claim result.scheduler.hall.max_overtakes == max_overtakes

  lender = Lender.new(masks.local, period)
  Hub { scheduler: Scheduler.new(masks, max_overtakes), lender }
}

internal fn Hub.is_inside(self, ticket: Ticket) -> Bool { @scheduler.is_inside(ticket) }

// Whether a shard may still have a rival of this caller that the hub doesn't know of.
internal inline fn Hub.needs_recall(self, newcomer: Newcomer) -> Bool {
  @lender.may_have_lent(newcomer.rivals(@scheduler.masks()))
}

internal fn Hub.terms(self) -> Terms { @lender.terms }

// Terms, and the shards to take them to.
internal data Loan { terms: Terms, shards: ShardSet }
internal data Recall { id: RecallId, terms: Terms, shards: ShardSet }

// One recall serves all of a bundle's parts.
internal fn Hub.start_recall(edit self, newcomer: Newcomer) -> Recall {
  claim result.shards == @opened and @lender.recalls.get(result.id) == result.terms
  claim match newcomer {
    :single(operation) => result.terms.kinds & @scheduler.masks().rivals(operation.kind) == 0
    :bundle(bundle) => bundle.has_no_rival_in(@scheduler.masks(), result.terms.kinds)
  }

  id = @lender.start_recall(newcomer.rivals(@scheduler.masks()))
  Recall { id, terms: @lender.terms, shards: @opened }
}

internal fn Hub.finish_recall(edit self, id: RecallId, admissions: Int) {
  claim (old @lender).recalls.get(id) is some(terms) and not @lender.may_have_lent(~terms.kinds)
  claim @lender.keeps_recalls(old @lender, id)

  @lender.finish_recall(id, admissions, @scheduler.clock)
}

internal fn Hub.give_up_recall(edit self, id: RecallId) {
  claim @lender.keeps_recalls(old @lender, id)

  @lender.give_up_recall(id)
}

// Call it after a departure. It lends each local kind that has no rival here, if it's time to.
internal fn Hub.lend(edit self) -> Loan? {
  masks = @scheduler.masks()
  if @lender.terms.kinds == masks.local { return none }
  kinds = masks.local & ~masks.rivals_of_any(@scheduler.present())
  Loan { terms: try @lender.lend(kinds, @scheduler.clock), shards: @opened }
}

// A shard is opened by its first caller, on these terms.
internal fn Hub.open_shard(edit self, shard: Int) -> Terms {
  claim @opened & bit_of(shard) != 0 and result == @lender.terms

  @opened |= bit_of(shard)
  @lender.terms
}

// Brings a shard's doubles up to date. It ignores a report that isn't newer than the last.
internal fn Hub.mirror(edit self, report: Report, edit due: Due) {
  @mirrors.grow_to(shard_count, Mirror {})
  if report.version <= @mirrors[report.shard].version { return }
  var doubles = replace(edit @mirrors[report.shard].doubles, [])

  // Those who have left go first, since a new guest may conflict with them.
  doubles.retain(double => {
    stays = report.guests.any(guest => guest.number == double.guest_number)
    if not stays { @leave(double.ticket, edit due) }
    stays
  })

  for guest in report.guests {
    if doubles.any(double => double.guest_number == guest.number) { continue }

    // Whoever conflicts with a guest brings a report of it. So if one of those is here already, the
    // guest left while this report was on its way.
    if @scheduler.meets(guest.operation()) { continue }
    arrival = @arrive(guest.operation())

    // A double never waits, since its guest is inside already.
    prove @scheduler.hall.masks.local == 0 or arrival.wake is none
    doubles.push(Double { guest_number: guest.number, ticket: arrival.ticket })
  }

  @mirrors[report.shard] = Mirror { version: report.version, doubles }
}

// This stays apart from `arrive_bundle` for speed. A single call can use the lobby and a slot, and
// needs no memory of its own, so it takes well under half as long as a bundle of one part.
internal inline fn Hub.arrive(edit self, operation: Operation) -> Arrival {
  require not @lender.may_have_lent(@scheduler.masks().rivals(operation.kind))
  claim @scheduler.standing(result.ticket) is not :gone
  claim @scheduler.caller(result.ticket.slot).operation == operation
  claim (result.wake is none) == @is_inside(result.ticket)
  claim result.wake is none or (old @scheduler).has_clash_with(operation)

  (ticket, has_entered) = @scheduler.arrive(operation)
  if has_entered { return Arrival { ticket } }
  Arrival { ticket, wake: @wakes.assign(ticket, @join_batch(operation)) }
}

internal fn Hub.arrive_bundle(edit self, take bundle: Bundle) -> Arrival {
  require not @lender.may_have_lent(bundle.rivals(@scheduler.masks()))
  claim @scheduler.standing(result.ticket) is not :gone
  claim @scheduler.party(result.ticket).parts == (old bundle).parts
  claim (result.wake is none) == @is_inside(result.ticket)

  (ticket, has_entered) = @scheduler.arrive_bundle(bundle)
  if has_entered { return Arrival { ticket } }
  @batches.clear()
  Arrival { ticket, wake: @wakes.assign(ticket) }
}

// Returns none if a new waiter might well enter at another time than its batch. That's so if it has
// company on its key, or is one of the first few, who may overtake the wide waiter.
fn Hub.join_batch(edit self, operation: Operation) -> tasks.Notify? {
  if @scheduler.masks().local & bit_of(operation.kind) == 0 {
    @batches.clear()
    return none
  }

  if @scheduler.hall.has_company(operation) { return none }
  while @batches.size <= operation.kind { @batches.push(Batch { wake: tasks.Notify.new() }) }
  edit batch = @batches[operation.kind]
  if batch.passed_over == @scheduler.hall.max_overtakes { return batch.wake }
  batch.passed_over += 1
  none
}

// Call it after a wake. Returns none if the waiter has entered, and otherwise what to wait on next.
internal fn Hub.next_wake(edit self, ticket: Ticket) -> tasks.Notify? {
  if @is_inside(ticket) { none } else { @wakes.assign(ticket) }
}

// It does nothing if the ticket has left already.
internal inline fn Hub.leave(edit self, ticket: Ticket, edit due: Due) {
  spec before = old @scheduler

  claim @scheduler.standing(ticket) is :gone
  claim @scheduler.keeps_other_singles(before, ticket)
    and @scheduler.keeps_other_bundles(before, ticket)

  @wakes.forget(ticket)
  _ = @scheduler.leave(ticket, admitted => {
    if due.size == max_due {
      for wake in due { wake.wake_all() }
      due.clear()
    }

    due.push_unique(@wakes.get(admitted))
  })
}
