// A gate that admits threads together whenever their operations commute.
//
//     rules = gate.compile(Op.all, [(:add, :add, :always), (:add, :get, :on_different_keys)])
//     with Gates = gate.provider() {
//       door = Gate.new(rules, max_overtakes: 4)
//       cores.each(4, _ => door.run(:add, key: 7, () => add_to_counter(7)))
//     }

pub module

part stripes, route

import tasks
import ./bundle { Bundle }
import ./conflicts
import ./forwarded { Pass }
import ./groups { Operation }
import ./hub { Arrival, Due, Hub, Loan, Newcomer, Recall }
import ./lender { RecallId }
import ./line { Ticket }
import ./masks { Mask, Masks, bit_of, bits_of }
import ./shard { Entry, Report, Shard, ShardSet, Terms, all_shards, shard_count, shard_of }
import ./shelf { Address, GateId, Shelf, stripe_count }

// A kind of operation, which is usually a case of your own variant.
pub trait Kind: Plain + Equal {
  // The kind's position in the list that's given to `compile`.
  index(self) -> Int uses nothing

  // Whether an operation of this kind has a key as its argument.
  has_key(self) -> Bool uses nothing
}

// When operations of two kinds may be inside together: `:always`, `:on_different_keys` or `:never`.
pub type Compatible = conflicts.Compatible

// Why a table was refused.
pub type Contradiction<K> = conflicts.Contradiction<K>

// Rules that have been checked, and compiled into bit masks. Any number of gates can use one table.
pub type Table<K: Kind> { kinds: List<K>, masks: Masks }

// Compiles a table. `kinds` lists every kind, in the order of their indexes. A rule holds for its
// two kinds in either order. A pair that no rule names is never compatible, and that includes a
// kind paired with itself.
pub fn compile<K: Kind>(kinds: [K], rules: [(K, K, Compatible)]) -> Table<K>
    fails Contradiction<K> {
  require every at, kind in kinds { kind.index() == at }
  require rules.all(((first, second, _)) => is_listed(first, kinds) and is_listed(second, kinds))

  // A table that contradicts itself is refused, and any other means just what it says.
  claim fails == contradicts_itself(rules)
  claim if succeeds {
    result.kinds == kinds and result.masks.conflicts.size == kinds.size and every a, one in kinds {
      every b, other in kinds {
        result.masks.clash_over_keys(a, b) == says(rules, one, other, :on_different_keys)
          and result.masks.clash_always(a, b)
            == not (says(rules, one, other, :always) or says(rules, one, other, :on_different_keys))
      }
    }
  }

  numbered = rules.map(((first, second, compatible)) => {
    conflicts.Rule { first: first.index(), second: second.index(), compatible }
  })

  has_key = kinds.map(kind => kind.has_key())
  rows = conflicts.compile(has_key, numbered) catch contradiction {
    match contradiction {
      :two_answers(first, second) => fail :two_answers(kinds[first], kinds[second])
      :no_key(kind) => fail :no_key(kinds[kind])
    }
  }

  Table { kinds: copy kinds, masks: Masks.new(has_key, rows) }
}

fn is_listed<K: Kind>(kind: K, kinds: [K]) -> Bool { kinds.get(kind.index()) == kind }

spec fn says<K: Kind>(rules: [(K, K, Compatible)], a: K, b: K, answer: Compatible) -> Bool {
  any rule in rules { rule == (a, b, answer) or rule == (b, a, answer) }
}

spec fn contradicts_itself<K: Kind>(rules: [(K, K, Compatible)]) -> Bool {
  any (a, b, answer) in rules {
    (answer is :on_different_keys and not (a.has_key() and b.has_key()))
      or any other in rules { other.2 != answer and says(rules, a, b, other.2) }
  }
}

// Holds the state of a program's gates. Provide it once, around the call that starts the threads,
// as in `with gate.Gates = gate.provider() { … }`.
pub locked port Gates = Stripe

pub fn provider() -> List<Stripe> { List.filled_by(stripe_count, _ => Stripe {}) }

// Guards one shared structure. Tasks and threads borrow it, and dropping it frees its memory.
pub unique type Gate<K: Kind> {
  hub: Address,
  id: GateId,
  kinds: List<K>,
  local_kinds: Mask,
  clashes: List<Mask>,
} cleanup close(hub, id)

// A caller's place, in line or inside. It's given up however the caller ends.
unique type Place { seat: Seat } cleanup Seat.leave(seat)

// Opens a gate at which a waiter is overtaken by at most `max_overtakes` conflicting arrivals. With
// 0, operations that conflict enter in the order that they arrived. More makes larger groups.
pub fn Gate.new(rules: Table<K>, max_overtakes: Size) -> Gate<K> uses Gates, tasks {
  Gate.open(rules, max_overtakes, lender.usual_period)
}

// Waits until an operation may enter, calls `work`, and returns its result. Give a `key` if the
// kind has one, and not otherwise. The operation leaves however `work` ends, even by a panic.
//
// It fails without calling `work` if the task is canceled, or with `:timed_out` if `timeout` or the
// task's deadline passes first. A waiter is judged when it gets to go on, even if its turn came in
// time. `timeout` limits only the wait, so with 0s it enters now or never.
//
// If it `is_urgent` and has to wait, it goes ahead of the ordinary waiters. That counts as
// overtaking them, so it still waits for one that it conflicts with and that can't be overtaken any
// more.
//
// Careful: a call on the same gate from inside `work` is a new arrival. It can wait forever for its
// own caller, even if the two are compatible, since a protected waiter may have come between them.
pub fn Gate.run<K: Kind, R: Any, E>(
  self,
  kind: K,
  key: Int? = none,
  timeout: Duration = forever,
  is_urgent: Bool = false,
  work: fn() -> R fails E,
) -> R fails E | tasks.CancelReason uses Gates, tasks {
  require is_listed(kind, @kinds), kind.has_key() == (key is not none)

  if not tasks.may_wait() { fail why_interrupted() }
  operation = Operation { kind: kind.index(), key: key else 0 }
  (seat, wake) = @arrive_single(operation, is_urgent)
  work_in_turn(seat, wake, timeout, work)
}

// One operation of a bundle. It has a key if its kind does, and otherwise none.
pub type Part<K> = (K, Int?)

// Like `run`, for a *bundle* of operations, such as `[(:withdraw, 1), (:deposit, 2)]`. It enters
// with all of its parts at once, and holds none of them while it waits. It's one caller, which
// conflicts with another if any of their parts do.
//
// There can be any number of parts, in any order. They never conflict with each other.
pub fn Gate.run_bundle<K: Kind, R: Any, E>(
  self,
  parts: [Part<K>],
  timeout: Duration = forever,
  is_urgent: Bool = false,
  work: fn() -> R fails E,
) -> R fails E | tasks.CancelReason uses Gates, tasks {
  require parts.all(
    ((kind, key)) => is_listed(kind, @kinds) and kind.has_key() == (key is not none)
  )

  if not tasks.may_wait() { fail why_interrupted() }
  operations = parts.map(((kind, key)) => Operation { kind: kind.index(), key: key else 0 })

  // These outlive the caller's Place, so the buckets open again only after the bundle has left.
  var forwardings = List<Forwarding>()
  (seat, wake) = @arrive_bundle(operations, edit forwardings, is_urgent)
  work_in_turn(seat, wake, timeout, work)
}

// Takes over the place of a caller that has just arrived, and gives it up however this ends.
inline fn work_in_turn<R: Any, E>(
  seat: Seat,
  wake: tasks.Notify?,
  timeout: Duration,
  work: fn() -> R fails E,
) -> R fails E | tasks.CancelReason {
  _place = Place { seat }
  if wake is some(entered) and not wait_for_turn(seat, entered, timeout) { fail why_interrupted() }
  work()
}

// Returns true if the caller has entered, and is still in time and isn't canceled. There mustn't be
// a wait between the arrival and this call, or the wake could be missed.
internal fn wait_for_turn(seat: Seat, wake: tasks.Notify, timeout: Duration) -> Bool {
  if timeout < forever {
    tasks.limit_waits(timeout, () => enters_in_time(seat, wake))
  } else {
    enters_in_time(seat, wake)
  }
}

fn enters_in_time(seat: Seat, first_wake: tasks.Notify) -> Bool {
  var wake = first_wake
  while wake.wait() is :woke {
    // Other tasks may have kept the thread for a long time since the wake.
    wake = seat.next_wake() else return not tasks.is_canceled()
  }

  false
}

// If the task wasn't canceled, it was the wait's own time that ran out.
fn why_interrupted() -> tasks.CancelReason { tasks.cancel_reason() else :timed_out }
