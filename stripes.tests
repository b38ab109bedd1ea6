// Stops a unit of work just before one of its locked calls, which is where a limit on time or
// memory does, and lets its real cleanups run. Whichever call that is, the stop must leave no
// trace.
import random
import sim
import ./test/checkup { expect_as_good_as_new }
import ./test/tally { Op }
import ./test/worlds { Kind, KeyPick, KindPick, Mix, Pick, Request, World }

// Counts down the calls that are left before the stop.
type Countdown { calls_left: Int? = none }

shared port Fuse = Countdown { set, burn }

fn Countdown.set(edit self, calls: Int?) { @calls_left = calls }

fn Countdown.burn(edit self) -> Bool {
  calls = replace(edit @calls_left, none) else return false
  if calls > 0 { @calls_left = calls - 1 }
  calls == 0
}

fn unless_stopped<R>(call: fn() -> R) -> R {
  if Fuse.burn() { panic("on purpose") }
  call()
}

// Its methods only read, since a panic in one that edits would end the process.
shared type Stopper {}

Stopper is Gates {
  forward has_guest, is_inside, report

  fn take_address(self, stripe: Int, id: GateId) -> Address {
    unless_stopped(() => Gates.take_address(stripe, id))
  }

  fn give_back_address(self, stripe: Int, at: Address, id: GateId) {
    unless_stopped(() => Gates.give_back_address(stripe, at, id))
  }

  fn open_hub(self, at: Address, id: GateId, take hub: Hub) {
    unless_stopped(() => Gates.open_hub(at, id, hub))
  }

  fn close_hub(self, at: Address, id: GateId) -> ShardSet? {
    unless_stopped(() => Gates.close_hub(at, id))
  }

  fn open_shard(self, at: Address, id: GateId, shard: Int) -> Terms? {
    unless_stopped(() => Gates.open_shard(at, id, shard))
  }

  fn arrive(
    self,
    at: Address,
    id: GateId,
    newcomer: Newcomer,
    reports: [Report],
    receipt: Receipt?,
  ) -> Answer? {
    unless_stopped(() => Gates.arrive(at, id, newcomer, reports, receipt))
  }

  fn give_up_recall(self, at: Address, id: GateId, recall: RecallId) {
    unless_stopped(() => Gates.give_up_recall(at, id, recall))
  }

  fn next_wake(self, at: Address, id: GateId, ticket: Ticket) -> tasks.Notify? {
    unless_stopped(() => Gates.next_wake(at, id, ticket))
  }

  fn leave(self, at: Address, id: GateId, ticket: Ticket) -> Chores {
    unless_stopped(() => Gates.leave(at, id, ticket))
  }

  fn mirror(self, at: Address, id: GateId, report: Report) -> List<tasks.Notify> {
    unless_stopped(() => Gates.mirror(at, id, report))
  }

  fn enter_shard(self, at: Address, id: GateId, operation: Operation, mask: Mask) -> Entry? {
    unless_stopped(() => Gates.enter_shard(at, id, operation, mask))
  }

  fn forward_part(self, at: Address, id: GateId, key: Int, mask: Mask) -> (Pass, Bool)? {
    unless_stopped(() => Gates.forward_part(at, id, key, mask))
  }

  fn leave_shard(self, at: Address, id: GateId, ticket: Ticket) -> Bool {
    unless_stopped(() => Gates.leave_shard(at, id, ticket))
  }

  fn release(self, at: Address, id: GateId, pass: Pass, terms: Terms?) {
    unless_stopped(() => Gates.release(at, id, pass, terms))
  }

  fn lend(self, at: Address, id: GateId, terms: Terms) {
    unless_stopped(() => Gates.lend(at, id, terms))
  }

  fn set_terms(self, at: Address, id: GateId, terms: Terms) -> (Int, Report?) {
    unless_stopped(() => Gates.set_terms(at, id, terms))
  }

  fn close_shard(self, at: Address, id: GateId) { unless_stopped(() => Gates.close_shard(at, id)) }
}

// Calls `trial` on new stripes with a stop before the first call, then before the second, and so
// on. It returns whether it was stopped.
fn stop_at_each_call<E>(trial: fn(Int) -> Bool fails E) fails E {
  sim.allow_panics(1000)
  var calls = 0
  while trial(calls) { calls += 1 }
  expect calls > 0
}

test "a gate's owner can be stopped at any call, and the next gate still takes its place" {
  rules = tally.compile()
  stop_at_each_call(calls => with Gates = provider(), Fuse = Countdown {} {
    first = Gate.new(rules, max_overtakes: 0).hub
    Fuse.set(calls)
    was_stopped = with Gates = Stopper {} {
      tasks.isolated(() => {
        door = Gate.new(rules, max_overtakes: 0)
        for key in 0..3 {
          door.run(:add, key, () => {})
        }

        door.run(:reset, () => false)
      }) catch tasks.StopReport(_) {
        true
      }
    }

    heirs = List.filled_by(2, _ => Gate.new(rules, max_overtakes: 0))
    expect heirs.map(heir => heir.hub) == [first, first + addresses_per_gate]
    was_stopped
  })
}

// A `get` is sent to the hub by calls 0 and 1. It leaves by call 2, and tells its shard by call 3.
test "a caller that's stopped between its shard and the hub doesn't keep its key from the shard" {
  sim.allow_panics(1)
  with Gates = provider(), Fuse = Countdown { calls_left: each(1, 3) } {
    door = Gate.new(tally.compile(), max_overtakes: 0)
    door.run(:add, 0, () => with Gates = Stopper {} {
      expect tasks.isolated(() => door.run(:get, 0, 0s, () => {})) fails tasks.StopReport { .. }
    })

    expect door.arrive_single(Operation { kind: Op.add.index() }).0.route is :guest
  }
}

data Call { request: Request, delay: Duration, timeout: Duration, stay: Duration }

// Most callers wait forever, so a place that's kept or a wake that's lost ends in a deadlock.
fn Call.draw(edit rng: random.Rng, mix: Mix) -> Call {
  Call {
    request: Request.draw(edit rng, mix, (edit source) => {
      Pick { kind: KindPick.all[source.below(4)], key: KeyPick.all[source.between(1, 2)] }
    }),
    delay: 1ms * rng.below(20),
    timeout: if rng.below(4) == 0 { 1ms * rng.below(5) } else { forever },
    stay: 1ms * rng.below(10),
  }
}

fn make_calls(door: Gate<Kind>, calls: [Call]) {
  tasks.each_index(calls.size, at => {
    Call { request, delay, timeout, stay } = calls[at]
    _ = tasks.sleep(delay)
    request.run(door, timeout, () => { _ = tasks.sleep(stay) }) catch :timed_out {}
  })
}

test "callers can be stopped at any call, and the gate is then as good as new" (seed: u32) {
  mix = each(Mix {}, Mix { bundles: 3 }, Mix { bundles: 1, urgent: 2 })
  sim.set_max_delay(0ms)
  var rng = random.new(Int(seed) * 4 + each(0..4))  // A slow test is given only 200 seeds.
  (rules, max_overtakes) = (World.with_local_kinds(edit rng).table(:packed), rng.below(3))
  doomed = List.filled_by(rng.between(1, 3), _ => Call.draw(edit rng, mix))
  others = List.filled_by(rng.below(6), _ => Call.draw(edit rng, mix))
  stop_at_each_call(calls => with Gates = provider(), Fuse = Countdown { calls_left: calls } {
    door = Gate.open(rules, max_overtakes, period: 0)
    (was_stopped, _) = tasks.all(
      () => with Gates = Stopper {} {
        tasks.isolated(() => {
          make_calls(door, doomed)
          false
        }) catch tasks.StopReport(_) {
          true
        }
      },
      () => make_calls(door, others),
    )

    expect_as_good_as_new(door, period: 0)
    was_stopped
  })
}

// A shard that reopened too soon could admit a rival of a bundle that's still inside.
test "wherever a bundle is stopped, it leaves the hub before any of its buckets opens" {
  sim.allow_panics(1)
  with Gates = provider(), Fuse = Countdown {} {
    door = Gate.new(tally.compile(), max_overtakes: 0)
    calls = each(0..=4)
    with Gates = Stopper {} {
      tasks.isolated(() => door.run_bundle([(:add, 1), (:add, 2)], () => {
        Fuse.set(calls)
        unless_stopped(() => {})
      })) catch tasks.StopReport(_) {}
    }

    expect Gates.release called
    expect before Gates.release(_, _, _, _) { Gates.leave returned _ }
  }
}

test "a bundle keeps only its own keys' buckets from the shards" with Gates = provider() {
  door = Gate.new(tally.compile(), max_overtakes: 0)
  expect door.run_bundle([(:get, 1), (:get, 34)], () => is_guest_by_second_call(door))
}

fn is_guest_by_second_call(door: Gate<Op>) -> Bool {
  door.run(:add, 0, () => {})
  door.arrive_single(Operation { kind: Op.add.index() }).0.route is :guest
}

test "a reset that's stopped as it leaves doesn't keep the loan from a shard" {
  sim.allow_panics(1)

  // It arrives by three calls, leaves by the fourth, and would lend by the fifth.
  with Gates = provider(), Fuse = Countdown { calls_left: 4 } {
    door = Gate.new(tally.compile(), max_overtakes: 0)
    door.run(:add, 0, () => {})
    with Gates = Stopper {} {
      expect tasks.isolated(() => door.run(:reset, () => {})) fails tasks.StopReport { .. }
    }

    expect is_guest_by_second_call(door)
  }
}

test "a shard that opens just as a reset leaves doesn't miss the loan" with Gates = provider() {
  door = Gate.new(tally.compile(), max_overtakes: 0)
  terms = door.run(:reset, () => Gates.open_shard(door.hub, door.id, shard_of(0)))
  _ = Gates.set_terms(shard_address(door.hub, shard_of(0)), door.id, terms else wrong_provider())
  expect is_guest_by_second_call(door)
}
