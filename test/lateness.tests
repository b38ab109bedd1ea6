// Sends callers through a gate whose holders keep the thread busy, so that a waiter may go on long
// after its turn has come.
import random
import sim
import tasks
import ../gate { Gate, Gates }
import ./worlds { KeyPick, Kind, KindPick, Mix, Pick, Request, World }
import ./checkup { expect_as_good_as_new }

fn draw_limit(edit rng: random.Rng) -> Duration {
  if rng.below(3) == 0 { 1ms * rng.below(40) } else { forever }
}

// Makes a call that `cancel` cancels. Afterward, it may cancel the others that are under way.
fn call(door: Gate<Kind>, cancel: tasks.Notify, edit rng: random.Rng) {
  request = Request.draw(edit rng, Mix { bundles: 1, urgent: 1 }, (edit source) => {
    Pick { kind: KindPick.all[source.below(4)], key: KeyPick.all[source.between(1, 2)] }
  })

  (timeout, deadline) = (draw_limit(edit rng), draw_limit(edit rng))
  own_cancel = if rng.below(3) == 0 { cancel } else { tasks.Notify.new() }
  _ = tasks.sleep(1ms * rng.below(10))
  start = Clock.monotonic()
  tasks.limit_waits(deadline, () => tasks.cancel_on_wake(own_cancel, () => {
    request.run(door, timeout, () => {
      waited = Clock.monotonic() - start
      expect (waited < timeout or waited == 0s) and waited < deadline and not tasks.is_canceled()
      if rng.below(2) == 0 { _ = tasks.sleep(1ms * rng.below(10)) }
      sim.block_core(1ms * rng.below(10))
    }) catch reason {
      // Nobody fails without cause.
      expect reason == (tasks.cancel_reason() else :timed_out)
      expect tasks.is_canceled() or Clock.monotonic() - start >= timeout
    }
  }))

  if rng.below(4) == 0 { cancel.wake_all() }
  sim.block_core(1ms * rng.below(3))
}

test "a waiter starts its work just if it's in time and isn't canceled" (seed: u32) {
  sim.set_max_delay(0ms)
  var rng = random.new(seed)
  with Gates = gate.provider() {
    for _ in 0..10 {
      door = Gate.open(World.with_local_kinds(edit rng).table(:packed), rng.below(3), period: 0)
      (cancel, first_seed) = (tasks.Notify.new(), rng.below(1 << 32))
      tasks.each_index(rng.between(2, 20), caller => {
        var own = random.new(first_seed + caller)
        call(door, cancel, edit own)
      })

      expect_as_good_as_new(door, period: 0)
    }
  }
}
