// Times a built gate, and panics if it's too slow. It needs four cores to itself, so it isn't among
// the scripts in test/, which run side by side.
import cores
import gate { Gates }
import tasks
import ../bench/timing { stay_busy }
import ../test/bank
import ../test/lines { drain_a_round, drain_payments }

fn median_time<E>(run: fn() fails E) -> Duration fails E {
  var times = List<Duration>()
  for _ in 0..5 {
    start = Clock.monotonic()
    run()
    times.push(Clock.monotonic() - start)
  }

  times.sorted()[2]
}

// `run(true)` may take up to `max_ratio` times as long as `run(false)`.
fn compare<E>(title: Str, max_ratio: Int, run: fn(Bool) fails E) fails E {
  (plain, disturbed) = (median_time(() => run(false)), median_time(() => run(true)))
  Console.print("{title}: {disturbed.ms()} ms, against {plain.ms()} ms")
  if disturbed > plain * max_ratio { panic("that's too slow") }
}

fn time_out_in_a_busy_line() {
  door = bank.open()
  entered = tasks.map_index(1000, at => {
    door.run(:withdraw, 1, timeout: 100ms, () => {
      if at == 0 { _ = tasks.sleep(50ms) }
      stay_busy(5ms)
      true
    }) catch :timed_out {
      false
    }
  })

  if not entered[0] or entered.count(has => has) > 12 { panic("the wrong callers entered") }
  door.run(:audit, timeout: 0s, () => {})
}

// One task also calls an audit, if that's given a timeout.
fn overlap_deposits(audit_timeout: Duration?) {
  door = bank.open()
  cores.each(4, account => tasks.each_index(2, task => {
    for done in 0..2_000_000 {
      if (account, task, done) == (0, 0, 10_000) and audit_timeout is some(timeout) {
        door.run(:audit, timeout: timeout, () => {}) catch :timed_out {}
      }

      door.run(:deposit, account, () => { _ = tasks.sleep(0s) })
    }
  }))
}

fn main() {
  with Gates = gate.provider() {
    if median_time(time_out_in_a_busy_line) > 1s { panic("the timeouts came late") }
    compare("deposits after an audit that fails", 2, has_audit => {
      overlap_deposits(if has_audit { 0s } else { none })
    })

    compare("deposits after an audit that enters", 2, has_audit => {
      overlap_deposits(if has_audit { forever } else { none })
    })

    compare("transfers among audits", 5, has_audits => drain_payments(has_audits))
    compare("transfers that try first", 5, tries_first => drain_a_round(tries_first))
  }
}
