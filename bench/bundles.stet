// Times bundles at a bank's gate: transfers, payrolls of growing size, and long lines of transfers.
// It also times urgent calls, which are bundles at the hub.
import gate { Gate, Gates, Part }
import random
import tasks
import ../test/bank { Op, open }
import ./timing { report, stay_busy, threads, time_alone, time_threads }

fn transfer(door: Gate<Op>, from: Int, to: Int, work: fn()) {
  door.run_bundle(bank.transfer(from, to), work)
}

fn let_others_run() { _ = tasks.sleep(0s) }

fn time_payroll(size: Int) {
  door = open()
  payroll = List<Part<Op>>.filled_by(size, account => (:deposit, account))
  report("{size.with_commas()} parts", 1_000_000, () => {
    for _ in 0..1_000_000 / size {
      door.run_bundle(payroll, () => {})
    }
  })

  if size > 100_000 { return }

  // Half of the readers are inside when it arrives, and the rest come while it waits.
  report("the same, with a reader for each part", size, () => tasks.each_index(size, n => {
    if n == size / 2 {
      door.run_bundle(payroll, let_others_run)
    } else {
      door.run(:read, n, () => let_others_run())
    }
  }))
}

// Two readers take turns to keep a payroll out, at accounts that are far apart in it.
fn time_relay() {
  (door, count) = (open(1_000_000), 2000)
  payroll = List<Part<Op>>.filled_by(10_000, account => (:deposit, account))
  report("a reader that keeps 10,000 parts waiting", count, () => tasks.each_index(3, n => {
    if n == 2 {
      return door.run_bundle(payroll, () => {})
    }

    for _ in 0..count / 2 { door.run(:read, n * 5000, () => let_others_run()) }
  }))
}

fn time_backlog(title: Str, accounts_of: pure fn(Int) -> (Int, Int)) {
  for count in [1000, 10_000] {
    door = open()
    report("{count.with_commas()} {title}", count, () => tasks.each_index(count, n => {
      (from, to) = accounts_of(n)
      transfer(door, from, to, let_others_run)
    }))
  }
}

// The read comes when 10,000 withdrawals are in line, and only its own time is reported.
fn time_read_behind_batch(title: Str, is_urgent: Bool) {
  (door, count) = (open(), 10_000)
  tasks.each_index(count + 2, n => {
    if n == 0 {
      door.run(:withdraw, 1, () => { _ = tasks.sleep(200ms) })
    } else if n <= count {
      door.run(:withdraw, 1, () => stay_busy(50us))
    } else {
      _ = tasks.sleep(250ms)
      report(title, 1, () => door.run(:read, 1, is_urgent: is_urgent, () => {}))
    }
  })
}

fn time_urgent_calls() {
  door = open()
  time_alone("a read, which its shard admits", n => door.run(:read, n, is_urgent: true, () => {}))
  time_alone("an audit, at the hub", _ => door.run(:audit, is_urgent: true, () => {}))
  report("100,000 in line, half of them urgent", 100_000, () => tasks.each_index(100_000, n => {
    door.run(:withdraw, 1, is_urgent: n % 2 == 1, () => let_others_run())
  }))

  time_read_behind_batch("a read behind a batch", is_urgent: true)
  time_read_behind_batch("the same, if it's ordinary", is_urgent: false)
}

fn main() {
  with Gates = gate.provider() {
    door = open()
    Console.print("{threads} threads, with 50 us of work")
    time_threads("deposits", 40_000, n => door.run(:deposit, n, () => stay_busy(50us)))
    time_threads("transfers", 40_000, n => transfer(door, n, n + 1, () => stay_busy(50us)))

    Console.print("{threads} threads, with no work")
    time_threads("transfers", 400_000, n => transfer(door, n, n + 1, () => {}))
    time_threads("a transfer for every 99 deposits", 2_000_000, n => {
      if n % 100 == 0 {
        transfer(door, n, n + 1, () => {})
      } else {
        door.run(:deposit, n, () => {})
      }
    })

    Console.print("One thread, with no work")
    time_alone("transfers", n => transfer(door, n, n + 1, () => {}))

    Console.print("Each part of a payroll")
    for size in [1000, 10_000, 100_000, 1_000_000] { time_payroll(size) }

    Console.print("With a very large limit")
    time_relay()

    Console.print("Transfers in line")
    time_backlog("between two accounts", n => (n % 2, 1 - n % 2))
    time_backlog("from one account", n => (0, n))
    for accounts in [3, 10, 100] {
      time_backlog("among {accounts} accounts", n => {
        var rng = random.new(n)
        (rng.below(accounts), rng.below(accounts))
      })
    }

    Console.print("Urgent calls")
    time_urgent_calls()
  }
}
