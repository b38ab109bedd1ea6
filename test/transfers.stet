// Runs bundles on real threads and under real limits. It panics if an audit sees half a transfer,
// if a payroll that was stopped leaves anything behind, or if a large one or a long line is slow.
import cores
import gate { Gate, Gates, Part }
import random
import tasks
import ./bank { Op, transfer }

const account_count = 10

type Balances { by_account: [Int; account_count] = [100; account_count] }

locked port Accounts = Balances { add, get }

fn Balances.add(edit self, account: Int, amount: Int) { @by_account[account] += amount }

fn Balances.get(self, account: Int) -> Int { @by_account[account] }

fn audit() {
  var total = 0
  for account in 0..account_count { total += Accounts.get(account) }
  if total != 1000 { panic("an audit found the wrong total") }
}

fn make_calls(door: Gate<Op>, seed: Int) {
  var rng = random.new(seed)
  for call in 0..20_000 {
    if call % 100 == 0 {
      door.run(:audit, () => audit())
      continue
    }

    (from, to) = (rng.below(account_count), rng.below(account_count))
    var parts = transfer(from, to)
    rng.shuffle(edit parts)
    door.run_bundle(parts, () => {
      Accounts.add(from, -1)
      Accounts.add(to, 1)
    })
  }
}

// Runs payrolls until a limit stops one, wherever it has got to.
fn stop_a_payroll(door: Gate<Op>, limits: tasks.Limits) {
  payroll = List<Part<Op>>.filled_by(10_000, account => (:deposit, account))
  tasks.isolated(limits: limits, () => {
    while not tasks.is_canceled() {
      door.run_bundle(payroll, () => {})
    }
  }) catch tasks.StopReport(_) {}

  door.run(:audit, timeout: 0s, () => audit()) catch _ { panic("the payroll is still there") }
}

// The payroll waits for 100,000 readers, who leave one at a time. That takes about a second, and
// would take minutes if it grew as the square of the size.
fn pay_a_million(door: Gate<Op>) {
  readers = 100_000
  payroll = List<Part<Op>>.filled_by(1_000_000, account => (:deposit, account))
  tasks.isolated(
    limits: tasks.Limits { cpu: :total(30s) },
    () => tasks.each_index(readers + 1, n => {
      if n == readers {
        door.run_bundle(payroll, () => {})
      } else {
        door.run(:read, n * 10, () => { _ = tasks.sleep(0s) })
      }
    }),
  ) catch _ {
    panic("the payroll didn't finish")
  }
}

// Every other caller is urgent. As above, this would take minutes if it grew as the square.
fn drain_a_long_line(door: Gate<Op>) {
  tasks.isolated(limits: tasks.Limits { cpu: :total(30s) }, () => tasks.each_index(100_000, n => {
    is_urgent = n % 2 == 1
    if n % 3 == 0 {
      door.run(:withdraw, 0, is_urgent: is_urgent, () => { _ = tasks.sleep(0s) })
    } else {
      door.run_bundle(transfer(n % 3, 0), is_urgent: is_urgent, () => { _ = tasks.sleep(0s) })
    }
  })) catch _ {
    panic("the line didn't drain")
  }
}

fn main() {
  with Gates = gate.provider(), Accounts = Balances {} {
    door = bank.open()
    tasks.limit_waits(2m, () => cores.each(4, thread => make_calls(door, thread)))
    for step in 1..=20 {
      stop_a_payroll(door, tasks.Limits { cpu: :total(50ms), memory: step << 18 })
    }

    pay_a_million(door)
    drain_a_long_line(door)
  }
}
