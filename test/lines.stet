// Drains long lines of transfers, and panics if they enter out of order. Each line takes under a
// second, and would run out of time if that grew as the square of its size.
import gate { Gate, Gates }
import tasks
import ./bank { Op, transfer, transfer_rules }

type Counts { in_line: Int = 0, entered: Int = 0 }

shared port Turns = Counts { join, line_size, enter }

// Returns the caller's turn.
fn Counts.join(edit self) -> Int { replace(edit @in_line, @in_line + 1) }

fn Counts.line_size(self) -> Int { @in_line }

fn Counts.enter(edit self, turn: Int) {
  if turn != @entered { panic("a caller entered out of turn") }
  @entered += 1
}

// A call may let other tasks run before it arrives, unless its task has only just begun to run.
fn take_turn() -> Int {
  _ = tasks.sleep(0s)
  Turns.join()
}

// Stays inside until `size` callers have lined up.
fn hold_an_audit(door: Gate<Op>, size: Int) {
  door.run(:audit, () => {
    while Turns.line_size() < size and tasks.sleep(0s) is :woke {}
  })
}

// Each transfer is from account 0 to an account of its own.
pub fn drain_payments(has_audits: Bool) {
  (door, size) = (bank.open(rules: transfer_rules), 50_000)
  with Turns = Counts {} {
    tasks.each_index(size + 1, n => {
      if n == 0 { return hold_an_audit(door, size) }
      turn = take_turn()
      if has_audits and n % 10 == 0 {
        door.run(:audit, () => Turns.enter(turn))
      } else {
        door.run_bundle(transfer(0, n), () => Turns.enter(turn))
      }
    })
  }
}

// The transfers go round three accounts.
pub fn drain_a_round(tries_first: Bool) {
  (door, size) = (bank.open(), 20_000)
  with Turns = Counts {} {
    tasks.each_index(size + 1, n => {
      if n == 0 { return hold_an_audit(door, size) }
      parts = transfer((n - 1) % 3, n % 3)
      if tries_first {
        door.run_bundle(parts, 0s, () => Turns.enter(-1)) catch :timed_out {}
      }

      turn = take_turn()
      door.run_bundle(parts, () => Turns.enter(turn))
    })
  }
}

fn main() {
  limits = tasks.Limits { cpu: :total(20s) }
  with Gates = gate.provider() {
    tasks.isolated(limits: limits, () => drain_a_round(tries_first: true))
    tasks.isolated(limits: limits, () => drain_payments(has_audits: true))
  }
}
