// Checks that a program panics, and runs no work, if it provides an empty list of stripes. It's a
// script because that sort of panic fails a test even if it's contained.
import gate { Gates }
import tasks
import ./bank

fn read_an_account() {
  var stripes = gate.provider()
  stripes.clear()
  with Gates = stripes {
    bank.open().run(:read, 1, () => { fail WorkRan {} })
  }
}

data WorkRan {}

fn main() -> u8 {
  tasks.isolated(() => read_an_account()) catch tasks.StopReport { reason: :panic, .. } { return 0 }
  1
}
