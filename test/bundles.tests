// Checks when bundles enter, and whom they hold back.
import gate { Gates, Part }
import ./bank { Op }
import ./timeline { Visit, entry_times, open, transfer }

with Gates = gate.provider()

test "transfers overlap just if all of their parts commute" {
  visits = [
    Visit { call: transfer(1, 2), until: 10 },
    Visit { call: transfer(3, 2), until: 20 },
    Visit { call: transfer(2, 1) },
  ]

  expect entry_times(open(4), visits) == [0, 1, 20]
}

test "a protected bundle holds back those who conflict with any part, and nobody else" {
  visits = [
    Visit { call: :single(:read, 2), until: 10 },
    Visit { call: transfer(1, 2), until: 30 },
    Visit { call: :single(:read, 1), until: 20 },
    Visit { call: :single(:read, 1) },
    Visit { call: :single(:read, 3) },
  ]

  expect entry_times(open(1), visits) == [0, 20, 2, 30, 4]
}

test "a bundle that overtakes another counts once" {
  visits = [
    Visit { call: :single(:read, 2), until: 10 },
    Visit { call: transfer(1, 2), until: 40 },
    Visit { call: :bundle([(:read, 1), (:read, 2)]), until: 20 },
    Visit { call: :single(:read, 1), until: 30 },
    Visit { call: :single(:read, 2) },
  ]

  expect entry_times(open(2), visits) == [0, 30, 2, 3, 40]
}

test "a payroll of 10,000 holds just its own accounts" {
  payroll =
    List<Part<Op>>.filled_by(10_001, key => (if key == 0 { :withdraw } else { :deposit }, key))
  visits = [
    Visit { call: :bundle(payroll), until: 10 },
    Visit { call: :single(:deposit, 7) },
    Visit { call: :single(:read, 10_000) },
    Visit { call: :single(:read, 10_001) },
  ]

  expect entry_times(open(16), visits) == [0, 1, 10, 3]
}
