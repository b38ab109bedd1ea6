const period = 100

test "a kind counts as lent until its recall has finished" {
  var lender = Lender.new(0b11, period)
  terms = lender.start_recall(0b01, 0)
  expect terms.kinds == 0b10 and lender.may_have_lent(0b01)
  expect lender.lend(0b11, period - 1) is none
  lender.finish_recall(terms, fair_admissions, 0)
  expect not lender.may_have_lent(0b01) and lender.may_have_lent(0b10)
}

test "a recall that has expired counts for nothing once the kind is lent again" {
  var lender = Lender.new(0b11, period)
  terms = lender.start_recall(0b01, 0)
  expect lender.lend(0b11, period) is some(loan) and loan.epoch > terms.epoch
  lender.finish_recall(terms, fair_admissions, period)
  expect lender.may_have_lent(0b01)
}

test "a recall that has expired doesn't end the one that took its place" {
  var lender = Lender.new(0b11, period)
  expired = lender.start_recall(0b01, 0)
  _ = lender.lend(0b11, period)
  _ = lender.start_recall(0b01, period)
  lender.finish_recall(expired, fair_admissions, period)
  expect lender.lend(0b11, period) is none
}

test "it rests after several poor loans" {
  admissions = each(fair_admissions - 1, fair_admissions)
  var lender = Lender.new(0b1, period)
  for _ in 0..max_poor_loans {
    _ = lender.lend(0b1, 0)
    lender.finish_recall(lender.start_recall(0b1, 0), admissions, 0)
  }

  clock = each(period - 1, period)
  expect (lender.lend(0b1, clock) is none) == (admissions < fair_admissions and clock < period)
}
