const period = 100

test "a kind counts as lent until its recall has finished" {
  var lender = Lender.new(0b11, period)
  recall = lender.start_recall(0b01)
  expect lender.terms.kinds == 0b10 and lender.may_have_lent(0b01)
  expect lender.lend(0b11, 1000 * period) is none
  lender.finish_recall(recall, fair_admissions, 0)
  expect not lender.may_have_lent(0b01) and lender.may_have_lent(0b10)
}

test "a recall that's given up counts for nothing, and the kind can be lent again" {
  var lender = Lender.new(0b11, period)
  recall = lender.start_recall(0b01)
  epoch = lender.terms.epoch
  lender.give_up_recall(recall)
  expect lender.may_have_lent(0b01)
  expect lender.lend(0b11, 0) is some(loan) and loan.epoch > epoch
}

test "giving a recall up twice doesn't end another" {
  var lender = Lender.new(0b11, period)
  stopped = lender.start_recall(0b01)
  lender.give_up_recall(stopped)
  _ = lender.start_recall(0b01)
  lender.give_up_recall(stopped)
  expect lender.lend(0b11, period) is none
}

test "a lender rests after several poor loans" {
  admissions = each(fair_admissions - 1, fair_admissions)
  var lender = Lender.new(0b1, period)
  for _ in 0..max_poor_loans {
    _ = lender.lend(0b1, 0)
    lender.finish_recall(lender.start_recall(0b1), admissions, 0)
  }

  clock = each(period - 1, period)
  expect (lender.lend(0b1, clock) is none) == (admissions < fair_admissions and clock < period)
}
