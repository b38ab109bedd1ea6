const period = 100

test "a young gate lodges a caller that's alone, and those who share its shard" {
  var lodging = Lodging.new(period)
  expect lodging.take_in(3, 0, :empty)
  expect lodging.take_in(3, period, :has_lodgers) and not lodging.take_in(4, 1, :has_lodgers)
  expect not lodging.take_in(3, period, :empty)
}

test "shards rest for a while after sweeps that come close together" {
  gap = each(close - 1, close)
  var lodging = Lodging.new(period), clock = period
  for _ in 0..=max_close_sweeps {
    clock += gap
    lodging.count_sweep(clock)
  }

  expect lodging.take_in(3, clock, :only_wide) == (gap < close)
  expect not lodging.take_in(4, clock + period, :has_lodgers)
}
