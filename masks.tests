test "a mask stands for every kind that has one of its bits" (mask: Mask) {
  kind_count = each(0, 1, 63, 64, 65, 128, 130)
  masks = Masks.new(conflicts.compile(List.filled(kind_count, false), []))
  expected = List.filled_by(kind_count, kind => kind).filter(kind => mask & bit_of(kind) != 0)
  expect masks.kinds_in(mask).list() == expected
}

test "a bit stays set until every kind that shares it has gone" {
  var counts = KindCounts.new(130)
  for kind in [1, 1, 65, 129] { counts.add(kind) }
  for kind in [65, 1, 129, 1] {
    expect counts.mask == 0b10
    counts.remove(kind)
  }

  expect counts.mask == 0
}
