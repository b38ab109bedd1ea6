import ./conflicts { Rule }
import ./test/worlds { World, masks_for }

test "a mask stands for every kind that has one of its bits" (mask: Mask) {
  kind_count = each(0, 1, 63, 64, 65, 128, 130)
  masks = masks_for(List.filled(kind_count, false), [])
  expected = List.filled_by(kind_count, kind => kind).filter(kind => mask & bit_of(kind) != 0)
  expect masks.kinds_in(mask).list() == expected
}

test "a bit stays set until every kind that shares it has gone" {
  var counts = KindCounts.new(130)
  for kind in [1, 1, 65, 129] { counts.add(kind) }
  for kind in [65, 1, 129, 1] {
    expect counts.mask == 0b10
    counts.remove(kind)
  }

  expect counts.mask == 0
}

test "local kinds have keys, and meet other kinds only as they may" (world: World) {
  masks = world.compile(:packed)
  for one in masks.kinds_in(masks.local) {
    expect one != 3
    for other in 0..4 {
      is_local = masks.local & bit_of(other) != 0
      expect not if is_local {
        masks.are_rivals(one, other)
      } else {
        masks.compare_keys(one, other)
      }
    }
  }
}

test "kinds that only meet over keys are local, if each has a bit of its own" {
  kind_count = each(3, 64, 65)
  rules = [(0, 0), (0, 1), (1, 1)].map(((first, second)) => {
    Rule { first, second, compatible: :on_different_keys }
  })

  expect masks_for(List.filled(kind_count, true), rules).local
    == if kind_count > 64 { 0 } else { 3 }
}
