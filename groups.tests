import random

test "the groups hold what a Map does, as they grow and empty" (seed: u32) {
  var rng = random.new(seed), groups = Groups.new(), model = Map<Operation, u32>()
  stride = [1, -1, 1 << 32, 1 << 57][rng.below(4)]
  for step in 0..300 {
    operation = Operation { kind: rng.below(3), key: rng.below(24) * stride }
    if rng.below(300) >= step {
      at = groups.find_or_add(operation)
      groups.set(at, groups.at(at).holders + 1, Queue {})
      model.get_or_insert(operation, 0) += 1
    } else if model.swap_remove(operation) is not none {
      groups.remove(groups.find(operation))
    }

    var found = Map<Operation, u32>()
    key = rng.below(24) * stride
    for group in groups.with_key(key) {
      expect found.put(Operation { kind: group.kind, key }, group.holders) is none
    }

    expect found == model.filter((other, _) => other.key == key) and groups.used == model.size
  }
}

test "keys in even steps don't pile up" {
  stride = each(1, 1000, 1 << 16, 1 << 32, 1 << 50)
  var groups = Groups.new(), probes = 0
  for n in 0..1000 {
    at = groups.find_or_add(Operation { kind: 0, key: n * stride })
    probes += distance(home(n * stride, groups.cells.size), at, groups.cells.size)
  }

  expect probes < 3000
}
