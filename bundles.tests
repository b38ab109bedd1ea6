import ./conflicts { Rule }
import ./worlds { masks_for }

// The only kind conflicts with itself over a key.
fn one_kind() -> Masks {
  masks_for([true], [Rule { first: 0, second: 0, compatible: :on_different_keys }])
}

fn on_keys(keys: [Int]) -> Bundle { Bundle.new(keys.map(key => Operation { kind: 0, key })) }

fn queue(key: Int) -> Chain { Chain { kind: 0, key } }

expect on_keys([1, 2]).chains == [lane_of(0), queue(1), queue(2)]

test "a holder blocks each of its keys until it's removed, even one that it names twice" {
  var bundles = Bundles.new()
  key = each(1..=3)
  bundles.add_holder(on_keys([1, 2, 1]), 5)
  expect bundles.blocks(one_kind(), queue(key), each(0, 9)) == (key != 3)
  _ = bundles.remove(5)
  expect bundles.is_empty() and not bundles.blocks(one_kind(), queue(key), 9)
}

test "a waiter is overtaken once by each caller, and then blocks later ones on all of its keys" {
  var bundles = Bundles.new()
  masks = one_kind()
  bundles.add_waiter(on_keys([1, 2, 3]), 1, max_overtakes: 2, parked_at: 1)
  bundles.overtake(masks, on_keys([1]).chains, 0)  // This one came earlier,
  bundles.overtake(masks, on_keys([4]).chains, 2)  // and this one doesn't conflict.
  bundles.overtake(masks, on_keys([1, 2]).chains, 3)
  expect not bundles.blocks(masks, queue(1), 4)

  bundles.overtake(masks, on_keys([1]).chains, 4)
  expect bundles.blocks(masks, queue(3), 5) and not bundles.blocks(masks, queue(3), 0)
}

test "a departure gives a look to the earliest waiter at each chain that it frees, oldest first" {
  var bundles = Bundles.new()
  for number in 0..4 {
    bundles.add_waiter(on_keys([1, 2, 3]), number, 9, parked_at: 2)
  }

  bundles.park(0, 3)
  bundles.park(2, 1)
  bundles.plan_looks(one_kind(), on_keys([1, 2]).chains)
  expect bundles.next_look()?.number == 1 and bundles.take_look() == queue(2)
  expect bundles.next_look()?.number == 2 and bundles.take_look() == queue(1)
  expect bundles.next_look() is none
}
