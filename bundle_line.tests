import ./conflicts { Rule }
import ./test/worlds { masks_for }

// The only kind conflicts with itself over a key.
fn one_kind() -> Masks {
  masks_for([true], [Rule { first: 0, second: 0, compatible: :on_different_keys }])
}

fn on_keys(keys: [Int], is_urgent: Bool = false) -> Bundle {
  Bundle.new(keys.map(key => Operation { kind: 0, key }), is_urgent)
}

fn queue(key: Int) -> Chain { Chain { kind: 0, key } }

expect on_keys([2, 1, 2]).chains == [chains.lane_of(0), queue(1), queue(2)]

test "a holder blocks each of its keys until it's removed, even one that it names twice" {
  var bundles = BundleLine.new()
  key = each(1..=3)
  bundles.add_holder(on_keys([1, 2, 1]), 5)
  expect bundles.blocks(one_kind(), queue(key), each(0, 9)) == (key != 3)
  _ = bundles.remove(5)
  expect bundles.is_empty() and not bundles.blocks(one_kind(), queue(key), 9)
}

test "a waiter is overtaken once by each caller, and then blocks later ones on all of its keys" {
  var bundles = BundleLine.new()
  masks = one_kind()
  bundles.add_waiter(on_keys([1, 2, 3]), 1, max_overtakes: 2, blocked_at: 1)
  bundles.overtake(masks, on_keys([1]).chains, 0)  // This one came earlier,
  bundles.overtake(masks, on_keys([4]).chains, 2)  // and this one doesn't conflict.
  bundles.overtake(masks, on_keys([1, 2]).chains, 3)
  expect not bundles.blocks(masks, queue(1), 4)

  bundles.overtake(masks, on_keys([1]).chains, 4)
  expect bundles.blocks(masks, queue(3), 5) and not bundles.blocks(masks, queue(3), 0)
}

fn BundleLine.take_looks(edit self) -> List<Int> {
  var numbers = List<Int>()
  while @parking.next_look() is some(look) {
    numbers.push(look.number)
    @finish_look()
  }

  numbers
}

// Moves a parked waiter that's now blocked at just one chain.
fn BundleLine.block_at(edit self, number: Int, blocked: Chain) {
  (spot, chains) = (@parking.spots[number], @get(number).chains)
  move = @twins.choose_move(number, spot, chains, (searched, _) => searched.find(blocked))
  @move(number, move else panic("the chain is one of the bundle's"))
}

test "a departure gives a look to the earliest waiter at each chain that it frees, oldest first" {
  var bundles = BundleLine.new()
  for number, at in [3, 2, 1, 2] {
    bundles.add_waiter(on_keys([1, 2, 3 + number]), number, 9, at)
  }

  bundles.plan_looks(one_kind(), on_keys([1, 2]).chains)
  expect bundles.take_looks() == [1, 2]

  bundles.block_at(1, queue(4))
  expect bundles.take_looks() == [3]
}

test "a twin gets no look until all before it have stopped waiting" {
  var bundles = BundleLine.new()
  for number in 0..3 {
    bundles.add_waiter(on_keys([1, 2]), number, 9, blocked_at: 1)
  }

  bundles.block_at(0, queue(2))
  expect bundles.take_looks().is_empty()

  gone = each(0, 1)
  _ = bundles.remove(gone)
  expect bundles.take_looks() == [1][gone..]

  for number in [2, 1 - gone] { _ = bundles.remove(number) }
  expect bundles.is_empty() and bundles.twins.likenesses.is_empty()
}

test "the earliest urgent waiter at a chain gets the first look, even behind its ordinary like" {
  var bundles = BundleLine.new()
  for number, is_urgent in [false, true, true] {
    bundles.add_waiter(on_keys([1, 2], is_urgent), number, 9, blocked_at: 1)
  }

  expect bundles.parking.spots.keys() == [0, 1]
  bundles.plan_looks(one_kind(), on_keys([1]).chains)
  expect bundles.take_looks() == [1, 0]

  for number in 0..3 { _ = bundles.remove(number) }
  expect bundles.is_empty() and bundles.twins.likenesses.is_empty()
}

test "a waiter's likeness shrinks after too many moves, and gains each chain that then blocks it" {
  var bundles = BundleLine.new()
  bundle = on_keys([1, 2, 3])
  bundles.add_waiter(bundle, 0, 9, blocked_at: 1)

  // Its four chains and its one twin, which is itself, allow for seven moves.
  for turn in 1..=7 { bundles.block_at(0, queue(1 + turn % 2)) }
  expect bundles.twins.likenesses[0].chains == bundle.chains

  bundles.block_at(0, queue(3))
  expect bundles.twins.likenesses[0].chains == [queue(3)]
  bundles.block_at(0, queue(1))
  expect bundles.twins.likenesses[0].chains == [queue(1), queue(3)]
  expect bundles.parking.spots[0].chain == queue(1)
}
