// A tally's kinds of operation. The first two name a counter.
const add = 0
const get = 1
const reset = 2
const tally_keys = [true, true, false]

fn rule(first: Size, second: Size, compatible: Compatible) -> Rule {
  Rule { first, second, compatible }
}

test "a rule holds in both directions, and a pair with no rule conflicts" {
  masks = compile(tally_keys, [rule(add, add, :always), rule(get, add, :on_different_keys)])
  expect masks.map(kind => kind.on_any_key.list()) == [[reset], [get, reset], [add, get, reset]]
  expect masks.map(kind => kind.on_same_key.list()) == [[get], [add], []]
}

test "two rules for a pair have to agree, in either order" {
  (a, b) = each((add, get), (get, add))
  (one, other) = (each(Compatible.all), each(Compatible.all))
  rules = [rule(add, get, one), rule(reset, reset, :always), rule(a, b, other)]
  if one == other {
    expect compile(tally_keys, rules) succeeds
  } else {
    expect compile(tally_keys, rules) fails :two_answers(_, _)
  }
}

test "keys can't be compared for a kind that has none" {
  (a, b) = each((add, reset), (reset, add), (reset, reset))
  expect compile(tally_keys, [rule(a, b, :on_different_keys)]) fails :no_key(reset)
}

expect compile([], []).is_empty()
