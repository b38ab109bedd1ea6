import ./conflicts { Rule }
import ./test/worlds { masks_for }

// Kind 0 conflicts with kind 1 over a key, and with kind 2 always.
fn three_kinds() -> Masks {
  masks_for([true; 3], [
    Rule { first: 0, second: 0, compatible: :always },
    Rule { first: 0, second: 1, compatible: :on_different_keys },
  ])
}

fn chain(kind: Size, key: Int? = none) -> Chain { Chain { kind, key } }

test "a chain keeps its members in order of number, and apart from its neighbors'" {
  var roster = Roster.new(), found = Set<Int>()
  own = chain(1, each(some(Int.min_value()), some(0), some(Int.max_value())))
  roster.add([chain(1), chain(1, 1), chain(0, own.key), chain(2, own.key)], 0)
  expect roster.earliest(own) is none

  for number in [5, 9, 3, 1] { roster.add([own], number) }
  roster.remove([own], 1)
  roster.find_earlier(own, 9, edit found)
  expect roster.earliest(own) == 3 and found.keys() == [3, 5]
}

test "lanes clash by kind, and queues over their key" {
  var roster = Roster.new()
  masks = three_kinds()
  roster.add([chain(0), chain(0, 7), chain(1), chain(1, 7)], 3)
  expect not roster.has_clash(masks, each(chain(0), chain(0, 0), chain(0, 8)))
  expect roster.has_clash(masks, chain(0, 7)) and roster.has_clash(masks, chain(0, 7), 4)
  expect not roster.has_clash(masks, chain(0, 7), 3)

  roster.add([chain(2), chain(2, 7)], 4)
  expect roster.clashes(masks, [chain(0), chain(0, 7)]) == Set.of([chain(1, 7), chain(2)])
}
