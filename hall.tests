// Counts the looks that it takes to drain a long line of bundles.
import random
import ./conflicts { Compatible, Rule }
import ./test/worlds { masks_for }

// Reads, deposits and withdrawals are kinds 0 to 2, and an audit conflicts with any of them.
fn draw_masks(edit rng: random.Rng) -> Masks {
  var rules = List<Rule>()
  for first in 0..3 {
    for second in first..3 {
      compatible: Compatible = if first == second and first < 2 {
        :always
      } else {
        :on_different_keys
      }

      rules.push(Rule { first, second, compatible })
    }

    if rng.below(3) == 0 { rules.push(Rule { first, second: 3, compatible: :always }) }
  }

  masks_for([true, true, true, false], rules)
}

// An audit, or a few parts on three busy keys.
fn draw_sort(edit rng: random.Rng) -> List<Operation> {
  if rng.below(4) == 0 { return [Operation { kind: 3 }] }
  List.filled_by(rng.between(1, 3), _ => Operation { kind: rng.below(3), key: rng.below(3) })
}

// `inside` has the holders, in the order that they entered.
type Watched { hall: Hall, inside: Deque<Int> = Deque(), arrivals: Int = 0, looks: Int = 0 }

fn Watched.arrive(edit self, parts: [Operation]) {
  if @hall.arrive_bundle(Bundle.new(parts), @arrivals) { @inside.push_back(@arrivals) }
  @arrivals += 1
}

fn Watched.leave(edit self, number: Int) {
  _ = @hall.remove_bundle(number)
  while @hall.bundles.parking.next_look() is some(look) {
    @looks += 1
    if @hall.look_at(look.number) { @inside.push_back(look.number) }
  }
}

// A bundle may also have a key of its own, which the first holder may have too.
test "a line of a few sorts of bundle takes only so many looks for each" (seed: u32) {
  set_time_limit(120s)
  var rng = random.new(seed)
  var watched = Watched { hall: Hall.new(draw_masks(edit rng), [0, 1, 16][rng.below(3)]) }
  (size, sorts) = (1000, List.filled_by(rng.between(2, 5), _ => draw_sort(edit rng)))
  own_parts = List.filled_by(size, at => Operation { kind: 2, key: -1 - at })
  (has_own_parts, has_quitters) = (rng.below(3) > 0, rng.below(2) == 0)
  watched.arrive(sorts.flat_map(sort => sort) + own_parts[..rng.below(2) * size])
  for own in own_parts {
    sort = sorts[rng.below(sorts.size)]
    watched.arrive(if has_own_parts { sort + [own] } else { sort })
    quitter = watched.arrivals - rng.between(1, 8)
    if has_quitters and watched.hall.bundles.standing(quitter) is :waiting {
      watched.leave(quitter)
    }
  }

  while watched.inside.pop_front() is some(number) {
    watched.leave(number)
    expect watched.looks <= 50 * size
  }

  expect watched.hall.bundles.is_empty()
}
