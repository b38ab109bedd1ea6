// Checks a table of rules, and compiles it into two bit masks for each kind of operation. Here
// kinds are numbered from 0.
import bitset { BitSet }

// When operations of two kinds may be inside together.
pub type Compatible = always | on_different_keys | never

// One row of a table. The order of its two kinds doesn't matter.
internal data Rule { first: Size, second: Size, compatible: Compatible }

// Why a table was refused.
// - `two_answers`: its rules disagree about this pair of kinds.
// - `no_key`: a rule compares the keys of this kind, which has none.
pub type Contradiction<K> = two_answers(K, K) | no_key(K)

Contradiction<K: Shown> is Shown {
  fn text(self) -> LogLine {
    match self {
      :two_answers(first, second) => "the table gives two answers for {first} and {second}"
      :no_key(kind) => "the table compares the keys of {kind}, which has none"
    }
  }
}

// The kinds that one kind conflicts with. No kind is in both masks.
internal data Conflicts { on_any_key: BitSet, on_same_key: BitSet }

// Returns each kind's conflicts. `has_key` has an item for each kind. A pair that no rule names is
// never compatible.
internal fn compile(has_key: [Bool], rules: [Rule]) -> List<Conflicts> fails Contradiction<Size> {
  require rules.all(rule => rule.first < has_key.size and rule.second < has_key.size)

  claim succeeds == (compares_only_keys(has_key, rules) and all_agree(rules))
  claim if succeeds { result.size == has_key.size }

  // The masks mean just what the rules say.
  claim if succeeds {
    every a in 0..has_key.size {
      every b in 0..has_key.size {
        result[a].on_same_key.has(b) == says(rules, a, b, :on_different_keys)
          and result[a].on_any_key.has(b)
            == not (says(rules, a, b, :always) or says(rules, a, b, :on_different_keys))
      }
    }
  }

  claim if succeeds { are_consistent(result) and are_in_range(result) }

  check_keys(has_key, rules)
  answers = collect_answers(rules)
  List.filled_by(has_key.size, kind => conflicts_of(kind, has_key.size, answers))
}

fn check_keys(has_key: [Bool], rules: [Rule]) fails Contradiction<Size> {
  claim succeeds == compares_only_keys(has_key, rules)

  for rule in rules {
    if rule.compatible is not :on_different_keys { continue }
    if not has_key[rule.first] { fail :no_key(rule.first) }
    if not has_key[rule.second] { fail :no_key(rule.second) }
  }
}

// The answer for each pair of kinds that has a rule, under both orders of the pair.
type Answers = Map<(Int, Int), Compatible>

fn collect_answers(rules: [Rule]) -> Answers fails Contradiction<Size> {
  claim succeeds == all_agree(rules)
  claim if succeeds { are_answers_of(result, rules) }

  var answers = Answers()
  for at, rule in rules {
    invariant all_agree(rules[..at]) and are_answers_of(answers, rules[..at])

    if answers.get((rule.first, rule.second)) is some(earlier) and earlier != rule.compatible {
      fail :two_answers(rule.first, rule.second)
    }

    answers[(rule.first, rule.second)] = rule.compatible
    answers[(rule.second, rule.first)] = rule.compatible
  }

  answers
}

fn conflicts_of(kind: Int, kind_count: Size, answers: Answers) -> Conflicts {
  claim every other in 0..kind_count { follows(result, answers, kind, other) }
  claim result.is_below(kind_count)

  var conflicts = Conflicts { on_any_key: BitSet.new(), on_same_key: BitSet.new() }
  for other in 0..kind_count {
    // The bits so far are right, and the rest are still clear.
    invariant every done in 0..other { follows(conflicts, answers, kind, done) }
    invariant conflicts.is_below(other)

    match answers.get((kind, other)) else :never {
      :always => {}
      :on_different_keys => conflicts.on_same_key.add(other)
      :never => conflicts.on_any_key.add(other)
    }
  }

  conflicts
}

// The claims above are written in terms of these definitions.

// Whichever of two operations arrives first, the other is kept out alike. No pair conflicts in
// both ways.
internal spec fn are_consistent(rows: [Conflicts]) -> Bool {
  every a in 0..rows.size {
    every b in 0..rows.size {
      rows[a].on_any_key.has(b) == rows[b].on_any_key.has(a)
        and rows[a].on_same_key.has(b) == rows[b].on_same_key.has(a)
        and not (rows[a].on_any_key.has(b) and rows[a].on_same_key.has(b))
    }
  }
}

internal spec fn are_in_range(rows: [Conflicts]) -> Bool {
  opaque

  every row in rows { row.is_below(rows.size) }
}

spec fn Conflicts.is_below(self, kind_count: Int) -> Bool {
  every kind: Size {
    if @on_any_key.has(kind) or @on_same_key.has(kind) { kind < kind_count }
  }
}

spec fn Rule.is_about(self, a: Int, b: Int) -> Bool {
  (@first == a and @second == b) or (@first == b and @second == a)
}

spec fn says(rules: [Rule], a: Int, b: Int, compatible: Compatible) -> Bool {
  any rule in rules { rule.is_about(a, b) and rule.compatible == compatible }
}

spec fn all_agree(rules: [Rule]) -> Bool {
  every rule in rules {
    every other in rules {
      if other.is_about(rule.first, rule.second) { other.compatible == rule.compatible }
    }
  }
}

spec fn compares_only_keys(has_key: [Bool], rules: [Rule]) -> Bool {
  every rule in rules {
    if rule.compatible is :on_different_keys {
      has_key.get(rule.first) == true and has_key.get(rule.second) == true
    }
  }
}

spec fn are_answers_of(answers: Answers, rules: [Rule]) -> Bool {
  (every pair, answer in answers { says(rules, pair.0, pair.1, answer) }) and every rule in rules {
    answers.get((rule.first, rule.second)) == rule.compatible
      and answers.get((rule.second, rule.first)) == rule.compatible
  }
}

spec fn follows(conflicts: Conflicts, answers: Answers, kind: Int, other: Int) -> Bool {
  answer = answers.get((kind, other)) else :never
  conflicts.on_any_key.has(other) == (answer is :never)
    and conflicts.on_same_key.has(other) == (answer is :on_different_keys)
}
