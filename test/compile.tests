import gate
import ./tally { Op }

expect tally.compile() succeeds

// A user can compile a table as the program is built.
const fixed_table = tally.compile() catch _ { panic("the tally has no contradictions") }

test "a constant table opens a gate" with gate.Gates = gate.provider() {
  expect gate.Gate.new(fixed_table, 0).run(:reset, () => true)
}

fn refusal(rules: [(Op, Op, gate.Compatible)]) -> Text? {
  _ = gate.compile(Op.all, rules) catch e { return "{e}" }
  none
}

test refusal {
  [(:add, :get, :never), (:get, :add, :never)]  => none
  [(:add, :get, :always), (:get, :add, :never)] => "the table gives two answers for get and add"
  [(:add, :reset, :on_different_keys)]          => "the table compares the keys of reset, which has none"
}
