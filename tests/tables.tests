import gate
import ./tally { Op }

expect tally.compile() succeeds

fn refusal(rules: [(Op, Op, gate.Compatible)]) -> Text? {
  _ = gate.compile(Op.all, rules) catch e { return "{e}" }
  none
}

test refusal {
  [(:add, :get, :never), (:get, :add, :never)]  => none
  [(:add, :get, :always), (:get, :add, :never)] => "the table gives two answers for get and add"
  [(:add, :reset, :on_different_keys)]          => "the table compares the keys of reset, which has none"
}
