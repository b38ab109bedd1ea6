// The kinds of operation on a tally, declared as a user would.
import gate

pub type Op = add | get | reset

pub Op is gate.Kind {
  fn index(self) -> Int { Int(self) }

  fn has_key(self) -> Bool { self is not :reset }
}

pub type Rules = List<(Op, Op, gate.Compatible)>

pub const rules: Rules = [
  (:add, :add, :always),
  (:get, :get, :always),
  (:add, :get, :on_different_keys),
]

pub fn compile() -> gate.Table<Op> { gate.compile(Op.all, rules) }
