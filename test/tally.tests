// The kinds of operation on a tally, declared as a user would.
import gate

pub type Op = add | get | reset

pub Op is gate.Kind {
  fn index(self) -> Int { Int(self) }

  fn has_key(self) -> Bool { self is not :reset }
}

pub fn compile() -> gate.Table<Op> {
  gate.compile(Op.all, [
    (:add, :add, :always),
    (:get, :get, :always),
    (:add, :get, :on_different_keys),
  ])
}
