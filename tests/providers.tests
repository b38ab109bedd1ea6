// Provides gates with a list that the program has changed.
import gate { Gate, Gates }

type Op = put | audit

Op is gate.Kind {
  fn index(self) -> Int { Int(self) }

  fn has_key(self) -> Bool { self is :put }
}

test "on a list that's cut to one item, a second gate doesn't make the first forget its holder" {
  rules = gate.compile(Op.all, [(:put, :put, :on_different_keys)])
  var stripes = gate.provider()
  stripes.truncate(1)
  with Gates = stripes {
    door = Gate.new(rules, max_overtakes: 16)
    door.run(:put, 1, () => Gate.new(rules, max_overtakes: 16).run(:put, 1, () => {
      expect door.run(:put, 1, timeout: 0s, () => {}) fails :timed_out
      expect door.run(:audit, timeout: 0s, () => {}) fails :timed_out
    }))
  }
}
