// A bank's kinds of operation and its rules, declared as a user would. Tests, scripts and
// benchmarks share them.
import gate { Gate, Part }

pub type Op = read | deposit | withdraw | audit

pub Op is gate.Kind {
  fn index(self) -> Int { Int(self) }

  fn has_key(self) -> Bool { self is not :audit }
}

pub type Rules = List<(Op, Op, gate.Compatible)>

// With just these, an audit runs alone.
pub const transfer_rules: Rules = [
  (:deposit, :deposit, :always),
  (:deposit, :withdraw, :on_different_keys),
  (:withdraw, :withdraw, :on_different_keys),
]

const reading_rules: Rules = [
  (:read, :read, :always),
  (:read, :audit, :always),
  (:audit, :audit, :always),
  (:read, :deposit, :on_different_keys),
  (:read, :withdraw, :on_different_keys),
]

pub const all_rules: Rules = transfer_rules + reading_rules

pub fn open(max_overtakes: Size = 16, rules: Rules = all_rules) -> Gate<Op> {
  Gate.new(gate.compile(Op.all, rules), max_overtakes)
}

pub fn transfer(from: Int, to: Int) -> [Part<Op>; 2] { [(:withdraw, from), (:deposit, to)] }
