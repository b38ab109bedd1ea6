// Provides gates with a list that the program has changed.
import random
import ../gate { Gate, Gates, Seat }
import ./worlds { KeyPick, Kind, KindPick, Pick, Request, World }
import ./judges { Judges }

type Op = put | audit

Op is gate.Kind {
  fn index(self) -> Int { Int(self) }

  fn has_key(self) -> Bool { self is :put }
}

test "on a list that's cut to one item, a second gate doesn't make the first forget its holder" {
  rules = gate.compile(Op.all, [(:put, :put, :on_different_keys)])
  var stripes = gate.provider()
  stripes.truncate(1)
  with Gates = stripes {
    door = Gate.new(rules, max_overtakes: 16)
    door.run(:put, 1, () => Gate.new(rules, max_overtakes: 16).run(:put, 1, () => {
      expect door.run(:put, 1, timeout: 0s, () => {}) fails :timed_out
      expect door.run(:audit, timeout: 0s, () => {}) fails :timed_out
    }))
  }
}

// A gate, with judges that are told only of its own callers.
type Judged { door: Gate<Kind>, judges: Judges, present: List<Seat> = [] }

fn Judged.open(edit rng: random.Rng) -> Judged {
  (world, max_overtakes) = (World.with_local_kinds(edit rng), rng.below(3))
  door = Gate.new(world.table(:packed), max_overtakes)
  Judged { door, judges: Judges.new(world, max_overtakes) }
}

fn Judged.take_a_step(edit self, edit rng: random.Rng) {
  if @present.is_empty() or rng.below(2) == 0 {
    pick = Pick { kind: KindPick.all[rng.below(4)], key: KeyPick.all[rng.below(4)] }
    @present.push(@door.arrive_single(pick.operation(:packed)).0)
    @judges.arrived(Request { shape: :single(pick) })
  } else {
    at = rng.below(@present.size)
    @present.remove(at).leave()
    @judges.left(at)
  }
}

// A program can't make an item of its own or change one, so its lists differ only in size.
test "each gate keeps the rules on a list of any size, as others open and close" (seed: u32) {
  var rng = random.new(seed), stripes = gate.provider()
  stripes.append(gate.provider())
  stripes.truncate(each(1, 2, 64, 65, 127, 128, 129, rng.between(1, 256)))
  with Gates = stripes {
    var gates = List.filled_by(3, _ => Judged.open(edit rng))
    for _ in 0..100 {
      at = rng.below(gates.size)
      if rng.below(20) == 0 { gates[at] = Judged.open(edit rng) }
      gates[at].take_a_step(edit rng)
      for edit judged in gates {
        _ = judged.judges.check(judged.present.map(seat => seat.is_inside()))
      }
    }
  }
}
