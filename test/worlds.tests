// Small generated tables, and what they mean in the spec's words.
import random
import tasks
import ../gate { Forwarding, Seat }
import ../conflicts { Compatible, Rule }
import ../groups { Operation }
import ../masks { Masks }

// There are few kinds and keys, so that operations often meet.
pub type KindPick = a | b | c | d
pub type KeyPick = low | zero | near | high
pub data Pick { kind: KindPick, key: KeyPick }

// Where the four kinds are in their table, whose other kinds are never called. A `full` table just
// fits a mask, and the larger ones have kinds that share a bit. The last kind has no key.
pub table Numbering | numbers: [Size; 4] {
  packed            | [0, 1, 2, 3]
  full              | [0, 31, 62, 63]
  one_over          | [0, 1, 63, 64]
  spread            | [0, 63, 64, 129]
}

pub data Kind { number: Int, is_keyed: Bool }

pub Kind is gate.Kind {
  fn index(self) -> Int { @number }

  fn has_key(self) -> Bool { @is_keyed }
}

pub fn Numbering.kind(self, pick: KindPick) -> Kind {
  Kind { number: @numbers[Int(pick)], is_keyed: pick is not :d }
}

// The middle two share a shard.
const keys = [Int.min_value(), 0, 34, Int.max_value()]

pub fn Pick.argument(self) -> Int? {
  if @kind is :d { none } else { keys[Int(@key)] }
}

pub fn Pick.operation(self, numbering: Numbering) -> Operation {
  Operation { kind: numbering.numbers[Int(@kind)], key: @argument() else 0 }
}

pub fn Numbering.operations(self, parts: [Pick]) -> List<Operation> {
  parts.map(pick => pick.operation(self))
}

pub type Shape = single(Pick) | bundle(List<Pick>)
pub data Request { shape: Shape, is_urgent: Bool = false }

pub fn Request.parts(self) -> List<Pick> {
  match @shape {
    :single(pick) => [pick]
    :bundle(parts) => parts
  }
}

// How many callers in four are bundles, and how many are urgent.
pub data Mix { bundles: Int = 0, urgent: Int = 0 }

// A bundle has up to three parts.
pub fn Request.draw(edit rng: random.Rng, mix: Mix, pick: fn(edit random.Rng) -> Pick) -> Request {
  is_urgent = mix.urgent > 0 and rng.below(4) < mix.urgent
  if rng.below(4) >= mix.bundles { return Request { shape: :single(pick(edit rng)), is_urgent } }
  parts = List.filled_by([0, 1, 2, 2, 2, 3][rng.below(6)], _ => pick(edit rng))
  Request { shape: :bundle(parts), is_urgent }
}

// Makes the call as a user would, on a packed table.
pub fn Request.run<R: Owned>(self, door: gate.Gate<Kind>, timeout: Duration, work: fn() -> R) -> R {
  parts = @parts().map(pick => (Numbering.packed.kind(pick.kind), pick.argument()))
  if @shape is :bundle(_) { return door.run_bundle(parts, timeout, @is_urgent, work) }
  door.run(parts[0].0, parts[0].1, timeout, @is_urgent, work)
}

// A caller that has arrived. A bundle has to keep its `forwardings` until it has left its seat.
pub data Arrived { seat: Seat, wake: tasks.Notify?, forwardings: List<Forwarding> }

// Takes only the first step of the call, so that a test can take the rest by hand.
pub fn Request.arrive(self, door: gate.Gate<Kind>, numbering: Numbering = :packed) -> Arrived {
  var forwardings = List<Forwarding>()
  (seat, wake) = match @shape {
    :single(pick) => door.arrive_single(pick.operation(numbering), @is_urgent)
    :bundle(parts) => door.arrive_bundle(numbering.operations(parts), edit forwardings, @is_urgent)
  }

  Arrived { seat, wake, forwardings }
}

// An answer for each of the ten pairs of kinds.
pub data World { answers: [Compatible; 10] }

// The first one, two or three kinds conflict with each other only over keys, and with the rest only
// by kind. Few worlds are like that by chance.
pub fn World.with_local_kinds(edit rng: random.Rng) -> World {
  local_count = rng.between(1, 3)
  var world = World { answers: [:never; 10] }
  for high in 0..4 {
    for low in 0..=high {
      answer = if high < local_count { Compatible.on_different_keys } else { :never }
      world.answers[high * (high + 1) / 2 + low] = if low >= local_count {
        Compatible.all[rng.below(3)]
      } else if rng.below(3) == 0 {
        :always
      } else {
        answer
      }
    }
  }

  world
}

fn World.answer(self, one: KindPick, other: KindPick) -> Compatible {
  (low, high) = (min(Int(one), Int(other)), max(Int(one), Int(other)))
  answer = @answers[high * (high + 1) / 2 + low]
  if answer is :on_different_keys and (one is :d or other is :d) { :never } else { answer }
}

pub fn World.conflict(self, ones: [Pick], others: [Pick]) -> Bool {
  for one in ones {
    for other in others {
      if @parts_conflict(one, other) { return true }
    }
  }

  false
}

fn World.parts_conflict(self, one: Pick, other: Pick) -> Bool {
  match @answer(one.kind, other.kind) {
    :always => false
    :on_different_keys => one.key == other.key
    :never => true
  }
}

fn World.rules(self) -> List<(KindPick, KindPick, Compatible)> {
  KindPick.all.flat_map(one => KindPick.all.map(other => (one, other, @answer(one, other))))
}

// The table as a user would compile it.
pub fn World.table(self, numbering: Numbering) -> gate.Table<Kind> {
  rules = @rules()
    .map(((one, other, compatible)) => { (numbering.kind(one), numbering.kind(other), compatible) })

  last = numbering.numbers[3]
  gate.compile(List.filled_by(last + 1, number => Kind { number, is_keyed: number != last }), rules)
}

pub fn World.compile(self, numbering: Numbering) -> Masks {
  rules = @rules().map(((one, other, compatible)) => Rule {
    first: numbering.numbers[Int(one)],
    second: numbering.numbers[Int(other)],
    compatible,
  })

  last = numbering.numbers[3]
  masks_for(List.filled_by(last + 1, kind => kind != last), rules)
}

pub fn masks_for(has_key: [Bool], rules: [Rule]) -> Masks {
  rows = conflicts.compile(has_key, rules) catch _ { panic("the table has no contradictions") }
  Masks.new(has_key, rows)
}
