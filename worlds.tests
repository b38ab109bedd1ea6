// Small generated tables, and what they mean in the spec's words.
import random
import ./gate
import ./conflicts { Compatible, Rule }
import ./groups { Operation }
import ./masks { Masks }

// There are few kinds and keys, so that operations often meet.
pub type KindPick = a | b | c | d
pub type KeyPick = low | zero | near | high
pub data Pick { kind: KindPick, key: KeyPick }

pub KindPick is gate.Kind {
  fn index(self) -> Int { Int(self) }

  fn has_key(self) -> Bool { self is not :d }
}

// A `spread` table has kinds that share a bit of a mask. The last kind has no key.
pub table Numbering | numbers: [Size; 4] {
  packed            | [0, 1, 2, 3]
  spread            | [0, 63, 64, 129]
}

// The middle two share a shard.
const keys = [Int.min_value(), 0, 34, Int.max_value()]

pub fn Pick.argument(self) -> Int? {
  if @kind is :d { none } else { keys[Int(@key)] }
}

pub fn Pick.operation(self, numbering: Numbering) -> Operation {
  Operation { kind: numbering.numbers[Int(@kind)], key: @argument() else 0 }
}

// An answer for each of the ten pairs of kinds.
pub data World { answers: [Compatible; 10] }

// The first one, two or three kinds conflict with each other only over keys, and with the rest only
// by kind. Few worlds are like that by chance.
pub fn World.with_local_kinds(edit rng: random.Rng) -> World {
  local_count = rng.between(1, 3)
  var world = World { answers: [:never; 10] }
  for high in 0..4 {
    for low in 0..=high {
      answer = if high < local_count { Compatible.on_different_keys } else { :never }
      world.answers[high * (high + 1) / 2 + low] = if low >= local_count {
        Compatible.all[rng.below(3)]
      } else if rng.below(3) == 0 {
        :always
      } else {
        answer
      }
    }
  }

  world
}

fn World.answer(self, one: KindPick, other: KindPick) -> Compatible {
  (low, high) = (min(Int(one), Int(other)), max(Int(one), Int(other)))
  answer = @answers[high * (high + 1) / 2 + low]
  if answer is :on_different_keys and (one is :d or other is :d) { :never } else { answer }
}

pub fn World.conflict(self, one: Pick, other: Pick) -> Bool {
  match @answer(one.kind, other.kind) {
    :always => false
    :on_different_keys => one.key == other.key
    :never => true
  }
}

pub fn World.rules(self) -> List<(KindPick, KindPick, Compatible)> {
  KindPick.all.flat_map(one => KindPick.all.map(other => (one, other, @answer(one, other))))
}

pub fn World.compile(self, numbering: Numbering) -> Masks {
  rules = @rules().map(((one, other, compatible)) => Rule {
    first: numbering.numbers[Int(one)],
    second: numbering.numbers[Int(other)],
    compatible,
  })

  last = numbering.numbers[3]
  masks_for(List.filled_by(last + 1, kind => kind != last), rules)
}

pub fn masks_for(has_key: [Bool], rules: [Rule]) -> Masks {
  rows = conflicts.compile(has_key, rules) catch _ { panic("the table has no contradictions") }
  Masks.new(has_key, rows)
}
