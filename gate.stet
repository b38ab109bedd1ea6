// A gate that admits threads together whenever their operations commute.

pub module

import ./conflicts { Conflicts }

// A kind of operation, which is usually a case of your own variant.
pub trait Kind: Plain + Equal {
  // The kind's position in the list that's given to `compile`.
  index(self) -> Int uses nothing

  // Whether an operation of this kind has a key as its argument.
  has_key(self) -> Bool uses nothing
}

// When operations of two kinds may be inside together: `:always`, `:on_different_keys` or `:never`.
pub type Compatible = conflicts.Compatible

// Why a table was refused.
pub type Contradiction<K> = conflicts.Contradiction<K>

// Rules that have been checked, and compiled into bit masks. Any number of gates can use one table.
pub type Table<K: Kind> { kinds: List<K>, conflicts: List<Conflicts> }

// Compiles a table. `kinds` lists every kind, in the order of their indexes. A rule holds for its
// two kinds in either order. A pair that no rule names is never compatible, and that includes a
// kind paired with itself.
pub fn compile<K: Kind>(kinds: [K], rules: [(K, K, Compatible)]) -> Table<K>
    fails Contradiction<K> {
  require every at, kind in kinds { kind.index() == at }
  require rules.all(((first, second, _)) => is_listed(first, kinds) and is_listed(second, kinds))

  numbered = rules.map(((first, second, compatible)) => {
    conflicts.Rule { first: first.index(), second: second.index(), compatible }
  })

  masks = conflicts.compile(kinds.map(kind => kind.has_key()), numbered) catch contradiction {
    match contradiction {
      :two_answers(first, second) => fail :two_answers(kinds[first], kinds[second])
      :no_key(kind) => fail :no_key(kinds[kind])
    }
  }

  Table { kinds: copy kinds, conflicts: masks }
}

fn is_listed<K: Kind>(kind: K, kinds: [K]) -> Bool { kinds.get(kind.index()) == kind }
