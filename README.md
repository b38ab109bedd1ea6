# gate

A Stet package that admits threads together whenever their operations commute. You declare which kinds of operation are compatible always, never, or only on different keys. The gate compiles that into bit masks, and admits waiting threads and tasks in compatible groups.

Add it with `stet add DIR local/gate`, where DIR is this folder, and write `may use tasks` under its entry in package.stet.

```stet
import cores
import local/gate { Gate, Gates }

type Op = add | get | reset

Op is gate.Kind {
  fn index(self) -> Int { Int(self) }

  fn has_key(self) -> Bool { self is not :reset }
}

fn main() {
  // A pair that isn't listed is never compatible, so a reset runs alone.
  rules = gate.compile(Op.all, [
    (:add, :add, :always),
    (:get, :get, :always),
    (:add, :get, :on_different_keys),
  ])

  with Gates = gate.provider() {
    door = Gate.new(rules, max_overtakes: 4)
    cores.each(4, thread => {
      door.run(:add, key: 7, () => Console.print("thread {thread} adds to counter 7"))
      door.run(:reset, timeout: 5s, () => Console.print("thread {thread} is alone"))
    })
  }
}
```
demo/main.stet guards a real structure.

| Call | What it does |
|-|-|
| `compile(kinds, rules)` | Returns a table, of any number of kinds. It fails if a pair has two answers, or if a rule compares the keys of a kind that has none. |
| `provider()` | Holds all of your gates. Provide it once, around the call that starts the threads. |
| `Gate.new(rules, max_overtakes)` | Opens a gate. With 0, operations that conflict enter in the order that they arrived. More makes larger groups. |
| `door.run(kind, key, timeout, work)` | Waits its turn, and returns what `work` does. It leaves however `work` ends, even by a panic. If the wait times out or is canceled, it fails with a `tasks.CancelReason`. |

A waiter is *overtaken* when a conflicting operation that came later gets in first. After `max_overtakes` of those, it's *protected*. An operation enters as soon as it conflicts with nobody inside, and with no protected waiter that came before it.

- The gate only decides who may overlap. Operations that you call compatible still have to be safe together.
- A key is an Int. For a name, use its id or a hash of it. Names with the same hash count as one key, which can only cause a wait.
- Don't call a gate from inside its own `work`, since that can wait forever. Enter several gates in a fixed order, as you would take locks.

## Speed
When nobody is waiting, two ANDs decide an admission, for each 64 kinds. A key is looked up only if a kind that might conflict over it is inside. That happens under a short lock, taken once to enter and once to leave. A departure looks only at waiters that it conflicted with, and only at the first for each kind and key.

These times for each operation are from bench/main.stet, on a busy four-core machine. The plain lock is std's semaphore with one permit.

| | Gate | Plain lock |
|-|-|-|
| One thread, no work | 50 to 85 ns | 70 to 120 ns |
| Four threads on different keys, no work | 190 ns | over 1,000 ns |
| Four threads, 50 us of work, a tenth of it exclusive, 64 overtakes | 19 us | over 60 us |
| 100,000 tasks in line | 1 to 3 us | |

## What's proved
- A table is refused exactly when it contradicts itself. Otherwise its masks say just what its rules do, the same in both directions. That's proved of numbered kinds. Turning your own kinds into numbers is only tested.

These are only tested:
- Two incompatible operations are never inside together, no waiter is overtaken too often, and nobody waits without a conflicting holder or protected waiter. Generated runs check each of those after every step, and compare the gate with a plain one. Simulated and real threads check that no two conflict and none is stuck.
- A caller that fails, panics, times out or is canceled gives up its place.

Each call checks at run time that its kind is in the table, that it has a key just if its kind does, and that it's under the `with` where its gate was made. If not, the caller panics.
