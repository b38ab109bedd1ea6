# gate

A Stet package that admits threads together whenever their operations commute. You declare which kinds of operation are compatible always, never, or only on different keys. The gate compiles that into bit masks, and admits waiting threads and tasks in compatible groups.

Add it with `stet add DIR local/gate`, where DIR is this folder, and write `may use tasks` under its entry in package.stet.

```stet
import cores
import local/gate { Gate, Gates }

type Op = add | get | reset

Op is gate.Kind {
  fn index(self) -> Int { Int(self) }

  fn has_key(self) -> Bool { self is not :reset }
}

fn main() {
  // A pair that isn't listed is never compatible, so a reset runs alone.
  rules = gate.compile(Op.all, [
    (:add, :add, :always),
    (:get, :get, :always),
    (:add, :get, :on_different_keys),
  ])

  with Gates = gate.provider() {
    door = Gate.new(rules, max_overtakes: 4)
    cores.each(4, thread => {
      door.run(:add, key: 7, () => Console.print("thread {thread} adds to counter 7"))
      door.run(:reset, timeout: 5s, () => Console.print("thread {thread} is alone"))
    })
  }
}
```
demo/main.stet guards a real structure.

| Call | What it does |
|-|-|
| `compile(kinds, rules)` | Returns a table, of any number of kinds. It fails if a pair has two answers, or if a rule compares the keys of a kind that has none. |
| `provider()` | Holds all of your gates. Provide it once, around the call that starts the threads. It's a list with a lock for each item, so a shorter one makes gates slower, but not wrong. An empty one panics. |
| `Gate.new(rules, max_overtakes)` | Opens a gate. With 0, operations that conflict enter in the order that they arrived. More makes larger groups. |
| `door.run(kind, key, timeout, is_urgent, work)` | Waits its turn, and returns what `work` does. It leaves however `work` ends, even by a panic. If the wait times out or is canceled, it fails with a `tasks.CancelReason`. |
| `door.run_bundle(parts, timeout, is_urgent, work)` | The same, for several operations at once (see Bundles). |

A waiter is *overtaken* when a conflicting operation that came later gets in first. After `max_overtakes` of those, it's *protected*. An operation enters as soon as it conflicts with nobody inside, and with no protected waiter that came before it. When several may enter, the oldest goes first, unless some are urgent (see Urgent calls).

A caller *arrives* at one moment during its call of `run`: when a shard admits it, or else when the hub admits it or puts it in line (see Speed). "Before" and "later" go by that moment, and so does the start of a timeout. On its way there a caller waits only for locks, but one such as a reset may first have to visit each shard in use, to recall the kinds that it conflicts with. Whoever gets in meanwhile came before it, and isn't counted as overtaking it. It goes round only once. With `max_overtakes: 0` and three other busy threads on four cores, about 10 calls got in during that trip. With fifteen, where a thread can lose its core while it holds a lock, the worst of 1,000 trips let in 160,000.

- The gate only decides who may overlap. Operations that you call compatible still have to be safe together.
- A key is an Int. For a name, use its id or a hash of it. Names with the same hash count as one key, which can only cause a wait.
- Don't call a gate from inside its own `work`, since that can wait forever. Use a bundle instead. Enter several gates in a fixed order, as you would take locks.

## Timeouts
A caller that had to wait starts its work only if, when it gets to go on, its timeout hasn't run out, its task's deadline hasn't passed and it isn't canceled. Otherwise it fails with that reason and gives up its place, even if its turn came in time. Such a turn still counts as an overtake of those that it passed.

- A timeout never cuts short work that has started. Like any time limit on a task, it's rounded up to a whole millisecond.
- A task counts as canceled once `tasks.is_canceled` says so. A cancel that's still on its way, such as a wake for `cancel_on_wake` that comes just after the gate's own, reaches the work at its first wait.
- With a timeout of zero, a caller enters at once or fails. It may count as a waiter for the moment that it takes to fail, and so make another such call fail.

## Bundles
A transfer touches two accounts, so it enters with a *bundle* of two *parts*. Each is a `gate.Part`, which is a kind and its key, or `none` if the kind has no key.

```stet
import cores
import local/gate { Gate, Gates }

type Op = deposit | withdraw | audit

Op is gate.Kind {
  fn index(self) -> Int { Int(self) }

  fn has_key(self) -> Bool { self is not :audit }
}

fn transfer(door: Gate<Op>, from: Int, to: Int) {
  door.run_bundle([(:withdraw, from), (:deposit, to)], () => {
    Console.print("account {from} pays account {to}")
  })
}

fn main() {
  rules = gate.compile(Op.all, [
    (:deposit, :deposit, :always),
    (:deposit, :withdraw, :on_different_keys),
    (:withdraw, :withdraw, :on_different_keys),
  ])

  with Gates = gate.provider() {
    door = Gate.new(rules, max_overtakes: 16)
    cores.each(4, account => {
      transfer(door, account, (account + 1) % 4)
      door.run(:audit, () => Console.print("no transfer is halfway done"))
    })
  }
}
```

- A bundle is one caller. It conflicts with another just if some part of one conflicts with some part of the other. Its own parts never conflict, their order doesn't matter, and a repeated one counts once. It can have any number of them, or none.
- It enters with all of its parts at once, and holds none while it waits. So callers that don't nest their calls can't block each other forever.
- It has one place in line and one count of overtakes, and it counts once against each waiter that it overtakes. Once it's protected, it holds back each later caller that conflicts with any of its parts.

## Urgent calls
Pass `is_urgent: true` to `run` or `run_bundle`, and a caller that has to wait goes ahead of the ordinary waiters. Here the balance check comes last, and enters second.

```stet
import local/gate { Gate, Gates }
import tasks

type Op = read | withdraw

Op is gate.Kind {
  fn index(self) -> Int { Int(self) }

  fn has_key(self) -> Bool { true }
}

fn withdraw(number: Int) {
  Console.print("withdrawal {number}")
  _ = tasks.sleep(100ms)
}

fn main() {
  rules = gate.compile(Op.all, [
    (:read, :read, :always),
    (:read, :withdraw, :on_different_keys),
    (:withdraw, :withdraw, :on_different_keys),
  ])

  with Gates = gate.provider() {
    door = Gate.new(rules, max_overtakes: 16)
    tasks.each_index(4, number => {
      if number < 3 {
        door.run(:withdraw, key: 1, () => withdraw(number))
      } else {
        door.run(:read, key: 1, is_urgent: true, () => Console.print("balance check"))
      }
    })
  }
}
```

- When a departure lets several enter, the urgent ones go first, oldest first. Ordinary waiters that are compatible with them enter too.
- **`max_overtakes` still holds.** An urgent caller overtakes each conflicting waiter that it passes, and it doesn't pass one that's protected. So with a limit of 16, the first 16 urgent reads get past a batch of withdrawals, and the next waits for the rest of the batch. Choose a limit that allows for the urgent calls that you expect during one wait. With 0, urgency gains nothing.
- It disturbs nobody who is inside, and holds nothing while it waits. So an urgent caller that needs two busy accounts still waits until both are free at once, and others enter meanwhile.
- It times out, is canceled, returns and fails as any other caller does.

## Speed
A gate spreads keys over 64 *shards*, each with a lock. An operation that conflicts with nobody takes only its key's lock, once to enter and once to leave, and a few word operations admit it. Any other goes to the gate's *hub*, which has one lock and all of the waiters. Together they admit just what a single line would.

Shards are for kinds that have keys, and that conflict with each other only over them. Other kinds always use the hub, as does a table of more than 64 kinds. So does everyone while operations such as resets come very often.

A bundle always uses the hub. On its way there it visits the shard of each part's key, and until it has left, that sends the hub all calls on that key and on one in 1,024 of the others. The rest still use their shards.

bench/store.stet times a store of 100,000 counters with 16 hot ones, where one call in 1,000 is a scan or a reset. Its work only reads a counter. These are medians on a four-core machine, where runs with several threads can differ by a factor of two. It peaks at 28 MB, of which the tasks alone take 18.

| | Calls | Time | Each |
|-|-|-|-|
| One thread | 50 million | 1.6 s | 33 ns |
| Four threads | 20 million | 1.3 s | 65 ns |
| Four threads of 16 tasks, which yield inside | 4 million | 1.7 s | 420 ns |
| Four threads of 2,500 such tasks, most of them in line | 2 million | 2.7 s | 1.4 us |

These times for each operation are from bench/main.stet. The plain lock is std's semaphore with one permit.

| | Gate | Plain lock |
|-|-|-|
| One thread, no work | 24 to 49 ns | 57 ns |
| Four threads on different keys, no work | 76 ns | 1,000 ns |
| Four threads that conflict on one key, no work | 2 to 8 us | 1,000 ns |
| Four threads, 50 us of work, a tenth of it exclusive, 64 overtakes | 18 us | 57 us |
| 100,000 tasks in line | about 1 us | |
| A new gate, used once | 215 ns | |

These are from bench/bundles.stet.

| | Each |
|-|-|
| Transfers on four threads, 50 us of work (single deposits take 12.6 us) | 13 us |
| Transfers on one thread, no work | 0.5 us |
| Transfers on four threads, no work | 1.2 us |
| A transfer for every 99 single deposits on four threads, no work | 58 ns |
| A payroll of 10,000 parts | 1.4 ms |
| A payroll of 100,000 parts | 23 ms |
| A payroll of a million parts | 380 ms |
| 10,000 transfers in line, among 2 to 100 accounts | 4 to 13 us |

An urgent call that its shard admits costs what any other does. At the hub it's a bundle of one part, which takes about 0.3 us, or 5 us in a line of 100,000. Behind 10,000 withdrawals of 50 us each, an urgent read takes 0.2 ms, and an ordinary one 460 ms. These are from bench/bundles.stet too, but on a machine that's about half as fast.

These are from slow/times.stet, on that slower machine.

| | With | Without |
|-|-|-|
| 16 million overlapping deposits on four threads, with one early audit | 1.1 s | 1.1 s |
| A line of 50,000 transfers from one account, with audits for a tenth of them | 0.56 s | 0.44 s |
| A line of 20,000 transfers, with a first try by each that times out | 0.15 s | 0.14 s |

Four things can make a gate slow, though not wrong:
- The hash of keys is fixed, since they're assumed not to be chosen by an attacker. A crowd of 20,000 whose keys were picked to collide takes about 90 us a call, where others take 2.
- A caller that overtakes takes a step for each waiter that it passes. That only adds up with a large limit: passing 10,000 takes 30 us, or about 450 us if they're bundles. An urgent caller usually passes the whole line.
- When a caller that kept a bundle out leaves, the hub looks on through the bundle for a part that's still blocked. That's usually one or two passes in all. But callers that take turns to keep it out, because they came earlier or the limit is large, can cost a pass each: about 120 us with 10,000 parts.
- Waiting bundles share one look if they have the same parts, or keep being blocked at the same 16 places or fewer. Otherwise a departure can take a step for each, so a line in which many different sets of busy keys block bundles by turns can take time as the square of its size.

## What's proved
The hub and the shards (see Speed) are each proved by themselves. **That they work together as one gate is only tested.** The proofs are about calls that return: none shows that a call ends, how long it takes, or that it can't panic.

- **Tables.** A table is refused exactly when it contradicts itself. Any other is compiled to just the conflicts that its rules give, and the bit masks miss none of them. The kinds that shards may admit conflict with each other only on the same key, and keys play no part in their conflicts with other kinds.
- **The hub.** These hold among the single callers and bundles that are at the hub, urgent or not, after any arrivals and departures, on a table of any size:
  1. Two callers that conflict are never inside together.
  2. No waiter has been overtaken more than the limit.
  3. Each waiter conflicts with someone inside, or with an earlier protected waiter. So nobody waits unless someone is inside.
  4. A bundle is inside with all of its parts or with none.
  5. An ordinary waiter is admitted only when no urgent waiter could be.
  6. A caller that leaves frees its place, and changes nobody else's except by letting waiters in.
- **Loans.** A shard admits only the kinds that the hub has *lent* it. The hub *recalls* a kind before it takes a caller, such as a reset, that conflicts with that kind on every key.
  - No kind counts as lent while such a caller is at the hub, alone or in a bundle.
  - A kind counts as lent for as long as any shard could have it, provided that each recall is taken to every shard before it's finished.
  - A kind isn't lent again while it's being recalled, and it stops counting as lent when the recall is finished.
- **A shard.** It admits a caller exactly when all of these hold, and otherwise sends it to the hub:
  - The shard has room, and has been lent the caller's kind.
  - Nobody that it admitted and who is still inside conflicts with the caller, going by the mask that the caller brings.
  - Each single call that it sent to the hub and that conflicts with the caller has come back, going by the same mask.
  - Each part of a bundle that it sent to the hub with a key in the same *bucket* has come back. A bucket is one in 1,024 of the keys.
- **A shard's reports to the hub.** If someone that a shard admitted conflicts with a later call or part, or has its kind recalled, it's in each report until it leaves.

These are only tested, of single calls and bundles alike, urgent or not:
- That callers pass the right table, limit, key, urgency and masks to the hub and the shards, and carry reports, recalls and loans between them, so that the hub's rules hold of the whole gate. Generated runs compare the whole gate with a plain one, on tables of 4, 64, 65 and 130 kinds. Others hold callers up or stop them between any two of the locks that they take, and check the first three rules after each. Simulated and real threads check the first two rules, and that no caller is stuck.
- That a bundle shows each of its parts to the right shard, and keeps those keys from the shards until it has left the hub.
- That calls go back to their shards once the conflicts and bundles that sent them to the hub have gone, even if traffic never pauses.
- That a long line of a few sorts of bundle drains in step with its size, even if each has a key of its own, or some give up.
- That the oldest goes first, among urgent waiters and among ordinary ones.
- That a waiter is woken once it has been admitted, and that its work doesn't start before then.
- That a waiter whose time is up, or that's canceled, doesn't start its work, even when other tasks keep its thread busy.
- That a caller that fails, panics, times out or is canceled gives up its place. Generated runs also stop callers before each step that changes the gate, and check that nobody is left behind and that the shards admit every key again.
- That gates keep the rules, and leave each other alone, when the list that holds them has any size from 1 to 256.
- That a dropped gate frees its hub and its shards, even if its owner is stopped.

Each call checks at run time that its kind is in the table, that it has a key just if its kind does, and that it's under the `with` where its gate was made. A bundle checks all of its parts before it takes anything. If a check fails, the caller panics.

The hub also checks on every arrival that the kinds that had to be recalled have been, and that no recall is finished twice. Only a bug in this package could fail those checks, and that would end the process.
