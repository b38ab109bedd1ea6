# gate

This Stet package lets threads and tasks use one shared structure at the same time, whenever their operations can safely overlap. Two deposits to a bank account can, for example, but neither can overlap an audit. You declare which kinds of operation are compatible, and the gate makes the others wait their turn. You also choose how often a waiter may be passed, so that nobody waits forever behind a stream of newcomers.

## Using it
Add the package with `stet add DIR local/gate`, where DIR is this folder, and write `may use tasks` under its entry in package.stet. Then save this program as main.stet, and start it with `stet run main.stet`. Each of its four threads prints three lines, in an order that varies.

```stet
import cores
import local/gate { Gate, Gates }

type Op = deposit | withdraw | audit

Op is gate.Kind {
  fn index(self) -> Int { Int(self) }

  fn has_key(self) -> Bool { self is not :audit }  // The key is an account's number.
}

fn use_account(door: Gate<Op>, account: Int) {
  door.run(:deposit, key: account, () => Console.print("account {account} gets a deposit"))

  // A transfer needs two accounts, so it enters with a bundle of two operations.
  payee = (account + 1) % 4
  door.run_bundle([(:withdraw, account), (:deposit, payee)], () => {
    Console.print("account {account} pays account {payee}")
  })

  door.run(:audit, timeout: 5s, () => Console.print("an audit runs alone"))
}

fn main() {
  rules = gate.compile(Op.all, [
    (:deposit, :deposit, :always),
    (:deposit, :withdraw, :on_different_keys),
    (:withdraw, :withdraw, :on_different_keys),
  ])

  with Gates = gate.provider() {
    door = Gate.new(rules, max_overtakes: 16)
    cores.each(4, account => use_account(door, account))
  }
}
```

| Call | What it does |
|-|-|
| `compile(kinds, rules)` | It makes a table from any number of kinds. A pair is compatible `:always`, `:on_different_keys` or `:never`. A pair that you leave out is never compatible, even a kind with itself. It fails if a pair has two answers, or if a rule compares the keys of a kind that has none. |
| `provider()` | It returns the list that holds all of your gates. Provide it once, around the call that starts the threads. Shortening the list makes gates slower but not wrong, and an empty one panics. |
| `Gate.new(rules, max_overtakes)` | It opens a gate. |
| `door.run(kind, key, timeout, is_urgent, work)` | It waits its turn, calls `work` and returns the result. It leaves however `work` ends, even by a panic. If the wait times out or is canceled, it fails with a `tasks.CancelReason`. |
| `door.run_bundle(parts, timeout, is_urgent, work)` | It does the same for several operations at once. |

- The gate only decides who may overlap. Operations that you call compatible still have to be safe together. demo/main.stet guards a real structure.
- An operation has one key, which is an Int, or none. For a name, use its id or a hash of it. Names with the same hash count as one key, which can only cause a wait.
- Don't call a gate from inside its own `work`, since that can wait forever. Use a bundle instead. Enter several gates in a fixed order, as you would take locks.
- A caller panics if its kind isn't in the table, if its key is missing or stray, or if it isn't under the `with` where its gate was made. A bundle checks all of its parts before it takes anything.

## Whose turn it is
Two callers *conflict* if their operations aren't compatible. A waiter is *overtaken* when a conflicting caller that came later gets in first. After `max_overtakes` of those, it's *protected*. A caller enters as soon as it conflicts with nobody inside, and with no protected waiter that came before it. When several may enter, the oldest goes first, unless some are urgent.

With a limit of 0, callers that conflict enter in the order that they arrived. A larger limit lets larger groups in together.

A caller *arrives* when the gate admits it or puts it in line, which is a moment after it calls. Its place in the order and its timeout both count from then, so whoever gets in before that hasn't overtaken it. Until then it waits only for the gate's own locks, though one such as an audit may have to take each of them in turn. With a limit of 0 and three other busy threads on four cores, about 10 calls got in during that time. With fifteen other threads, the worst of 1,000 tries let in 160,000.

## Timeouts
A caller that had to wait starts its work only if, when it gets to go on, its timeout hasn't run out, its task's deadline hasn't passed and it isn't canceled. Otherwise it fails with that reason and gives up its place, even if its turn came in time. Such a turn still counts as an overtake of those that it passed.

- A timeout never cuts short work that has started. It's rounded up to a whole millisecond.
- With a timeout of zero or less, a caller enters at once or fails. It may count as a waiter for the moment that it takes to fail, and so make another such call fail.
- A task counts as canceled once `tasks.is_canceled` says so. A cancel that's still on its way, such as a wake for `cancel_on_wake` that comes just after the gate's own, reaches the work at its first wait.

## Bundles
Each *part* of a bundle is a `gate.Part`, which is a kind and its key, or `none` if the kind has no key. A bundle can have any number of parts, or none. They never conflict with each other, their order doesn't matter, and a repeated one counts once.

- A bundle conflicts with another caller if any of their parts do.
- It enters with all of its parts at once, and holds none while it waits. So callers that don't nest their calls can't block each other forever.
- It's one caller, with one place in line and one count of overtakes, and it counts once against each waiter that it overtakes.

## Urgent calls
Pass `is_urgent: true` to `run` or `run_bundle`, and a caller that has to wait goes ahead of the ordinary waiters. In this program the balance check comes last, and enters second.

```stet
import local/gate { Gate, Gates }
import tasks

type Op = read | withdraw

Op is gate.Kind {
  fn index(self) -> Int { Int(self) }

  fn has_key(self) -> Bool { true }
}

fn withdraw(number: Int) {
  Console.print("withdrawal {number}")
  _ = tasks.sleep(100ms)
}

fn main() {
  rules = gate.compile(Op.all, [
    (:read, :read, :always),
    (:read, :withdraw, :on_different_keys),
    (:withdraw, :withdraw, :on_different_keys),
  ])

  with Gates = gate.provider() {
    door = Gate.new(rules, max_overtakes: 16)
    tasks.each_index(4, number => {
      if number < 3 {
        door.run(:withdraw, key: 1, () => withdraw(number))
      } else {
        door.run(:read, key: 1, is_urgent: true, () => Console.print("balance check"))
      }
    })
  }
}
```

```text
withdrawal 0
balance check
withdrawal 1
withdrawal 2
```

- Urgent waiters enter oldest first, and ordinary waiters that are compatible with them enter too.
- An urgent caller overtakes each conflicting waiter that it passes, and **it doesn't pass one that's protected.** So with a limit of 16, at most 16 urgent reads get past a batch of withdrawals, and the next waits for the rest of the batch. With 0, urgency gains nothing.
- **Ordinary callers use up the same allowance.** With a limit of 2, one urgent read and an ordinary read that enters with it are enough to protect a waiting withdrawal. So choose a limit that allows for all of the callers, urgent or ordinary, that you expect to pass a waiter during one wait.
- An urgent caller disturbs nobody who is inside, and holds nothing while it waits. So one that needs two busy accounts still waits until both are free at once, and others enter meanwhile.

## What can make it slow
A gate spreads its keys over 64 *shards*, each with its own lock. A call that conflicts with nobody usually takes only its key's lock, and costs about 50 to 100 ns. Every other caller goes to the gate's *hub*, which has one lock and all of the waiters. bench/README.md has more times.

These things make a gate slower, though never wrong:
- **Some calls always use the hub.** The shards are only for kinds that have keys, and that conflict with each other only over them. Other kinds use the hub, and so does every call if the table has more than 64 kinds, or while operations such as audits come very often.
- **A bundle sends other calls to the hub.** It always goes there itself. Until it has left, each of its parts also sends there all calls on that part's key, and on one in 1,024 of the other keys. So a large bundle affects nearly every key. While a payroll of 10,000 parts was inside, reads of other accounts on four threads took 15 times as long.
- **A table with many kinds can be slow.** With every pair compatible on different keys, a line of 10,000 calls on one key, taking the kinds by turns, took 0.03 s with 4 kinds, 3 s with 200 and 75 s with 1,000.
- **Keys are assumed not to be chosen by an attacker,** so their hash is fixed. A crowd of 20,000 whose keys were picked to collide takes about 90 us a call, where others take 2.
- **Overtaking takes a step for each waiter that's passed.** That only adds up with a large limit. Passing 10,000 waiters takes 30 us, or about 450 us if they're bundles, and an urgent caller usually passes the whole line.
- **Callers that take turns to keep a large bundle out** can each cost a pass through its parts, which is about 120 us with 10,000 parts. That happens if they came earlier or the limit is large. Otherwise a bundle usually takes one or two passes in all.
- **A long line of bundles can take time as the square of its size,** if many different sets of busy keys block them by turns. It doesn't if they have the same parts, or keep being blocked at the same 16 places or fewer.

## What's proved, and what's only tested
The table, the hub and a shard are each proved by themselves. **That they work together as one gate is only tested.** The proofs are about calls that return, so none shows that a call ends, how long it takes, or that it can't panic.

These are proved:
- A table is refused exactly when it contradicts itself. Any other is compiled to just the conflicts that its rules give.
- Among the callers at the hub, whether they're single calls or bundles, urgent or ordinary, and on a table of any size:
  1. Two callers that conflict are never inside together.
  2. No waiter has been overtaken more than the limit.
  3. Each waiter conflicts with someone inside, or with an earlier protected waiter. So nobody waits unless someone is inside.
  4. A bundle is inside with all of its parts or with none.
  5. An ordinary waiter is admitted only when no urgent waiter could be.
  6. A caller that leaves frees its place, and changes nobody else's except by letting waiters in.
- A shard admits a call exactly when it has room, the hub has allowed it that kind, and nobody stands in the way. A conflicting call that it admitted or sent to the hub stands in the way until the shard is told that it has left, and so does a bundle's part in the same one in 1,024 of the keys. The shard takes the caller's word for which kinds conflict with it.
- Once a call that a shard admitted conflicts with a later caller there, or its kind is no longer allowed, it's in each of the shard's reports to the hub until it leaves.
- The shards are only allowed kinds that conflict with each other over keys alone. While a caller such as an audit is at the hub, they aren't allowed a kind that it conflicts with on every key, provided that callers have carried the hub's word to each shard.

These are only tested, for single calls and bundles, urgent or ordinary:
- The whole gate keeps the hub's rules, which depends on each caller carrying the right things between the shards and the hub. Generated runs compare it with a plain gate on tables of 4, 64, 65 and 130 kinds. Others hold callers up or stop them between any two locks, and others use simulated and real threads.
- The oldest waiter goes first, among urgent waiters and among ordinary ones.
- A waiter is woken once it has been admitted. Its work doesn't start before then, nor if its time is up or it's canceled, even when other tasks keep its thread busy.
- A caller that fails, panics, times out, is canceled or is stopped gives up its place.
- Calls go back to their shards once whatever sent them to the hub has gone, even if traffic never pauses.
- A long line of a few sorts of bundle drains in step with its size, even if each has a key of its own, or some give up.
- Gates keep the rules, and leave each other alone, when the list that holds them has any size from 1 to 256.
- A gate that's dropped frees its memory, even if its owner is stopped.

The hub also checks on every arrival that it has taken back from the shards each kind that it had to, and that it's never told twice that this was done. Only a bug in this package could fail those checks, and that would end the process.

## Working on the package
DESIGN.md explains how it works, NOTES.md has its rules, and AGENTS.md lists its files.
