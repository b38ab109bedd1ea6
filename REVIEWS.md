# Reviews

## 2027-01-08, of 2b9d0a1
I found two inputs that take minutes where a second would do, and no wrong admission. The cases below use the table in TICKET.md, a limit of 16 and a built program that adds the package as a user would.

### Bugs
In both, the callers are tasks on one thread, their work is empty, and the time is from when the first holders leave until the line is empty.

**1. A line of 30,000 transfers takes over two minutes to drain if each has a part of its own.**
- Input: a holder with `[(:audit, none), (:withdraw, 0), (:withdraw, 1)]` stays inside while n ordinary callers line up. Caller i has `[(:withdraw, i % 3), (:deposit, (i + 1) % 3), (:read, 1000 + i)]`: a transfer round three accounts that also reads a record of its own.
- Right answer: well under a second. No two of these conflict over the third part, so they enter just as they would if all read key 1000, which takes 0.11 s for 30,000. README.md gives 4 to 13 us for each transfer in line.
- What it did: 3 s for 5,000, 12.6 s for 10,000 and 155 s for 30,000, so it grows as the square. For 10,000 it took 8 s round five accounts, 12 s with a limit of 1 and 0.05 s with a limit of 0. With two different accounts drawn at random from the three, it took 0.5 s.

**2. Urgent bundles that are only waiting make a batch a thousand times slower.**
- Input: withdraw 0 and withdraw 1 are inside, and n withdrawals line up, on accounts 0 and 1 by turns. Then u urgent bundles come, each `[(:read, 0), (:read, 1), (:read, k)]` with a k of its own.
- Right answer: well under a second. With n = 100,000 and u = 2,000 it takes 0.12 s if they all have the same k, which changes no conflict, and 0.11 s if they aren't urgent.
- What it did: 117 s. With n = 10,000 it took 0.44 s for u = 100, and 5.3 s for u = 1,000. So marking them urgent delays both the batch and the urgent callers.

README.md's third slow case is the nearest to these. But it warns of a pass through one bundle of 10,000 parts, and these have three parts each.

### For the owner to decide
README.md or NOTES.md names each of these gaps, except as noted. I tried them all.
- **Urgency stops working once the line is protected.** Behind the ticket's batch of 10,000, the first 16 urgent reads took about 0.1 ms each, and the 17th took 481 ms. Ordinary callers use up the same allowance, which README.md's advice on choosing a limit leaves out: with 15 ordinary reads in line, which enter along with the first urgent read, the *second* took 479 ms.
- **An urgent caller that needs two busy keys waits for the whole batch.** An urgent audit took 0.1 ms behind a batch on one account, and 479 ms when the batch was on two.
- **Calls that get in before a caller has "arrived" aren't limited.** With a limit of 0 and 16 threads on four cores, the worst of 300 urgent audits saw 22,421 deposits get in between its call and its work.
- **A nested call can wait forever,** even an urgent one that's compatible with its caller. With a limit of 0 and a withdrawal waiting, a read inside a read waited until its timeout.
- **A holder that panics leaves its work half done.** The next audit saw half a transfer, and wasn't told.

### What I tried that was fine
- 600 random runs of `run` and `run_bundle` against a model of my own, comparing when each caller entered: tables of 1 to 200 kinds, limits from 0 to the largest, extreme keys, empty bundles, repeated parts, urgency and timeouts.
- 3.4 million entries on eight real threads and 300 random tables, with timeouts, deadlines, cancels, and panics in a holder or in a task beside the caller. No two that conflict overlapped, and nobody was stuck or left behind.
- Lines of 100,000: mixed single calls, urgent or not, random transfers, waiters that all time out, and keys that differ only in their high bits. Also 20,000 keys chosen to collide (0.3 s), and 10,000 urgent callers that each pass 10,000 waiters (0.25 s).
- 100,000 polls with a zero or negative timeout, calls that pass their arguments by position as before the ticket, and both kinds of contradictory table.

## 2027-01-08, a second look, of 2a3cb82
I looked where the review above didn't: at when a wait ends, real limits on CPU time and memory, long lines on large tables, and what a caller leaves behind. I found two ways for work to start after its time is up, four slowdowns, and no overlap of callers that conflict. Unless a case says otherwise, it uses the table in TICKET.md, a limit of 16, tasks on one thread, and a built program that adds the package as a user would.

### Bugs
**1. A caller whose deadline passed while it waited still has its work run.**
- Input: A, withdraw 1, enters, sleeps 1 ms and then computes for 500 ms. While A sleeps, B calls withdraw 1 inside `tasks.within(10ms, …)`.
- Right answer: B fails as timed out, and its work doesn't run. `Gate.run`'s comment says so of a deadline that passes first, and std's semaphore does that with the same input.
- What it did: B's work ran at 501 ms, and `within` returned `:whole`. A transfer's work ran too, urgent or not. Its task was already canceled, so its first wait returned `:canceled`. Work that waits between two changes could be left half done.

**2. Callers with a timeout of 100 ms wait five seconds, and then enter.**
- Input: 1,000 callers, each withdraw 1 with `timeout: 100ms`. Each one's work computes for 5 ms, and the first also sleeps 50 ms, so that the rest line up.
- Right answer: about 11 enter, and the rest fail as timed out, as README.md says. That's what happens if each has a deadline of 100 ms instead, or if the work ends with `tasks.sleep(0s)`.
- What it did: all 1,000 entered, the last after 5,057 ms. Bundles and urgent bundles did the same, and `tasks.yield_now()` in the work didn't help. Spread over four threads, 250 entered, the last after 1,288 ms. std's semaphore overruns its timeout in the same way.

**3. A batch of 50,000 transfers and audits takes three minutes.**
- Input: the table in README.md's Bundles example, where an audit runs alone. An audit stays inside while n ordinary callers with empty work line up. Every tenth is an audit, and each other caller i is `[(:withdraw, 0), (:deposit, 1 + i)]`.
- Right answer: well under a second, since they just enter one at a time, in order. 50,000 take under 0.4 s with no audits, with a single payee or with a limit of 0.
- What it did: the line took 6.4 s to drain for 10,000 (7.2 s on four threads), and 190 s for 50,000.

**4. 20,000 transfers take two minutes if each tries once before it waits.**
- Input: an audit stays inside while n callers with empty work line up. Caller i has `[(:withdraw, i % 3), (:deposit, (i + 1) % 3)]`. It calls with `timeout: 0s`, and when that fails, calls again with no timeout.
- Right answer: 0.12 s for 20,000, as without the first tries. They're all over before the line moves, and rule 5 in NOTES.md says that a caller that times out leaves the gate no slower.
- What it did: 6 s for 5,000, 24 s for 10,000 and 128 s for 20,000.

Bugs 3 and 4 grow as the square, like the first one in the review above. But they need only plain two-part transfers, and in 4 there are just three different ones.

**5. One audit that times out makes all later deposits eight times slower, until the traffic pauses.**
- Input: four threads of two tasks. Each task makes 2 million deposits to its thread's own account, with `tasks.sleep(0s)` as the work. After 10,000 of them, one task calls an audit with `timeout: 0s`, which fails.
- Right answer: 1.1 s, as without the audit. That's rule 5 again, and README.md says that an operation that conflicts with nobody takes only its key's lock.
- What it did: 8.7 s. With 500,000 each it took 2.2 s against 0.35 s, in each of three runs, so it doesn't wear off. Once all of the tasks had ended, the same gate was fast again.

**6. On a table of 1,000 kinds, a line of 30,000 single calls takes three minutes.**
- Input: every kind has a key, and every pair is compatible on different keys. Caller i has kind `i % 1000` and key 1. The first stays inside while the rest line up, and their work is `tasks.sleep(0s)`.
- Right answer: a few seconds at most. They enter one at a time, in order, and with 4 kinds that takes under 0.2 s. README.md allows "any number of kinds", and doesn't list this among its slow cases.
- What it did: 57 s for 10,000 and 171 s for 30,000, which is 5.7 ms a call. With 200 kinds, 10,000 took 2 s.

### For the owner to decide
- **Calls with a timeout of 0s can make each other fail, though one of them never enters.** With a read of account 1 inside, one thread tried 100,000 withdrawals from it with `timeout: 0s`, and all of them failed. Another thread tried 100,000 reads of it in the same way, and 12,124 of those failed too (38,020 with a limit of 0). Nobody but readers was ever inside. NOTES.md doesn't say whether such a call may count as a protected waiter.

### What I tried that was fine
- About 5,000 stops by real CPU limits and 3,000 by real memory limits, of single calls, urgent calls and payrolls of up to a million parts. Nobody was left inside.
- 2 million entries from 256 threads, `cores.map`, `cores.with_threads` and units that were being stopped, at two gates nested in a fixed order, with other gates made and dropped meanwhile. No two that conflict overlapped, and nobody was stuck.
- A panic inside a payroll of a million parts, such a payroll behind 2,000 withdrawals (0.8 s), 100 overlapping payrolls of 10,000 parts in line (2.8 s), and 100,000 gates at once (0.7 s).
- Each sort of call under the wrong `with`, and a bundle with a key missing or extra. Only the caller panicked.
