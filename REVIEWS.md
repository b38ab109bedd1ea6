# Reviews

## 2027-01-08, of 2b9d0a1
I found two inputs that take minutes where a second would do, and no wrong admission. The cases below use the table in TICKET.md, a limit of 16 and a built program that adds the package as a user would.

### Bugs
In both, the callers are tasks on one thread, their work is empty, and the time is from when the first holders leave until the line is empty.

**1. A line of 30,000 transfers takes over two minutes to drain if each has a part of its own.**
- Input: a holder with `[(:audit, none), (:withdraw, 0), (:withdraw, 1)]` stays inside while n ordinary callers line up. Caller i has `[(:withdraw, i % 3), (:deposit, (i + 1) % 3), (:read, 1000 + i)]`: a transfer round three accounts that also reads a record of its own.
- Right answer: well under a second. No two of these conflict over the third part, so they enter just as they would if all read key 1000, which takes 0.11 s for 30,000. README.md gives 4 to 13 us for each transfer in line.
- What it did: 3 s for 5,000, 12.6 s for 10,000 and 155 s for 30,000, so it grows as the square. For 10,000 it took 8 s round five accounts, 12 s with a limit of 1 and 0.05 s with a limit of 0. With two different accounts drawn at random from the three, it took 0.5 s.

**2. Urgent bundles that are only waiting make a batch a thousand times slower.**
- Input: withdraw 0 and withdraw 1 are inside, and n withdrawals line up, on accounts 0 and 1 by turns. Then u urgent bundles come, each `[(:read, 0), (:read, 1), (:read, k)]` with a k of its own.
- Right answer: well under a second. With n = 100,000 and u = 2,000 it takes 0.12 s if they all have the same k, which changes no conflict, and 0.11 s if they aren't urgent.
- What it did: 117 s. With n = 10,000 it took 0.44 s for u = 100, and 5.3 s for u = 1,000. So marking them urgent delays both the batch and the urgent callers.

README.md's third slow case is the nearest to these. But it warns of a pass through one bundle of 10,000 parts, and these have three parts each.

### For the owner to decide
README.md or NOTES.md names each of these gaps, except as noted. I tried them all.
- **Urgency stops working once the line is protected.** Behind the ticket's batch of 10,000, the first 16 urgent reads took about 0.1 ms each, and the 17th took 481 ms. Ordinary callers use up the same allowance, which README.md's advice on choosing a limit leaves out: with 15 ordinary reads in line, which enter along with the first urgent read, the *second* took 479 ms.
- **An urgent caller that needs two busy keys waits for the whole batch.** An urgent audit took 0.1 ms behind a batch on one account, and 479 ms when the batch was on two.
- **Calls that get in before a caller has "arrived" aren't limited.** With a limit of 0 and 16 threads on four cores, the worst of 300 urgent audits saw 22,421 deposits get in between its call and its work.
- **A nested call can wait forever,** even an urgent one that's compatible with its caller. With a limit of 0 and a withdrawal waiting, a read inside a read waited until its timeout.
- **A holder that panics leaves its work half done.** The next audit saw half a transfer, and wasn't told.

### What I tried that was fine
- 600 random runs of `run` and `run_bundle` against a model of my own, comparing when each caller entered: tables of 1 to 200 kinds, limits from 0 to the largest, extreme keys, empty bundles, repeated parts, urgency and timeouts.
- 3.4 million entries on eight real threads and 300 random tables, with timeouts, deadlines, cancels, and panics in a holder or in a task beside the caller. No two that conflict overlapped, and nobody was stuck or left behind.
- Lines of 100,000: mixed single calls, urgent or not, random transfers, waiters that all time out, and keys that differ only in their high bits. Also 20,000 keys chosen to collide (0.3 s), and 10,000 urgent callers that each pass 10,000 waiters (0.25 s).
- 100,000 polls with a zero or negative timeout, calls that pass their arguments by position as before the ticket, and both kinds of contradictory table.
