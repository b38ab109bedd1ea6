# Notes

## Open questions
The spec leaves these open. Each says what the package does today.
- **Is a table that leaves out a pair refused?** No. The pair is never compatible, which is the safe reading. That goes for a kind paired with itself too.
- **What contradicts itself?** A table that gives one pair two answers, in either order, or that says "on different keys" of a kind that has no key. Saying the same thing twice is allowed.
- **Can an operation have several arguments?** No. It has one key, an Int, or none.
- **Does overtaking count arrivals or groups?** Arrivals. Each conflicting operation that came later and gets in first counts once, whether or not it had to wait too.
- **When has a caller arrived?** Once a shard or the hub has admitted it or put it in line, and not as soon as it calls `run`. So those who get in while it's recalling the shards don't count as overtaking it, and its timeout hasn't begun. That's one trip, but it can be long if there are more threads than cores. To count from the call, every caller would have to pass through one lock.
- **Can an attacker choose the keys?** It's assumed that they can't. The hash is fixed, so a large crowd with chosen keys is slow. A secret hash would need a random seed, from the user or by a grant of `Random`.
- **Whom does a protected waiter hold back?** Only conflicting operations that came after it. If it held back earlier ones too, two waiters could block each other forever.

## Rules that must always hold
1. Two incompatible operations are never inside together.
2. No waiter is overtaken by conflicting arrivals more than the chosen number of times.
3. Nobody waits unless a conflicting operation is inside, or a conflicting waiter that came earlier is protected, which means that it has been overtaken as often as it may be.
4. A table that contradicts itself is refused, and any other means just what it says.
5. A caller that fails, panics, times out, is canceled or is stopped by a limit gives up its place, and leaves the gate no slower for later callers.

## Other rules
- When several waiters may enter, the oldest goes first.
- A caller that's already canceled or past its deadline doesn't enter, even an empty gate.
- A timeout limits only the wait. With 0s, a caller enters at once or fails.
- A holder that panics stays inside until the cleanups of its own values have run. The gate undoes nothing, and doesn't tell the next holder.
- A gate keeps the memory of its largest crowd until it's dropped.
