# Notes

## Open questions
None.

## Rules that must always hold
A caller is a single call or a bundle. Two callers conflict just if some part of one is incompatible with some part of the other, where a single call has one part. These hold whether a caller is urgent or ordinary.

1. Two callers that conflict are never inside together, however a program provides its gates.
2. No waiter is overtaken by conflicting arrivals more than the chosen number of times.
3. Nobody waits unless a conflicting caller is inside, or a conflicting waiter that came earlier is protected, which means that it has been overtaken as often as it may be.
4. A table that contradicts itself is refused, and any other means just what it says.
5. A caller that fails, panics, times out, is canceled or is stopped by a limit gives up its place, and leaves the gate no slower for later callers.
6. A bundle is inside with all of its parts or with none. So callers that don't nest their calls never block each other forever, in whatever order they list their parts.
7. Where no caller is urgent, the oldest waiter that may enter goes first.
8. A caller that had to wait starts its work only if, when it gets to go on, its timeout hasn't run out, its deadline hasn't passed and it isn't canceled. Otherwise it fails with that reason, and leaves nobody stuck behind it.

## Other rules
- A pair that a table leaves out is never compatible. That goes for a kind paired with itself too.
- A table contradicts itself if it gives one pair two answers, in either order, or says "on different keys" of a kind that has no key. Saying the same thing twice is allowed.
- An operation has one key, an Int, or none. A caller that needs several uses a bundle.
- Overtaking counts callers, and not groups or parts. Each conflicting caller that came later and gets in first counts once, whether or not it had to wait too.
- A caller has arrived once a shard or the hub has admitted it or put it in line, and not as soon as it calls. Overtaking and its timeout count from then.
- Keys are assumed not to be chosen by an attacker. The hash is fixed, so a large crowd with chosen keys is slow.
- A protected waiter holds back only conflicting callers that came after it. If it held back earlier ones too, two waiters could block each other forever.
- When several waiters may enter, the urgent ones go first, oldest first, and then the ordinary ones, oldest first. That's all that urgency changes.
- "Earlier" and "later" go by arrival, even for an urgent caller. So it overtakes each earlier conflicting waiter that it passes, and an earlier waiter that enters before it hasn't overtaken it.
- A caller that's already canceled or past its deadline doesn't enter, even an empty gate or with an empty bundle.
- A waiter that's both canceled and out of time fails with the cancel's reason.
- A holder that panics stays inside until the cleanups of its own values have run. The gate undoes nothing, and doesn't tell the next holder.
- A gate keeps the memory of its largest crowd until it's dropped.
