# Notes

## Rules that must always hold
A caller is a single call or a bundle, and is urgent or ordinary. Two callers conflict just if some part of one is incompatible with some part of the other, where a single call has one part. "Earlier", "later" and "oldest" go by arrival, even for an urgent caller.

1. Two callers that conflict are never inside together, however a program provides its gates.
2. No waiter is overtaken more than the chosen number of times. Each conflicting caller that came later and gets in first counts once, however many parts it has, whether or not it had to wait too, and even if it enters in a group.
3. Nobody waits unless a conflicting caller is inside, or a conflicting waiter that came earlier is protected, which means that it has been overtaken as often as it may be. A protected waiter holds back no earlier caller, or two waiters could block each other forever.
4. A table that contradicts itself is refused, and any other means just what it says. It contradicts itself if it gives one pair two answers, in either order, or says "on different keys" of a kind that has no key.
5. A caller that fails, panics, times out, is canceled or is stopped by a limit gives up its place. It leaves nobody stuck behind it, and the gate no slower for later callers.
6. A bundle is inside with all of its parts or with none. So callers that don't nest their calls never block each other forever, in whatever order they list their parts.
7. When several waiters may enter, the urgent ones go first, oldest first, and then the ordinary ones, oldest first.
8. A caller that had to wait starts its work only if, when it gets to go on, its timeout hasn't run out, its deadline hasn't passed and it isn't canceled. Otherwise it fails with that reason.

## Other rules
- A table may say the same thing twice.
- A caller that's already canceled or past its deadline doesn't enter, even an empty gate or with an empty bundle.
- A waiter that's both canceled and out of time fails with the cancel's reason.
- A holder that panics stays inside until the cleanups of its own values have run. The gate undoes nothing, and doesn't tell the next holder.
- A gate keeps the memory of its largest crowd until it's dropped.
