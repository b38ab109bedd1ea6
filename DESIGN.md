# How the gate works
This page is for a programmer of the package. README.md says how to use it and what's proved, and AGENTS.md says which file has what.

A gate has 64 *shards* and one *hub*, each with its own lock. Together they admit just what a single line would. No step holds two locks, so each caller carries what they have to tell each other. route.stet has a caller's steps.

## Kinds
A table is compiled into bit masks. A kind is *local* if it has a key, and conflicts with other local kinds only over keys. The others are *wide*. Keys play no part in a conflict between a local kind and a wide one. A table of more than 64 kinds has no local ones.

## Shards
A local call first asks its key's shard, which admits it as a *guest* if nothing is in the way. It then takes that one lock once to enter and once to leave. Otherwise the shard *forwards* it to the hub with a *pass*, and admits nobody who conflicts with it until the pass is released.

Only the hub can admit all of a bundle's parts at once. So a bundle has each local part forwarded, and that closes the part's whole *bucket*, which is one in 1,024 of the keys, until the bundle has left.

A guest that conflicts with a forwarded caller is *exported*, which means that it's in each of the shard's *reports* until it leaves. The hub keeps a *double* inside for each guest in the latest report.

## Loans
A shard admits only the kinds that the hub has *lent* it. Before the hub takes a caller that conflicts with a lent kind on every key, it *recalls* that kind. The caller takes the new *terms* to each open shard, which exports its guests of that kind, and then comes back to the hub.

A kind counts as lent for as long as any shard could have it, which is until the recall has finished. It isn't lent again while it's being recalled, so a caller goes round only once. When recalls come so often that loans don't pay, the hub stops lending for a while.

## The hub
The hub has all of the waiters, and its scheduler decides who enters. A few single calls that conflict with nobody fit in its *lobby*. Everyone else is in its *hall*, which has one line for single calls and one for bundles. An urgent call is a bundle of one part there.

An operation is in two *chains*, which are its kind's *lane* and the *queue* for its kind and key. A waiter is *parked* at a chain where it's blocked, and gets another look only when someone who clashes with that chain leaves. Waiting bundles that are blocked in the same places are *twins*, and share one look. `Twins.choose_move` decides which those are.
