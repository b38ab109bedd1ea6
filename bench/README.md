# Times
Build each program with `stet build`, and run it on an idle machine. These are medians of five runs, all on one shared machine with four cores, where runs can differ by a factor of two, and by more when threads compete for one lock. README.md at the top lists what can make a gate slow.

| Program | Load | Time for each |
|-|-|-|
| main.stet | One thread, no work | 60 to 95 ns, against 130 ns for a plain lock |
| | Four threads on different keys, no work | 70 ns, against 1 to 13 us for a plain lock |
| | Four threads that conflict on one key, no work | 3 to 13 us |
| | Four threads, 50 us of work, a tenth of it exclusive, a limit of 64 | 19 us, against 80 us for a plain lock |
| | 100,000 tasks in line | 1.2 us |
| | A new gate, used once | 460 ns |
| store.stet | One thread | 65 to 100 ns |
| | Four threads | 100 ns |
| | Four threads of 16 tasks, which yield inside | 460 ns |
| | Four threads of 2,500 such tasks, most of them in line | 2.1 us |
| bundles.stet | Transfers on four threads, 50 us of work | 13.3 us, against 12.6 us for single deposits |
| | Transfers on one thread, no work | 0.7 us |
| | Transfers on four threads, no work | 1.7 us |
| | A transfer for every 99 single deposits on four threads, no work | 82 ns |
| | A payroll of 10,000 parts | 2.7 ms |
| | A payroll of 100,000 parts | 34 ms |
| | A payroll of a million parts | 490 ms |
| | 10,000 transfers in line, among 2 to 100 accounts | 4 to 19 us |
| | An urgent call that its shard admits | 57 ns, like any other |
| | An urgent call at the hub | 240 ns, or 3 us in a line of 100,000 |
| | A read behind 10,000 withdrawals of 50 us each | 0.2 ms if it's urgent, and otherwise 450 ms |

The plain lock is std's semaphore with one permit. store.stet guards 100,000 counters with 16 hot ones, and one call in 1,000 is a scan or a reset. Its work only reads a counter, and it peaks at 30 MB.

slow/times.stet checks that an audit or a first try that times out doesn't slow the callers who come after it. It prints its own times, and panics if they're too far apart.

A call that its shard admits is sensitive to how it's compiled into its caller. So after a change to `Gate.run` or `Gate.arrive_single`, compare the first phase of store.stet before and after, with `stet profile OLD NEW -- 1`.
